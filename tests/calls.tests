// These tests see the package as an importer does.
import distress_call { Call, Fix, Part, Position, script, script_allowing_stale_fix }
import unicode
import ./helpers { line_of, lines_of, noon, read_out }

fn full_call() -> Call {
  Call {
    name: "Sea Fox 2",
    call_sign: "MKLB7",
    mmsi: "235012345",
    fix: Fix { position: Position.from_degrees(50.20575, -1.5), taken_at: noon - 5m },
    nature: "holed, 1.5 meters of water in the hull",
    persons_aboard: 12,
    help_wanted: "pumps and a tow",
    other_information: "liferaft for 6",
  }
}

test "a full call" {
  expect lines_of(full_call()) == [
    "MAYDAY, MAYDAY, MAYDAY",
    "This is Sea Fox two, Sea Fox two, Sea Fox two",
    "Call sign Mike Kilo Lima Bravo seven",
    "MMSI two three five, zero one two, three four five",
    "MAYDAY Sea Fox two, call sign Mike Kilo Lima Bravo seven, "
      + "MMSI two three five, zero one two, three four five",
    "Position five zero degrees one two decimal three four five minutes north, "
      + "zero zero one degrees three zero decimal zero zero zero minutes west, "
      + "at one one five five UTC",
    "Nature of distress: holed, one decimal five meters of water in the hull",
    "Help wanted: pumps and a tow",
    "Persons aboard: one two",
    "Other information: liferaft for six",
    "OVER",
  ]
}

test "the help wanted comes before the persons aboard, in the whole text and a part at a time" {
  call = Call { name: "Tern", nature: "fire", help_wanted: "a tow", persons_aboard: 4 }
  expected: List<Text> = [
    "MAYDAY, MAYDAY, MAYDAY",
    "This is Tern, Tern, Tern",
    "Call sign not given",
    "MMSI not given",
    "MAYDAY Tern, call sign not given, MMSI not given",
    "Position not given",
    "Nature of distress: fire",
    "Help wanted: a tow",
    "Persons aboard: four",
    "Other information: not given",
    "OVER",
  ]

  written = each(script(call, noon, 0s), script_allowing_stale_fix(call, noon, 0s))
  expect written.text() == expected.join("\n")
  expect written.lines.map(line => line.text()) == expected
  expect written.lines.map(line => line.part) == Part.all.filter(
    part => part is not :pan_pan_opening | :relay_opening | :station | :pan_pan_nature
  )
}

test "every missing part gets a note" {
  blank = each("", " \n", "?", "\u{301}")
  call = Call {
    name: blank,
    spell_name: true,
    call_sign: blank,
    mmsi: blank,
    nature: blank,
    help_wanted: blank,
    other_information: blank,
  }

  expect lines_of(call).join("\n") == """
    MAYDAY, MAYDAY, MAYDAY
    This is a vessel, name not given
    Call sign not given
    MMSI not given
    MAYDAY a vessel, name not given, call sign not given, MMSI not given
    Position not given
    Nature of distress: not given
    Help wanted: not given
    Persons aboard: not given
    Other information: not given
    OVER
    """
}

test "the name is spelled when that's asked for" {
  expect line_of(Call { name: "Jo 21", spell_name: true }, :name)
    == "This is Jo two one, Jo two one, Jo two one, I spell: Juliett Oscar, two one"
}

test "long text is never cut short" {
  call = Call { nature: "fire on deck 12, ".repeat(500) + "sinking" }
  expect line_of(call, :nature)
    == "Nature of distress: {"fire on deck one two, ".repeat(500)}sinking"
}

test "a number that's typed as one character is read digit by digit" {
  expect line_of(Call { nature: "⑫ in the water" }, :nature)
    == "Nature of distress: one two in the water"
  expect line_of(Call { nature: "1½ m of water" }, :nature)
    == "Nature of distress: one, one slash two m of water"
  expect line_of(Call { call_sign: "MK⓬" }, :call_sign) == "Call sign Mike Kilo one two"
  expect line_of(Call { name: "🔟" }, :name) == "This is one zero, one zero, one zero"
}

test "a dash before a number is read as a dash, since it may not be a sign" {
  expect read_out("POB:-5 adults") == "POB: dash five adults"
  expect read_out("-2 injured") == "dash two injured"
  expect read_out("2 -.5") == "two, dash decimal five"
  expect read_out("－5") == "dash five"
  expect read_out("air -15") == "air dash one five"
  expect read_out("F-16") == "F- one six"
}

test "the true minus sign is read as minus, unless it's between two digits" {
  expect read_out("air −15") == "air minus one five"
  expect read_out("1−5") == "one dash five"
}

test "typed text can't add a line, or leave a numeral to be read whole" (call: Call) {
  text = script(call, call.fix?.taken_at else noon, 0s).text()
  expect text.lines().size == if call.kind is :relay(_, _) { 12 } else { 11 }
  expect not text.char_list().any(c => unicode.is_digit(c))
}

test "other information is read as the help wanted is" (text: Text) {
  expect line_of(Call { other_information: text }, :other_information)
    == "Other information:" + line_of(Call { help_wanted: text }, :help).trim_prefix("Help wanted:")
}
