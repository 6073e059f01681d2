// These tests see the package as an importer does.
import distress_call { Call, Fix, Part, Position, script, script_allowing_stale_fix }
import ./helpers { line_of, lines_of, noon }

fn full_call() -> Call {
  Call {
    name: "Sea Fox 2",
    call_sign: "MKLB7",
    mmsi: "235012345",
    fix: Fix { position: Position.from_degrees(50.20575, -1.5), taken_at: noon - 5m },
    nature: "holed, 1.5 meters of water in the hull",
    persons_aboard: 12,
    help_wanted: "pumps and a tow",
    other_information: "liferaft for 6",
  }
}

test "a full call" {
  expect lines_of(full_call()) == [
    "MAYDAY, MAYDAY, MAYDAY",
    "This is Sea Fox two, Sea Fox two, Sea Fox two",
    "Call sign Mike Kilo Lima Bravo seven",
    "MMSI two three five, zero one two, three four five",
    "MAYDAY Sea Fox two, call sign Mike Kilo Lima Bravo seven, "
      + "MMSI two three five, zero one two, three four five",
    "Position five zero degrees one two decimal three four five minutes north, "
      + "zero zero one degrees three zero decimal zero zero zero minutes west, "
      + "at one one five five UTC",
    "Nature of distress: holed, one decimal five meters of water in the hull",
    "Help wanted: pumps and a tow",
    "Persons aboard: one two",
    "Other information: liferaft for six",
    "OVER",
  ]
}

test "the help wanted comes before the persons aboard, in the whole text and a part at a time" {
  call = Call { name: "Tern", nature: "fire", help_wanted: "a tow", persons_aboard: 4 }
  expected: List<Text> = [
    "MAYDAY, MAYDAY, MAYDAY",
    "This is Tern, Tern, Tern",
    "Call sign not given",
    "MMSI not given",
    "MAYDAY Tern, call sign not given, MMSI not given",
    "Position not given",
    "Nature of distress: fire",
    "Help wanted: a tow",
    "Persons aboard: four",
    "Other information: not given",
    "OVER",
  ]

  written = each(script(call, noon, 0s), script_allowing_stale_fix(call, noon, 0s))
  expect written.text() == expected.join("\n")
  expect written.lines.map(line => line.text()) == expected
  expect written.lines.map(line => line.part) == Part.all.filter(
    part => part is not :pan_pan_opening | :relay_opening | :station | :pan_pan_nature
  )
}

test "every missing part gets a note" {
  blank = each("", " \n", "?", "\u{301}")
  call = Call {
    name: blank,
    spell_name: true,
    call_sign: blank,
    mmsi: blank,
    nature: blank,
    help_wanted: blank,
    other_information: blank,
  }

  expect lines_of(call).join("\n") == """
    MAYDAY, MAYDAY, MAYDAY
    This is a vessel, name not given
    Call sign not given
    MMSI not given
    MAYDAY a vessel, name not given, call sign not given, MMSI not given
    Position not given
    Nature of distress: not given
    Help wanted: not given
    Persons aboard: not given
    Other information: not given
    OVER
    """
}

test "the name is spelled when that's asked for" {
  expect line_of(Call { name: "Jo 21", spell_name: true }, :name)
    == "This is Jo two one, Jo two one, Jo two one, I spell: Juliett Oscar, two one"
}
