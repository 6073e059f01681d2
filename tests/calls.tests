// These tests see the package as an importer does.
import distress_call {
  AgeLimit, Call, Fix, Part, Position, Refusal, script, script_allowing_stale_fix,
}
import time
import unicode
import ./helpers { digit_names, fix_at, line_in, line_of, lines_of, lines_with, noon, read_out }

const unknown_age = ", warning, the age of this fix is unknown"

fn full_call() -> Call {
  Call {
    name: "Sea Fox 2",
    call_sign: "MKLB7",
    mmsi: "235012345",
    fix: Fix { position: Position.from_degrees(50.20575, -1.5), taken_at: noon - 5m },
    nature: "holed, 1.5 meters of water in the hull",
    persons_aboard: 12,
    help_wanted: "pumps and a tow",
    other_information: "liferaft for 6",
  }
}

test "a full call" {
  expect lines_of(full_call()) == [
    "MAYDAY, MAYDAY, MAYDAY",
    "This is Sea Fox two, Sea Fox two, Sea Fox two",
    "Call sign Mike Kilo Lima Bravo seven",
    "MMSI two three five, zero one two, three four five",
    "MAYDAY Sea Fox two, call sign Mike Kilo Lima Bravo seven, "
      + "MMSI two three five, zero one two, three four five",
    "Position five zero degrees one two decimal three four five minutes north, "
      + "zero zero one degrees three zero decimal zero zero zero minutes west, "
      + "at one one five five UTC",
    "Nature of distress: holed, one decimal five meters of water in the hull",
    "Help wanted: pumps and a tow",
    "Persons aboard: one two",
    "Other information: liferaft for six",
    "OVER",
  ]
}

test "the help wanted comes before the persons aboard, in the whole text and a part at a time" {
  call = Call { name: "Tern", nature: "fire", help_wanted: "a tow", persons_aboard: 4 }
  expected: List<Text> = [
    "MAYDAY, MAYDAY, MAYDAY",
    "This is Tern, Tern, Tern",
    "Call sign not given",
    "MMSI not given",
    "MAYDAY Tern, call sign not given, MMSI not given",
    "Position not given",
    "Nature of distress: fire",
    "Help wanted: a tow",
    "Persons aboard: four",
    "Other information: not given",
    "OVER",
  ]

  written = each(script(call, noon, 0s), script_allowing_stale_fix(call, noon, 0s))
  expect written.text() == expected.join("\n")
  expect written.lines.map(line => line.text()) == expected
  expect written.lines.map(line => line.part) == Part.all.filter(
    part => part is not :pan_pan_opening | :relay_opening | :station | :pan_pan_nature
  )
}

test "every missing part gets a note" {
  blank = each("", " \n", "?", "\u{301}")
  call = Call {
    name: blank,
    spell_name: true,
    call_sign: blank,
    mmsi: blank,
    nature: blank,
    help_wanted: blank,
    other_information: blank,
  }

  expect lines_of(call).join("\n") == """
    MAYDAY, MAYDAY, MAYDAY
    This is a vessel, name not given
    Call sign not given
    MMSI not given
    MAYDAY a vessel, name not given, call sign not given, MMSI not given
    Position not given
    Nature of distress: not given
    Help wanted: not given
    Persons aboard: not given
    Other information: not given
    OVER
    """
}

test "the name is spelled when that's asked for" {
  expect line_of(Call { name: "Jo 21", spell_name: true }, :name)
    == "This is Jo two one, Jo two one, Jo two one, I spell: Juliett Oscar, two one"
}

test "long text is never cut short" {
  call = Call { nature: "fire on deck 12, ".repeat(500) + "sinking" }
  expect line_of(call, :nature)
    == "Nature of distress: {"fire on deck one two, ".repeat(500)}sinking"
}

test "nobody aboard isn't the same as not knowing" {
  expect line_of(Call { persons_aboard: 0 }, :persons) == "Persons aboard: zero"
}

test "a round count isn't also read as a whole" {
  expect line_of(Call { persons_aboard: 20 }, :persons) == "Persons aboard: two zero"
  expect line_of(Call { persons_aboard: 3000 }, :persons) == "Persons aboard: three zero zero zero"
}

test "a number that's typed as one character is read digit by digit" {
  expect line_of(Call { nature: "⑫ in the water" }, :nature)
    == "Nature of distress: one two in the water"
  expect line_of(Call { nature: "1½ m of water" }, :nature)
    == "Nature of distress: one, one slash two m of water"
  expect line_of(Call { call_sign: "MK⓬" }, :call_sign) == "Call sign Mike Kilo one two"
  expect line_of(Call { name: "🔟" }, :name) == "This is one zero, one zero, one zero"
}

test "a dash before a number is read as a dash, since it may not be a sign" {
  expect read_out("POB:-5 adults") == "POB: dash five adults"
  expect read_out("-2 injured") == "dash two injured"
  expect read_out("2 -.5") == "two, dash decimal five"
  expect read_out("－5") == "dash five"
  expect read_out("air -15") == "air dash one five"
  expect read_out("F-16") == "F- one six"
}

test "the true minus sign is read as minus, unless it's between two digits" {
  expect read_out("air −15") == "air minus one five"
  expect read_out("1−5") == "one dash five"
}

test "typed text can't add a line, or leave a numeral to be read whole" (call: Call) {
  text = script(call, call.fix?.taken_at else noon, 0s).text()
  expect text.lines().size == if call.kind is :relay(_, _) { 12 } else { 11 }
  expect not text.char_list().any(c => unicode.is_digit(c))
}

test "other information is read as the help wanted is" (text: Text) {
  expect line_of(Call { other_information: text }, :other_information)
    == "Other information:" + line_of(Call { help_wanted: text }, :help).trim_prefix("Help wanted:")
}

test "the time of a fix agrees with the calendar's" (seconds: i32) {
  taken_at = Moment.from_seconds(seconds)
  clock = time.time_of_day(taken_at)
  digits = [clock.hour / 10, clock.hour % 10, clock.minute / 10, clock.minute % 10]
  expect line_in(script(Call { fix: fix_at(taken_at) }, taken_at, 0s), :position)
    .ends_with(" west, at {digits.map(digit => digit_names[digit]).join(" ")} UTC")
}

test "a fix is accepted up to the limit, and refused after it" {
  call = Call { fix: fix_at(noon) }
  expect script(call, noon + each(0s, 10m), 10m).text() == script(call, noon, 0s).text()
  expect script(call, noon + 10m + 1us, 10m) fails :stale_fix(600_000_001us)
  expect script(call, noon + 1us, 0s) fails :stale_fix(1us)
}

test "a fix may be ahead of the clock, but by no more than the limit" {
  call = Call { fix: fix_at(noon) }
  on_time = script(call, noon, 0s).text()
  expect script(call, noon - 2s, 10m).text() == on_time
  expect script(call, noon - 10m, 10m).text() == on_time.replace("UTC", "UTC{unknown_age}")
  expect script(call, noon - 11m, 10m) fails :future_fix(11m)
}

test "a call that's refused can be made without its fix" {
  call = Call { ..full_call(), fix: none }
  expect line_in(script(call, noon + 100h, 10m), :position) == "Position not given"
}

test "a refusal says what's wrong" {
  expect "{Refusal.stale_fix(15m)}" == "the position fix is 900s old, which is over the age limit"
  expect "{Refusal.future_fix(1h)}"
    == "the position fix is dated 3600s from now, so its age is unknown"
}

// Returns what's said after the time of a fix that's let through at noon.
fn warning_for(taken_at: Moment, max_age: AgeLimit) -> Text {
  call = Call { fix: fix_at(taken_at) }
  line_in(script_allowing_stale_fix(call, noon, max_age), :position)
      .strip_prefix(line_in(script(call, taken_at, 0s), :position))
    else panic("the position changed")
}

test "a stale fix that's let through says its age, digit by digit" {
  expect warning_for(noon - 25m, 10m) == ", warning, this fix is two five minutes old"
  expect warning_for(noon - 1h, 10m) == ", warning, this fix is one hour zero minutes old"
  expect warning_for(noon - (120h + 1m), 10m)
    == ", warning, this fix is one two zero hours one minute old"
  expect warning_for(noon - 8760h, 10m)
    == ", warning, this fix is eight seven six zero hours zero minutes old"
}

test "an age is rounded up" {
  expect warning_for(noon - 1us, 0s) == ", warning, this fix is one minute old"
  expect warning_for(noon - (10m + 1us), 10m) == ", warning, this fix is one one minutes old"
  expect warning_for(noon - (2h - 1s), 10m) == ", warning, this fix is two hours zero minutes old"
}

test "a fix from the future that's let through doesn't pass for a fresh one" {
  expect warning_for(noon + each(11m, 9000h), 10m) == unknown_age
}

// Returns the position's line at noon, and checks that it's the same with the option.
fn position_for(taken_at: Moment, max_age: AgeLimit) -> Text {
  call = Call { fix: fix_at(taken_at) }
  line = line_in(script(call, noon, max_age), :position)
  expect line_in(script_allowing_stale_fix(call, noon, max_age), :position) == line
  line
}

test "a fix that's dated days ahead has a warning, even under a limit that accepts it" {
  expect position_for(noon + 72h, 100h)
    == "Position five zero degrees one two decimal zero zero zero minutes north, "
      + "zero zero one degrees three zero decimal zero zero zero minutes west, "
      + "at one two zero zero UTC, warning, the age of this fix is unknown"
}

test "a fix may be a minute ahead with no warning, and no more" {
  expect position_for(noon + 1m, 10m).ends_with("at one two zero one UTC")
  expect position_for(noon + 1m + 1us, 10m).ends_with("at one two zero one UTC{unknown_age}")
  expect position_for(noon + 10m, 10m).ends_with("at one two one zero UTC{unknown_age}")
  expect position_for(noon + 10m + 1s, 10m) fails Refusal.future_fix(601s)
}

test "a fix that's further ahead than a limit of under a minute keeps its warning" {
  expect position_for(noon + 20s, 20s).ends_with("at one two zero zero UTC")
  expect position_for(noon + 30s, 20s) fails Refusal.future_fix(30s)
  expect warning_for(noon + 30s, 20s) == unknown_age
}

test "an old fix says so, whatever the limit" {
  expect warning_for(noon - (12h - 1us), 48h) == ""
  expect warning_for(noon - (24h - 1s), 48h)
    == ", warning, this fix is two four hours zero minutes old"
  expect line_in(script(Call { fix: fix_at(noon) }, noon + 24h, 48h), :position)
    .ends_with("UTC, warning, this fix is two four hours zero minutes old")
}

test "a fix that's 12 hours old or more says its age, so yesterday's doesn't sound new" {
  expect position_for(noon - 24h + 30s, 24h)
    .ends_with("at one two zero zero UTC, warning, this fix is two four hours zero minutes old")
  expect position_for(noon - 12h, 24h)
    .ends_with("at zero zero zero zero UTC, warning, this fix is one two hours zero minutes old")
  expect position_for(noon - 12h + 1s, 24h).ends_with("at zero zero zero zero UTC")
}

test "the option changes nothing in a call that would be accepted" (
  call: Call,
  now: Moment,
  max_age: AgeLimit,
) {
  text = script_allowing_stale_fix(call, now, max_age).text()
  accepted = script(call, now, max_age) catch _ {
    expect text.contains("UTC, warning, ")
    return
  }

  expect accepted.text() == text
}

test "the usual crew only ever adds itself to a note that my own persons aboard are missing" (
  call: Call,
  usual_crew: Size,
  now: Moment,
) {
  without = script_allowing_stale_fix(Call { ..call, usual_crew: none }, now, 10m)
  var persons = line_in(without, :persons)
  if call.persons_aboard is none and call.kind is not :relay(_, _) {
    as_count =
      line_of(Call { persons_aboard: usual_crew }, :persons).trim_prefix("Persons aboard: ")
    persons = "Persons aboard: not given, usually {as_count}"
  }

  expect script_allowing_stale_fix(Call { ..call, usual_crew }, now, 10m).text()
    == lines_with(without, :persons, persons).join("\n")
}
