// These tests see the package as an importer does.
import distress_call { Call, Fix, Part, Position, Refusal, script }
import time
import unicode

const noon = Moment.from_seconds(1_799_323_200)  // 2027-01-07T12:00:00Z

fn fix_at(taken_at: Moment) -> Fix {
  Fix { position: Position.from_degrees(50.20575, -1.5) catch _ { panic("it's valid") }, taken_at }
}

fn full_call() -> Call {
  Call {
    name: "Sea Fox 2",
    call_sign: "MKLB7",
    fix: fix_at(noon - 5m),
    nature: "holed, 1.5 meters of water in the hull",
    persons_aboard: 12,
    help_wanted: "pumps and a tow",
  }
}

// These two make the call at the moment of its fix, so that it isn't refused.
fn text_of(call: Call) -> Text { script(call, call.fix?.taken_at else noon, 0s).text() }

fn line_of(call: Call, part: Part) -> Text {
  script(call, call.fix?.taken_at else noon, 0s).lines[Int(part)].text()
}

test "a full call" {
  expect text_of(full_call()).lines() == [
    "MAYDAY, MAYDAY, MAYDAY",
    "This is Sea Fox two, Sea Fox two, Sea Fox two",
    "Call sign Mike Kilo Lima Bravo seven",
    "Position five zero degrees one two decimal three four five minutes north, "
      + "zero zero one degrees three zero decimal zero zero zero minutes west, "
      + "at one one five five UTC",
    "Nature of distress: holed, one decimal five meters of water in the hull",
    "Persons aboard: one two",
    "Help wanted: pumps and a tow",
    "OVER",
  ]
}

test "every missing part gets a note" {
  blank = each("", " \n", "?")
  call = Call { name: blank, spell_name: true, call_sign: blank, nature: blank, help_wanted: blank }
  expect text_of(call) == """
    MAYDAY, MAYDAY, MAYDAY
    This is a vessel, name not given
    Call sign not given
    Position not given
    Nature of distress: not given
    Persons aboard: not given
    Help wanted: not given
    OVER
    """
}

test "the name is spelled when that's asked for" {
  expect line_of(Call { name: "Jo 21", spell_name: true }, :name)
    == "This is Jo two one, Jo two one, Jo two one, I spell: Juliett Oscar, two one"
}

test "nobody aboard isn't the same as not knowing" {
  expect line_of(Call { persons_aboard: 0 }, :persons) == "Persons aboard: zero"
}

test "typed text can't add a line, or leave a numeral to be read whole" (call: Call) {
  text = text_of(call)
  expect text.lines().size == 8
  expect not text.char_list().any(c => unicode.is_digit(c))
}

test "the time of a fix agrees with the calendar's" (seconds: i32) {
  taken_at = Moment.from_seconds(seconds)
  clock = time.time_of_day(taken_at)
  names = ["zero", "one", "two", "three", "four", "five", "six", "seven", "eight", "nine"]
  digits = [clock.hour / 10, clock.hour % 10, clock.minute / 10, clock.minute % 10]
  expect line_of(Call { fix: fix_at(taken_at) }, :position)
    .ends_with(" west, at {digits.map(digit => names[digit]).join(" ")} UTC")
}

test "a fix is accepted up to the limit, and refused after it" {
  call = Call { fix: fix_at(noon) }
  expect script(call, noon + each(0s, 10m), 10m).text() == text_of(call)
  expect script(call, noon + 10m + 1us, 10m) fails :stale_fix(600_000_001us)
  expect script(call, noon + 1us, 0s) fails :stale_fix(1us)
}

test "a fix may be ahead of the clock, but by no more than the limit" {
  call = Call { fix: fix_at(noon) }
  expect script(call, noon - each(2s, 10m), 10m).text() == text_of(call)
  expect script(call, noon - 11m, 10m) fails :future_fix(11m)
}

test "a call that's refused can be made without its fix" {
  call = Call { ..full_call(), fix: none }
  expect script(call, noon + 100h, 10m).lines[3].text() == "Position not given"
}

test "a refusal says what's wrong" {
  expect "{Refusal.stale_fix(15m)}" == "the position fix is 900s old, which is over the age limit"
  expect "{Refusal.future_fix(1h)}"
    == "the position fix is dated 3600s from now, so its age is unknown"
}
