// The time of a fix, when its age gets a call refused, and the warnings about its age.
import distress_call { AgeLimit, Call, Fix, Position, Refusal, script, script_allowing_stale_fix }
import time
import ./helpers { digit_names, fix_at, limit, line_in, lines_of, mayday, noon, pan_pan, relay }

const unknown_age = ", warning, the age of this fix is unknown"

// Returns what's said after the time of a fix that's let through at noon.
fn warning_for(taken_at: Moment, max_age: AgeLimit) -> Text {
  call = Call { fix: fix_at(taken_at) }
  line_in(script_allowing_stale_fix(call, noon, max_age), :position)
      .strip_prefix(line_in(script(call, taken_at, 0s), :position))
    else panic("the position changed")
}

// Returns the position's line at noon, and checks that it's the same with the option.
fn position_for(taken_at: Moment, max_age: AgeLimit) -> Text {
  call = Call { fix: fix_at(taken_at) }
  line = line_in(script(call, noon, max_age), :position)
  expect line_in(script_allowing_stale_fix(call, noon, max_age), :position) == line
  line
}

// The time of the fix

test "the time of a fix agrees with the calendar's" (seconds: i32) {
  taken_at = Moment.from_seconds(seconds)
  clock = time.time_of_day(taken_at)
  digits = [clock.hour / 10, clock.hour % 10, clock.minute / 10, clock.minute % 10]
  expect line_in(script(Call { fix: fix_at(taken_at) }, taken_at, 0s), :position)
    .ends_with(" west, at {digits.map(digit => digit_names[digit]).join(" ")} UTC")
}

test "a fix from just before midnight is fresh just after it" {
  midnight = noon - 12h
  fix = Fix { position: Position.from_degrees(-90.0, 180.0), taken_at: midnight - 1s }
  expect line_in(script(Call { fix }, midnight + 30s, limit), :position)
    == "Position nine zero degrees zero zero decimal zero zero zero minutes south, "
      + "one eight zero degrees zero zero decimal zero zero zero minutes east, "
      + "at two three five nine UTC"
}

// The age limit, and the option that lets a fix past it

test "a fix is accepted up to the limit, and refused after it" {
  call = Call { fix: fix_at(noon) }
  expect script(call, noon + each(0s, 10m), 10m).text() == script(call, noon, 0s).text()
  expect script(call, noon + 10m + 1us, 10m) fails :stale_fix(600_000_001us)
  expect script(call, noon + 1us, 0s) fails :stale_fix(1us)
}

test "a stale fix is refused in every kind of call, unless the option lets it through" {
  call = Call { ..each(mayday(), pan_pan(), relay()), fix: fix_at(noon - 25m) }
  expect script(call, noon, limit) fails :stale_fix(25m)
  expect script_allowing_stale_fix(call, noon, limit).lines.any(
    line => line.part is :position
      and line.text()
        .ends_with("at one one three five UTC, warning, this fix is two five minutes old")
  )
}

test "a call that's refused can be made without its fix" {
  call = Call { ..mayday(), fix: none }
  expect line_in(script(call, noon + 100h, 10m), :position) == "Position not given"
}

test "a refusal says what's wrong" {
  expect "{Refusal.stale_fix(15m)}" == "the position fix is 900s old, which is over the age limit"
  expect "{Refusal.future_fix(1h)}"
    == "the position fix is dated 3600s from now, so its age is unknown"
}

test "the option changes nothing in a call that would be accepted" (
  call: Call,
  now: Moment,
  max_age: AgeLimit,
) {
  text = script_allowing_stale_fix(call, now, max_age).text()
  accepted = script(call, now, max_age) catch _ {
    expect text.contains("UTC, warning, ")
    return
  }

  expect accepted.text() == text
}

// Old fixes

test "a stale fix that's let through says its age, digit by digit" {
  expect warning_for(noon - 25m, 10m) == ", warning, this fix is two five minutes old"
  expect warning_for(noon - 1h, 10m) == ", warning, this fix is one hour zero minutes old"
  expect warning_for(noon - (120h + 1m), 10m)
    == ", warning, this fix is one two zero hours one minute old"
  expect warning_for(noon - 8760h, 10m)
    == ", warning, this fix is eight seven six zero hours zero minutes old"
}

test "an age is rounded up" {
  expect warning_for(noon - 1us, 0s) == ", warning, this fix is one minute old"
  expect warning_for(noon - (10m + 1us), 10m) == ", warning, this fix is one one minutes old"
  expect warning_for(noon - (2h - 1s), 10m) == ", warning, this fix is two hours zero minutes old"
}

test "an old fix says so, whatever the limit" {
  expect warning_for(noon - (12h - 1us), 48h) == ""
  expect warning_for(noon - (24h - 1s), 48h)
    == ", warning, this fix is two four hours zero minutes old"
  expect line_in(script(Call { fix: fix_at(noon) }, noon + 24h, 48h), :position)
    .ends_with("UTC, warning, this fix is two four hours zero minutes old")
}

test "a fix that's 12 hours old or more says its age, so yesterday's doesn't sound new" {
  expect position_for(noon - 24h + 30s, 24h)
    .ends_with("at one two zero zero UTC, warning, this fix is two four hours zero minutes old")
  expect position_for(noon - 12h, 24h)
    .ends_with("at zero zero zero zero UTC, warning, this fix is one two hours zero minutes old")
  expect position_for(noon - 12h + 1s, 24h).ends_with("at zero zero zero zero UTC")
}

test "yesterday's fix says its age or is refused in a PAN-PAN and a relay too" {
  call = Call { ..each(pan_pan(), relay()), fix: fix_at(noon - 13h - 5m) }
  expect line_in(script(call, noon, 24h), :position)
    .ends_with("at two two five five UTC, warning, this fix is one three hours five minutes old")
  expect script(call, noon, 12h) fails :stale_fix(13h + 5m)
}

// Fixes that are dated ahead

test "a fix may be ahead of the clock, but by no more than the limit" {
  call = Call { fix: fix_at(noon) }
  on_time = script(call, noon, 0s).text()
  expect script(call, noon - 2s, 10m).text() == on_time
  expect script(call, noon - 10m, 10m).text() == on_time.replace("UTC", "UTC{unknown_age}")
  expect script(call, noon - 11m, 10m) fails :future_fix(11m)
}

test "a fix may be a minute ahead with no warning, and no more" {
  expect position_for(noon + 1m, 10m).ends_with("at one two zero one UTC")
  expect position_for(noon + 1m + 1us, 10m).ends_with("at one two zero one UTC{unknown_age}")
  expect position_for(noon + 10m, 10m).ends_with("at one two one zero UTC{unknown_age}")
  expect position_for(noon + 10m + 1s, 10m) fails Refusal.future_fix(601s)
}

test "a fix that's dated days ahead has a warning, even under a limit that accepts it" {
  expect position_for(noon + 72h, 100h)
    == "Position five zero degrees one two decimal zero zero zero minutes north, "
      + "zero zero one degrees three zero decimal zero zero zero minutes west, "
      + "at one two zero zero UTC, warning, the age of this fix is unknown"
}

test "a fix that's further ahead than a limit of under a minute keeps its warning" {
  expect position_for(noon + 20s, 20s).ends_with("at one two zero zero UTC")
  expect position_for(noon + 30s, 20s) fails Refusal.future_fix(30s)
  expect warning_for(noon + 30s, 20s) == unknown_age
}

test "a fix from the future that's let through doesn't pass for a fresh one" {
  expect warning_for(noon + each(11m, 9000h), 10m) == unknown_age
}

test "a fix that's dated ahead is warned of or refused in every kind of call" {
  call = Call { ..each(mayday(), pan_pan(), relay()), fix: fix_at(noon + 5m) }
  expect lines_of(call).any(line => line.ends_with("UTC, warning, the age of this fix is unknown"))
  expect script(call, noon, 4m) fails :future_fix(5m)
}
