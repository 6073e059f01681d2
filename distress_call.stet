// Writes the script of a spoken MAYDAY, PAN-PAN or MAYDAY RELAY, in a fixed order and with every
// number read digit by digit.

pub module

must be proved

import ./call as calls
import ./call_rules
import ./fix as fixes
import ./layout
import ./position as positions
import ./script as scripts

pub type Call = calls.Call
pub type Kind = calls.Kind
pub type Vessel = calls.Vessel
pub type Fix = fixes.Fix
pub type AgeLimit = fixes.AgeLimit
pub type Refusal = fixes.Refusal

pub type Position = positions.Position
pub type Latitude = positions.Latitude
pub type Longitude = positions.Longitude
pub type Minutes = positions.Minutes
pub type NorthOrSouth = positions.NorthOrSouth
pub type EastOrWest = positions.EastOrWest
pub type InvalidPosition = positions.InvalidPosition

pub type Script = scripts.Script
pub type Line = scripts.Line
pub type Part = scripts.Part

// Returns the script for a call, or fails if its fix is more than `max_fix_age` away from `now`.
// A call with no fix is never refused. A fix that's accepted still gets a warning if it's 12 hours
// old, or is dated more than a minute ahead.
pub fn script(call: Call, now: Moment, max_fix_age: AgeLimit) -> Script fails Refusal uses nothing {
  claim fails == (call.fix is some(fix) and not fixes.is_fresh(fix, now, max_fix_age))
  claim if succeeds {
    call_rules.says_every_part(result.lines, call, now, max_fix_age)
  }

  claim if succeeds { call_rules.warns_of_wrong_clock(result.lines, call, now) }
  claim if succeeds { call_rules.warns_of_old_fix(result.lines, call, now) }
  claim if succeeds { call_rules.adds_no_minus(result.lines, call) }
  claim if succeeds { call_rules.raises_no_false_alarm(result.lines, call) }
  claim if succeeds { call_rules.gives_no_false_count(result.lines, call) }
  claim if fails :stale_fix(age) {
    call.fix is some(fix) and age == now - fix.taken_at and age > max_fix_age
  }

  claim if fails :future_fix(lead) {
    call.fix is some(fix) and lead == fix.taken_at - now and lead > max_fix_age
  }

  claim never panics
  claim terminates

  if call.fix is some(fix) and fixes.refusal(fix, now, max_fix_age) is some(reason) { fail reason }
  layout.compose(call, now, max_fix_age)
}

// Returns the same script as `script` does, except that it lets through a fix that `script` would
// refuse, and speaks a warning with that fix's age.
pub restricted fn script_allowing_stale_fix(
  call: Call,
  now: Moment,
  max_fix_age: AgeLimit,
) -> Script uses nothing {
  weakens "The position may be out of date, so rescuers may search where the vessel no longer is."
  claim call_rules.says_every_part(result.lines, call, now, max_fix_age)
  claim call_rules.warns_of_wrong_clock(result.lines, call, now)
  claim call_rules.warns_of_old_fix(result.lines, call, now)
  claim call_rules.adds_no_minus(result.lines, call)
  claim call_rules.raises_no_false_alarm(result.lines, call)
  claim call_rules.gives_no_false_count(result.lines, call)
  claim never panics
  claim terminates

  layout.compose(call, now, max_fix_age)
}
