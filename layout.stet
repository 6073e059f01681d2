// Which lines each kind of call has, and in what order.

import ./call { Call, Vessel }
import ./call_rules { adds_no_minus, gives_no_false_count, raises_no_false_alarm, says_every_part }
import ./fix { AgeLimit }
import ./lines {
  call_sign_line, heading_line, mmsi_line, name_line, persons_line, position_line, station_line,
  text_line,
}
import ./script { Line, Part, Script }

// In a relay, the lines before this one are the caller's, and the rest are the other vessel's.
const relay_heading_at = 5

// This doesn't refuse a stale fix, so it mustn't be offered to importers except as an opt-out.
internal fn compose(call: Call, now: Moment, max_age: AgeLimit) -> Script {
  claim says_every_part(result.lines, call, now, max_age)
  claim adds_no_minus(result.lines, call)
  claim raises_no_false_alarm(result.lines, call)
  claim gives_no_false_count(result.lines, call)

  // The two lemmas on relays can't see this code, so these tell them what each line is made from.
  claim if call.kind is :relay(_, vessel) { result.lines[relay_heading_at] == heading_line(vessel) }
  claim if call.kind is :relay(station, _) {
    result.lines[..relay_heading_at]
      == [Line(:relay_opening, []), station_line(station)] + caller_lines(call)
  }

  Script(match call.kind {
    :mayday => {
      // If the name is to be spelled, that's done in its own line.
      vessel = Vessel { name: call.name, call_sign: call.call_sign, mmsi: call.mmsi }
      [Line(:opening, [])]
        + caller_lines(call)
        + [heading_line(vessel)]
        + report_lines(call, :nature, call.usual_crew, now, max_age)
    }
    :pan_pan(station) => [Line(:pan_pan_opening, []), station_line(station)]
      + caller_lines(call)
      + report_lines(call, :pan_pan_nature, call.usual_crew, now, max_age)
    // The caller's usual crew says nothing of how many are aboard the other vessel.
    :relay(station, vessel) => [Line(:relay_opening, []), station_line(station)]
      + caller_lines(call)
      + [heading_line(vessel)]
      + report_lines(call, :nature, usual_crew: none, now, max_age)
  })
}

// Says who is calling.
fn caller_lines(call: Call) -> List<Line> {
  [name_line(call.name, call.spell_name), call_sign_line(call.call_sign), mmsi_line(call.mmsi)]
}

// Says where the trouble is and what it is, and ends the call.
fn report_lines(
  call: Call,
  nature: Part,
  usual_crew: Size?,
  now: Moment,
  max_age: AgeLimit,
) -> List<Line> {
  [
    position_line(call.fix, now, max_age),
    text_line(nature, call.nature),
    text_line(:help, call.help_wanted),
    persons_line(call.persons_aboard, usual_crew),
    text_line(:other_information, call.other_information),
    Line(:closing, []),
  ]
}

// Whoever relays a call for a vessel, the heading is the same, so nothing of the caller's is in it.
pub proof fn heading_ignores_caller(a: Call, b: Call, now: Moment, max_age: AgeLimit) {
  require a.kind is :relay(_, vessel) and b.kind is :relay(_, same) and identical(vessel, same)

  claim compose(a, now, max_age).lines[relay_heading_at].part is :heading
  claim identical(
    compose(a, now, max_age).lines[relay_heading_at],
    compose(b, now, max_age).lines[relay_heading_at],
  )
}

// Whatever a relay reports, and of whichever vessel, the lines before the heading are the same.
pub proof fn caller_ignores_other_vessel(a: Call, b: Call, now: Moment, max_age: AgeLimit) {
  require a.kind is :relay(station, _) and b.kind is :relay(same, _) and station == same
  require a.name == b.name,
    a.spell_name == b.spell_name,
    a.call_sign == b.call_sign,
    a.mmsi == b.mmsi

  claim identical(
    compose(a, now, max_age).lines[..relay_heading_at],
    compose(b, now, max_age).lines[..relay_heading_at],
  )
}
