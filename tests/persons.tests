// The persons aboard, and the usual crew that's spoken when nobody has counted them.
import distress_call { Call, script, script_allowing_stale_fix }
import ./helpers {
  fix_at, limit, line_in, line_of, lines_of, lines_with, noon, relay, sample_position,
}

test "nobody aboard isn't the same as not knowing" {
  expect line_of(Call { persons_aboard: 0 }, :persons) == "Persons aboard: zero"
}

test "a round count isn't also read as a whole" {
  expect line_of(Call { persons_aboard: 20 }, :persons) == "Persons aboard: two zero"
  expect line_of(Call { persons_aboard: 3000 }, :persons) == "Persons aboard: three zero zero zero"
}

fn uncounted() -> Call {
  Call { name: "Tern", call_sign: "MKL7", mmsi: "235012345", usual_crew: 4, fix: fix_at(noon - 2m) }
}

test "a MAYDAY says the usual crew if nobody has counted heads" {
  expect lines_of(uncounted()) == [
    "MAYDAY, MAYDAY, MAYDAY",
    "This is Tern, Tern, Tern",
    "Call sign Mike Kilo Lima seven",
    "MMSI two three five, zero one two, three four five",
    "MAYDAY Tern, call sign Mike Kilo Lima seven, "
      + "MMSI two three five, zero one two, three four five",
    sample_position,
    "Nature of distress: not given",
    "Help wanted: not given",
    "Persons aboard: not given, usually four",
    "Other information: not given",
    "OVER",
  ]
}

test "a PAN-PAN says the usual crew too" {
  call = Call {
    kind: :pan_pan(station: ""),
    name: "Tern",
    usual_crew: 12,
    nature: "engine failure",
  }

  expect lines_of(call) == [
    "PAN-PAN, PAN-PAN, PAN-PAN",
    "All stations, all stations, all stations",
    "This is Tern, Tern, Tern",
    "Call sign not given",
    "MMSI not given",
    "Position not given",
    "Nature of urgency: engine failure",
    "Help wanted: not given",
    "Persons aboard: not given, usually one two",
    "Other information: not given",
    "OVER",
  ]
}

test "my usual crew is never given as the other vessel's in a relay" {
  expect lines_of(Call { ..relay(), usual_crew: 4 }) == lines_of(relay())
  expect lines_of(Call { ..relay(), usual_crew: 4, persons_aboard: none })
    == lines_with(script(relay(), noon, limit), :persons, "Persons aboard: not given")
}

test "a count is said in place of the usual crew, even if it's 0" {
  for (count, said) in [(6, "Persons aboard: six"), (0, "Persons aboard: zero")] {
    expect lines_of(Call { ..uncounted(), persons_aboard: count })
      == lines_with(script(uncounted(), noon, limit), :persons, said)
  }
}

test "the usual crew is read digit by digit, and 0 isn't the same as none" {
  expect line_of(Call { ..uncounted(), usual_crew: 120 }, :persons)
    == "Persons aboard: not given, usually one two zero"
  expect line_of(Call { ..uncounted(), usual_crew: 0 }, :persons)
    == "Persons aboard: not given, usually zero"
  expect line_of(Call { ..uncounted(), usual_crew: none }, :persons) == "Persons aboard: not given"
}

test "the usual crew doesn't change how a stale fix is refused or warned of" {
  call = Call { ..uncounted(), fix: fix_at(noon - 25m) }
  expect script(call, noon, limit) fails :stale_fix(25m)

  position = sample_position.replace(
    "five eight UTC",
    "three five UTC, warning, this fix is two five minutes old",
  )
  expect script_allowing_stale_fix(call, noon, limit).text()
    == lines_with(script(uncounted(), noon, limit), :position, position).join("\n")
}

test "the usual crew only ever adds itself to a note that my own persons aboard are missing" (
  call: Call,
  usual_crew: Size,
  now: Moment,
) {
  without = script_allowing_stale_fix(Call { ..call, usual_crew: none }, now, 10m)
  var persons = line_in(without, :persons)
  if call.persons_aboard is none and call.kind is not :relay(_, _) {
    as_count =
      line_of(Call { persons_aboard: usual_crew }, :persons).trim_prefix("Persons aboard: ")
    persons = "Persons aboard: not given, usually {as_count}"
  }

  expect script_allowing_stale_fix(Call { ..call, usual_crew }, now, 10m).text()
    == lines_with(without, :persons, persons).join("\n")
}
