// Each kind of call in full, as it's written on the radio card.
import distress_call { Call, Part, Vessel, script, script_allowing_stale_fix }
import ./helpers {
  ada, fix_at, limit, line_of, lines_of, lines_with, mayday, noon, pan_pan, relay, sample_position,
}

fn parts_of(call: Call) -> List<Part> { script(call, noon, limit).lines.map(line => line.part) }

test "a MAYDAY" {
  expect lines_of(mayday()) == [
    "MAYDAY, MAYDAY, MAYDAY",
    "This is Tern two, Tern two, Tern two, I spell: Tango Echo Romeo November, two",
    "Call sign Mike Kilo Lima seven",
    "MMSI two three five, zero one two, three four five",
    "MAYDAY Tern two, call sign Mike Kilo Lima seven, "
      + "MMSI two three five, zero one two, three four five",
    sample_position,
    "Nature of distress: fire",
    "Help wanted: a lifeboat",
    "Persons aboard: four",
    "Other information: liferaft for six",
    "OVER",
  ]
}

test "a call with nothing given is a MAYDAY" {
  expect lines_of(Call {}) == [
    "MAYDAY, MAYDAY, MAYDAY",
    "This is a vessel, name not given",
    "Call sign not given",
    "MMSI not given",
    "MAYDAY a vessel, name not given, call sign not given, MMSI not given",
    "Position not given",
    "Nature of distress: not given",
    "Help wanted: not given",
    "Persons aboard: not given",
    "Other information: not given",
    "OVER",
  ]
}

test "the heading ends with the MMSI's own words, including any note or warning" {
  for (mmsi, said) in [
    ("002320011", "MMSI zero zero two, three two zero, zero one one"),
    ("00 232 0011", "MMSI zero zero two, three two zero, zero one one"),
    ("002-320-011", "MMSI zero zero two, three two zero, zero one one"),
    ("?", "MMSI not given"),
    ("2350 1234", "MMSI two three five zero, one two three four, warning, this MMSI may be wrong"),
    (
      "235O12345",
      "MMSI two three five Oscar one two three four five, warning, this MMSI may be wrong",
    ),
  ] {
    call = Call { ..mayday(), mmsi }
    expect line_of(call, :mmsi) == said
    expect line_of(call, :heading) == "MAYDAY Tern two, call sign Mike Kilo Lima seven, {said}"
  }
}

test "a PAN-PAN" {
  expect lines_of(pan_pan()) == [
    "PAN-PAN, PAN-PAN, PAN-PAN",
    "Solent Coastguard, Solent Coastguard, Solent Coastguard",
    "This is Tern, Tern, Tern",
    "Call sign Mike Kilo Lima seven",
    "MMSI two three five, zero one two, three four five",
    sample_position,
    "Nature of urgency: engine failure",
    "Help wanted: a tow",
    "Persons aboard: one two",
    "Other information: not given",
    "OVER",
  ]

  expect parts_of(pan_pan()) == [
    :pan_pan_opening,
    :station,
    :name,
    :call_sign,
    :mmsi,
    :position,
    :pan_pan_nature,
    :help,
    :persons,
    :other_information,
    :closing,
  ]
}

test "the station is said three times and never spelled, or else all stations are called" {
  for (station, said) in [
    ("Rescue 21", "Rescue two one, Rescue two one, Rescue two one"),
    (" 16\nOVER", "one six OVER, one six OVER, one six OVER"),
    ("?", "All stations, all stations, all stations"),
    ("", "All stations, all stations, all stations"),
  ] {
    expect line_of(Call { kind: :pan_pan(station), spell_name: true }, :station) == said
    expect line_of(Call { kind: :relay(station, ada()), spell_name: true }, :station) == said
  }
}

test "a word that was typed is kept in a PAN-PAN" {
  call = Call { ..pan_pan(), name: "Mayday", nature: "not in distress" }
  expect line_of(call, :name) == "This is Mayday, Mayday, Mayday"
  expect line_of(call, :pan_pan_nature) == "Nature of urgency: not in distress"
}

test "a PAN-PAN has no MAYDAY or distress that wasn't typed" (
  call: Call,
  station: Text,
  now: Moment,
) {
  typed = [
    station,
    call.name,
    call.call_sign,
    call.mmsi,
    call.nature,
    call.help_wanted,
    call.other_information,
  ].join(" ").lower_ascii()
  written = script_allowing_stale_fix(Call { ..call, kind: :pan_pan(station) }, now, limit)
  for word in ["mayday", "distress"] {
    expect typed.contains(word) or not written.text().lower_ascii().contains(word)
  }
}

test "a MAYDAY RELAY" {
  expect lines_of(relay()) == [
    "MAYDAY RELAY, MAYDAY RELAY, MAYDAY RELAY",
    "All stations, all stations, all stations",
    "This is Tern, Tern, Tern",
    "Call sign Mike Kilo Lima seven",
    "MMSI two three five, zero one two, three four five",
    "MAYDAY Ada three, I spell: Alfa Delta Alfa, three, call sign not given, "
      + "MMSI two two seven, zero zero zero, one one one",
    sample_position,
    "Nature of distress: sinking",
    "Help wanted: not given",
    "Persons aboard: two",
    "Other information: not given",
    "OVER",
  ]

  expect parts_of(relay()) == [
    :relay_opening,
    :station,
    :name,
    :call_sign,
    :mmsi,
    :heading,
    :position,
    :nature,
    :help,
    :persons,
    :other_information,
    :closing,
  ]
}

test "nothing of mine fills a gap in a relay's heading" {
  heading = "MAYDAY a vessel, name not given, call sign not given, MMSI not given"
  expect lines_of(relay(Vessel { spell_name: each(false, true) }))
    == lines_with(script(relay(), noon, limit), :heading, heading)
}

test "each vessel's name is spelled only if that's asked for of that vessel" {
  mine = each(false, true)
  theirs = each(false, true)
  call = Call { ..relay(Vessel { ..ada(), spell_name: theirs }), spell_name: mine }
  expect line_of(call, :name).contains("I spell:") == mine
  expect line_of(call, :heading).contains("I spell:") == theirs
}

test "a relay is my own first lines, and then the other vessel's MAYDAY from its heading on" (
  call: Call,
  other: Vessel,
) {
  mine = Call { ..call, kind: :mayday, fix: fix_at(noon - 2m) }
  theirs = Call {
    ..mine,
    name: other.name,
    call_sign: other.call_sign,
    mmsi: other.mmsi,
    usual_crew: none,
  }

  expected = parts_of(relay()).map(part => match part {
    :relay_opening | :station => line_of(relay(), part)
    :name | :call_sign | :mmsi => line_of(mine, part)
    else => line_of(theirs, part)
  })

  relayed = Call { ..mine, kind: :relay("", Vessel { ..other, spell_name: false }) }
  expect lines_of(relayed) == expected
}
