// Each kind of call in full, as it's written on the radio card, and who it names.
import distress_call { Call, Fix, Part, Position, Vessel, script, script_allowing_stale_fix }
import ./helpers {
  ada, fix_at, limit, line_of, lines_of, lines_with, mayday, noon, pan_pan, relay, sample_position,
}

fn parts_of(call: Call) -> List<Part> { script(call, noon, limit).lines.map(line => line.part) }

// MAYDAY

test "a MAYDAY" {
  expect lines_of(mayday()) == [
    "MAYDAY, MAYDAY, MAYDAY",
    "This is Tern two, Tern two, Tern two, I spell: Tango Echo Romeo November, two",
    "Call sign Mike Kilo Lima seven",
    "MMSI two three five, zero one two, three four five",
    "MAYDAY Tern two, call sign Mike Kilo Lima seven, "
      + "MMSI two three five, zero one two, three four five",
    sample_position,
    "Nature of distress: fire",
    "Help wanted: a lifeboat",
    "Persons aboard: four",
    "Other information: liferaft for six",
    "OVER",
  ]
}

test "a full call" {
  call = Call {
    name: "Sea Fox 2",
    call_sign: "MKLB7",
    mmsi: "235012345",
    fix: Fix { position: Position.from_degrees(50.20575, -1.5), taken_at: noon - 5m },
    nature: "holed, 1.5 meters of water in the hull",
    persons_aboard: 12,
    help_wanted: "pumps and a tow",
    other_information: "liferaft for 6",
  }

  expect lines_of(call) == [
    "MAYDAY, MAYDAY, MAYDAY",
    "This is Sea Fox two, Sea Fox two, Sea Fox two",
    "Call sign Mike Kilo Lima Bravo seven",
    "MMSI two three five, zero one two, three four five",
    "MAYDAY Sea Fox two, call sign Mike Kilo Lima Bravo seven, "
      + "MMSI two three five, zero one two, three four five",
    "Position five zero degrees one two decimal three four five minutes north, "
      + "zero zero one degrees three zero decimal zero zero zero minutes west, "
      + "at one one five five UTC",
    "Nature of distress: holed, one decimal five meters of water in the hull",
    "Help wanted: pumps and a tow",
    "Persons aboard: one two",
    "Other information: liferaft for six",
    "OVER",
  ]
}

test "the help wanted comes before the persons aboard, in the whole text and a part at a time" {
  call = Call { name: "Tern", nature: "fire", help_wanted: "a tow", persons_aboard: 4 }
  expected: List<Text> = [
    "MAYDAY, MAYDAY, MAYDAY",
    "This is Tern, Tern, Tern",
    "Call sign not given",
    "MMSI not given",
    "MAYDAY Tern, call sign not given, MMSI not given",
    "Position not given",
    "Nature of distress: fire",
    "Help wanted: a tow",
    "Persons aboard: four",
    "Other information: not given",
    "OVER",
  ]

  written = each(script(call, noon, 0s), script_allowing_stale_fix(call, noon, 0s))
  expect written.text() == expected.join("\n")
  expect written.lines.map(line => line.text()) == expected
  expect written.lines.map(line => line.part) == Part.all.filter(
    part => part is not :pan_pan_opening | :relay_opening | :station | :pan_pan_nature
  )
}

test "a call with nothing given is a MAYDAY" {
  expect lines_of(Call {}) == [
    "MAYDAY, MAYDAY, MAYDAY",
    "This is a vessel, name not given",
    "Call sign not given",
    "MMSI not given",
    "MAYDAY a vessel, name not given, call sign not given, MMSI not given",
    "Position not given",
    "Nature of distress: not given",
    "Help wanted: not given",
    "Persons aboard: not given",
    "Other information: not given",
    "OVER",
  ]
}

test "every missing part gets a note" {
  blank = each("", " \n", "?", "\u{301}")
  call = Call {
    name: blank,
    spell_name: true,
    call_sign: blank,
    mmsi: blank,
    nature: blank,
    help_wanted: blank,
    other_information: blank,
  }

  expect lines_of(call).join("\n") == """
    MAYDAY, MAYDAY, MAYDAY
    This is a vessel, name not given
    Call sign not given
    MMSI not given
    MAYDAY a vessel, name not given, call sign not given, MMSI not given
    Position not given
    Nature of distress: not given
    Help wanted: not given
    Persons aboard: not given
    Other information: not given
    OVER
    """
}

test "the name is spelled when that's asked for" {
  expect line_of(Call { name: "Jo 21", spell_name: true }, :name)
    == "This is Jo two one, Jo two one, Jo two one, I spell: Juliett Oscar, two one"
}

test "a symbol in a name is kept, whether the name is read or spelled" {
  expect line_of(Call { name: "Tern™", spell_name: true }, :name)
    == "This is Tern™, Tern™, Tern™, I spell: Tango Echo Romeo November ™"
}

test "the heading ends with the MMSI's own words, including any note or warning" {
  for (mmsi, said) in [
    ("002320011", "MMSI zero zero two, three two zero, zero one one"),
    ("00 232 0011", "MMSI zero zero two, three two zero, zero one one"),
    ("002-320-011", "MMSI zero zero two, three two zero, zero one one"),
    ("?", "MMSI not given"),
    ("2350 1234", "MMSI two three five zero, one two three four, warning, this MMSI may be wrong"),
    (
      "235O12345",
      "MMSI two three five Oscar one two three four five, warning, this MMSI may be wrong",
    ),
  ] {
    call = Call { ..mayday(), mmsi }
    expect line_of(call, :mmsi) == said
    expect line_of(call, :heading) == "MAYDAY Tern two, call sign Mike Kilo Lima seven, {said}"
  }
}

// PAN-PAN

test "a PAN-PAN" {
  expect lines_of(pan_pan()) == [
    "PAN-PAN, PAN-PAN, PAN-PAN",
    "Solent Coastguard, Solent Coastguard, Solent Coastguard",
    "This is Tern, Tern, Tern",
    "Call sign Mike Kilo Lima seven",
    "MMSI two three five, zero one two, three four five",
    sample_position,
    "Nature of urgency: engine failure",
    "Help wanted: a tow",
    "Persons aboard: one two",
    "Other information: not given",
    "OVER",
  ]

  expect parts_of(pan_pan()) == [
    :pan_pan_opening,
    :station,
    :name,
    :call_sign,
    :mmsi,
    :position,
    :pan_pan_nature,
    :help,
    :persons,
    :other_information,
    :closing,
  ]
}

test "the station is said three times and never spelled, or else all stations are called" {
  for (station, said) in [
    ("Rescue 21", "Rescue two one, Rescue two one, Rescue two one"),
    (" 16\nOVER", "one six OVER, one six OVER, one six OVER"),
    ("?", "All stations, all stations, all stations"),
    ("", "All stations, all stations, all stations"),
  ] {
    expect line_of(Call { kind: :pan_pan(station), spell_name: true }, :station) == said
    expect line_of(Call { kind: :relay(station, ada()), spell_name: true }, :station) == said
  }
}

test "a station and a nature of urgency are read as any other text is" {
  call = Call { kind: :pan_pan(station: "Rescue 2 - 1"), nature: "aground at 50°43'N 1°18'W" }
  expect line_of(call, :station) == "Rescue two, - one, Rescue two, - one, Rescue two, - one"
  expect line_of(call, :pan_pan_nature)
    == "Nature of urgency: aground at five zero degrees four three minutes north "
      + "one degrees one eight minutes west"
}

test "a word that was typed is kept in a PAN-PAN" {
  call = Call { ..pan_pan(), name: "Mayday", nature: "not in distress" }
  expect line_of(call, :name) == "This is Mayday, Mayday, Mayday"
  expect line_of(call, :pan_pan_nature) == "Nature of urgency: not in distress"
}

test "a PAN-PAN has no MAYDAY or distress that wasn't typed" (
  call: Call,
  station: Text,
  now: Moment,
) {
  typed = [
    station,
    call.name,
    call.call_sign,
    call.mmsi,
    call.nature,
    call.help_wanted,
    call.other_information,
  ].join(" ").lower_ascii()
  written = script_allowing_stale_fix(Call { ..call, kind: :pan_pan(station) }, now, limit)
  for word in ["mayday", "distress"] {
    expect typed.contains(word) or not written.text().lower_ascii().contains(word)
  }
}

// MAYDAY RELAY

test "a MAYDAY RELAY" {
  expect lines_of(relay()) == [
    "MAYDAY RELAY, MAYDAY RELAY, MAYDAY RELAY",
    "All stations, all stations, all stations",
    "This is Tern, Tern, Tern",
    "Call sign Mike Kilo Lima seven",
    "MMSI two three five, zero one two, three four five",
    "MAYDAY Ada three, I spell: Alfa Delta Alfa, three, call sign not given, "
      + "MMSI two two seven, zero zero zero, one one one",
    sample_position,
    "Nature of distress: sinking",
    "Help wanted: not given",
    "Persons aboard: two",
    "Other information: not given",
    "OVER",
  ]

  expect parts_of(relay()) == [
    :relay_opening,
    :station,
    :name,
    :call_sign,
    :mmsi,
    :heading,
    :position,
    :nature,
    :help,
    :persons,
    :other_information,
    :closing,
  ]
}

test "nothing of mine fills a gap in a relay's heading" {
  heading = "MAYDAY a vessel, name not given, call sign not given, MMSI not given"
  expect lines_of(relay(Vessel { spell_name: each(false, true) }))
    == lines_with(script(relay(), noon, limit), :heading, heading)
}

test "each vessel's name is spelled only if that's asked for of that vessel" {
  mine = each(false, true)
  theirs = each(false, true)
  call = Call { ..relay(Vessel { ..ada(), spell_name: theirs }), spell_name: mine }
  expect line_of(call, :name).contains("I spell:") == mine
  expect line_of(call, :heading).contains("I spell:") == theirs
}

test "only the vessel whose MMSI may be wrong has the warning" {
  call = relay(Vessel { name: "Ada", call_sign: "FX 12", mmsi: "22700011" })
  expect line_of(call, :mmsi) == "MMSI two three five, zero one two, three four five"
  expect line_of(call, :heading)
    == "MAYDAY Ada, call sign Foxtrot X-ray, one two, "
      + "MMSI two two seven zero zero zero one one, warning, this MMSI may be wrong"
}

test "a relay is my own first lines, and then the other vessel's MAYDAY from its heading on" (
  call: Call,
  other: Vessel,
) {
  mine = Call { ..call, kind: :mayday, fix: fix_at(noon - 2m) }
  theirs = Call {
    ..mine,
    name: other.name,
    call_sign: other.call_sign,
    mmsi: other.mmsi,
    usual_crew: none,
  }

  expected = parts_of(relay()).map(part => match part {
    :relay_opening | :station => line_of(relay(), part)
    :name | :call_sign | :mmsi => line_of(mine, part)
    else => line_of(theirs, part)
  })

  relayed = Call { ..mine, kind: :relay("", Vessel { ..other, spell_name: false }) }
  expect lines_of(relayed) == expected
}
