// Each kind of call in full, as it's written on the radio card.
import distress_call { Call, Fix, Position, script }

const noon = Moment.from_seconds(1_799_323_200)  // 2027-01-07T12:00:00Z
const limit = 10m

const position = "Position five zero degrees one two decimal zero zero zero minutes north, "
  + "zero zero one degrees three zero decimal zero zero zero minutes west, at one one five eight UTC"

fn fix_aged(age: Duration) -> Fix {
  Fix { position: Position.from_degrees(50.2, -1.5), taken_at: noon - age }
}

// Returns the script a part at a time, and checks that the whole text is the same.
fn lines_of(call: Call) -> List<Text> {
  written = script(call, noon, limit)
  lines = written.lines.map(line => line.text())
  expect written.text() == lines.join("\n")
  lines
}

fn mayday() -> Call {
  Call {
    name: "Tern 2",
    spell_name: true,
    call_sign: "MKL7",
    mmsi: "235012345",
    fix: fix_aged(2m),
    nature: "fire",
    help_wanted: "a lifeboat",
    persons_aboard: 4,
    other_information: "liferaft for 6",
  }
}

test "a MAYDAY" {
  expect lines_of(mayday()) == [
    "MAYDAY, MAYDAY, MAYDAY",
    "This is Tern two, Tern two, Tern two, I spell: Tango Echo Romeo November, two",
    "Call sign Mike Kilo Lima seven",
    "MMSI two three five, zero one two, three four five",
    "MAYDAY Tern two, call sign Mike Kilo Lima seven, "
      + "MMSI two three five, zero one two, three four five",
    position,
    "Nature of distress: fire",
    "Help wanted: a lifeboat",
    "Persons aboard: four",
    "Other information: liferaft for six",
    "OVER",
  ]
}

test "a call with nothing given is a MAYDAY" {
  expect lines_of(Call {}) == [
    "MAYDAY, MAYDAY, MAYDAY",
    "This is a vessel, name not given",
    "Call sign not given",
    "MMSI not given",
    "MAYDAY a vessel, name not given, call sign not given, MMSI not given",
    "Position not given",
    "Nature of distress: not given",
    "Help wanted: not given",
    "Persons aboard: not given",
    "Other information: not given",
    "OVER",
  ]
}

test "the heading ends with the MMSI's own words, including any note or warning" {
  for (mmsi, said) in [
    ("002320011", "MMSI zero zero two, three two zero, zero one one"),
    ("00 232 0011", "MMSI zero zero two, three two zero, zero one one"),
    ("002-320-011", "MMSI zero zero two, three two zero, zero one one"),
    ("?", "MMSI not given"),
    ("2350 1234", "MMSI two three five zero, one two three four, warning, this MMSI may be wrong"),
    (
      "235O12345",
      "MMSI two three five Oscar one two three four five, warning, this MMSI may be wrong",
    ),
  ] {
    lines = lines_of(Call { ..mayday(), mmsi })
    expect lines[3] == said
    expect lines[4] == "MAYDAY Tern two, call sign Mike Kilo Lima seven, {said}"
  }
}
