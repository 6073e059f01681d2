// What the tests in this folder share. They all see the package as an importer does.
import distress_call { Call, Fix, Part, Position, Script, Vessel, script }

// Unless a test says otherwise, its call is made at this time and under this age limit.
pub const noon = Moment.from_seconds(1_799_323_200)  // 2027-01-07T12:00:00Z
pub const limit = 10m

pub type Digit = Int where 0 <= it <= 9

pub const digit_names: [Str; 10] = [
  "zero", "one", "two", "three", "four", "five", "six", "seven", "eight", "nine",
]

pub fn fix_at(taken_at: Moment) -> Fix {
  Fix { position: Position.from_degrees(50.2, -1.5), taken_at }
}

// The line for `fix_at(noon - 2m)`, which each of the sample calls below has.
pub const sample_position =
  "Position five zero degrees one two decimal zero zero zero minutes north, "
    + "zero zero one degrees three zero decimal zero zero zero minutes west, "
    + "at one one five eight UTC"

pub fn mayday() -> Call {
  Call {
    name: "Tern 2",
    spell_name: true,
    call_sign: "MKL7",
    mmsi: "235012345",
    fix: fix_at(noon - 2m),
    nature: "fire",
    help_wanted: "a lifeboat",
    persons_aboard: 4,
    other_information: "liferaft for 6",
  }
}

pub fn pan_pan() -> Call {
  Call {
    kind: :pan_pan(station: "Solent Coastguard"),
    name: "Tern",
    call_sign: "MKL7",
    mmsi: "235012345",
    fix: fix_at(noon - 2m),
    nature: "engine failure",
    help_wanted: "a tow",
    persons_aboard: 12,
  }
}

pub fn ada() -> Vessel {
  Vessel { name: "Ada 3", spell_name: true, mmsi: "227000111" }
}

pub fn relay(vessel: Vessel = ada()) -> Call {
  Call {
    kind: :relay(station: "", vessel),
    name: "Tern",
    call_sign: "MKL7",
    mmsi: "235012345",
    fix: fix_at(noon - 2m),
    nature: "sinking",
    persons_aboard: 2,
  }
}

// Returns the script a part at a time, and checks that the whole text is the same.
pub fn lines_of(call: Call) -> List<Text> {
  written = script(call, noon, limit)
  lines = written.lines.map(line => line.text())
  expect written.text() == lines.join("\n")
  lines
}

pub fn line_of(call: Call, part: Part) -> Text { line_in(script(call, noon, limit), part) }

pub fn line_in(written: Script, part: Part) -> Text {
  line = written.lines.first_where(line => line.part == part) else panic("it has no {part}")
  line.text()
}

// Returns the script's lines with one part's replaced, to show that a change touches only that
// part.
pub fn lines_with(written: Script, part: Part, text: Str) -> List<Text> {
  expect written.lines.any(line => line.part == part)
  written.lines.map(line => if line.part == part { "{text}" } else { line.text() })
}

// Returns how the text is read, and checks that it's the same in each part that takes free text.
pub fn read_out(text: Str) -> Text {
  written = script(Call { nature: text, help_wanted: text, other_information: text }, noon, limit)
  said = line_in(written, :other_information).trim_prefix("Other information: ")
  expect line_in(written, :nature) == "Nature of distress: {said}"
  expect line_in(written, :help) == "Help wanted: {said}"
  said
}
