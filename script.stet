// A finished script, which has one line for each part of the call.

import ./speech { Word, has_no_numeral, is_speakable }

// No call has all of these. A part whose lead depends on the kind of call has a case for each lead.
pub table Part      | lead: Str {
  opening           | "MAYDAY, MAYDAY, MAYDAY"
  pan_pan_opening   | "PAN-PAN, PAN-PAN, PAN-PAN"
  relay_opening     | "MAYDAY RELAY, MAYDAY RELAY, MAYDAY RELAY"
  station           | ""
  name              | "This is"
  call_sign         | "Call sign"
  mmsi              | "MMSI"
  heading           | "MAYDAY"
  position          | "Position"
  nature            | "Nature of distress:"
  pan_pan_nature    | "Nature of urgency:"
  help              | "Help wanted:"
  persons           | "Persons aboard:"
  other_information | "Other information:"
  closing           | "OVER"
}

// What's said for a part is its lead, and then the words.
pub type Line { pub readonly part: Part, internal readonly words: List<Word> }
  claim is_speakable(@words)

pub type Script { pub readonly lines: List<Line> }
  claim is_in_order(@lines)
  // A program that steps through `Part.all` meets the lines in the same order.
  claim every at in 1..@lines.size { Int(@lines[at - 1].part) < Int(@lines[at].part) }

// Only this package can make a line or a script, so an importer can't forge one.
internal fn Line.new(part: Part, take words: List<Word>) -> Line {
  proved require is_speakable(words)

  Line { part, words }
}

internal fn Script.new(take lines: List<Line>) -> Script {
  proved require is_in_order(lines)

  Script { lines }
}

pub fn Line.text(self) -> Text {
  spec said = @words.flat_map(word => speech.printed(word))

  claim result
    == if @part is :station and said.starts_with(" ") { said[1..] } else { @part.lead + said }
  claim has_no_numeral(result)
  claim if @part is :opening and @words.is_empty() { result == "MAYDAY, MAYDAY, MAYDAY" }
  claim if @part is :pan_pan_opening and @words.is_empty() { result == "PAN-PAN, PAN-PAN, PAN-PAN" }
  claim if @part is :relay_opening and @words.is_empty() {
    result == "MAYDAY RELAY, MAYDAY RELAY, MAYDAY RELAY"
  }

  // The station has no lead, so its first word needs no space before it.
  if @part is :station { return speech.print(@words).trim_prefix(" ") }
  "{@part.lead}{speech.print(@words)}"
}

// Returns the lines with a line break between them.
pub fn Script.text(self) -> Text {
  claim result == @lines.map(line => line.text()).join("\n")
  claim if is_mayday(@lines) { result.starts_with("MAYDAY, MAYDAY, MAYDAY") }
  claim if is_pan_pan(@lines) { result.starts_with("PAN-PAN, PAN-PAN, PAN-PAN") }
  claim if is_relay(@lines) {
    result.starts_with("MAYDAY RELAY, MAYDAY RELAY, MAYDAY RELAY")
  }

  claim has_no_numeral(result)
  claim never panics
  claim terminates

  @lines.map(line => line.text()).join("\n")
}

// The claims are written in terms of these definitions.

spec fn is_in_order(lines: [Line]) -> Bool {
  is_mayday(lines) or is_pan_pan(lines) or is_relay(lines)
}

pub spec fn is_mayday(lines: [Line]) -> Bool {
  lines.map(line => line.part) == [
    :opening,
    :name,
    :call_sign,
    :mmsi,
    :heading,
    :position,
    :nature,
    :help,
    :persons,
    :other_information,
    :closing,
  ]
}

pub spec fn is_pan_pan(lines: [Line]) -> Bool {
  lines.map(line => line.part) == [
    :pan_pan_opening,
    :station,
    :name,
    :call_sign,
    :mmsi,
    :position,
    :pan_pan_nature,
    :help,
    :persons,
    :other_information,
    :closing,
  ]
}

pub spec fn is_relay(lines: [Line]) -> Bool {
  lines.map(line => line.part) == [
    :relay_opening,
    :station,
    :name,
    :call_sign,
    :mmsi,
    :heading,
    :position,
    :nature,
    :help,
    :persons,
    :other_information,
    :closing,
  ]
}
