// A finished script, which has one line for each part of the call.

import ./speech { Word, has_no_numeral, is_speakable }

pub table Part      | lead: Str {
  opening           | "MAYDAY, MAYDAY, MAYDAY"
  name              | "This is"
  call_sign         | "Call sign"
  mmsi              | "MMSI"
  heading           | "MAYDAY"
  position          | "Position"
  nature            | "Nature of distress:"
  help              | "Help wanted:"
  persons           | "Persons aboard:"
  other_information | "Other information:"
  closing           | "OVER"
}

// What's said for a part is its lead, and then the words.
pub type Line { pub readonly part: Part, internal readonly words: List<Word> }
  claim is_speakable(@words)

pub type Script { pub readonly lines: List<Line> }
  claim is_in_order(@lines)
  // A program that steps through `Part.all` gets the same order.
  claim every at, line in @lines { Int(line.part) == at }

// Only this package can make a line or a script, so an importer can't forge one.
internal fn Line.new(part: Part, take words: List<Word>) -> Line {
  proved require is_speakable(words)

  Line { part, words }
}

internal fn Script.new(take lines: List<Line>) -> Script {
  proved require is_in_order(lines)

  Script { lines }
}

pub fn Line.text(self) -> Text {
  claim result == @part.lead + @words.flat_map(word => speech.printed(word))
  claim has_no_numeral(result)
  claim if @part is :opening and @words.is_empty() { result == "MAYDAY, MAYDAY, MAYDAY" }

  "{@part.lead}{speech.print(@words)}"
}

// Returns the lines with a line break between them.
pub fn Script.text(self) -> Text {
  claim result == @lines.map(line => line.text()).join("\n")
  claim result.starts_with("MAYDAY, MAYDAY, MAYDAY")
  claim has_no_numeral(result)
  claim never panics
  claim terminates

  @lines.map(line => line.text()).join("\n")
}

pub spec fn is_in_order(lines: [Line]) -> Bool {
  lines.map(line => line.part) == [
    :opening,
    :name,
    :call_sign,
    :mmsi,
    :heading,
    :position,
    :nature,
    :help,
    :persons,
    :other_information,
    :closing,
  ]
}
