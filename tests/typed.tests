// How positions and numbers that were typed as text are read.
import distress_call { Call, Vessel }
import ./helpers { digit_names, line_of, lines_of, read_out }

test "a typed coordinate has its units and its hemisphere" {
  expect read_out("50°12.5'N") == "five zero degrees one two decimal five minutes north"
  expect read_out("50° 12’ 30” S, 1°30'15''E")
    == "five zero degrees one two minutes three zero seconds south, "
      + "one degrees three zero minutes one five seconds east"
  expect read_out("50°12'.5N") == "five zero degrees one two minutes decimal five north"
  expect read_out("50.2°N 1.5°W")
    == "five zero decimal two degrees north one decimal five degrees west"
  expect read_out("50°12,5N") == "five zero degrees one two comma five north"
}

test "other text isn't taken for a coordinate" {
  expect read_out("bearing 270°, water 8°C")
    == "bearing two seven zero degrees, water eight degrees C"
  expect read_out("32' sloop, 090° NE of Wight")
    == "three two ' sloop, zero nine zero degrees NE of Wight"
  expect read_out("50 12N") == "five zero, one two N"
}

test "a coordinate in a name is read, but spelled as it was typed" {
  expect line_of(Call { name: "45°N", spell_name: true }, :name)
    == "This is four five degrees north, four five degrees north, four five degrees north, "
      + "I spell: four five ° November"
}

test "two numbers with only spaces and marks between them get a pause" {
  expect read_out("2 - 3 in the water") == "two, - three in the water"
  expect read_out("2- 3") == "two, - three"
  expect read_out("2+3") == "two, + three"
  expect read_out("2 (.5)") == "two, ( decimal five)"
  expect read_out("2 -3") == "two, dash three"
}

test "they get none if a mark between them has a word, or is a pause already" {
  expect read_out("2-3") == "two dash three"
  expect read_out("2, 3") == "two, three"
}

test "a raised point, a fraction slash and a point after a straight quote get their words" {
  expect read_out("1·5 m of water") == "one decimal five m of water"
  expect read_out("1\u{2044}2 full") == "one slash two full"
  expect read_out("depth \".5 m\"") == "depth \" decimal five m\""
}

test "a point that may be punctuation gets none" {
  expect read_out("·5 aboard") == "· five aboard"
  expect read_out("depth.5m") == "depth. five m"
}

test "a hemisphere or a second number is found however far on it is" {
  count = 100_000
  expect read_out("1°{"'".repeat(2 * count)}N") == "one degrees{" seconds".repeat(count)} north"
  expect read_out("{"1°".repeat(count)}N") == "{"one degrees ".repeat(count)}north"
  expect read_out("1{"+".repeat(count)}2") == "one, {"+".repeat(count)} two"
}

test "a relay whose position and count are only text" {
  call = Call {
    kind: :relay(station: "", vessel: Vessel { name: "Ada" }),
    name: "Tern",
    usual_crew: 4,
    nature: "sinking",
    other_information: "last seen 50°12.5'N 001°30'W, 2 - 3 aboard",
  }

  expect lines_of(call) == [
    "MAYDAY RELAY, MAYDAY RELAY, MAYDAY RELAY",
    "All stations, all stations, all stations",
    "This is Tern, Tern, Tern",
    "Call sign not given",
    "MMSI not given",
    "MAYDAY Ada, call sign not given, MMSI not given",
    "Position not given",
    "Nature of distress: sinking",
    "Help wanted: not given",
    "Persons aboard: not given",
    "Other information: last seen five zero degrees one two decimal five minutes north "
      + "zero zero one degrees three zero minutes west, two, - three aboard",
    "OVER",
  ]
}

type Digit = Int where 0 <= it <= 9

// What may come between a coordinate's degree sign and its hemisphere.
type Piece = digit(Digit) | fraction(Point, Digit) | unit(Unit)

table Point  | typed: Str {
  plain      | "."
  raised     | "·"
  full_width | "．"
}

table Unit     | typed: Str | said: Str {
  straight     | "'"        | "minutes"
  curly        | "’"        | "minutes"
  prime        | "′"        | "minutes"
  two_straight | "\""       | "seconds"
  two_curly    | "”"        | "seconds"
  two_primes   | "\u{2033}" | "seconds"
  pair         | "''"       | "seconds"
  mixed_pair   | "’′"       | "seconds"
}

table Hemisphere | typed: Str {
  north          | "N"
  south          | "S"
  east           | "E"
  west           | "W"
}

data Coordinate { degrees: Digit, is_spaced: Bool, pieces: List<Piece>, hemisphere: Hemisphere }

test "any run of coordinates is read with every digit, unit and hemisphere, in order" (
  coordinates: List<Coordinate>,
) {
  var typed = "at ", said = "at"
  for coordinate in coordinates {
    space = if coordinate.is_spaced { " " } else { "" }
    typed.add("{coordinate.degrees}{space}°{space}")
    said.add(" {digit_names[coordinate.degrees]} degrees")
    for at, piece in coordinate.pieces {
      match piece {
        :digit(digit) => {
          typed.add("{digit}")
          said.add(" {digit_names[digit]}")
        }
        :fraction(point, digit) => {
          typed.add("{point.typed}{digit}")
          said.add(" decimal {digit_names[digit]}")
        }
        :unit(unit) => {
          // Two units that touched could make a pair of minute marks.
          if coordinate.pieces.get(at - 1) is some(:unit(_)) { typed.add(" ") }
          typed.add("{space}{unit.typed}{space}")
          said.add(" {unit.said}")
        }
      }
    }

    typed.add("{space}{coordinate.hemisphere.typed}{space}")
    said.add(" {coordinate.hemisphere.name}")
  }

  expect read_out(typed) == said
}

// The marks that people type between the digits of a number.
table InnerMark    | typed: Str | said: Str {
  point            | "."        | "decimal"
  raised_point     | "·"        | "decimal"
  full_width_point | "．"       | "decimal"
  arabic_point     | "٫"        | "decimal"
  comma            | ","        | "comma"
  colon            | ":"        | "colon"
  slash            | "/"        | "slash"
  fraction_slash   | "\u{2044}" | "slash"
  hyphen           | "-"        | "dash"
}

table LeadingMark | typed: Str | said: Str {
  unmarked        | ""         | ""
  point           | "."        | " decimal"
  hyphen          | "-"        | " dash"
  minus           | "−"        | " minus"
  minus_and_point | "−."       | " minus decimal"
}

test "any number has a word for each of its marks, however it's quoted or bracketed" (
  lead: LeadingMark,
  first: Digit,
  rest: List<(InnerMark, Digit)>,
) {
  var typed = "{lead.typed}{first}", said = "{lead.said} {digit_names[first]}"
  for (mark, digit) in rest {
    typed.add("{mark.typed}{digit}")
    said.add(" {mark.said} {digit_names[digit]}")
  }

  for opening in ["", "(", "[", "“", "‘", "«", "\"", "'"] {
    for before in ["{opening}", "depth {opening}"] {
      expect read_out("{before}{typed} m") == "{before.trim()}{said} m".trim()
    }
  }
}
