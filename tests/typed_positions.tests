// How positions that were typed as text are read, and what isn't taken for one.
import distress_call { Call, Vessel }
import ./helpers { Digit, digit_names, line_of, lines_of, read_out }

test "a typed coordinate has its units and its hemisphere" {
  expect read_out("50°12.5'N") == "five zero degrees one two decimal five minutes north"
  expect read_out("50° 12’ 30” S, 1°30'15''E")
    == "five zero degrees one two minutes three zero seconds south, "
      + "one degrees three zero minutes one five seconds east"
  expect read_out("50°12'.5N") == "five zero degrees one two minutes decimal five north"
  expect read_out("50.2°N 1.5°W")
    == "five zero decimal two degrees north one decimal five degrees west"
  expect read_out("50°12,5N") == "five zero degrees one two comma five north"
}

test "a degree sign is only named after a digit" {
  expect read_out(each("8°", "8 °", "٨\u{a0}°")) == "eight degrees"
  expect read_out("(8°) 20°-30°") == "( eight degrees) two zero degrees - three zero degrees"
  expect read_out("°N, a°N, 5°°N") == "°N, a°N, five degrees °N"
}

test "a coordinate's numbers keep their marks and their pauses" {
  expect read_out("50°12½'N") == "five zero degrees one two, one slash two minutes north"
  expect read_out("50°12:30N") == "five zero degrees one two colon three zero north"
  expect read_out("50 ° 12 30 N") == "five zero degrees one two, three zero north"
}

test "minute marks are paired from the left" {
  expect read_out("1°2'''N") == "one degrees two seconds minutes north"
  expect read_out("1°2''''N") == "one degrees two seconds seconds north"
  expect read_out("1°2' 'N") == "one degrees two minutes minutes north"
}

test "a coordinate ends at its hemisphere" {
  expect read_out("(5°N), 32' sloop, W") == "( five degrees north), three two ' sloop, W"
  expect read_out("5°N 6'W") == "five degrees north six 'W"
  expect read_out("5°N001°W") == "five degrees north zero zero one degrees west"
}

test "a hemisphere is found however far on it is" {
  count = 100_000
  expect read_out("1°{"'".repeat(2 * count)}N") == "one degrees{" seconds".repeat(count)} north"
  expect read_out("{"1°".repeat(count)}N") == "{"one degrees ".repeat(count)}north"
}

test "a coordinate in a name is read, but spelled as it was typed" {
  expect line_of(Call { name: "45°N", spell_name: true }, :name)
    == "This is four five degrees north, four five degrees north, four five degrees north, "
      + "I spell: four five ° November"
}

test "a relay whose position and count are only text" {
  call = Call {
    kind: :relay(station: "", vessel: Vessel { name: "Ada" }),
    name: "Tern",
    usual_crew: 4,
    nature: "sinking",
    other_information: "last seen 50°12.5'N 001°30'W, 2 - 3 aboard",
  }

  expect lines_of(call) == [
    "MAYDAY RELAY, MAYDAY RELAY, MAYDAY RELAY",
    "All stations, all stations, all stations",
    "This is Tern, Tern, Tern",
    "Call sign not given",
    "MMSI not given",
    "MAYDAY Ada, call sign not given, MMSI not given",
    "Position not given",
    "Nature of distress: sinking",
    "Help wanted: not given",
    "Persons aboard: not given",
    "Other information: last seen five zero degrees one two decimal five minutes north "
      + "zero zero one degrees three zero minutes west, two, - three aboard",
    "OVER",
  ]
}

// Text that isn't a coordinate, or only looks like one

test "other text isn't taken for a coordinate" {
  expect read_out("bearing 270°, water 8°C")
    == "bearing two seven zero degrees, water eight degrees C"
  expect read_out("32' sloop, 090° NE of Wight")
    == "three two ' sloop, zero nine zero degrees NE of Wight"
  expect read_out("50 12N") == "five zero, one two N"
}

test "a letter that starts a word, or isn't a plain capital, is no hemisphere" {
  word = each("n", "NE", "North", "Nø", "E\u{301}", "E\u{301}toile", "Ｎ")
  expect read_out("5°2' {word}") == "five degrees two ' {word}"
}

test "any other mark before the letter means that there's no coordinate" {
  expect read_out("5°. N wind") == "five degrees. N wind"
  expect read_out("5°, 2'N") == "five degrees, two 'N"
  expect read_out("5°-2'N") == "five degrees - two 'N"
  expect read_out("N 5°2'") == "N five degrees two '"
}

test "a position with its letters first has its first angle read with the second's letter" {
  expect read_out("N50°12.5' W001°30.0'")
    == "N five zero degrees one two decimal five minutes west "
      + "zero zero one degrees three zero decimal zero '"
}

test "an abbreviation after a bearing is taken for a hemisphere" {
  expect read_out("course 090° E.T.A. 14:30")
    == "course zero nine zero degrees east.T.A. one four colon three zero"

  // README.md gives these two ways around it.
  expect read_out("090° ETA") == "zero nine zero degrees ETA"
  expect read_out("090°, E.T.A.") == "zero nine zero degrees, E.T.A."
}

test "the ordinal º isn't a degree sign" {
  expect read_out("50\u{ba}12'N") == "five zero \u{ba} one two 'N"
}

// Generated coordinates

// What may come between a coordinate's degree sign and its hemisphere.
type Piece = digit(Digit) | fraction(Point, Digit) | unit(Unit)

table Point  | typed: Str {
  plain      | "."
  raised     | "·"
  full_width | "．"
}

table Unit     | typed: Str | said: Str {
  straight     | "'"        | "minutes"
  curly        | "’"        | "minutes"
  prime        | "′"        | "minutes"
  two_straight | "\""       | "seconds"
  two_curly    | "”"        | "seconds"
  two_primes   | "\u{2033}" | "seconds"
  pair         | "''"       | "seconds"
  mixed_pair   | "’′"       | "seconds"
}

table Hemisphere | typed: Str {
  north          | "N"
  south          | "S"
  east           | "E"
  west           | "W"
}

data Coordinate { degrees: Digit, is_spaced: Bool, pieces: List<Piece>, hemisphere: Hemisphere }

test "any run of coordinates is read with every digit, unit and hemisphere, in order" (
  coordinates: List<Coordinate>,
) {
  var typed = "at ", said = "at"
  for coordinate in coordinates {
    space = if coordinate.is_spaced { " " } else { "" }
    typed.add("{coordinate.degrees}{space}°{space}")
    said.add(" {digit_names[coordinate.degrees]} degrees")
    for at, piece in coordinate.pieces {
      match piece {
        :digit(digit) => {
          typed.add("{digit}")
          said.add(" {digit_names[digit]}")
        }
        :fraction(point, digit) => {
          typed.add("{point.typed}{digit}")
          said.add(" decimal {digit_names[digit]}")
        }
        :unit(unit) => {
          // Two units that touched could make a pair of minute marks.
          if coordinate.pieces.get(at - 1) is some(:unit(_)) { typed.add(" ") }
          typed.add("{space}{unit.typed}{space}")
          said.add(" {unit.said}")
        }
      }
    }

    typed.add("{space}{coordinate.hemisphere.typed}{space}")
    said.add(" {coordinate.hemisphere.name}")
  }

  expect read_out(typed) == said
}
