// Latitude and longitude, and how they're read aloud.

import ./speech { Word, digit_words, digits_of, digits_spoken, has_no_misleading_word, number }

// A thousandth of a minute is under two meters, and is what chartplotters show.
pub type Minutes = Decimal(3) where 0 <= it < 60

pub type NorthOrSouth = north | south
pub type EastOrWest = east | west

// A hemisphere has no default, so a position can't be made without both of them.
pub data Latitude { degrees: Size, minutes: Minutes, hemisphere: NorthOrSouth }
  where degrees < 90 or (degrees == 90 and minutes == 0)

pub data Longitude { degrees: Size, minutes: Minutes, hemisphere: EastOrWest }
  where degrees < 180 or (degrees == 180 and minutes == 0)

pub data Position { latitude: Latitude, longitude: Longitude }

pub type InvalidPosition = bad_latitude | bad_longitude

InvalidPosition is Shown {
  fn text(self) -> Text {
    match self {
      :bad_latitude => "the latitude isn't a number from -90 to 90"
      :bad_longitude => "the longitude isn't a number from -180 to 180"
    }
  }
}

// Converts from decimal degrees, in which south and west are negative, and rounds to the nearest
// thousandth of a minute.
pub fn Position.from_degrees(latitude: F64, longitude: F64) -> Position fails InvalidPosition {
  claim succeeds == (latitude.abs() <= 90.0 and longitude.abs() <= 180.0)
  claim (fails :bad_latitude) == not (latitude.abs() <= 90.0)
  claim if succeeds {
    (result.latitude.hemisphere is :south) == (latitude < 0.0)
      and (result.longitude.hemisphere is :west) == (longitude < 0.0)
  }

  claim if succeeds {
    is_rounding_of(latitude, result.latitude.degrees, result.latitude.minutes)
      and is_rounding_of(longitude, result.longitude.degrees, result.longitude.minutes)
  }

  claim never panics

  if not (latitude.abs() <= 90.0) { fail :bad_latitude }
  if not (longitude.abs() <= 180.0) { fail :bad_longitude }

  (latitude_degrees, latitude_minutes) = degrees_and_minutes(latitude)
  (longitude_degrees, longitude_minutes) = degrees_and_minutes(longitude)
  Position {
    latitude: Latitude {
      degrees: latitude_degrees,
      minutes: latitude_minutes,
      hemisphere: if latitude < 0.0 { :south } else { :north },
    },
    longitude: Longitude {
      degrees: longitude_degrees,
      minutes: longitude_minutes,
      hemisphere: if longitude < 0.0 { :west } else { :east },
    },
  }
}

const thousandths_in_degree = 60_000

// The whole angle is rounded before it's split, so that the minutes never round up to 60.
fn degrees_and_minutes(angle: F64) -> (Size, Minutes) {
  require angle.abs() <= 180.0
  claim never panics

  rounded = (angle.abs() * F64(thousandths_in_degree)).round()
  prove 0.0 <= rounded <= 10_800_000.5
  thousandths = rounded.to_int(0, 180 * thousandths_in_degree) else panic("the angle was checked")
  (thousandths / thousandths_in_degree, Minutes.units(thousandths % thousandths_in_degree))
}

// Every position has the same number of digits, so that a listener can tell if one was lost.
pub fn spoken(position: Position) -> List<Word> {
  claim result == position_words(position)
  claim digits_spoken(result) == position_digits(position)
  claim names_hemispheres(result, position)
  claim not result.any(word => word is :plain(text) and text.starts_with("warning"))
  claim has_no_misleading_word(result)

  Position { latitude, longitude } = position
  angle(latitude.degrees, 2, latitude.minutes)
    + [:plain(latitude.hemisphere.name), :attached(",")]
    + angle(longitude.degrees, 3, longitude.minutes)
    + [:plain(longitude.hemisphere.name)]
}

fn angle(degrees: Size, width: Size, minutes: Minutes) -> List<Word> {
  claim result == angle_words(degrees, width, minutes)
  claim digits_spoken(result) == digits_of(degrees, width) + minutes_digits(minutes)
  claim every word in result {
    word is :digit(_) | :plain("degrees") | :plain("decimal") | :plain("minutes")
  }

  number(degrees, width)
    + [:plain("degrees")]
    + number(minutes.units / 1000, 2)
    + [:plain("decimal")]
    + number(minutes.units % 1000, 3)
    + [:plain("minutes")]
}

// However a position was made, it's no further than a pole, or than halfway around the earth.
pub proof fn is_on_the_earth(position: Position) {
  spec latitude = position.latitude
  spec longitude = position.longitude

  claim 0 <= in_thousandths(latitude.degrees, latitude.minutes) <= 90 * 60_000
  claim 0 <= in_thousandths(longitude.degrees, longitude.minutes) <= 180 * 60_000
  claim 0 <= latitude.minutes.units < 60_000 and 0 <= longitude.minutes.units < 60_000
}

// The claims are written in terms of these definitions.

// The size of an angle, in thousandths of a minute.
spec fn in_thousandths(degrees: Int, minutes: Minutes) -> Int { degrees * 60_000 + minutes.units }

// The small excess over half a thousandth allows for the rounding of the floats.
spec fn is_rounding_of(angle: F64, degrees: Int, minutes: Minutes) -> Bool {
  (angle.abs() * 60_000.0 - F64(in_thousandths(degrees, minutes))).abs() <= 0.500_001
}

// The latitude comes first, and each hemisphere comes straight after its own angle.
pub spec fn position_words(position: Position) -> [Word] {
  Position { latitude, longitude } = position
  angle_words(latitude.degrees, 2, latitude.minutes)
    + [if latitude.hemisphere is :north { Word.plain("north") } else { :plain("south") }]
    + [Word.attached(",")]
    + angle_words(longitude.degrees, 3, longitude.minutes)
    + [if longitude.hemisphere is :east { Word.plain("east") } else { :plain("west") }]
}

spec fn angle_words(degrees: Int, width: Int, minutes: Minutes) -> [Word] {
  digit_words(degrees, width)
    + [Word.plain("degrees")]
    + digit_words(minutes.units / 1000, 2)
    + [Word.plain("decimal")]
    + digit_words(minutes.units % 1000, 3)
    + [Word.plain("minutes")]
}

pub spec fn position_digits(position: Position) -> [Int] {
  digits_of(position.latitude.degrees, 2)
    + minutes_digits(position.latitude.minutes)
    + digits_of(position.longitude.degrees, 3)
    + minutes_digits(position.longitude.minutes)
}

spec fn minutes_digits(minutes: Minutes) -> [Int] {
  digits_of(minutes.units / 1000, 2) + digits_of(minutes.units % 1000, 3)
}

// Whether the words have the position's two hemispheres, and neither of the opposite ones.
pub spec fn names_hemispheres(words: [Word], position: Position) -> Bool {
  words.has(:plain("north")) == (position.latitude.hemisphere is :north)
    and words.has(:plain("south")) == (position.latitude.hemisphere is :south)
    and words.has(:plain("east")) == (position.longitude.hemisphere is :east)
    and words.has(:plain("west")) == (position.longitude.hemisphere is :west)
}
