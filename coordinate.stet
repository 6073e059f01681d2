// Reads the coordinates in typed text, such as 50°12.5'N, with their units and hemispheres.

import unicode
import ./characters { class_of, digit_value, has_digit_at, plain_mark }
import ./number_marks { NumberMark, number_mark_at }
import ./phrase { Phrase }
import ./phrase_rules {
  ends_pair_at, is_angle_part_at, is_degree_sign_at, is_hemisphere_at, is_in_coordinate,
  leads_to_hemisphere, pauses_after, reading_at, reading_up_to,
}
import ./speech { Digit, Word }

// What may come between a coordinate's degree sign and its hemisphere.
type AnglePart = digit(Digit) | mark(NumberMark) | minute_mark | second_mark | space

// A degree sign only counts as one after a digit.
pub fn has_degree_sign_at(chars: [Char], at: Int) -> Bool {
  chars.get(at) is some('°')
    and has_digit_at(chars, if chars.get(at - 1) is some(' ') { at - 2 } else { at - 1 })
}

// Adds the word for a degree sign, and if that opens a coordinate, the words for the rest of it.
// Returns the index of the first character that's still to be read.
pub fn read_from_degree_sign(edit words: List<Word>, phrase: Phrase, sign: Size) -> Size {
  require sign < phrase.chars.size
  proved require is_degree_sign_at(phrase.chars, sign), words == reading_up_to(phrase.chars, sign)
  claim sign < result <= phrase.chars.size
  claim words == reading_up_to(phrase.chars, result) and not is_in_coordinate(phrase.chars, result)

  prove reading_at(phrase.chars, sign) == [Word.plain("degrees")]
  words.push(:plain("degrees"))
  prove words == reading_up_to(phrase.chars, sign + 1)
  end = end_of_angle(phrase.chars, sign + 1)
  hemisphere = hemisphere_at(phrase.chars, end) else return sign + 1
  read_angle(edit words, phrase, sign + 1, end)
  prove reading_at(phrase.chars, end) == [Word.plain(hemisphere)]
  words.push(:plain(hemisphere))
  end + 1
}

// The search never passes the next degree sign, so the time stays in step with the text's length.
fn end_of_angle(chars: [Char], start: Size) -> Size {
  require start <= chars.size
  claim start <= result <= chars.size
  claim every at in start..result { is_angle_part_at(chars, at) }
  claim not is_angle_part_at(chars, result)
  claim leads_to_hemisphere(chars, start) == is_hemisphere_at(chars, result)

  for at in start..chars.size {
    invariant leads_to_hemisphere(chars, start) == leads_to_hemisphere(chars, at)

    if angle_part_at(chars, at) is none { return at }
  }

  chars.size
}

// Adds the words for all that's between a coordinate's degree sign and its hemisphere.
fn read_angle(edit words: List<Word>, phrase: Phrase, start: Size, end: Size) {
  spec typed = phrase.chars

  require end < phrase.chars.size
  proved require start <= end, is_degree_sign_at(typed, start - 1), is_hemisphere_at(typed, end)
  proved require every at in start..end { is_angle_part_at(typed, at) }
  proved require is_in_coordinate(typed, start), words == reading_up_to(typed, start)
  claim is_in_coordinate(typed, end) and words == reading_up_to(typed, end)

  var at = start
  while at < end {
    invariant start <= at <= end and is_in_coordinate(typed, at) and not ends_pair_at(typed, at)
    decreases end - at

    at = read_angle_part(edit words, phrase, at)
  }
}

// Adds the words for one part of an angle, and returns the index of the next.
fn read_angle_part(edit words: List<Word>, phrase: Phrase, at: Size) -> Size {
  spec typed = phrase.chars

  require at < phrase.chars.size
  proved require is_in_coordinate(typed, at), is_angle_part_at(typed, at)
  proved require not ends_pair_at(typed, at), words == reading_up_to(typed, at)
  claim at < result <= at + 2
  claim if result == at + 2 { is_angle_part_at(typed, at + 1) }
  claim is_in_coordinate(typed, result) and not ends_pair_at(typed, result)
  claim words == reading_up_to(typed, result)

  prove is_in_coordinate(typed, at + 1)
  match angle_part_at(phrase.chars, at) {
    some(:digit(digit)) => {
      words.push(:digit(digit))
      if needs_pause_after(phrase, at) { words.push(:attached(",")) }
    }
    some(:mark(mark)) => {
      prove reading_at(typed, at) == [mark.word()]
      words.push(mark.word())
    }
    some(:minute_mark) if angle_part_at(phrase.chars, at + 1) is some(:minute_mark) => {
      prove ends_pair_at(typed, at + 1)
      prove reading_at(typed, at) == [Word.plain("seconds")]
      prove reading_at(typed, at + 1).is_empty()
      words.push(:plain("seconds"))
      prove words == reading_up_to(typed, at + 1)
      return at + 2
    }
    some(:minute_mark) => {
      prove reading_at(typed, at) == [Word.plain("minutes")]
      words.push(:plain("minutes"))
    }
    some(:second_mark) => {
      prove reading_at(typed, at) == [Word.plain("seconds")]
      words.push(:plain("seconds"))
    }
    some(:space) | none => {
      prove reading_at(typed, at).is_empty()
    }
  }

  at + 1
}

// Every mark in a coordinate gets a word, so only a space can let two of its numbers run together.
fn needs_pause_after(phrase: Phrase, at: Size) -> Bool {
  require at < phrase.chars.size
  proved require has_digit_at(phrase.chars, at), is_in_coordinate(phrase.chars, at + 1)
  claim result == pauses_after(phrase.chars, at)

  phrase.chars.get(at + 1) is some(' ')
    and angle_part_at(phrase.chars, at + 2) is some(:digit(_) | :mark(_))
}

// A point before a digit is a decimal point wherever it is in the angle, even if it's raised.
fn angle_part_at(chars: [Char], at: Int) -> AnglePart? {
  claim (result is not none) == is_angle_part_at(chars, at)

  c = try chars.get(at)
  if digit_value(c) is some(digit) { return :digit(digit) }
  match c {
    ' ' => :space
    '\'' | '’' | '′' => :minute_mark
    '"' | '”' | '\u{2033}' => :second_mark
    _ if plain_mark(c) is '.' | '·' and has_digit_at(chars, at + 1) => :mark(:decimal)
    else => :mark(try number_mark_at(chars, at))
  }
}

// An accent that's typed on its own after an E makes it É, which is no hemisphere.
fn hemisphere_at(chars: [Char], at: Size) -> Str? {
  claim (result is not none) == is_hemisphere_at(chars, at)

  name = try hemisphere_name(try chars.get(at))
  next = chars.get(at + 1) else return name
  is_another_word = class_of(next) is :letter
    or unicode.category(next) is :nonspacing_mark | :spacing_mark | :enclosing_mark
  if is_another_word { none } else { name }
}

table hemisphere_name(c: Char) -> Str? {
  'N'  => "north"
  'S'  => "south"
  'E'  => "east"
  'W'  => "west"
  else => none
}
