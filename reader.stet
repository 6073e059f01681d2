// Turns a phrase into the words that are said when it's read aloud.

import ./characters { digit_value, has_digit_at, is_readable }
import ./coordinate { has_degree_sign_at }
import ./number_marks { number_mark_at }
import ./phrase { Phrase }
import ./phrase_rules {
  digits_among, is_in_coordinate, is_unheard_at, leads_to_number, pauses_after, reading,
  reading_adds_nothing, reading_up_to,
}
import ./speech { Word, digits_spoken, is_speakable, says_distress, says_minus }

// Reads the phrase as it's written, except that its numbers are read digit by digit, and its
// coordinates with their units and hemispheres.
pub fn spoken(phrase: Phrase) -> List<Word> {
  claim result == reading(phrase.chars)
  claim digits_spoken(result) == digits_among(phrase.chars)
  claim is_speakable(result) and not says_distress(result)
  claim if says_minus(result) { phrase.chars.has('−') }

  chars = phrase.chars
  var words = List<Word>(), at = 0
  while at < chars.size {
    // A coordinate is read in one go, so this loop never stops inside one.
    invariant words == reading_up_to(chars, at) and not is_in_coordinate(chars, at)
    decreases chars.size - at

    if has_degree_sign_at(chars, at) {
      at = coordinate.read_from_degree_sign(edit words, phrase, at)
    } else {
      read_char(edit words, chars, at)
      at += 1
    }
  }

  proof reading_adds_nothing(chars, chars.size)
  words
}

// Adds the words for a character that's neither a degree sign nor in a coordinate.
fn read_char(edit words: List<Word>, chars: [Char], at: Size) {
  require at < chars.size
  proved require not has_degree_sign_at(chars, at), not is_in_coordinate(chars, at)
  proved require words == reading_up_to(chars, at)
  claim words == reading_up_to(chars, at + 1)

  c = chars[at]
  if digit_value(c) is some(digit) {
    words.push(:digit(digit))
    if needs_pause_after(chars, at) { words.push(:attached(",")) }
  } else if number_mark_at(chars, at) is some(mark) {
    words.push(mark.word())
  } else if c != ' ' {
    words.push(if starts_word(chars, at) { :plain("{c}") } else { :attached("{c}") })
  }
}

// Whether another number follows this digit, with only spaces and marks that get no word between
// them. A reader would pass over those, and "2 - 3" would sound like 23.
fn needs_pause_after(chars: [Char], at: Size) -> Bool {
  proved require has_digit_at(chars, at), not is_in_coordinate(chars, at)
  claim result == pauses_after(chars, at)

  for next in at + 1..chars.size {
    invariant not is_in_coordinate(chars, next)
    invariant leads_to_number(chars, at + 1) == leads_to_number(chars, next)
    invariant next == at + 1 or (is_unheard_at(chars, at + 1) and not has_digit_at(chars, next - 1))

    // A number's mark that doesn't follow a digit is the start of that number, as in "2 .5".
    if has_digit_at(chars, next) or number_mark_at(chars, next) is not none { return next > at + 1 }

    c = chars[next]
    if has_degree_sign_at(chars, next) or is_readable(c) or is_pause(c) { return false }
  }

  false
}

fn starts_word(chars: [Char], at: Size) -> Bool {
  require at < chars.size

  if at == 0 or chars[at - 1] == ' ' { return true }
  (has_digit_at(chars, at - 1) or has_degree_sign_at(chars, at - 1))
    and not is_closing_mark(chars[at])
}

fn is_closing_mark(c: Char) -> Bool { is_pause(c) or c == ')' }

fn is_pause(c: Char) -> Bool { c is ',' | '.' | ';' | ':' | '!' | '?' }
