// Turns text that a person typed into words that can be read aloud.

part coordinate

import unicode
import ./characters { class_of, digit_value, is_pause, is_readable, plain_mark }
import ./numerals
import ./phrase_rules {
  chars_of, coordinate_reading, digits_among, digits_written, ends_in_gap, ends_pair_at,
  is_angle_part_at, is_blank, is_degree_sign_at, is_hemisphere_at, is_in_coordinate, is_unheard_at,
  leads_to_hemisphere, leads_to_number, mark_reading, name_at, pauses_after, reading, reading_up_to,
  says_something, tidied,
}
import ./speech { Word, digits_spoken, is_speakable, says_distress, says_minus }

// Typed text that has something to say. It's on one line, with single spaces between its words.
pub type Phrase { pub readonly chars: List<Char> }

// Returns none if the text has nothing but spaces, punctuation, symbols and accents, as "" and "?"
// do.
pub fn Phrase.of(text: Str) -> Phrase? {
  claim (result is none) == is_blank(text)
  claim if result is some(phrase) { phrase.chars == tidied(chars_of(text)) }
  claim if result is some(phrase) { digits_among(phrase.chars) == digits_written(text) }
  claim if result is some(phrase) { phrase.chars.any(c => says_something(c)) }
  claim if text.is_empty() { result is none }
  claim if result is none { digits_written(text).is_empty() }

  typed = numerals.write_out(text.char_list())
  if not typed.any(is_readable) { return none }

  var chars = List<Char>(), needs_space = false
  for at, c in typed {
    invariant digits_among(chars) == digits_among(typed[..at])
    invariant chars == tidied(typed[..at])
    invariant needs_space == (ends_in_gap(typed[..at]) and not chars.is_empty())

    match class_of(c) {
      :invisible => {}
      :gap => needs_space = not chars.is_empty()
      :digit(_) | :letter | :mark => {
        if needs_space { chars.push(' ') }
        chars.push(c)
        needs_space = false
      }
    }
  }

  Phrase { chars }
}

// Reads the phrase as it's written, except that its numbers are read digit by digit, and its
// coordinates with their units and hemispheres.
pub fn Phrase.spoken(self) -> List<Word> {
  claim result == reading(@chars)
  claim digits_spoken(result) == digits_among(@chars)
  claim is_speakable(result) and not says_distress(result)
  claim if says_minus(result) { @chars.has('−') }

  var words = List<Word>(), in_coordinate = false, ends_pair = false
  for at, c in @chars {
    invariant digits_spoken(words) == digits_among(@chars[..at]) and is_speakable(words)
    invariant words == reading_up_to(@chars, at)
    invariant in_coordinate == is_in_coordinate(@chars, at)
    invariant ends_pair == ends_pair_at(@chars, at)
    invariant not says_distress(words)
    invariant if says_minus(words) { @chars.has('−') }

    if digit_value(c) is some(digit) {
      words.push(:digit(digit))
      if @needs_pause_after(at, in_coordinate) { words.push(:attached(",")) }
    } else if @name(at, in_coordinate) is some(word) {
      if not ends_pair { words.push(word) }
    } else if c != ' ' {
      words.push(if @starts_word(at) { :plain("{c}") } else { :attached("{c}") })
    }

    // Two minute marks have one word between them, which is said for the first.
    ends_pair = in_coordinate and not ends_pair and @has_two_minute_marks_at(at)
    in_coordinate = if in_coordinate { @has_angle_part_at(at) } else { @opens_coordinate(at) }
  }

  words
}

// Whether another number follows this digit, with only spaces and marks that get no word between
// them. A reader would pass over those, and "2 - 3" would sound like 23.
fn Phrase.needs_pause_after(self, at: Size, in_coordinate: Bool) -> Bool {
  require @has_digit_at(at)
  proved require in_coordinate == is_in_coordinate(@chars, at)
  claim result == pauses_after(@chars, at)

  for next in at + 1..@chars.size {
    invariant in_coordinate == is_in_coordinate(@chars, next)
    invariant leads_to_number(@chars, at + 1) == leads_to_number(@chars, next)
    invariant next == at + 1 or is_unheard_at(@chars, at + 1)

    if @has_digit_at(next) { return next > at + 1 }
    if @name(next, in_coordinate) is some(word) { return next > at + 1 and starts_number(word) }
    if is_readable(@chars[next]) or is_pause(@chars[next]) { return false }
  }

  false
}

fn starts_number(word: Word) -> Bool {
  word is :plain("decimal") | :plain("dash") | :plain("minus")
}

// Returns what to say in place of a mark, or of a hemisphere's letter.
fn Phrase.name(self, at: Size, in_coordinate: Bool) -> Word? {
  require at < @chars.size
  proved require in_coordinate == is_in_coordinate(@chars, at)
  claim result == name_at(@chars, at)

  if @has_degree_sign_at(at) { return :plain("degrees") }
  if in_coordinate and @name_in_coordinate(at) is some(word) { return word }
  @name_in_number(at)
}

// Returns what to say for a character whose meaning depends on the digit after it. A reader who
// passed over these would say "one five" for 1.5, 1-5 and 15 alike.
fn Phrase.name_in_number(self, at: Size) -> Word? {
  require at < @chars.size
  claim result == mark_reading(@chars, at)

  c = plain_mark(@chars[at])
  precedes_number = if c == '-' { @has_unsigned_number_at(at + 1) } else { @has_digit_at(at + 1) }
  if not precedes_number { return none }

  place: Place = if @has_digit_at(at - 1) {
    :after_digit
  } else if at == 0 or can_lead_number(@chars[at - 1]) or @opens_quote(at - 1) {
    :at_start
  } else {
    :after_other
  }

  // Any other dash may be punctuation, as in "POB:-5", and the text can't settle that.
  if @chars[at] == '−' and place is :at_start { return :plain("minus") }
  name_before_digit(c, place)
}

type Place = after_digit | at_start | after_other

table name_before_digit(c: Char, place: Place) -> Word? {
  '.' | :after_digit or :at_start => :plain("decimal")
  '·' | :after_digit              => :plain("decimal")
  ',' | :after_digit              => :plain("comma")
  ':' | :after_digit              => :plain("colon")
  '/' | :after_digit              => :plain("slash")
  '-' | :after_digit or :at_start => :plain("dash")
  _   | _                         => none
}

fn Phrase.starts_word(self, at: Size) -> Bool {
  require at < @chars.size

  if at == 0 or @chars[at - 1] == ' ' { return true }
  (@has_digit_at(at - 1) or @has_degree_sign_at(at - 1)) and not is_closing_mark(@chars[at])
}

// After any other character, a dash or a point is more likely to be punctuation, as in F-16 or
// No.5.
fn can_lead_number(c: Char) -> Bool {
  plain_mark(c) is ' ' | '-' | ',' | ';' | ':' | '/'
    or unicode.category(c) is :open_punctuation | :initial_punctuation | :math_symbol
}

// Anywhere else, a straight quote may be closing a quotation, or stand for feet or inches.
fn Phrase.opens_quote(self, at: Size) -> Bool {
  require at < @chars.size

  @chars[at] is '\'' | '"' and (at == 0 or @chars[at - 1] == ' ')
}

fn is_closing_mark(c: Char) -> Bool { is_pause(c) or c == ')' }

fn Phrase.has_digit_at(self, at: Int) -> Bool {
  @chars.get(at) is some(c) and digit_value(c) is not none
}

fn Phrase.has_mark_at(self, at: Int, mark: Char) -> Bool {
  @chars.get(at) is some(c) and plain_mark(c) == mark
}

fn Phrase.has_unsigned_number_at(self, at: Int) -> Bool {
  @has_digit_at(at) or (@has_mark_at(at, '.') and @has_digit_at(at + 1))
}
