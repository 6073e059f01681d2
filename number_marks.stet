// Finds the marks that are part of a number in typed text, such as those in 1.5, 14:30 and −5.

import unicode
import ./characters { has_digit_at, plain_mark }
import ./phrase_rules { mark_reading }
import ./speech { Word }

// Each is spoken by its name.
pub type NumberMark = decimal | comma | colon | slash | dash | minus

pub fn NumberMark.word(self) -> Word { :plain(@name) }

// Whether a mark is part of a number depends on the digit after it. A reader who passed over these
// would say "one five" for 1.5, 1-5 and 15 alike.
pub fn number_mark_at(chars: [Char], at: Size) -> NumberMark? {
  require at < chars.size
  claim mark_reading(chars, at) == if result is some(mark) { some(mark.word()) } else { none }

  c = plain_mark(chars[at])
  precedes_number = if c == '-' {
    has_unsigned_number_at(chars, at + 1)
  } else {
    has_digit_at(chars, at + 1)
  }

  if not precedes_number { return none }

  place: Place = if has_digit_at(chars, at - 1) {
    :after_digit
  } else if at == 0 or can_lead_number(chars[at - 1]) or opens_quote(chars, at - 1) {
    :at_start
  } else {
    :after_other
  }

  // Any other dash may be punctuation, as in "POB:-5", and the text can't settle that.
  if chars[at] == '−' and place is :at_start { return :minus }
  mark_before_digit(c, place)
}

type Place = after_digit | at_start | after_other

table mark_before_digit(c: Char, place: Place) -> NumberMark? {
  '.' | :after_digit or :at_start => :decimal
  '·' | :after_digit              => :decimal
  ',' | :after_digit              => :comma
  ':' | :after_digit              => :colon
  '/' | :after_digit              => :slash
  '-' | :after_digit or :at_start => :dash
  _   | _                         => none
}

fn has_unsigned_number_at(chars: [Char], at: Int) -> Bool {
  has_digit_at(chars, at)
    or chars.get(at) is some(c) and plain_mark(c) == '.' and has_digit_at(chars, at + 1)
}

// After any other character, a dash or a point is more likely to be punctuation, as in F-16 or
// No.5.
fn can_lead_number(c: Char) -> Bool {
  plain_mark(c) is ' ' | '-' | ',' | ';' | ':' | '/'
    or unicode.category(c) is :open_punctuation | :initial_punctuation | :math_symbol
}

// Anywhere else, a straight quote may be closing a quotation, or stand for feet or inches.
fn opens_quote(chars: [Char], at: Size) -> Bool {
  require at < chars.size

  chars[at] is '\'' | '"' and (at == 0 or chars[at - 1] == ' ')
}
