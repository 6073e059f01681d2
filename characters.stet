// Sorts typed characters by what they mean to someone who reads them aloud.

import unicode
import ./phrase_rules { says_something }
import ./speech { Digit }

pub type CharClass = digit(Digit) | letter | mark | gap | invisible

// A line break is only a gap, so that typed text can't pass itself off as another part of the call.
pub fn class_of(c: Char) -> CharClass {
  if digit_value(c) is some(digit) { return :digit(digit) }
  if unicode.is_default_ignorable(c) { return :invisible }

  match unicode.category(c) {
    :space_separator | :line_separator | :paragraph_separator | :control => :gap
    // These include accents, which say nothing without a letter.
    :nonspacing_mark | :spacing_mark | :enclosing_mark | :format => :mark
    :connector_punctuation | :dash_punctuation | :open_punctuation | :close_punctuation => :mark
    :initial_punctuation | :final_punctuation | :other_punctuation => :mark
    :math_symbol | :currency_symbol | :modifier_symbol | :other_symbol | :surrogate => :mark
    else => :letter
  }
}

pub fn is_readable(c: Char) -> Bool {
  claim result == says_something(c)

  class_of(c) is :digit(_) | :letter
}

// Phones and plotters may be set to type the digits of another script, such as ٣ or ３.
pub fn digit_value(c: Char) -> Digit? {
  claim if Int(c) < 128 {
    result == if '0' <= c <= '9' { some(Int(c) - 48) } else { none }
  }

  unicode.digit_value(c)
}

// Keyboards that type another script's digits type its marks too. U+2044 is the fraction slash.
pub fn plain_mark(c: Char) -> Char {
  match c {
    '．' | '٫' => '.'
    '，' | '٬' => ','
    '：' => ':'
    '\u{ff0f}' | '\u{2044}' => '/'
    else => if c == '−' or unicode.category(c) is :dash_punctuation { '-' } else { c }
  }
}

pub fn has_digit_at(chars: [Char], at: Int) -> Bool {
  chars.get(at) is some(c) and digit_value(c) is not none
}
