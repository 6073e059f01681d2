// The rules for typed text, which the claims are written in terms of. They call none of the code
// that they check, so that one slip can't change both.

import unicode
import ./speech { Word }

pub spec fn is_blank(text: Str) -> Bool { not text.chars.remaining().any(c => says_something(c)) }

// A letter or a number in any script. One that Unicode doesn't know yet gets the benefit of the
// doubt.
pub spec fn says_something(c: Char) -> Bool {
  unicode.digit_value(c) is not none
    or not unicode.is_default_ignorable(c)
      and unicode.category(c) is :uppercase_letter | :lowercase_letter | :titlecase_letter
        | :modifier_letter | :other_letter | :decimal_number | :letter_number | :other_number
        | :private_use | :unassigned
}

// Typed text without its invisible characters, and with one space for each gap between its words.
pub spec fn tidied(typed: [Char]) -> [Char] {
  claim result.filter(c => c != ' ') == typed.filter(c => is_visible(c))

  last = typed.last() else return []
  rest = typed[..typed.size - 1]
  before = tidied(rest)
  if not is_visible(last) { return before }
  before + if ends_in_gap(rest) and not before.is_empty() { [' ', last] } else { [last] }
}

pub spec fn ends_in_gap(typed: [Char]) -> Bool {
  last = typed.last() else return false
  if is_invisible(last) { ends_in_gap(typed[..typed.size - 1]) } else { not is_visible(last) }
}

spec fn is_visible(c: Char) -> Bool {
  unicode.digit_value(c) is not none
    or not is_invisible(c)
      and unicode.category(c) is not :space_separator | :line_separator | :paragraph_separator
        | :control
}

spec fn is_invisible(c: Char) -> Bool {
  unicode.is_default_ignorable(c) and unicode.digit_value(c) is none
}

pub spec fn digits_written(text: Str) -> [Int] { digits_among(text.chars.remaining()) }

pub spec fn digits_among(chars: [Char]) -> [Int] {
  chars.flat_map(c => if unicode.digit_value(c) is some(digit) { [digit] } else { [] })
}
