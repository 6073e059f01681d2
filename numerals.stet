// Writes out the characters that stand for digits, such as ½, ² and ⑫, which a reader would
// otherwise say as whole numbers.

import unicode

// Writes each one in plain digits. One that touches another number gets a space, or 1½ would become
// 11/2.
pub fn write_out(typed: [Char]) -> List<Char> {
  claim result == written_out(typed)

  var chars = List<Char>(), previous: Char? = none
  for at, c in typed {
    invariant chars == written_out(typed[..at]) and previous == last_seen(typed[..at])

    if previous is some(before) and are_separate_numbers(before, c) { chars.push(' ') }
    if plain_digits(c) is some(plain) { chars.extend(plain) } else { chars.push(c) }
    if not unicode.is_default_ignorable(c) { previous = c }
  }

  chars
}

fn are_separate_numbers(a: Char, b: Char) -> Bool {
  if plain_digits(a) is none {
    unicode.digit_value(a) is not none and plain_digits(b) is not none
  } else {
    unicode.digit_value(b) is not none or plain_digits(b) is not none
  }
}

// Returns what would be typed for the character on a plain keyboard, if that has a digit in it.
fn plain_digits(c: Char) -> List<Char>? {
  claim if result is not none { unicode.category(c) is :other_number | :other_symbol }
  claim never panics
  claim terminates

  if unicode.category(c) is not :other_number | :other_symbol { return none }
  if circled_number(c) is some(number) { return "{number}".char_list() }

  plain = unicode.nfkd("{c}").char_list().map(part => if part == '\u{2044}' { '/' } else { part })
  if plain.any(part => part is '0'..='9') { plain } else { none }
}

// Unicode gives these no plain form.
fn circled_number(c: Char) -> Int? {
  match c {
    '⓿' | '🄋' | '🄌' => 0
    '⓵'..='⓾' => Int(c) - Int('⓵') + 1
    '❶'..='❿' => Int(c) - Int('❶') + 1
    '➀'..='➉' => Int(c) - Int('➀') + 1
    '➊'..='➓' => Int(c) - Int('➊') + 1
    '⓫'..='⓴' => Int(c) - Int('⓫') + 11
    '㉈'..='㉏' => (Int(c) - Int('㉈') + 1) * 10
    '🔟' => 10
    else => none
  }
}

// The claims are written in terms of these definitions.

pub spec fn written_out(typed: [Char]) -> [Char] {
  last = typed.last() else return []
  rest = typed[..typed.size - 1]
  needs_space = last_seen(rest) is some(before)
    and has_digits(before)
    and has_digits(last)
    and (plain_digits(before) is not none or plain_digits(last) is not none)
  written_out(rest) + (if needs_space { [' '] } else { [] }) + plain_form(last)
}

pub spec fn plain_form(c: Char) -> [Char] {
  if plain_digits(c) is some(plain) { plain } else { [c] }
}

spec fn has_digits(c: Char) -> Bool {
  unicode.digit_value(c) is not none or plain_digits(c) is not none
}

spec fn last_seen(typed: [Char]) -> Char? {
  last = typed.last() else return none
  if unicode.is_default_ignorable(last) { last_seen(typed[..typed.size - 1]) } else { last }
}
