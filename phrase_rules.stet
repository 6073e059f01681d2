// The rules for typed text, which the claims are written in terms of. They're kept apart from the
// code that they check, so that one slip can't change both. The exception is `plain_digits` in
// numerals.stet, which `chars_of` and `plain_form` share with the code. So no proof checks which
// digits a character such as ½ stands for, and tests/characters.tests does.

part proofs/phrase_rules

import unicode
import ./numerals { plain_form, written_out }
import ./speech { Word, digits_spoken, is_speakable, says_distress, says_minus }

// ---- What the rules guarantee ----

// However long the text is, and whatever its script, its letters are all said, in order.
pub proof fn no_letter_is_lost(text: Str) {
  claim letters_spoken(reading(tidied(chars_of(text))))
    == text.chars.remaining().flat_map(c => plain_form(c)).filter(c => is_letter(c))

  chars = chars_of(text)
  writing_out_keeps_letters_and_digits(text.chars.remaining())
  tidying_keeps_letters(chars)
  reading_keeps_letters(tidied(chars), tidied(chars).size)
}

// Nor is a digit lost or added, whether it was typed by itself or in a character such as ½.
pub proof fn no_digit_is_lost(text: Str) {
  claim digits_written(text) == digits_among(text.chars.remaining().flat_map(c => plain_form(c)))

  writing_out_keeps_letters_and_digits(text.chars.remaining())
}

// Wherever a degree sign is followed by only the parts of an angle and then a hemisphere's letter,
// rescuers hear every digit up to there, in order, and then that hemisphere.
pub proof fn coordinate_keeps_its_hemisphere(chars: [Char], sign: Int, letter: Int) {
  require 0 <= sign < letter < chars.size
  require is_degree_sign_at(chars, sign), is_hemisphere_at(chars, letter)
  require every at in sign + 1..letter { is_angle_part_at(chars, at) }

  spec said = reading_up_to(chars, letter + 1)

  claim said.is_prefix_of(reading(chars))
  claim digits_spoken(said) == digits_among(chars[..letter])
  claim said.last() is some(:plain(hemisphere)) and match chars[letter] {
    'N' => hemisphere == "north"
    'S' => hemisphere == "south"
    'E' => hemisphere == "east"
    else => hemisphere == "west"
  }

  angle_follows_its_sign(chars, sign, letter)
  reading_only_grows(chars, letter + 1, chars.size)
  reading_keeps_digits(chars, letter + 1)
  prove is_in_coordinate(chars, letter)
  prove reading_at(chars, letter).size == 1
    and reading_at(chars, letter).last() == coordinate_reading(chars, letter)
}

// A listener who hears nothing for a bare mark still puts each digit in the number that it was
// typed in. So two numbers never run together, and a run of digits is never split.
pub proof fn numbers_stay_apart(text: Str) {
  spec chars = tidied(chars_of(text))

  claim places_heard(reading(chars)) == places_typed(chars)

  reading_keeps_numbers_apart(chars, chars.size)
}

// ---- What a listener hears ----

// Typed text has a word for each letter, and a hemisphere's word counts as its letter. Any other
// longer word is the name of a mark.
spec fn letters_spoken(words: [Word]) -> [Char] { words.flat_map(word => letter_in(word)) }

spec fn letter_in(word: Word) -> [Char] {
  :plain(text) | :attached(text) = word else return []
  match text {
    "north" => ['N']
    "south" => ['S']
    "east" => ['E']
    "west" => ['W']
    else => if text.chars.remaining() is [c] and is_letter(c) { [c] } else { [] }
  }
}

// For each digit, how many digits of its number come before it. For "12 + 3" that's 0, 1 and 0.
spec fn places_typed(chars: [Char]) -> [Int] {
  if chars.is_empty() { return [] }
  before = chars[..chars.size - 1]
  places_typed(before) + if is_digit_at(chars, before.size) { [run_typed(before)] } else { [] }
}

spec fn places_heard(words: [Word]) -> [Int] {
  last = words.last() else return []
  before = words[..words.size - 1]
  places_heard(before) + if last is :digit(_) { [run_heard(before)] } else { [] }
}

// How many digits the text ends with.
spec fn run_typed(chars: [Char]) -> Int {
  if is_digit_at(chars, chars.size - 1) { run_typed(chars[..chars.size - 1]) + 1 } else { 0 }
}

// How many digits have been heard since the last other word or pause.
spec fn run_heard(words: [Word]) -> Int {
  last = words.last() else return 0
  before = run_heard(words[..words.size - 1])
  if last is :digit(_) { before + 1 } else if is_bare_mark(last) { before } else { 0 }
}

spec fn is_bare_mark(word: Word) -> Bool {
  word is :plain(text) | :attached(text)
    and text.chars.remaining() is [c]
    and not says_something(c)
    and c is not ',' | '.' | ';' | ':' | '!' | '?'
}

// ---- Characters ----

// A letter or a number in any script. One that Unicode doesn't know yet gets the benefit of the
// doubt.
pub spec fn says_something(c: Char) -> Bool {
  unicode.digit_value(c) is not none
    or not unicode.is_default_ignorable(c)
      and unicode.category(c) is :uppercase_letter | :lowercase_letter | :titlecase_letter
        | :modifier_letter | :other_letter | :decimal_number | :letter_number | :other_number
        | :private_use | :unassigned
}

spec fn is_letter(c: Char) -> Bool { says_something(c) and unicode.digit_value(c) is none }

spec fn is_combining_mark(c: Char) -> Bool {
  unicode.category(c) is :nonspacing_mark | :spacing_mark | :enclosing_mark
}

spec fn is_digit_at(chars: [Char], at: Int) -> Bool {
  chars.get(at) is some(c) and unicode.digit_value(c) is not none
}

pub spec fn digits_among(chars: [Char]) -> [Int] {
  chars.flat_map(c => if unicode.digit_value(c) is some(digit) { [digit] } else { [] })
}

pub spec fn is_dash(c: Char) -> Bool { c == '−' or unicode.category(c) is :dash_punctuation }
spec fn is_comma(c: Char) -> Bool { c is ',' | '，' | '٬' }
spec fn is_colon(c: Char) -> Bool { c is ':' | '：' }
spec fn is_slash(c: Char) -> Bool { c is '/' | '\u{ff0f}' | '\u{2044}' }

// ---- Cleaning ----

// Typed text, with any character such as ½ or ⑫ written out in plain digits.
pub spec fn chars_of(text: Str) -> [Char] { written_out(text.chars.remaining()) }

pub spec fn digits_written(text: Str) -> [Int] { digits_among(chars_of(text)) }

pub spec fn is_blank(text: Str) -> Bool { not chars_of(text).any(c => says_something(c)) }

// Typed text without its invisible characters, and with one space for each gap between its words.
pub spec fn tidied(typed: [Char]) -> [Char] {
  claim result.filter(c => c != ' ') == typed.filter(c => is_visible(c))

  last = typed.last() else return []
  rest = typed[..typed.size - 1]
  before = tidied(rest)
  if not is_visible(last) { return before }
  before + if ends_in_gap(rest) and not before.is_empty() { [' ', last] } else { [last] }
}

pub spec fn ends_in_gap(typed: [Char]) -> Bool {
  last = typed.last() else return false
  if is_invisible(last) { ends_in_gap(typed[..typed.size - 1]) } else { not is_visible(last) }
}

pub spec fn is_single_spaced(chars: [Char]) -> Bool {
  every at in 1..chars.size { chars[at - 1] != ' ' or chars[at] != ' ' }
}

spec fn is_visible(c: Char) -> Bool {
  unicode.digit_value(c) is not none
    or not is_invisible(c)
      and unicode.category(c) is not :space_separator | :line_separator | :paragraph_separator
        | :control
}

spec fn is_invisible(c: Char) -> Bool {
  unicode.is_default_ignorable(c) and unicode.digit_value(c) is none
}

// ---- The reading as a whole ----

// What's said for tidied text, which is at most one word for each character, and its pauses.
pub spec fn reading(chars: [Char]) -> [Word] {
  opaque

  reading_up_to(chars, chars.size)
}

pub spec fn reading_up_to(chars: [Char], end: Int) -> [Word] {
  if not (0 < end <= chars.size) { return [] }
  reading_up_to(chars, end - 1) + reading_at(chars, end - 1)
}

pub spec fn reading_at(chars: [Char], at: Int) -> [Word] {
  c = chars.get(at) else return []
  if unicode.digit_value(c) is some(digit) {
    return [Word.digit(digit)] + if pauses_after(chars, at) { [Word.attached(",")] } else { [] }
  }

  if ends_pair_at(chars, at) { return [] }
  if name_at(chars, at) is some(word) { return [word] }
  if c == ' ' { return [] }

  follows_number = is_digit_at(chars, at - 1) or is_degree_sign_at(chars, at - 1)
  is_joined = at > 0
    and chars[at - 1] != ' '
    and (not follows_number or c is ',' | '.' | ';' | ':' | '!' | '?' | ')')
  [if is_joined { Word.attached("{c}") } else { :plain("{c}") }]
}

// What's said in place of a mark, or of a hemisphere's letter.
pub spec fn name_at(chars: [Char], at: Int) -> Word? {
  if is_degree_sign_at(chars, at) { return :plain("degrees") }
  if is_in_coordinate(chars, at) and coordinate_reading(chars, at) is some(word) { return word }
  mark_reading(chars, at)
}

// ---- Numbers ----

// What's said for a mark that's part of a number.
pub spec fn mark_reading(chars: [Char], at: Int) -> Word? {
  c = chars.get(at) else return none
  if is_digit_at(chars, at - 1) {
    if is_dash_before_number_at(chars, at) { return :plain("dash") }
    if is_decimal_point_at(chars, at) { return :plain("decimal") }
    if is_digit_at(chars, at + 1) {
      if c == '·' { return :plain("decimal") }
      if is_comma(c) { return :plain("comma") }
      if is_colon(c) { return :plain("colon") }
      if is_slash(c) { return :plain("slash") }
    }
  } else if at == 0 or may_precede_number(chars[at - 1]) or is_opening_quote_at(chars, at - 1) {
    if is_dash_before_number_at(chars, at) {
      return :plain(if c == '−' { "minus" } else { "dash" })
    }

    if is_decimal_point_at(chars, at) { return :plain("decimal") }
  }

  none
}

spec fn is_dash_before_number_at(chars: [Char], at: Int) -> Bool {
  chars.get(at) is some(c) and is_dash(c) and is_unsigned_number_at(chars, at + 1)
}

spec fn is_unsigned_number_at(chars: [Char], at: Int) -> Bool {
  is_digit_at(chars, at) or is_decimal_point_at(chars, at)
}

spec fn is_decimal_point_at(chars: [Char], at: Int) -> Bool {
  chars.get(at) is some('.' | '．' | '٫') and is_digit_at(chars, at + 1)
}

spec fn is_opening_quote_at(chars: [Char], at: Int) -> Bool {
  chars.get(at) is some('\'' | '"') and chars.get(at - 1) is none | some(' ')
}

spec fn may_precede_number(c: Char) -> Bool {
  c is ' ' | ';'
    or is_dash(c)
    or is_comma(c)
    or is_colon(c)
    or is_slash(c)
    or unicode.category(c) is :open_punctuation | :initial_punctuation | :math_symbol
}

// ---- Coordinates ----

pub spec fn coordinate_reading(chars: [Char], at: Int) -> Word? {
  if is_decimal_or_raised_point_at(chars, at) { return :plain("decimal") }
  if is_minute_mark_at(chars, at) {
    return :plain(if is_minute_mark_at(chars, at + 1) { "seconds" } else { "minutes" })
  }

  match chars.get(at) {
    some('"' | '”' | '\u{2033}') => :plain("seconds")
    some('N') => :plain("north")
    some('S') => :plain("south")
    some('E') => :plain("east")
    some('W') => :plain("west")
    else => none
  }
}

// Whether this is the second of two minute marks, which were read together as "seconds".
pub spec fn ends_pair_at(chars: [Char], at: Int) -> Bool {
  decreases at

  is_minute_mark_at(chars, at - 1)
    and is_minute_mark_at(chars, at)
    and is_in_coordinate(chars, at - 1)
    and not ends_pair_at(chars, at - 1)
}

// Whether this is after a coordinate's degree sign, and no further on than its hemisphere.
pub spec fn is_in_coordinate(chars: [Char], at: Int) -> Bool {
  follows_degree_sign(chars, at) and leads_to_hemisphere(chars, at)
}

spec fn follows_degree_sign(chars: [Char], at: Int) -> Bool {
  decreases at

  is_degree_sign_at(chars, at - 1)
    or is_angle_part_at(chars, at - 1) and follows_degree_sign(chars, at - 1)
}

pub spec fn leads_to_hemisphere(chars: [Char], at: Int) -> Bool {
  decreases chars.size - at

  if is_angle_part_at(chars, at) {
    leads_to_hemisphere(chars, at + 1)
  } else {
    is_hemisphere_at(chars, at)
  }
}

// A degree sign only counts as one after a digit.
pub spec fn is_degree_sign_at(chars: [Char], at: Int) -> Bool {
  chars.get(at) is some('°')
    and (is_digit_at(chars, at - 1)
      or chars.get(at - 1) is some(' ') and is_digit_at(chars, at - 2))
}

// A number, with any mark that's named in it, or a space, a unit's mark or a point before a digit.
pub spec fn is_angle_part_at(chars: [Char], at: Int) -> Bool {
  is_digit_at(chars, at)
    or mark_reading(chars, at) is not none
    or chars.get(at) is some(' ' | '"' | '”' | '\u{2033}')
    or is_minute_mark_at(chars, at)
    or is_decimal_or_raised_point_at(chars, at)
}

// An accent that's typed after the letter makes it another letter.
pub spec fn is_hemisphere_at(chars: [Char], at: Int) -> Bool {
  chars.get(at) is some('N' | 'S' | 'E' | 'W')
    and not (chars.get(at + 1) is some(next) and (is_letter(next) or is_combining_mark(next)))
}

spec fn is_minute_mark_at(chars: [Char], at: Int) -> Bool {
  chars.get(at) is some('\'' | '’' | '′')
}

spec fn is_decimal_or_raised_point_at(chars: [Char], at: Int) -> Bool {
  is_decimal_point_at(chars, at) or chars.get(at) is some('·') and is_digit_at(chars, at + 1)
}

// ---- Pauses between numbers ----

// Whether only spaces and marks that aren't heard lie between this character and the next number.
pub spec fn pauses_after(chars: [Char], at: Int) -> Bool {
  is_unheard_at(chars, at + 1) and leads_to_number(chars, at + 1)
}

pub spec fn leads_to_number(chars: [Char], at: Int) -> Bool {
  decreases chars.size - at

  if is_unheard_at(chars, at) { return leads_to_number(chars, at + 1) }
  is_digit_at(chars, at)
    or name_at(chars, at) is some(:plain("decimal") | :plain("dash") | :plain("minus"))
}

pub spec fn is_unheard_at(chars: [Char], at: Int) -> Bool {
  chars.get(at) is some(c)
    and not says_something(c)
    and c is not ',' | '.' | ';' | ':' | '!' | '?'
    and name_at(chars, at) is none
}
