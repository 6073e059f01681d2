// Reads an MMSI, the number by which a coast station matches a call to the radio's digital alert.

import unicode
import ./characters { digit_value, plain_mark }
import ./phrase { Phrase }
import ./phrase_rules { digits_among, is_dash }
import ./speech { Word, digits_spoken, has_no_misleading_word }
import ./spelling { is_spelling_of, spelled }

// Reads nine digits in groups of three. Anything else is spelled with a warning, since a mistyped
// number may still help to identify the vessel.
pub fn spoken(typed: Phrase) -> List<Word> {
  claim is_mmsi_reading(result, typed.chars)
  claim digits_spoken(result) == digits_among(typed.chars)
  claim has_no_misleading_word(result)

  digits = nine_digits(typed.chars)
    else return spelled(typed) + [:attached(","), :plain("warning, this MMSI may be wrong")]
  digits[..3] + [:attached(",")] + digits[3..6] + [:attached(",")] + digits[6..]
}

// Returns none unless there are nine digits, with nothing else but spaces and dashes.
fn nine_digits(chars: [Char]) -> List<Word>? {
  claim (result is not none) == is_well_formed(chars)
  claim if result is some(words) { words.size == 9 and are_digits(words, digits_among(chars)) }

  var digits = List<Word>()
  for at, c in chars {
    invariant are_digits(digits, digits_among(chars[..at]))
    invariant chars[..at].all(earlier => is_digit_or_separator(earlier))

    if digit_value(c) is some(digit) {
      digits.push(:digit(digit))
    } else if plain_mark(c) is not ' ' | '-' {
      return none
    }
  }

  if digits.size == 9 { digits } else { none }
}

// The claims are written in terms of these definitions.

pub spec fn is_mmsi_reading(words: [Word], chars: [Char]) -> Bool {
  if is_well_formed(chars) {
    digits = digits_among(chars)
    words.size == 11
      and are_digits(words[..3], digits[..3])
      and words[3] == :attached(",")
      and are_digits(words[4..7], digits[3..6])
      and words[7] == :attached(",")
      and are_digits(words[8..], digits[6..])
  } else {
    end = words.size - 2
    end >= 0
      and is_spelling_of(words[..end], chars)
      and words[end..] == [Word.attached(","), :plain("warning, this MMSI may be wrong")]
  }
}

spec fn is_well_formed(chars: [Char]) -> Bool {
  digits_among(chars).size == 9 and chars.all(c => is_digit_or_separator(c))
}

spec fn is_digit_or_separator(c: Char) -> Bool {
  unicode.digit_value(c) is not none or c == ' ' or is_dash(c)
}

spec fn are_digits(words: [Word], digits: [Int]) -> Bool {
  words.size == digits.size
    and every at, word in words { word is :digit(digit) and digit == digits[at] }
}
