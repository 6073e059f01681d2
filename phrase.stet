// Cleans up text that a person typed, so that it's ready to be read or spelled.

import ./characters { class_of, is_readable }
import ./numerals
import ./phrase_rules {
  chars_of, digits_among, digits_written, ends_in_gap, is_blank, is_single_spaced, says_something,
  tidied,
}

// Typed text that has something to say. It's on one line, with single spaces between its words.
pub type Phrase { pub readonly chars: List<Char> }
  claim is_single_spaced(@chars)

// Returns none if the text has nothing but spaces, punctuation, symbols and accents, as "" and "?"
// do.
pub fn Phrase.of(text: Str) -> Phrase? {
  claim (result is none) == is_blank(text)
  claim if result is some(phrase) { phrase.chars == tidied(chars_of(text)) }
  claim if result is some(phrase) { digits_among(phrase.chars) == digits_written(text) }
  claim if result is some(phrase) { phrase.chars.any(c => says_something(c)) }
  claim if result is none { digits_written(text).is_empty() }

  typed = numerals.write_out(text.char_list())
  if not typed.any(is_readable) { return none }

  var chars = List<Char>(), needs_space = false
  for at, c in typed {
    invariant digits_among(chars) == digits_among(typed[..at])
    invariant chars == tidied(typed[..at])
    invariant needs_space == (ends_in_gap(typed[..at]) and not chars.is_empty())
    invariant is_single_spaced(chars) and chars.last() is not some(' ')

    match class_of(c) {
      :invisible => {}
      :gap => needs_space = not chars.is_empty()
      :digit(_) | :letter | :mark => {
        if needs_space { chars.push(' ') }
        chars.push(c)
        needs_space = false
      }
    }
  }

  Phrase { chars }
}
