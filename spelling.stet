// Spells a phrase in the radio alphabet.

import unicode
import ./phrase { Phrase, digit_value }
import ./phrase_rules { digits_among }
import ./speech { Word, digits_spoken, is_speakable }

// Alfa and Juliett are the official spellings.
const alphabet: [Str; 26] = [
  "Alfa", "Bravo", "Charlie", "Delta", "Echo", "Foxtrot", "Golf", "Hotel", "India", "Juliett",
  "Kilo", "Lima", "Mike", "November", "Oscar", "Papa", "Quebec", "Romeo", "Sierra", "Tango",
  "Uniform", "Victor", "Whiskey", "X-ray", "Yankee", "Zulu",
]

// Spells a phrase one character at a time, with a pause between its words.
pub fn spelled(phrase: Phrase) -> List<Word> {
  claim digits_spoken(result) == digits_among(phrase.chars)
  claim is_speakable(result)

  var words = List<Word>()
  for at, c in phrase.chars {
    invariant digits_spoken(words) == digits_among(phrase.chars[..at]) and is_speakable(words)

    if digit_value(c) is some(digit) {
      words.push(:digit(digit))
    } else if c == ' ' {
      words.push(:attached(","))
    } else if not is_accent(c) {
      words.push(:plain(code_word(c) else mark_name(c) else "{c}"))
    }
  }

  words
}

// A letter with an accent is spelled as the letter beneath it.
fn code_word(c: Char) -> Str? {
  letter = (try unicode.nfd("{c}").get(0)).lower_ascii()
  if letter is 'a'..='z' { alphabet[letter - 'a'] } else { none }
}

// Some keyboards send an accent as a character of its own, after its letter.
fn is_accent(c: Char) -> Bool { c is '\u{300}'..='\u{36f}' }

table mark_name(c: Char) -> Str? {
  '-'         => "dash"
  '/'         => "slash"
  '.'         => "stop"
  ','         => "comma"
  '&'         => "ampersand"
  '\'' or '’' => "apostrophe"
  else        => none
}
