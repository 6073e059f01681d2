// Spells a phrase in the radio alphabet.

import unicode
import ./phrase { Phrase, digit_value }
import ./phrase_rules { digits_among, says_something }
import ./speech { Word, digits_spoken, is_speakable }

// Alfa and Juliett are the official spellings.
const alphabet: [Str; 26] = [
  "Alfa", "Bravo", "Charlie", "Delta", "Echo", "Foxtrot", "Golf", "Hotel", "India", "Juliett",
  "Kilo", "Lima", "Mike", "November", "Oscar", "Papa", "Quebec", "Romeo", "Sierra", "Tango",
  "Uniform", "Victor", "Whiskey", "X-ray", "Yankee", "Zulu",
]

// Spells a phrase one character at a time, with a pause between its words.
pub fn spelled(phrase: Phrase) -> List<Word> {
  claim is_spelling_of(result, phrase.chars)
  claim digits_spoken(result) == digits_among(phrase.chars)
  claim is_speakable(result)

  var words = List<Word>()
  for at, c in phrase.chars {
    invariant digits_spoken(words) == digits_among(phrase.chars[..at]) and is_speakable(words)
    invariant is_spelling_of(words, phrase.chars[..at])

    if digit_value(c) is some(digit) {
      words.push(:digit(digit))
    } else if c == ' ' {
      words.push(:attached(","))
    } else if not is_accent(c) {
      words.push(:plain(code_word(c) else mark_name(c) else "{c}"))
    }
  }

  words
}

// A letter with an accent is spelled as the letter beneath it.
fn code_word(c: Char) -> Str? {
  base = if Int(c) < 128 { u8(Int(c)) } else { try unicode.nfd("{c}").get(0) }
  letter = base.lower_ascii()
  if letter is 'a'..='z' { alphabet[letter - 'a'] } else { none }
}

// Some keyboards send an accent as a character of its own, after its letter.
fn is_accent(c: Char) -> Bool { c is '\u{300}'..='\u{36f}' }

table mark_name(c: Char) -> Str? {
  '-'         => "dash"
  '/'         => "slash"
  '.'         => "stop"
  ','         => "comma"
  '&'         => "ampersand"
  '\'' or '’' => "apostrophe"
  else        => none
}

// The claims are written in terms of these definitions.

// Whether there's one word for each character, in order, apart from any accent that was typed on
// its own.
pub spec fn is_spelling_of(words: [Word], chars: [Char]) -> Bool {
  c = chars.last() else return words.is_empty()
  before = chars[..chars.size - 1]
  if c is '\u{300}'..='\u{36f}' { return is_spelling_of(words, before) }
  words.last() is some(word) and spells(word, c) and is_spelling_of(words[..words.size - 1], before)
}

spec fn spells(word: Word, c: Char) -> Bool {
  if unicode.digit_value(c) is some(digit) { return word == :digit(digit) }
  if c == ' ' { return word == :attached(",") }
  :plain(text) = word else return false
  if c is 'a'..='z' | 'A'..='Z' {
    alphabet.has(text) and Int(text[0]) == Int(c.upper_ascii())
  } else {
    text == "{c}" or mark_name(c) == text or (Int(c) >= 128 and alphabet.has(text))
  }
}

// An accent is all that spelling drops, so text that has something to say never comes out silent.
pub proof fn spelling_is_never_silent(words: [Word], chars: [Char]) {
  require is_spelling_of(words, chars), chars.any(c => says_something(c))

  claim not words.is_empty()

  c = chars[chars.size - 1]
  if c is '\u{300}'..='\u{36f}' {
    // An accent says nothing, so the character that does is further back.
    prove not says_something(c)
    spelling_is_never_silent(words, chars[..chars.size - 1])
  }
}
