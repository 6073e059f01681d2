// Spells a phrase in the radio alphabet.

import unicode
import ./characters { digit_value }
import ./phrase { Phrase }
import ./phrase_rules { digits_among, says_something }
import ./speech { Word, digits_spoken, has_no_misleading_word }

// Alfa and Juliett are the official spellings.
const alphabet: [Str; 26] = [
  "Alfa", "Bravo", "Charlie", "Delta", "Echo", "Foxtrot", "Golf", "Hotel", "India", "Juliett",
  "Kilo", "Lima", "Mike", "November", "Oscar", "Papa", "Quebec", "Romeo", "Sierra", "Tango",
  "Uniform", "Victor", "Whiskey", "X-ray", "Yankee", "Zulu",
]

// Spells a phrase one character at a time, with a pause between its words.
pub fn spelled(phrase: Phrase) -> List<Word> {
  claim is_spelling_of(result, phrase.chars)
  claim digits_spoken(result) == digits_among(phrase.chars)
  claim has_no_misleading_word(result)

  proof plain_letters_keep_digits(phrase.chars)
  spell_each(phrase.chars.flat_map(c => plain_letters(c) else [c]))
}

fn spell_each(chars: [Char]) -> List<Word> {
  claim spells_each(result, chars)
  claim digits_spoken(result) == digits_among(chars)
  claim has_no_misleading_word(result)

  var words = List<Word>()
  for at, c in chars {
    invariant digits_spoken(words) == digits_among(chars[..at]) and has_no_misleading_word(words)
    invariant spells_each(words, chars[..at])

    if digit_value(c) is some(digit) {
      words.push(:digit(digit))
    } else if c == ' ' {
      words.push(:attached(","))
    } else if not is_accent(c) {
      words.push(:plain(code_word(c) else mark_name(c) else "{c}"))
    }
  }

  words
}

// Returns the letters from A to Z that a letter such as É, Ｊ or ﬁ is a form of. A symbol such as ™
// isn't a letter, so it adds none to a name.
fn plain_letters(c: Char) -> List<Char>? {
  claim if Int(c) < 128 or unicode.digit_value(c) is not none { result is none }
  claim if result is some(letters) {
    not letters.is_empty() and letters.all(letter => letter is 'a'..='z' | 'A'..='Z')
  }

  claim never panics
  claim terminates

  if Int(c) < 128 or digit_value(c) is not none { return none }
  if not (unicode.is_letter(c) or unicode.category(c) is :letter_number) { return none }

  letters = unicode.nfkd("{c}").char_list().filter(part => not is_accent(part))
  is_latin = not letters.is_empty() and letters.all(letter => letter is 'a'..='z' | 'A'..='Z')
  if is_latin { letters } else { none }
}

fn code_word(c: Char) -> Str? {
  letter = c.lower_ascii()
  if letter is 'a'..='z' { alphabet[Int(letter) - Int('a')] } else { none }
}

// Some keyboards send an accent as a character of its own, after its letter.
fn is_accent(c: Char) -> Bool { c is '\u{300}'..='\u{36f}' }

table mark_name(c: Char) -> Str? {
  '-'         => "dash"
  '/'         => "slash"
  '.'         => "stop"
  ','         => "comma"
  '&'         => "ampersand"
  '\'' or '’' => "apostrophe"
  else        => none
}

// The claims are written in terms of these definitions.

pub spec fn is_spelling_of(words: [Word], chars: [Char]) -> Bool {
  spells_each(words, in_plain_letters(chars))
}

spec fn in_plain_letters(chars: [Char]) -> [Char] {
  chars.flat_map(c => if plain_letters(c) is some(letters) { letters } else { [c] })
}

// Whether there's one word for each character, in order, apart from any accent that was typed on
// its own.
spec fn spells_each(words: [Word], chars: [Char]) -> Bool {
  c = chars.last() else return words.is_empty()
  before = chars[..chars.size - 1]
  if c is '\u{300}'..='\u{36f}' { return spells_each(words, before) }
  words.last() is some(word) and spells(word, c) and spells_each(words[..words.size - 1], before)
}

spec fn spells(word: Word, c: Char) -> Bool {
  if unicode.digit_value(c) is some(digit) { return word == :digit(digit) }
  if c == ' ' { return word == :attached(",") }
  :plain(text) = word else return false
  match c {
    'a'..='z' | 'A'..='Z' => alphabet.has(text) and Int(text[0]) == Int(c.upper_ascii())
    '-' => text == "dash"
    '/' => text == "slash"
    '.' => text == "stop"
    ',' => text == "comma"
    '&' => text == "ampersand"
    '\'' | '’' => text == "apostrophe"
    else => text == "{c}"
  }
}

// An accent is all that spelling drops, so text that has something to say never comes out silent.
pub proof fn spelling_is_never_silent(words: [Word], chars: [Char]) {
  require is_spelling_of(words, chars), chars.any(c => says_something(c))

  claim not words.is_empty()

  c = chars[chars.size - 1]
  before = chars[..chars.size - 1]
  prove in_plain_letters(chars) == in_plain_letters(before) + in_plain_letters([c])
  if c is '\u{300}'..='\u{36f}' and plain_letters(c) is none {
    // An accent says nothing, so the character that does is further back.
    prove not says_something(c)
    spelling_is_never_silent(words, before)
  }
}

proof fn plain_letters_keep_digits(chars: [Char]) {
  claim digits_among(in_plain_letters(chars)) == digits_among(chars)

  if chars.size > 0 { plain_letters_keep_digits(chars[..chars.size - 1]) }
}
