// The words that a script is made of, and how they're printed.

pub type Digit = Int where 0 <= it <= 9

// A digit is a word of its own, so there's no word that stands for a longer number.
pub type Word =
  | digit(Digit)
  | plain(Text)
  | attached(Text)  // This follows the word before it with no space, as a comma does.

// How often a name is said.
pub type Times = once | thrice

table digit_name(digit: Digit) -> Str {
  0 => "zero"
  1 => "one"
  2 => "two"
  3 => "three"
  4 => "four"
  5 => "five"
  6 => "six"
  7 => "seven"
  8 => "eight"
  9 => "nine"
}

// Reads a number digit by digit, with leading zeros if it has fewer than `width` digits.
pub fn number(value: Size, width: Size = 1) -> List<Word> {
  claim result == digit_words(value, width)
  claim digits_spoken(result) == digits_of(value, width)
  claim every word in result { word is :digit(_) }

  proof has_a_word_for_each_numeral(value, width)
  value.zero_pad(width).bytes.map(numeral => Word.digit(Int(numeral) - '0'))
}

// Prints words so that they can follow other text, which means that most start with a space.
pub fn print(words: [Word]) -> Text {
  claim result == words.flat_map(word => printed(word))
  claim if is_speakable(words) { has_no_numeral(result) }

  var text = ""
  for word in words {
    match word {
      :digit(digit) => text.add(" {digit_name(digit)}")
      :plain(letters) => text.add(" {letters}")
      :attached(letters) => text.add(letters)
    }
  }

  text
}

// The claims are written in terms of these definitions.

pub spec fn digits_spoken(words: [Word]) -> [Int] {
  words.flat_map(word => if word is :digit(digit) { [Int(digit)] } else { [] })
}

pub spec fn digits_of(value: Int, width: Int) -> [Int] {
  zero_padded(value, width).map(numeral => Int(numeral) - '0')
}

// A number's reading, which is a word for each of its digits and nothing else.
pub spec fn digit_words(value: Int, width: Int) -> [Word] {
  decreases max(value, 0) + max(width, 0)

  before = if value >= 10 or width > 1 { digit_words(value / 10, width - 1) } else { [] }
  before + [Word.digit(value.floor_mod(10))]
}

// The number that a listener writes down from the digits that the words end with.
pub spec fn last_number_heard(words: [Word]) -> Int {
  some(:digit(digit)) = words.last() else return 0
  last_number_heard(words[..words.size - 1]) * 10 + digit
}

// Whether the words are free of a hidden numeral, a "minus", and any word that signals distress.
pub spec fn has_no_misleading_word(words: [Word]) -> Bool {
  is_speakable(words) and not says_minus(words) and not says_distress(words)
}

pub spec fn says_minus(words: [Word]) -> Bool { words.has(:plain("minus")) }

// Typed text has a word for each character, so only a word that the script adds can count here.
pub spec fn says_distress(words: [Word]) -> Bool {
  any word in words {
    word is :plain(text) | :attached(text) and names_distress(text)
  }
}

pub spec fn names_distress(text: Str) -> Bool {
  text.contains("MAYDAY") or text.contains("distress")
}

pub spec fn has_no_numeral(text: [u8]) -> Bool {
  every byte in text { not '0' <= byte <= '9' }
}

// Whether no word hides a numeral, which a reader might say as a whole number.
pub spec fn is_speakable(words: [Word]) -> Bool {
  every word in words {
    match word {
      :digit(_) => true
      :plain(letters) | :attached(letters) => has_no_numeral(letters)
    }
  }
}

pub spec fn printed(word: Word) -> [u8] {
  match word {
    :digit(0) => " zero"
    :digit(1) => " one"
    :digit(2) => " two"
    :digit(3) => " three"
    :digit(4) => " four"
    :digit(5) => " five"
    :digit(6) => " six"
    :digit(7) => " seven"
    :digit(8) => " eight"
    :digit(_) => " nine"
    :plain(letters) => " " + letters
    :attached(letters) => letters
  }
}

// A listener gets back the number that was read, unless it runs on from another one.
pub proof fn number_is_heard(before: [Word], value: Int, width: Int) {
  require value >= 0, last_number_heard(before) == 0
  decreases value + max(width, 0)

  claim last_number_heard(before + digit_words(value, width)) == value

  if value >= 10 or width > 1 { number_is_heard(before, value / 10, width - 1) }
}

proof fn has_a_word_for_each_numeral(value: Int, width: Int) {
  require value >= 0
  decreases value + max(width, 0)

  spec words = digit_words(value, width)
  spec numerals = zero_padded(value, width)

  claim words.size == numerals.size
  claim every at, word in words { word is :digit(digit) and digit == Int(numerals[at]) - '0' }

  if value >= 10 or width > 1 { has_a_word_for_each_numeral(value / 10, width - 1) }
}
