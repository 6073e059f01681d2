import ./speech

fn spelling(text: Str) -> Text? { speech.print(spelled(try Phrase.of(text))).trim() }

test "every letter has its code word, in either case" {
  expect spelling(each("abcdefghijklm", "ABCDEFGHIJKLM"))
    == "Alfa Bravo Charlie Delta Echo Foxtrot Golf Hotel India Juliett Kilo Lima Mike"
  expect spelling(each("nopqrstuvwxyz", "NOPQRSTUVWXYZ"))
    == "November Oscar Papa Quebec Romeo Sierra Tango Uniform Victor Whiskey X-ray Yankee Zulu"
}

test "digits are read one by one, and words have a pause between them" {
  expect spelling("2ABC7") == "two Alfa Bravo Charlie seven"
  expect spelling(" Al  10 ") == "Alfa Lima, one zero"
}

test "common marks are named" {
  expect spelling("-/.,&'’a") == "dash slash stop comma ampersand apostrophe apostrophe Alfa"
}

test "an accent doesn't change a letter's code word, however it was typed" {
  expect spelling(each("Éa", "E\u{301}a")) == "Echo Alfa"
  expect spelling("ÅçÑöŠüŽệ") == "Alfa Charlie November Oscar Sierra Uniform Zulu Echo"
}

test "a full-width letter or a ligature is spelled as its plain letters" {
  expect spelling("ＪＤ１２") == "Juliett Delta one two"
  expect spelling("ﬁn") == "Foxtrot India November"
  expect spelling("Ĳs Ⅱ") == "India Juliett Sierra, India India"
}

test "a character with no code word is kept" {
  expect spelling("Røst") == "Romeo ø Sierra Tango"
  expect spelling("海+1") == "海 + one"
  expect spelling("Ая") == "А я"
}
