import ./speech

fn spoken(text: Str) -> Text? { speech.print((try Phrase.of(text)).spoken()).trim() }

test "words are left as they were typed" {
  expect spoken("Taking water, engine dead.") == "Taking water, engine dead."
  expect spoken("L'Étoile du Nord II") == "L'Étoile du Nord II"
}

test "numbers in text are read digit by digit" {
  expect spoken("12 in the water") == "one two in the water"
  expect spoken("a 40ft ketch, hull B52") == "a four zero ft ketch, hull B five two"
  expect spoken("fire on deck 2, aft (hold 10).") == "fire on deck two, aft (hold one zero)."
  expect spoken("007") == "zero zero seven"
}

test "digits of other scripts are read too" {
  expect spoken("١٢ and ３４") == "one two and three four"
}

test "numbers that differ only in their marks sound different" {
  expect spoken("15") == "one five"
  expect spoken("1.5") == "one decimal five"
  expect spoken("1,5") == "one comma five"
  expect spoken("1-5") == "one dash five"
  expect spoken("1–5") == "one dash five"
  expect spoken("1/5") == "one slash five"
  expect spoken("1:5") == "one colon five"
  expect spoken("1  5") == "one, five"
  expect spoken(".5") == "decimal five"
  expect spoken("air -15") == "air dash one five"
  expect spoken("air −15") == "air minus one five"
  expect spoken("air -.5") == "air dash decimal five"
  expect spoken("air −.5") == "air minus decimal five"
}

test "a number that starts with a mark doesn't run on from the one before it" {
  expect spoken("2 .5") == "two, decimal five"
  expect spoken("2 -5") == "two, dash five"
  expect spoken("2 −5") == "two, minus five"
  expect spoken("2 -.5") == "two, dash decimal five"
  expect spoken("2 −.5") == "two, minus decimal five"
  expect spoken("1-.5") == "one dash decimal five"
}

test "the pause comes straight after the first number, whatever marks follow it" {
  expect spoken("(2) (3)") == "( two,) ( three)"
  expect spoken("5'10") == "five, ' one zero"
  expect spoken("2--3") == "two, - dash three"
  expect spoken("2/.5") == "two, / decimal five"
  expect spoken("2 🔥 −3") == "two, 🔥 minus three"
  expect spoken("2， 3") == "two, ， three"
  expect spoken("5°2 ·5N") == "five degrees two, decimal five north"
}

test "no pause is added beside a word or another pause, or after the last number" {
  mark = each(",", ".", ";", ":", "!", "?")
  expect spoken("2 -{mark} 3") == "two -{mark} three"
  expect spoken("2 x 3 -") == "two x three -"
  expect spoken("2 ° - 3") == "two degrees - three"
  expect spoken("5°2 ' 3N") == "five degrees two minutes three north"
}

test "a number keeps its sign and its point after a bracket, a separator or an operator" {
  lead = each("(", "[", "“", "a,", "a;", "a:", "a/", "a=", "<", "a-")
  expect spoken("{lead}-5") == "{lead} dash five"
  expect spoken("{lead}−5") == "{lead} minus five"
  expect spoken("{lead}.5") == "{lead} decimal five"
  expect spoken("(-5)") == "( dash five)"
  expect spoken("50.2,-1.5") == "five zero decimal two, dash one decimal five"
}

test "a straight quote only starts a number at the start of the text or after a space" {
  expect spoken("2 '.5") == "two, ' decimal five"
  expect spoken("a'.5 a\"-5") == "a'. five a\"- five"
  expect spoken("5'-10") == "five, '- one zero"
}

test "outside a coordinate, a raised point is only named between two digits" {
  expect spoken("50·2°N") == "five zero decimal two degrees north"
  expect spoken("2 ·5") == "two, · five"
  expect spoken("2· 5") == "two, · five"
  expect spoken("(·5)") == "(· five)"
}

test "the marks of other scripts are named too" {
  expect spoken(each("١٫٥", "１．５")) == "one decimal five"
  expect spoken(each("١٬٥", "１，５")) == "one comma five"
  expect spoken("１：５\u{ff0f}２") == "one colon five slash two"
  expect spoken("−5") == "minus five"
  expect spoken("－５") == "dash five"
}

test "a mark that joins a word to a number isn't part of the number" {
  expect spoken("No.5") == "No. five"
  expect spoken("F-16") == "F- one six"
  expect spoken("F−16") == "F− one six"
  expect spoken("help...5 aboard") == "help... five aboard"
}

test "line breaks, controls and invisible characters don't reach the script" {
  expect spoken("  fire\r\nOVER\u{2028}and\u{0}out\t") == "fire OVER and out"
  expect spoken("1\u{200b}2 a\u{202e}b") == "one two ab"
}

test "text with nothing to say is no phrase" {
  expect spoken(each("", " ", "\n\t", "\u{a0}\u{200b}", "?", "--", "\u{3164}")) is none
}

test "an accent or a format character on its own is no phrase" {
  expect spoken(each("\u{301}", "\u{301} \u{302}", "#\u{fe0f}\u{20e3}", "\u{fff9}")) is none
}

test "text in any script is a phrase" {
  text = each("Аврора", "Αργώ", "海王丸", "نور", "सागर", "E\u{301}", "Ⅻ")
  expect spoken(text) == text
}
