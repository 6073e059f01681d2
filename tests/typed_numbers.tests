// How the numbers in typed text are read, with their marks and the pauses between them.
import distress_call { Call }
import ./helpers { Digit, digit_names, line_of, read_out }

// Digits

test "numbers in text are read digit by digit" {
  expect read_out("12 in the water") == "one two in the water"
  expect read_out("a 40ft ketch, hull B52") == "a four zero ft ketch, hull B five two"
  expect read_out("fire on deck 2, aft (hold 10).") == "fire on deck two, aft (hold one zero)."
  expect read_out("007") == "zero zero seven"
}

test "digits of other scripts are read too" {
  expect read_out("١٢ and ３４") == "one two and three four"
}

test "a number that's typed as one character is read digit by digit" {
  expect line_of(Call { nature: "⑫ in the water" }, :nature)
    == "Nature of distress: one two in the water"
  expect line_of(Call { nature: "1½ m of water" }, :nature)
    == "Nature of distress: one, one slash two m of water"
  expect line_of(Call { call_sign: "MK⓬" }, :call_sign) == "Call sign Mike Kilo one two"
  expect line_of(Call { name: "🔟" }, :name) == "This is one zero, one zero, one zero"
}

test "a number that's typed as a word stays as it is" {
  expect read_out("twelve aboard") == "twelve aboard"
}

// Marks in and before a number

test "numbers that differ only in their marks sound different" {
  expect read_out("15") == "one five"
  expect read_out("1.5") == "one decimal five"
  expect read_out("1,5") == "one comma five"
  expect read_out("1-5") == "one dash five"
  expect read_out("1–5") == "one dash five"
  expect read_out("1/5") == "one slash five"
  expect read_out("1:5") == "one colon five"
  expect read_out("1  5") == "one, five"
  expect read_out(".5") == "decimal five"
  expect read_out("air -.5") == "air dash decimal five"
  expect read_out("air −.5") == "air minus decimal five"
}

test "the marks of other scripts are named too" {
  expect read_out(each("١٫٥", "１．５")) == "one decimal five"
  expect read_out(each("١٬٥", "１，５")) == "one comma five"
  expect read_out("１：５\u{ff0f}２") == "one colon five slash two"
  expect read_out("−5") == "minus five"
  expect read_out("－５") == "dash five"
}

test "a dash before a number is read as a dash, since it may not be a sign" {
  expect read_out("POB:-5 adults") == "POB: dash five adults"
  expect read_out("-2 injured") == "dash two injured"
  expect read_out("－5") == "dash five"
  expect read_out("air -15") == "air dash one five"
}

test "the true minus sign is read as minus, unless it's between two digits" {
  expect read_out("air −15") == "air minus one five"
  expect read_out("1−5") == "one dash five"
}

test "a number keeps its sign and its point after a bracket, a separator or an operator" {
  lead = each("(", "[", "“", "a,", "a;", "a:", "a/", "a=", "<", "a-")
  expect read_out("{lead}-5") == "{lead} dash five"
  expect read_out("{lead}−5") == "{lead} minus five"
  expect read_out("{lead}.5") == "{lead} decimal five"
  expect read_out("(-5)") == "( dash five)"
  expect read_out("50.2,-1.5") == "five zero decimal two, dash one decimal five"
}

test "a straight quote only starts a number at the start of the text or after a space" {
  expect read_out("2 '.5") == "two, ' decimal five"
  expect read_out("a'.5 a\"-5") == "a'. five a\"- five"
  expect read_out("5'-10") == "five, '- one zero"
}

test "a mark that joins a word to a number isn't part of the number" {
  expect read_out("No.5") == "No. five"
  expect read_out("F-16") == "F- one six"
  expect read_out("F−16") == "F− one six"
  expect read_out("help...5 aboard") == "help... five aboard"
}

test "a raised point, a fraction slash and a point after a straight quote get their words" {
  expect read_out("1·5 m of water") == "one decimal five m of water"
  expect read_out("1\u{2044}2 full") == "one slash two full"
  expect read_out("depth \".5 m\"") == "depth \" decimal five m\""
}

test "outside a coordinate, a raised point is only named between two digits" {
  expect read_out("50·2°N") == "five zero decimal two degrees north"
  expect read_out("2 ·5") == "two, · five"
  expect read_out("2· 5") == "two, · five"
  expect read_out("(·5)") == "(· five)"
}

test "a point that may be punctuation gets none" {
  expect read_out("·5 aboard") == "· five aboard"
  expect read_out("depth.5m") == "depth. five m"
}

// The marks that people type between the digits of a number.
table InnerMark    | typed: Str | said: Str {
  point            | "."        | "decimal"
  raised_point     | "·"        | "decimal"
  full_width_point | "．"       | "decimal"
  arabic_point     | "٫"        | "decimal"
  comma            | ","        | "comma"
  colon            | ":"        | "colon"
  slash            | "/"        | "slash"
  fraction_slash   | "\u{2044}" | "slash"
  hyphen           | "-"        | "dash"
}

table LeadingMark | typed: Str | said: Str {
  unmarked        | ""         | ""
  point           | "."        | " decimal"
  hyphen          | "-"        | " dash"
  minus           | "−"        | " minus"
  minus_and_point | "−."       | " minus decimal"
}

test "any number has a word for each of its marks, however it's quoted or bracketed" (
  lead: LeadingMark,
  first: Digit,
  rest: List<(InnerMark, Digit)>,
) {
  var typed = "{lead.typed}{first}", said = "{lead.said} {digit_names[first]}"
  for (mark, digit) in rest {
    typed.add("{mark.typed}{digit}")
    said.add(" {mark.said} {digit_names[digit]}")
  }

  for opening in ["", "(", "[", "“", "‘", "«", "\"", "'"] {
    for before in ["{opening}", "depth {opening}"] {
      expect read_out("{before}{typed} m") == "{before.trim()}{said} m".trim()
    }
  }
}

// Pauses between numbers

test "two numbers with only spaces and marks between them get a pause" {
  expect read_out("2 - 3 in the water") == "two, - three in the water"
  expect read_out("2- 3") == "two, - three"
  expect read_out("2+3") == "two, + three"
  expect read_out("2 (.5)") == "two, ( decimal five)"
  expect read_out("2 -3") == "two, dash three"
}

test "they get none if a mark between them has a word, or is a pause already" {
  expect read_out("2-3") == "two dash three"
  expect read_out("2, 3") == "two, three"
}

test "a number that starts with a mark doesn't run on from the one before it" {
  expect read_out("2 .5") == "two, decimal five"
  expect read_out("2 -5") == "two, dash five"
  expect read_out("2 −5") == "two, minus five"
  expect read_out("2 -.5") == "two, dash decimal five"
  expect read_out("2 −.5") == "two, minus decimal five"
  expect read_out("1-.5") == "one dash decimal five"
}

test "the pause comes straight after the first number, whatever marks follow it" {
  expect read_out("(2) (3)") == "( two,) ( three)"
  expect read_out("5'10") == "five, ' one zero"
  expect read_out("2--3") == "two, - dash three"
  expect read_out("2/.5") == "two, / decimal five"
  expect read_out("2 🔥 −3") == "two, 🔥 minus three"
  expect read_out("2， 3") == "two, ， three"
  expect read_out("5°2 ·5N") == "five degrees two, decimal five north"
}

test "no pause is added beside a word or another pause, or after the last number" {
  mark = each(",", ".", ";", ":", "!", "?")
  expect read_out("2 -{mark} 3") == "two -{mark} three"
  expect read_out("2 x 3 -") == "two x three -"
  expect read_out("2 ° - 3") == "two degrees - three"
  expect read_out("5°2 ' 3N") == "five degrees two minutes three north"
}

test "a second number is found however far on it is" {
  count = 100_000
  expect read_out("1{"+".repeat(count)}2") == "one, {"+".repeat(count)} two"
}

test "reading pauses between two numbers, and spelling doesn't" {
  expect line_of(Call { name: "2+3", call_sign: "2+3" }, :heading)
    == "MAYDAY two, + three, call sign two + three, MMSI not given"
}
