// How positions and numbers that were typed as text are read.
import ./helpers { Digit, digit_names, read_out }

test "two numbers with only spaces and marks between them get a pause" {
  expect read_out("2 - 3 in the water") == "two, - three in the water"
  expect read_out("2- 3") == "two, - three"
  expect read_out("2+3") == "two, + three"
  expect read_out("2 (.5)") == "two, ( decimal five)"
  expect read_out("2 -3") == "two, dash three"
}

test "they get none if a mark between them has a word, or is a pause already" {
  expect read_out("2-3") == "two dash three"
  expect read_out("2, 3") == "two, three"
}

test "a raised point, a fraction slash and a point after a straight quote get their words" {
  expect read_out("1·5 m of water") == "one decimal five m of water"
  expect read_out("1\u{2044}2 full") == "one slash two full"
  expect read_out("depth \".5 m\"") == "depth \" decimal five m\""
}

test "a point that may be punctuation gets none" {
  expect read_out("·5 aboard") == "· five aboard"
  expect read_out("depth.5m") == "depth. five m"
}

test "a second number is found however far on it is" {
  count = 100_000
  expect read_out("1{"+".repeat(count)}2") == "one, {"+".repeat(count)} two"
}

// The marks that people type between the digits of a number.
table InnerMark    | typed: Str | said: Str {
  point            | "."        | "decimal"
  raised_point     | "·"        | "decimal"
  full_width_point | "．"       | "decimal"
  arabic_point     | "٫"        | "decimal"
  comma            | ","        | "comma"
  colon            | ":"        | "colon"
  slash            | "/"        | "slash"
  fraction_slash   | "\u{2044}" | "slash"
  hyphen           | "-"        | "dash"
}

table LeadingMark | typed: Str | said: Str {
  unmarked        | ""         | ""
  point           | "."        | " decimal"
  hyphen          | "-"        | " dash"
  minus           | "−"        | " minus"
  minus_and_point | "−."       | " minus decimal"
}

test "any number has a word for each of its marks, however it's quoted or bracketed" (
  lead: LeadingMark,
  first: Digit,
  rest: List<(InnerMark, Digit)>,
) {
  var typed = "{lead.typed}{first}", said = "{lead.said} {digit_names[first]}"
  for (mark, digit) in rest {
    typed.add("{mark.typed}{digit}")
    said.add(" {mark.said} {digit_names[digit]}")
  }

  for opening in ["", "(", "[", "“", "‘", "«", "\"", "'"] {
    for before in ["{opening}", "depth {opening}"] {
      expect read_out("{before}{typed} m") == "{before.trim()}{said} m".trim()
    }
  }
}
