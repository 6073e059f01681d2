import ./speech

const warning = ", warning, this MMSI may be wrong"

fn reading(text: Str) -> Text? { speech.print(spoken(try Phrase.of(text))).trim() }

test "nine digits are read in groups of three, wherever the spaces and dashes are" {
  expect reading(each("002320011", "00 232 0011", "002-320-011", " -002 – 320\n0−11- "))
    == "zero zero two, three two zero, zero one one"
}

test "the digits may be of any script, or stand in a character for several" {
  expect reading(each("２３５０１２３４５", "٢٣٥٠١٢٣٤٥", "2350⑫345", "235\u{200b}012345"))
    == "two three five, zero one two, three four five"
}

test "too few digits or too many are spelled, with a warning" {
  expect reading("2350 1234") == "two three five zero, one two three four{warning}"
  expect reading("235-0123456") == "two three five dash zero one two three four five six{warning}"
}

test "a letter or another mark is spelled with a warning, even beside nine digits" {
  expect reading("235O12345") == "two three five Oscar one two three four five{warning}"
  expect reading("235012345A") == "two three five zero one two three four five Alfa{warning}"
  expect reading("235.012345") == "two three five stop zero one two three four five{warning}"
}
