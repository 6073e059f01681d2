test "a number is read digit by digit" {
  expect print(number(1_234_567_890)) == " one two three four five six seven eight nine zero"
  expect print(number(0)) == " zero"
  expect print(number(100)) == " one zero zero"
}

test "a width adds leading zeros, and never cuts a number short" {
  expect print(number(7, 3)) == " zero zero seven"
  expect print(number(1234, 2)) == " one two three four"
}

test "an attached word has no space before it" {
  expect print([:plain("deck"), :digit(2), :attached(","), :plain("aft")]) == " deck two, aft"
}
