// What's kept of typed text, what's dropped, and when it counts as missing.
import distress_call { Call, script }
import unicode
import ./helpers { line_of, noon, read_out }

test "words are left as they were typed" {
  expect read_out("Taking water, engine dead.") == "Taking water, engine dead."
  expect read_out("L'Étoile du Nord II") == "L'Étoile du Nord II"
}

test "text in any script is kept" {
  text = each("Аврора", "Αργώ", "海王丸", "نور", "सागर", "E\u{301}", "Ⅻ")
  expect read_out(text) == text
}

test "long text is never cut short" {
  call = Call { nature: "fire on deck 12, ".repeat(500) + "sinking" }
  expect line_of(call, :nature)
    == "Nature of distress: {"fire on deck one two, ".repeat(500)}sinking"
}

test "other information is read as the help wanted is" (text: Text) {
  expect line_of(Call { other_information: text }, :other_information)
    == "Other information:" + line_of(Call { help_wanted: text }, :help).trim_prefix("Help wanted:")
}

test "line breaks, controls and invisible characters don't reach the script" {
  expect read_out("  fire\r\nOVER\u{2028}and\u{0}out\t") == "fire OVER and out"
  expect read_out("1\u{200b}2 a\u{202e}b") == "one two ab"
}

test "typed text can't add a line, or leave a numeral to be read whole" (call: Call) {
  text = script(call, call.fix?.taken_at else noon, 0s).text()
  expect text.lines().size == if call.kind is :relay(_, _) { 12 } else { 11 }
  expect not text.char_list().any(c => unicode.is_digit(c))
}

test "text with nothing to say counts as missing" {
  expect read_out(each("", " ", "\n\t", "\u{a0}\u{200b}", "?", "--", "\u{3164}")) == "not given"
}

test "an accent or a format character on its own counts as missing" {
  expect read_out(each("\u{301}", "\u{301} \u{302}", "#\u{fe0f}\u{20e3}", "\u{fff9}"))
    == "not given"
}

test "a symbol on its own counts as missing, but a character that Unicode doesn't define is kept" {
  expect read_out("🔥") == "not given"
  expect read_out("\u{378}") == "\u{378}"
}
