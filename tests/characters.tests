// Generated text seldom has a rare character, so these tests try every character of a kind.
import distress_call { Call, Kind, Vessel, script }
import unicode
import ./helpers { limit, line_of, lines_of, noon }

fn assigned_chars() -> List<Char> {
  var chars = List<Char>()
  for code in 0..0x11_0000 {
    if Char.of(u32(code)) is some(c) and unicode.category(c) is not :unassigned | :private_use {
      chars.push(c)
    }
  }

  chars
}

// A call that has this text in every part that takes text.
fn call_full_of(text: Str, kind: Kind) -> Call {
  Call {
    kind,
    name: text,
    spell_name: true,
    call_sign: text,
    mmsi: text,
    nature: text,
    help_wanted: text,
    other_information: text,
  }
}

// A relay has the most such parts.
fn relay_full_of(text: Str) -> Call {
  vessel = Vessel { name: text, spell_name: true, call_sign: text, mmsi: text }
  call_full_of(text, :relay(station: text, vessel))
}

fn said(text: Str) -> Text { script(relay_full_of(text), noon, limit).text() }

test "no character adds a line, or leaves a digit to be read whole" {
  set_time_limit(120s)

  var typed = ""
  for c in assigned_chars() { typed.push_char(c) }

  for line in lines_of(each(call_full_of(typed, :mayday), relay_full_of(typed))) {
    expect not line.char_list().any(c => unicode.is_digit(c) or is_break_or_control(c))
  }
}

fn is_break_or_control(c: Char) -> Bool {
  unicode.category(c) is :control | :line_separator | :paragraph_separator
}

// Each character that stands for digits, and what would be typed for it on a plain keyboard.
fn numerals() -> List<(Char, Text)> {
  var pairs = List<(Char, Text)>()
  for c in assigned_chars() {
    plain = unicode.nfkd("{c}").replace("\u{2044}", "/")
    if not unicode.is_digit(c) and plain.bytes.any(byte => byte.is_digit()) {
      pairs.push((c, plain))
    }
  }

  // Unicode gives these no plain form, so each row is counted from its first number.
  for (row, first, step) in [
    ("⓿❶❷❸❹❺❻❼❽❾❿⓫⓬⓭⓮⓯⓰⓱⓲⓳⓴", 0, 1),
    ("🄋➀➁➂➃➄➅➆➇➈➉", 0, 1),
    ("🄌➊➋➌➍➎➏➐➑➒➓", 0, 1),
    ("⓵⓶⓷⓸⓹⓺⓻⓼⓽⓾", 1, 1),
    ("㉈㉉㉊㉋㉌㉍㉎㉏", 10, 10),
    ("🔟", 10, 1),
  ] {
    for at, c in row.char_list() { pairs.push((c, "{first + at * step}")) }
  }

  pairs
}

test "a character that stands for digits is said as those digits would be" {
  set_time_limit(120s)

  for (c, plain) in numerals() {
    expect said("{c}") == said(plain)
    expect said("deck {c}, -{c}m") == said("deck {plain}, -{plain}m")
  }
}

test "it never runs into the number beside it, even across an invisible character" {
  set_time_limit(120s)

  for (c, plain) in numerals() {
    for between in ["", "\u{2064}"] {
      expect said("7{between}{c}{between}8") == said("7 {plain} 8")
      expect said("{c}{between}{c}") == said("{plain} {plain}")
    }
  }
}

test "any other numeral or symbol is left as it was typed" {
  set_time_limit(120s)

  rewritten = Set.of(numerals().map(((c, _)) => c))
  var typed = ""
  for c in assigned_chars() {
    if unicode.category(c) is :other_number | :letter_number | :other_symbol
        and not rewritten.has(c) {
      typed.push_char(c)
    }
  }

  expect said(typed).lines().has("Nature of distress: {typed}")
}

fn spelled(text: Str) -> Text { line_of(Call { call_sign: text }, :call_sign) }

test "every form of the letters A to Z is spelled as those letters, and any other letter is kept" {
  set_time_limit(120s)

  for c in assigned_chars() {
    is_letter = unicode.is_letter(c) or unicode.category(c) is :letter_number
    if not is_letter or unicode.is_default_ignorable(c) { continue }

    var plain = ""
    for part in unicode.nfkd("{c}").chars {
      if unicode.category(part) is not :nonspacing_mark { plain.push_char(part) }
    }

    is_latin = not plain.is_empty() and plain.bytes.all(byte => byte.is_letter())
    expect spelled("{c}") == if is_latin { spelled(plain) } else { "Call sign {c}" }
  }
}

test "only the true minus sign is read as minus, and any other dash as dash" {
  set_time_limit(120s)

  var others = ""
  for c in assigned_chars() {
    if c == '−' { continue }
    others.add(" a {c}5")
    if unicode.category(c) is :dash_punctuation {
      expect said("{c}5, ({c}.5").lines().has("Nature of distress: dash five, ( dash decimal five")
    }
  }

  // Nor is any other character written out with that sign in it.
  text = script(Call { nature: others }, noon, limit).text()
  expect not text.contains("minus") and not text.contains("−")
  expect said("−5, (−.5").lines().has("Nature of distress: minus five, ( minus decimal five")
}

test "every space and dash is ignored in an MMSI" {
  set_time_limit(120s)

  for c in assigned_chars() {
    if unicode.category(c) is :space_separator | :dash_punctuation {
      expect said("23{c}501{c}2345")
        .lines()
        .has("MMSI two three five, zero one two, three four five")
    }
  }
}
