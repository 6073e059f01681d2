// Lemmas for the proofs about typed text, such as that no letter or digit is lost.

part of phrase_rules

proof fn writing_out_keeps_letters_and_digits(typed: [Char]) {
  spec plain = typed.flat_map(c => plain_form(c))

  claim written_out(typed).filter(c => is_letter(c)) == plain.filter(c => is_letter(c))
  claim digits_among(written_out(typed)) == digits_among(plain)

  if typed.size > 0 {
    writing_out_keeps_letters_and_digits(typed[..typed.size - 1])
  }
}

proof fn tidying_keeps_letters(typed: [Char]) {
  claim tidied(typed).filter(c => is_letter(c)) == typed.filter(c => is_letter(c))

  if typed.size > 0 { tidying_keeps_letters(typed[..typed.size - 1]) }
}

proof fn reading_keeps_letters(chars: [Char], end: Int) {
  require 0 <= end <= chars.size
  decreases end

  claim letters_spoken(reading_up_to(chars, end)) == chars[..end].filter(c => is_letter(c))

  if end > 0 {
    reading_keeps_letters(chars, end - 1)
    letter_is_read(chars, end - 1)
  }
}

proof fn letter_is_read(chars: [Char], at: Int) {
  require 0 <= at < chars.size

  spec c = chars[at]

  claim letters_spoken(reading_at(chars, at)) == if is_letter(c) { [c] } else { [] }

  prove "{c}".chars.remaining() == [c]
  prove if mark_reading(chars, at) is not none { not is_letter(c) }
  prove if mark_reading(chars, at) is some(word) { letter_in(word).is_empty() }
  prove if is_degree_sign_at(chars, at) { not is_letter(c) }
  prove if coordinate_reading(chars, at) is some(word) {
    letter_in(word) == if is_letter(c) { [c] } else { [] }
  }

  prove letter_in(:attached(",")).is_empty()
}

proof fn reading_keeps_digits(chars: [Char], end: Int) {
  require 0 <= end <= chars.size
  decreases end

  claim digits_spoken(reading_up_to(chars, end)) == digits_among(chars[..end])

  if end > 0 { reading_keeps_digits(chars, end - 1) }
}

// A reading has just the digits that were typed, and no word that could mislead.
pub proof fn reading_adds_nothing(chars: [Char], end: Int) {
  require 0 <= end <= chars.size
  decreases end

  spec words = reading_up_to(chars, end)

  claim digits_spoken(words) == digits_among(chars[..end])
  claim is_speakable(words) and not says_distress(words)
  claim if says_minus(words) { chars.has('−') }

  reading_keeps_digits(chars, end)
  if end > 0 { reading_adds_nothing(chars, end - 1) }
}

proof fn reading_only_grows(chars: [Char], end: Int, later: Int) {
  require 0 <= end <= later <= chars.size
  decreases later

  claim reading_up_to(chars, end).is_prefix_of(reading_up_to(chars, later))

  if end < later { reading_only_grows(chars, end, later - 1) }
}

proof fn angle_follows_its_sign(chars: [Char], sign: Int, end: Int) {
  require sign < end, is_degree_sign_at(chars, sign)
  require every at in sign + 1..end { is_angle_part_at(chars, at) }
  decreases end - sign

  claim follows_degree_sign(chars, end)

  if end > sign + 1 { angle_follows_its_sign(chars, sign, end - 1) }
}

proof fn reading_keeps_numbers_apart(chars: [Char], end: Int) {
  require 0 <= end <= chars.size
  decreases end

  spec run = run_heard(reading_up_to(chars, end))

  claim places_heard(reading_up_to(chars, end)) == places_typed(chars[..end])

  // These carry the proof from one character to the next. The first says that a number has already
  // ended when unheard marks lead to another.
  claim if leads_to_number(chars, end) and is_unheard_at(chars, end) { run == 0 }
  claim if is_digit_at(chars, end) { run == run_typed(chars[..end]) }
  claim if ends_pair_at(chars, end) { run == 0 }

  if end > 0 {
    at = end - 1
    before = reading_up_to(chars, at)
    reading_keeps_numbers_apart(chars, at)
    if unicode.digit_value(chars[at]) is some(digit) {
      prove run_heard(before + [Word.digit(digit)]) == run_heard(before) + 1
    } else {
      only_unheard_marks_are_bare(chars, at)

      // Any character that's heard ends the run, and one that isn't leaves it as it was.
      prove run
        == if is_unheard_at(chars, at) or ends_pair_at(chars, at) { run_heard(before) } else { 0 }
    }
  }
}

proof fn only_unheard_marks_are_bare(chars: [Char], at: Int) {
  require 0 <= at < chars.size, not is_digit_at(chars, at)

  spec c = chars[at]
  spec said = reading_at(chars, at)

  claim said.size <= 1
  claim if said.is_empty() { is_unheard_at(chars, at) or ends_pair_at(chars, at) }
  claim if said is [word] {
    word is not :digit(_)
      and is_bare_mark(word) == is_unheard_at(chars, at)
      and not ends_pair_at(chars, at)
  }

  prove "{c}".chars.remaining() == [c]
  prove if mark_reading(chars, at) is some(word) { word is :plain(_) and not is_bare_mark(word) }
  prove if coordinate_reading(chars, at) is some(word) {
    word is :plain(_) and not is_bare_mark(word)
  }
}
