// Lemmas for the proof that a fix never sounds fresher than it is.

part of fix

proof fn age_is_heard(minutes: Int) {
  require minutes >= 0

  claim minutes_heard(age_words(minutes)) == minutes

  opening = [Word.attached(","), :plain("warning, this fix is")]
  hours = if minutes >= 60 {
    amount_words(minutes / 60, :plain("hour"), :plain("hours"))
  } else {
    []
  }

  // The hours are heard first.
  number_is_heard(opening, minutes / 60, 1)
  digits_add_no_minutes(opening, minutes / 60, 1)

  // So far the listener has the whole hours, and nothing else.
  prove minutes_heard(opening + hours) == minutes / 60 * 60

  // Their unit ends that number, so the minutes start a new one.
  number_is_heard(opening + hours, minutes % 60, 1)
  digits_add_no_minutes(opening + hours, minutes % 60, 1)
}

proof fn digits_add_no_minutes(before: [Word], value: Int, width: Int) {
  require value >= 0
  decreases value + max(width, 0)

  claim minutes_heard(before + digit_words(value, width)) == minutes_heard(before)

  if value >= 10 or width > 1 { digits_add_no_minutes(before, value / 10, width - 1) }
}
