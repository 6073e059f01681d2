// A position with the time at which it was taken, and whether that's recent enough.

part proofs/fix

import ./position { Position, names_hemispheres, position_digits, position_words }
import ./speech {
  Word, digit_words, digits_of, digits_spoken, has_no_misleading_word, last_number_heard, number,
  number_is_heard,
}

pub data Fix { position: Position, taken_at: Moment }

pub type AgeLimit = Duration where it >= 0s

pub type Refusal =
  | stale_fix(Duration)   // This holds the fix's age.
  | future_fix(Duration)  // This holds how far ahead of now the fix is dated.

Refusal is Shown {
  fn text(self) -> Text {
    match self {
      :stale_fix(age) => "the position fix is {age} old, which is over the age limit"
      :future_fix(lead) => "the position fix is dated {lead} from now, so its age is unknown"
    }
  }
}

// Two clocks seldom agree exactly. If a fix is further ahead than this, one of them is wrong, and
// the fix could be of any age.
const clock_tolerance = 1m

// No date is spoken, so a fix that's this old says its age under any limit. Yesterday's would
// otherwise pass for today's.
const ambiguous_age = 12h

// A fix that's ahead by no more than the limit isn't refused, though it may get a warning.
pub fn refusal(fix: Fix, now: Moment, max_age: AgeLimit) -> Refusal? {
  claim (result is none) == is_fresh(fix, now, max_age)

  age = now - fix.taken_at
  if age > max_age { :stale_fix(age) } else if -age > max_age { :future_fix(-age) } else { none }
}

// Reads the position, the hour and minute of the fix, and then any warning about its age.
pub fn spoken(fix: Fix, now: Moment, max_age: AgeLimit) -> List<Word> {
  claim is_reading_of(result, fix, now, max_age)
  claim has_no_misleading_word(result)

  position.spoken(fix.position) + spoken_time(fix.taken_at) + spoken_warning(fix, now, max_age)
}

fn spoken_time(moment: Moment) -> List<Word> {
  claim result == time_words(moment)
  claim digits_spoken(result) == time_digits(moment)
  claim every word in result {
    word is :digit(_) | :attached(",") | :plain("at") | :plain("UTC")
  }

  minute_of_day = moment.seconds().floor_mod(86_400) / 60

  // Without these two steps, the proofs above need a long search.
  prove minute_of_day / 60 == moment.seconds().floor_div(3600).floor_mod(24)
  prove minute_of_day % 60 == moment.seconds().floor_div(60).floor_mod(60)
  [Word.attached(","), :plain("at")]
    + number(minute_of_day / 60, 2)
    + number(minute_of_day % 60, 2)
    + [:plain("UTC")]
}

fn spoken_warning(fix: Fix, now: Moment, max_age: AgeLimit) -> List<Word> {
  claim result == warning_words(fix, now, max_age)
  claim digits_spoken(result) == warning_digits(fix, now, max_age)
  claim has_right_warning(result, fix, now, max_age)
  claim not result.any(
    word => word is :plain("north") | :plain("south") | :plain("east") | :plain("west")
  )
  claim has_no_misleading_word(result)

  age = now - fix.taken_at
  if -age > max_age or -age > clock_tolerance {
    return [:attached(","), :plain("warning, the age of this fix is unknown")]
  }

  if age > max_age or age >= ambiguous_age { spoken_age(age) } else { [] }
}

// The age is rounded up, so that a fix never sounds fresher than it is.
fn spoken_age(age: Duration) -> List<Word> {
  require age > 0s
  claim result == age_words(spoken_minutes(age))

  total_minutes = age.micros().ceil_div(60_000_000)
  hours = total_minutes / 60
  minutes = total_minutes % 60

  var words: List<Word> = [:attached(","), :plain("warning, this fix is")]
  if hours > 0 {
    words += number(hours) + [:plain(if hours == 1 { "hour" } else { "hours" })]
  }

  words + number(minutes) + [:plain(if minutes == 1 { "minute old" } else { "minutes old" })]
}

// Whoever hears the warning, units and all, never takes an old fix for a fresher one.
pub proof fn never_sounds_fresher(fix: Fix, now: Moment, max_age: AgeLimit) {
  spec age = (now - fix.taken_at).micros()
  spec heard = minutes_heard(warning_words(fix, now, max_age)) * 60_000_000

  claim if age > max_age.micros() or age >= 12h.micros() { age <= heard < age + 60_000_000 }

  if is_old(fix, now, max_age) { age_is_heard(spoken_minutes(now - fix.taken_at)) }
}

// The claims are written in terms of these definitions.

// The length of time that a listener adds up from each number and the unit after it.
spec fn minutes_heard(words: [Word]) -> Int {
  last = words.last() else return 0
  before = words[..words.size - 1]
  minutes_heard(before) + match last {
    :plain("hour") | :plain("hours") => last_number_heard(before) * 60
    :plain("minute old") | :plain("minutes old") => last_number_heard(before)
    else => 0
  }
}

pub spec fn is_fresh(fix: Fix, now: Moment, max_age: Duration) -> Bool {
  now.micros() - max_age.micros() <= fix.taken_at.micros() <= now.micros() + max_age.micros()
}

pub spec fn is_reading_of(words: [Word], fix: Fix, now: Moment, max_age: Duration) -> Bool {
  words
      == position_words(fix.position) + time_words(fix.taken_at) + warning_words(fix, now, max_age)
    and digits_spoken(words)
      == position_digits(fix.position)
        + time_digits(fix.taken_at)
        + warning_digits(fix, now, max_age)
    and names_hemispheres(words, fix.position)
    and has_right_warning(words, fix, now, max_age)
}

spec fn has_right_warning(words: [Word], fix: Fix, now: Moment, max_age: Duration) -> Bool {
  words.has(:plain("warning, this fix is")) == is_old(fix, now, max_age)
    and words.has(:plain("warning, the age of this fix is unknown"))
      == has_unknown_age(fix, now, max_age)
}

spec fn has_unknown_age(fix: Fix, now: Moment, max_age: Duration) -> Bool {
  fix.taken_at - now > max_age or fix.taken_at - now > 60s
}

spec fn is_old(fix: Fix, now: Moment, max_age: Duration) -> Bool {
  now - fix.taken_at > max_age or now - fix.taken_at >= 12h
}

spec fn warning_words(fix: Fix, now: Moment, max_age: Duration) -> [Word] {
  if has_unknown_age(fix, now, max_age) {
    [Word.attached(","), :plain("warning, the age of this fix is unknown")]
  } else if is_old(fix, now, max_age) {
    age_words(spoken_minutes(now - fix.taken_at))
  } else {
    []
  }
}

spec fn age_words(minutes: Int) -> [Word] {
  [Word.attached(","), :plain("warning, this fix is")]
    + (if minutes >= 60 { amount_words(minutes / 60, :plain("hour"), :plain("hours")) } else { [] })
    + amount_words(minutes % 60, :plain("minute old"), :plain("minutes old"))
}

spec fn amount_words(amount: Int, singular: Word, plural: Word) -> [Word] {
  digit_words(amount, 1) + [if amount == 1 { singular } else { plural }]
}

spec fn warning_digits(fix: Fix, now: Moment, max_age: Duration) -> [Int] {
  if not is_old(fix, now, max_age) { return [] }
  minutes = spoken_minutes(now - fix.taken_at)
  if minutes < 60 {
    digits_of(minutes, 1)
  } else {
    digits_of(minutes / 60, 1) + digits_of(minutes % 60, 1)
  }
}

spec fn spoken_minutes(age: Duration) -> Int {
  // It's never less than the true age, and is less than a minute more.
  claim age.micros() <= result * 60_000_000 < age.micros() + 60_000_000

  -(-age.micros()).floor_div(60_000_000)
}

spec fn time_words(moment: Moment) -> [Word] {
  [Word.attached(","), :plain("at")]
    + digit_words(moment.seconds().floor_div(3600).floor_mod(24), 2)
    + digit_words(moment.seconds().floor_div(60).floor_mod(60), 2)
    + [Word.plain("UTC")]
}

spec fn time_digits(moment: Moment) -> [Int] {
  digits_of(moment.seconds().floor_div(3600).floor_mod(24), 2)
    + digits_of(moment.seconds().floor_div(60).floor_mod(60), 2)
}
