// A position with the time at which it was taken, and whether that's recent enough.

import ./position { Position, names_hemispheres, position_digits }
import ./speech { Word, digits_of, digits_spoken, is_speakable, number }

pub data Fix { position: Position, taken_at: Moment }

pub type AgeLimit = Duration where it >= 0s

pub type Refusal =
  | stale_fix(Duration)   // This holds the fix's age.
  | future_fix(Duration)  // This holds how far ahead of now the fix is dated.

Refusal is Shown {
  fn text(self) -> Text {
    match self {
      :stale_fix(age) => "the position fix is {age} old, which is over the age limit"
      :future_fix(lead) => "the position fix is dated {lead} from now, so its age is unknown"
    }
  }
}

// Two clocks seldom agree exactly, so a fix may be a little ahead. If it's further ahead than the
// limit, one of the clocks is wrong, and the fix could be of any age.
pub fn refusal(fix: Fix, now: Moment, max_age: AgeLimit) -> Refusal? {
  claim (result is none) == is_fresh(fix, now, max_age)

  age = now - fix.taken_at
  if age > max_age { :stale_fix(age) } else if -age > max_age { :future_fix(-age) } else { none }
}

// Reads the position, and then the hour and minute of the fix.
pub fn spoken(fix: Fix) -> List<Word> {
  claim digits_spoken(result) == fix_digits(fix)
  claim names_hemispheres(result, fix.position)
  claim is_speakable(result)

  position.spoken(fix.position) + spoken_time(fix.taken_at)
}

fn spoken_time(moment: Moment) -> List<Word> {
  claim digits_spoken(result) == time_digits(moment)
  claim every word in result {
    word is :digit(_) | :attached(",") | :plain("at") | :plain("UTC")
  }

  minute_of_day = moment.seconds().floor_mod(86_400) / 60
  [Word.attached(","), :plain("at")]
    + number(minute_of_day / 60, 2)
    + number(minute_of_day % 60, 2)
    + [:plain("UTC")]
}

// The claims are written in terms of these definitions.

pub spec fn is_fresh(fix: Fix, now: Moment, max_age: Duration) -> Bool {
  now.micros() - max_age.micros() <= fix.taken_at.micros() <= now.micros() + max_age.micros()
}

pub spec fn fix_digits(fix: Fix) -> [Int] {
  position_digits(fix.position) + time_digits(fix.taken_at)
}

spec fn time_digits(moment: Moment) -> [Int] {
  digits_of(moment.seconds().floor_div(3600).floor_mod(24), 2)
    + digits_of(moment.seconds().floor_div(60).floor_mod(60), 2)
}
