// A position with the time at which it was taken.

import ./position { Position, names_hemispheres, position_digits }
import ./speech { Word, digits_of, digits_spoken, is_speakable, number }

pub data Fix { position: Position, taken_at: Moment }

// Reads the position, and then the hour and minute of the fix.
pub fn spoken(fix: Fix) -> List<Word> {
  claim digits_spoken(result) == fix_digits(fix)
  claim names_hemispheres(result, fix.position)
  claim is_speakable(result)

  position.spoken(fix.position) + spoken_time(fix.taken_at)
}

fn spoken_time(moment: Moment) -> List<Word> {
  claim digits_spoken(result) == time_digits(moment)
  claim every word in result {
    word is :digit(_) | :attached(",") | :plain("at") | :plain("UTC")
  }

  minute_of_day = moment.seconds().floor_mod(86_400) / 60
  [Word.attached(","), :plain("at")]
    + number(minute_of_day / 60, 2)
    + number(minute_of_day % 60, 2)
    + [:plain("UTC")]
}

// The claims are written in terms of these definitions.

pub spec fn fix_digits(fix: Fix) -> [Int] {
  position_digits(fix.position) + time_digits(fix.taken_at)
}

spec fn time_digits(moment: Moment) -> [Int] {
  digits_of(moment.seconds().floor_div(3600).floor_mod(24), 2)
    + digits_of(moment.seconds().floor_div(60).floor_mod(60), 2)
}
