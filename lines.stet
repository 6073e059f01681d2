// The line that each part of a call becomes.

import ./call { Vessel }
import ./call_rules {
  says_call_sign, says_fix, says_heading, says_mmsi, says_name, says_persons, says_station,
  says_text,
}
import ./fix { AgeLimit, Fix }
import ./mmsi
import ./phrase { Phrase }
import ./phrase_rules { chars_of, digits_written }
import ./reader
import ./script { Line, Part }
import ./speech {
  Times, Word, digits_spoken, is_speakable, last_number_heard, number, number_is_heard,
  says_distress, says_minus,
}
import ./spelling { spelled, spelling_is_never_silent }

pub fn station_line(station: Str) -> Line {
  claim result.part is :station and says_station(result.words, station)
  claim not says_distress(result.words)
  claim if says_minus(result.words) { chars_of(station).has('−') }

  typed = Phrase.of(station)
    else return Line(:station, [:plain("All stations, all stations, all stations")])
  Line(:station, three_times(reader.spoken(typed)))
}

pub fn name_line(name: Str, spell: Bool) -> Line {
  claim result.part is :name and says_name(result.words, name, :thrice, spell)
  claim not says_distress(result.words)
  claim if says_minus(result.words) { chars_of(name).has('−') }

  Line(:name, name_words(name, :thrice, spell))
}

fn name_words(name: Str, times: Times, spell: Bool) -> List<Word> {
  claim says_name(result, name, times, spell)
  claim is_speakable(result) and not says_distress(result)
  claim if says_minus(result) { chars_of(name).has('−') }

  typed = Phrase.of(name) else return [:plain("a vessel, name not given")]
  var words = reader.spoken(typed)
  if times is :thrice { words = three_times(words) }

  spec digits = digits_written(name)
  spec said = if times is :thrice { digits + digits + digits } else { digits }
  prove digits_spoken(words) == said
  if spell {
    words += [Word.attached(","), :plain("I spell:")] + spelled(typed)

    // Without this step, the claim needs a long search.
    prove digits_spoken(words) == said + digits
  }

  words
}

fn three_times(words: [Word]) -> List<Word> {
  words + [:attached(",")] + words + [:attached(",")] + words
}

pub fn call_sign_line(call_sign: Str) -> Line {
  claim result.part is :call_sign and says_call_sign(result.words, call_sign)
  claim not says_distress(result.words)

  typed = Phrase.of(call_sign) else return missing(:call_sign)
  words = spelled(typed)
  proof spelling_is_never_silent(words, typed.chars)
  Line(:call_sign, words)
}

pub fn mmsi_line(text: Str) -> Line {
  claim result.part is :mmsi and says_mmsi(result.words, text)
  claim not says_distress(result.words)

  typed = Phrase.of(text) else return missing(:mmsi)
  Line(:mmsi, mmsi.spoken(typed))
}

// This is given nothing but the vessel in distress, so no other's details can get into it.
pub fn heading_line(vessel: Vessel) -> Line {
  claim result.part is :heading and says_heading(result.words, vessel)
  claim if says_minus(result.words) { chars_of(vessel.name).has('−') }

  name = name_words(vessel.name, :once, vessel.spell_name)
  call_sign = call_sign_line(vessel.call_sign).words
  identity = mmsi_line(vessel.mmsi).words
  words = name
    + [:attached(","), :plain("call sign")]
    + call_sign
    + [:attached(","), :plain("MMSI")]
    + identity
  Line(:heading, words)
}

pub fn position_line(given: Fix?, now: Moment, max_age: AgeLimit) -> Line {
  claim result.part is :position and says_fix(result.words, given, now, max_age)
  claim not says_distress(result.words)

  known = given else return missing(:position)
  Line(:position, fix.spoken(known, now, max_age))
}

pub fn text_line(part: Part, text: Str) -> Line {
  claim result.part == part and says_text(result.words, text)
  claim not says_distress(result.words)
  claim if says_minus(result.words) { chars_of(text).has('−') }

  typed = Phrase.of(text) else return missing(part)
  Line(part, reader.spoken(typed))
}

pub fn persons_line(persons: Size?, usual_crew: Size?) -> Line {
  claim result.part is :persons and says_persons(result.words, persons, usual_crew)
  claim if persons is some(count) { last_number_heard(result.words) == count }
  claim not says_distress(result.words)

  if persons is some(count) {
    proof number_is_heard([], count, 1)
    return Line(:persons, number(count))
  }

  usual = usual_crew else return missing(:persons)
  Line(:persons, [Word.plain("not given, usually")] + number(usual))
}

fn missing(part: Part) -> Line { Line(part, [:plain("not given")]) }
