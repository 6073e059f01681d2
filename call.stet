// What's known of an emergency, and the line that each part of it becomes.

import ./call_rules {
  adds_no_minus, gives_no_false_count, raises_no_false_alarm, says_call_sign, says_every_part,
  says_fix, says_heading, says_mmsi, says_name, says_name_once, says_persons, says_station,
  says_text,
}
import ./fix { AgeLimit, Fix }
import ./mmsi
import ./phrase { Phrase }
import ./phrase_rules { chars_of, digits_written }
import ./reader
import ./script { Line, Part, Script }
import ./speech {
  Word, digits_spoken, is_speakable, last_number_heard, number, number_is_heard, says_distress,
  says_minus,
}
import ./spelling { spelled, spelling_is_never_silent }

// Any part may be left out, since a call with a gap in it is better than no call. The name, the
// call sign, the MMSI and the usual crew are always the caller's own. In a relay, the fix and the
// fields after it are about the other vessel.
pub data Call {
  kind: Kind = :mayday,
  name: Text = "",
  spell_name: Bool = false,
  call_sign: Text = "",
  mmsi: Text = "",
  usual_crew: Size? = none,
  fix: Fix? = none,
  nature: Text = "",
  persons_aboard: Size? = none,
  help_wanted: Text = "",
  other_information: Text = "",
}

// A plain MAYDAY is for everyone, so it has no station. An empty station calls all stations.
pub type Kind = mayday | pan_pan(station: Text) | relay(station: Text, vessel: Vessel)

// The vessel in distress, as the heading identifies it.
pub data Vessel { name: Text = "", spell_name: Bool = false, call_sign: Text = "", mmsi: Text = "" }

const name_note = "a vessel, name not given"

// This doesn't refuse a stale fix, so it mustn't be offered to importers except as an opt-out.
internal fn compose(call: Call, now: Moment, max_age: AgeLimit) -> Script {
  claim says_every_part(result.lines, call, now, max_age)
  claim adds_no_minus(result.lines, call)
  claim raises_no_false_alarm(result.lines, call)
  claim gives_no_false_count(result.lines, call)

  // The two lemmas on relays can't see this code, so these tell them what each line is made from.
  claim if call.kind is :relay(_, vessel) { result.lines[5] == heading_line(vessel) }
  claim if call.kind is :relay(station, _) {
    result.lines[..5] == [Line(:relay_opening, []), station_line(station)] + caller_lines(call)
  }

  Script(match call.kind {
    :mayday => {
      // If the name is to be spelled, that's done in its own line.
      vessel = Vessel { name: call.name, call_sign: call.call_sign, mmsi: call.mmsi }
      [Line(:opening, [])]
        + caller_lines(call)
        + [heading_line(vessel)]
        + report_lines(call, :nature, call.usual_crew, now, max_age)
    }
    :pan_pan(station) => [Line(:pan_pan_opening, []), station_line(station)]
      + caller_lines(call)
      + report_lines(call, :pan_pan_nature, call.usual_crew, now, max_age)
    // The caller's usual crew says nothing of how many are aboard the other vessel.
    :relay(station, vessel) => [Line(:relay_opening, []), station_line(station)]
      + caller_lines(call)
      + [heading_line(vessel)]
      + report_lines(call, :nature, usual_crew: none, now, max_age)
  })
}

// Says who is calling.
fn caller_lines(call: Call) -> List<Line> {
  [name_line(call.name, call.spell_name), call_sign_line(call.call_sign), mmsi_line(call.mmsi)]
}

// Says where the trouble is and what it is, and ends the call.
fn report_lines(
  call: Call,
  nature: Part,
  usual_crew: Size?,
  now: Moment,
  max_age: AgeLimit,
) -> List<Line> {
  [
    position_line(call.fix, now, max_age),
    text_line(nature, call.nature),
    text_line(:help, call.help_wanted),
    persons_line(call.persons_aboard, usual_crew),
    text_line(:other_information, call.other_information),
    Line(:closing, []),
  ]
}

fn station_line(station: Str) -> Line {
  claim result.part is :station and says_station(result.words, station)
  claim not says_distress(result.words)
  claim if says_minus(result.words) { chars_of(station).has('−') }

  typed = Phrase.of(station)
    else return Line(:station, [:plain("All stations, all stations, all stations")])
  Line(:station, three_times(reader.spoken(typed)))
}

fn name_line(name: Str, spell: Bool) -> Line {
  claim result.part is :name and says_name(result.words, name, spell)
  claim not says_distress(result.words)
  claim if says_minus(result.words) { chars_of(name).has('−') }

  typed = Phrase.of(name) else return Line(:name, [:plain(name_note)])
  var words = three_times(reader.spoken(typed))
  spec digits = digits_written(name)
  prove digits_spoken(words) == digits + digits + digits
  if spell {
    words += name_spelling(typed)

    // Without this step, the claim needs a long search.
    prove digits_spoken(words) == digits + digits + digits + digits
  }

  Line(:name, words)
}

fn three_times(words: [Word]) -> List<Word> {
  words + [:attached(",")] + words + [:attached(",")] + words
}

fn name_spelling(name: Phrase) -> List<Word> {
  [Word.attached(","), :plain("I spell:")] + spelled(name)
}

fn call_sign_line(call_sign: Str) -> Line {
  claim result.part is :call_sign and says_call_sign(result.words, call_sign)
  claim not says_distress(result.words)

  typed = Phrase.of(call_sign) else return missing(:call_sign)
  words = spelled(typed)
  proof spelling_is_never_silent(words, typed.chars)
  Line(:call_sign, words)
}

fn mmsi_line(text: Str) -> Line {
  claim result.part is :mmsi and says_mmsi(result.words, text)
  claim not says_distress(result.words)

  typed = Phrase.of(text) else return missing(:mmsi)
  Line(:mmsi, mmsi.spoken(typed))
}

// This is given nothing but the vessel in distress, so no other's details can get into it.
fn heading_line(vessel: Vessel) -> Line {
  claim result.part is :heading and says_heading(result.words, vessel)
  claim if says_minus(result.words) { chars_of(vessel.name).has('−') }

  name = name_once(vessel.name, vessel.spell_name)
  call_sign = call_sign_line(vessel.call_sign).words
  identity = mmsi_line(vessel.mmsi).words
  words = name
    + [:attached(","), :plain("call sign")]
    + call_sign
    + [:attached(","), :plain("MMSI")]
    + identity
  Line(:heading, words)
}

fn name_once(name: Str, spell: Bool) -> List<Word> {
  claim says_name_once(result, name, spell)
  claim is_speakable(result)
  claim if says_minus(result) { chars_of(name).has('−') }

  typed = Phrase.of(name) else return [:plain(name_note)]
  var words = reader.spoken(typed)
  if spell { words += name_spelling(typed) }
  words
}

fn position_line(given: Fix?, now: Moment, max_age: AgeLimit) -> Line {
  claim result.part is :position and says_fix(result.words, given, now, max_age)
  claim not says_distress(result.words)

  known = given else return missing(:position)
  Line(:position, fix.spoken(known, now, max_age))
}

fn text_line(part: Part, text: Str) -> Line {
  claim result.part == part and says_text(result.words, text)
  claim not says_distress(result.words)
  claim if says_minus(result.words) { chars_of(text).has('−') }

  typed = Phrase.of(text) else return missing(part)
  Line(part, reader.spoken(typed))
}

fn persons_line(persons: Size?, usual_crew: Size?) -> Line {
  claim result.part is :persons and says_persons(result.words, persons, usual_crew)
  claim if persons is some(count) { last_number_heard(result.words) == count }
  claim not says_distress(result.words)

  if persons is some(count) {
    proof number_is_heard([], count, 1)
    return Line(:persons, number(count))
  }

  usual = usual_crew else return missing(:persons)
  Line(:persons, [Word.plain("not given, usually")] + number(usual))
}

fn missing(part: Part) -> Line { Line(part, [:plain("not given")]) }

// Whoever relays a call for a vessel, the heading is the same, so nothing of the caller's is in it.
pub proof fn heading_ignores_caller(a: Call, b: Call, now: Moment, max_age: AgeLimit) {
  require a.kind is :relay(_, vessel) and b.kind is :relay(_, same) and identical(vessel, same)

  claim compose(a, now, max_age).lines[5].part is :heading
  claim identical(compose(a, now, max_age).lines[5], compose(b, now, max_age).lines[5])
}

// Whatever a relay reports, and of whichever vessel, the lines before the heading are the same.
pub proof fn caller_ignores_other_vessel(a: Call, b: Call, now: Moment, max_age: AgeLimit) {
  require a.kind is :relay(station, _) and b.kind is :relay(same, _) and station == same
  require a.name == b.name,
    a.spell_name == b.spell_name,
    a.call_sign == b.call_sign,
    a.mmsi == b.mmsi

  claim identical(compose(a, now, max_age).lines[..5], compose(b, now, max_age).lines[..5])
}
