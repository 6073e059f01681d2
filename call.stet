// What's known of an emergency, and the line that each part of it becomes.

import ./fix { AgeLimit, Fix, is_reading_of }
import ./mmsi { is_mmsi_reading }
import ./phrase { Phrase }
import ./phrase_rules { chars_of, digits_written, is_blank, reading, tidied }
import ./reader
import ./script { Line, Part, Script, is_mayday, is_pan_pan, is_relay }
import ./speech {
  Word, digit_words, digits_of, digits_spoken, is_speakable, last_number_heard, names_distress,
  number, number_is_heard, says_distress, says_minus,
}
import ./spelling { is_spelling_of, spelled, spelling_is_never_silent }

// Any part may be left out, since a call with a gap in it is better than no call. The name, the
// call sign, the MMSI and the usual crew are always the caller's own. In a relay, the fix and the
// fields after it are about the other vessel.
pub data Call {
  kind: Kind = :mayday,
  name: Text = "",
  spell_name: Bool = false,
  call_sign: Text = "",
  mmsi: Text = "",
  usual_crew: Size? = none,
  fix: Fix? = none,
  nature: Text = "",
  persons_aboard: Size? = none,
  help_wanted: Text = "",
  other_information: Text = "",
}

// A plain MAYDAY is for everyone, so it has no station. An empty station calls all stations.
pub type Kind = mayday | pan_pan(station: Text) | relay(station: Text, vessel: Vessel)

// The vessel in distress, as the heading identifies it.
pub data Vessel { name: Text = "", spell_name: Bool = false, call_sign: Text = "", mmsi: Text = "" }

const name_note = "a vessel, name not given"

// This doesn't refuse a stale fix, so it mustn't be offered to importers except as an opt-out.
internal fn compose(call: Call, now: Moment, max_age: AgeLimit) -> Script {
  claim says_every_part(result.lines, call, now, max_age)
  claim adds_no_minus(result.lines, call)
  claim raises_no_false_alarm(result.lines, call)
  claim gives_no_false_count(result.lines, call)

  // The two lemmas on relays can't see this code, so these tell them what each line is made from.
  claim if call.kind is :relay(_, vessel) { result.lines[5] == heading_line(vessel) }
  claim if call.kind is :relay(station, _) {
    result.lines[..5] == [Line(:relay_opening, []), station_line(station)] + caller_lines(call)
  }

  Script(match call.kind {
    :mayday => {
      // If the name is to be spelled, that's done in its own line.
      vessel = Vessel { name: call.name, call_sign: call.call_sign, mmsi: call.mmsi }
      [Line(:opening, [])]
        + caller_lines(call)
        + [heading_line(vessel)]
        + report_lines(call, :nature, call.usual_crew, now, max_age)
    }
    :pan_pan(station) => [Line(:pan_pan_opening, []), station_line(station)]
      + caller_lines(call)
      + report_lines(call, :pan_pan_nature, call.usual_crew, now, max_age)
    // The caller's usual crew says nothing of how many are aboard the other vessel.
    :relay(station, vessel) => [Line(:relay_opening, []), station_line(station)]
      + caller_lines(call)
      + [heading_line(vessel)]
      + report_lines(call, :nature, usual_crew: none, now, max_age)
  })
}

// Says who is calling.
fn caller_lines(call: Call) -> List<Line> {
  [name_line(call.name, call.spell_name), call_sign_line(call.call_sign), mmsi_line(call.mmsi)]
}

// Says where the trouble is and what it is, and ends the call.
fn report_lines(
  call: Call,
  nature: Part,
  usual_crew: Size?,
  now: Moment,
  max_age: AgeLimit,
) -> List<Line> {
  [
    position_line(call.fix, now, max_age),
    text_line(nature, call.nature),
    text_line(:help, call.help_wanted),
    persons_line(call.persons_aboard, usual_crew),
    text_line(:other_information, call.other_information),
    Line(:closing, []),
  ]
}

fn station_line(station: Str) -> Line {
  claim result.part is :station and says_station(result.words, station)
  claim not says_distress(result.words)
  claim if says_minus(result.words) { chars_of(station).has('−') }

  typed = Phrase.of(station)
    else return Line(:station, [:plain("All stations, all stations, all stations")])
  Line(:station, three_times(reader.spoken(typed)))
}

fn name_line(name: Str, spell: Bool) -> Line {
  claim result.part is :name and says_name(result.words, name, spell)
  claim not says_distress(result.words)
  claim if says_minus(result.words) { chars_of(name).has('−') }

  typed = Phrase.of(name) else return Line(:name, [:plain(name_note)])
  var words = three_times(reader.spoken(typed))
  spec digits = digits_written(name)
  prove digits_spoken(words) == digits + digits + digits
  if spell {
    words += name_spelling(typed)

    // Without this step, the claim needs a long search.
    prove digits_spoken(words) == digits + digits + digits + digits
  }

  Line(:name, words)
}

fn three_times(words: [Word]) -> List<Word> {
  words + [:attached(",")] + words + [:attached(",")] + words
}

fn name_spelling(name: Phrase) -> List<Word> {
  [Word.attached(","), :plain("I spell:")] + spelled(name)
}

fn call_sign_line(call_sign: Str) -> Line {
  claim result.part is :call_sign and says_call_sign(result.words, call_sign)
  claim not says_distress(result.words)

  typed = Phrase.of(call_sign) else return missing(:call_sign)
  words = spelled(typed)
  proof spelling_is_never_silent(words, typed.chars)
  Line(:call_sign, words)
}

fn mmsi_line(text: Str) -> Line {
  claim result.part is :mmsi and says_mmsi(result.words, text)
  claim not says_distress(result.words)

  typed = Phrase.of(text) else return missing(:mmsi)
  Line(:mmsi, mmsi.spoken(typed))
}

// This is given nothing but the vessel in distress, so no other's details can get into it.
fn heading_line(vessel: Vessel) -> Line {
  claim result.part is :heading and says_heading(result.words, vessel)
  claim if says_minus(result.words) { chars_of(vessel.name).has('−') }

  name = name_once(vessel.name, vessel.spell_name)
  call_sign = call_sign_line(vessel.call_sign).words
  identity = mmsi_line(vessel.mmsi).words
  words = name
    + [:attached(","), :plain("call sign")]
    + call_sign
    + [:attached(","), :plain("MMSI")]
    + identity
  Line(:heading, words)
}

fn name_once(name: Str, spell: Bool) -> List<Word> {
  claim says_name_once(result, name, spell)
  claim is_speakable(result)
  claim if says_minus(result) { chars_of(name).has('−') }

  typed = Phrase.of(name) else return [:plain(name_note)]
  var words = reader.spoken(typed)
  if spell { words += name_spelling(typed) }
  words
}

fn position_line(given: Fix?, now: Moment, max_age: AgeLimit) -> Line {
  claim result.part is :position and says_fix(result.words, given, now, max_age)
  claim not says_distress(result.words)

  known = given else return missing(:position)
  Line(:position, fix.spoken(known, now, max_age))
}

fn text_line(part: Part, text: Str) -> Line {
  claim result.part == part and says_text(result.words, text)
  claim not says_distress(result.words)
  claim if says_minus(result.words) { chars_of(text).has('−') }

  typed = Phrase.of(text) else return missing(part)
  Line(part, reader.spoken(typed))
}

fn persons_line(persons: Size?, usual_crew: Size?) -> Line {
  claim result.part is :persons and says_persons(result.words, persons, usual_crew)
  claim if persons is some(count) { last_number_heard(result.words) == count }
  claim not says_distress(result.words)

  if persons is some(count) {
    proof number_is_heard([], count, 1)
    return Line(:persons, number(count))
  }

  usual = usual_crew else return missing(:persons)
  Line(:persons, [Word.plain("not given, usually")] + number(usual))
}

fn missing(part: Part) -> Line { Line(part, [:plain("not given")]) }

// Whoever relays a call for a vessel, the heading is the same, so nothing of the caller's is in it.
pub proof fn heading_ignores_caller(a: Call, b: Call, now: Moment, max_age: AgeLimit) {
  require a.kind is :relay(_, vessel) and b.kind is :relay(_, same) and identical(vessel, same)

  claim compose(a, now, max_age).lines[5].part is :heading
  claim identical(compose(a, now, max_age).lines[5], compose(b, now, max_age).lines[5])
}

// Whatever a relay reports, and of whichever vessel, the lines before the heading are the same.
pub proof fn caller_ignores_other_vessel(a: Call, b: Call, now: Moment, max_age: AgeLimit) {
  require a.kind is :relay(station, _) and b.kind is :relay(same, _) and station == same
  require a.name == b.name,
    a.spell_name == b.spell_name,
    a.call_sign == b.call_sign,
    a.mmsi == b.mmsi

  claim identical(compose(a, now, max_age).lines[..5], compose(b, now, max_age).lines[..5])
}

// The claims are written in terms of these definitions.

// Whether the lines are the parts of the call's kind, in order, each with exactly its own words or
// else a note that it's missing.
pub spec fn says_every_part(lines: [Line], call: Call, now: Moment, max_age: Duration) -> Bool {
  has_its_parts = match call.kind {
    :mayday => is_mayday(lines)
    :pan_pan(_) => is_pan_pan(lines)
    :relay(_, _) => is_relay(lines)
  }

  has_its_parts and every line in lines { says_part(line, call, now, max_age) }
}

spec fn says_part(line: Line, call: Call, now: Moment, max_age: Duration) -> Bool {
  words = line.words
  match line.part {
    :opening | :pan_pan_opening | :relay_opening | :closing => words.is_empty()
    :station => says_station(words, station_of(call))
    :name => says_name(words, call.name, call.spell_name)
    :call_sign => says_call_sign(words, call.call_sign)
    :mmsi => says_mmsi(words, call.mmsi)
    :heading => says_heading(words, vessel_in_distress(call))
    :position => says_fix(words, call.fix, now, max_age)
    :nature | :pan_pan_nature => says_text(words, call.nature)
    :help => says_text(words, call.help_wanted)
    :persons => says_persons(words, call.persons_aboard, usual_crew_in_distress(call))
    :other_information => says_text(words, call.other_information)
  }
}

// Whether the rescuers are told that nobody knows the age of a fix that's over a minute ahead. This
// isn't given the age limit, since no limit excuses it.
pub spec fn warns_of_wrong_clock(lines: [Line], call: Call, now: Moment) -> Bool {
  given = call.fix else return true
  given.taken_at.micros() <= now.micros() + 60_000_000 or any line in lines {
    line.part is :position
      and line.words.last() is some(:plain("warning, the age of this fix is unknown"))
  }
}

// Whether the rescuers are told the age of a fix that's 12 hours old or more, whose time alone
// could be taken for today's. No limit excuses this either.
pub spec fn warns_of_old_fix(lines: [Line], call: Call, now: Moment) -> Bool {
  given = call.fix else return true
  now.micros() < given.taken_at.micros() + 12h.micros() or any line in lines {
    line.part is :position and line.words.has(:plain("warning, this fix is"))
  }
}

// Whether a part only says "minus" if the true minus sign was typed in that part.
pub spec fn adds_no_minus(lines: [Line], call: Call) -> Bool {
  every line in lines {
    not says_minus(line.words) or match line.part {
      :station => chars_of(station_of(call)).has('−')
      :name => chars_of(call.name).has('−')
      :heading => chars_of(vessel_in_distress(call).name).has('−')
      :nature | :pan_pan_nature => chars_of(call.nature).has('−')
      :help => chars_of(call.help_wanted).has('−')
      :other_information => chars_of(call.other_information).has('−')
      else => false
    }
  }
}

// Whether a PAN-PAN is free of "MAYDAY" and "distress", apart from what was typed.
pub spec fn raises_no_false_alarm(lines: [Line], call: Call) -> Bool {
  call.kind is not :pan_pan(_) or every line in lines {
    not names_distress(line.part.lead) and not says_distress(line.words)
  }
}

// Whether rescuers hear just the count that was given, or else are first told that there's none. In
// a relay they then hear no number, since any would be taken for the other vessel's.
pub spec fn gives_no_false_count(lines: [Line], call: Call) -> Bool {
  every line in lines {
    line.part is not :persons
      or if call.persons_aboard is some(count) {
        last_number_heard(line.words) == count and every word in line.words { word is :digit(_) }
      } else {
        digits_spoken(line.words).is_empty()
          or (call.kind is not :relay(_, _)
            and line.words.first() is some(:plain("not given, usually")))
      }
  }
}

spec fn station_of(call: Call) -> Str {
  match call.kind {
    :mayday => ""
    :pan_pan(station) | :relay(station, _) => station
  }
}

spec fn vessel_in_distress(call: Call) -> Vessel {
  if call.kind is :relay(_, other) { return other }
  Vessel { name: call.name, call_sign: call.call_sign, mmsi: call.mmsi }
}

// Nobody gives the usual crew of the other vessel in a relay.
spec fn usual_crew_in_distress(call: Call) -> Size? {
  if call.kind is :relay(_, _) { none } else { call.usual_crew }
}

spec fn says_station(words: [Word], station: Str) -> Bool {
  if is_blank(station) {
    return words == [:plain("All stations, all stations, all stations")]
  }

  says_name(words, station, false)
}

spec fn says_name(words: [Word], name: Str, spell: Bool) -> Bool {
  if is_blank(name) { return words == [:plain("a vessel, name not given")] }
  digits = digits_written(name)
  chars = tidied(chars_of(name))
  once = reading(chars)
  thrice = once + [Word.attached(",")] + once + [Word.attached(",")] + once
  spells_if_asked(words, thrice, chars, spell)
    and digits_spoken(words) == digits + digits + digits + if spell { digits } else { [] }
}

// Whether the words are those in `said`, and then the spelling of `chars` if that was asked for.
spec fn spells_if_asked(words: [Word], said: [Word], chars: [Char], spell: Bool) -> Bool {
  if not spell { return words == said }
  before_spelling = said + [Word.attached(","), :plain("I spell:")]
  before_spelling.is_prefix_of(words) and is_spelling_of(words[before_spelling.size..], chars)
}

// Whether the words are the vessel's name, call sign and MMSI, and nothing else.
spec fn says_heading(words: [Word], vessel: Vessel) -> Bool {
  any name_end in 0..words.size {
    any sign_end in name_end + 2..words.size - 1 {
      is_heading_split(words, name_end, sign_end, vessel)
    }
  }
}

spec fn is_heading_split(words: [Word], name_end: Int, sign_end: Int, vessel: Vessel) -> Bool {
  0 <= name_end
    and name_end + 2 <= sign_end
    and sign_end + 2 <= words.size
    and says_name_once(words[..name_end], vessel.name, vessel.spell_name)
    and words[name_end..name_end + 2] == [Word.attached(","), :plain("call sign")]
    and says_call_sign(words[name_end + 2..sign_end], vessel.call_sign)
    and words[sign_end..sign_end + 2] == [Word.attached(","), :plain("MMSI")]
    and says_mmsi(words[sign_end + 2..], vessel.mmsi)
}

spec fn says_name_once(words: [Word], name: Str, spell: Bool) -> Bool {
  if is_blank(name) { return words == [:plain("a vessel, name not given")] }
  digits = digits_written(name)
  chars = tidied(chars_of(name))
  spells_if_asked(words, reading(chars), chars, spell)
    and digits_spoken(words) == digits + if spell { digits } else { [] }
}

spec fn says_text(words: [Word], text: Str) -> Bool {
  if is_blank(text) { return is_note(words) }
  words == reading(tidied(chars_of(text))) and digits_spoken(words) == digits_written(text)
}

spec fn says_call_sign(words: [Word], text: Str) -> Bool {
  if is_blank(text) { return is_note(words) }
  not words.is_empty()
    and is_spelling_of(words, tidied(chars_of(text)))
    and digits_spoken(words) == digits_written(text)
}

spec fn says_mmsi(words: [Word], text: Str) -> Bool {
  if is_blank(text) { return is_note(words) }
  is_mmsi_reading(words, tidied(chars_of(text))) and digits_spoken(words) == digits_written(text)
}

spec fn says_fix(words: [Word], given: Fix?, now: Moment, max_age: Duration) -> Bool {
  known = given else return is_note(words)
  is_reading_of(words, known, now, max_age)
}

spec fn says_persons(words: [Word], counted: Size?, usual_crew: Size?) -> Bool {
  if counted is none and usual_crew is some(usual) {
    return words == [Word.plain("not given, usually")] + digit_words(usual, 1)
      and digits_spoken(words) == digits_of(usual, 1)
  }

  says_count(words, counted)
}

spec fn says_count(words: [Word], given: Size?) -> Bool {
  count = given else return is_note(words)
  words == digit_words(count, 1) and digits_spoken(words) == digits_of(count, 1)
}

spec fn is_note(words: [Word]) -> Bool { words == [:plain("not given")] }
