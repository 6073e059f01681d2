// The rules for a whole script, which the claims are written in terms of. They call nothing in
// lines.stet or layout.stet, so that one slip there can't change both the code and its rule.

import ./call { Call, Vessel }
import ./fix { Fix, is_reading_of }
import ./mmsi { is_mmsi_reading }
import ./phrase_rules { chars_of, digits_written, is_blank, reading, tidied }
import ./script { Line, is_mayday, is_pan_pan, is_relay }
import ./speech {
  Times, Word, digit_words, digits_of, digits_spoken, last_number_heard, names_distress,
  says_distress, says_minus,
}
import ./spelling { is_spelling_of }

// Whether the lines are the parts of the call's kind, in order, each with exactly its own words or
// else a note that it's missing.
pub spec fn says_every_part(lines: [Line], call: Call, now: Moment, max_age: Duration) -> Bool {
  has_its_parts = match call.kind {
    :mayday => is_mayday(lines)
    :pan_pan(_) => is_pan_pan(lines)
    :relay(_, _) => is_relay(lines)
  }

  has_its_parts and every line in lines { says_part(line, call, now, max_age) }
}

spec fn says_part(line: Line, call: Call, now: Moment, max_age: Duration) -> Bool {
  words = line.words
  match line.part {
    :opening | :pan_pan_opening | :relay_opening | :closing => words.is_empty()
    :station => says_station(words, station_of(call))
    :name => says_name(words, call.name, :thrice, call.spell_name)
    :call_sign => says_call_sign(words, call.call_sign)
    :mmsi => says_mmsi(words, call.mmsi)
    :heading => says_heading(words, vessel_in_distress(call))
    :position => says_fix(words, call.fix, now, max_age)
    :nature | :pan_pan_nature => says_text(words, call.nature)
    :help => says_text(words, call.help_wanted)
    :persons => says_persons(words, call.persons_aboard, usual_crew_in_distress(call))
    :other_information => says_text(words, call.other_information)
  }
}

// Whether the rescuers are told that nobody knows the age of a fix that's over a minute ahead. This
// isn't given the age limit, since no limit excuses it.
pub spec fn warns_of_wrong_clock(lines: [Line], call: Call, now: Moment) -> Bool {
  given = call.fix else return true
  given.taken_at.micros() <= now.micros() + 60_000_000 or any line in lines {
    line.part is :position
      and line.words.last() is some(:plain("warning, the age of this fix is unknown"))
  }
}

// Whether the rescuers are told the age of a fix that's 12 hours old or more, whose time alone
// could be taken for today's. No limit excuses this either.
pub spec fn warns_of_old_fix(lines: [Line], call: Call, now: Moment) -> Bool {
  given = call.fix else return true
  now.micros() < given.taken_at.micros() + 12h.micros() or any line in lines {
    line.part is :position and line.words.has(:plain("warning, this fix is"))
  }
}

// Whether a part only says "minus" if the true minus sign was typed in that part.
pub spec fn adds_no_minus(lines: [Line], call: Call) -> Bool {
  every line in lines {
    not says_minus(line.words) or match line.part {
      :station => chars_of(station_of(call)).has('−')
      :name => chars_of(call.name).has('−')
      :heading => chars_of(vessel_in_distress(call).name).has('−')
      :nature | :pan_pan_nature => chars_of(call.nature).has('−')
      :help => chars_of(call.help_wanted).has('−')
      :other_information => chars_of(call.other_information).has('−')
      else => false
    }
  }
}

// Whether a PAN-PAN is free of "MAYDAY" and "distress", apart from what was typed.
pub spec fn raises_no_false_alarm(lines: [Line], call: Call) -> Bool {
  call.kind is not :pan_pan(_) or every line in lines {
    not names_distress(line.part.lead) and not says_distress(line.words)
  }
}

// Whether rescuers hear just the count that was given, or else are first told that there's none. In
// a relay they then hear no number, since any would be taken for the other vessel's.
pub spec fn gives_no_false_count(lines: [Line], call: Call) -> Bool {
  every line in lines {
    line.part is not :persons
      or if call.persons_aboard is some(count) {
        last_number_heard(line.words) == count and every word in line.words { word is :digit(_) }
      } else {
        digits_spoken(line.words).is_empty()
          or (call.kind is not :relay(_, _)
            and line.words.first() is some(:plain("not given, usually")))
      }
  }
}

spec fn station_of(call: Call) -> Str {
  match call.kind {
    :mayday => ""
    :pan_pan(station) | :relay(station, _) => station
  }
}

spec fn vessel_in_distress(call: Call) -> Vessel {
  if call.kind is :relay(_, other) { return other }
  Vessel { name: call.name, call_sign: call.call_sign, mmsi: call.mmsi }
}

// Nobody gives the usual crew of the other vessel in a relay.
spec fn usual_crew_in_distress(call: Call) -> Size? {
  if call.kind is :relay(_, _) { none } else { call.usual_crew }
}

pub spec fn says_station(words: [Word], station: Str) -> Bool {
  if is_blank(station) {
    return words == [:plain("All stations, all stations, all stations")]
  }

  says_name(words, station, :thrice, spell: false)
}

pub spec fn says_name(words: [Word], name: Str, times: Times, spell: Bool) -> Bool {
  if is_blank(name) { return words == [:plain("a vessel, name not given")] }
  digits = digits_written(name)
  chars = tidied(chars_of(name))
  once = reading(chars)
  comma = [Word.attached(",")]
  said = if times is :thrice { once + comma + once + comma + once } else { once }
  digits_said = if times is :thrice { digits + digits + digits } else { digits }
  spells_if_asked(words, said, chars, spell)
    and digits_spoken(words) == digits_said + if spell { digits } else { [] }
}

// Whether the words are those in `said`, and then the spelling of `chars` if that was asked for.
spec fn spells_if_asked(words: [Word], said: [Word], chars: [Char], spell: Bool) -> Bool {
  if not spell { return words == said }
  before_spelling = said + [Word.attached(","), :plain("I spell:")]
  before_spelling.is_prefix_of(words) and is_spelling_of(words[before_spelling.size..], chars)
}

// Whether the words are the vessel's name, call sign and MMSI, and nothing else.
pub spec fn says_heading(words: [Word], vessel: Vessel) -> Bool {
  any name_end in 0..words.size {
    any sign_end in name_end + 2..words.size - 1 {
      is_heading_split(words, name_end, sign_end, vessel)
    }
  }
}

spec fn is_heading_split(words: [Word], name_end: Int, sign_end: Int, vessel: Vessel) -> Bool {
  0 <= name_end
    and name_end + 2 <= sign_end
    and sign_end + 2 <= words.size
    and says_name(words[..name_end], vessel.name, :once, vessel.spell_name)
    and words[name_end..name_end + 2] == [Word.attached(","), :plain("call sign")]
    and says_call_sign(words[name_end + 2..sign_end], vessel.call_sign)
    and words[sign_end..sign_end + 2] == [Word.attached(","), :plain("MMSI")]
    and says_mmsi(words[sign_end + 2..], vessel.mmsi)
}

pub spec fn says_text(words: [Word], text: Str) -> Bool {
  if is_blank(text) { return is_note(words) }
  words == reading(tidied(chars_of(text))) and digits_spoken(words) == digits_written(text)
}

pub spec fn says_call_sign(words: [Word], text: Str) -> Bool {
  if is_blank(text) { return is_note(words) }
  not words.is_empty()
    and is_spelling_of(words, tidied(chars_of(text)))
    and digits_spoken(words) == digits_written(text)
}

pub spec fn says_mmsi(words: [Word], text: Str) -> Bool {
  if is_blank(text) { return is_note(words) }
  is_mmsi_reading(words, tidied(chars_of(text))) and digits_spoken(words) == digits_written(text)
}

pub spec fn says_fix(words: [Word], given: Fix?, now: Moment, max_age: Duration) -> Bool {
  known = given else return is_note(words)
  is_reading_of(words, known, now, max_age)
}

pub spec fn says_persons(words: [Word], counted: Size?, usual_crew: Size?) -> Bool {
  if counted is some(count) {
    return words == digit_words(count, 1) and digits_spoken(words) == digits_of(count, 1)
  }

  usual = usual_crew else return is_note(words)
  words == [Word.plain("not given, usually")] + digit_words(usual, 1)
    and digits_spoken(words) == digits_of(usual, 1)
}

spec fn is_note(words: [Word]) -> Bool { words == [:plain("not given")] }
