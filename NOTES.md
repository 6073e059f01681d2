# Notes

## Rules that must always hold
1. Every digit of every number is spoken, in order, as its own word. No number is read as a whole.
2. Two typed numbers that are read never run together. There's always a word or a pause between them.
3. The script never adds a "minus" unless I typed the true minus sign, − (U+2212).
4. No word that I typed is lost or cut short. Saying a coordinate's N as "north" counts as keeping it, and so for S, E and W.
5. Each kind of call opens with its own signal three times, and has each of its parts once, in the ITU's order, each with its own words after its lead. That holds for the whole text, and for a part at a time.
   - MAYDAY: opening, name, call sign, MMSI, heading, position, nature of distress, help wanted, persons aboard, other information, OVER.
   - PAN-PAN: opening, station, name, call sign, MMSI, position, nature of urgency, help wanted, persons aboard, other information, OVER.
   - MAYDAY RELAY: opening, station, my name, my call sign, my MMSI, and then a MAYDAY's heading and all that follows it, about the other vessel.
6. A part that I left out gets a spoken note, or for the station, "All stations, all stations, all stations". It's never skipped in silence, and a part that I gave is never taken for a missing one.
7. A plain MAYDAY can't be given a station, and only a relay can be given a second vessel.
8. The script never adds "MAYDAY" or "distress" to a PAN-PAN. A word that I typed myself is kept.
9. In a relay, the two vessels are never mixed up. Nothing of mine is spoken in the heading or fills a gap there, and nothing of theirs comes before it. All that follows the heading is theirs too, so my usual crew is never spoken in a relay.
10. The usual crew never passes for a head count. It's only ever spoken after "not given, usually", digit by digit, and it never replaces or changes a count that I gave, even 0.
11. A position, whether it's a fix or a typed coordinate that's read, keeps every digit, in order. It's never spoken without its own hemisphere words, or with the wrong ones.
12. A fix's position is always on the earth.
13. A fix that's older than my limit is refused in every kind of call, unless I use the marked option, which I can ban. Nothing but the time of its fix gets a call refused.
14. An old fix is never spoken without its age, and never sounds fresher than it is. That covers a stale fix that's let through, and any fix that's 12 hours old or more, whatever my limit, with or without the option.
15. A fix that's dated more than a minute ahead is never spoken without "warning, the age of this fix is unknown", whatever my limit, with or without the option.

## Other rules that a user would notice
- An accent on its own, or a symbol such as 🔥, is no letter or number, so text that has nothing else counts as missing. A character that Unicode doesn't define counts as a letter.
- In typed text, line breaks and control characters become spaces, and invisible characters are dropped.
- The digits of every script are read in English, so ٣ is "three".
- A character that stands for digits is read as those digits, so ⑫ is "one two", ½ is "one slash two" and m² is "m two". It's a number of its own, so 1½ is "one, one slash two".
- Five marks are named when they're between two digits: "decimal", "comma", "colon", "slash" and "dash". That includes their full-width forms, the Arabic point and thousands mark, the raised point (U+00B7) and the fraction slash (U+2044).
- A number can start with "dash", "minus" or "decimal" at the start of the text, or after a space, a dash, an opening bracket or curly quote, a math symbol, or one of `, ; : /`. So it can after a straight quote that's at the start of the text or after a space. Elsewhere the mark is kept as it was written, as in F-16 and No.5. A raised point only starts a number in a coordinate.
- The pause between two numbers comes straight after the first. There's none if a mark between them gets a word, or is one of `, . ; : ! ?` in its plain form. A leading "decimal", "dash" or "minus" belongs to the second number, so "2 .5" is "two, decimal five".
- A coordinate's numbers may have any mark that's named in a number, as in 50°12,5N or 50°12½'N. Any other mark before the letter means that it's no coordinate, as in 50°-12'N or "20°. N wind". So does an accent on the letter.
- In a coordinate, minute marks of any form are paired from the left, so three of them are "seconds minutes".
- In spelling, an accented or full-width letter is spelled as its plain letter, and one such as ﬁ, Ĳ or Ⅱ as each of its letters. A character with no code word, such as Æ, Ø, Ł, ß or ™, is kept as it was written.
- The dashes that an MMSI ignores include the true minus sign. Its digits may be of any script, and a character such as ⑫ counts as the digits that it stands for.
- A fix's latitude has two digits of degrees and its longitude has three, and minutes always have two digits and three decimals. In decimal degrees, 0 is north or east.
- The seconds of a fix's time are dropped, and never round its minute up.
- A fix's age is spoken in hours and minutes, and never in days.
