# Notes

## Open questions about the spec
- Should spelling put a pause between two numbers too? The ticket says that two typed numbers never run together, and also that spelling doesn't change. I took the first to be about text that's read. So the call sign "2+3" is still "two + three", and a reader who passes over a mark with no name would say it as 23.

## Rules that must always hold
1. Every digit of every number is spoken, in order, as its own word. No number is read as a whole.
2. Each kind of call opens with its own signal three times, and has each of its parts once, in the ITU's order, each with its own words after its lead. That holds for the whole text, and for a part at a time.
   - MAYDAY: opening, name, call sign, MMSI, heading, position, nature of distress, help wanted, persons aboard, other information, OVER.
   - PAN-PAN: opening, station, name, call sign, MMSI, position, nature of urgency, help wanted, persons aboard, other information, OVER.
   - MAYDAY RELAY: opening, station, my name, my call sign, my MMSI, and then a MAYDAY's heading and all that follows it, about the other vessel.
3. A part that I left out gets a spoken note, or for the station, "All stations, all stations, all stations". It's never skipped in silence, and a part that I gave is never taken for a missing one.
4. A position, whether it's a fix or a typed coordinate that's read, is never spoken without its hemisphere words, or with the wrong ones.
5. A fix that's older than my limit is refused in every kind of call, unless I use the marked option, which I can ban.
6. A stale fix that's let through says its age, and never sounds fresher than it is.
7. Nothing but the time of its fix gets a call refused.
8. No word that I typed is lost or cut short. Saying a coordinate's N as "north" counts as keeping it, and so for S, E and W.
9. A position is always on the earth.
10. A fix that's dated more than a minute ahead is never spoken without "warning, the age of this fix is unknown", whatever my limit, with or without the option.
11. The script never adds a "minus" unless I typed the true minus sign, − (U+2212).
12. In a relay, the two vessels are never mixed up. Nothing of mine is spoken in the heading or fills a gap there, and nothing of theirs comes before it. All that follows the heading is theirs too, so my usual crew is never spoken in a relay.
13. The script never adds "MAYDAY" or "distress" to a PAN-PAN. A word that I typed myself is kept.
14. A plain MAYDAY can't be given a station, and only a relay can be given a second vessel.
15. The usual crew never sounds like a head count. It's only ever spoken after "not given, usually", digit by digit.
16. A count of the persons aboard that I gave, even 0, is never replaced or changed by the usual crew.
17. A fix that's 12 hours old or more is never spoken without its age, whatever my limit, with or without the option.
18. A typed coordinate that's read is never spoken without its own hemisphere word, and keeps every digit, in order.
19. Two typed numbers that are read never run together. There's always a word or a pause between them.

## Other rules that a user would notice
- Text with no letter or number in it, such as "?", an accent on its own or a symbol such as 🔥, counts as missing. A character that Unicode doesn't define counts as a letter.
- In typed text, line breaks and control characters become spaces, and invisible characters are dropped.
- The digits of every script are read in English, so ٣ is "three".
- A character that stands for digits is read as those digits, so ⑫ is "one two", ½ is "one slash two" and m² is "m two". It's a number of its own, so 1½ is "one, one slash two".
- A number that isn't written in digits stays as it was typed, such as "twelve", "XII", "十二" or the Ethiopic ፲፪.
- Five marks are named when they're between two digits: "decimal", "comma", "colon", "slash" and "dash". That includes their full-width forms, the Arabic point and thousands mark, the raised point (U+00B7) and the fraction slash (U+2044). Any other mark is kept as it was written.
- A number can start with "dash", "minus" or "decimal" at the start of the text, or after a space, a dash, an opening bracket or curly quote, a math symbol, or one of `, ; : /`. So it can after a straight quote that's at the start of the text or after a space. There the true minus sign is "minus", and any other dash is "dash". Elsewhere the mark is kept as it was written, as in F-16 and No.5. A raised point only starts a number in a coordinate.
- Two numbers with only spaces and marks between them get a pause straight after the first, so "2 15" is "two, one five" and "2 - 3" is "two, - three". There's none if one of those marks gets a word, or is one of `, . ; : ! ?` in its plain form. A leading "decimal", "dash" or "minus" belongs to the second number, so "2 .5" is "two, decimal five".
- A coordinate's numbers may have any mark that's named in a number, as in 50°12,5N or 50°12½'N. Any other mark before the letter means that it's no coordinate, as in 50°-12'N or "20°. N wind". So does an accent on the letter.
- In a coordinate, minute marks of any form are paired from the left, so three of them are "seconds minutes".
- In spelling, an accented or full-width letter is spelled as its plain letter, and one such as ﬁ, Ĳ or Ⅱ as each of its letters. Common marks are named, and a character with no code word, such as Æ, Ø, Ł, ß or ™, is kept as it was written.
- Latitude has two digits of degrees and longitude has three, and minutes always have two digits and three decimals. In decimal degrees, 0 is north or east.
- The name is said three times, and then spelled once if that's asked for. The call sign is always spelled. The call ends with OVER.
- The station is said three times, as a name is, with no lead. It's never spelled.
- The heading is "MAYDAY NAME, call sign SIGN, MMSI NUMBER", each with the same words as in its own line, including any note or warning. The name is said once. It's only spelled there in a relay, if that's asked for of the other vessel.
- An MMSI that's exactly nine digits, ignoring spaces and dashes, is read in three groups of three. Any dash is ignored, and so is the true minus sign. The digits may be of any script, and a character such as ⑫ counts as the digits that it stands for.
- Any other MMSI is spelled as a call sign is, and followed by "warning, this MMSI may be wrong".
- If a MAYDAY or a PAN-PAN has a usual crew, even 0, and no persons aboard, its line is "Persons aboard: not given, usually NUMBER".
- The other vessel in a relay has no usual crew of its own. With no count, the line is "Persons aboard: not given".
- Other information is read as the help wanted is.
- The time of the fix is spoken as its hour and minute in UTC, with the seconds dropped.
- A fix's age is spoken in hours and minutes, rounded up to the minute.
- A fix that's dated ahead is refused only if it's further ahead than the age limit. If the option lets it through, it has the warning that its age is unknown, even under a limit of less than a minute. Any other fix that's ahead by a minute or less has no warning.
