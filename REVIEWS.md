# Reviews

## 2027-01-07, at 23b9a33
**No bug was found.**

### What was tried
All of it went through a separate program that imports the package.
- 60,000 calls of the three kinds, each compared with a model written for this review, on its position line, its persons line and whether it's refused. They included the poles, 180 degrees, minutes that carry, midnight, dates before 1970, a microsecond either side of each time limit, and counts and usual crews up to 2^56. All agreed.
- About 190 odd texts as a nature, a call sign, a spelled name or an MMSI: marks beside digits, fractions, other scripts, accents, emoji, invisible characters, line breaks, and text that looks like a line of the call.
- Long text in every field at once. The time grows in step with the length: under 0.1 s for 10,000 characters in each, and at worst 8 s for a million.
- The earliest and latest times, a script shown a part at a time, and a release of README.md's first example.

### For the owner to decide
Each of these follows README.md or NOTES.md, but could hurt a user. The worst is first.
1. **Should a fix that's nearly a day old say its age?** At 12:00:00, under a limit of 24 hours, a fix from 12:00:30 yesterday ends "at one two zero zero UTC". The whole script is the same as for a fix taken this second. One from 12:01 yesterday sounds like a clock that's a minute fast. The warning only starts at a full 24 hours. This takes a limit of about a day or more, which the ban doesn't stop.
2. **Should more decimal points be spoken?** "1·5 m of water", with a raised point, is "one · five m of water", which a reader may say as they would 15. "depth.5m" is "depth. five m", and `".5 m"` in straight quotes is `". five m"`, so half a meter sounds like five.
3. **Should a position that's typed as text get hemisphere words?** A skipper may have only text for the other vessel in a relay. As other information, "50°12.5'N 001°30'W" is "five zero ° one two decimal five 'N zero zero one ° three zero 'W", and "50.2, -1.5" is "five zero decimal two, dash one decimal five". Only a `Fix` gets "north" and "west".
4. **Should a relay speak a usual crew?** With a usual crew of 4 and no count, it says "Persons aboard: not given", though the ticket says "whenever". That looks right, since the line is about the other vessel. It's the open question in NOTES.md.
5. **Should a number that's out of range stop the call?** A count or usual crew of -1, which a plotter may use for "unknown", panics in the caller as it's made. So does a latitude that's edited past the pole. There's then no script.

These were settled in an earlier ticket, and still behave as it says: text that's only 🔥 is "not given", "twelve" stays a whole number, "air -15" is "air dash one five", and the call sign "MØAB" is "Mike Ø Alfa Bravo".

## 2027-01-07, at 82ad8d5
**No bug was found.** The code is the same as in the review above, so this one looked elsewhere.

### What was tried
All of it went through separate programs that import the package.
- 170,000 generated texts of digits, marks, fractions and invisible characters, each put in every text field of a relay. All twelve lines agreed with a model written for this review. About 170 more were read by hand.
- Every thousandth of a minute of latitude and longitude, in each hemisphere, turned into decimal degrees and given to `from_degrees`. Each came back the same.
- A fix dated at every second from two hours ahead to three days old, at positions built from degrees and minutes. Each position line and warning was right.
- Ways around the ban: importing the option by name, passing it, storing it, calling it from a closure, a constant or a default, reaching into private modules, and calling it through another package that's been granted it. Also reordering, editing or forging a script or a line. The compiler refused them all.
- A release of an importer that says `must not panic` and `must terminate`, `stet prove deps` in an importer, and a web page that imports the package. All worked. The page ran in the simulated browser only.
- The wording of each refusal, and runs of 200,000 accents, spaces, invisible characters or fractions. The time grows in step with the length.

### For the owner to decide
These are in addition to the five above. Each follows README.md or NOTES.md, but could hurt a user. The worst is first.
1. **Should README.md's example still make the call when the position is bad?** Callers will copy it, and put their receiver's numbers in `from_degrees`. With NaN, with 91 and 181 (AIS's "not available"), or with a longitude of 358.5, it logs an error, exits with 1 and prints no MAYDAY. It handles a stale fix, but doesn't show how to carry on with "Position not given".
2. **Should 0, 0 get a warning?** Some receivers give that before they have a fix. It's read out as a true position, "zero zero degrees … north, zero zero zero degrees … east". It is a place at sea, so it may be enough for README.md to tell callers to leave such a fix out.
3. **Should a range that's typed with spaces say "dash"?** "2-3" is "two dash three", but "2 - 3" and "2- 3" are "two - three". A reader who passes over the mark says "two three", which is how 23 is read, so "2 - 3 in the water" can sound like twenty-three. "1⁄2", with the fraction slash U+2044, likewise gets no "slash", though ½ does.
4. **Should a true minus sign before a number always be "minus"?** `"−15"` in straight quotes and "air−15" keep the bare sign, as in "air− one five", where it looks like a hyphen.
5. **Should spelling keep the marks on letters outside A to Z?** "Чайка" is spelled "Ч а й к а". If its й arrives as и and U+0306, which looks the same, it's "Ч а и к а", with another letter. Ё becomes Е in the same way.
6. **Should letters in circles or squares count as letters?** The name "ⓉⒺⓇⓃ" or "🅃🄴🅁🄽" gives "a vessel, name not given", since Unicode calls them symbols. "𝐓𝐞𝐫𝐧" is kept and spelled, and ⑫ is read as digits.
