# Reviews

## 2027-01-07, at 23b9a33
**No bug was found.**

### What was tried
All of it went through a separate program that imports the package.
- 60,000 calls of the three kinds, each compared with a model written for this review, on its position line, its persons line and whether it's refused. They included the poles, 180 degrees, minutes that carry, midnight, dates before 1970, a microsecond either side of each time limit, and counts and usual crews up to 2^56. All agreed.
- About 190 odd texts as a nature, a call sign, a spelled name or an MMSI: marks beside digits, fractions, other scripts, accents, emoji, invisible characters, line breaks, and text that looks like a line of the call.
- Long text in every field at once. The time grows in step with the length: under 0.1 s for 10,000 characters in each, and at worst 8 s for a million.
- The earliest and latest times, a script shown a part at a time, and a release of README.md's first example.

### For the owner to decide
Each of these follows README.md or NOTES.md, but could hurt a user. The worst is first.
1. **Should a fix that's nearly a day old say its age?** At 12:00:00, under a limit of 24 hours, a fix from 12:00:30 yesterday ends "at one two zero zero UTC". The whole script is the same as for a fix taken this second. One from 12:01 yesterday sounds like a clock that's a minute fast. The warning only starts at a full 24 hours. This takes a limit of about a day or more, which the ban doesn't stop.
2. **Should more decimal points be spoken?** "1·5 m of water", with a raised point, is "one · five m of water", which a reader may say as they would 15. "depth.5m" is "depth. five m", and `".5 m"` in straight quotes is `". five m"`, so half a meter sounds like five.
3. **Should a position that's typed as text get hemisphere words?** A skipper may have only text for the other vessel in a relay. As other information, "50°12.5'N 001°30'W" is "five zero ° one two decimal five 'N zero zero one ° three zero 'W", and "50.2, -1.5" is "five zero decimal two, dash one decimal five". Only a `Fix` gets "north" and "west".
4. **Should a relay speak a usual crew?** With a usual crew of 4 and no count, it says "Persons aboard: not given", though the ticket says "whenever". That looks right, since the line is about the other vessel. It's the open question in NOTES.md.
5. **Should a number that's out of range stop the call?** A count or usual crew of -1, which a plotter may use for "unknown", panics in the caller as it's made. So does a latitude that's edited past the pole. There's then no script.

These were settled in an earlier ticket, and still behave as it says: text that's only 🔥 is "not given", "twelve" stays a whole number, "air -15" is "air dash one five", and the call sign "MØAB" is "Mike Ø Alfa Bravo".
