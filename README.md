# distress_call
This Stet package writes the script of a spoken MAYDAY, PAN-PAN or MAYDAY RELAY, so that a skipper or a radio trainee can read the call out the same way every time, even under stress. A chartplotter or a training app gives it what's known of the vessel and the emergency, and gets back the words to say. The parts come in the fixed order that the International Telecommunication Union (ITU) sets, every number is read digit by digit, and a position fix that's too old is refused.

The package only computes, so it needs no grants, and you pass it the time. Most of its rules are proved for every call, and the end of this page says [what's proved](#whats-proved) and [what's only tested](#whats-only-tested).

## Print your first MAYDAY
You need `stet` on your PATH, and a copy of this package's folder. In an empty folder somewhere outside it, make a program and add the package to it. Replace `PATH_TO_THIS_PACKAGE` with the path of the folder that holds this page.

<!-- example: setup -->
```sh
stet new . tool empty --name plotter
stet add PATH_TO_THIS_PACKAGE marine/distress_call
```

Save this program as src/main.stet, in place of the one that's there.

<!-- example: mayday -->
```stet
import marine/distress_call { Call, Fix, Position, Vessel }

// A bad position mustn't stop the call, so it's left out, and the script says that it's not given.
fn fix_at(latitude: F64, longitude: F64, taken_at: Moment) -> Fix? {
  position = Position.from_degrees(latitude, longitude) catch reason {
    Log.line("{reason}")
    return none
  }

  Fix { position, taken_at }
}

// With `fails nothing`, the compiler refuses any unhandled failure, which would stop the call.
fn main() fails nothing {
  now = Clock.now()
  call = Call {
    name: "Sea Fox 2",
    spell_name: true,
    call_sign: "MKLB7",
    mmsi: "235012345",
    fix: fix_at(50.20575, -1.5, taken_at: now - 2m),
    nature: "holed, 1.5 meters of water in the hull",
    persons_aboard: 12,
  }

  // If the fix is refused, give it with a warning. Rescuers can search from a last known position.
  script = distress_call.script(call, now, max_fix_age: 10m) catch refusal {
    Log.line("{refusal}")
    distress_call.script_allowing_stale_fix(call, now, max_fix_age: 10m)
  }

  Console.print(script.text())
}
```

Then run it from the same folder.

<!-- example: run -->
```sh
stet run
```

It prints the call below. The fix is two minutes old, so its time depends on your clock, and this run was at 11:57 UTC.

<!-- example: mayday_output -->
```text
MAYDAY, MAYDAY, MAYDAY
This is Sea Fox two, Sea Fox two, Sea Fox two, I spell: Sierra Echo Alfa, Foxtrot Oscar X-ray, two
Call sign Mike Kilo Lima Bravo seven
MMSI two three five, zero one two, three four five
MAYDAY Sea Fox two, call sign Mike Kilo Lima Bravo seven, MMSI two three five, zero one two, three four five
Position five zero degrees one two decimal three four five minutes north, zero zero one degrees three zero decimal zero zero zero minutes west, at one one five five UTC
Nature of distress: holed, one decimal five meters of water in the hull
Help wanted: not given
Persons aboard: one two
Other information: not given
OVER
```

demo/main.stet is a longer program, which also shows the call after its fix has gone stale.

## MAYDAY
Use a MAYDAY when your own vessel, or someone aboard, is in grave and imminent danger and needs help at once. A call is a MAYDAY unless you give it another `kind`. The program above makes one.

If the position isn't on the earth, such as the 91, 181 that AIS sends for "not available", the program logs why and makes the same call with "Position not given".

Two other ways of saying "I don't know" are yours to leave out:
- If your receiver gives 0, 0 for "no fix", leave out the `fix`. That's a real place at sea, so it would be read as your position.
- If your plotter gives -1 for an unknown count, leave out `persons_aboard` or `usual_crew`. A negative count panics, and there's then no script.

## PAN-PAN
Use a PAN-PAN when the matter is urgent but nobody is in grave and imminent danger, as when an engine fails in calm water. Put this call in the program above, and it prints the script that follows.

<!-- example: pan_pan -->
```stet
call = Call {
  kind: :pan_pan(station: "Solent Coastguard"),
  name: "Tern",
  call_sign: "MKL7",
  mmsi: "235012345",
  fix: fix_at(50.2, -1.5, taken_at: now - 2m),
  nature: "engine failure",
  help_wanted: "a tow",
  persons_aboard: 12,
}
```

<!-- example: pan_pan_output -->
```text
PAN-PAN, PAN-PAN, PAN-PAN
Solent Coastguard, Solent Coastguard, Solent Coastguard
This is Tern, Tern, Tern
Call sign Mike Kilo Lima seven
MMSI two three five, zero one two, three four five
Position five zero degrees one two decimal zero zero zero minutes north, zero zero one degrees three zero decimal zero zero zero minutes west, at one one five five UTC
Nature of urgency: engine failure
Help wanted: a tow
Persons aboard: one two
Other information: not given
OVER
```

## MAYDAY RELAY
Use a MAYDAY RELAY when another vessel is in grave and imminent danger, and can't call for itself or hasn't been answered. The call's name, call sign, MMSI and usual crew are still yours. Its fix, nature, help wanted, persons aboard and other information are the other vessel's.

<!-- example: relay -->
```stet
call = Call {
  kind: :relay(station: "", vessel: Vessel { name: "Ada 3", spell_name: true, mmsi: "227000111" }),
  name: "Tern",
  call_sign: "MKL7",
  mmsi: "235012345",
  fix: fix_at(50.2, -1.5, taken_at: now - 2m),
  nature: "sinking",
  persons_aboard: 2,
}
```

<!-- example: relay_output -->
```text
MAYDAY RELAY, MAYDAY RELAY, MAYDAY RELAY
All stations, all stations, all stations
This is Tern, Tern, Tern
Call sign Mike Kilo Lima seven
MMSI two three five, zero one two, three four five
MAYDAY Ada three, I spell: Alfa Delta Alfa, three, call sign not given, MMSI two two seven, zero zero zero, one one one
Position five zero degrees one two decimal zero zero zero minutes north, zero zero one degrees three zero decimal zero zero zero minutes west, at one one five five UTC
Nature of distress: sinking
Help wanted: not given
Persons aboard: two
Other information: not given
OVER
```

## The usual crew
There may be no time to count heads. So give the number that your boat usually carries as `usual_crew`, beside its name, call sign and MMSI, and keep `persons_aboard` for a real count.

<!-- example: usual_crew -->
```stet
call = Call { name: "Tern", call_sign: "MKL7", mmsi: "235012345", usual_crew: 4 }
```

If the persons aboard are left out, a MAYDAY or a PAN-PAN then has this line:

<!-- example: usual_crew_output -->
```text
Persons aboard: not given, usually four
```

A usual crew of 0 is spoken like any other. If the persons aboard are given, even as 0, the usual crew isn't spoken. Nor is it ever spoken in a relay, where the persons aboard are the other vessel's and your crew says nothing about them.

## Names, call signs and MMSIs
The name is said three times, and then spelled once if you set `spell_name`. The call sign is always spelled.

An MMSI is the nine-digit number that identifies a vessel's radio, and it's read in three groups of three. One that isn't nine digits, ignoring spaces and dashes, is spelled and followed by "warning, this MMSI may be wrong". It never gets a call refused.

## Stale fixes
`script_allowing_stale_fix` ends a stale position with its age, as in "warning, this fix is two five minutes old". It's an opt-out, so a program can ban it, for all three kinds of call. To do that, add the last line below to the `limits` block that's in your program's package.stet.

<!-- example: ban -->
```text
limits src/main.stet
  may run nothing
  nobody may use marine/distress_call.script_allowing_stale_fix
```

A program that bans it has to make a refused call without its fix, so the script says "Position not given":

<!-- example: call_without_fix -->
```stet
script = distress_call.script(call, now, max_fix_age: 10m) catch refusal {
  Log.line("{refusal}")
  distress_call.script(Call { ..call, fix: none }, now, max_fix_age: 10m) catch _ {
    panic("a call with no fix is never refused")
  }
}
```

The ban doesn't stop your code from passing a long limit or the wrong time.

With either function and under any limit, a fix that's 12 hours old or more says its age, since no date is spoken. One that's dated more than a minute ahead of `now` ends with "warning, the age of this fix is unknown".

## How typed text is read
The names, the station, the nature, the help wanted and the other information are all *read* in the same way, which is as they were typed, apart from their numbers and positions. NOTES.md has the finer rules.

### Numbers
A number is read digit by digit. One that isn't written in digits, such as "twelve", "XII", "十二" or the Ethiopic ፲፪, stays as it was typed.

Two numbers with only spaces and unspoken marks between them get a pause, so "2 - 3" is "two, - three" and can't sound like 23. Spelling adds no such pause, so the call sign "2+3" is "two + three".

A negative number that's typed with a hyphen is read with "dash", so "air -15" is "air dash one five". Only the true minus sign, − (U+2212), is read as "minus".

A point straight after a letter gets no word, since "depth.5m" can't be told from "No.5". It's read as "depth. five m", so type "depth .5m" or "depth 0.5m". A raised point is "decimal" between two digits, as in "1·5", but gets no word in "·5 aboard".

### Positions that are typed as text
In a relay, text may be all that you have. In any text that's read, rather than spelled, a degree sign after a digit is "degrees", with or without a space. It's a *coordinate* if it's followed by only numbers, spaces and the marks below, and then by a capital N, S, E or W with no letter after it.

| In a coordinate | Is read as |
|-|-|
| `'`, `’` or `′` | "minutes" |
| `"`, `”`, `″` or two minute marks together | "seconds" |
| A point before a digit, raised or not | "decimal" |
| `N`, `S`, `E` or `W` | "north", "south", "east" or "west" |

So `50°12.5'N` is "five zero degrees one two decimal five minutes north".

Nothing else is taken for a position, since that would be a guess. `50 12N` and `50.2, -1.5` get no hemisphere word, and nor does `50º12'N`, whose º isn't the degree sign, ° (U+00B0).

The rule has two limits that can mislead a listener:
- **A position with its letters first is misread.** The first angle takes the second angle's letter, and the second angle gets no hemisphere. So `N50°12.5' W001°30.0'` is read as `N five zero degrees one two decimal five minutes west zero zero one degrees three zero decimal zero '`. An angle on its own, such as `N 50°12'`, gets no hemisphere word either. Type each letter after its angle, as in `50°12.5'N 001°30.0'W`.
- **A capital N, S, E or W after a bearing is taken for a hemisphere,** unless another letter follows it straight away. So `course 090° E.T.A. 14:30` is read as `course zero nine zero degrees east.T.A. one four colon three zero`. Type `ETA`, or put a comma after the bearing.

## The package's types and functions
| Name | What it is |
|-|-|
| `Call` | It has the fields `kind`, `name`, `spell_name`, `call_sign`, `mmsi`, `usual_crew`, `fix`, `nature`, `persons_aboard`, `help_wanted` and `other_information`. Any of them can be left out. |
| `Kind` | It's `:mayday`, `:pan_pan(station)` or `:relay(station, vessel)`. To call all stations, give `""` as the station. |
| `Vessel` | It's the other vessel in a relay, and has the fields `name`, `spell_name`, `call_sign` and `mmsi`. Any of them can be left out. |
| `script(call, now, max_fix_age)` | It returns a `Script`. It fails with `:stale_fix(age)` if the fix is older than the limit, and `:future_fix(lead)` if it's dated further ahead than that. |
| `script_allowing_stale_fix(call, now, max_fix_age)` | It does the same, but lets those fixes through with a warning. |
| `Script.text()` | It returns the whole script. To show a part at a time, use `lines`, each of which has a `part` and a `text()`. |
| `Part` | It's `opening`, `station`, `name`, `call_sign`, `mmsi`, `heading`, `position`, `nature`, `help`, `persons`, `other_information` or `closing`. A PAN-PAN has `pan_pan_opening` and `pan_pan_nature` in place of `opening` and `nature`, and a relay opens with `relay_opening`. No kind has every part, so find a line by its `part`, and not by its index. |
| `Position.from_degrees(latitude, longitude)` | It takes decimal degrees, with south and west negative, and rounds to a thousandth of a minute. It fails with `:bad_latitude` or `:bad_longitude`. |
| `Position { latitude, longitude }` | It takes a `Latitude` and a `Longitude`, as in `Latitude { degrees: 50, minutes: 12.345, hemisphere: :north }`. |

## What's proved
These hold for every script that `script` or `script_allowing_stale_fix` returns. A line's *lead* is the fixed words that it starts with, such as "Persons aboard:".

**The parts**
- A script opens with its own kind's signal, exactly three times.
- It has each of that kind's parts once, in the order shown above, and no others. `Part.all` is in the same order.
- Each line is its lead, and then that part's own words.
- A part that's left out gets a note, and so does text with no letter or number in it. Any other part is read out.
- The station is said three times and never spelled. If it's missing, all stations are called.
- The heading has the name, call sign and MMSI of the vessel in distress, with any note or warning, and nothing else. It says the name once, and only spells it in a relay that asks for that.
- In a relay, the heading depends only on the other vessel. The lines before it depend only on the station and your own name, call sign and MMSI.
- The script never adds "MAYDAY" or "distress" to a PAN-PAN.

**Numbers**
- Each part speaks exactly its own digits, in order, each as its own word. None of the numerals 0 to 9 is left in the text, and no word is added that reads a number as a whole.
- If you give the persons aboard, their line has that count and nothing else. If you don't, it says "not given".
- In a MAYDAY or a PAN-PAN with a usual crew, that "not given" is followed by ", usually" and its digits. The usual crew is spoken nowhere else, and never in a relay.
- An MMSI of nine digits, ignoring spaces and dashes, is read in three groups of three. Any other is spelled, and has its warning.

**Typed text**
- The names, the station, the nature, the help wanted and the other information keep every letter that was typed, in order, at any length and in any alphabet. A hemisphere's word counts as its letter.
- A coordinate in them is read with every digit, in order, and then the word for the letter that ends it. That may not be the hemisphere that you meant, as the two limits above show.
- Two numbers in them always have a word or a pause between them, and a run of digits never has one inside it. That doesn't cover spelling, where a mark with no name gets no pause.
- Their spaces and marks are read as this page and NOTES.md say. A mark that neither names, such as the + in 2+3, is printed and gets no word.
- The script only adds "minus" to a part in which you typed the true minus sign.
- In spelling, each letter from A to Z gets a code word that starts with it, and the marks `- / . , & ' ’` are named. Accents and invisible characters may be dropped, and any other letter or mark is kept, in order.
- A call sign that was given never comes out silent.

**The fix**
- It's read as its latitude and then its longitude, each with its units and its own hemisphere, and then the hour and minute when it was taken.
- If it's older than the limit, or 12 hours old or more, a warning gives its age, rounded up to the minute. No other fix says its age.
- If it's dated more than a minute ahead, or further ahead than the limit, it ends with the warning that its age is unknown. No other fix has that warning.

These are proved of the functions themselves:
- `script` refuses a call if its fix is further from `now` than the limit, and at no other time. The refusal has the right reason, and the right length of time.
- `script`, `script_allowing_stale_fix` and `Script.text()` never panic or loop forever, unless memory runs out.
- `from_degrees` accepts just the positions that are on the earth, says which coordinate it refused, and never panics. It takes each hemisphere from its number's sign, and is off by at most half a thousandth of a minute, give or take the rounding of floats.

The proofs rely on the `unicode` package to say which characters are letters, digits, spaces, dashes and invisible. They can't tell whether the fix and the time that you pass are true, or whether the fix in a relay is the other vessel's.

## What's only tested
Tests check each of these, and no proof does.
- A character such as ½ or ⑫ is turned into the right digits, and a letter such as É or ﬁ is spelled as the right plain letters. The rules above are proved of the text that this gives. Tests try every such character, and check that none brings in a minus sign.
- The code words and the leads after the first line are written correctly, so none of them reads a number as a whole.
- A refusal's message says what's wrong.
- Typed text can't add a line to the script, or leave digits such as ٣ in it. A test tries every character that Unicode has assigned.
- The ban works, and the steps and programs on this page do what it says.

To check the proofs and run the tests yourself, run `stet prove --thorough` and then `stet test --thorough --scripts` in this package's folder.

## What's checked at run time
The ranges of a latitude, a longitude, a count, a usual crew and an age limit are checked as they're made. One that's out of range is the caller's bug, and panics, so give numbers from a receiver to `from_degrees`. It's proved that no latitude over 90 degrees, longitude over 180 or minutes of 60 or more can pass that check.
