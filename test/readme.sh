#!/bin/sh
# Runs README.md's examples and the demo in a new program, since callers will copy them.
set -e

package=$PWD
work=$(mktemp -d)
trap 'rm -rf "$work"' EXIT
cd "$work"

# Prints the README's code block that follows the line "<!-- example: $1 -->". If there's none, it
# fails and says so.
block() {
  sed -n "/^<!-- example: $1 -->\$/,/^\`\`\`\$/p" "$package/README.md" | sed '1,2d;$d' | grep '' ||
    { echo "README.md has no example named $1" >&2; exit 1; }
}

# Follow the first steps as they're shown. The time of the fix comes from the real clock.
setup=$(block setup | sed 's/PATH_TO_THIS_PACKAGE/"$package"/')
eval "$setup"
block mayday > src/main.stet
eval "$(block run)" > printed
without_time() { sed 's/, at [a-z ]* UTC$//'; }
block mayday_output | without_time > first.expected
without_time < printed | diff first.expected -

# Runs the program on standard input at $1 minutes before noon, with a fix that's $2 old.
run() {
  sed -e "s/Clock.now()/Moment.epoch() + 12h - $1m/" -e "s/now - 2m/now - $2/" > src/main.stet
  stet build src/main.stet --dev -o program
  ./program > printed
}

# Prints the MAYDAY's program, with the call in the example $1 in place of its own.
with_call() {
  block mayday | sed '/^  call = /,$d'
  block "$1" | sed 's/^/  /'
  block mayday | sed -n '/If the fix is refused/,$p'
}

block mayday > mayday.example
with_call pan_pan > pan_pan.example
with_call relay > relay.example

for kind in mayday pan_pan relay; do
  block ${kind}_output > $kind.expected
  run 3 2m < $kind.example
  diff $kind.expected printed

  run 0 25m < $kind.example
  grep "^Position five zero .* at one one three five UTC, warning, this fix is two five minutes old$" printed
done

# Checks that the program in $1 logs the reason $3 for the position $2, and still prints $1's call.
expect_call_without_position() {
  sed "s/50\.2[0-9]*, -1\.5/$2/" "$1.example" | run 3 2m 2> logged || { cat logged; exit 1; }
  grep "the $3 isn't a number from" logged
  sed -e 's/^Position .*/Position not given/' -e '/^(Giving the position/d' "$1.expected" |
    diff - printed
}

sed 's|^import distress_call|import marine/distress_call|' "$package/demo/main.stet" > demo.example
run 3 2m < demo.example
cp printed demo.expected

for program in mayday pan_pan relay demo; do
  expect_call_without_position $program "91.0, 181.0" latitude
done
expect_call_without_position mayday "50.0, 358.5" longitude
expect_call_without_position mayday "0.0 \\/ 0.0, -1.5" latitude

# The usual crew, with the line that it should give.
with_call usual_crew | run 3 2m
block usual_crew_output > usual_crew.expected
grep "^Persons aboard" printed | diff usual_crew.expected -

# The ban's block takes the place of the one that the program was made with.
{ sed '/^limits/,/^$/d' package.stet; echo; block ban; } > banned
mv banned package.stet
for kind in mayday pan_pan relay; do
  # With the ban, the example's own fallback can't be built.
  cp $kind.example src/main.stet
  if stet build src/main.stet --dev -o program > errors 2>&1; then exit 1; fi
  grep "script_allowing_stale_fix, which nobody may use" errors

  # The other fallback takes its place, and makes the same call without the stale fix.
  {
    sed '/^  script = /,$d' $kind.example
    block call_without_fix | sed 's/^/  /'
    sed -n '/Console.print/,$p' $kind.example
  } | run 0 25m
  sed 's/^Position .*/Position not given/' $kind.expected | diff - printed
done
