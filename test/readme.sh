#!/bin/sh
# Runs README.md's examples in a new program, since callers will copy them.
set -e

package=$PWD
work=$(mktemp -d)
trap 'rm -rf "$work"' EXIT
cd "$work"
mkdir src
head -n 1 "$package/package.stet" > package.stet
stet add "$package" marine/distress_call

# Prints the README's code block number $1.
block() {
  awk -v wanted="$1" '/^```/ { fences++; next } fences == 2 * wanted - 1' "$package/README.md"
}

# Runs the program on standard input at $1 minutes before noon, with a fix that's $2 old.
run() {
  sed -e "s/Clock.now()/Moment.epoch() + 12h - $1m/" -e "s/now - 2m/now - $2/" > src/main.stet
  stet build src/main.stet --dev -o program
  ./program > printed
}

block 1 | run 3 2m
block 2 | diff - printed

block 1 | run 0 25m
grep "^Position five zero .* at one one three five UTC, warning, this fix is two five minutes old$" printed

# With the ban, the other fallback takes the place of the example's own.
{ echo; block 3; } >> package.stet
{
  block 1 | sed '/^  script = /,$d'
  block 4 | sed 's/^/  /'
  block 1 | sed -n '/Console.print/,$p'
} | run 0 25m
grep -x "Position not given" printed
