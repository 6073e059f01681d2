#!/bin/sh
# Adds the package to a new program, and checks that its ban on stale fixes can't be got around.
set -e

package=$PWD
work=$(mktemp -d)
trap 'rm -rf "$work"' EXIT
cd "$work"
mkdir src
head -n 1 "$package/package.stet" > package.stet
stet add "$package" marine/distress_call

# Writes a program that prints the script that $1 gives. $2 is any other import that it needs.
write_main() {
  cat > src/main.stet <<END
import marine/distress_call
$2

fn main() {
  call = distress_call.Call { persons_aboard: 12 }
  Console.print($1.text())
}
END
}

expect_runs() {
  stet build src/main.stet --dev -o program
  ./program | grep -x "Persons aboard: one two"
}

expect_refused() {
  if stet build src/main.stet --dev -o program > errors 2>&1; then
    echo "this was built, but should have been refused:"
    cat src/main.stet
    exit 1
  fi
  grep "$1" errors || { cat errors; exit 1; }
}

write_main "distress_call.script_allowing_stale_fix(call, Clock.now(), 10m)"
expect_runs

printf '\nlimits\n  nobody may use marine/distress_call.script_allowing_stale_fix\n' >> package.stet
expect_refused "script_allowing_stale_fix, which nobody may use"

write_main "distress_call.script(call, Clock.now(), 10m)"
expect_runs

# A plain MAYDAY has no station, and only a relay has a second vessel.
write_kind() {
  write_main "distress_call.script(distress_call.Call { ..call, kind: $1 }, Clock.now(), 10m)"
}

write_kind ':relay("Solent", distress_call.Vessel {})'
expect_runs

write_kind ':mayday("Solent")'
expect_refused "arg-count"

write_kind ':pan_pan("Solent", distress_call.Vessel {})'
expect_refused "arg-count"

write_main "layout.compose(call, Clock.now(), 10m)" "import marine/distress_call/layout"
expect_refused "private to its package"

write_main "distress_call.Script { lines: [] }"
expect_refused "private-field"
