// Prints a call with a fresh fix, and then the same call after the fix has gone stale.
import distress_call { Call, Fix, Position }

const max_fix_age = 10m

// Rescuers can search from a last known position, so a fix that's refused is given with a warning.
fn print_call(call: Call, now: Moment) {
  script = distress_call.script(call, now, max_fix_age) catch refusal {
    Console.print("(Giving the position with a warning, because {refusal}.)")
    distress_call.script_allowing_stale_fix(call, now, max_fix_age)
  }

  Console.print(script.text())
}

// A bad position mustn't stop the call, so it's left out, and the script says that it's not given.
fn fix_at(latitude: F64, longitude: F64, taken_at: Moment) -> Fix? {
  position = Position.from_degrees(latitude, longitude) catch reason {
    Log.line("{reason}")
    return none
  }

  Fix { position, taken_at }
}

// With `fails nothing`, the compiler refuses any unhandled failure, which would stop the call.
fn main() fails nothing {
  now = Clock.now()
  call = Call {
    name: "Sea Fox 2",
    spell_name: true,
    call_sign: "MKLB7",
    mmsi: "235012345",
    fix: fix_at(50.20575, -1.5, taken_at: now - 2m),
    nature: "holed, 1.5 meters of water in the hull",
    persons_aboard: 12,
    help_wanted: "pumps and a tow",
  }

  print_call(call, now)
  Console.print("\nHalf an hour later, with no new fix:\n")
  print_call(call, now + 30m)
}
