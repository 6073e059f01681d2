// What's known of an emergency.

import ./fix { Fix }

// Any part may be left out, since a call with a gap in it is better than no call. The name, the
// call sign, the MMSI and the usual crew are always the caller's own. In a relay, the fix and the
// fields after it are about the other vessel.
pub data Call {
  kind: Kind = :mayday,
  name: Text = "",
  spell_name: Bool = false,
  call_sign: Text = "",
  mmsi: Text = "",
  usual_crew: Size? = none,
  fix: Fix? = none,
  nature: Text = "",
  persons_aboard: Size? = none,
  help_wanted: Text = "",
  other_information: Text = "",
}

// A plain MAYDAY is for everyone, so it has no station. An empty station calls all stations.
pub type Kind = mayday | pan_pan(station: Text) | relay(station: Text, vessel: Vessel)

// The vessel in distress, as the heading identifies it.
pub data Vessel { name: Text = "", spell_name: Bool = false, call_sign: Text = "", mmsi: Text = "" }
