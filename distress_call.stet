// Writes the script of a spoken distress call, in a fixed order and with every number read digit by
// digit.

pub module

must be proved

import ./call as calls
import ./fix as fixes
import ./position as positions
import ./script as scripts

pub type Call = calls.Call
pub type Fix = fixes.Fix

pub type Position = positions.Position
pub type Latitude = positions.Latitude
pub type Longitude = positions.Longitude
pub type Minutes = positions.Minutes
pub type NorthOrSouth = positions.NorthOrSouth
pub type EastOrWest = positions.EastOrWest
pub type InvalidPosition = positions.InvalidPosition

pub type Script = scripts.Script
pub type Line = scripts.Line
pub type Part = scripts.Part

// Returns the script for a call.
pub fn script(call: Call) -> Script uses nothing {
  claim calls.says_every_part(result.lines, call)

  calls.compose(call)
}
