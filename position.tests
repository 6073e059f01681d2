import sim
import tasks

fn aloud(latitude: F64, longitude: F64) -> Text {
  speech.print(spoken(Position.from_degrees(latitude, longitude))).trim()
}

test "a position is read in degrees and minutes, with its hemispheres" {
  expect aloud(50.20575, -1.5)
    == "five zero degrees one two decimal three four five minutes north, "
      + "zero zero one degrees three zero decimal zero zero zero minutes west"
  expect aloud(-3.0001, 151.25)
    == "zero three degrees zero zero decimal zero zero six minutes south, "
      + "one five one degrees one five decimal zero zero zero minutes east"
}

test "less than a degree south or west keeps its hemisphere" {
  Position { latitude, longitude } = Position.from_degrees(-0.5, -0.25)
  expect latitude == Latitude { degrees: 0, minutes: 30, hemisphere: :south }
  expect longitude == Longitude { degrees: 0, minutes: 15, hemisphere: :west }
}

test "the equator is north, and the prime meridian is east" {
  zero = each(0.0, -0.0)
  Position { latitude, longitude } = Position.from_degrees(zero, zero)
  expect latitude.hemisphere == :north and longitude.hemisphere == :east
}

test "minutes that round up to 60 carry into the degrees" {
  Position { latitude, longitude } = Position.from_degrees(49.9999999, each(-179.9999999, -180.0))
  expect latitude == Latitude { degrees: 50, minutes: 0, hemisphere: :north }
  expect longitude == Longitude { degrees: 180, minutes: 0, hemisphere: :west }
}

test "a position that isn't on the earth is refused" {
  bad = each(180.0000001, -181.0, F64.infinity(), 0.0 / 0.0)
  expect Position.from_degrees(bad, 0.0) fails :bad_latitude
  expect Position.from_degrees(0.0, bad) fails :bad_longitude
  expect Position.from_degrees(each(90.0000001, -90.0000001), 0.0) fails :bad_latitude
}

test "a latitude goes as far as the pole, and no further" {
  expect Latitude { degrees: 89, minutes: 59.999, hemisphere: :south }.degrees == 89
  expect Latitude { degrees: 90, minutes: 0, hemisphere: :south }.degrees == 90

  sim.allow_panics(1)
  (degrees, minutes) = each((90, Minutes(0.001)), (90, Minutes(30)), (91, Minutes(0)))
  expect tasks.isolated(() => Latitude { degrees, minutes, hemisphere: :south }) fails
}

test "a longitude goes halfway around the earth, and no further" {
  expect Longitude { degrees: 179, minutes: 59.999, hemisphere: :west }.degrees == 179
  expect Longitude { degrees: 180, minutes: 0, hemisphere: :west }.degrees == 180

  sim.allow_panics(1)
  (degrees, minutes) = each((180, Minutes(0.001)), (181, Minutes(0)))
  expect tasks.isolated(() => Longitude { degrees, minutes, hemisphere: :west }) fails
}

fn is_nearest(angle: F64, degrees: Int, minutes: Minutes) -> Bool {
  ((angle.abs() - F64(degrees)) * 60.0 - F64(minutes)).abs() <= 0.000_500_001
}

// The two numbers are spread evenly over the earth.
test "a conversion is off by at most half a thousandth of a minute" (y: i32, x: i32) {
  north = F64(y) / 2_147_483_648.0 * 90.0
  east = F64(x) / 2_147_483_648.0 * 180.0
  Position { latitude, longitude } = Position.from_degrees(north, east)
  expect is_nearest(north, latitude.degrees, latitude.minutes)
  expect is_nearest(east, longitude.degrees, longitude.minutes)
}
