// Places in Rajasthan. The limits are those of a box around the state.

pub type Latitude = F64 where 23.0 <= it <= 30.3, "Enter a latitude in Rajasthan, from 23 to 30.3."

pub type Longitude = F64
  where 69.4 <= it <= 78.3, "Enter a longitude in Rajasthan, from 69.4 to 78.3."

pub data Position { latitude: Latitude, longitude: Longitude }

pub fn Position.in_degrees(self) -> Text {
  "{@latitude.to_fixed(2)}° N, {@longitude.to_fixed(2)}° E"
}

pub type PlaceName = Text
  where not it.is_blank() and it.char_count() <= 60, "Enter a name of up to 60 characters."

pub data Place { name: PlaceName, district: PlaceName, position: Position }

pub data Village { key id: Int, place: Place }

const earth_radius_km = 6371.0

// The box is about 1,200 km from corner to corner.
pub type Km = Int where 0 <= it <= 1_250

// The distance as the crow flies, by the haversine formula.
pub fn km_between(a: Position, b: Position) -> Km {
  north = ((b.latitude - a.latitude).to_radians() / 2.0).sin()
  east = ((b.longitude - a.longitude).to_radians() / 2.0).sin()
  haversine =
    north * north + a.latitude.to_radians().cos() * b.latitude.to_radians().cos() * east * east
  km = (2.0 * earth_radius_km * haversine.sqrt().asin()).round().to_int()
  Km.of(km else panic("it's a number")) else panic("both are in Rajasthan")
}

test "distances match those worked out by the law of cosines" {
  khuri = Position { latitude: 26.61, longitude: 70.71 }
  expect km_between(khuri, khuri) == 0
  expect km_between(khuri, Position { latitude: 27.61, longitude: 70.71 }) == 111
  expect km_between(khuri, Position { latitude: 26.81, longitude: 75.55 }) == 481
  expect km_between(Position { latitude: 24.94, longitude: 73.72 }, khuri) == 354
}
