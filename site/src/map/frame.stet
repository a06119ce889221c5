// Turns positions into points of a drawing, and back.
import /share/geography { Latitude, Longitude, Position }

pub const width = 560.0
pub const height = 510.0

// At Rajasthan's latitude, a degree eastward is this much of a degree northward.
const east_to_north = 0.894

pub data Point { x: F64, y: F64 }

// The part of the state that a map shows. `scale` is the drawing's units for a degree of latitude.
pub data Frame { latitude: F64, longitude: F64, scale: F64 }

pub const whole_state = Frame { latitude: 26.65, longitude: 73.85, scale: 67.0 }

// Shows all of these positions, with room for their labels and some of the country around them.
pub fn Frame.around(positions: [Position]) -> Frame {
  (south, north) = extent(positions.map(it => F64(it.latitude))) else return whole_state
  (west, east) = extent(positions.map(it => F64(it.longitude))) else return whole_state
  scale =
    0.7 * min(height / max(north - south, 1.5), width / max((east - west) * east_to_north, 1.5))
  if scale <= whole_state.scale { return whole_state }
  Frame { latitude: (south + north) / 2.0, longitude: (west + east) / 2.0, scale }
}

fn extent(degrees: [F64]) -> (F64, F64)? { (try degrees.min(), try degrees.max()) }

pub fn Frame.point(self, position: Position) -> Point {
  Point {
    x: (width / 2.0 + (position.longitude - @longitude) * east_to_north * @scale).round(),
    y: (height / 2.0 - (position.latitude - @latitude) * @scale).round(),
  }
}

// Returns none for a point that's far outside Rajasthan.
pub fn Frame.position(self, point: Point) -> Position? {
  latitude = @latitude - (point.y - height / 2.0) / @scale
  longitude = @longitude + (point.x - width / 2.0) / (east_to_north * @scale)
  Position {
    latitude: try Latitude.of(latitude.round_to(2)),
    longitude: try Longitude.of(longitude.round_to(2)),
  }
}

// This is how SVG lists the corners of a line or a shape.
pub fn Frame.points(self, positions: [Position]) -> Text {
  positions.map(it => "{@point(it).x},{@point(it).y}").join(" ")
}

expect whole_state.point(Position { latitude: 27.65, longitude: 74.85 })
  == Point { x: 340.0, y: 188.0 }

expect whole_state.position(Point { x: 340.0, y: 188.0 })
  == Position { latitude: 27.65, longitude: 74.85 }

expect whole_state.position(Point { x: 0.0, y: 0.0 }) is none

test "a frame shows every position that it's around" (steps: List<(u8, u8)>) {
  positions =
    steps.filter_map(((x, y)) => whole_state.position(Point { x: F64(x) * 2.2, y: F64(y) * 2.0 }))
  for point in positions.map(it => Frame.around(positions).point(it)) {
    expect 0.0 < point.x < width and 0.0 < point.y < height
  }
}
