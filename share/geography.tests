// `km_between` uses trigonometry, which the prover can't follow, so it's only tested.

// This measures the chord through the earth, and then the arc over it.
fn km_by_chord(a: Position, b: Position) -> F64 {
  (from, to) = (unit_vector(a), unit_vector(b))
  (x, y, z) = (from.0 - to.0, from.1 - to.1, from.2 - to.2)
  12_742.0 * ((x * x + y * y + z * z).sqrt() / 2.0).asin()
}

fn unit_vector(at: Position) -> (F64, F64, F64) {
  (north, east) = (at.latitude.to_radians(), at.longitude.to_radians())
  (north.cos() * east.cos(), north.cos() * east.sin(), north.sin())
}

fn expect_right_km(a: Position, b: Position) {
  expect F64(km_between(a, b)).is_near(km_by_chord(a, b), 0.500_001)
  expect km_between(b, a) == km_between(a, b)
}

test "any distance is the nearest whole kilometer, whichever way it's measured" (
  a: Position,
  b: Position,
) {
  expect_right_km(a, b)
}

test "so are those between the box's corners, its edges, and places that all but touch" {
  latitudes: [Latitude] = [23.0, 23.000_000_001, 24.94, 26.72, 26.725, 30.3]
  longitudes: [Longitude] = [69.4, 69.400_000_001, 72.91, 75.55, 78.3]
  places =
    latitudes.flat_map(latitude => longitudes.map(longitude => Position { latitude, longitude }))
  for a in places {
    for b in places { expect_right_km(a, b) }
  }
}
