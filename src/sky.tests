const step: Degrees = 0.0000001

fn at(ra: RightAscension, dec: Declination) -> Position { Position { ra, dec } }

fn is_within(center: Position, radius: Radius, position: Position) -> Bool {
  Circle(center, radius).contains(position.point())
}

// The textbook formula (Vincenty's), which shares nothing with the code.
fn angle_between(a: Position, b: Position) -> F64 {
  (dec_a, dec_b) = (F64(a.dec).to_radians(), F64(b.dec).to_radians())
  turn = (F64(b.ra) - F64(a.ra)).to_radians()
  east = dec_b.cos() * turn.sin()
  north = dec_a.cos() * dec_b.sin() - dec_a.sin() * dec_b.cos() * turn.cos()
  ahead = dec_a.sin() * dec_b.sin() + dec_a.cos() * dec_b.cos() * turn.cos()
  east.hypot(north).atan2(ahead).to_degrees()
}

test "a pole is one point, whatever its right ascension" (ra: RightAscension) {
  expect at(ra, 90).point() == Point { x: 0, y: 0, z: 1 << 40 }
  expect at(ra, -90).point() == Point { x: 0, y: 0, z: -(1 << 40) }
}

test "points are where saved catalogs expect them" {
  expect at(0, 0).point() == Point { x: 1 << 40, y: 0, z: 0 }
  expect at(270, 0).point() == Point { x: 0, y: -(1 << 40), z: 0 }
  expect at(135, 0).point() == Point { x: -777472127994, y: 777472127994, z: 0 }
  expect at(60, -30).point() == Point { x: 476102500705, y: 824633720832, z: -(1 << 39) }
}

test "separations and circles agree with spherical trigonometry" (a: Position, b: Position) {
  angle = angle_between(a, b)
  expect (a.separation(b) - angle).abs() < 1e-9

  if Degrees.from_float(angle + 1e-9, :up) is some(above) and above <= 180 {
    expect is_within(a, above, b)
  }

  if angle > 1e-9 and Degrees.from_float(angle - 1e-9, :down) is some(below) {
    expect not is_within(a, below, b)
  }
}

test "a star on the rim is inside, and one a step beyond it isn't" (
  ra: RightAscension,
  a: Declination,
  b: Declination,
) {
  radius = (a - b).abs()
  expect is_within(at(ra, a), radius, at(ra, b))
  if radius > 0 { expect not is_within(at(ra, a), radius - step, at(ra, b)) }
}

test "a circle reaches across a right ascension of 0, and over a pole" {
  expect is_within(at(359.5, 0), 1, at(0.5, 0))
  expect not is_within(at(359.5, 0), 1, at(0.5000001, 0))
  expect is_within(at(10, -89.5), 1, at(190, -89.5))
  expect not is_within(at(10, -89.5), 1, at(190, -89.4999999))
}

test "only the widest circle holds the opposite point" {
  expect is_within(at(20, 30), 180, at(200, -30))
  expect not is_within(at(20, 30), 180 - step, at(200, -30))
}

fn is_beyond(center: Position, radius: Radius, position: Position) -> Bool {
  Circle.beyond(center, radius).contains(position.point())
}

test "what's beyond a radius agrees with spherical trigonometry" (a: Position, b: Position) {
  angle = angle_between(a, b)
  expect is_beyond(a, 0, b)
  if Degrees.from_float(angle + 1e-9, :up) is some(above) and above <= 180 {
    expect not is_beyond(a, above, b)
  }

  if angle > 1e-9 and Degrees.from_float(angle - 1e-9, :down) is some(below) {
    expect is_beyond(a, below, b)
  }
}

test "a star on an inner rim counts, and one a step within it doesn't" (
  ra: RightAscension,
  a: Declination,
  b: Declination,
) {
  radius = (a - b).abs()
  expect is_beyond(at(ra, a), radius, at(ra, b))
  if radius < 180 { expect not is_beyond(at(ra, a), radius + step, at(ra, b)) }
}

test "a position angle runs from north through east, and 360 is 0" {
  angles = [
    at(0, 1),
    at(1, 0),
    at(0, -1),
    at(359, 0),
    at(359.9999, 1),
    at(359.999, 1),
    at(7, 90),
  ].map(star => "{at(0, 0).angle_to(star)}")
  expect angles == ["0.0", "90.0", "180.0", "270.0", "0.0", "359.9", "0.0"]
  expect at(10, 89).angle_to(at(190, 89)) == 0 and at(10, -89).angle_to(at(190, -89)) == 180
}

test "a position angle is right for a star that's a step away" (ra: RightAscension) {
  east = (ra + 2 * step) % 360
  expect at(ra, 60).angle_to(at(east, 60 + step)) == 45
  expect at(east, -60).angle_to(at(ra, -60 - step)) == 225
}

// The cosine and sine rules for the triangle of the two positions and the north pole.
test "a position angle agrees with spherical trigonometry" (a: Position, b: Position) {
  if a.is_pole() { return }
  (apart, dec) = (angle_between(a, b).to_radians(), F64(a.dec).to_radians())
  angle = F64(a.angle_to(b)).to_radians()
  (north, east) = (apart.sin() * angle.cos(), apart.sin() * angle.sin())
  slack = apart.sin() * 0.0501.to_radians() + 1e-12
  dec_b = F64(b.dec).to_radians()
  expect (dec.sin() * apart.cos() + dec.cos() * north - dec_b.sin()).abs() <= slack
  expect (east - dec_b.cos() * F64(b.ra - a.ra).to_radians().sin()).abs() <= slack
}
