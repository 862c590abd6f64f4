// Positions on the sky, and circles around them.
//
// A position is turned into a point with integer coordinates. Everything after that is exact, so
// two parts of the program can never disagree about which side of a line a star is on.
import bytes { Bytes }

pub type Degrees = Decimal(7)
pub type RightAscension = Degrees where 0 <= it < 360, "has to be at least 0 and less than 360"
pub type Declination = Degrees where -90 <= it <= 90, "has to be from -90 to 90"
pub type Radius = Degrees where 0 <= it <= 180, "has to be from 0 to 180"

pub data Position { ra: RightAscension, dec: Declination }
pub Position is Bytes

// The radius of the sphere that points lie on. A step in the last place of a Degrees is about 1,900
// of these units.
const sphere_radius = 1 << 40

// Rounding moves the center, the star and the chord's length by about one unit each, at most. A
// circle is widened by this much, so that a star that's exactly on its rim is always inside.
const rim_allowance = 3

pub type Coordinate = Int where -sphere_radius <= it <= sphere_radius

// The x axis points to a right ascension of 0, the y axis to 90 degrees, and the z axis north.
pub data Point { x: Coordinate, y: Coordinate, z: Coordinate }

// Returns the sine of an angle that's within a turn and a half of 0. It's folded into the first
// quarter turn, so that the poles and the axes are exact, and mirror images are exactly alike.
fn sine(angle: Degrees) -> F64 {
  if angle < 0 { return -sine(-angle) }
  if angle > 180 { return -sine(angle - 180) }
  F64(min(angle, 180 - angle)).to_radians().sin()
}

fn cosine(angle: Degrees) -> F64 { sine(90 - angle) }

fn to_coordinate(fraction: F64) -> Coordinate {
  (fraction * F64(sphere_radius)).round().to_int(-sphere_radius, sphere_radius)
    else panic("a sine is from -1 to 1")
}

// Saved stars are filed by this point, so a change to it is a change to the file format.
pub fn Position.point(self) -> Point {
  from_axis = cosine(@dec)
  Point {
    x: to_coordinate(from_axis * cosine(@ra)),
    y: to_coordinate(from_axis * sine(@ra)),
    z: to_coordinate(sine(@dec)),
  }
}

fn Point.opposite(self) -> Point { Point { x: -@x, y: -@y, z: -@z } }

fn square(n: Int) -> i128 { i128(n) * n }

pub fn Point.squared_distance(self, other: Point) -> i128 {
  square(@x - other.x) + square(@y - other.y) + square(@z - other.z)
}

// Returns the angle between two positions, in degrees.
pub fn Position.separation(self, other: Position) -> F64 {
  (here, there) = (@point(), other.point())
  near = F64(here.squared_distance(there)).sqrt()
  far = F64(here.squared_distance(there.opposite())).sqrt()
  (2.0 * near.atan2(far)).to_degrees()
}

pub type PositionAngle = Decimal(1)

// Returns the direction of `other` from here, from north through east, at least 0 and less
// than 360. It means nothing at a pole, or if `other` is at this point or the opposite one. It's
// worked out from the degrees, since points are too coarse to give the direction of a very close
// star.
pub fn Position.angle_to(self, other: Position) -> PositionAngle {
  turn = other.ra - @ra
  east = cosine(other.dec) * sine(turn)
  north = cosine(@dec) * sine(other.dec) - sine(@dec) * cosine(other.dec) * cosine(turn)
  tenths = (10.0 * east.atan2(north).to_degrees()).round().to_int() else panic("it's an angle")
  PositionAngle.units(tenths.floor_mod(3600))
}

pub fn Position.is_pole(self) -> Bool { @dec.abs() == 90 }

// Returns the straight distance between two points that are this angle apart.
fn chord(angle: Degrees) -> Int { 2 * to_coordinate((F64(angle) / 2.0).to_radians().sin()) }

pub type Chord = Int where 0 <= it <= 2 * sphere_radius

// A chord's length hardly changes as it nears the far side of the sphere. So a circle that covers
// more than half of the sky is described by the hole that it leaves.
pub type Circle =
  | around(center: Point, reach: Chord)  // the points that are at most `reach` from the center
  | outside(hole: Point, gap: Int)       // the points that are at least `gap` from the hole

pub fn Circle.new(center: Position, radius: Radius) -> Circle {
  if radius <= 90 {
    return :around(center.point(), chord(radius) + rim_allowance)
  }

  :outside(center.point().opposite(), chord(180 - radius) - rim_allowance)
}

// The sky that's at least this far from the center. Its rim has the same allowance, but inward.
pub fn Circle.beyond(center: Position, radius: Radius) -> Circle {
  if radius <= 90 {
    return :outside(center.point(), chord(radius) - rim_allowance)
  }

  :around(center.point().opposite(), chord(180 - radius) + rim_allowance)
}

// Proofs can't follow the trigonometry, so to them these are none if it panics.
pub fn known_circle(center: Position, radius: Radius) -> Circle? { Circle(center, radius) }
pub fn known_beyond(center: Position, radius: Radius) -> Circle? { Circle.beyond(center, radius) }

pub fn Circle.contains(self, point: Point) -> Bool {
  match self {
    :around(center, reach) => center.squared_distance(point) <= square(reach)
    :outside(hole, gap) => gap <= 0 or hole.squared_distance(point) >= square(gap)
  }
}
