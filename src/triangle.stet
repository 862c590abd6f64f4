// The nested triangles that cover the sky.
//
// The sky starts as the eight faces of an octahedron. Joining the midpoints of a flat face's sides
// cuts it into four quarters, and so on down. Seen from the center, each is a spherical triangle
// whose sides are great circles, and the planes of those have small integer coefficients.
import ./sky { Chord, Circle, Point }

pub type Face = Int where 0 <= it < 8

// Quarters 0 to 2 each keep one of a triangle's corners, and quarter 3 is the one in the middle.
pub type Quarter = Int where 0 <= it < 4

// A triangle this deep is less than an arcsecond across. The limit keeps the arithmetic in range.
const deepest = 20

type Depth = Int where 0 <= it <= deepest
type Coefficient = Int where -(2 << deepest) <= it <= 2 << deepest

// A plane through the center of the sphere, given by the direction that's "above" it.
data Plane { x: Coefficient, y: Coefficient, z: Coefficient }

// The sum or the difference of two planes passes through the line where they cross.
fn Plane.plus(self, other: Plane) -> Plane {
  Plane { x: @x + other.x, y: @y + other.y, z: @z + other.z }
}

fn Plane.minus(self, other: Plane) -> Plane {
  Plane { x: @x - other.x, y: @y - other.y, z: @z - other.z }
}

// Returns how far the point is above the plane, multiplied by the length of its coefficients.
fn Plane.height(self, point: Point) -> i128 { @x * point.x + @y * point.y + @z * point.z }

// Each split at most doubles a coefficient and adds one, since the sum of the three stays the same.
spec fn fit_depth(a: Int, b: Int, c: Int, depth: Depth) -> Bool {
  limit = 2 << depth
  -1 <= a + b + c <= 1 and -limit < a < limit and -limit < b < limit and -limit < c < limit
}

// The points that are on or above the planes of three sides. `a` is the side opposite corner 0.
// A point's heights above the three are in proportion to how near it is to each corner.
pub type Triangle { a: Plane, b: Plane, c: Plane, depth: Depth }
  claim fit_depth(@a.x, @b.x, @c.x, @depth)
  claim fit_depth(@a.y, @b.y, @c.y, @depth)
  claim fit_depth(@a.z, @b.z, @c.z, @depth)

// A point on an edge is covered by the triangles on both sides. It's filed in just one of them,
// which `face_of` and `quarter_of` choose.
pub spec fn Triangle.covers(self, point: Point) -> Bool {
  @a.height(point) >= 0 and @b.height(point) >= 0 and @c.height(point) >= 0
}

spec fn Triangle.covers_off_its_edges(self, point: Point) -> Bool {
  @a.height(point) > 0 and @b.height(point) > 0 and @c.height(point) > 0
}

// The faces are numbered eastward from a right ascension of 0, the northern ones first.
pub fn Triangle.face(face: Face) -> Triangle {
  Triangle {
    a: Plane { x: if face % 4 == 1 or face % 4 == 2 { -1 } else { 1 }, y: 0, z: 0 },
    b: Plane { x: 0, y: if face % 4 >= 2 { -1 } else { 1 }, z: 0 },
    c: Plane { x: 0, y: 0, z: if face >= 4 { -1 } else { 1 } },
    depth: 0,
  }
}

pub fn face_of(point: Point) -> Face {
  claim Triangle.face(result).covers(point)

  // Faces share only their edges.
  claim every face: Face {
    if Triangle.face(face).covers_off_its_edges(point) { face == result }
  }

  quadrant = match (point.x >= 0, point.y >= 0) {
    (true, true) => 0
    (false, true) => 1
    (false, false) => 2
    (true, false) => 3
  }

  if point.z >= 0 { quadrant } else { quadrant + 4 }
}

pub fn Triangle.can_split(self) -> Bool { @depth < deepest }

pub spec fn Triangle.levels_below(self) -> Int { deepest - @depth }

pub fn Triangle.quarter(self, quarter: Quarter) -> Triangle {
  require @can_split()
  claim never panics

  // No quarter reaches outside its triangle.
  claim every point: Point {
    if result.covers(point) { @covers(point) }
  }

  (a, b, c, depth) = (@a, @b, @c, @depth + 1)
  match quarter {
    0 => Triangle { a: a.minus(b).minus(c), b: b.plus(b), c: c.plus(c), depth }
    1 => Triangle { a: a.plus(a), b: b.minus(a).minus(c), c: c.plus(c), depth }
    2 => Triangle { a: a.plus(a), b: b.plus(b), c: c.minus(a).minus(b), depth }
    else => Triangle { a: b.plus(c).minus(a), b: a.plus(c).minus(b), c: a.plus(b).minus(c), depth }
  }
}

pub fn Triangle.quarter_of(self, point: Point) -> Quarter {
  require @can_split()

  // No point falls between the quarters.
  claim if @covers(point) { @quarter(result).covers(point) }

  // Quarters share only their edges.
  claim every quarter: Quarter {
    if @quarter(quarter).covers_off_its_edges(point) { quarter == result }
  }

  (a, b, c) = (@a.height(point), @b.height(point), @c.height(point))
  if a >= b + c { 0 } else if b >= a + c { 1 } else if c >= a + b { 2 } else { 3 }
}

// Returns true if every point within `reach` of the center is below the plane.
fn Plane.is_above(self, center: Point, reach: Chord) -> Bool {
  claim every point: Point {
    if result and center.squared_distance(point) <= reach * reach { @height(point) < 0 }
  } by {
    stays_below(@x, @y, @z, center, reach, point)
  }

  height = @height(center)
  height < 0 and height * height > i128(reach) * reach * @squared_length()
}

fn Plane.dot(self, other: Plane) -> Int { @x * other.x + @y * other.y + @z * other.z }

fn Plane.squared_length(self) -> Int { @dot(self) }

// Returns true only if no point of the triangle is in the circle. It may return false for a
// triangle that's just outside, and always does for a circle whose radius is 60 degrees or more.
pub fn Triangle.misses_by_rough_test(self, circle: Circle) -> Bool {
  claim if result {
    every point: Point { not (@covers(point) and circle.contains(point)) }
  }

  :around(center, reach) = circle else return false

  // The sum of two sides touches the triangle at a corner, and rules out a circle that's beyond it.
  @a.is_above(center, reach)
    or @b.is_above(center, reach)
    or @c.is_above(center, reach)
    or @a.plus(@b).is_above(center, reach)
    or @a.plus(@c).is_above(center, reach)
    or @b.plus(@c).is_above(center, reach)
}

// The rough test tries six directions, so however small a triangle is, it can be well outside the
// circle and not be ruled out. This costs more, and rules out all but those that nearly touch a
// small circle.
pub fn Triangle.misses_by_close_test(self, circle: Circle) -> Bool {
  claim if result {
    every point: Point { not (@covers(point) and circle.contains(point)) }
  }

  :around(center, reach) = circle else return false
  @misses_by_rough_test(circle)
    or is_past_corner(@a, @b, center, reach)
    or is_past_corner(@a, @c, center, reach)
    or is_past_corner(@b, @c, center, reach)
}

// More would overflow a blend's squared length.
const blend_parts = 256
type Parts = Int where 0 <= it <= blend_parts

// Returns true only if no point within `reach` of the center is on or above both sides.
fn is_past_corner(a: Plane, b: Plane, center: Point, reach: Chord) -> Bool {
  claim every point: Point {
    if result and center.squared_distance(point) <= reach * reach {
      a.height(point) < 0 or b.height(point) < 0
    }
  }

  Blend.facing(a, b, center) is some(blend) and blend.is_above(center, reach)
}

// A plane that's some parts of one side and the rest of another, so it touches the triangle at
// their corner. It isn't a Plane, since coefficients this large would slow down every test of a
// side.
data Blend { a: Plane, b: Plane, of_a: Parts }

fn Blend.of_b(self) -> Parts { blend_parts - @of_a }

// Returns the blend that faces the point, or none if a side is nearer to the point than their
// corner is.
fn Blend.facing(a: Plane, b: Plane, point: Point) -> Blend? {
  overlap = a.dot(b)
  of_a = b.height(point) * overlap - a.height(point) * b.squared_length()
  of_b = a.height(point) * overlap - b.height(point) * a.squared_length()
  if of_a <= 0 or of_b <= 0 { return none }
  Blend { a, b, of_a: Int(blend_parts * of_a / (of_a + of_b)) }
}

fn Blend.height(self, point: Point) -> i128 {
  @of_a * @a.height(point) + @of_b() * @b.height(point)
}

fn Blend.squared_length(self) -> Int {
  @of_a * @of_a * @a.squared_length()
    + 2 * @of_a * @of_b() * @a.dot(@b)
    + @of_b() * @of_b() * @b.squared_length()
}

// `Plane.is_above` squares the height, which would overflow here. So this takes the root of the
// length instead, and rounds it up.
fn Blend.is_above(self, center: Point, reach: Chord) -> Bool {
  claim every point: Point {
    if result and center.squared_distance(point) <= reach * reach { @height(point) < 0 }
  } by {
    blend_stays_below(self, center, reach, point)
  }

  @height(center) < -i128(reach) * (@squared_length().isqrt() + 1)
}

proof fn blend_stays_below(blend: Blend, center: Point, reach: Chord, point: Point) {
  spec length = blend.squared_length().isqrt() + 1
  claim if blend.height(center) < -reach * length
      and center.squared_distance(point) <= reach * reach {
    blend.height(point) < 0
  }

  (a, b, of_a, of_b) = (blend.a, blend.b, blend.of_a, blend.of_b())
  (x, y, z) = (of_a * a.x + of_b * b.x, of_a * a.y + of_b * b.y, of_a * a.z + of_b * b.z)
  depth = -blend.height(center) - 1
  product_grows(reach * length, reach * length, depth, depth)
  product_grows(reach * reach, x * x + y * y + z * z, reach * reach, length * length)
  stays_below(x, y, z, center, reach, point)
}

// A point can't rise faster than it moves. `a`, `b` and `c` are a plane's coefficients.
proof fn stays_below(a: Int, b: Int, c: Int, center: Point, reach: Chord, point: Point) {
  spec height = a * center.x + b * center.y + c * center.z
  spec squared_length = a * a + b * b + c * c
  claim if height < 0
      and height * height > reach * reach * squared_length
      and center.squared_distance(point) <= reach * reach {
    a * point.x + b * point.y + c * point.z < 0
  }

  cauchy_schwarz(a, b, c, center.x - point.x, center.y - point.y, center.z - point.z)
  rise = a * point.x + b * point.y + c * point.z - height
  product_grows(squared_length, center.squared_distance(point), squared_length, reach * reach)
  product_grows(-height, -height, rise, rise)
}

proof fn cauchy_schwarz(a: Int, b: Int, c: Int, x: Int, y: Int, z: Int) {
  claim (a * x + b * y + c * z) * (a * x + b * y + c * z)
    <= (a * a + b * b + c * c) * (x * x + y * y + z * z)

  // The two sides differ by the sum of these squares.
  prove (a * y - b * x) * (a * y - b * x) >= 0
    and (a * z - c * x) * (a * z - c * x) >= 0
    and (b * z - c * y) * (b * z - c * y) >= 0
}
