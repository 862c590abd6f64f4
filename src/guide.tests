// Searches for guide stars, compared with a full scan by the rules.
import random
import system { FakeDisk }
import ./catalog
import ./criteria { Criteria }
import ./crowding { ClearAngle, Clearance, Margin }
import ./invent { invent_star }
import ./pager
import ./samples { Sample, SmallCapacity, Spot }
import ./search { Answer }
import ./shortlist { Limit }
import ./sky { Circle, Degrees, Position, Radius }
import ./star { Magnitude, Star, Thousandths, parse_star }

with Fs, Disk, FileInfo, FileControl = FakeDisk.new()

fn create_catalog(capacity: Int, stars: [Star]) {
  pager.create("sky", capacity)
  catalog.change("sky", (edit made) => for star in stars { made.add(star) })
}

data Request {
  target: Position,
  inner: Radius,
  outer: Radius,
  count: Limit = 5,
  bright_limit: Magnitude? = none,
  faint_limit: Magnitude? = none,
  clearance: Clearance? = none,
}

fn guide(request: Request) -> Answer {
  Request { target, inner, outer, count, bright_limit, faint_limit, clearance } = request
  criteria = Criteria {
    circle: Circle(target, outer),
    beyond: Circle.beyond(target, inner),
    bright_limit,
    faint_limit,
    only_steady: true,
    clearance,
  }

  search.brightest(catalog.open("sky").pager, criteria, count)
}

// The model. It shares only the circles, which sky.tests compares with trigonometry.
fn full_scan(stars: [Star], request: Request) -> List<Star> {
  (outer, inner) =
    (Circle(request.target, request.outer), Circle.beyond(request.target, request.inner))
  var usable = List<Star>()
  for star in stars.sorted_by(star => (star.magnitude, star.number)) {
    point = star.position().point()
    if usable.size == request.count { break }
    if not outer.contains(point) or not inner.contains(point) { continue }
    if request.bright_limit is some(limit) and star.magnitude < limit { continue }
    if request.faint_limit is some(limit) and star.magnitude > limit { continue }
    if star.is_unsteady { continue }
    if request.clearance is some(clearance) and is_crowded(stars, star, clearance) { continue }
    usable.push(star)
  }

  usable
}

fn is_crowded(stars: [Star], star: Star, clearance: Clearance) -> Bool {
  near = Circle(star.position(), clearance.angle)
  stars.any(
    other => other != star
      and other.magnitude - star.magnitude < clearance.margin
      and near.contains(other.position().point())
  )
}

// These put the grid's stars on a rim, or a step from it.
const rings: List<(Radius, Radius)> = [
  (0, 0),
  (0.0000001, 0.0000002),
  (0, 45),
  (45, 45),
  (44.9999999, 90),
  (90, 135),
  (135, 180),
  (0, 180),
]

const angles: List<ClearAngle> = [0, 0.0000001, 0.0000003, 1]

type Whole = Int where -2 <= it <= 2
type WholeMargin = Int where 0 <= it <= 3

test "a guide matches a full scan, on edges and at the poles" (
  capacity: SmallCapacity,
  samples: List<Sample>,
  target: Spot,
  count: SmallCapacity,
  limits: (Whole?, Whole?),
  margin: WholeMargin,
) {
  stars = Map.of(samples, sample => (sample.label.number(), sample.star())).values()
  create_catalog(capacity, stars)
  for (inner, outer) in rings {
    var request = Request { target: target.position(), inner, outer, count }
    if limits.0 is some(limit) { request.bright_limit = Thousandths(limit) }
    if limits.1 is some(limit) { request.faint_limit = Thousandths(limit) }
    expect guide(request).stars == full_scan(stars, request)
    for angle in angles {
      request.clearance = Clearance { angle, margin: Thousandths(margin) }
      expect guide(request).stars == full_scan(stars, request)
    }
  }
}

// Returns stars on a lattice around the corner where four faces meet, so many are on a rim or an
// edge, or share a position.
fn cluster(edit rng: random.Rng, count: Size) -> List<Star> {
  List.filled_by(count, number => Star {
    number,
    ra: (Degrees.units(100_000 * (rng.below(41) - 20)) + 360) % 360,
    dec: Degrees.units(100_000 * (rng.below(41) - 20)),
    magnitude: Thousandths(rng.below(12)),
    is_unsteady: rng.below(4) == 0,
  })
}

test "a guide matches a full scan, in a cluster" {
  var rng = random.new(each(1..=3))
  stars = cluster(edit rng, 400)
  create_catalog(1 << rng.below(5), stars)
  for target in cluster(edit rng, 20) {
    inner = Degrees.units(100_000 * rng.below(10))
    request = Request {
      target: target.position(),
      inner,
      outer: inner + Degrees.units(100_000 * rng.below(30)),
      count: 1 << rng.below(8),
      bright_limit: Thousandths(rng.below(4)),
      faint_limit: Thousandths(6 + rng.below(6)),
      clearance: Clearance {
        angle: Degrees.units(100_000 * rng.below(5)),
        margin: Thousandths(rng.below(4)),
      },
    }

    expect guide(request).stars == full_scan(stars, request)
  }
}

const near_corner = Request {
  target: Position { ra: 0, dec: 0 },
  inner: 0,
  outer: 0.5,
  bright_limit: 5,
  clearance: Clearance { angle: 0.01, margin: 2 },
}

test "any star can crowd another, even one that could never be offered" {
  neighbor = each(
    "2 0.5 0 9 unsteady",
    "2 0.51 0 9",     // outside the ring, and on the rim of what has to be clear
    "2 0.5 -0.01 1",  // too bright, and under another face
    "2 0.5 0.01 10.999 unsteady",
  )
  create_catalog(1, [parse_star("1 0.5 0 9"), parse_star(neighbor)])
  expect guide(near_corner).stars.is_empty()
}

test "a star is harmless if it's just the margin fainter, or a step too far" {
  neighbor = each("2 0.5 0 11", "2 0.5100001 0 1", "2 0.5 -0.0100001 1")
  create_catalog(1, [parse_star("1 0.5 0 9"), parse_star(neighbor)])
  expect guide(near_corner).stars == [parse_star("1 0.5 0 9")]
}

test "a guide counts its neighbors' pages, and reads few of 600" {
  var rng = random.new(7)
  create_catalog(8, List.filled_by(2000, number => invent_star(edit rng, number)))
  ring = Request { target: Position { ra: 83.8, dec: -5.4 }, inner: 1, outer: 6, count: 1000 }
  clear = Request { ..ring, clearance: Clearance { angle: 1, margin: 2 } }
  expect guide(ring).effort.pages_read < guide(clear).effort.pages_read <= 60
  expect guide(Request { ..ring, outer: 180, faint_limit: 9 }).effort.pages_read <= 10
  expect guide(Request { ..ring, inner: 175, outer: 180 }).effort.pages_read <= 20
}
