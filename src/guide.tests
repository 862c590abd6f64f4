import math { tau }
import random
import system { FakeDisk }
import ./catalog
import ./invent { invent_star }
import ./sky { Degrees }
import ./star { Star, Thousandths, parse_star }
import ./tests/helpers/catalogs { create_catalog }
import ./tests/helpers/samples { Sample, SmallCapacity, SmallLimit, Spot }

with Fs, Disk, FileInfo, FileControl = FakeDisk.new()

fn answer(target: Position, request: Guide) -> Answer {
  request.find(catalog.open("sky").pager, target)
}

// The model. It shares only the circles, which sky.tests compares with trigonometry.
fn full_scan(stars: [Star], target: Position, request: Guide) -> List<Star> {
  (outer, inner) = (Circle(target, request.outer), Circle.beyond(target, request.inner))
  var usable = List<Star>()
  for star in stars.sorted_by(star => (star.magnitude, star.number)) {
    point = star.position().point()
    if usable.size == request.count { break }
    if not outer.contains(point) or not inner.contains(point) { continue }
    if request.bright_limit is some(limit) and star.magnitude < limit { continue }
    if request.faint_limit is some(limit) and star.magnitude > limit { continue }
    if star.is_unsteady { continue }
    if request.clear is some(angle) and has_neighbor(stars, star, angle, request.margin else 2) {
      continue
    }

    usable.push(star)
  }

  usable
}

fn has_neighbor(stars: [Star], star: Star, angle: Radius, margin: Thousandths) -> Bool {
  near = Circle(star.position(), angle)
  stars.any(
    other => other != star
      and other.magnitude - star.magnitude < margin
      and near.contains(other.position().point())
  )
}

// These put the grid's stars on a rim, or a step from it.
const rings: List<(Radius, Radius)> = [
  (0, 0),
  (0.0000001, 0.0000002),
  (0, 45),
  (45, 45),
  (44.9999999, 90),
  (90, 135),
  (135, 180),
  (0, 180),
]

const angles: List<ClearAngle> = [0, 0.0000001, 0.0000003, 1]

type Whole = Int where -2 <= it <= 2
data Limits { bright: Whole?, faint: Whole? } where (bright else -2) <= (faint else 2)
type WholeMargin = Int where 0 <= it <= 3

test "a guide matches a full scan, on edges and at the poles" (
  capacity: SmallCapacity,
  samples: List<Sample>,
  spot: Spot,
  count: SmallLimit,
  limits: Limits,
  margin: WholeMargin?,
) {
  stars = Map.of(samples, sample => (sample.label.number(), sample.star())).values()
  create_catalog(capacity, stars)
  target = spot.position()
  for (inner, outer) in rings {
    var request = Guide { inner, outer, count }
    if limits.bright is some(limit) { request.bright_limit = Thousandths(limit) }
    if limits.faint is some(limit) { request.faint_limit = Thousandths(limit) }
    expect answer(target, request).stars == full_scan(stars, target, request)
    for angle in angles {
      request.clear = angle
      if margin is some(whole) { request.margin = Thousandths(whole) }
      expect answer(target, request).stars == full_scan(stars, target, request)
    }
  }
}

// Returns stars on a lattice around the corner where four faces meet, so many are on a rim or an
// edge, or share a position.
fn cluster(edit rng: random.Rng, count: Size) -> List<Star> {
  List.filled_by(count, number => Star {
    number,
    ra: (Degrees.units(100_000 * (rng.below(41) - 20)) + 360) % 360,
    dec: Degrees.units(100_000 * (rng.below(41) - 20)),
    magnitude: Thousandths(rng.below(12)),
    is_unsteady: rng.below(4) == 0,
  })
}

test "a guide matches a full scan, in a cluster" {
  var rng = random.new(each(1..=3))
  stars = cluster(edit rng, 400)
  create_catalog(1 << rng.below(5), stars)
  for target in cluster(edit rng, 20).map(star => star.position()) {
    inner = Degrees.units(100_000 * rng.below(10))
    request = Guide {
      inner,
      outer: inner + Degrees.units(100_000 * rng.below(30)),
      count: 1 << rng.below(8),
      bright_limit: Thousandths(rng.below(4)),
      faint_limit: Thousandths(6 + rng.below(6)),
      clear: Degrees.units(100_000 * rng.below(5)),
      margin: Thousandths(rng.below(4)),
    }

    expect answer(target, request).stars == full_scan(stars, target, request)
  }
}

fn offered() -> List<Star> {
  answer(
    Position { ra: 0, dec: 0 },
    Guide { inner: 0, outer: 0.5, bright_limit: 5, clear: 0.01 },
  ).stars
}

test "any star can crowd another, even one that could never be offered" {
  neighbor = each(
    "2 0.5 0 9 unsteady",
    "2 0.51 0 9",     // outside the ring, and on the rim of what has to be clear
    "2 0.5 -0.01 1",  // too bright, and under another face
    "2 0.5 0.01 10.999 unsteady",
  )
  create_catalog(1, [parse_star("1 0.5 0 9"), parse_star(neighbor)])
  expect offered().is_empty()
}

test "a star is harmless if it's just the margin fainter, or a step too far" {
  neighbor = each("2 0.5 0 11", "2 0.5100001 0 1", "2 0.5 -0.0100001 1")
  create_catalog(1, [parse_star("1 0.5 0 9"), parse_star(neighbor)])
  expect offered() == [parse_star("1 0.5 0 9")]
}

fn pages_read(request: Guide) -> Int {
  answer(Position { ra: 83.8, dec: -5.4 }, request).effort.pages_read
}

test "a guide counts its neighbors' pages, and reads few of 600" {
  var rng = random.new(7)
  create_catalog(8, List.filled_by(2000, number => invent_star(edit rng, number)))
  ring = Guide { inner: 1, outer: 6, count: 1000 }
  expect pages_read(ring) < pages_read(Guide { ..ring, clear: 1 }) <= 60
  expect pages_read(Guide { ..ring, outer: 180, faint_limit: 9 }) <= 10
  expect pages_read(Guide { ..ring, inner: 175, outer: 180 }) <= 20
}

// These are test/crowded.sh's two clusters, 0.55 degrees apart, with a two-hundredth of the stars.
test "a guide doesn't read a second cluster again for each page of the first" {
  var rng = random.new(1)
  stars = List.filled_by(2000, number => Star {
    ..invent_star(edit rng, number),
    ra: Degrees.units(rng.below(400_000)) + if number % 2 == 1 { 201.7 } else { 201.49 },
    dec: Degrees.units(rng.below(300_000)) + if number % 2 == 1 { -47.515 } else { -46.985 },
  })

  create_catalog(4, stars)
  (target, request) =
    (Position { ra: 201.49, dec: -46.97 }, Guide { inner: 0, outer: 0.2, clear: 0.5 })
  found = answer(target, request)
  expect found.stars == full_scan(stars, target, request)
  expect found.effort.pages_read <= stars.size
}

// Returns the position that's about this many degrees from `center`, on this bearing in radians.
fn offset(center: Position, degrees: F64, bearing: F64) -> Position {
  east = degrees * bearing.sin() / F64(center.dec).to_radians().cos()
  Position {
    ra: (center.ra + rounded(east) + 360) % 360,
    dec: center.dec + rounded(degrees * bearing.cos()),
  }
}

fn rounded(degrees: F64) -> Degrees {
  Degrees.units((degrees * 1e7).round().to_int() else panic("it's an angle"))
}

// The other stars are in a cluster, or all around, just beyond the clear angle or across its rim.
type Others = cluster | all_around
type Gap = Int where -1 <= it <= 4

// With `are_tied`, no star of the target's cluster crowds another, so each needs its whole circle.
test "in crowded sky, a guide reads only a few pages for each one in its ring" (
  seed: u16,
  others: Others,
  gap: Gap,
  are_tied: Bool,
) {
  set_time_limit(120s)
  var rng = random.new(seed)
  target = Position { ra: Degrees(rng.below(360)), dec: Degrees(rng.below(101) - 50) }
  clear = Degrees.units(1_000_000 * (1 + rng.below(10)))
  (width, bearing) = (F64(clear) / 100.0, tau * rng.float())
  stars = List.filled_by(600, number => {
    is_near = number % 2 == 0
    center = if is_near {
      target
    } else {
      direction = if others == :cluster { bearing } else { tau * rng.float() }
      offset(target, F64(clear) + width * F64(2 + gap), direction)
    }

    Position { ra, dec } = offset(center, width * rng.float(), tau * rng.float())
    magnitude = if not are_tied { rng.below(15) } else if is_near { 10 } else { 5 }
    Star { number, ra, dec, magnitude: Thousandths(magnitude) }
  })

  create_catalog(4, stars)
  ring = Guide { inner: 0, outer: rounded(10.0 * width), count: stars.size }
  request = Guide { ..ring, clear, margin: if are_tied { 0 } else { 2 } }
  found = answer(target, request)
  expect found.stars == full_scan(stars, target, request)

  // That allows for a walk from the top of the tree, and a little of the rim. But if nothing near
  // crowds a star, it does need every page that its rim runs through.
  needs_whole_rim = are_tied and others == :all_around
  expect needs_whole_rim or found.effort.pages_read <= 30 * answer(target, ring).effort.pages_read
}
