import random
import system { FakeDisk }
import ./catalog
import ./invent { invent_star }
import ./sky { Degrees, Position, Radius }
import ./star { parse_star }
import ./tests/helpers/catalogs { create_catalog }
import ./tests/helpers/samples { Sample, SmallCapacity, SmallLimit, Spot }

with Fs, Disk, FileInfo, FileControl = FakeDisk.new()

fn search(center: Position, radius: Radius, limit: Limit) -> Answer {
  brightest_in(catalog.open("sky").pager, Circle(center, radius), limit)
}

// The model. It shares only `Circle.contains`, which sky.tests compares with trigonometry.
fn full_scan(stars: [Star], center: Position, radius: Radius, limit: Limit) -> List<Star> {
  circle = Circle(center, radius)
  inside = stars.filter(star => circle.contains(star.position().point()))
  copy inside.sorted_by(star => (star.magnitude, star.number)).first_items(limit)
}

// Most of these put the grid's stars on the rim, or a step from it.
const radii: List<Radius> = [0, 0.0000001, 0.0000002, 20, 44.9999999, 45, 59, 90, 135, 180]

test "a search matches a full scan, on edges and at the poles" (
  capacity: SmallCapacity,
  samples: List<Sample>,
  centers: List<Spot>,
  limit: SmallLimit,
) {
  stars = Map.of(samples, sample => (sample.label.number(), sample.star())).values()
  create_catalog(capacity, stars)
  for center in centers.first_items(3).map(spot => spot.position())
      + stars.first_items(2).map(star => star.position()) {
    for radius in radii {
      expect search(center, radius, limit).stars == full_scan(stars, center, radius, limit)
    }
  }
}

fn invented(count: Size) -> List<Star> {
  var rng = random.new(7)
  List.filled_by(count, number => invent_star(edit rng, number))
}

test "a search matches a full scan, in a crowded sky" {
  stars = invented(2000)
  create_catalog(8, stars)
  var rng = random.new(8)
  for _ in 0..100 {
    center = invent_star(edit rng, 0).position()
    radius = Degrees.units(rng.below(Degrees(180).units) >> rng.below(6))
    limit = 1 << rng.below(12)
    expect search(center, radius, limit).stars == full_scan(stars, center, radius, limit)
  }
}

test "a tie goes to the lower number, even if it's in a triangle that looks fainter" {
  create_catalog(1, ["9 1 1 5", "8 80 1 0", "3 359 1 5", "5 1 -1 5"].map(line => parse_star(line)))
  expect search(Position { ra: 0, dec: 0 }, 2, 2).stars.map(star => star.number) == [3, 5]
}

test "a search reads few of 600 pages, whether its circle is small or the whole sky" {
  create_catalog(8, invented(2000))
  small = search(Position { ra: 83.8, dec: -5.4 }, 3, 1000).effort
  expect small.pages_read <= 20 and small.skipped_faint == 0
  whole = search(Position { ra: 83.8, dec: -5.4 }, 180, 1).effort
  expect whole.pages_read <= 6 and whole.skipped_outside == 0
}
