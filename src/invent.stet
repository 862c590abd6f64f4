// Made-up stars, to try the catalog with.
import random
import ./sky { Degrees }
import ./star { Star, StarNumber, Thousandths }

const faintest_magnitude = 18.0

// The number of stars grows tenfold with this many magnitudes, roughly as in the real sky.
const magnitudes_per_tenfold = 2.8

// Returns a star that's equally likely to be anywhere on the sky.
pub fn invent_star(edit rng: random.Rng, number: StarNumber) -> Star {
  ra = Degrees.units(rng.below(Degrees(360).units))
  dec = (2.0 * rng.float() - 1.0).asin().to_degrees()
  magnitude = faintest_magnitude + magnitudes_per_tenfold * (1.0 - rng.float()).log10()
  Star {
    number,
    ra,
    dec: Degrees.from_float(dec, :half_even) else panic("it's an angle"),
    magnitude: Thousandths.from_float(magnitude, :half_even) else panic("it's from -27 to 18"),
  }
}

test "stars are spread evenly by area, and most are faint" {
  var rng = random.new(1)
  stars = List.filled_by(4000, number => invent_star(edit rng, number))
  expect 900 < stars.count(star => star.dec > 30) < 1100
  expect 900 < stars.count(star => star.ra >= 270) < 1100
  expect 300 < stars.count(star => star.magnitude < 15.2) < 500
}
