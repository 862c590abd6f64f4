// What an operator asks of a guide star.
must only panic explicitly

import cli
import ./criteria { Criteria }
import ./crowding { ClearAngle, Clearance, Margin }
import ./full_scan { is_full_scan }
import ./pager { Pager, reads_are_true }
import ./region { is_in }
import ./search { Answer }
import ./shortlist { Limit }
import ./sky { Circle, Position, Radius, known_beyond, known_circle }
import ./star { Magnitude, Star }

pub data Guide {
  inner: Radius,
  outer: Radius,
  count: Limit = 5,                 // the most stars to print
  bright_limit: Magnitude? = none,  // the lowest magnitude to offer
  faint_limit: Magnitude? = none,   // the highest magnitude to offer
  clear: ClearAngle? = none,        // leave out a star that has a neighbor this near
  margin: Margin? = none,           // how much fainter a harmless neighbor is (2 by default)
  explain: Bool = false,            // say how many pages were read, and why others weren't
}
  where inner <= outer, "INNER is over OUTER",
    not (bright_limit is some(low) and faint_limit is some(high) and low > high),
    "--bright-limit is over --faint-limit",
    margin is none or clear is not none, "--margin needs --clear"

pub Guide is cli.Cli {
  inner as "INNER"
  outer as "OUTER"
  count as "-n --count"
  bright_limit as "--bright-limit M"
  faint_limit as "--faint-limit M"
  clear as "--clear ANGLE"
  margin as "--margin M"
}

const default_margin: Margin = 2

// Returns the brightest usable stars around the target.
pub fn Guide.find(self, pager: Pager, target: Position) -> Answer {
  // Whatever state the catalog is in, a star that's read as marked is never offered.
  claim if succeeds {
    result.stars.size <= @count and every star in result.stars { not star.is_unsteady }
  }

  claim if succeeds and reads_are_true() and pager.is_sound() {
    is_full_scan(
      result.stars,
      pager.stars(),
      @count,
      star => @may_offer(star, target, pager.stars()),
    )
  }

  criteria = Criteria {
    circle: Circle(target, @outer),
    beyond: Circle.beyond(target, @inner),
    bright_limit: @bright_limit,
    faint_limit: @faint_limit,
    only_steady: true,
    clearance: @clear.map(angle => Clearance { angle, margin: @margin else default_margin }),
  }

  spec all = pager.stars()
  prove if pager.is_sound() {
    every star in all {
      @is_crowded(star, all)
        == (criteria.clearance is some(clearance) and clearance.rules_out(star, all))
    }
  }

  prove if pager.is_sound() {
    every star in all { @may_offer(star, target, all) == criteria.accepts(star, all) }
  }

  search.brightest(pager, criteria, @count)
}

// The four rules for a usable star, in a catalog that has `all` these stars.
spec fn Guide.may_offer(self, star: Star, target: Position, all: [Star]) -> Bool {
  known_circle(target, @outer) is some(within)
    and known_beyond(target, @inner) is some(beyond)
    and is_in(within, star)
    and is_in(beyond, star)
    and (@bright_limit else star.magnitude) <= star.magnitude <= (@faint_limit else star.magnitude)
    and not star.is_unsteady
    and not @is_crowded(star, all)
}

spec fn Guide.is_crowded(self, star: Star, all: [Star]) -> Bool {
  @clear is some(angle)
    and known_circle(star.position(), angle) is some(near)
    and any other in all {
      other != star and is_in(near, other) and other.magnitude < star.magnitude + (@margin else 2)
    }
}
