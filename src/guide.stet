// What an operator asks of a guide star.
must only panic explicitly

import cli
import ./criteria { Criteria }
import ./crowding { ClearAngle, Clearance, Margin }
import ./pager { Pager }
import ./search { Answer }
import ./shortlist { Limit }
import ./sky { Circle, Position, Radius }
import ./star { Magnitude }

pub data Guide {
  inner: Radius,
  outer: Radius,
  count: Limit = 5,                 // the most stars to print
  bright_limit: Magnitude? = none,  // the lowest magnitude to offer
  faint_limit: Magnitude? = none,   // the highest magnitude to offer
  clear: ClearAngle? = none,        // leave out a star that has a neighbor this near
  margin: Margin? = none,           // how much fainter a harmless neighbor is (2 by default)
  explain: Bool = false,            // say how many pages were read, and why others weren't
}
  where inner <= outer, "INNER is over OUTER",
    not (bright_limit is some(low) and faint_limit is some(high) and low > high),
    "--bright-limit is over --faint-limit",
    margin is none or clear is not none, "--margin needs --clear"

pub Guide is cli.Cli {
  inner as "INNER"
  outer as "OUTER"
  count as "-n --count"
  bright_limit as "--bright-limit M"
  faint_limit as "--faint-limit M"
  clear as "--clear ANGLE"
  margin as "--margin M"
}

const default_margin: Margin = 2

// Returns the brightest usable stars around the target.
pub fn Guide.find(self, pager: Pager, target: Position) -> Answer {
  criteria = Criteria {
    circle: Circle(target, @outer),
    beyond: Circle.beyond(target, @inner),
    bright_limit: @bright_limit,
    faint_limit: @faint_limit,
    only_steady: true,
    clearance: @clear.map(angle => Clearance { angle, margin: @margin else default_margin }),
  }

  search.brightest(pager, criteria, @count)
}
