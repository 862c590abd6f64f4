// Which stars a search is after.
must only panic explicitly

import ./crowding { Clearance }
import ./region { known_address }
import ./sky { Circle, Point }
import ./star { Magnitude, Star }
import ./triangle { Triangle }

pub data Criteria {
  circle: Circle,
  beyond: Circle? = none,  // what's left of the sky without the middle of a ring
  bright_limit: Magnitude? = none,
  faint_limit: Magnitude? = none,
  only_steady: Bool = false,
  clearance: Clearance? = none,
}

// The star meets the criteria, in a catalog that has `all` these stars.
pub spec fn Criteria.accepts(self, star: Star, all: [Star]) -> Bool {
  opaque
  known_address(star) is some(address)
    and @admits(star, address.point)
    and not (@clearance is some(clearance) and clearance.rules_out(star, all))
}

// Whether the star will do, apart from its neighbors. `point` is where it is.
pub fn Criteria.admits(self, star: Star, point: Point) -> Bool {
  @circle.contains(point)
    and (if @beyond is some(beyond) { beyond.contains(point) } else { true })
    and not (@bright_limit is some(limit) and star.magnitude < limit)
    and not @is_too_faint(star)
    and not (@only_steady and star.is_unsteady)
}

pub fn Criteria.is_too_faint(self, star: Star) -> Bool {
  @faint_limit is some(limit) and star.magnitude > limit
}

pub fn Criteria.misses(self, triangle: Triangle) -> Bool {
  triangle.misses_by_rough_test(@circle)
    or (@beyond is some(beyond) and triangle.misses_by_rough_test(beyond))
}
