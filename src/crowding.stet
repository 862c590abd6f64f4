// Finding which stars have a neighbor that would pull a guider's aim.
//
// A search asks about a leaf's stars together, since they share most of their neighbors' pages.
must only panic explicitly

import ./page { Link }
import ./pager { Pager }
import ./region { Region }
import ./sky { Circle, Degrees, Point }
import ./star { Star, Thousandths }
import ./tree { check_can_branch }

pub type ClearAngle = Degrees where 0 <= it <= 1, "has to be from 0 to 1"
pub type Margin = Thousandths where 0 <= it < 100, "has to be at least 0 and below 100"

// Any other star within `angle` of a guide star has to be at least `margin` fainter.
pub data Clearance { angle: ClearAngle, margin: Margin }

// `zone` is the circle around the star that has to be clear.
data Candidate { star: Star, zone: Circle, margin: Margin }

fn Candidate.minds(self, other: Star) -> Bool { other.magnitude < @star.magnitude + @margin }

// `point` is where the other star is.
fn Candidate.is_crowded_by(self, other: Star, point: Point) -> Bool {
  @minds(other) and other.number != @star.number and @zone.contains(point)
}

fn Candidate.may_be_crowded_from(self, link: Link, region: Region) -> Bool {
  @minds(link.brightest) and not (region is :triangle(triangle) and triangle.misses(@zone))
}

// Returns those of the stars that no other in the catalog crowds.
pub fn uncrowded(
  pager: Pager,
  clearance: Clearance,
  stars: [Star],
  edit pages_read: Size,
) -> List<Star> {
  Clearance { angle, margin } = clearance
  var left = stars.map(star => Candidate { star, zone: Circle(star.position(), angle), margin })
  for face, tree in pager.header.faces {
    drop_crowded(pager, tree, Region.face(face), edit left, edit pages_read)
  }

  left.map(candidate => candidate.star)
}

// Drops each candidate that a star in this tree crowds.
fn drop_crowded(
  pager: Pager,
  tree: Link?,
  region: Region,
  edit left: List<Candidate>,
  edit pages_read: Size,
) {
  link = tree else return
  if not left.any(candidate => candidate.may_be_crowded_from(link, region)) { return }
  pages_read += 1
  match pager.read(link) {
    :leaf(stars) => for other in stars {
      point = other.position().point()
      left.retain(candidate => not candidate.is_crowded_by(other, point))
    }
    :branch(links) => {
      check_can_branch(link.page, region)
      for quarter, below in links {
        drop_crowded(pager, below, region.quarter(quarter), edit left, edit pages_read)
      }
    }
  }
}
