// Finding which stars have a neighbor that would pull a guider's aim.
//
// A search asks about a leaf's stars together, since they share most of their neighbors' pages.
must only panic explicitly

import ./forest
import ./layout { is_sound, stars_in }
import ./page { Link }
import ./pager { Pager, reads_are_true }
import ./region { Region, is_in, quarter_covers_all }
import ./sky { Circle, Degrees, Point, known_circle }
import ./star { Star, Thousandths }
import ./tree { check_can_branch }

pub type ClearAngle = Degrees where 0 <= it <= 1, "has to be from 0 to 1"
pub type Margin = Thousandths where 0 <= it < 100, "has to be at least 0 and below 100"

// Any other star within `angle` of a guide star has to be at least `margin` fainter.
pub data Clearance { angle: ClearAngle, margin: Margin }

pub spec fn Clearance.is_broken(self, star: Star, all: [Star]) -> Bool {
  opaque
  known_circle(star.position(), @angle) is some(zone) and any other in all {
    other.number != star.number
      and other.magnitude < star.magnitude + @margin
      and is_in(zone, other)
  }
}

// `zone` is the circle around the star that has to be clear.
data Candidate { star: Star, zone: Circle, margin: Margin }

fn Candidate.minds(self, other: Star) -> Bool { other.magnitude < @star.magnitude + @margin }

// `point` is where the other star is.
fn Candidate.is_crowded_by(self, other: Star, point: Point) -> Bool {
  @minds(other) and other.number != @star.number and @zone.contains(point)
}

spec fn Candidate.is_crowded_in(self, stars: [Star]) -> Bool {
  any other in stars {
    @minds(other) and other.number != @star.number and is_in(@zone, other)
  }
}

fn Candidate.may_be_crowded_from(self, link: Link, region: Region) -> Bool {
  @minds(link.brightest) and not (region is :triangle(triangle) and triangle.misses(@zone))
}

// Returns those of the stars that no other in the catalog crowds.
pub fn uncrowded(
  pager: Pager,
  clearance: Clearance,
  stars: [Star],
  edit pages_read: Size,
) -> List<Star> {
  claim if succeeds {
    every star: Star { result.count_of(star) <= stars.count_of(star) }
  }

  claim if succeeds and reads_are_true() and pager.is_sound() {
    every star in stars {
      result.has(star) == not clearance.is_broken(star, pager.stars())
    }
  }

  Clearance { angle, margin } = clearance
  var left = stars.map(star => Candidate { star, zone: Circle(star.position(), angle), margin })
  spec all = left
  prove every at, star in stars { all[at].star == star }
  prove every candidate in all {
    candidate.margin == margin and known_circle(candidate.star.position(), angle) == candidate.zone
  }

  for face, tree in pager.header.faces {
    invariant every candidate: Candidate { left.count_of(candidate) <= all.count_of(candidate) }
    invariant if reads_are_true() and pager.is_sound() {
      every candidate in all {
        left.has(candidate) == not candidate.is_crowded_in(pager.forest().stars_before(face))
      }
    }

    spec sky = pager.forest()
    proof if pager.is_sound() {
      forest.root_is_tree(sky, face)
      prove every star in sky.stars_at(face) { Region.face(face).covers(star) }
    }

    prove sky.stars_before(face + 1)
      == sky.stars_before(face) + stars_in(pager.pages, tree, Region.face(face))
    drop_crowded(pager, tree, Region.face(face), edit left, edit pages_read)
  }

  prove every candidate in all {
    candidate.is_crowded_in(pager.stars()) == clearance.is_broken(candidate.star, pager.stars())
  }

  prove every candidate in left { all.has(candidate) }
  prove if reads_are_true() and pager.is_sound() {
    every candidate in all {
      left.has(candidate) == not clearance.is_broken(candidate.star, pager.stars())
    }
  }

  stars.filter(star => left.any(candidate => candidate.star == star))
}

// Drops each candidate that a star in this tree crowds.
fn drop_crowded(
  pager: Pager,
  tree: Link?,
  region: Region,
  edit left: List<Candidate>,
  edit pages_read: Size,
) {
  spec held = stars_in(pager.pages, tree, region)
  spec was_sound = pager.is_in_order()
    and is_sound(pager.pages, tree, region)
    and every star in held { region.covers(star) }
  claim every candidate: Candidate { left.count_of(candidate) <= (old left).count_of(candidate) }
  claim if succeeds and was_sound and reads_are_true() {
    every candidate in old left { left.has(candidate) == not candidate.is_crowded_in(held) }
  }

  link = tree else return
  if not left.any(candidate => candidate.may_be_crowded_from(link, region)) { return }
  pages_read += 1
  match pager.read(link) {
    :leaf(stars) => drop_crowded_by(stars, edit left)
    :branch(links) => {
      check_can_branch(link.page, region)
      for quarter, below in links {
        invariant every candidate: Candidate {
          left.count_of(candidate) <= (old left).count_of(candidate)
        }

        invariant if was_sound and reads_are_true() {
          every candidate in old left {
            left.has(candidate) == every done in 0..quarter {
              not candidate.is_crowded_in(stars_in(pager.pages, links[done], region.quarter(done)))
            }
          }
        }

        proof if was_sound and reads_are_true() {
          quarter_covers_all(region, quarter, stars_in(pager.pages, below, region.quarter(quarter)))
        }

        drop_crowded(pager, below, region.quarter(quarter), edit left, edit pages_read)
      }
    }
  }
}

fn drop_crowded_by(stars: [Star], edit left: List<Candidate>) {
  claim every candidate: Candidate { left.count_of(candidate) <= (old left).count_of(candidate) }
  claim every candidate in old left { left.has(candidate) == not candidate.is_crowded_in(stars) }

  for at, other in stars {
    invariant every candidate in old left {
      left.has(candidate) == not candidate.is_crowded_in(stars[..at])
    }

    point = other.position().point()
    left.retain(candidate => not candidate.is_crowded_by(other, point))
  }
}
