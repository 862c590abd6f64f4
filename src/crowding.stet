// Finding which stars have a neighbor that would pull a guider's aim.
//
// A search asks about a leaf's stars together, since they share most of their neighbors' pages.
// One walk from the top serves them all. Among the faces, and at each branch, it first takes the
// one that's on the first star's side, and then the rest in order of number, going round to 0. So
// it reaches the stars' own leaf before any other, but the rest don't come in order of distance.
//
// In crowded sky, the first pages settle nearly all of the stars, and only those that are left need
// the pages along the rim of what has to be clear.
must only panic explicitly

import ./forest { Forest }
import ./layout { is_sound, stars_in }
import ./page { Link }
import ./pager { Pager, reads_are_true }
import ./region { Address, Region, is_in, known_address, quarter_covers_all }
import ./sky { Circle, Degrees, Point, known_circle }
import ./star { Star, Thousandths }
import ./tree { check_can_branch }
import ./triangle { face_of }

pub type ClearAngle = Degrees where 0 <= it <= 1, "has to be from 0 to 1"
pub type Margin = Thousandths where 0 <= it < 100, "has to be at least 0 and below 100"

// Any other star within `angle` of a guide star has to be at least `margin` fainter.
pub data Clearance { angle: ClearAngle, margin: Margin }

// The star is crowded, in a catalog that has `all` these stars.
pub spec fn Clearance.rules_out(self, star: Star, all: [Star]) -> Bool {
  opaque
  known_circle(star.position(), @angle) is some(zone)
    and Candidate { star, zone, margin: @margin }.is_crowded_in(all)
}

// `zone` is the circle around the star that has to be clear.
data Candidate { star: Star, zone: Circle, margin: Margin }

// This is the rule that the code below is proved to follow, so it uses none of that code.
spec fn Candidate.is_crowded_in(self, stars: [Star]) -> Bool {
  any other in stars {
    other.number != @star.number
      and other.magnitude < @star.magnitude + @margin
      and is_in(@zone, other)
  }
}

fn Candidate.minds(self, other: Star) -> Bool { other.magnitude < @star.magnitude + @margin }

data Neighbor { star: Star, point: Point }

fn Neighbor.of(star: Star) -> Neighbor { Neighbor { star, point: star.position().point() } }

fn Neighbor.crowds(self, candidate: Candidate) -> Bool {
  candidate.minds(@star)
    and @star.number != candidate.star.number
    and candidate.zone.contains(@point)
}

fn Candidate.zone_misses(self, region: Region) -> Bool {
  claim every star: Star {
    if result and region.covers(star) { not is_in(@zone, star) }
  }

  region is :triangle(triangle) and triangle.misses_by_close_test(@zone)
}

fn Candidate.may_be_crowded_from(self, link: Link, region: Region) -> Bool {
  @minds(link.brightest) and not @zone_misses(region)
}

// Returns those of the stars that no other in the catalog crowds.
pub fn uncrowded(
  pager: Pager,
  clearance: Clearance,
  stars: [Star],
  edit pages_read: Size,
) -> List<Star> {
  claim if succeeds {
    every star: Star { result.count_of(star) <= stars.count_of(star) }
  }

  claim if succeeds and reads_are_true() and pager.is_sound() {
    every star in stars {
      result.has(star) == not clearance.rules_out(star, pager.stars())
    }
  }

  origin = Address.of(stars.first() else return [])
  Clearance { angle, margin } = clearance
  var left = stars.map(star => Candidate { star, zone: Circle(star.position(), angle), margin })
  spec all = left
  prove every at, star in stars { all[at].star == star }
  prove every candidate in all {
    candidate.margin == margin and known_circle(candidate.star.position(), angle) == candidate.zone
  }

  first = face_of(origin.point)
  for step in 0..8 {
    invariant every candidate: Candidate { left.count_of(candidate) <= all.count_of(candidate) }
    invariant if reads_are_true() and pager.is_sound() {
      every candidate in all {
        left.has(candidate) == every done in 0..8 {
          if is_visited(done, first, step, 8) {
            not candidate.is_crowded_in(pager.forest().stars_at(done))
          }
        }
      }
    }

    face = (first + step) % 8
    spec sky = pager.forest()
    proof if pager.is_sound() {
      forest.root_is_tree(sky, face)
      prove every star in sky.stars_at(face) { Region.face(face).covers(star) }
    }

    walk(pager, pager.header.faces[face], Region.face(face), origin, edit left, edit pages_read)
  }

  prove every candidate in all {
    candidate.is_crowded_in(pager.stars()) == clearance.rules_out(candidate.star, pager.stars())
  }

  prove every candidate in all {
    candidate.is_crowded_in(pager.stars())
      == any face in 0..8 { candidate.is_crowded_in(pager.forest().stars_at(face)) }
  } by {
    is_crowded_under_a_face(candidate, pager.forest(), 8)
  }

  prove every candidate in left { all.has(candidate) }
  prove if reads_are_true() and pager.is_sound() {
    every candidate in all {
      left.has(candidate) == not clearance.rules_out(candidate.star, pager.stars())
    }
  }

  stars.filter(star => left.any(candidate => candidate.star == star))
}

proof fn is_crowded_under_a_face(candidate: Candidate, sky: Forest, end: Int) {
  require 0 <= end <= 8
  decreases end
  claim candidate.is_crowded_in(sky.stars_before(end))
    == any face in 0..end { candidate.is_crowded_in(sky.stars_at(face)) }

  if end > 0 { is_crowded_under_a_face(candidate, sky, end - 1) }
}

// Drops each candidate that a star in this tree crowds. The quarter on `origin`'s side goes first.
fn walk(
  pager: Pager,
  tree: Link?,
  region: Region,
  origin: Address,
  edit left: List<Candidate>,
  edit pages_read: Size,
) {
  spec held = stars_in(pager.pages, tree, region)
  spec was_sound = pager.is_in_order()
    and is_sound(pager.pages, tree, region)
    and every star in held { region.covers(star) }
  claim every candidate: Candidate { left.count_of(candidate) <= (old left).count_of(candidate) }
  claim if succeeds and was_sound and reads_are_true() {
    every candidate in old left { left.has(candidate) == not candidate.is_crowded_in(held) }
  }

  link = tree else return
  if not left.any(candidate => candidate.may_be_crowded_from(link, region)) { return }

  // Where much of the tree is near enough to matter, its brightest star often settles it unread.
  brightest = Neighbor.of(link.brightest)
  left.retain(candidate => not brightest.crowds(candidate))
  prove if was_sound { held.has(link.brightest) }
  if left.is_empty() { return }

  pages_read += 1
  spec unsettled = left
  match pager.read(link) {
    :leaf(stars) => drop_crowded(stars, region, edit left)
    :branch(links) => {
      check_can_branch(link.page, region)
      first = region.quarter_of(origin)
      for step in 0..4 {
        invariant every candidate: Candidate {
          left.count_of(candidate) <= unsettled.count_of(candidate)
        }

        invariant if was_sound and reads_are_true() {
          every candidate in unsettled {
            left.has(candidate) == every done in 0..4 {
              if is_visited(done, first, step, 4) {
                not candidate.is_crowded_in(
                  stars_in(pager.pages, links[done], region.quarter(done))
                )
              }
            }
          }
        }

        quarter = (first + step) % 4
        below = links[quarter]
        proof if was_sound and reads_are_true() {
          quarter_covers_all(region, quarter, stars_in(pager.pages, below, region.quarter(quarter)))
        }

        walk(pager, below, region.quarter(quarter), origin, edit left, edit pages_read)
      }
    }
  }

  prove if was_sound and reads_are_true() {
    every candidate in unsettled { left.has(candidate) == not candidate.is_crowded_in(held) }
  }
}

// A loop that starts at `first`, and goes around all `count` parts, has done this one by `step`.
spec fn is_visited(part: Int, first: Int, step: Int, count: Int) -> Bool {
  first <= part < first + step or part + count < first + step
}

// Drops each candidate that one of a leaf's stars crowds.
fn drop_crowded(stars: [Star], region: Region, edit left: List<Candidate>) {
  claim every candidate: Candidate { left.count_of(candidate) <= (old left).count_of(candidate) }
  claim if every star in stars { region.covers(star) } {
    every candidate in old left { left.has(candidate) == not candidate.is_crowded_in(stars) }
  }

  others = stars.map(Neighbor.of)
  prove every at, star in stars { others[at].star == star }
  prove every other in others {
    stars.has(other.star) and known_address(other.star)?.point == other.point
  }

  prove every candidate: Candidate {
    candidate.is_crowded_in(stars) == any other in others { other.crowds(candidate) }
  }

  left = left.filter(
    candidate => candidate.zone_misses(region) or not others.any(other => other.crowds(candidate))
  )
}
