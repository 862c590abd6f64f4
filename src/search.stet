// Finding the brightest stars in a circle, or those that meet other criteria too.
//
// Triangles are visited in order of their brightest stars, so the answer fills up with bright stars
// early, and the triangles that are left can be skipped unread.
//
// search_proof.stet has the proof for a sound catalog, and search_trail.stet the one for any other.
must only panic explicitly

part search_proof, search_trail

import ./criteria { Criteria }
import ./crowding
import ./forest { Forest, are_unique }
import ./full_scan { is_full_scan }
import ./layout { is_sound, stars_in }
import ./page { Link, Node }
import ./page_file { PageNumber }
import ./page_slots { Pages }
import ./pager { Pager, reads_are_true }
import ./region { Region, is_in, known_address }
import ./shortlist { Limit, Shortlist }
import ./sky { Circle, Point }
import ./star { Star }
import ./tree { check_can_branch }
import ./triangle { Quarter }

// `stars` is brightest first. The rest says how much work it took.
pub data Answer { stars: List<Star>, effort: Effort }
pub data Effort { pages_read: Size = 0, skipped_outside: Size = 0, skipped_faint: Size = 0 }

data Visit { link: Link, region: Region }

fn is_brighter(a: Visit, b: Visit) -> Bool { a.link.brightest.outshines(b.link.brightest) }

// The star is in the visit's region, and is no brighter than its link says that any there is.
spec fn Visit.may_hold(self, star: Star, point: Point) -> Bool {
  not star.outshines(@link.brightest)
    and (if @region is :triangle(triangle) { triangle.covers(point) } else { true })
}

type SkipReason = outside | faint

fn Visit.skip_reason(self, criteria: Criteria, best: Shortlist) -> SkipReason? {
  // A triangle is skipped only if it can't improve the answer.
  claim every star: Star {
    every point: Point {
      if result is not none and @may_hold(star, point) {
        not (criteria.admits(star, point) and best.is_improved_by(star))
      }
    }
  }

  if @region is :triangle(triangle) and criteria.misses(triangle) { return :outside }
  if criteria.is_too_faint(@link.brightest) or not best.wants(@link.brightest) { return :faint }
  none
}

pub fn brightest_in(pager: Pager, circle: Circle, limit: Limit) -> Answer {
  claim if succeeds { result.stars.size <= limit }
  claim if succeeds {
    every star in result.stars { circle.contains(star.position().point()) }
  }

  claim if succeeds {
    every i in 1..result.stars.size { not result.stars[i].outshines(result.stars[i - 1]) }
  }

  claim if succeeds and reads_are_true() and pager.is_sound() {
    is_full_scan(result.stars, pager.stars(), limit, star => is_in(circle, star))
  }

  // Even in a catalog that isn't sound, a star in the circle that's properly filed is left out only
  // if the answer is full of brighter ones.
  claim every trail: Trail {
    if succeeds and trail.is_true_of(pager) and circle.contains(trail.point) {
      trail.is_answered_by(result.stars, limit)
    }
  }

  brightest(pager, Criteria { circle }, limit)
}

pub fn brightest(pager: Pager, criteria: Criteria, limit: Limit) -> Answer {
  claim if succeeds { result.stars.size <= limit }
  claim if succeeds {
    every star in result.stars { criteria.admits(star, star.position().point()) }
  }

  claim if succeeds {
    every i in 1..result.stars.size { not result.stars[i].outshines(result.stars[i - 1]) }
  }

  claim if succeeds and reads_are_true() and pager.is_sound() {
    is_full_scan(result.stars, pager.stars(), limit, star => criteria.accepts(star, pager.stars()))
  }

  claim every trail: Trail {
    if succeeds and trail.is_true_of(pager) and trail.is_wanted_by(criteria) {
      trail.is_answered_by(result.stars, limit)
    }
  }

  var waiting = face_visits(pager.header.faces), best = Shortlist(limit), effort = Effort {}
  spec sky = pager.forest()
  proof if pager.is_sound() { began(sky, criteria, best, waiting.items()) }
  while not waiting.is_empty() {
    invariant every star in best.kept.items() { criteria.admits(star, star.position().point()) }
    invariant if is_trusted(pager) { is_on_course(sky, criteria, best, waiting.items()) }
    invariant follows_every_trail(pager, criteria, best, waiting.items())

    spec (all_waiting, earlier) = (waiting.items(), best)
    visit = next_visit(edit waiting)
    spec rest = waiting.items()
    proof if is_trusted(pager) { chose(sky, criteria, best, all_waiting, rest, visit) }
    match visit.skip_reason(criteria, best) {
      some(:outside) => effort.skipped_outside += 1
      some(:faint) => effort.skipped_faint += 1
      none => {
        effort.pages_read += 1
        match pager.read(visit.link) {
          :leaf(stars) => {
            consider_leaf(pager, criteria, stars, edit best, edit effort)
            proof if is_trusted(pager) { finished(sky, criteria, earlier, best, rest, visit) }
          }
          :branch(links) => {
            check_can_branch(visit.link.page, visit.region)
            add_quarters(edit waiting, visit.region, links)
            proof if is_trusted(pager) {
              descended(sky, criteria, best, rest, visit, links, waiting.items())
            }
          }
        }
      }
    }
  }

  stars = best.ranked()
  prove every star in stars { best.kept.items().has(star) }
  proof if is_trusted(pager) { ended(sky, criteria, best, stars) }
  Answer { stars, effort }
}

fn next_visit(edit waiting: Heap<Visit>) -> Visit {
  require waiting.size > 0
  claim is_permutation(waiting.items() + [result], (old waiting).items())
  claim every visit in (old waiting).items() { visit == result or waiting.items().has(visit) }

  waiting.pop(is_brighter) else panic("it isn't empty")
}

fn face_visits(faces: [Link?; 8]) -> Heap<Visit> {
  claim is_permutation(result.items(), visits_to_faces(faces, 8))
  claim every face in 0..8 {
    if faces[face] is some(link) {
      result.items().has(Visit { link, region: Region.face(face) })
    }
  }

  var waiting = Heap<Visit>()
  for face, tree in faces {
    invariant is_permutation(waiting.items(), visits_to_faces(faces, face))

    if tree is some(link) {
      waiting.push(Visit { link, region: Region.face(face) }, is_brighter)
    }
  }

  waiting
}

fn add_quarters(edit waiting: Heap<Visit>, region: Region, links: [Link?; 4]) {
  require region.can_split()
  claim is_permutation(
    waiting.items(),
    (old waiting).items() + visits_to_quarters(links, region, 4),
  )
  claim every visit in (old waiting).items() { waiting.items().has(visit) }
  claim every quarter in 0..4 {
    if links[quarter] is some(link) {
      waiting.items().has(Visit { link, region: region.quarter(quarter) })
    }
  }

  for quarter, tree in links {
    invariant is_permutation(
      waiting.items(),
      (old waiting).items() + visits_to_quarters(links, region, quarter),
    )
    invariant every done in 0..quarter {
      if links[done] is some(link) {
        waiting.items().has(Visit { link, region: region.quarter(done) })
      }
    }

    if tree is some(link) {
      waiting.push(Visit { link, region: region.quarter(quarter) }, is_brighter)
    }
  }
}

// Puts those of a leaf's stars that deserve a place on the shortlist.
fn consider_leaf(
  pager: Pager,
  criteria: Criteria,
  stars: [Star],
  edit best: Shortlist,
  edit effort: Effort,
) {
  claim if succeeds and is_trusted(pager) {
    has_considered(pager.stars(), criteria, old best, best, stars)
  }

  claim if succeeds {
    every star in best.kept.items() {
      (old best).kept.items().has(star) or criteria.admits(star, star.position().point())
    }
  }

  claim if succeeds and criteria.clearance is none {
    every star in stars {
      if criteria.admits(star, star.position().point()) { is_settled(best, star) }
    }
  }

  usable = sift(pager, criteria, best, stars, edit effort)
  consider(edit best, usable)
}

// Returns those of a leaf's stars that meet the criteria, unless they're too faint to matter.
fn sift(
  pager: Pager,
  criteria: Criteria,
  best: Shortlist,
  stars: [Star],
  edit effort: Effort,
) -> List<Star> {
  claim if succeeds {
    every star: Star { result.count_of(star) <= stars.count_of(star) }
  }

  claim if succeeds {
    every star in result { criteria.admits(star, star.position().point()) }
  }

  claim if succeeds and criteria.clearance is none {
    every star in stars {
      if best.is_improved_by(star) and criteria.admits(star, star.position().point()) {
        result.has(star)
      }
    }
  }

  claim if succeeds and reads_are_true() and pager.is_sound() {
    every star in stars {
      result.has(star) == (best.is_improved_by(star) and criteria.accepts(star, pager.stars()))
    }
  }

  admitted =
    stars.filter(star => best.wants(star) and criteria.admits(star, star.position().point()))
  clearance = criteria.clearance else return admitted
  crowding.uncrowded(pager, clearance, admitted, edit effort.pages_read)
}

fn consider(edit best: Shortlist, stars: [Star]) {
  claim best.limit == old best.limit
  claim every star: Star {
    best.kept.items().count_of(star)
      <= (old best).kept.items().count_of(star) + stars.count_of(star)
  }

  claim every star in best.kept.items() { (old best).kept.items().has(star) or stars.has(star) }

  claim every star: Star {
    if is_settled(old best, star) { is_settled(best, star) }
  }

  claim every star in stars { is_settled(best, star) }

  for at, star in stars {
    invariant every kept: Star {
      best.kept.items().count_of(kept)
        <= (old best).kept.items().count_of(kept) + stars[..at].count_of(kept)
    }

    // A later star can push an earlier one off the shortlist, but never makes it wanted again.
    invariant every done in stars[..at] { is_settled(best, done) }

    if best.wants(star) { best.add(star) }
  }
}

// The star is on the shortlist, or wouldn't improve it.
spec fn is_settled(best: Shortlist, star: Star) -> Bool {
  best.kept.items().has(star) or not best.is_improved_by(star)
}
