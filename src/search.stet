// Finding the brightest stars in a circle.
//
// Triangles are visited in order of their brightest stars, so the answer fills up with bright stars
// early, and the triangles that are left can be skipped unread.
import ./page { Link }
import ./pager { Pager }
import ./region { Region }
import ./shortlist { Limit, Shortlist }
import ./sky { Circle, Point }
import ./star { Star }

// `stars` is brightest first. The rest says how much work it took.
pub data Answer { stars: List<Star>, effort: Effort }
pub data Effort { pages_read: Size = 0, skipped_outside: Size = 0, skipped_faint: Size = 0 }

data Visit { link: Link, region: Region }

fn is_brighter(a: Visit, b: Visit) -> Bool { a.link.brightest.outshines(b.link.brightest) }

// The star is in the visit's region, and is no brighter than its link says that any there is.
spec fn Visit.may_hold(self, star: Star, point: Point) -> Bool {
  not star.outshines(@link.brightest)
    and (if @region is :triangle(triangle) { triangle.covers(point) } else { true })
}

type SkipReason = outside | faint

fn Visit.skip_reason(self, circle: Circle, best: Shortlist) -> SkipReason? {
  // A triangle is skipped only if it can't improve the answer.
  claim every star: Star {
    every point: Point {
      if result is not none and @may_hold(star, point) {
        not (circle.contains(point) and best.is_improved_by(star))
      }
    }
  }

  if @region is :triangle(triangle) and triangle.misses(circle) { return :outside }
  if not best.wants(@link.brightest) { return :faint }
  none
}

pub fn brightest_in(pager: Pager, circle: Circle, limit: Limit) -> Answer {
  var waiting = Heap<Visit>(), best = Shortlist(limit), effort = Effort {}
  for face, tree in pager.header.faces {
    if tree is some(link) {
      waiting.push(Visit { link, region: Region.face(face) }, is_brighter)
    }
  }

  while waiting.pop(is_brighter) is some(visit) {
    match visit.skip_reason(circle, best) {
      some(:outside) => effort.skipped_outside += 1
      some(:faint) => effort.skipped_faint += 1
      none => {
        effort.pages_read += 1
        match pager.read(visit.link) {
          :leaf(stars) => consider(edit best, circle, stars)
          :branch(links) => for quarter, tree in links {
            link = tree else continue
            waiting.push(Visit { link, region: visit.region.quarter(quarter) }, is_brighter)
          }
        }
      }
    }
  }

  Answer { stars: best.ranked(), effort }
}

fn consider(edit best: Shortlist, circle: Circle, stars: [Star]) {
  for star in stars {
    if best.wants(star) and circle.contains(star.position.point()) { best.add(star) }
  }
}
