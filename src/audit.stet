// Reads a whole catalog, and checks that it's laid out as searches and changes expect.
must only panic explicitly

import ./page { Link }
import ./page_file { Damage, PageNumber }
import ./pager { Pager }
import ./region { Address, Region, all_numbers }
import ./star { Star }
import ./tree { LostStar, check_can_branch }
import ./triangle { Quarter, face_of }

pub data Summary { stars: Size, pages: Size, free_pages: Size }

// A branch on the way down to a node, and the quarter of it that the node is in.
data Fork { region: Region, quarter: Quarter } where region.can_split()

// Fails at the first fault. Reading a page checks its checksum, and its link's stamp, count and
// brightest star, so those aren't checked again here.
pub fn check(pager: Pager) -> Summary {
  var seen = Set.of<PageNumber>([0]), filed = List<Star>()
  for face, tree in pager.header.faces {
    stars = check_tree(pager, tree, Region.face(face), [], edit seen)
    if stars.first_where(star => face_of(star.position().point()) != face) is some(star) {
      fail LostStar { number: star.number }
    }

    filed.append(stars)
  }

  count = filed.size
  check_same_stars(filed, check_tree(pager, pager.header.index, all_numbers, [], edit seen))

  var free_pages = 0, next = pager.header.first_free, stamp = pager.header.first_free_stamp
  while next is some(page) {
    visit_once(pager, page, edit seen)
    free = pager.read_free(page, stamp)
    (next, stamp) = (free.next, free.next_stamp)
    free_pages += 1
  }

  for page in 0..pager.header.page_count {
    if not seen.has(page) { fail Damage.page(page) }
  }

  Summary { stars: count, pages: pager.header.page_count, free_pages }
}

// A page that two links lead to, or that the header doesn't count, is damage.
fn visit_once(pager: Pager, page: PageNumber, edit seen: Set<PageNumber>) {
  if page >= pager.header.page_count or seen.has(page) { fail Damage.page(page) }
  seen.add(page)
}

// Returns the tree's stars.
fn check_tree(
  pager: Pager,
  tree: Link?,
  region: Region,
  forks: [Fork],
  edit seen: Set<PageNumber>,
) -> List<Star> {
  link = tree else return []
  visit_once(pager, link.page, edit seen)
  match take pager.read(link) {
    :leaf(stars) => {
      if stars.size > pager.header.capacity { fail Damage.page(link.page) }
      for star in stars { check_place(star, forks) }
      stars
    }
    :branch(links) => {
      if 2 * link.count <= pager.header.capacity { fail Damage.page(link.page) }
      check_can_branch(link.page, region)
      var stars = List<Star>()
      for quarter, below in links {
        fork = Fork { region, quarter }
        stars.append(check_tree(pager, below, region.quarter(quarter), forks + [fork], edit seen))
      }

      stars
    }
  }
}

fn check_place(star: Star, forks: [Fork]) {
  address = Address.of(star)
  if forks.any(fork => fork.region.quarter_of(address) != fork.quarter) {
    fail LostStar { number: star.number }
  }
}

// Each number has to be in the triangles once and in the index once, with the same details.
fn check_same_stars(take filed: List<Star>, take indexed: List<Star>) {
  filed.sort_by_int(star => star.number)
  indexed.sort_by_int(star => star.number)
  for at, star in filed {
    is_repeat = at > 0 and filed[at - 1].number == star.number
    other = indexed.get(at) else fail LostStar { number: star.number }
    if is_repeat or other != star { fail LostStar { number: min(star.number, other.number) } }
  }

  if indexed.get(filed.size) is some(extra) { fail LostStar { number: extra.number } }
}
