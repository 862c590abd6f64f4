// The steps that a change to a tree is made of, and why each keeps it sound.
import ./layout {
  Job, is_sound, is_sound_under, is_tree, owns, pages_in, pages_under, stars_in, stars_under,
  sums_up, trades,
}
import ./page { Link, Node, max_capacity }
import ./page_file { PageNumber }
import ./page_slots { Pages }
import ./region { DigitCount, Region, digit_of }
import ./star { Star, StarNumber }
import ./triangle { Quarter }

pub spec fn is_same_tree(before: Pages, after: Pages, tree: Link?, region: Region) -> Bool {
  stars_in(after, tree, region) == stars_in(before, tree, region)
    and pages_in(after, tree, region) == pages_in(before, tree, region)
    and is_sound(after, tree, region) == is_sound(before, tree, region)
}

// The pages that were in use, other than these, are as they were.
pub spec fn spares(before: Pages, used: [PageNumber], after: Pages) -> Bool {
  every page: PageNumber {
    if before.is_in_use(page) and used.count_of(page) == 0 { after.at(page) == before.at(page) }
  }
}

// A tree depends only on its own pages.
pub proof fn is_untouched(before: Pages, after: Pages, tree: Link?, region: Region) {
  require every page in pages_in(before, tree, region) { after.at(page) == before.at(page) }
  decreases (region.levels_below(), 1)
  claim is_same_tree(before, after, tree, region)

  if tree is some(link) and before.node_at(link.page) is some(node) {
    is_untouched_under(before, after, node, region)
  }
}

pub proof fn is_untouched_under(before: Pages, after: Pages, node: Node, region: Region) {
  require every page in pages_under(before, node, region) { after.at(page) == before.at(page) }
  decreases (region.levels_below(), 0)
  claim stars_under(after, node, region) == stars_under(before, node, region)
  claim pages_under(after, node, region) == pages_under(before, node, region)
  claim is_sound_under(after, node, region) == is_sound_under(before, node, region)

  if node is :branch(links) and region.can_split() {
    is_untouched(before, after, links[0], region.quarter(0))
    is_untouched(before, after, links[1], region.quarter(1))
    is_untouched(before, after, links[2], region.quarter(2))
    is_untouched(before, after, links[3], region.quarter(3))
  }
}

// Taking out a tree's top page makes it a draft, with the same stars.
pub proof fn taken_out(before: Pages, link: Link, region: Region) {
  require is_tree(before, link, region)

  spec after = before.with_slot(link.page, :in_hand)
  claim sums_up(link, stars_in(before, link, region))
  claim before.node_at(link.page) is some(node)
    and Job.on(before, link, region).has_draft(after, link.page, node)
    and stars_under(after, node, region) == stars_in(before, link, region)

  if before.node_at(link.page) is some(node) { is_untouched_under(before, after, node, region) }
}

// Writing a draft makes it a tree, with the same stars.
pub proof fn written(job: Job, before: Pages, link: Link, node: Node) {
  require job.has_draft(before, link.page, node)
  require sums_up(link, stars_under(before, node, job.region))

  spec after = before.with_slot(link.page, :stored(node))
  claim job.is_done(after, link)
  claim stars_in(after, link, job.region) == stars_under(before, node, job.region)

  is_untouched_under(before, after, node, job.region)
}

// Each quarter of a draft is a tree, which shares no page with the rest.
pub proof fn quarter_is_tree(
  job: Job,
  pages: Pages,
  page: PageNumber,
  links: [Link?; 4],
  quarter: Quarter,
) {
  require job.has_draft(pages, page, :branch(links))
  claim job.region.can_split() and is_tree(pages, links[quarter], job.region.quarter(quarter))

  quarter_is_part(pages, links, quarter, job.region)
}

proof fn quarter_is_part(pages: Pages, links: [Link?; 4], quarter: Quarter, region: Region) {
  require region.can_split()
  claim every page: PageNumber {
    pages_in(pages, links[quarter], region.quarter(quarter)).count_of(page)
      <= pages_under(pages, :branch(links), region).count_of(page)
  }
}

// When one quarter of a draft loses and gains some stars, the draft loses and gains just those.
pub proof fn quarter_replaced(
  job: Job,
  page: PageNumber,
  quarter: Quarter,
  before: Pages,
  was: [Link?; 4],
  after: Pages,
  now: [Link?; 4],
  lost: [Star],
  gained: [Star],
) {
  spec region = job.region
  spec part = job.region.quarter(quarter)

  require job.has_draft(before, page, :branch(was)), region.can_split()
  require every other in 0..4 { other == quarter or now[other] == was[other] }
  require Job.on(before, was[quarter], part).is_done(after, now[quarter])
  require is_permutation(
    stars_in(after, now[quarter], part) + lost,
    stars_in(before, was[quarter], part) + gained,
  )
  require every star in gained { region.files_in(quarter, star) }

  claim job.has_draft(after, page, :branch(now))
  claim is_permutation(
    stars_under(after, :branch(now), region) + lost,
    stars_under(before, :branch(was), region) + gained,
  )

  prove every other in 0..4 {
    if other != quarter {
      is_same_tree(before, after, was[other], region.quarter(other))
    }
  } by {
    sibling_is_untouched(before, after, was, quarter, other, region)
  }

  quarters_add_up(before, was, after, now, quarter, region)
  quarter_is_part(before, was, quarter, region)
  part_traded(
    job.start,
    job.used,
    before,
    pages_in(before, was[quarter], part),
    [page] + pages_under(before, :branch(was), region),
    after,
    pages_in(after, now[quarter], part),
    [page] + pages_under(after, :branch(now), region),
  )
  still_sound(before, was, after, now, quarter, region, lost, gained)

  // The other quarters are as they were, so the whole changes just as this one does.
  same_change(
    stars_in(before, was[quarter], part),
    stars_in(after, now[quarter], part),
    stars_under(before, :branch(was), region),
    stars_under(after, :branch(now), region),
    lost,
    gained,
  )
}

proof fn still_sound(
  before: Pages,
  was: [Link?; 4],
  after: Pages,
  now: [Link?; 4],
  quarter: Quarter,
  region: Region,
  lost: [Star],
  gained: [Star],
) {
  spec part = region.quarter(quarter)

  require region.can_split(), is_sound_under(before, :branch(was), region)
  require every other in 0..4 {
    other == quarter
      or (now[other] == was[other]
        and is_same_tree(before, after, was[other], region.quarter(other)))
  }

  require is_sound(after, now[quarter], part)
  require is_permutation(
    stars_in(after, now[quarter], part) + lost,
    stars_in(before, was[quarter], part) + gained,
  )
  require every star in gained { region.files_in(quarter, star) }

  claim is_sound_under(after, :branch(now), region)
}

pub proof fn no_other_star(was: [Star], now: [Star], lost: [Star], gained: [Star]) {
  require is_permutation(now + lost, was + gained)
  claim every star in now { was.has(star) or gained.has(star) }
}

pub proof fn same_change(
  part_was: [Star],
  part_now: [Star],
  was: [Star],
  now: [Star],
  lost: [Star],
  gained: [Star],
) {
  require is_permutation(part_now + lost, part_was + gained)
  require is_permutation(now + part_was, was + part_now)
  claim is_permutation(now + lost, was + gained)
}

proof fn sibling_is_untouched(
  before: Pages,
  after: Pages,
  links: [Link?; 4],
  quarter: Quarter,
  other: Quarter,
  region: Region,
) {
  require region.can_split(),
    owns(before, pages_under(before, :branch(links), region)),
    other != quarter
  require spares(before, pages_in(before, links[quarter], region.quarter(quarter)), after)
  claim is_same_tree(before, after, links[other], region.quarter(other))

  prove every used: PageNumber {
    pages_in(before, links[quarter], region.quarter(quarter)).count_of(used)
        + pages_in(before, links[other], region.quarter(other)).count_of(used)
      <= Int(before.is_in_use(used))
  }

  is_untouched(before, after, links[other], region.quarter(other))
}

proof fn quarters_add_up(
  before: Pages,
  was: [Link?; 4],
  after: Pages,
  now: [Link?; 4],
  quarter: Quarter,
  region: Region,
) {
  require region.can_split()
  require every other in 0..4 {
    other == quarter
      or (now[other] == was[other]
        and is_same_tree(before, after, was[other], region.quarter(other)))
  }

  spec part = region.quarter(quarter)
  claim is_permutation(
    stars_under(after, :branch(now), region) + stars_in(before, was[quarter], part),
    stars_under(before, :branch(was), region) + stars_in(after, now[quarter], part),
  )
  claim every page: PageNumber {
    pages_under(after, :branch(now), region).count_of(page)
        + pages_in(before, was[quarter], part).count_of(page)
      == pages_under(before, :branch(was), region).count_of(page)
        + pages_in(after, now[quarter], part).count_of(page)
  }

  cases quarter
}

// A trade by a part is a further trade by the whole that it's in.
proof fn part_traded(
  start: Pages,
  used: [PageNumber],
  before: Pages,
  part_was: [PageNumber],
  was: [PageNumber],
  after: Pages,
  part_now: [PageNumber],
  now: [PageNumber],
) {
  require trades(start, used, before, was), trades(before, part_was, after, part_now)
  require every page: PageNumber {
    part_was.count_of(page) <= was.count_of(page)
      and now.count_of(page) + part_was.count_of(page)
        == was.count_of(page) + part_now.count_of(page)
  }

  claim trades(start, used, after, now)
}

// A draft with no pages below it can be given any other such node that fits.
pub proof fn swapped(job: Job, pages: Pages, page: PageNumber, was: Node, now: Node) {
  require job.has_draft(pages, page, was), is_bare(was), is_bare(now)
  claim match now {
    :leaf(stars) => job.has_draft(pages, page, now) == (stars.size <= max_capacity)
    :branch(_) => job.has_draft(pages, page, now) == job.region.can_split()
  }
}

pub spec fn is_bare(node: Node) -> Bool {
  if node is :branch(links) {
    every quarter in 0..4 { links[quarter] is none }
  } else {
    true
  }
}

// Freeing a draft that has no stars leaves an empty tree.
pub proof fn freed(job: Job, pages: Pages, page: PageNumber, node: Node, next: PageNumber?) {
  require job.has_draft(pages, page, node), stars_under(pages, node, job.region).size == 0
  claim job.is_done(pages.with_slot(page, :free(next)), none)

  prove is_bare(node)
}

// A draft with nothing below it is as good as an empty leaf.
pub proof fn emptied(job: Job, pages: Pages, page: PageNumber, node: Node) {
  require job.has_draft(pages, page, node), is_bare(node)
  claim job.has_draft(pages, page, :leaf([]))
}

// A star can only be in the quarter that it belongs to.
pub proof fn is_in_its_quarter(
  pages: Pages,
  links: [Link?; 4],
  region: Region,
  quarter: Quarter,
  star: Star,
) {
  require is_sound_under(pages, :branch(links), region), region.files_in(quarter, star)
  claim region.can_split()
    and stars_under(pages, :branch(links), region).has(star)
      == stars_in(pages, links[quarter], region.quarter(quarter)).has(star)

  prove every other in 0..4 { other == quarter or not region.files_in(other, star) }
}

// In the index, a number alone says which quarter a star is in.
pub proof fn is_under_its_digit(
  pages: Pages,
  links: [Link?; 4],
  place: DigitCount,
  number: StarNumber,
) {
  spec region = Region.numbers(place)

  require is_sound_under(pages, :branch(links), region)

  claim region.can_split() and every star: Star {
    if star.number == number {
      stars_under(pages, :branch(links), region).has(star)
        == stars_in(pages, links[digit_of(number, place)], region.quarter(digit_of(number, place)))
          .has(star)
    }
  }
}

// A node's own links are enough to tell its count and its brightest star.
pub proof fn summed_up(pages: Pages, node: Node, region: Region) {
  require is_sound_under(pages, node, region)

  spec stars = stars_under(pages, node, region)
  claim node.count() == stars.size
  claim if node.brightest() is some(best) {
    stars.has(best) and every star in stars { not star.outshines(best) }
  }
}
