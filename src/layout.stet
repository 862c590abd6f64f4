// What it means for a tree to be laid out soundly in the pages. This is all for proofs.
import ./page { Link, Node, max_capacity }
import ./page_file { PageNumber }
import ./page_slots { Pages }
import ./region { Region }
import ./star { Star }

// What a full scan of the tree would find.
pub spec fn stars_in(pages: Pages, tree: Link?, region: Region) -> [Star] {
  decreases (region.levels_below(), 1)

  link = tree else return []
  node = pages.node_at(link.page) else return []
  stars_under(pages, node, region)
}

pub spec fn stars_under(pages: Pages, node: Node, region: Region) -> [Star] {
  decreases (region.levels_below(), 0)

  match node {
    :leaf(stars) => stars
    :branch(_) if not region.can_split() => []
    :branch(links) => stars_in(pages, links[0], region.quarter(0))
      + stars_in(pages, links[1], region.quarter(1))
      + stars_in(pages, links[2], region.quarter(2))
      + stars_in(pages, links[3], region.quarter(3))
  }
}

// The pages that such a scan would read.
pub spec fn pages_in(pages: Pages, tree: Link?, region: Region) -> [PageNumber] {
  decreases (region.levels_below(), 1)

  link = tree else return []
  node = pages.node_at(link.page) else return [link.page]
  [link.page] + pages_under(pages, node, region)
}

pub spec fn pages_under(pages: Pages, node: Node, region: Region) -> [PageNumber] {
  decreases (region.levels_below(), 0)

  match node {
    :leaf(_) => []
    :branch(_) if not region.can_split() => []
    :branch(links) => pages_in(pages, links[0], region.quarter(0))
      + pages_in(pages, links[1], region.quarter(1))
      + pages_in(pages, links[2], region.quarter(2))
      + pages_in(pages, links[3], region.quarter(3))
  }
}

// The link has the right count and the right brightest star.
pub spec fn sums_up(link: Link, stars: [Star]) -> Bool {
  link.count == stars.size
    and stars.has(link.brightest)
    and every star in stars { not star.outshines(link.brightest) }
}

// Every link in the tree sums up the stars below it, every star is in the quarter that it belongs
// to at each level, and no leaf has more stars than fit in a page.
pub spec fn is_sound(pages: Pages, tree: Link?, region: Region) -> Bool {
  decreases (region.levels_below(), 1)

  link = tree else return true
  node = pages.node_at(link.page) else return false
  sums_up(link, stars_under(pages, node, region)) and is_sound_under(pages, node, region)
}

pub spec fn is_sound_under(pages: Pages, node: Node, region: Region) -> Bool {
  decreases (region.levels_below(), 0)

  match node {
    :leaf(stars) => stars.size <= max_capacity
    :branch(links) => region.can_split() and every quarter in 0..4 {
      is_sound(pages, links[quarter], region.quarter(quarter))
        and every star in stars_in(pages, links[quarter], region.quarter(quarter)) {
          region.files_in(quarter, star)
        }
    }
  }
}

// These pages are in use, and none is listed twice.
pub spec fn owns(pages: Pages, used: [PageNumber]) -> Bool {
  every page: PageNumber { used.count_of(page) <= Int(pages.is_in_use(page)) }
}

// Something that used the pages in `was` uses those in `now` instead. It has left alone the pages
// that others use, and has freed whichever it no longer needs.
pub spec fn trades(before: Pages, was: [PageNumber], after: Pages, now: [PageNumber]) -> Bool {
  every page: PageNumber {
    if before.is_in_use(page) and was.count_of(page) == 0 {
      after.at(page) == before.at(page) and now.count_of(page) == 0
    } else {
      now.count_of(page) == Int(after.is_in_use(page))
    }
  }
}

// A tree that can be changed safely.
pub spec fn is_tree(pages: Pages, tree: Link?, region: Region) -> Bool {
  opaque
  is_sound(pages, tree, region) and owns(pages, pages_in(pages, tree, region))
}

// A piece of work on the pages: to replace whatever used the pages in `used` with a tree for
// `region`.
pub spec data Job { start: Pages, used: [PageNumber], region: Region }

pub spec fn Job.on(start: Pages, tree: Link?, region: Region) -> Job {
  Job { start, used: pages_in(start, tree, region), region }
}

// The job has left a sound tree, and has disturbed no other.
pub spec fn Job.is_done(self, pages: Pages, tree: Link?) -> Bool {
  opaque
  is_sound(pages, tree, @region) and trades(@start, @used, pages, pages_in(pages, tree, @region))
}

// The job has its top page in hand, and only has to write this node there.
pub spec fn Job.has_draft(self, pages: Pages, page: PageNumber, node: Node) -> Bool {
  opaque

  claim if result {
    pages.at(page) == :in_hand and is_sound_under(pages, node, @region)
  }

  pages.at(page) == :in_hand
    and is_sound_under(pages, node, @region)
    and trades(@start, @used, pages, [page] + pages_under(pages, node, @region))
}
