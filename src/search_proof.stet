// Why a search of a sound catalog gives what a full scan would.
part of search

// This proof holds so long as the catalog is sound, and the disk gives back what was saved.
spec fn is_trusted(pager: Pager) -> Bool { reads_are_true() and pager.is_sound() }

spec fn Visit.stars(self, pages: Pages) -> [Star] { stars_in(pages, @link, @region) }

spec fn Visit.is_sound(self, pages: Pages) -> Bool {
  opaque
  is_sound(pages, @link, @region) and every star in @stars(pages) { @region.covers(star) }
}

spec fn unread(pages: Pages, visits: [Visit]) -> [Star] {
  visits.flat_map(visit => visit.stars(pages))
}

spec fn visit_to(tree: Link?, region: Region) -> [Visit] {
  if tree is some(link) { [Visit { link, region }] } else { [] }
}

spec fn visits_to_faces(faces: [Link?; 8], end: Int) -> [Visit] {
  if 0 < end <= 8 {
    visits_to_faces(faces, end - 1) + visit_to(faces[end - 1], Region.face(end - 1))
  } else {
    []
  }
}

spec fn visits_to_quarters(links: [Link?; 4], region: Region, end: Int) -> [Visit] {
  if 0 < end <= 4 and region.can_split() {
    visits_to_quarters(links, region, end - 1) + visit_to(links[end - 1], region.quarter(end - 1))
  } else {
    []
  }
}

// The stars that are kept or still to be read come from the catalog, none more than once. Those
// that are kept meet the criteria, and any other that does wouldn't improve the answer.
spec fn accounts_for(all: [Star], criteria: Criteria, best: Shortlist, left: [Star]) -> Bool {
  (every star: Star {
    best.kept.items().count_of(star) + left.count_of(star) <= all.count_of(star)
  })
    and (every star in best.kept.items() { criteria.accepts(star, all) })
    and every star in all {
      not criteria.accepts(star, all) or is_settled(best, star) or left.count_of(star) > 0
    }
}

spec fn is_on_course(sky: Forest, criteria: Criteria, best: Shortlist, waiting: [Visit]) -> Bool {
  opaque
  (every visit in waiting { visit.is_sound(sky.pages) })
    and accounts_for(sky.stars(), criteria, best, unread(sky.pages, waiting))
}

proof fn faces_hold_all(sky: Forest, end: Int) {
  require sky.has_sound_trees(), 0 <= end <= 8
  decreases end
  claim unread(sky.pages, visits_to_faces(sky.header.faces, end)) == sky.stars_before(end)
  claim every visit in visits_to_faces(sky.header.faces, end) { visit.is_sound(sky.pages) }

  if end > 0 {
    faces_hold_all(sky, end - 1)
    prove every star in sky.stars_at(end - 1) { Region.face(end - 1).covers(star) }
  }
}

proof fn same_unread(pages: Pages, a: [Visit], b: [Visit]) {
  require is_permutation(a, b)
  claim every star: Star {
    unread(pages, a).count_of(star) == unread(pages, b).count_of(star)
  } by {
    // Each side is a sum over its visits, and a sum doesn't depend on their order.
    counted(pages, a, star)
    counted(pages, b, star)
  }
}

proof fn counted(pages: Pages, visits: [Visit], star: Star) {
  claim unread(pages, visits).count_of(star)
    == visits.sum(visit => visit.stars(pages).count_of(star))
}

proof fn began(sky: Forest, criteria: Criteria, best: Shortlist, waiting: [Visit]) {
  require sky.has_sound_trees(), best.kept.size == 0
  require is_permutation(waiting, visits_to_faces(sky.header.faces, 8))
  claim is_on_course(sky, criteria, best, waiting)

  faces_hold_all(sky, 8)
  same_unread(sky.pages, waiting, visits_to_faces(sky.header.faces, 8))
}

proof fn reordered(sky: Forest, criteria: Criteria, best: Shortlist, was: [Visit], now: [Visit]) {
  require is_on_course(sky, criteria, best, was), is_permutation(now, was)
  claim is_on_course(sky, criteria, best, now)

  same_unread(sky.pages, now, was)
}

// The next visit has a page to read, unless it's skipped, and then nothing is lost.
proof fn chose(
  sky: Forest,
  criteria: Criteria,
  best: Shortlist,
  was: [Visit],
  rest: [Visit],
  visit: Visit,
) {
  require is_on_course(sky, criteria, best, was), is_permutation(rest + [visit], was)
  claim is_on_course(sky, criteria, best, rest + [visit])
  claim sky.pages.node_at(visit.link.page) is not none
  claim if visit.skip_reason(criteria, best) is not none { is_on_course(sky, criteria, best, rest) }

  reordered(sky, criteria, best, was, rest + [visit])
  has_a_node(sky, criteria, best, rest, visit)
  if visit.skip_reason(criteria, best) is not none { skipped(sky, criteria, best, rest, visit) }
}

// The shortlist has gained only those of `stars` that meet the criteria, and wants no more of them.
spec fn has_considered(
  all: [Star],
  criteria: Criteria,
  was: Shortlist,
  now: Shortlist,
  stars: [Star],
) -> Bool {
  (every star: Star {
    now.kept.items().count_of(star) <= was.kept.items().count_of(star) + stars.count_of(star)
  })
    and (every star in now.kept.items() {
      was.kept.items().has(star) or criteria.accepts(star, all)
    })
    and (every star: Star {
      if is_settled(was, star) { is_settled(now, star) }
    })
    and every star in stars {
      if criteria.accepts(star, all) { is_settled(now, star) }
    }
}

// A visit is finished once its stars have been considered, or none of them could help.
proof fn finished(
  sky: Forest,
  criteria: Criteria,
  was: Shortlist,
  now: Shortlist,
  waiting: [Visit],
  visit: Visit,
) {
  require is_on_course(sky, criteria, was, waiting + [visit])
  require has_considered(sky.stars(), criteria, was, now, visit.stars(sky.pages))
  claim is_on_course(sky, criteria, now, waiting)

  prove unread(sky.pages, waiting + [visit]) == unread(sky.pages, waiting) + visit.stars(sky.pages)
}

proof fn skipped(sky: Forest, criteria: Criteria, best: Shortlist, waiting: [Visit], visit: Visit) {
  require is_on_course(sky, criteria, best, waiting + [visit]),
    visit.skip_reason(criteria, best) is not none
  claim is_on_course(sky, criteria, best, waiting)

  prove visit.is_sound(sky.pages)

  finished(sky, criteria, best, best, waiting, visit)
}

proof fn has_a_node(
  sky: Forest,
  criteria: Criteria,
  best: Shortlist,
  waiting: [Visit],
  visit: Visit,
) {
  require is_on_course(sky, criteria, best, waiting + [visit])
  claim sky.pages.node_at(visit.link.page) is not none
}

proof fn quarters_hold_all(pages: Pages, visit: Visit, links: [Link?; 4]) {
  require visit.is_sound(pages), pages.node_at(visit.link.page) == :branch(links)

  spec quarters = visits_to_quarters(links, visit.region, 4)
  claim unread(pages, quarters) == visit.stars(pages)
  claim every below in quarters { below.is_sound(pages) }

  unfold visits_to_quarters(links, visit.region, 4) 5
  prove every quarter in 0..4 {
    every below in visit_to(links[quarter], visit.region.quarter(quarter)) { below.is_sound(pages) }
  } by {
    quarter_is_sound(pages, visit, links, quarter)
  }
}

proof fn quarter_is_sound(pages: Pages, visit: Visit, links: [Link?; 4], quarter: Quarter) {
  require visit.is_sound(pages), pages.node_at(visit.link.page) == :branch(links)
  claim visit.region.can_split()
    and every below in visit_to(links[quarter], visit.region.quarter(quarter)) {
      below.is_sound(pages)
    }

  prove every star in stars_in(pages, links[quarter], visit.region.quarter(quarter)) {
    visit.region.quarter(quarter).covers(star)
  } by {
    region.quarter_covers(visit.region, quarter, star)
  }
}

proof fn descended(
  sky: Forest,
  criteria: Criteria,
  best: Shortlist,
  rest: [Visit],
  visit: Visit,
  links: [Link?; 4],
  waiting: [Visit],
) {
  spec quarters = visits_to_quarters(links, visit.region, 4)

  require is_on_course(sky, criteria, best, rest + [visit]),
    sky.pages.node_at(visit.link.page) == :branch(links)
  require is_permutation(waiting, rest + quarters)

  claim is_on_course(sky, criteria, best, waiting)

  quarters_hold_all(sky.pages, visit, links)
  prove unread(sky.pages, rest + quarters) == unread(sky.pages, rest + [visit])
  reordered(sky, criteria, best, rest + quarters, waiting)
}

proof fn ended(sky: Forest, criteria: Criteria, best: Shortlist, ranked: [Star]) {
  require are_unique(sky.stars()), is_on_course(sky, criteria, best, [])
  require is_permutation(ranked, best.kept.items())
  require every i in 1..ranked.size { not ranked[i].outshines(ranked[i - 1]) }
  claim is_full_scan(ranked, sky.stars(), best.limit, star => criteria.accepts(star, sky.stars()))

  prove every star in ranked { ranked.count_of(star) == 1 }
}
