// A tree of pages, in which each star is in the one leaf that its regions lead to.
//
// A function that changes a tree takes the link to it, or none if it's empty, and returns the link
// that replaces that one. Its claim says which `Job` it does. Those words are defined in
// layout.stet, and a `job` parameter is only there for the proofs.
must only panic explicitly

import ./layout { Job, is_sound, is_tree, stars_in, stars_under, sums_up }
import ./lemmas
import ./page { Capacity, Link, Node }
import ./page_file { Damage, PageNumber }
import ./pager { Pager, reads_are_true }
import ./region { Address, DigitCount, Region, all_numbers, digit_of, known_address }
import ./star { Star, StarNumber }

// A star isn't where it should be filed, so the catalog is damaged.
pub data LostStar { number: StarNumber }

// Only a damaged tree has a branch, or more than one star, where there's nothing left to split by.
// This also ends the way down a tree that leads back to itself.
pub fn check_can_branch(page: PageNumber, region: Region) {
  claim succeeds == region.can_split()

  if not region.can_split() { fail Damage.page(page) }
}

// The tree mustn't have a star with this number already.
pub fn add(edit pager: Pager, tree: Link?, region: Region, star: Star, address: Address) -> Link {
  spec job = Job.on(old pager.pages, tree, region)
  spec had = stars_in(old pager.pages, tree, region)
  spec was_sound = (old pager).is_in_order() and is_tree(old pager.pages, tree, region)
  proved require known_address(star) == address

  // The tree gains this star and no other, stays sound, and disturbs no other tree.
  claim if succeeds and was_sound and reads_are_true() {
    pager.is_in_order()
      and job.is_done(pager.pages, result)
      and is_permutation(stars_in(pager.pages, result, region), had + [star])
  }

  link = tree else return plant(edit pager, region, [star])
  var node = take_out(edit pager, link, region)
  spec taken = pager.pages
  match edit node {
    :leaf(stars) => {
      stars.push(star)
      if stars.size > pager.header.capacity {
        return file_stars(edit pager, link.page, region, stars, proof_only(job))
      }
    }
    :branch(links) => {
      check_can_branch(link.page, region)
      quarter = region.quarter_of(address)
      spec was = links
      proof if was_sound and reads_are_true() {
        lemmas.quarter_is_tree(job, taken, link.page, links, quarter)
      }

      links[quarter] = add(edit pager, links[quarter], region.quarter(quarter), star, address)
      proof if was_sound and reads_are_true() {
        lemmas.quarter_replaced(job, link.page, quarter, taken, was, pager.pages, links, [], [star])
      }
    }
  }

  prove if was_sound and reads_are_true() {
    pager.is_in_order()
      and job.has_draft(pager.pages, link.page, node)
      and is_permutation(stars_under(pager.pages, node, region), had + [star])
  }

  // The new link follows from the old one and this star. `write_node` would go through the whole
  // leaf for each star, which makes a load a third slower, and would panic at a damaged count. It's
  // for changes that may have taken the brightest star away, or altered it.
  brightest = if star.outshines(link.brightest) { star } else { link.brightest }
  count = Size.of(link.count + 1) else fail Damage.page(link.page)
  grown = Link { page: link.page, stamp: pager.stamp, count, brightest }
  proof if was_sound and reads_are_true() { lemmas.written(job, pager.pages, grown, node) }
  pager.write(link.page, node)
  grown
}

// The tree has to have the star.
pub fn remove(
  edit pager: Pager,
  tree: Link?,
  region: Region,
  star: Star,
  address: Address,
) -> Link? {
  spec job = Job.on(old pager.pages, tree, region)
  spec had = stars_in(old pager.pages, tree, region)
  spec was_sound = (old pager).is_in_order() and is_tree(old pager.pages, tree, region)
  proved require known_address(star) == address

  // The tree loses this star and no other, stays sound, and disturbs no other tree.
  claim if succeeds and was_sound and reads_are_true() {
    pager.is_in_order()
      and job.is_done(pager.pages, result)
      and is_permutation(stars_in(pager.pages, result, region) + [star], had)
  }

  // A star that's there is always found.
  claim if fails LostStar and was_sound and reads_are_true() { not had.has(star) }

  link = tree else fail LostStar { number: star.number }
  var node = take_out(edit pager, link, region)
  spec taken = pager.pages
  match edit node {
    :leaf(stars) => {
      spec was = stars
      _ = stars.swap_remove(stars.find(star) else fail LostStar { number: star.number })
      proof if was_sound and reads_are_true() {
        lemmas.swapped(job, taken, link.page, :leaf(was), :leaf(stars))
      }
    }
    :branch(links) => {
      check_can_branch(link.page, region)
      quarter = region.quarter_of(address)
      spec was = links
      proof if was_sound and reads_are_true() {
        lemmas.quarter_is_tree(job, taken, link.page, links, quarter)
        lemmas.is_in_its_quarter(taken, links, region, quarter, star)
      }

      links[quarter] = remove(edit pager, links[quarter], region.quarter(quarter), star, address)
      proof if was_sound and reads_are_true() {
        lemmas.quarter_replaced(job, link.page, quarter, taken, was, pager.pages, links, [star], [])
      }
    }
  }

  prove if was_sound and reads_are_true() {
    pager.is_in_order()
      and job.has_draft(pager.pages, link.page, node)
      and is_permutation(stars_under(pager.pages, node, region) + [star], had)
  }

  write_shrunk(edit pager, link.page, region, node, proof_only(job))
}

// Puts `updated` where `star` is, so no page splits or rejoins. The tree has to have `star`.
pub fn update(
  edit pager: Pager,
  tree: Link?,
  region: Region,
  star: Star,
  updated: Star,
  address: Address,
) -> Link {
  spec job = Job.on(old pager.pages, tree, region)
  spec had = stars_in(old pager.pages, tree, region)
  spec was_sound = (old pager).is_in_order() and is_tree(old pager.pages, tree, region)
  proved require known_address(star) == address and known_address(updated) == address

  // The tree changes this star and no other, stays sound, and disturbs no other tree.
  claim if succeeds and was_sound and reads_are_true() {
    pager.is_in_order()
      and job.is_done(pager.pages, result)
      and is_permutation(stars_in(pager.pages, result, region) + [star], had + [updated])
  }

  claim if fails LostStar and was_sound and reads_are_true() { not had.has(star) }

  link = tree else fail LostStar { number: star.number }
  var node = take_out(edit pager, link, region)
  spec taken = pager.pages
  match edit node {
    :leaf(stars) => {
      spec was = stars
      at = stars.find(star) else fail LostStar { number: star.number }
      stars[at] = updated
      proof if was_sound and reads_are_true() {
        lemmas.swapped(job, taken, link.page, :leaf(was), :leaf(stars))
      }
    }
    :branch(links) => {
      check_can_branch(link.page, region)
      quarter = region.quarter_of(address)
      spec was = links
      proof if was_sound and reads_are_true() {
        lemmas.quarter_is_tree(job, taken, link.page, links, quarter)
        lemmas.is_in_its_quarter(taken, links, region, quarter, star)
      }

      links[quarter] =
        update(edit pager, links[quarter], region.quarter(quarter), star, updated, address)
      proof if was_sound and reads_are_true() {
        lemmas.quarter_replaced(
          job,
          link.page,
          quarter,
          taken,
          was,
          pager.pages,
          links,
          [star],
          [updated],
        )
      }
    }
  }

  write_node(edit pager, link.page, node, proof_only(job))
}

// Writes a node that has lost a star. It's freed if it's empty, and rejoined if it's sparse.
fn write_shrunk(
  edit pager: Pager,
  page: PageNumber,
  region: Region,
  take node: Node,
  job: ProofOnly<Job>,
) -> Link? {
  spec was_sound = (old pager).is_in_order() and job.has_draft(old pager.pages, page, old node)
  proved require job.region == region

  // A rejoin loses, repeats and alters no star.
  claim if succeeds and was_sound and reads_are_true() {
    pager.is_in_order()
      and job.is_done(pager.pages, result)
      and is_permutation(
        stars_in(pager.pages, result, region),
        stars_under(old pager.pages, node, region),
      )
  }

  proof if was_sound { lemmas.summed_up(pager.pages, node, region) }
  if node.count() == 0 {
    proof if was_sound {
      lemmas.freed(job, pager.pages, page, node, pager.header.first_free)
    }

    pager.free(page)
    return none
  }

  if node is :branch(_) and is_sparse(node.count(), pager.header.capacity) {
    stars = gather(edit pager, page, region, node, job)

    return write_node(edit pager, page, :leaf(stars), job)
  }

  write_node(edit pager, page, node, job)
}

// Waiting for half a page keeps one star that comes and goes from splitting and rejoining each
// time.
fn is_sparse(count: Int, capacity: Capacity) -> Bool { count <= capacity / 2 }

// Frees the pages below a node, and returns its stars.
fn gather(
  edit pager: Pager,
  page: PageNumber,
  region: Region,
  take node: Node,
  job: ProofOnly<Job>,
) -> List<Star> {
  spec had = stars_under(old pager.pages, old node, region)
  spec was_sound = (old pager).is_in_order() and job.has_draft(old pager.pages, page, old node)
  proved require job.region == region
  claim if succeeds and was_sound and reads_are_true() {
    pager.is_in_order()
      and job.has_draft(pager.pages, page, :leaf([]))
      and is_permutation(result, had)
  }

  var links = match take node {
    :leaf(stars) => {
      proof if was_sound { lemmas.emptied(job, pager.pages, page, :leaf(stars)) }
      return stars
    }
    :branch(below) => copy below
  }

  check_can_branch(page, region)
  var found = List<Star>()
  for quarter in 0..4 {
    invariant every done in 0..quarter { links[done] is none }
    invariant if was_sound and reads_are_true() {
      pager.is_in_order()
        and job.has_draft(pager.pages, page, :branch(links))
        and is_permutation(found + stars_under(pager.pages, :branch(links), region), had)
    }

    spec (before, was) = (pager.pages, links)
    proof if was_sound and reads_are_true() {
      lemmas.quarter_is_tree(job, before, page, was, quarter)
    }

    stars = dissolve(edit pager, links[quarter], region.quarter(quarter))
    links[quarter] = none
    proof if was_sound and reads_are_true() {
      lemmas.quarter_replaced(job, page, quarter, before, was, pager.pages, links, stars, [])
    }

    found.append(stars)
  }

  proof if was_sound and reads_are_true() { lemmas.emptied(job, pager.pages, page, :branch(links)) }
  found
}

// Frees a tree's pages, and returns its stars.
fn dissolve(edit pager: Pager, tree: Link?, region: Region) -> List<Star> {
  spec job = Job.on(old pager.pages, tree, region)
  spec was_sound = (old pager).is_in_order() and is_tree(old pager.pages, tree, region)
  claim if succeeds and was_sound and reads_are_true() {
    pager.is_in_order()
      and job.is_done(pager.pages, none)
      and is_permutation(result, stars_in(old pager.pages, tree, region))
  }

  link = tree else return []
  node = take_out(edit pager, link, region)
  stars = gather(edit pager, link.page, region, node, proof_only(job))
  proof if was_sound and reads_are_true() {
    lemmas.freed(job, pager.pages, link.page, :leaf([]), pager.header.first_free)
  }

  pager.free(link.page)
  stars
}

// Makes a new tree of one or more stars.
fn plant(edit pager: Pager, region: Region, take stars: List<Star>) -> Link {
  spec job = Job.on(old pager.pages, none, region)
  claim if succeeds and reads_are_true() and (old pager).is_in_order() {
    pager.is_in_order()
      and job.is_done(pager.pages, result)
      and is_permutation(stars_in(pager.pages, result, region), stars)
  }

  page = pager.allocate()
  file_stars(edit pager, page, region, stars, proof_only(job))
}

// Writes one or more stars to this page. If they don't fit, it becomes the branch above them, so a
// split leaves the page where it was.
fn file_stars(
  edit pager: Pager,
  page: PageNumber,
  region: Region,
  take stars: List<Star>,
  job: ProofOnly<Job>,
) -> Link {
  spec was_sound = (old pager).is_in_order() and job.has_draft(old pager.pages, page, :leaf([]))
  proved require job.region == region

  // A split loses, repeats and alters no star.
  claim if succeeds and was_sound and reads_are_true() {
    pager.is_in_order()
      and job.is_done(pager.pages, result)
      and is_permutation(stars_in(pager.pages, result, region), stars)
  }

  if stars.size <= pager.header.capacity {
    proof if was_sound and reads_are_true() {
      lemmas.swapped(job, pager.pages, page, :leaf([]), :leaf(stars))
    }

    return write_node(edit pager, page, :leaf(stars), job)
  }

  check_can_branch(page, region)
  groups = divide(stars, region)
  var links: [Link?; 4] = [none; 4]
  proof if was_sound and reads_are_true() {
    lemmas.swapped(job, pager.pages, page, :leaf([]), :branch(links))
  }

  for quarter, group in groups {
    invariant every later in quarter..4 { links[later] is none }
    invariant if was_sound and reads_are_true() {
      pager.is_in_order()
        and job.has_draft(pager.pages, page, :branch(links))
        and is_permutation(
          stars_under(pager.pages, :branch(links), region),
          first_groups(groups, quarter),
        )
    }

    prove first_groups(groups, quarter + 1) == first_groups(groups, quarter) + group by {
      cases quarter
    }

    if group.is_empty() { continue }
    spec (before, was) = (pager.pages, links)
    links[quarter] = plant(edit pager, region.quarter(quarter), group)
    proof if was_sound and reads_are_true() {
      lemmas.quarter_replaced(job, page, quarter, before, was, pager.pages, links, [], group)
    }
  }

  write_node(edit pager, page, :branch(links), job)
}

// Returns the stars that belong in each quarter.
fn divide(stars: [Star], region: Region) -> [List<Star>; 4] {
  require region.can_split()
  claim is_permutation(first_groups(result, 4), stars)
  claim every quarter in 0..4 {
    every star in result[quarter] { region.files_in(quarter, star) }
  }

  var groups = [List<Star>(); 4]
  for at, star in stars {
    invariant is_permutation(first_groups(groups, 4), stars[..at])
    invariant every quarter in 0..4 {
      every filed in groups[quarter] { region.files_in(quarter, filed) }
    }

    groups[region.quarter_of(Address.of(star))].push(star)
  }

  groups
}

spec fn first_groups(groups: [List<Star>; 4], count: Int) -> [Star] {
  (if count > 0 { groups[0] } else { [] })
    + (if count > 1 { groups[1] } else { [] })
    + (if count > 2 { groups[2] } else { [] })
    + (if count > 3 { groups[3] } else { [] })
}

fn take_out(edit pager: Pager, link: Link, region: Region) -> Node {
  spec had = stars_in(old pager.pages, link, region)
  claim if succeeds
      and reads_are_true()
      and (old pager).is_in_order()
      and is_tree(old pager.pages, link, region) {
    pager.is_in_order()
      and Job.on(old pager.pages, link, region).has_draft(pager.pages, link.page, result)
      and stars_under(pager.pages, result, region) == had
      and sums_up(link, had)
  } by {
    lemmas.taken_out(old pager.pages, link, region)
  }

  pager.take_out(link)
}

fn write_node(edit pager: Pager, page: PageNumber, take node: Node, job: ProofOnly<Job>) -> Link {
  claim if (old pager).is_in_order() and job.has_draft(old pager.pages, page, node) {
    pager.is_in_order()
      and job.is_done(pager.pages, result)
      and stars_in(pager.pages, result, job.region)
        == stars_under(old pager.pages, node, job.region)
  } by {
    lemmas.summed_up(old pager.pages, node, job.region)
    lemmas.written(job, old pager.pages, result, node)
  }

  brightest = node.brightest() else panic("an empty node is never written")
  count =
    Size.of(node.count()) else panic("a node that's written has been filed anew, or hasn't grown")
  link = Link { page, stamp: pager.stamp, count, brightest }
  pager.write(page, node)
  link
}

// Looks up a star in the index.
pub fn find(pager: Pager, number: StarNumber) -> Star? {
  spec indexed = stars_in(pager.pages, pager.header.index, all_numbers)
  spec was_sound = pager.is_in_order() and is_sound(pager.pages, pager.header.index, all_numbers)
  claim if succeeds and was_sound and reads_are_true() {
    match result {
      some(found) => found.number == number and indexed.has(found)
      none => every star in indexed { star.number != number }
    }
  }

  var tree = pager.header.index, place: DigitCount = 0
  loop {
    invariant if was_sound and reads_are_true() {
      is_sound(pager.pages, tree, :numbers(place)) and every star: Star {
        if star.number == number {
          indexed.has(star) == stars_in(pager.pages, tree, :numbers(place)).has(star)
        }
      }
    }

    link = try tree
    match pager.read(link) {
      :leaf(stars) => return stars.first_where(star => star.number == number)
      :branch(links) => {
        check_can_branch(link.page, :numbers(place))
        proof if was_sound and reads_are_true() {
          lemmas.is_under_its_digit(pager.pages, links, place, number)
        }

        tree = links[digit_of(number, place)]
      }
    }

    place += 1
  }
}

// Adds a tree's stars to `found`.
pub fn collect(pager: Pager, tree: Link?, region: Region, edit found: List<Star>) {
  claim if succeeds
      and reads_are_true()
      and pager.is_in_order()
      and is_sound(pager.pages, tree, region) {
    found == old found + stars_in(pager.pages, tree, region)
  }

  link = tree else return
  match pager.read(link) {
    :leaf(stars) => found.extend(stars)
    :branch(links) => {
      check_can_branch(link.page, region)
      for quarter, below in links { collect(pager, below, region.quarter(quarter), edit found) }
    }
  }
}
