// A tree of pages, in which each star is in the one leaf that its regions lead to.
//
// A function that changes a tree takes the link to it, or none if it's empty, and returns the link
// that replaces that one.
import ./page { Capacity, Link, Node }
import ./page_file { PageNumber }
import ./pager { Pager }
import ./region { Address, Region, digit_of }
import ./star { Star, StarNumber }

// A star isn't where it should be filed, so the catalog is damaged.
pub data LostStar { number: StarNumber }

// The tree mustn't have a star with this number already.
pub fn add(edit pager: Pager, tree: Link?, region: Region, star: Star, address: Address) -> Link {
  link = tree else return file_stars(edit pager, pager.allocate(), region, [star])
  var node = pager.take_out(link)
  match edit node {
    :leaf(stars) => {
      stars.push(star)
      if stars.size > pager.header.capacity {
        return file_stars(edit pager, link.page, region, stars)
      }
    }
    :branch(links) => {
      quarter = region.quarter_of(address)
      links[quarter] = add(edit pager, links[quarter], region.quarter(quarter), star, address)
    }
  }

  pager.write(link.page, node)
  brightest = if star.outshines(link.brightest) { star } else { link.brightest }
  Link { page: link.page, stamp: pager.stamp, count: link.count + 1, brightest }
}

// The tree has to have the star.
pub fn remove(edit pager: Pager, tree: Link?, region: Region, address: Address) -> Link? {
  link = tree else fail LostStar { number: address.number }
  var node = pager.take_out(link)
  match edit node {
    :leaf(stars) => {
      at = stars.find_where(star => star.number == address.number)
        else fail LostStar { number: address.number }
      _ = stars.swap_remove(at)
    }
    :branch(links) => {
      quarter = region.quarter_of(address)
      links[quarter] = remove(edit pager, links[quarter], region.quarter(quarter), address)
    }
  }

  if node.count() == 0 {
    pager.free(link.page)
    return none
  }

  if node is :branch(links) and is_sparse(node.count(), pager.header.capacity) {
    var stars = List<Star>()
    for below in links { dissolve(edit pager, below, edit stars) }
    return write_node(edit pager, link.page, :leaf(stars))
  }

  write_node(edit pager, link.page, node)
}

// Waiting for half a page keeps one star that comes and goes from splitting and rejoining each
// time.
fn is_sparse(count: Int, capacity: Capacity) -> Bool { 2 * count <= capacity }

// Frees a tree's pages, and hands over its stars.
fn dissolve(edit pager: Pager, tree: Link?, edit found: List<Star>) {
  link = tree else return
  match pager.take_out(link) {
    :leaf(stars) => found.extend(stars)
    :branch(links) => for below in links { dissolve(edit pager, below, edit found) }
  }

  pager.free(link.page)
}

// Writes one or more stars to this page. If they don't fit, it becomes the branch above them, so a
// split leaves the page where it was.
fn file_stars(edit pager: Pager, page: PageNumber, region: Region, take stars: List<Star>) -> Link {
  if stars.size <= pager.header.capacity { return write_node(edit pager, page, :leaf(stars)) }

  var links: [Link?; 4] = [none; 4]
  for quarter, group in stars.group_by(star => region.quarter_of(Address.of(star))) {
    links[quarter] = file_stars(edit pager, pager.allocate(), region.quarter(quarter), group)
  }

  write_node(edit pager, page, :branch(links))
}

fn write_node(edit pager: Pager, page: PageNumber, take node: Node) -> Link {
  brightest = node.brightest() else panic("an empty node is never written")
  link = Link { page, stamp: pager.stamp, count: node.count(), brightest }
  pager.write(page, node)
  link
}

// Looks up a star in the index.
pub fn find(pager: Pager, number: StarNumber) -> Star? {
  var tree = pager.header.index, place = 0
  loop {
    match pager.read(try tree) {
      :leaf(stars) => return stars.first_where(star => star.number == number)
      :branch(links) => tree = links[digit_of(number, place)]
    }

    place += 1
  }
}

pub fn collect(pager: Pager, tree: Link?, edit found: List<Star>) {
  match pager.read(tree else return) {
    :leaf(stars) => found.extend(stars)
    :branch(links) => for link in links { collect(pager, link, edit found) }
  }
}
