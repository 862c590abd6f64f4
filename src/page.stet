// What the pages hold. Page 0 is the header, and every other one is a node of a tree, or free.
import bytes { Bytes }
import ./page_file { PageNumber, Stamp }
import ./star { Star }

// This many stars fit in a page, however long their numbers are.
pub const max_capacity = 144
pub type Capacity = Int where 1 <= it <= max_capacity

// What a branch remembers about the stars below one of its quarters. A quarter with no stars has
// no link and no page. Whatever leads to a page also has the stamp that the page should have.
pub data Link { page: PageNumber, stamp: Stamp = 0, count: Size, brightest: Star }

pub type Node = leaf(stars: List<Star>) | branch(links: [Link?; 4])
pub Node is Bytes { is_saved = true }

// The pages that a removal has freed form a list, and are used again before the file grows.
pub data FreePage { next: PageNumber?, next_stamp: Stamp = 0 }
pub FreePage is Bytes { is_saved = true }

// Every star is kept twice: under its face of the sky, and in an index that finds it by its number.
pub data Header {
  capacity: Capacity,  // A leaf splits when it has more stars than this.
  page_count: PageNumber,
  first_free: PageNumber?,
  first_free_stamp: Stamp = 0,
  faces: [Link?; 8],
  index: Link?,
}

pub Header is Bytes { is_saved = true }

pub fn Header.new(capacity: Capacity) -> Header {
  Header { capacity, page_count: 1, first_free: none, faces: [none; 8], index: none }
}

pub fn Node.count(self) -> Int {
  match self {
    :leaf(stars) => stars.size
    :branch(links) => links.sum(link => link?.count else 0)
  }
}

pub fn Node.brightest(self) -> Star? {
  match self {
    :leaf(stars) => brightest_of(stars)
    :branch(links) => brightest_of(links.filter_map(link => link?.brightest))
  }
}

fn brightest_of(stars: [Star]) -> Star? {
  claim (result is none) == stars.is_empty()
  claim if result is some(best) {
    stars.has(best) and every star in stars { not star.outshines(best) }
  }

  var best = try stars.first()
  for star in stars {
    if star.outshines(best) { best = star }
  }

  best
}

pub proof fn pages_read_back(header: Header, node: Node) {
  claim bytes.try_decode<Header>(bytes.encode(header)) == header
  claim bytes.try_decode<Node>(bytes.encode(node)) == node
}
