// What it means for a whole catalog to be sound. This is all for proofs.
import ./layout { Job, is_sound, is_tree, pages_in, stars_in, trades }
import ./lemmas { is_same_tree, is_untouched, spares }
import ./page { Header, Link }
import ./page_file { PageNumber }
import ./page_slots { Pages }
import ./region { Region, all_numbers, known_address }
import ./star { Star }
import ./triangle { face_of }

// A catalog has nine trees: one for each face, and then the index.
pub spec data Forest { pages: Pages, header: Header }
type Root = Int where 0 <= it <= 8
pub const index_root = 8

pub spec fn Forest.top(self, root: Root) -> Link? {
  if root < 8 { @header.faces[root] } else { @header.index }
}

pub spec fn region_of(root: Root) -> Region {
  if root < 8 { Region.face(root) } else { all_numbers }
}

pub spec fn Forest.stars_at(self, root: Root) -> [Star] {
  stars_in(@pages, @top(root), region_of(root))
}

pub spec fn Forest.pages_at(self, root: Root) -> [PageNumber] {
  pages_in(@pages, @top(root), region_of(root))
}

pub spec fn Forest.stars_before(self, end: Int) -> [Star] {
  if 0 < end <= 9 { @stars_before(end - 1) + @stars_at(end - 1) } else { [] }
}

pub spec fn Forest.pages_before(self, end: Int) -> [PageNumber] {
  if 0 < end <= 9 { @pages_before(end - 1) + @pages_at(end - 1) } else { [] }
}

// What a full scan of the triangles would find.
pub spec fn Forest.stars(self) -> [Star] { @stars_before(8) }

pub spec fn belongs_at(root: Root, star: Star) -> Bool {
  opaque
  root == index_root or (known_address(star) is some(address) and face_of(address.point) == root)
}

// Each tree is sound, each star is under its own face, and each page that's in use is in exactly
// one place in one tree.
pub spec fn Forest.has_sound_trees(self) -> Bool {
  opaque
  (every root in 0..9 {
    is_sound(@pages, @top(root), region_of(root))
      and every star in @stars_at(root) { belongs_at(root, star) }
  })
    and every page: PageNumber {
      @pages_before(9).count_of(page) == Int(@pages.is_in_use(page))
    }
}

// No star is there twice, and no two stars have the same number.
pub spec fn are_unique(stars: [Star]) -> Bool {
  every star in stars {
    stars.count_of(star) == 1
      and every other in stars { other.number != star.number or other == star }
  }
}

pub spec fn Forest.is_sound(self) -> Bool {
  @has_sound_trees() and are_unique(@stars()) and is_permutation(@stars_at(index_root), @stars())
}

// A new catalog is sound, and has no stars.
pub proof fn starts_sound(capacity: page.Capacity) {
  spec empty = Forest { pages: Pages { slots: SpecMap() }, header: Header(capacity) }
  claim empty.pages.agree_with(empty.header) and empty.is_sound() and empty.stars().size == 0
}

proof fn roots_are_apart(forest: Forest, a: Root, b: Root, end: Int) {
  require 0 <= end <= 9
  decreases end
  claim every page: PageNumber {
    (if a < end { forest.pages_at(a).count_of(page) } else { 0 })
        + (if b < end and b != a { forest.pages_at(b).count_of(page) } else { 0 })
      <= forest.pages_before(end).count_of(page)
  }

  if end > 0 { roots_are_apart(forest, a, b, end - 1) }
}

// Each tree can be changed without regard to the others.
pub proof fn root_is_tree(forest: Forest, root: Root) {
  require forest.has_sound_trees()
  claim is_tree(forest.pages, forest.top(root), region_of(root))
  claim is_sound(forest.pages, forest.top(root), region_of(root))

  roots_are_apart(forest, root, root, 9)
}

spec fn is_same_root(before: Forest, after: Forest, root: Root) -> Bool {
  after.top(root) == before.top(root)
    and is_same_tree(before.pages, after.pages, before.top(root), region_of(root))
}

proof fn root_is_untouched(before: Forest, after: Forest, root: Root, other: Root) {
  require before.has_sound_trees(), other != root, after.top(other) == before.top(other)
  require spares(before.pages, before.pages_at(root), after.pages)
  claim is_same_root(before, after, other)

  roots_are_apart(before, root, other, 9)
  is_untouched(before.pages, after.pages, before.top(other), region_of(other))
}

proof fn roots_add_up(before: Forest, after: Forest, root: Root, end: Int) {
  require 0 <= end <= 9
  require every other in 0..9 { other == root or is_same_root(before, after, other) }
  decreases end
  claim if end <= root {
    after.stars_before(end) == before.stars_before(end)
      and after.pages_before(end) == before.pages_before(end)
  } else {
    is_permutation(
      after.stars_before(end) + before.stars_at(root),
      before.stars_before(end) + after.stars_at(root),
    )
      and every page: PageNumber {
        after.pages_before(end).count_of(page) + before.pages_at(root).count_of(page)
          == before.pages_before(end).count_of(page) + after.pages_at(root).count_of(page)
      }
  }

  if end > 0 { roots_add_up(before, after, root, end - 1) }
}

// When one tree loses and gains some stars, the others are as they were.
pub proof fn root_replaced(
  before: Forest,
  after: Forest,
  root: Root,
  lost: [Star],
  gained: [Star],
) {
  require before.has_sound_trees()
  require every other in 0..9 { other == root or after.top(other) == before.top(other) }
  require Job.on(before.pages, before.top(root), region_of(root))
    .is_done(after.pages, after.top(root))
  require is_permutation(after.stars_at(root) + lost, before.stars_at(root) + gained)
  require every star in gained { belongs_at(root, star) }
  claim after.has_sound_trees()
  claim if root == index_root {
    after.stars() == before.stars()
  } else {
    after.stars_at(index_root) == before.stars_at(index_root)
      and is_permutation(after.stars() + lost, before.stars() + gained)
  }

  prove every other in 0..9 {
    if other != root { is_same_root(before, after, other) }
  } by {
    root_is_untouched(before, after, root, other)
  }

  roots_add_up(before, after, root, 8)
  roots_add_up(before, after, root, 9)
  roots_are_apart(before, root, root, 9)
  lemmas.no_other_star(before.stars_at(root), after.stars_at(root), lost, gained)
  prove every page: PageNumber {
    after.pages_before(9).count_of(page) == Int(after.pages.is_in_use(page))
  }

  prove every star in after.stars_at(root) { belongs_at(root, star) }
  if root != index_root {
    lemmas.same_change(
      before.stars_at(root),
      after.stars_at(root),
      before.stars(),
      after.stars(),
      lost,
      gained,
    )
  }
}

// A star can only be under its own face.
pub proof fn is_under_its_face(forest: Forest, face: Root, star: Star, end: Int) {
  require forest.has_sound_trees(), face < 8, belongs_at(face, star), 0 <= end <= 8
  decreases end
  claim forest.stars_before(end).has(star) == (face < end and forest.stars_at(face).has(star))

  if end > 0 { is_under_its_face(forest, face, star, end - 1) }
}

pub proof fn stays_unique(was: [Star], now: [Star], star: Star) {
  require are_unique(was)
  claim if is_permutation(now + [star], was) {
    are_unique(now) and every other in now { other.number != star.number }
  }

  claim if is_permutation(now, was + [star])
      and every other in was { other.number != star.number } {
    are_unique(now)
  }
}

// One star has taken the place of another with its number.
pub proof fn updated_stays_unique(was: [Star], now: [Star], star: Star, updated: Star) {
  require are_unique(was), was.has(star), updated.number == star.number
  require is_permutation(now + [star], was + [updated])
  claim are_unique(now)
  claim every other: Star {
    now.has(other) == (other == updated or (was.has(other) and other.number != star.number))
  }
}
