import system { FakeDisk }
import ./catalog
import ./star { parse_star }
import ./tests/helpers/catalogs { create_catalog, open_to_edit }

with Fs, Disk, FileInfo, FileControl = FakeDisk.new()

// Audits a catalog of three stars in face 0, after a change that bypasses the catalog's rules.
fn check_after<E>(meddle: fn(edit Pager) fails E) -> Summary {
  create_catalog(2, ["1 5 5 9", "2 85 5 8", "3 45 85 7"].map(line => parse_star(line)))
  var pages = Pager(open_to_edit())
  meddle(edit pages)
  pages.commit()
  check(catalog.open("sky").pager)
}

fn add_to(edit pages: Pager, top: Link?, region: Region, line: Str) -> Link {
  star = parse_star(line)
  tree.add(edit pages, top, region, star, Address.of(star))
}

test "a sound catalog passes" {
  expect check_after(_ => {}) == Summary { stars: 3, pages: 9, free_pages: 0 }
}

test "a star in the wrong face or quarter is found" {
  is_wrong_face = each(true, false)
  expect check_after((edit pages) => {
    if is_wrong_face { return pages.header.faces.swap(0, 1) }
    top = pages.header.faces[0] else panic("the face has stars")
    :branch(links) = pages.read(top) else panic("the face has split")
    pages.write(top.page, :branch([links[1], links[0], links[2], links[3]]))
    pages.header.faces[0] = Link { ..top, stamp: pages.stamp }
  }) fails LostStar { .. }
}

test "a star that only the index or only a triangle has is found" {
  is_indexed = each(true, false)
  number = each(0, 4)
  expect check_after((edit pages) => {
    if is_indexed {
      pages.header.index = add_to(edit pages, pages.header.index, all_numbers, "{number} 100 5 5")
    } else {
      pages.header.faces[1] = add_to(edit pages, none, Region.face(1), "{number} 100 5 5")
    }
  }) fails lost
    and lost is LostStar(star)
    and star.number == number
}

test "a star that's filed twice is found" {
  expect check_after((edit pages) => {
    pages.header.index = add_to(edit pages, pages.header.index, all_numbers, "1 5 5 9")
    pages.header.faces[0] = add_to(edit pages, pages.header.faces[0], Region.face(0), "1 5 5 9")
  }) fails LostStar { number: 1 }
}

test "a page that nothing leads to is found" {
  expect check_after((edit pages) => pages.write(pages.allocate(), :leaf([]))) fails Damage.page(9)
}

test "a free list that loops is found" {
  expect check_after((edit pages) => {
    page = pages.allocate()
    pages.free(page)
    pages.free(page)
  }) fails Damage.page(9)
}

test "a branch that should have rejoined is found" {
  expect check_after((edit pages) => { pages.header.capacity = 6 }) fails Damage.page(1)
}
