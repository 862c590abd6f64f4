// Pages that have good checksums and stamps, but that no sound catalog has.
import bytes
import system { FakeDisk }
import /src/audit
import /src/catalog
import /src/crowding { Clearance }
import /src/page { Header, Link, Node }
import /src/page_file { Damage }
import /src/pager { Pager }
import /src/search
import /src/sky { Circle }
import /src/star { Star, parse_star }
import ./helpers/catalogs { open_to_edit }

with Fs, Disk, FileInfo, FileControl = FakeDisk.new()

// It's in face 0, and in quarter 0 at every level of both trees.
fn corner_star() -> Star { parse_star("0 0 0 5") }

fn create_with<E>(meddle: fn(edit Pager) fails E) {
  pager.create("sky", 1)
  var pages = Pager(open_to_edit())
  meddle(edit pages)
  pages.commit()
}

fn add_page(edit pages: Pager, node: Node) -> Link {
  link = Link {
    page: pages.allocate(),
    stamp: pages.stamp,
    count: node.count(),
    brightest: corner_star(),
  }

  pages.write(link.page, node)
  link
}

// Puts the corner star below this many branches.
fn add_chain(edit pages: Pager, branches: Int) -> Link {
  var top = add_page(edit pages, :leaf([corner_star()]))
  for _ in 0..branches { top = add_page(edit pages, :branch([top, none, none, none])) }
  top
}

fn add_line(line: Str) {
  catalog.open_and_change("sky", (edit stars) => stars.add(parse_star(line)))
}

fn uncrowded(star: Star) -> List<Star> {
  var pages_read: Size = 0
  clearance = Clearance { angle: 1, margin: 2 }
  crowding.uncrowded(catalog.open("sky").pager, clearance, [star], edit pages_read)
}

test "a face that's deeper than any can be is damage" {
  create_with((edit pages) => {
    pages.header.faces[0] = add_chain(edit pages, 53)
    pages.header.index = add_chain(edit pages, 0)
  })

  circle = Circle(corner_star().position(), 1)
  expect search.brightest_in(catalog.open("sky").pager, circle, 1) fails Damage.page(2)
  expect catalog.open("sky").list() fails Damage.page(2)
  expect audit.check(catalog.open("sky").pager) fails Damage.page(2)
  expect catalog.open_and_change("sky", (edit stars) => stars.remove(0)) fails Damage.page(2)
  expect catalog.open_and_change(
    "sky",
    (edit stars) => stars.mark(0, is_unsteady: true),
  ) fails Damage.page(2)

  // The header's brightest star is enough to crowd a fainter one, but not to clear itself.
  expect uncrowded(parse_star("1 0 0 9")) == []
  expect uncrowded(corner_star()) fails Damage.page(2)
}

test "an index that's deeper than any can be is damage" {
  create_with((edit pages) => { pages.header.index = add_chain(edit pages, 33) })
  expect catalog.open("sky").get(0) fails Damage.page(2)
}

test "adding a star that only its triangle has meets damage" {
  create_with((edit pages) => { pages.header.faces[0] = add_chain(edit pages, 0) })
  expect add_line(corner_star().text()) fails Damage.page(_)
}

test "a count of stars that can't go higher is damage" {
  create_with((edit pages) => {
    crowded = Link { ..add_chain(edit pages, 0), count: 1 << 56 }
    pages.header.faces[0] = add_page(edit pages, :branch([crowded, none, none, none]))
  })

  expect add_line("1 85 5 9") fails Damage.page(2)
}

test "a count of pages that can't go higher is damage" {
  create_with((edit pages) => { pages.header.page_count = (1 << 50) - 1 })
  expect add_line("1 85 5 9") fails Damage.page(0)
}

test "a stamp that can't go higher is damage" {
  pager.create("sky", 1)
  open_to_edit().commit(1 << 56, Map.of_pairs([(0, bytes.encode(Header(1)))]))
  expect catalog.open("sky") fails Damage.page(0)
}
