import system { FakeDisk }
import ./star { parse_star }
import ./tests/helpers/catalogs { open_to_edit }

with Fs, Disk, FileInfo, FileControl = FakeDisk.new()

fn open() -> Pager { Pager(open_to_edit()) }

// Writes a new leaf with one star.
fn add_leaf(edit pager: Pager, line: Str) -> Link {
  link = Link { page: pager.allocate(), stamp: pager.stamp, count: 1, brightest: parse_star(line) }
  pager.write(link.page, :leaf([link.brightest]))
  link
}

test "changes are seen at once, and kept only if they're committed" {
  create("sky", 4)
  var dropped = open()
  lost = add_leaf(edit dropped, "1 10 20 3")
  expect dropped.read(lost) == :leaf([lost.brightest])
  _ = take dropped

  var committed = open()
  kept = add_leaf(edit committed, "2 10 20 3")
  committed.commit()
  expect kept.page == 1 and open().read(kept) == :leaf([kept.brightest])
  expect open().header.page_count == 2
}

test "a page that disagrees with its link is damaged" {
  create("sky", 4)
  var pager = open()
  link = add_leaf(edit pager, "1 10 20 3")
  pager.commit()

  expect open().read(Link { ..link, stamp: each(0, 2) }) fails Damage.page(1)
  expect open().read(Link { ..link, count: 2 }) fails Damage.page(1)
  expect open().read(Link { ..link, brightest: parse_star("1 10 20 4") }) fails Damage.page(1)
}
