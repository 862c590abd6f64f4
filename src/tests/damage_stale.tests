// A disk may lose a write, and leave a page as it was, with a good checksum.
import random
import system { FakeDisk }
import /src/audit
import /src/catalog
import /src/invent { invent_star }
import /src/page_file { Damage, page_size }
import /src/pager
import /src/search
import /src/sky { Circle, Position }
import /src/star { Star }
import ./helpers/catalogs { open_to_edit }

with Fs, Disk, FileInfo, FileControl = FakeDisk.new()

// Adds, corrects or removes one of 12 stars.
fn change_a_star(edit rng: random.Rng, edit model: Map<Int, Star>) {
  star = invent_star(edit rng, rng.below(12))
  if not model.has(star.number) {
    catalog.open_and_change("sky", (edit stars) => stars.add(star))
    model[star.number] = star
  } else if rng.below(2) == 0 {
    model[star.number].magnitude = star.magnitude
    catalog.open_and_change("sky", (edit stars) => stars.correct(model[star.number]))
  } else {
    catalog.open_and_change("sky", (edit stars) => stars.remove(star.number))
    model.swap_remove(star.number)
  }
}

fn expect_right_answers(model: [Star]) {
  stars = catalog.open("sky")
  whole_sky = Circle(Position { ra: 0, dec: 0 }, 180)
  answer = search.brightest_in(stars.pager, whole_sky, 3)
  expect answer.stars == model.sorted_by(star => (star.magnitude, star.number)).first_items(3)
  listed = stars.list()
  expect listed == model.sorted_by(star => star.number)
  for star in model {
    found = stars.get(star.number)
    expect found == star
  }
}

fn audit_catalog() -> audit.Summary { audit.check(catalog.open("sky").pager) }

fn add_more_stars() {
  var rng = random.new(0)
  catalog.open_and_change(
    "sky",
    (edit stars) => for number in 100..103 { stars.add(invent_star(edit rng, number)) },
  )
}

// Puts back each earlier version of each page, one at a time.
fn try_stale_pages(history: [List<u8>], model: [Star]) {
  latest = copy Fs.files["sky/pages"]
  var tried = Set<List<u8>>()
  for earlier in history {
    for page in 0..earlier.size / page_size {
      (start, end) = (page * page_size, (page + 1) * page_size)
      if earlier[start..end] == latest[start..end] or tried.has(earlier[start..end]) { continue }
      tried.add(earlier[start..end])
      Fs.files["sky/pages"] = concat([latest[..start], earlier[start..end], latest[end..]])

      expect_right_answers(model) catch Damage(damage) { expect damage == :page(page) }

      expect audit_catalog() fails Damage.page(found) and found == page

      // A change mustn't build on the stale page, or hide it.
      add_more_stars() catch Damage(damage) {
        expect damage == :page(page)
        continue
      }

      expect audit_catalog() fails Damage.page(found_later) and found_later == page
    }
  }

  Fs.files["sky/pages"] = latest
}

test "whichever page is out of date, it's named, and no answer is wrong" {
  pager.create("sky", 2)
  var rng = random.new(each(1..=3)), model = Map<Int, Star>(), history = List<List<u8>>()
  for _ in 0..30 {
    history.push(Fs.files["sky/pages"])
    change_a_star(edit rng, edit model)
  }

  try_stale_pages(history, model.values())
}

// An empty catalog's header leads a search to no page at all.
test "a header is out of date, though it says that there are no stars" {
  pager.create("sky", 2)
  var rng = random.new(1)
  star = invent_star(edit rng, 1)
  has_free_pages = each(false, true)
  if has_free_pages {
    catalog.open_and_change("sky", (edit stars) => stars.add(star))
    catalog.open_and_change("sky", (edit stars) => stars.remove(1))
  }

  earlier = copy Fs.files["sky/pages"]
  catalog.open_and_change("sky", (edit stars) => stars.add(star))
  try_stale_pages([earlier], [star])
}

// A catalog as one change left it, and that change's log.
data Version { pages: List<u8>, log: List<u8>, stars: List<Star> }

fn record_versions(count: Int) -> List<Version> {
  pager.create("sky", 2)
  var rng = random.new(1), model = Map<Int, Star>(), versions = List<Version>()
  for _ in 0..count {
    Fs.syncs_before_failure = 2  // The log takes two, and it stays if the pages can't be synced.
    change_a_star(edit rng, edit model)
    Fs.syncs_before_failure = none
    log = copy Fs.files["sky/redo"]
    _ = open_to_edit()
    stars = model.values().sorted_by(star => star.number)
    versions.push(Version { pages: Fs.files["sky/pages"], log, stars })
  }

  versions
}

fn expect_log_is_redone(version: Version) {
  expect catalog.open("sky").list() == version.stars
  _ = open_to_edit()
  expect Fs.files["sky/pages"] == version.pages and not Fs.files.has("sky/redo")
}

fn expect_log_is_refused() {
  before = copy Fs.files["sky/pages"]
  expect catalog.open("sky") fails Damage.log
  expect open_to_edit() fails Damage.log
  expect Fs.files["sky/pages"] == before
}

type PagesFault = whole | torn_header | extra_page

test "a log is redone over the pages from just before or after its change, and no others" {
  versions = record_versions(16)
  fault = each(PagesFault.whole, PagesFault.torn_header, PagesFault.extra_page)
  for logged_at, logged in versions {
    for saved_at, saved in versions {
      var pages = copy saved.pages
      match fault {
        :whole => {}
        // Without their header, earlier pages can't be told from those of an interrupted change.
        :torn_header if saved_at < logged_at - 1 => continue
        :torn_header => pages[20] ^= 1
        :extra_page => pages.grow_to(max(pages.size, logged.pages.size) + page_size, 0)
      }

      Fs.files["sky/pages"] = pages
      Fs.files["sky/redo"] = logged.log
      if logged_at - 1 <= saved_at <= logged_at and fault != :extra_page {
        expect_log_is_redone(logged)
      } else {
        expect_log_is_refused()
      }
    }
  }
}
