// Helpers for tests that call the modules directly, on a fake disk. The catalog is called `sky`.
import /src/catalog
import /src/home { Home }
import /src/page_file { PageFile, PageNumber }
import /src/pager
import /src/star { Star }

pub fn create_catalog(capacity: Int, stars: [Star]) {
  pager.create("sky", capacity)
  catalog.open_and_change("sky", (edit made) => for star in stars { made.add(star) })
}

pub fn open_to_read() -> PageFile { PageFile.open_to_read(Home.open("sky", :to_read)) }

// This redoes any change that's still in the log.
pub fn open_to_edit() -> PageFile { PageFile.open_to_edit(Home.open("sky", :to_edit)) }

pub fn commit_texts(texts: [Str]) {
  var pages = Map<PageNumber, List<u8>>()
  for number, text in texts { pages[number] = copy text.bytes }
  open_to_edit().commit(1, pages)
}

pub fn read_text(number: PageNumber) -> Text { open_to_read().read(number).contents.utf8_lossy() }
