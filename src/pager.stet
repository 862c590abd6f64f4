// A catalog's pages, with any changes that haven't been committed yet.
import bytes
import ./page { Capacity, FreePage, Header, Link, Node }
import ./page_file { Damage, PageFile, PageNumber, Stamp }

// Changes stay in memory until `commit`, so dropping a Pager undoes them.
pub type Pager {
  file: PageFile,
  pub header: Header,
  pub readonly stamp: Stamp,  // Every page that this change writes gets it.
  changed: Map<PageNumber, Node>,
  freed: Map<PageNumber, FreePage>,
}

pub fn create(folder: Path, capacity: Capacity) {
  page_file.create(folder, bytes.encode(Header(capacity)))
}

pub fn Pager.new(take file: PageFile) -> Pager {
  first = file.read(0)
  header = bytes.try_decode<Header>(first.contents) else fail Damage.page(0)
  pager = Pager { file, header, stamp: first.stamp + 1, changed: Map(), freed: Map() }
  pager.check_header()
  pager
}

// Nothing links to the header, so this looks for signs of a later change. Whatever changes a star
// writes the top of the index. If there's no index, it takes the first free page, or adds a page.
fn Pager.check_header(self) {
  if @file.has(@header.page_count) { fail Damage.page(0) }
  if @header.index is some(top) {
    _ = @read_saved(top.page, top.stamp)
  } else if @header.first_free is some(page) {
    _ = @read_saved(page, @header.first_free_stamp)
  }
}

// Returns what the file has for a page, unless that's out of date.
fn Pager.read_saved(self, page: PageNumber, stamp: Stamp) -> List<u8> {
  saved = @file.read(page)
  if saved.stamp >= @stamp { fail Damage.page(0) }  // It's newer than the header.
  if saved.stamp != stamp { fail Damage.page(page) }
  saved.contents
}

pub fn Pager.read(self, link: Link) -> Node {
  if @changed.get(link.page) is some(node) { return node }

  node = bytes.try_decode<Node>(@read_saved(link.page, link.stamp)) else fail Damage.page(link.page)
  if node.count() != link.count or node.brightest() != link.brightest {
    fail Damage.page(link.page)
  }

  node
}

// Like `read`, but without copying a changed node. The caller has to write or free the page.
pub fn Pager.take_out(edit self, link: Link) -> Node {
  @changed.swap_remove(link.page) else @read(link)
}

pub fn Pager.write(edit self, page: PageNumber, take node: Node) { @changed[page] = node }

pub fn Pager.read_free(self, page: PageNumber, stamp: Stamp) -> FreePage {
  if @freed.get(page) is some(free) { return free }
  bytes.try_decode<FreePage>(@read_saved(page, stamp)) else fail Damage.page(page)
}

pub fn Pager.free(edit self, page: PageNumber) {
  @changed.swap_remove(page)
  @freed[page] = FreePage { next: @header.first_free, next_stamp: @header.first_free_stamp }
  @header.first_free = page
  @header.first_free_stamp = @stamp
}

// The caller has to write the page.
pub fn Pager.allocate(edit self) -> PageNumber {
  if @header.first_free is some(page) {
    FreePage { next, next_stamp } = @read_free(page, @header.first_free_stamp)
    @header.first_free = next
    @header.first_free_stamp = next_stamp
    @freed.swap_remove(page)
    return page
  }

  @header.page_count += 1
  @header.page_count - 1
}

pub fn Pager.commit(take self) {
  var pages = Map<PageNumber, List<u8>>()
  pages[0] = bytes.encode(@header)
  for page, free in @freed { pages[page] = bytes.encode(free) }
  for (page, node) in take (take @changed).into_list() { pages[page] = bytes.encode(node) }
  (take @file).commit(@stamp, pages)
}
