// A catalog's pages, with any changes that haven't been committed yet.
import bytes
import ./page { Capacity, FreePage, Header, Link, Node }
import ./page_file { Contents, Damage, PageFile, PageNumber }

// Changes stay in memory until `commit`, so dropping a Pager undoes them.
pub type Pager {
  file: PageFile,
  pub header: Header,
  changed: Map<PageNumber, Node>,
  freed: Map<PageNumber, FreePage>,
}

pub fn create(folder: Path, capacity: Capacity) {
  page_file.create(folder, bytes.encode(Header(capacity)))
}

pub fn Pager.new(take file: PageFile) -> Pager {
  header = bytes.try_decode<Header>(file.read(0)) else fail Damage.page(0)
  Pager { file, header, changed: Map(), freed: Map() }
}

pub fn Pager.read(self, link: Link) -> Node {
  if @changed.get(link.page) is some(node) { return node }

  // An out-of-date page has a good checksum, but seldom agrees with its link.
  node = bytes.try_decode<Node>(@file.read(link.page)) else fail Damage.page(link.page)
  if node.count() != link.count or node.brightest() != link.brightest {
    fail Damage.page(link.page)
  }

  node
}

// Like `read`, but without copying a changed node. The caller has to write or free the page.
pub fn Pager.take_out(edit self, link: Link) -> Node {
  @changed.swap_remove(link.page) else @read(link)
}

pub fn Pager.write(edit self, page: PageNumber, take node: Node) { @changed[page] = node }

pub fn Pager.read_free(self, page: PageNumber) -> FreePage {
  if @freed.get(page) is some(free) { return free }
  bytes.try_decode<FreePage>(@file.read(page)) else fail Damage.page(page)
}

pub fn Pager.free(edit self, page: PageNumber) {
  @changed.swap_remove(page)
  @freed[page] = FreePage { next: @header.first_free }
  @header.first_free = page
}

// The caller has to write the page.
pub fn Pager.allocate(edit self) -> PageNumber {
  if @header.first_free is some(page) {
    @header.first_free = @read_free(page).next
    @freed.swap_remove(page)
    return page
  }

  @header.page_count += 1
  @header.page_count - 1
}

pub fn Pager.commit(take self) {
  var pages = Map<PageNumber, Contents>()
  pages[0] = bytes.encode(@header)
  for page, free in @freed { pages[page] = bytes.encode(free) }
  for (page, node) in take (take @changed).into_list() { pages[page] = bytes.encode(node) }
  (take @file).commit(pages)
}
