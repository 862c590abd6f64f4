// A catalog's pages, with any changes that haven't been committed yet.
must only panic explicitly

import bytes { Bytes }
import ./forest { Forest }
import ./page { Capacity, FreePage, Header, Link, Node }
import ./page_file { Contents, Damage, PageFile, PageNumber, Stamp }
import ./page_slots { Pages }
import ./star { Star }

// Changes stay in memory until `commit`, so dropping a Pager undoes them.
pub type Pager {
  file: PageFile,
  pub header: Header,
  pub readonly stamp: Stamp,  // Every page that this change writes gets it.
  changed: Map<PageNumber, Node>,
  freed: Map<PageNumber, FreePage>,
  // For proofs: what the file holds, and what the pages hold now.
  saved: ProofOnly<Pages>,
  pub readonly pages: ProofOnly<Pages>,
}
  claim every method { identical(@saved, old @saved) and @stamp == old @stamp }

pub fn create(folder: Path, capacity: Capacity) {
  header = Contents.of(bytes.encode(Header(capacity))) else panic("a header fits in a page")
  page_file.create(folder, header)
}

// A proof can't see the disk, so `saved` stands for it. Nothing that runs can read that value, and
// each claim is proved for all that it could be, so callers leave it out.
pub fn Pager.new(take file: PageFile, saved: ProofOnly<Pages> = placeholder()) -> Pager {
  claim if succeeds {
    identical(result.pages, saved) and result.is_in_order() == saved.agree_with(result.header)
  }

  // Each change has a later stamp than the one before.
  claim if succeeds { was_read(0, result.stamp - 1) }

  first = file.read(0)
  header = bytes.try_decode<Header>(first.contents) else fail Damage.page(0)
  pager = Pager {
    file,
    header,
    stamp: Stamp.of(first.stamp + 1) else fail Damage.page(0),
    changed: Map(),
    freed: Map(),
    saved,
    pages: saved,
  }

  pager.check_header()
  pager
}

fn placeholder() -> ProofOnly<Pages> { proof_only(Pages { slots: SpecMap() }) }

// Nothing links to the header, so this looks for signs of a later change. Whatever changes a star
// writes the top of the index. If there's no index, it takes the first free page, or adds a page.
fn Pager.check_header(self) {
  if @file.has(@header.page_count) { fail Damage.page(0) }
  if @header.index is some(top) {
    _ = @read_saved(top.page, top.stamp)
  } else if @header.first_free is some(page) {
    _ = @read_saved(page, @header.first_free_stamp)
  }
}

// Returns what the file has for a page, unless that's out of date.
fn Pager.read_saved(self, page: PageNumber, stamp: Stamp) -> List<u8> {
  saved = @file.read(page)
  if saved.stamp >= @stamp { fail Damage.page(0) }  // It's newer than the header.
  if saved.stamp != stamp { fail Damage.page(page) }
  saved.contents
}

// The file gave this page with just this stamp, so no other change's version of it is accepted.
spec fn was_read(page: PageNumber, stamp: Int) -> Bool {
  any PageFile.read(_, number) returned found { number == page and found.stamp == stamp }
}

fn Pager.load_node(self, link: Link) -> Node {
  claim if succeeds { was_read(link.page, link.stamp) }

  node = bytes.try_decode<Node>(@read_saved(link.page, link.stamp)) else fail Damage.page(link.page)
  if node.count() != link.count or node.brightest() != link.brightest {
    fail Damage.page(link.page)
  }

  node
}

fn Pager.load_free(self, page: PageNumber, stamp: Stamp) -> FreePage {
  claim if succeeds { was_read(page, stamp) }

  bytes.try_decode<FreePage>(@read_saved(page, stamp)) else fail Damage.page(page)
}

pub fn Pager.read(self, link: Link) -> Node {
  claim if succeeds and reads_are_true() and @is_in_order() {
    if @pages.at(link.page) is some(:stored(node)) { result == node }
  }

  if @changed.get(link.page) is some(node) { return node }
  @load_node(link)
}

// Like `read`, but without copying a changed node. The caller has to write or free the page.
pub fn Pager.take_out(edit self, link: Link) -> Node {
  claim if succeeds {
    identical(@pages, (old @pages).with_slot(link.page, :in_hand))
  }

  claim if succeeds and reads_are_true() and (old self).is_in_order() {
    if (old @pages).at(link.page) is some(:stored(node)) { result == node and @is_in_order() }
  }

  node = @changed.swap_remove(link.page) else @load_node(link)
  @pages = proof_only(@pages.with_slot(link.page, :in_hand))
  node
}

pub fn Pager.write(edit self, page: PageNumber, take node: Node) {
  claim identical(@pages, (old @pages).with_slot(page, :stored(node)))
  claim if (old self).is_in_order() and (old @pages).at(page) == :in_hand { @is_in_order() }

  @pages = proof_only(@pages.with_slot(page, :stored(node)))
  @changed[page] = node
}

pub fn Pager.read_free(self, page: PageNumber, stamp: Stamp) -> FreePage {
  if @freed.get(page) is some(free) { return free }
  @load_free(page, stamp)
}

pub fn Pager.free(edit self, page: PageNumber) {
  claim identical(@pages, (old @pages).with_slot(page, :free(old @header.first_free)))
  claim if (old self).is_in_order() and (old @pages).at(page) == :in_hand { @is_in_order() }

  @pages = proof_only(@pages.with_slot(page, :free(@header.first_free)))
  @changed.swap_remove(page)
  @freed[page] = FreePage { next: @header.first_free, next_stamp: @header.first_free_stamp }
  @header.first_free = page
  @header.first_free_stamp = @stamp
}

// The caller has to write the page.
pub fn Pager.allocate(edit self) -> PageNumber {
  claim if succeeds { identical(@pages, (old @pages).with_slot(result, :in_hand)) }

  // A page that's in use is never handed out again.
  claim if succeeds and reads_are_true() and (old self).is_in_order() {
    not (old @pages).is_in_use(result) and @is_in_order()
  }

  page = @header.first_free else @header.page_count
  if @header.first_free is none {
    @header.page_count = PageNumber.of(page + 1) else fail Damage.page(0)
  } else {
    FreePage { next, next_stamp } = @read_free(page, @header.first_free_stamp)
    @header.first_free = next
    @header.first_free_stamp = next_stamp
    @freed.swap_remove(page)
  }

  @pages = proof_only(@pages.with_slot(page, :in_hand))
  page
}

pub fn Pager.commit(take self) {
  claim if succeeds { PageFile.commit returned _ }

  // The header and every page that has changed are committed under this change's stamp.
  claim before PageFile.commit(_, stamp, written) {
    if @is_in_order() {
      stamp == @stamp and written.get(0) == bytes.encode(@header) and every page: PageNumber {
        if page > 0 {
          if @changed.get(page) is some(node) {
            written.get(page) == bytes.encode(node)
          } else if @freed.get(page) is some(free) {
            written.get(page) == bytes.encode(free)
          } else {
            not written.has(page)
          }
        }
      }
    }
  }

  var pages = Map<PageNumber, List<u8>>()
  pages[0] = bytes.encode(@header)
  add_encoded(edit pages, take @freed)
  add_encoded(edit pages, take @changed)
  (take @file).commit(@stamp, pages)
}

// Each value is dropped once it's encoded, so a large change isn't in memory twice.
fn add_encoded<T: Bytes<bytes.Anywhere>>(
  edit pages: Map<PageNumber, List<u8>>,
  take values: Map<PageNumber, T>,
) {
  claim every page, value in values { pages.get(page) == bytes.encode(value) }
  claim every page: PageNumber { values.has(page) or pages.get(page) == (old pages).get(page) }

  spec all = values
  for at, (page, value) in take values.into_list() {
    invariant every entry in all.entry_list()[..at] {
      pages.get(entry.key) == bytes.encode(entry.value)
    }

    pages[page] = bytes.encode(value)
  }
}

// The proofs' one assumption about the disk: a read that passes its checks gives what was saved.
pub spec fn reads_are_true() -> Bool {
  (every Pager.load_node(pager, link) returned node { pager.saved.at(link.page) == :stored(node) })
    and every Pager.load_free(pager, page, _) returned free {
      pager.saved.at(page) == :free(free.next)
    }
}

// `pages` is the saved pages with the changes laid over them, and the header agrees with it.
pub spec fn Pager.is_in_order(self) -> Bool {
  @pages.agree_with(@header)
    and (every page, node in @changed { @pages.at(page) == :stored(node) })
    and (every page, free in @freed { @pages.at(page) == :free(free.next) })
    and every page: PageNumber {
      @changed.has(page)
        or @freed.has(page)
        or @pages.at(page) == :in_hand
        or @pages.at(page) == @saved.at(page)
    }
}

pub spec fn Pager.forest(self) -> Forest { Forest { pages: @pages, header: @header } }

pub spec fn Pager.is_sound(self) -> Bool { @is_in_order() and @forest().is_sound() }

pub spec fn Pager.stars(self) -> [Star] { @forest().stars() }
