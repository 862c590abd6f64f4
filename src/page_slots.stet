// What a catalog's pages stand for. This is all for proofs, and none of it is built.
import ./page { Header, Node }
import ./page_file { PageNumber }

// A page is in hand from when a change takes it out or allocates it, until it's written or freed.
pub spec type Slot = free(next: PageNumber?) | in_hand | stored(Node)

// Every page but the header.
pub spec data Pages { slots: SpecMap<PageNumber, Slot> }

pub spec fn Pages.at(self, page: PageNumber) -> Slot? { @slots.get(page) }

pub spec fn Pages.node_at(self, page: PageNumber) -> Node? {
  if @at(page) is some(:stored(node)) { node } else { none }
}

pub spec fn Pages.with_slot(self, page: PageNumber, slot: Slot) -> Pages {
  Pages { slots: @slots.with_entry(page, slot) }
}

pub spec fn Pages.is_free(self, page: PageNumber) -> Bool { @at(page) is some(:free(_)) }

pub spec fn Pages.is_in_use(self, page: PageNumber) -> Bool {
  @at(page) is some(:in_hand | :stored(_))
}

// The header counts the pages, and leads to a sound list of free ones.
pub spec fn Pages.agree_with(self, header: Header) -> Bool {
  header.page_count > 0
    and @has_free_list(header.first_free)
    and every page: PageNumber { (@at(page) is not none) == (0 < page < header.page_count) }
}

// Following the list from `first` only gives free pages, and never gives one twice.
spec fn Pages.has_free_list(self, first: PageNumber?) -> Bool {
  (if first is some(page) { @is_free(page) } else { true }) and every page: PageNumber {
    if @at(page) is some(:free(some(next))) {
      @is_free(next) and first != next and every other: PageNumber {
        if @at(other) == :free(next) { other == page }
      }
    }
  }
}
