import ./page_file { Contents }

const longest_star = Star {
  number: Int.max_value(),
  ra: 359.9999999,
  dec: -90,
  magnitude: -99.999,
  is_unsteady: true,
}

test "the largest header and nodes fit in a page" {
  page = (1 << 50) - 1
  link: Link? = Link { page, stamp: 1 << 56, count: 1 << 56, brightest: longest_star }
  header = Header {
    capacity: max_capacity,
    page_count: page,
    first_free: page,
    first_free_stamp: 1 << 56,
    faces: [link; 8],
    index: link,
  }

  expect Contents.of(bytes.encode(header)) is not none
  expect Contents.of(bytes.encode(Node.branch([link; 4]))) is not none
  expect Contents.of(bytes.encode(Node.leaf(List.filled(max_capacity, longest_star)))) is not none
}
