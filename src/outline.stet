// The triangles that a catalog's sky is divided into at present.
must only panic explicitly

import ./page { Link }
import ./pager { Pager }
import ./triangle { Triangle }

// A name is a face, N0 to N3 or S0 to S3, and then a digit for the quarter at each level below it.
pub data Entry { name: Text, link: Link, is_split: Bool }

// Returns each triangle that has stars, followed by its quarters.
pub fn outline(pager: Pager) -> List<Entry> {
  var entries = List<Entry>()
  for face, tree in pager.header.faces {
    name = if face < 4 { "N{face}" } else { "S{face - 4}" }
    add_entries(pager, tree, Triangle.face(face), name, edit entries)
  }

  entries
}

fn add_entries(
  pager: Pager,
  tree: Link?,
  triangle: Triangle,
  name: Str,
  edit entries: List<Entry>,
) {
  link = tree else return
  node = pager.read(link)

  // The deepest triangles may have many pages, but those aren't triangles.
  entries.push(Entry { name, link, is_split: node is :branch(_) and triangle.can_split() })
  if node is :branch(links) and triangle.can_split() {
    for quarter, below in links {
      add_entries(pager, below, triangle.quarter(quarter), "{name}{quarter}", edit entries)
    }
  }
}
