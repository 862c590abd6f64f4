// The changes that an operator can make. Each keeps the triangles and the index in step.
import ./page { Header }
import ./page_file { PageFile }
import ./pager { Pager }
import ./region { Address, Region, all_numbers }
import ./star { Star, StarNumber }
import ./tree
import ./triangle { face_of }

pub type Catalog { pub readonly pager: Pager }

pub type Refusal = number_taken(StarNumber) | no_such_star(StarNumber)

// Writers wait until the result is dropped.
pub fn open(folder: Path) -> Catalog { Catalog { pager: Pager(PageFile.open_to_read(folder)) } }

// Commits all that `work` does, or nothing if it fails. Everyone else waits meanwhile.
pub fn change<E>(folder: Path, work: fn(edit Catalog) fails E) {
  var catalog = Catalog { pager: Pager(PageFile.open_to_edit(folder)) }
  work(edit catalog)
  (take catalog.pager).commit()
}

pub fn Catalog.get(self, number: StarNumber) -> Star {
  tree.find(@pager, number) else fail Refusal.no_such_star(number)
}

// Returns every star, in order of number.
pub fn Catalog.list(self) -> List<Star> {
  var stars = List<Star>()
  for face, top in @pager.header.faces { tree.collect(@pager, top, Region.face(face), edit stars) }
  stars.sort_by_int(star => star.number)
  stars
}

pub fn Catalog.add(edit self, star: Star) {
  if tree.find(@pager, star.number) is not none { fail Refusal.number_taken(star.number) }

  address = Address.of(star)
  face = face_of(address.point)
  Header { faces, index, .. } = @pager.header
  @pager.header.faces[face] = tree.add(edit @pager, faces[face], Region.face(face), star, address)
  @pager.header.index = tree.add(edit @pager, index, all_numbers, star, address)
}

pub fn Catalog.remove(edit self, number: StarNumber) {
  star = @get(number)
  address = Address.of(star)
  face = face_of(address.point)
  Header { faces, index, .. } = @pager.header
  @pager.header.faces[face] =
    tree.remove(edit @pager, faces[face], Region.face(face), star, address)
  @pager.header.index = tree.remove(edit @pager, index, all_numbers, star, address)
}

// Replaces the star that has this one's number.
pub fn Catalog.correct(edit self, star: Star) {
  @remove(star.number)
  @add(star)
}
