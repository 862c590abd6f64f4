// A change to one star. Every star is kept twice, so this is made under its face and in the index.
must only panic explicitly

import ./forest { index_root }
import ./layout { Job, is_tree, stars_in }
import ./page { Header, Link }
import ./pager { Pager, reads_are_true }
import ./region { Address, Region, all_numbers, known_address }
import ./star { Star }
import ./tree { LostStar }
import ./triangle { face_of }

// For `remove` and `mark`, `star` is as the catalog has it now.
pub data StarEdit { star: Star, action: Action }
pub type Action = add | remove | mark(is_unsteady: Bool)

pub spec fn StarEdit.lost(self) -> [Star] {
  if @action is :add { [] } else { [@star] }
}

pub spec fn StarEdit.gained(self) -> [Star] {
  match @action {
    :add => [@star]
    :remove => []
    :mark(is_unsteady) => [Star { ..@star, is_unsteady }]
  }
}

// It's up to the caller to keep the stars' numbers unique.
pub fn StarEdit.apply(self, edit pager: Pager) {
  spec was_sound = (old pager).is_sound()

  // Both trees lose and gain just the edit's stars, and stay sound.
  claim if succeeds and was_sound and reads_are_true() {
    pager.is_in_order()
      and pager.forest().has_sound_trees()
      and is_permutation(pager.stars() + @lost(), (old pager).stars() + @gained())
      and is_permutation(pager.forest().stars_at(index_root), pager.stars())
  }

  claim if fails LostStar and was_sound and reads_are_true() {
    @action is not :add and not (old pager).stars().has(@star)
  }

  spec start = pager.forest()
  address = Address.of(@star)
  face = face_of(address.point)
  Header { faces, index, .. } = pager.header
  proof if was_sound {
    forest.root_is_tree(start, face)
    forest.is_under_its_face(start, face, @star, 8)
  }

  pager.header.faces[face] = @apply_to_tree(edit pager, faces[face], Region.face(face), address)

  spec halfway = pager.forest()
  proof if was_sound and reads_are_true() {
    forest.root_replaced(start, halfway, face, @lost(), @gained())
    forest.root_is_tree(halfway, index_root)
  }

  pager.header.index = @apply_to_tree(edit pager, index, all_numbers, address)
  proof if was_sound and reads_are_true() {
    forest.root_replaced(halfway, pager.forest(), index_root, @lost(), @gained())
  }
}

fn StarEdit.apply_to_tree(
  self,
  edit pager: Pager,
  top: Link?,
  region: Region,
  address: Address,
) -> Link? {
  spec had = stars_in(old pager.pages, top, region)
  spec was_sound = (old pager).is_in_order() and is_tree(old pager.pages, top, region)
  proved require known_address(@star) == address
  claim if succeeds and was_sound and reads_are_true() {
    pager.is_in_order()
      and Job.on(old pager.pages, top, region).is_done(pager.pages, result)
      and is_permutation(stars_in(pager.pages, result, region) + @lost(), had + @gained())
  }

  claim if fails LostStar and was_sound and reads_are_true() {
    @action is not :add and not had.has(@star)
  }

  match @action {
    :add => tree.add(edit pager, top, region, @star, address)
    :remove => tree.remove(edit pager, top, region, @star, address)
    :mark(is_unsteady) =>
      tree.update(edit pager, top, region, @star, Star { ..@star, is_unsteady }, address)
  }
}
