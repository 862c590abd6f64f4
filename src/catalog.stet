// The changes that an operator can make.
must only panic explicitly

import ./forest { index_root }
import ./home { Home }
import ./page_file { PageFile }
import ./pager { Pager, reads_are_true }
import ./region { Region }
import ./star { Star, StarLine, StarNumber }
import ./star_edit { StarEdit }
import ./tree { LostStar }

pub type Catalog { pub readonly pager: Pager }
  // Every change leaves a sound catalog sound.
  claim every pub method {
    if succeeds and reads_are_true() and (old @pager).is_sound() { @pager.is_sound() }
  }

pub type Refusal = number_taken(StarNumber) | no_such_star(StarNumber) | given_twice(StarNumber)
pub data RefusedLine { line_number: Size, refusal: Refusal }

// Writers wait until the result is dropped.
pub fn open(folder: Path) -> Catalog {
  Catalog { pager: Pager(PageFile.open_to_read(Home.open(folder, :to_read))) }
}

// Changes whichever catalog `folder` names now.
pub fn open_and_change<E>(folder: Path, work: fn(edit Catalog) fails E) {
  claim if succeeds { Pager.commit returned _ }

  change_opened(Home.open(folder, :to_edit), work)
}

// Changes a catalog that was opened earlier. It commits all that `work` does, or nothing if that
// fails. Everyone else waits meanwhile.
pub fn change_opened<E>(take home: Home, work: fn(edit Catalog) fails E) {
  claim if succeeds { Pager.commit returned _ }

  var catalog = Catalog { pager: Pager(PageFile.open_to_edit(home)) }
  work(edit catalog)
  (take catalog.pager).commit()
}

pub fn Catalog.get(self, number: StarNumber) -> Star {
  claim if succeeds and reads_are_true() and @pager.is_sound() {
    result.number == number and @pager.stars().has(result)
  }

  claim if fails Refusal and reads_are_true() and @pager.is_sound() { not @has_number(number) }

  proof if @pager.is_sound() { forest.root_is_tree(@pager.forest(), index_root) }
  tree.find(@pager, number) else fail Refusal.no_such_star(number)
}

// Returns every star, in order of number.
pub fn Catalog.list(self) -> List<Star> {
  claim if succeeds and reads_are_true() and @pager.is_sound() {
    is_permutation(result, @pager.stars())
  }

  claim if succeeds {
    every i in 1..result.size { result[i - 1].number <= result[i].number }
  }

  var stars = List<Star>()
  for face, top in @pager.header.faces {
    invariant if reads_are_true() and @pager.is_sound() {
      stars == @pager.forest().stars_before(face)
    }

    proof if @pager.is_sound() { forest.root_is_tree(@pager.forest(), face) }
    tree.collect(@pager, top, Region.face(face), edit stars)
  }

  stars.sort_by_int(star => star.number)
  stars
}

pub fn Catalog.add(edit self, star: Star) {
  spec was_sound = (old @pager).is_sound()

  // The catalog gains this star, and nothing else changes. It's refused only if its number is
  // taken.
  claim if succeeds and was_sound and reads_are_true() {
    is_permutation(@pager.stars(), (old @pager).stars() + [star])
  }

  claim if fails Refusal and was_sound and reads_are_true() { (old self).has_number(star.number) }
  claim if was_sound and reads_are_true() { never fails LostStar }

  proof if was_sound { forest.root_is_tree(@pager.forest(), index_root) }
  if tree.find(@pager, star.number) is not none { fail Refusal.number_taken(star.number) }

  spec had = @pager.stars()
  StarEdit { star, action: :add }.apply(edit @pager)
  proof if was_sound and reads_are_true() { forest.stays_unique(had, @pager.stars(), star) }
}

pub fn Catalog.remove(edit self, number: StarNumber) {
  spec was_sound = (old @pager).is_sound()

  // The catalog loses the star with this number, and nothing else changes. That star is always
  // found.
  claim if succeeds and was_sound and reads_are_true() {
    (old self).has_number(number) and every star: Star {
      @pager.stars().has(star) == ((old @pager).stars().has(star) and star.number != number)
    }
  }

  claim if fails Refusal and was_sound and reads_are_true() { not (old self).has_number(number) }
  claim if was_sound and reads_are_true() { never fails LostStar }

  spec had = @pager.stars()
  star = @get(number)
  StarEdit { star, action: :remove }.apply(edit @pager)
  proof if was_sound and reads_are_true() { forest.stays_unique(had, @pager.stars(), star) }
}

// Replaces the star that has this one's number.
pub fn Catalog.correct(edit self, star: Star) {
  spec was_sound = (old @pager).is_sound()
  claim if succeeds and was_sound and reads_are_true() {
    (old self).has_number(star.number) and every other: Star {
      @pager.stars().has(other)
        == (other == star or ((old @pager).stars().has(other) and other.number != star.number))
    }
  }

  claim if fails Refusal and was_sound and reads_are_true() {
    not (old self).has_number(star.number)
  }

  claim if was_sound and reads_are_true() { never fails LostStar }

  @remove(star.number)
  @add(star)
}

// Puts a mark on a star, or takes it off.
pub fn Catalog.mark(edit self, number: StarNumber, is_unsteady: Bool) {
  spec was_sound = (old @pager).is_sound()
  claim if succeeds and was_sound and reads_are_true() {
    @has_marked(old self, [number], is_unsteady)
  }

  claim if fails Refusal(refusal) and was_sound and reads_are_true() {
    refusal == :no_such_star(number) and not (old self).has_number(number)
  }

  claim if was_sound and reads_are_true() { never fails LostStar }

  spec had = @pager.stars()
  star = @get(number)
  StarEdit { star, action: :mark(is_unsteady) }.apply(edit @pager)
  proof if was_sound and reads_are_true() {
    forest.updated_stays_unique(had, @pager.stars(), star, Star { ..star, is_unsteady })
  }
}

// Adds this star, or corrects the one that has its number. That may gain a mark, but never loses
// one.
fn Catalog.revise(edit self, star: Star) {
  spec was_sound = (old @pager).is_sound()
  claim if succeeds and was_sound and reads_are_true() {
    @pager.is_sound() and every other: Star {
      @pager.stars().has(other)
        == if other.number == star.number {
          other == (old self).as_revised(star)
        } else {
          (old @pager).stars().has(other)
        }
    }
  }

  claim if was_sound and reads_are_true() { never fails Refusal | LostStar }

  proof if was_sound { forest.root_is_tree(@pager.forest(), index_root) }
  held = tree.find(@pager, star.number) else return @add(star)
  corrected = Star { ..star, is_unsteady: held.is_unsteady }
  if corrected != held { @correct(corrected) }
  if star.is_unsteady and not held.is_unsteady { @mark(star.number, is_unsteady: true) }
}

// The changes below take several stars, and refuse a number that's given twice. They find it in one
// of two ways:
// - Adding or removing a star again is refused anyway, so `add_all` and `remove_all` only look back
//   to explain a refusal. That spares a large load a set of all its numbers.
// - Revising or marking a star again would succeed, so `revise_all` and `mark_all` ask
//   `first_repeat` beforehand.
//
// The first number that's at fault decides the message. Only for `revise_all` is a repeat the one
// fault there can be, so it alone refuses before it begins.

// Stops at the first line whose star can't be added.
pub fn Catalog.add_all(edit self, lines: [StarLine]) {
  spec was_sound = (old @pager).is_sound()

  // The catalog gains these stars, and nothing else changes.
  claim if succeeds and was_sound and reads_are_true() { @has_gained(old self, lines) }

  // A refusal is true of its line, and of the catalog as it was before any of these were added.
  claim if fails RefusedLine { line_number, refusal } and was_sound and reads_are_true() {
    any at, line in lines {
      number = line.star.number
      line.line_number == line_number
        and if (old self).has_number(number) {
          refusal == :number_taken(number)
        } else {
          refusal == :given_twice(number)
            and any earlier in lines[..at] { earlier.star.number == number }
        }
    }
  }

  for at, line in lines {
    invariant if was_sound and reads_are_true() {
      @pager.is_sound() and @has_gained(old self, lines[..at])
    }

    number = line.star.number
    @add(line.star) catch Refusal(_) {
      is_repeat = lines[..at].any(earlier => earlier.star.number == number)
      refusal: Refusal = if is_repeat { :given_twice(number) } else { :number_taken(number) }
      fail RefusedLine { line_number: line.line_number, refusal }
    }
  }
}

// Adds each line's star, or revises the one that has its number.
pub fn Catalog.revise_all(edit self, lines: [StarLine]) {
  spec was_sound = (old @pager).is_sound()

  // The stars with these numbers are just as their lines have them, and nothing else changes.
  claim if succeeds and was_sound and reads_are_true() { @has_revised(old self, lines) }

  // No star is left at a place that it has moved from, or with its old magnitude.
  claim if succeeds and was_sound and reads_are_true() {
    every line in lines {
      @has_number(line.star.number) and every star in @pager.stars() {
        if star.number == line.star.number {
          star.position() == line.star.position() and star.magnitude == line.star.magnitude
        }
      }
    }
  }

  // No star loses its mark, whatever the lines say.
  claim if succeeds and was_sound and reads_are_true() {
    every star in (old @pager).stars() {
      if star.is_unsteady { @has_mark(star.number) }
    }
  }

  // A repeated number is always refused, before anything has changed, and nothing else is.
  claim if succeeds { not has_repeat(lines) }
  claim if fails RefusedLine(refused) {
    is_first_repeat(lines, refused) and identical(self, old self)
  }

  claim if was_sound and reads_are_true() { never fails Refusal | LostStar }

  check_no_repeats(lines)
  for at, line in lines {
    invariant if was_sound and reads_are_true() {
      @pager.is_sound() and @has_revised(old self, lines[..at])
    }

    @revise(line.star)
  }
}

// Refuses the first line that has an earlier one's number.
fn check_no_repeats(lines: [StarLine]) {
  claim if succeeds { not has_repeat(lines) }
  claim if fails RefusedLine(refused) { is_first_repeat(lines, refused) }

  numbers = lines.map(line => line.star.number)
  if first_repeat(numbers) is some(at) {
    fail RefusedLine { line_number: lines[at].line_number, refusal: :given_twice(numbers[at]) }
  }
}

// Stops at the first number that can't be removed.
pub fn Catalog.remove_all(edit self, numbers: [StarNumber]) {
  spec was_sound = (old @pager).is_sound()

  // The catalog loses the stars with these numbers, and nothing else changes.
  claim if succeeds and was_sound and reads_are_true() { @has_lost(old self, numbers) }

  // A refusal is true of the numbers, and of the catalog as it was before any were removed.
  claim if fails Refusal(refusal) and was_sound and reads_are_true() {
    (old self).may_refuse(numbers, refusal)
  }

  for at, number in numbers {
    invariant if was_sound and reads_are_true() {
      @pager.is_sound() and @has_lost(old self, numbers[..at])
    }

    @remove(number) catch Refusal(_) {
      if numbers[..at].has(number) { fail Refusal.given_twice(number) }
      fail Refusal.no_such_star(number)
    }
  }
}

// Stops at the first number that's unknown or repeated.
pub fn Catalog.mark_all(edit self, numbers: [StarNumber], is_unsteady: Bool) {
  spec was_sound = (old @pager).is_sound()

  // The stars with these numbers gain or lose their marks, and nothing else changes.
  claim if succeeds and was_sound and reads_are_true() {
    @has_marked(old self, numbers, is_unsteady)
  }

  claim if fails Refusal(refusal) and was_sound and reads_are_true() {
    (old self).may_refuse(numbers, refusal)
  }

  repeat_at = first_repeat(numbers)
  for at, number in numbers {
    invariant at <= (repeat_at else numbers.size)
    invariant if was_sound and reads_are_true() {
      @pager.is_sound() and @has_marked(old self, numbers[..at], is_unsteady)
    }

    if repeat_at == at { fail Refusal.given_twice(number) }
    @mark(number, is_unsteady)
  }
}

// Returns the position of the first number that's the same as an earlier one.
fn first_repeat(numbers: [StarNumber]) -> Size? {
  claim if result is some(at) { at < numbers.size and numbers[..at].has(numbers[at]) }
  claim every at in 0..(result else numbers.size) { not numbers[..at].has(numbers[at]) }

  var seen = Set<StarNumber>()
  for at, number in numbers {
    if seen.has(number) { return at }
    seen.add(number)
  }

  none
}

spec fn Catalog.may_refuse(self, numbers: [StarNumber], refusal: Refusal) -> Bool {
  any at, number in numbers {
    if @has_number(number) {
      refusal == :given_twice(number) and numbers[..at].has(number)
    } else {
      refusal == :no_such_star(number)
    }
  }
}

spec fn Catalog.has_number(self, number: StarNumber) -> Bool {
  any star in @pager.stars() { star.number == number }
}

spec fn Catalog.has_mark(self, number: StarNumber) -> Bool {
  any star in @pager.stars() { star.number == number and star.is_unsteady }
}

spec fn Catalog.has_gained(self, was: Catalog, lines: [StarLine]) -> Bool {
  (every line in lines { not was.has_number(line.star.number) }) and every star: Star {
    @pager.stars().has(star)
      == (was.pager.stars().has(star) or any line in lines { line.star == star })
  }
}

// A revised star is marked if its line says so, or if it was before.
spec fn Catalog.as_revised(self, star: Star) -> Star {
  Star { ..star, is_unsteady: star.is_unsteady or @has_mark(star.number) }
}

spec fn Catalog.has_revised(self, was: Catalog, lines: [StarLine]) -> Bool {
  every star: Star {
    @pager.stars().has(star)
      == if names(lines, star.number) {
        any line in lines { star == was.as_revised(line.star) }
      } else {
        was.pager.stars().has(star)
      }
  }
}

spec fn Catalog.has_lost(self, was: Catalog, numbers: [StarNumber]) -> Bool {
  (every number in numbers { was.has_number(number) }) and every star: Star {
    @pager.stars().has(star) == (was.pager.stars().has(star) and not numbers.has(star.number))
  }
}

spec fn Catalog.has_marked(self, was: Catalog, numbers: [StarNumber], is_unsteady: Bool) -> Bool {
  (every number in numbers { was.has_number(number) }) and every star: Star {
    @pager.stars().has(star)
      == if numbers.has(star.number) {
        star.is_unsteady == is_unsteady
          and (was.pager.stars().has(star)
            or was.pager.stars().has(Star { ..star, is_unsteady: not is_unsteady }))
      } else {
        was.pager.stars().has(star)
      }
  }
}

spec fn names(lines: [StarLine], number: StarNumber) -> Bool {
  any line in lines { line.star.number == number }
}

spec fn has_repeat(lines: [StarLine]) -> Bool {
  any at, line in lines { names(lines[..at], line.star.number) }
}

spec fn is_first_repeat(lines: [StarLine], refused: RefusedLine) -> Bool {
  any at, line in lines {
    refused.line_number == line.line_number
      and refused.refusal == :given_twice(line.star.number)
      and names(lines[..at], line.star.number)
      and not has_repeat(lines[..at])
  }
}
