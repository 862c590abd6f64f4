import random
import system { FakeDisk }
import ./audit
import ./invent { invent_star }
import ./page { Link }
import ./star { parse_star }
import ./tests/helpers/samples { Label, Sample, SmallCapacity }

with Fs, Disk, FileInfo, FileControl = FakeDisk.new()

fn add_lines(lines: [Str]) {
  open_and_change("sky", (edit catalog) => for line in lines { catalog.add(parse_star(line)) })
}

fn first_face() -> Link {
  open("sky").pager.header.faces[0] else panic("the face has stars")
}

test "a full page splits in place, and its branch remembers each quarter's brightest" {
  pager.create("sky", 3)
  add_lines(["1 5 5 9", "2 6 5 8", "3 85 5 7"])
  before = first_face()
  expect open("sky").pager.read(before) is :leaf(_)

  add_lines(["4 45 85 7"])
  after = first_face()
  expect after == Link { page: before.page, stamp: 2, count: 4, brightest: parse_star("3 85 5 7") }
  expect open("sky").pager.read(after) is :branch(links)
    and links.map(link => link?.brightest.number) == [2, 3, 4, none]
}

fn remove_numbers(numbers: [Int]) {
  open_and_change("sky", (edit catalog) => for number in numbers { catalog.remove(number) })
}

test "a branch rejoins in place once it's half empty, and its pages are used again" {
  pager.create("sky", 4)
  add_lines(["1 5 5 9", "2 6 5 8", "3 85 5 7", "4 45 85 7", "5 45 35 6"])
  page_count = open("sky").pager.header.page_count
  page = first_face().page

  remove_numbers([5, 3])
  expect first_face().brightest.number == 4 and open("sky").pager.read(first_face()) is :branch(_)
  remove_numbers([4])
  expect first_face() == Link { page, stamp: 3, count: 2, brightest: parse_star("2 6 5 8") }
  expect open("sky").pager.read(first_face()) is :leaf(_)

  remove_numbers([1, 2])
  expect open("sky").pager.header.faces[0] is none and open("sky").pager.header.index is none
  add_lines(["1 5 5 9", "2 6 5 8", "3 85 5 7", "4 45 85 7", "5 45 35 6"])
  expect open("sky").pager.header.page_count == page_count
}

test "far more stars than a page holds can share one position" {
  pager.create("sky", 2)
  stars = List.filled_by(100, number => parse_star("{number} 45 0 5"))
  open_and_change("sky", (edit catalog) => for star in stars { catalog.add(star) })
  expect open("sky").list() == stars
  expect audit.check(open("sky").pager).stars == 100

  remove_numbers(stars.map(star => star.number))
  summary = audit.check(open("sky").pager)
  expect summary.stars == 0 and summary.free_pages == summary.pages - 1
}

test "a change that's refused partway saves nothing" {
  pager.create("sky", 2)
  expect add_lines(["1 5 5 9", "2 6 5 8", "1 85 5 7"]) fails Refusal.number_taken(1)
  expect open("sky").list().is_empty()
}

type Step =
  | add(Sample)
  | correct(Sample)
  | remove(Label)
  | mark(Label, is_unsteady: Bool)
  | get(Label)

// Takes a step in both the catalog and a plain list.
fn take_step(edit catalog: Catalog, edit model: List<Star>, step: Step) {
  match step {
    :add(sample) => {
      star = sample.star()
      if model.any(other => other.number == star.number) {
        expect catalog.add(star) fails Refusal.number_taken(_)
      } else {
        catalog.add(star)
        model.push(star)
      }
    }
    :correct(sample) => match model.find_where(star => star.number == sample.label.number()) {
      some(at) => {
        catalog.correct(sample.star())
        model[at] = sample.star()
      }
      none => {
        expect catalog.correct(sample.star()) fails Refusal.no_such_star(_)
      }
    }
    :remove(label) => match model.find_where(star => star.number == label.number()) {
      some(at) => {
        catalog.remove(label.number())
        _ = model.remove(at)
      }
      none => {
        expect catalog.remove(label.number()) fails Refusal.no_such_star(_)
      }
    }
    :mark(label, is_unsteady) => match model.find_where(star => star.number == label.number()) {
      some(at) => {
        catalog.mark(label.number(), is_unsteady)
        model[at].is_unsteady = is_unsteady
      }
      none => {
        expect catalog.mark(label.number(), is_unsteady) fails Refusal.no_such_star(_)
      }
    }
    :get(label) => match model.first_where(star => star.number == label.number()) {
      some(star) => { expect catalog.get(label.number()) == star }
      none => {
        expect catalog.get(label.number()) fails Refusal.no_such_star(_)
      }
    }
  }
}

test "a catalog agrees with a plain list" (capacity: SmallCapacity, changes: List<List<Step>>) {
  pager.create("sky", capacity)
  var model = List<Star>()
  for steps in changes {
    open_and_change(
      "sky",
      (edit catalog) => for step in steps { take_step(edit catalog, edit model, step) },
    )
    expect open("sky").list() == model.sorted_by(star => star.number)
    expect audit.check(open("sky").pager).stars == model.size
  }
}

test "a sky that fills, shifts and empties always passes its audit" {
  pager.create("sky", 6)
  var rng = random.new(3), stars = List.filled_by(600, number => invent_star(edit rng, number))
  open_and_change("sky", (edit catalog) => for star in stars { catalog.add(star) })
  while not stars.is_empty() {
    rng.shuffle(edit stars)
    open_and_change("sky", (edit catalog) => {
      for gone in stars.split_off(stars.size * 2 / 3) { catalog.remove(gone.number) }
      for at in 0..stars.size by 4 {
        stars[at] = invent_star(edit rng, stars[at].number)
        catalog.correct(stars[at])
      }

      for at in 0..stars.size by 3 {
        stars[at].is_unsteady = not stars[at].is_unsteady
        catalog.mark(stars[at].number, stars[at].is_unsteady)
      }
    })

    expect open("sky").list() == stars.sorted_by(star => star.number)
    expect audit.check(open("sky").pager).stars == stars.size
  }
}
