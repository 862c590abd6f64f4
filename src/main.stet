// The command line. No command holds a catalog's lock while it reads its input or prints, so a slow
// pipe can't hold up another operator.
import cli
import io
import random
import system
import ./audit { Summary }
import ./catalog { Refusal, RefusedLine }
import ./guide { Guide }
import ./home { FolderProblem, Home }
import ./invent
import ./outline
import ./page { Capacity, max_capacity }
import ./page_file { Damage, Unconfirmed }
import ./pager
import ./search { Effort }
import ./shortlist { Limit }
import ./sky { Circle, Declination, Position, Radius, RightAscension }
import ./star { BadLine, Magnitude, Star, StarNumber, read_stars }
import ./tree { LostStar }

// Whatever a command changes goes through `catalog.change_opened`, which locks others out.
claim never uses page_file.PageFile.commit except [catalog.change_opened]

claim before page_file.PageFile.commit(_, _, _) inside catalog.change_opened {
  page_file.PageFile.open_to_edit returned _ and page_file.PageFile.open_to_read never called
}

// Keeps a catalog of stars in a folder, and finds the brightest ones near a target.
// Angles are in degrees, and a lower magnitude is brighter.
type Command =
  | create(dir: cli.File, Create)  // make an empty catalog
  // add a star
  | add(
    dir: cli.File,
    number: StarNumber,
    ra: RightAscension,
    dec: Declination,
    magnitude: Magnitude,
  )
  | load(dir: cli.File, file: cli.FileOrDash, Load)  // add all of a file's stars, or none
  | correct(dir: cli.File, number: StarNumber, Correction)  // change a star's position or magnitude
  | remove(dir: cli.File, numbers: Numbers)  // remove all of these stars, or none
  | mark(dir: cli.File, numbers: Numbers)  // mark all of these stars as unsteady, or none
  | unmark(dir: cli.File, numbers: Numbers)  // take the marks off all of these stars, or none
  // print the brightest stars in a circle, each with its distance from the center
  | search(dir: cli.File, ra: RightAscension, dec: Declination, radius: Radius, Search)
  // print the brightest steady stars in a ring, each with its distance and position angle
  | guide(dir: cli.File, ra: RightAscension, dec: Declination, Guide)
  | show(dir: cli.File, number: StarNumber)  // print a star
  | list(dir: cli.File)  // print every star, in order of number
  | triangles(dir: cli.File)  // print each triangle, its count and its brightest star
  | check(dir: cli.File)  // read every page, and look for damage
  | invent(count: Size, Invent)  // print made-up stars

data Create {
  capacity: Capacity = max_capacity,  // the most stars in a page
}

data Load {
  replace: Bool,  // let a line replace the star that has its number, keeping any mark
}

data Correction {
  ra: RightAscension?,    // the new right ascension
  dec: Declination?,      // the new declination
  magnitude: Magnitude?,  // the new magnitude
}
  where ra is not none or dec is not none or magnitude is not none,
    "give --ra, --dec or --magnitude"

type Numbers = List<StarNumber> where it.size > 0

data Search {
  count: Limit = 5,  // the most stars to print
  explain: Bool,     // say how many pages were read, and why others weren't
}

data Invent {
  seed: Int = 1,  // the same seed gives the same stars
}

Command is cli.Cli
Search is cli.Cli { count as "-n --count" }

fn Correction.applied_to(self, star: Star) -> Star {
  // A mark stays through a correction, even if the star moves.
  claim result.number == star.number and result.is_unsteady == star.is_unsteady

  Star {
    ..star,
    ra: @ra else star.ra,
    dec: @dec else star.dec,
    magnitude: @magnitude else star.magnitude,
  }
}

fn load(folder: Path, file: Path?, options: Load) {
  // The catalog is found first, since another may have its name by the time that the input ends.
  home = Home.open(folder, :to_edit) catch e {
    _ = read_stars(io.reader_or_stdin(file))  // A fault in the input is reported before this one.
    fail e
  }

  loaded = read_stars(io.reader_or_stdin(file))
  catalog.change_opened(home, (edit stars) => {
    if options.replace { stars.revise_all(loaded) } else { stars.add_all(loaded) }
  })
}

fn print_search(folder: Path, center: Position, radius: Radius, options: Search) {
  answer = search.brightest_in(catalog.open(folder).pager, Circle(center, radius), options.count)
  for star in answer.stars { Console.print("{star.text()} {distance_text(center, star)}") }

  if options.explain { explain(answer.effort) }
}

fn print_guide(folder: Path, target: Position, options: Guide) {
  answer = options.find(catalog.open(folder).pager, target)
  for star in answer.stars {
    distance = distance_text(target, star)
    has_no_angle = target.is_pole() or distance == "0.0000000" or distance == "180.0000000"
    angle = if has_no_angle { "-" } else { "{target.angle_to(star.position())}" }
    Console.print("{star.text()} {distance} {angle}")
  }

  if options.explain { explain(answer.effort) }
}

fn distance_text(center: Position, star: Star) -> Text {
  center.separation(star.position()).to_fixed(7)
}

fn explain(effort: Effort) {
  Effort { pages_read, skipped_outside, skipped_faint } = effort
  Log.line(
    "pages read: {pages_read}, skipped as outside: {skipped_outside}, as too faint: {skipped_faint}"
  )
}

fn print_list(folder: Path) {
  stars = catalog.open(folder).list()
  for star in stars { Console.print(star.listing()) }
}

fn print_star(folder: Path, number: StarNumber) {
  star = catalog.open(folder).get(number)
  Console.print(star.listing())
}

fn print_triangles(folder: Path) {
  entries = outline.outline(catalog.open(folder).pager)
  for entry in entries {
    kind = if entry.is_split { "branch" } else { "leaf" }
    Console.print("{entry.name} {kind} {entry.link.count} {entry.link.brightest.text()}")
  }
}

fn print_check(folder: Path) {
  Summary { stars, pages, free_pages } = audit.check(catalog.open(folder).pager)
  Console.print(
    "sound: {stars.with_noun("star", "stars")}, {pages.with_noun("page", "pages")}, {free_pages.with_commas()} free"
  )
}

fn print_invented(count: Size, options: Invent) {
  var rng = random.new(options.seed)
  for number in 1..=count { Console.print(invent.invent_star(edit rng, number).text()) }
}

fn run(command: Command) {
  match command {
    :create(dir, options) => pager.create(dir.path(), options.capacity)
    :add(dir, number, ra, dec, magnitude) => {
      star = Star { number, ra, dec, magnitude }
      catalog.open_and_change(dir.path(), (edit stars) => stars.add(star))
    }
    :load(dir, file, options) => load(dir.path(), file.path(), options)
    :correct(dir, number, correction) => catalog.open_and_change(dir.path(), (edit stars) => {
      stars.correct(correction.applied_to(stars.get(number)))
    })
    :remove(dir, numbers) =>
      catalog.open_and_change(dir.path(), (edit stars) => stars.remove_all(numbers))
    :mark(dir, numbers) => catalog.open_and_change(
      dir.path(),
      (edit stars) => stars.mark_all(numbers, is_unsteady: true),
    )
    :unmark(dir, numbers) => catalog.open_and_change(
      dir.path(),
      (edit stars) => stars.mark_all(numbers, is_unsteady: false),
    )
    :search(dir, ra, dec, radius, options) =>
      print_search(dir.path(), Position { ra, dec }, radius, options)
    :guide(dir, ra, dec, options) => print_guide(dir.path(), Position { ra, dec }, options)
    :show(dir, number) => print_star(dir.path(), number)
    :list(dir) => print_list(dir.path())
    :triangles(dir) => print_triangles(dir.path())
    :check(dir) => print_check(dir.path())
    :invent(count, options) => print_invented(count, options)
  }
}

table Exit    | code: u8 {
  refused     | 1
  unusable    | 2  // As for a bad command line, the work couldn't begin or a file couldn't be read.
  damaged     | 3
  unconfirmed | 4
}

fn report(exit: Exit, message: Str) -> u8 {
  io.report(exit.code, "skycat: {system.unquoted_line(message)}")
}

fn reason_for(refusal: Refusal) -> Text {
  match refusal {
    :number_taken(number) => "there's already a star {number}"
    :no_such_star(number) => "there's no star {number}"
    :given_twice(number) => "star {number} is given twice"
  }
}

fn main() -> u8 {
  command = cli.read<Command>("skycat") catch e { return cli.report(e) }
  run(command) catch e {
    return match e {
      Refusal(refusal) => report(:refused, reason_for(refusal))
      RefusedLine(line) => report(:refused, "line {line.line_number}: {reason_for(line.refusal)}")
      BadLine(bad) => report(:refused, "line {bad.line_number}: {bad.problem.message}")
      FolderProblem(:has_catalog) => report(:refused, "that folder already has a catalog")
      FolderProblem(:no_catalog) => report(:unusable, "that folder has no catalog")
      FolderProblem(:moved) =>
        report(:unusable, "the catalog was moved, deleted or replaced, so nothing was done")
      io.Error(cause) => report(:unusable, "{cause}")
      Damage(:log) => report(:damaged, "the redo log is damaged")
      Damage(:page(page)) => report(:damaged, "page {page} is damaged")
      LostStar(star) => report(:damaged, "the catalog is damaged: star {star.number} is misfiled")
      Unconfirmed(failure) => report(:unconfirmed, "the change may not be saved: {failure.cause}")
    }
  }

  0
}
