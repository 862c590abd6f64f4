// These tests run the real main on a simulated machine.
import server/scenarios {
  CommandResult, check_all_or_nothing, check_concurrent, read_file_bytes, run_command,
  set_disk_fault, write_file,
}
import ./tests/helpers/commands {
  failure, guide_numbers, interrupt_a_split, listed_numbers, load_revised, marked, numbers_result,
  output_of, saved_pages, star_1, star_2, unended, with_catalog, with_stars, with_tool,
}
import ./tests/helpers/samples { Sample, SmallCapacity, SmallNumber }

test "stars are added, shown and listed" with scenarios {
  with_catalog(() => {
    expect output_of("show sky 2") == star_2
    expect output_of("list sky") == star_1 + star_2
  })
}

test "a search prints the brightest stars in its circle, and their distances" with scenarios {
  with_catalog(() => {
    expect output_of("search sky 0 -90 85")
      == "1 80.0000000 -5.0000000 -1.460 85.0000000\n2 10.0000000 -20.5000000 7.000 69.5000000\n"
    expect output_of("search sky 0 -90 85 -n 1") == "1 80.0000000 -5.0000000 -1.460 85.0000000\n"
    expect output_of("search sky 10 -20 0.5") == "2 10.0000000 -20.5000000 7.000 0.5000000\n"
    expect run_command("search sky 200 50 1 --explain")
      == CommandResult { stderr: "pages read: 0, skipped as outside: 1, as too faint: 0\n" }
    for rest in ["-1", "180.1", "1 -n 0"] {
      expect run_command("search sky 0 0 {rest}").exit_code == 2
    }
  })
}

test "a correction changes just what it names, and searches see it" with scenarios {
  with_catalog(() => {
    expect output_of("correct sky 2 --magnitude -2") == ""
    expect output_of("search sky 0 -90 90 -n 1").starts_with("2 10.0000000 -20.5000000 -2.000")
    expect output_of("correct sky 2 --dec 90") + output_of("correct sky 2 --ra 200") == ""
    expect output_of("search sky 0 -90 90 -n 1").starts_with("1 ")
    expect output_of("search sky 0 90 0") == "2 200.0000000 90.0000000 -2.000 0.0000000\n"
  })
}

test "removing stars frees their pages" with scenarios {
  with_catalog(() => {
    expect output_of("check sky") == "sound: 2 stars, 3 pages, 0 free\n"
    expect output_of("remove sky 2 1") + output_of("list sky") == ""
    expect output_of("check sky") == "sound: 0 stars, 3 pages, 2 free\n"
  })
}

test "the triangles show a split and a rejoin" with scenarios {
  with_catalog(() => {
    expect output_of("triangles sky") == "S0 leaf 2 {star_1}"
    expect output_of("add sky 3 11 -20 8") == ""
    expect output_of("triangles sky")
      == "S0 branch 3 {star_1}S00 leaf 2 {star_2}S01 leaf 1 {star_1}"
    expect output_of("remove sky 1 3") == ""
    expect output_of("triangles sky") == "S0 leaf 1 {star_2}"
  })
}

test "stars that share a position are all in one of the deepest triangles" with scenarios {
  with_catalog(() => {
    for number in 3..6 { expect output_of("add sky {number} {number} 90 1") == "" }
    expect output_of("triangles sky").lines().filter(line => line.contains("leaf"))
      == ["N0{"2".repeat(20)} leaf 3 3 3.0000000 90.0000000 1.000", "S0 leaf 2 {star_1.trim()}"]
  })
}

test "a catalog is filled, searched at a pole, thinned and checked" with scenarios {
  with_stars(["5 0 -90 9 unsteady", "4 10 -5 7", "6 90 0 6"], () => {
    expect output_of("add sky 3 200 -90 9") == ""
    expect output_of("triangles sky").lines() == [
      "N0 leaf 1 6 90.0000000 0.0000000 6.000",
      "S0 branch 3 4 10.0000000 -5.0000000 7.000",
      "S00 leaf 1 4 10.0000000 -5.0000000 7.000",
      "S02 leaf 2 3 200.0000000 -90.0000000 9.000",
    ]

    // Stars 3 and 5 are both at the pole, and as bright as each other.
    expect output_of("unmark sky 5") == ""
    expect output_of("guide sky 123 -90 0 85").lines() == [
      "4 10.0000000 -5.0000000 7.000 85.0000000 -",
      "3 200.0000000 -90.0000000 9.000 0.0000000 -",
      "5 0.0000000 -90.0000000 9.000 0.0000000 -",
    ]

    expect output_of("remove sky 3 4") == ""
    expect output_of("check sky") == "sound: 2 stars, 10 pages, 4 free\n"
  })
}

test "a file of stars is loaded, and a list can be loaded elsewhere" with scenarios {
  with_catalog(() => {
    write_file("more", "# number ra dec magnitude\r\n\r\n4\t0 90 3.5\r\n 3 359.9999999 0 12\n")
    expect output_of("load sky more") == ""
    listed = output_of("list sky")
    expect listed
      == "{star_1}{star_2}3 359.9999999 0.0000000 12.000\n4 0.0000000 90.0000000 3.500\n"

    expect output_of("create copy") == ""
    expect run_command("load copy -", input: listed) == CommandResult {}
    expect output_of("list copy") == listed
  })
}

test "one bad line keeps a whole file out" with scenarios {
  with_catalog(() => {
    expect run_command("load sky -", input: "3 0 0 0\n\n4 0 91 0\n")
      == failure(1, "line 3: the declination has to be from -90 to 90, with up to 7 decimal places")
    expect run_command("load sky -", input: "3 0 0 0\n3 1 1 1\n")
      == failure(1, "line 2: star 3 is given twice")
    expect run_command("load sky -", input: "3 0 0 0 unsteady\n4 0 0 0 double\n") == failure(
      1,
      "line 2: expected a star's number, right ascension, declination and magnitude, and then only \"unsteady\"",
    )
    expect run_command("load sky missing") == failure(2, "\"missing\": no such file or folder")
    expect output_of("list sky") == star_1 + star_2
  })
}

test "a bad line is reported before a missing catalog" with scenarios {
  with_tool(() => {
    expect run_command("load sky -", input: "3 0 0 0") == unended(1)
    expect run_command("load sky -", input: "3 0 0 0\n") == failure(2, "that folder has no catalog")
  })
}

test "a comment that ends with just a CR doesn't hide the stars after it" with scenarios {
  with_catalog(() => {
    expect run_command("load sky -", input: "# new stars\r3 0 0 0\r4 1 1 1\r")
      == failure(1, "line 1: a line has to end with LF or CR LF, and not CR alone")
  })
}

test "a file that was cut short adds nothing, and the whole one loads" with scenarios {
  with_tool(() => {
    expect output_of("create sky") == ""
    expect run_command("load sky -", input: "1 10 20 9.5\n2 10.1 20 1") == unended(2)
    write_file("cut", "4 10 20 3\r\n# more sta")
    expect run_command("load sky cut") == unended(2)
    expect output_of("list sky") == ""

    expect run_command("load sky -", input: "1 10 20 9.5\r\n2 10.1 20 17.5\r\n") == CommandResult {}
    expect output_of("search sky 10 20 180")
      == "1 10.0000000 20.0000000 9.500 0.0000000\n2 10.1000000 20.0000000 17.500 0.0939693\n"
  })
}

test "a last line has to end, whatever it holds, but an empty input has none" with scenarios {
  with_catalog(() => {
    for last in ["3 0 0 0\r", "# more", "  ", "\r", "3 0", "3 0 91 0", "1 0 0 0", "\u{feff}"] {
      expect run_command("load sky -", input: last) == unended(1)
      expect run_command("load sky -", input: "4 0 0 0\n\n{last}") == unended(3)
    }

    expect run_command("load sky -", input: "") == CommandResult {}
    expect output_of("list sky") == star_1 + star_2
  })
}

test "an earlier bad line, or a CR in the middle, is reported before a missing ending"
    with scenarios {
  with_catalog(() => {
    expect run_command("load sky -", input: "3 0 0\n4 0 0 1")
      == failure(1, "line 1: expected a star's number, right ascension, declination and magnitude")
    expect run_command("load sky -", input: "3 0 0 0\n4 0 0 0\r5 0 0 1")
      == failure(1, "line 2: a line has to end with LF or CR LF, and not CR alone")
  })
}

test "a repeated number is told from a missing one, whichever comes first" with scenarios {
  command = each("remove", "mark", "unmark")
  with_catalog(() => {
    expect run_command("{command} sky 1 1") == failure(1, "star 1 is given twice")
    expect run_command("{command} sky 9 9") == failure(1, "there's no star 9")
    expect run_command("{command} sky 1 2 1 9") == failure(1, "star 1 is given twice")
    expect run_command("{command} sky 1 9 1") == failure(1, "there's no star 9")
    expect run_command("{command} sky").exit_code == 2
    expect output_of("list sky") == star_1 + star_2
  })
}

test "a load tells a repeated number from a taken one, and names the first such line"
    with scenarios {
  with_catalog(() => {
    expect run_command("load sky -", input: "7 1 1 1\n# again\n7 2 2 2\n")
      == failure(1, "line 3: star 7 is given twice")
    expect run_command("load sky -", input: "3 0 0 0\n\n2 5 5 5\n3 1 1 1\n")
      == failure(1, "line 3: there's already a star 2")
    expect run_command("load sky -", input: "2 5 5 5\n2 5 5 5\n")
      == failure(1, "line 1: there's already a star 2")
    expect output_of("list sky") == star_1 + star_2
  })
}

test "a bad or unended line is reported before a number that can't be added" with scenarios {
  with_catalog(() => {
    for start in ["7 1 1 1\n7 2 2 2\n", "7 1 1 1\n2 2 2 2\n"] {
      expect run_command("load sky -", input: "{start}8 0 0 1") == unended(3)
      expect run_command("load sky -", input: "{start}8 0 0\n") == failure(
        1,
        "line 3: expected a star's number, right ascension, declination and magnitude",
      )
    }
  })
}

test "a revised list replaces the stars that it names, and adds the others" with scenarios {
  with_tool(() => {
    expect output_of("create sky --capacity 2") == ""
    expect load_revised("1 10 -30 6\n2 10 -30.1 9\n3 10 -30.2 10\n4 10 -29.7 8\n5 200 45 7\n")
      == CommandResult {}
    write_file(
      "revised.txt",
      "# second release\n1 190 30 6.5\n6 10 -30.4 9.5\n3 10 -30.2 5.25\n4 10 -29.7 8\n",
    )
    expect output_of("load sky revised.txt --replace") == ""
    expect output_of("search sky 10 -30 1").lines() == [
      "3 10.0000000 -30.2000000 5.250 0.2000000",
      "4 10.0000000 -29.7000000 8.000 0.3000000",
      "2 10.0000000 -30.1000000 9.000 0.1000000",
      "6 10.0000000 -30.4000000 9.500 0.4000000",
    ]

    expect load_revised("2 11 -31 4\n7 0 0 1\n2 11 -31 4\n")
      == failure(1, "line 3: star 2 is given twice")
    expect load_revised("5 201 46 3\n2 10 -91 9\n")
      == failure(1, "line 2: the declination has to be from -90 to 90, with up to 7 decimal places")
    expect run_command("load sky -", input: "8 1 1 1\n5 201 46 3\n")
      == failure(1, "line 2: there's already a star 5")
    expect output_of("list sky").lines() == [
      "1 190.0000000 30.0000000 6.500",
      "2 10.0000000 -30.1000000 9.000",
      "3 10.0000000 -30.2000000 5.250",
      "4 10.0000000 -29.7000000 8.000",
      "5 200.0000000 45.0000000 7.000",
      "6 10.0000000 -30.4000000 9.500",
    ]
  })
}

test "a revised list is refused at its first repeat, unless a line is faulty" with scenarios {
  with_catalog(() => {
    before = saved_pages()
    expect load_revised("7 1 1 1\n# again\n7 2 2 2\n")
      == failure(1, "line 3: star 7 is given twice")
    expect load_revised(star_1 + star_1) == failure(1, "line 2: star 1 is given twice")
    expect load_revised("1 0 0 0\n2 0 0 0\n2 0 0 0\n1 0 0 0\n")
      == failure(1, "line 3: star 2 is given twice")
    expect load_revised("1 0 0 0\n1 0 0 0\n2 0 0 1") == unended(3)
    expect saved_pages() == before
  })
}

test "a revised line may mark its star, but never takes a mark off" with scenarios {
  with_stars(
    ["1 0 0 6 unsteady", "2 0.1 0 7 unsteady", "3 0.2 0 8", "4 0.3 0 9", "5 0.4 0 9"],
    () => {
      expect load_revised(
        "1 0 0.1 5\n2 0.1 0 7\n3 0.2 0 8 unsteady\n4 0 0.3 9 unsteady\n5 0 0.4 9\n6 0 0 1 unsteady\n"
      ) == CommandResult {}
      expect output_of("list sky").lines() == [
        "1 0.0000000 0.1000000 5.000 unsteady",
        "2 0.1000000 0.0000000 7.000 unsteady",
        "3 0.2000000 0.0000000 8.000 unsteady",
        "4 0.0000000 0.3000000 9.000 unsteady",
        "5 0.0000000 0.4000000 9.000",
        "6 0.0000000 0.0000000 1.000 unsteady",
      ]
      expect guide_numbers("0 0 0 1") == "5"
    },
  )
}

test "a revised list that corrects nothing doesn't rejoin a branch that's one star from it"
    with scenarios {
  with_catalog(() => {
    expect output_of("add sky 3 11 -20 8") + output_of("remove sky 3") == ""
    before = output_of("triangles sky")
    expect before.starts_with("S0 branch 2 ")
    for input in ["", "# nothing new\n", star_1 + star_2, marked(star_1)] {
      expect load_revised(input) == CommandResult {}
      expect output_of("triangles sky") == before
    }

    expect output_of("list sky") == marked(star_1) + star_2
  })
}

test "load's help has --replace" with scenarios {
  with_tool(() => { expect output_of("load --help").contains("--replace") })
}

type Request =
  | load(lines: List<SmallNumber?>)  // none is a comment
  | remove(first: SmallNumber, rest: List<SmallNumber>)

type Requests = List<Request> where it.size <= 6

// This goes by the request and the catalog as it was, which is all that the operator can see.
fn load_result(held: [Int], lines: [SmallNumber?]) -> CommandResult {
  for at, line in lines {
    number = line else continue
    if held.has(number) {
      return failure(1, "line {at + 1}: there's already a star {number}")
    }

    if lines[..at].has(line) {
      return failure(1, "line {at + 1}: star {number} is given twice")
    }
  }

  CommandResult {}
}

test "a refused load or removal changes nothing, and what it says is true" (requests: Requests)
    with scenarios {
  with_catalog(
    () => for request in requests {
      (held, pages) = (listed_numbers(), saved_pages())
      var wanted = Set.of(held)
      (result, expected) = match request {
        :load(lines) => {
          for line in lines {
            if line is some(number) { wanted.add(number) }
          }

          input = lines.map(line => if line is some(number) { "{number} 0 0 0\n" } else { "#\n" })
          (run_command("load sky -", input: input.join("")), load_result(held, lines))
        }
        :remove(first, rest) => {
          numbers = [first] + rest
          for number in numbers { wanted.swap_remove(number) }
          (
            run_command("remove sky {numbers.map(number => "{number}").join(" ")}"),
            numbers_result(held, numbers),
          )
        }
      }

      expect result == expected
      if result.exit_code == 0 {
        expect Set.of(listed_numbers()) == wanted
      } else {
        is_untouched = saved_pages() == pages
        expect is_untouched
      }
    }
  )
}

type RevisedList = List<Sample> where it.size <= 10
type RevisedLists = List<RevisedList> where it.size <= 5

// Revises a plain list, and returns what the command should say.
fn revise_model(edit model: List<Star>, revised: [Star]) -> CommandResult {
  for at, star in revised {
    if revised[..at].any(earlier => earlier.number == star.number) {
      return failure(1, "line {at + 1}: star {star.number} is given twice")
    }
  }

  for star in revised {
    was_marked = model.any(held => held.number == star.number and held.is_unsteady)
    model.retain(held => held.number != star.number)
    model.push(Star { ..star, is_unsteady: star.is_unsteady or was_marked })
  }

  model.sort_by(star => star.number)
  CommandResult {}
}

fn listing_of(stars: [Star]) -> Text { stars.map(star => "{star.listing()}\n").join("") }

test "revised lists agree with a plain list, and no star is found where it was" (
  capacity: SmallCapacity,
  lists: RevisedLists,
) with scenarios {
  set_time_limit(120s)
  with_tool(() => {
    expect output_of("create sky --capacity {capacity}") == ""
    var model = List<Star>()
    for list in lists {
      (before, pages) = (copy model, saved_pages())
      revised = list.map(sample => sample.star())
      expected = revise_model(edit model, revised)
      expect load_revised(listing_of(revised)) == expected
      is_untouched = saved_pages() == pages
      expect expected.exit_code == 0 or is_untouched
      expect output_of("list sky") == listing_of(model)
      expect output_of("check sky").starts_with("sound: ")

      for left in before.filter(star => not model.has(star)) {
        for line in output_of("search sky {left.ra} {left.dec} 0 -n 50").lines() {
          expect model.any(star => line == "{star.text()} 0.0000000")
        }
      }
    }
  })
}

test "a refused command says why, and changes nothing" with scenarios {
  with_catalog(() => {
    before = read_file_bytes("sky/pages")
    expect run_command("add sky 1 0 0 0") == failure(1, "there's already a star 1")
    expect run_command("show sky 3") == failure(1, "there's no star 3")
    expect run_command("correct sky 3 --ra 1") == failure(1, "there's no star 3")
    expect run_command("remove sky 1 3") == failure(1, "there's no star 3")
    expect run_command("correct sky 1").exit_code == 2
    expect run_command("create sky") == failure(1, "that folder already has a catalog")
    expect run_command("add skies 3 0 0 0") == failure(2, "that folder has no catalog")
    for star in ["-3 0 0 0", "3 360 0 0", "3 0 -90.1 0", "3 0.00000001 0 0", "3 0 0 100"] {
      expect run_command("add sky {star}").exit_code == 2
    }

    expect read_file_bytes("sky/pages") == before
  })
}

test "a folder's name may end with /." with scenarios {
  with_tool(() => {
    expect output_of("create sky/. --capacity 2") == ""
    stars = [
      "1 201.49 -46.97 9",
      "2 201.5 -46.98 4",
      "3 201.48 -46.96 12",
      "4 201.7 -47.5 3",
      "5 201.71 -47.51 10",
      "6 201.51 -46.95 7 unsteady",
    ]
    expect run_command("load sky/. -", input: stars.join("\n") + "\n") == CommandResult {}
    expect output_of("guide sky 201.49 -46.97 0 0.2 --clear 0.5")
      == "2 201.5000000 -46.9800000 4.000 0.0121060 145.7\n"
    expect output_of("guide sky/. 201.49 -46.97 0 0.2 --clear 0.6") == ""
    expect run_command("load ./sky/./. - --replace", input: "6 201.51 -46.95 7.5\n")
      == CommandResult {}
    expect output_of("show sky/. 6") == "6 201.5100000 -46.9500000 7.500 unsteady\n"
    expect run_command("create sky/.") == failure(1, "that folder already has a catalog")
    expect run_command("mark nowhere/. 1") == failure(2, "that folder has no catalog")

    for change in [
      "add sky/. 7 0 0 0",
      "correct sky/. 7 --ra 1",
      "unmark sky/. 6",
      "remove sky/. 1",
    ] {
      expect output_of(change) == ""
    }

    for read in ["list DIR", "search DIR 0 0 180", "triangles DIR", "check DIR"] {
      expect output_of(read.replace("DIR", "sky/.")) == output_of(read.replace("DIR", "sky"))
    }
  })
}

test "damage is reported" with scenarios {
  with_catalog(() => {
    var pages = saved_pages()
    pages[page_file.page_size + 20] ^= 1
    write_file("sky/pages", pages)
    expect run_command("list sky") == failure(3, "page 1 is damaged")
    for command in ["check sky", "search sky 0 0 180", "remove sky 1"] {
      expect run_command(command) == failure(3, "page 1 is damaged")
    }

    expect load_revised("3 0 0 0\n1 0 0 0\n") == failure(3, "page 1 is damaged")
    expect saved_pages() == pages

    write_file("sky/redo", "")
    expect run_command("show sky 1") == failure(3, "the redo log is damaged")
  })
}

// Puts a page back as it was, as if the disk had lost the writes to it since then.
fn restore_page(page: Int, earlier: [u8]) {
  (start, end) = (page * page_file.page_size, (page + 1) * page_file.page_size)
  var pages = saved_pages()
  pages[start..end].copy_from(earlier[start..end])
  write_file("sky/pages", pages)
}

test "an out-of-date page is reported, though its count and brightest star are right"
    with scenarios {
  with_tool(() => {
    expect output_of("create sky") == ""
    write_file("stars", "1 10 10 5\n2 10.1 10 9\n3 10.2 10 10\n")
    expect output_of("load sky stars") == ""
    earlier = saved_pages()
    expect output_of("correct sky 3 --magnitude 6") == ""
    restore_page(1, earlier)
    for command in ["search sky 10 10 1 -n 2", "list sky", "add sky 4 10 10 1", "check sky"] {
      expect run_command(command) == failure(3, "page 1 is damaged")
    }
  })
}

test "a neighbor's page that's out of date is reported, and its star isn't offered" with scenarios {
  with_stars(["1 10 0.001 9", "2 10 -0.001 12", "3 80 -80 1"], () => {
    earlier = saved_pages()
    expect guide_numbers("10 0.1 0 0.0995 --clear 0.01") == "1"
    expect output_of("correct sky 2 --magnitude 10") == ""
    expect guide_numbers("10 0.1 0 0.0995 --clear 0.01") == ""

    restore_page(3, earlier)
    expect guide_numbers("10 0.1 0 0.0995") == "1"
    expect run_command("guide sky 10 0.1 0 0.0995 --clear 0.01") == failure(3, "page 3 is damaged")
  })
}

// The first release saved this, with a capacity of 2, after stars 1 to 4 were loaded and 4 removed.
const unstamped_pages: [u8] = embed "golden/unstamped.pages"

test "a catalog from before there were stamps is read, changed and protected" with scenarios {
  with_catalog(() => {
    write_file("sky/pages", unstamped_pages)
    expect output_of("check sky") == "sound: 3 stars, 11 pages, 2 free\n"
    expect output_of("add sky 4 200 -10 6") + output_of("correct sky 1 --magnitude 8.5") == ""
    expect output_of("check sky") == "sound: 4 stars, 11 pages, 0 free\n"
    expect output_of("search sky 5 5 1") == "1 5.0000000 5.0000000 8.500 0.0000000\n"

    restore_page(1, unstamped_pages)
    expect run_command("search sky 5 5 1") == failure(3, "page 1 is damaged")
  })
}

// The last release without marks saved this. It has one full page of the longest stars there are.
const unmarked_pages: [u8] = embed "golden/unmarked.pages"

fn longest_line(at: Int) -> Text {
  "{Int.max_value() - 143 + at} 359.9999999 -89.9999999 -99.999\n"
}

test "a full page from before there were marks is read, corrected and marked" with scenarios {
  with_catalog(() => {
    write_file("sky/pages", unmarked_pages)
    listed = List.filled_by(144, longest_line).join("")
    expect output_of("list sky") == listed
    expect output_of("correct sky {Int.max_value()} --magnitude -99.999") == ""
    expect output_of("list sky") == listed

    numbers = listed.lines().map(line => line.cut(' ').0).join(" ")
    write_file("sky/pages", unmarked_pages)
    expect output_of("mark sky {numbers}") == ""
    expect output_of("list sky") == listed.lines().map(line => marked(line)).join("")
    expect output_of("check sky") == "sound: 144 stars, 3 pages, 0 free\n"
  })
}

test "a change on a full disk isn't confirmed" with scenarios {
  with_catalog(() => {
    set_disk_fault(:full)
    expect run_command("add sky 3 0 0 0").exit_code == 4
    expect output_of("list sky") == star_1 + star_2
  })
}

test "a seed always invents the same stars" with scenarios {
  with_tool(() => {
    expect output_of("invent 3").lines().size == 3
    expect output_of("invent 3 --seed 7") == output_of("invent 3 --seed 7")
    expect output_of("invent 3 --seed 7") != output_of("invent 3 --seed 8")
    expect output_of("invent 0") == ""
  })
}

const reads: List<Text> = ["list sky", "show sky 3", "search sky 0 -90 90 -n 2", "check sky"]

test "whatever fails, a catalog is created or it isn't" with scenarios {
  with_tool(() => check_all_or_nothing("create sky", reads: reads))
}

test "whatever fails, a split happens completely or not at all" with scenarios {
  with_catalog(() => check_all_or_nothing("add sky 3 45 -80 5", reads: reads))
}

test "whatever fails, a corrected star is in its old place or its new one" with scenarios {
  with_catalog(() => check_all_or_nothing("correct sky 1 --dec 60 --magnitude 9", reads: reads))
}

test "whatever fails, a rejoin happens completely or not at all" with scenarios {
  with_catalog(() => {
    expect output_of("add sky 3 45 -80 5") == ""
    check_all_or_nothing("remove sky 3 1", reads: reads)
  })
}

test "whatever fails, all of the stars are marked or unmarked, or none of them" with scenarios {
  set_time_limit(120s)
  command = each("mark", "unmark")
  with_catalog(() => {
    if command == "unmark" { expect output_of("mark sky 1 2") == "" }
    check_all_or_nothing("{command} sky 1 2", reads: reads)
  })
}

test "whatever fails, all of a file is loaded or none of it" with scenarios {
  with_catalog(
    () => check_all_or_nothing(
      "load sky -",
      input: output_of("invent 6").lines()[2..].join("\n") + "\n",
      reads: reads,
    )
  )
}

// It moves one star to another face, brightens the other and adds a third.
const revision = "1 80 60 9\n2 10 -20.5 3\n3 45 -80 5\n"

test "whatever fails, all of a revised list is loaded or none of it" with scenarios {
  set_time_limit(120s)
  with_catalog(() => check_all_or_nothing("load sky - --replace", input: revision, reads: reads))
}

test "whatever fails, a change that's only in the log outlasts the next one" with scenarios {
  with_catalog(() => {
    interrupt_a_split()
    check_all_or_nothing("remove sky 1", reads: reads)
  })
}

fn expect_log_is_refused() {
  before = saved_pages()
  (listed, added) = (run_command("list sky"), run_command("add sky 9 0 0 0"))
  is_untouched = saved_pages() == before
  expect is_untouched
  expect listed == failure(3, "the redo log is damaged") and added == listed
}

test "a leftover log doesn't overwrite a backup that's put back" with scenarios {
  with_catalog(() => {
    backup = saved_pages()
    expect output_of("correct sky 2 --dec 20") == ""
    interrupt_a_split()
    write_file("sky/pages", backup)
    expect_log_is_refused()
  })
}

test "a leftover log doesn't cut short a catalog that was rebuilt" with scenarios {
  with_catalog(() => {
    interrupt_a_split()
    write_file("stars", output_of("invent 20"))
    for command in ["create new --capacity 2", "load new stars", "remove new 1"] {
      expect output_of(command) == ""
    }

    write_file("sky/pages", read_file_bytes("new/pages") else panic("it was created"))
    expect_log_is_refused()
  })
}

test "an old log doesn't undo later changes, even if the header is damaged" with scenarios {
  with_catalog(() => {
    interrupt_a_split()
    old_log = read_file_bytes("sky/redo") else panic("the split was interrupted")
    expect output_of("correct sky 5 --magnitude 3") == ""
    var pages = saved_pages()
    pages[20] ^= 1
    write_file("sky/pages", pages)
    write_file("sky/redo", old_log)
    expect_log_is_refused()
  })
}

test "a command that redoes the log doesn't disturb another" with scenarios {
  set_time_limit(120s)
  (first, second) = each(
    (Concurrent.search, Concurrent.add),
    (Concurrent.add, Concurrent.list),
    (Concurrent.add, Concurrent.remove),
  )
  with_catalog(() => {
    interrupt_a_split()
    check_concurrent(first.arguments, second.arguments, reads: reads)
  })
}

table Concurrent | arguments: Str {
  add            | "add sky 3 45 -80 5"
  add_another    | "add sky 4 45 -81 5"
  move           | "correct sky 1 --dec 60"
  dim            | "correct sky 1 --magnitude 9"
  remove         | "remove sky 1"
  mark           | "mark sky 1 2"
  unmark         | "unmark sky 1"
  search         | "search sky 0 0 180"
  list           | "list sky"
}

test "two commands at once act as if one ran after the other" (
  first: Concurrent,
  second: Concurrent,
) with scenarios {
  set_time_limit(120s)
  with_catalog(() => check_concurrent(first.arguments, second.arguments, reads: reads))
}

test "a mark isn't lost to another change at the same time, or put on half of its stars"
    with scenarios {
  set_time_limit(120s)
  other = each(Concurrent.move, Concurrent.unmark, Concurrent.list)
  with_catalog(() => check_concurrent(Concurrent.mark.arguments, other.arguments, reads: reads))
}

test "a revised list loses no other change at the same time, and is never seen half loaded"
    with scenarios {
  set_time_limit(120s)
  revise = "load sky revised --replace"
  (first, second) = each(
    (revise, Concurrent.mark.arguments),
    (revise, Concurrent.add.arguments),
    (revise, Concurrent.search.arguments),
    (Concurrent.search.arguments, revise),
    (revise, "load sky other --replace"),
  )
  with_catalog(() => {
    write_file("revised", revision)
    write_file("other", "2 200 10 8 unsteady\n3 45 -81 6\n4 0 0 1\n")
    check_concurrent(first, second, reads: reads)
  })
}
