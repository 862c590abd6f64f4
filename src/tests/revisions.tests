// The command `load --replace`.
import server/scenarios { CommandResult, run_command, write_file }
import /src/star { Star }
import ./helpers/commands {
  failure, guide_numbers, load_revised, marked, output_of, saved_pages, star_1, star_2, unended,
  with_catalog, with_stars, with_tool,
}
import ./helpers/samples { Sample, SmallCapacity }

test "a revised list replaces the stars that it names, and adds the others" with scenarios {
  with_tool(() => {
    expect output_of("create sky --capacity 2") == ""
    expect load_revised("1 10 -30 6\n2 10 -30.1 9\n3 10 -30.2 10\n4 10 -29.7 8\n5 200 45 7\n")
      == CommandResult {}
    write_file(
      "revised.txt",
      "# second release\n1 190 30 6.5\n6 10 -30.4 9.5\n3 10 -30.2 5.25\n4 10 -29.7 8\n",
    )
    expect output_of("load sky revised.txt --replace") == ""
    expect output_of("search sky 10 -30 1").lines() == [
      "3 10.0000000 -30.2000000 5.250 0.2000000",
      "4 10.0000000 -29.7000000 8.000 0.3000000",
      "2 10.0000000 -30.1000000 9.000 0.1000000",
      "6 10.0000000 -30.4000000 9.500 0.4000000",
    ]

    expect load_revised("2 11 -31 4\n7 0 0 1\n2 11 -31 4\n")
      == failure(1, "line 3: star 2 is given twice")
    expect load_revised("5 201 46 3\n2 10 -91 9\n")
      == failure(1, "line 2: the declination has to be from -90 to 90, with up to 7 decimal places")
    expect run_command("load sky -", input: "8 1 1 1\n5 201 46 3\n")
      == failure(1, "line 2: there's already a star 5")
    expect output_of("list sky").lines() == [
      "1 190.0000000 30.0000000 6.500",
      "2 10.0000000 -30.1000000 9.000",
      "3 10.0000000 -30.2000000 5.250",
      "4 10.0000000 -29.7000000 8.000",
      "5 200.0000000 45.0000000 7.000",
      "6 10.0000000 -30.4000000 9.500",
    ]
  })
}

test "a revised list is refused at its first repeat, unless a line is faulty" with scenarios {
  with_catalog(() => {
    before = saved_pages()
    expect load_revised("7 1 1 1\n# again\n7 2 2 2\n")
      == failure(1, "line 3: star 7 is given twice")
    expect load_revised(star_1 + star_1) == failure(1, "line 2: star 1 is given twice")
    expect load_revised("1 0 0 0\n2 0 0 0\n2 0 0 0\n1 0 0 0\n")
      == failure(1, "line 3: star 2 is given twice")
    expect load_revised("1 0 0 0\n1 0 0 0\n2 0 0 1") == unended(3)
    expect saved_pages() == before
  })
}

test "a revised line may mark its star, but never takes a mark off" with scenarios {
  with_stars(
    ["1 0 0 6 unsteady", "2 0.1 0 7 unsteady", "3 0.2 0 8", "4 0.3 0 9", "5 0.4 0 9"],
    () => {
      expect load_revised(
        "1 0 0.1 5\n2 0.1 0 7\n3 0.2 0 8 unsteady\n4 0 0.3 9 unsteady\n5 0 0.4 9\n6 0 0 1 unsteady\n"
      ) == CommandResult {}
      expect output_of("list sky").lines() == [
        "1 0.0000000 0.1000000 5.000 unsteady",
        "2 0.1000000 0.0000000 7.000 unsteady",
        "3 0.2000000 0.0000000 8.000 unsteady",
        "4 0.0000000 0.3000000 9.000 unsteady",
        "5 0.0000000 0.4000000 9.000",
        "6 0.0000000 0.0000000 1.000 unsteady",
      ]
      expect guide_numbers("0 0 0 1") == "5"
    },
  )
}

test "a revised list that corrects nothing doesn't rejoin a branch that's one star from it"
    with scenarios {
  with_catalog(() => {
    expect output_of("add sky 3 11 -20 8") + output_of("remove sky 3") == ""
    before = output_of("triangles sky")
    expect before.starts_with("S0 branch 2 ")
    for input in ["", "# nothing new\n", star_1 + star_2, marked(star_1)] {
      expect load_revised(input) == CommandResult {}
      expect output_of("triangles sky") == before
    }

    expect output_of("list sky") == marked(star_1) + star_2
  })
}

test "load's help has --replace" with scenarios {
  with_tool(() => { expect output_of("load --help").contains("--replace") })
}

type RevisedList = List<Sample> where it.size <= 10
type RevisedLists = List<RevisedList> where it.size <= 5

// Revises a plain list, and returns what the command should say.
fn revise_model(edit model: List<Star>, revised: [Star]) -> CommandResult {
  for at, star in revised {
    if revised[..at].any(earlier => earlier.number == star.number) {
      return failure(1, "line {at + 1}: star {star.number} is given twice")
    }
  }

  for star in revised {
    was_marked = model.any(held => held.number == star.number and held.is_unsteady)
    model.retain(held => held.number != star.number)
    model.push(Star { ..star, is_unsteady: star.is_unsteady or was_marked })
  }

  model.sort_by(star => star.number)
  CommandResult {}
}

fn listing_of(stars: [Star]) -> Text { stars.map(star => "{star.listing()}\n").join("") }

test "revised lists agree with a plain list, and no star is found where it was" (
  capacity: SmallCapacity,
  lists: RevisedLists,
) with scenarios {
  set_time_limit(120s)
  with_tool(() => {
    expect output_of("create sky --capacity {capacity}") == ""
    var model = List<Star>()
    for list in lists {
      (before, pages) = (copy model, saved_pages())
      revised = list.map(sample => sample.star())
      expected = revise_model(edit model, revised)
      expect load_revised(listing_of(revised)) == expected
      is_untouched = saved_pages() == pages
      expect expected.exit_code == 0 or is_untouched
      expect output_of("list sky") == listing_of(model)
      expect output_of("check sky").starts_with("sound: ")

      for left in before.filter(star => not model.has(star)) {
        for line in output_of("search sky {left.ra} {left.dec} 0 -n 50").lines() {
          expect model.any(star => line == "{star.text()} 0.0000000")
        }
      }
    }
  })
}
