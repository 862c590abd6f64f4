// Marks, and how they follow their stars through other commands.
import server/scenarios { CommandResult, run_command }
import /src/star { StarNumber, parse_star }
import ./helpers/commands {
  listed_numbers, load_revised, marked, numbers_result, output_of, star_1, star_2, with_catalog,
}
import ./helpers/samples { SmallNumber, Spot }

const marked_3 = "3 20.0000000 30.0000000 4.000 unsteady\n"

test "a loaded mark is shown and listed, but searches and triangles leave it off" with scenarios {
  with_catalog(() => {
    expect run_command("load sky -", input: "3 20 30 4 unsteady\r\n") == CommandResult {}
    expect output_of("show sky 3") == marked_3
    expect output_of("search sky 20 30 1") == "3 20.0000000 30.0000000 4.000 0.0000000\n"
    expect output_of("triangles sky")
      == "N0 leaf 1 3 20.0000000 30.0000000 4.000\nS0 leaf 2 {star_1}"

    expect output_of("create copy") == ""
    expect run_command("load copy -", input: output_of("list sky")) == CommandResult {}
    expect output_of("list copy") == star_1 + star_2 + marked_3
  })
}

test "a mark stays through a correction, and goes with a removal" with scenarios {
  with_catalog(() => {
    expect run_command("load sky -", input: "3 200 -60 9 unsteady\n") == CommandResult {}
    expect output_of("correct sky 3 --ra 20 --dec 30 --magnitude 4") == ""
    expect output_of("show sky 3") == marked_3
    expect output_of("remove sky 3") + output_of("add sky 3 20 30 4") == ""
    expect output_of("show sky 3") == "3 20.0000000 30.0000000 4.000\n"
  })
}

test "stars are marked and unmarked, even if they already were" with scenarios {
  with_catalog(() => {
    expect output_of("mark sky 2") + output_of("list sky") == star_1 + marked(star_2)
    expect output_of("mark sky 1 2") + output_of("list sky") == marked(star_1) + marked(star_2)
    expect output_of("unmark sky 2") + output_of("list sky") == marked(star_1) + star_2
    expect output_of("unmark sky 1 2") + output_of("list sky") == star_1 + star_2
  })
}

test "a mark doesn't rejoin a branch that's one star from it" with scenarios {
  with_catalog(() => {
    expect output_of("add sky 3 11 -20 8") + output_of("remove sky 3") == ""
    before = output_of("triangles sky") + output_of("check sky")
    expect before.starts_with("S0 branch 2 ")
    expect output_of("mark sky 1 2") + output_of("triangles sky") + output_of("check sky") == before
  })
}

type Edit =
  | add(SmallNumber)
  | remove(SmallNumber)
  | move(SmallNumber, Spot)
  | revise(SmallNumber, Spot)
  | mark(first: SmallNumber, rest: List<SmallNumber>, is_unsteady: Bool)

type Edits = List<Edit> where it.size <= 12

test "a mark stays with its star and no other, until it's unmarked or removed" (edits: Edits)
    with scenarios {
  with_catalog(() => {
    var marks = Set<StarNumber>()
    for step in edits {
      match step {
        :add(number) => { _ = run_command("add sky {number} 0 0 0") }
        :remove(number) => {
          _ = run_command("remove sky {number}")
          marks.swap_remove(number)
        }
        :move(number, spot) => {
          _ = run_command(
            "correct sky {number} --ra {spot.position().ra} --dec {spot.position().dec}"
          )
        }
        :revise(number, spot) => {
          expect load_revised("{number} {spot.position().ra} {spot.position().dec} 0\n")
            == CommandResult {}
        }
        :mark(first, rest, is_unsteady) => {
          numbers = [first] + rest.first_items(2)
          expected = numbers_result(listed_numbers(), numbers)
          command = if is_unsteady { "mark" } else { "unmark" }
          expect run_command("{command} sky {numbers.map(number => "{number}").join(" ")}")
            == expected
          if expected.exit_code == 0 {
            for number in numbers {
              if is_unsteady { marks.add(number) } else { marks.swap_remove(number) }
            }
          }
        }
      }

      listed = output_of("list sky").lines().map(line => parse_star(line))
      expect Set.of(listed.filter(star => star.is_unsteady).map(star => star.number)) == marks
    }
  })
}
