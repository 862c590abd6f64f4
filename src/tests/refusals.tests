// A refused command changes nothing, and says what's true of the first number that's at fault.
import server/scenarios { CommandResult, read_file_bytes, run_command }
import ./helpers/commands {
  failure, listed_numbers, numbers_result, output_of, saved_pages, star_1, star_2, with_catalog,
}
import ./helpers/samples { SmallNumber }

test "a refused command says why, and changes nothing" with scenarios {
  with_catalog(() => {
    before = read_file_bytes("sky/pages")
    expect run_command("add sky 1 0 0 0") == failure(1, "there's already a star 1")
    expect run_command("show sky 3") == failure(1, "there's no star 3")
    expect run_command("correct sky 3 --ra 1") == failure(1, "there's no star 3")
    expect run_command("remove sky 1 3") == failure(1, "there's no star 3")
    expect run_command("correct sky 1").exit_code == 2
    expect run_command("create sky") == failure(1, "that folder already has a catalog")
    expect run_command("add skies 3 0 0 0") == failure(2, "that folder has no catalog")
    for star in ["-3 0 0 0", "3 360 0 0", "3 0 -90.1 0", "3 0.00000001 0 0", "3 0 0 100"] {
      expect run_command("add sky {star}").exit_code == 2
    }

    expect read_file_bytes("sky/pages") == before
  })
}

test "a repeated number is told from a missing one, whichever comes first" with scenarios {
  command = each("remove", "mark", "unmark")
  with_catalog(() => {
    expect run_command("{command} sky 1 1") == failure(1, "star 1 is given twice")
    expect run_command("{command} sky 9 9") == failure(1, "there's no star 9")
    expect run_command("{command} sky 1 2 1 9") == failure(1, "star 1 is given twice")
    expect run_command("{command} sky 1 9 1") == failure(1, "there's no star 9")
    expect run_command("{command} sky").exit_code == 2
    expect output_of("list sky") == star_1 + star_2
  })
}

test "a load tells a repeated number from a taken one, and names the first such line"
    with scenarios {
  with_catalog(() => {
    expect run_command("load sky -", input: "7 1 1 1\n# again\n7 2 2 2\n")
      == failure(1, "line 3: star 7 is given twice")
    expect run_command("load sky -", input: "3 0 0 0\n\n2 5 5 5\n3 1 1 1\n")
      == failure(1, "line 3: there's already a star 2")
    expect run_command("load sky -", input: "2 5 5 5\n2 5 5 5\n")
      == failure(1, "line 1: there's already a star 2")
    expect output_of("list sky") == star_1 + star_2
  })
}

type Request =
  | load(lines: List<SmallNumber?>)  // none is a comment
  | remove(first: SmallNumber, rest: List<SmallNumber>)

type Requests = List<Request> where it.size <= 6

// This goes by the request and the catalog as it was, which is all that the operator can see.
fn load_result(held: [Int], lines: [SmallNumber?]) -> CommandResult {
  for at, line in lines {
    number = line else continue
    if held.has(number) {
      return failure(1, "line {at + 1}: there's already a star {number}")
    }

    if lines[..at].has(line) {
      return failure(1, "line {at + 1}: star {number} is given twice")
    }
  }

  CommandResult {}
}

test "a refused load or removal changes nothing, and what it says is true" (requests: Requests)
    with scenarios {
  with_catalog(
    () => for request in requests {
      (held, pages) = (listed_numbers(), saved_pages())
      var wanted = Set.of(held)
      (result, expected) = match request {
        :load(lines) => {
          for line in lines {
            if line is some(number) { wanted.add(number) }
          }

          input = lines.map(line => if line is some(number) { "{number} 0 0 0\n" } else { "#\n" })
          (run_command("load sky -", input: input.join("")), load_result(held, lines))
        }
        :remove(first, rest) => {
          numbers = [first] + rest
          for number in numbers { wanted.swap_remove(number) }
          (
            run_command("remove sky {numbers.map(number => "{number}").join(" ")}"),
            numbers_result(held, numbers),
          )
        }
      }

      expect result == expected
      if result.exit_code == 0 {
        expect Set.of(listed_numbers()) == wanted
      } else {
        is_untouched = saved_pages() == pages
        expect is_untouched
      }
    }
  )
}
