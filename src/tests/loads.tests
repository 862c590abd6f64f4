// The command `load`, and the lines that it refuses. revisions.tests has `--replace`.
import server/scenarios { CommandResult, run_command, write_file }
import ./helpers/commands { failure, output_of, star_1, star_2, unended, with_catalog, with_tool }

test "a file of stars is loaded, and a list can be loaded elsewhere" with scenarios {
  with_catalog(() => {
    write_file("more", "# number ra dec magnitude\r\n\r\n4\t0 90 3.5\r\n 3 359.9999999 0 12\n")
    expect output_of("load sky more") == ""
    listed = output_of("list sky")
    expect listed
      == "{star_1}{star_2}3 359.9999999 0.0000000 12.000\n4 0.0000000 90.0000000 3.500\n"

    expect output_of("create copy") == ""
    expect run_command("load copy -", input: listed) == CommandResult {}
    expect output_of("list copy") == listed
  })
}

test "one bad line keeps a whole file out" with scenarios {
  with_catalog(() => {
    expect run_command("load sky -", input: "3 0 0 0\n\n4 0 91 0\n")
      == failure(1, "line 3: the declination has to be from -90 to 90, with up to 7 decimal places")
    expect run_command("load sky -", input: "3 0 0 0\n3 1 1 1\n")
      == failure(1, "line 2: star 3 is given twice")
    expect run_command("load sky -", input: "3 0 0 0 unsteady\n4 0 0 0 double\n") == failure(
      1,
      "line 2: expected a star's number, right ascension, declination and magnitude, and then only \"unsteady\"",
    )
    expect run_command("load sky missing") == failure(2, "\"missing\": no such file or folder")
    expect output_of("list sky") == star_1 + star_2
  })
}

test "a bad line is reported before a missing catalog" with scenarios {
  with_tool(() => {
    expect run_command("load sky -", input: "3 0 0 0") == unended(1)
    expect run_command("load sky -", input: "3 0 0 0\n") == failure(2, "that folder has no catalog")
  })
}

test "a comment that ends with just a CR doesn't hide the stars after it" with scenarios {
  with_catalog(() => {
    expect run_command("load sky -", input: "# new stars\r3 0 0 0\r4 1 1 1\r")
      == failure(1, "line 1: a line has to end with LF or CR LF, and not CR alone")
  })
}

test "a file that was cut short adds nothing, and the whole one loads" with scenarios {
  with_tool(() => {
    expect output_of("create sky") == ""
    expect run_command("load sky -", input: "1 10 20 9.5\n2 10.1 20 1") == unended(2)
    write_file("cut", "4 10 20 3\r\n# more sta")
    expect run_command("load sky cut") == unended(2)
    expect output_of("list sky") == ""

    expect run_command("load sky -", input: "1 10 20 9.5\r\n2 10.1 20 17.5\r\n") == CommandResult {}
    expect output_of("search sky 10 20 180")
      == "1 10.0000000 20.0000000 9.500 0.0000000\n2 10.1000000 20.0000000 17.500 0.0939693\n"
  })
}

test "a last line has to end, whatever it holds, but an empty input has none" with scenarios {
  with_catalog(() => {
    for last in ["3 0 0 0\r", "# more", "  ", "\r", "3 0", "3 0 91 0", "1 0 0 0", "\u{feff}"] {
      expect run_command("load sky -", input: last) == unended(1)
      expect run_command("load sky -", input: "4 0 0 0\n\n{last}") == unended(3)
    }

    expect run_command("load sky -", input: "") == CommandResult {}
    expect output_of("list sky") == star_1 + star_2
  })
}

test "an earlier bad line, or a CR in the middle, is reported before a missing ending"
    with scenarios {
  with_catalog(() => {
    expect run_command("load sky -", input: "3 0 0\n4 0 0 1")
      == failure(1, "line 1: expected a star's number, right ascension, declination and magnitude")
    expect run_command("load sky -", input: "3 0 0 0\n4 0 0 0\r5 0 0 1")
      == failure(1, "line 2: a line has to end with LF or CR LF, and not CR alone")
  })
}

test "a bad or unended line is reported before a number that can't be added" with scenarios {
  with_catalog(() => {
    for start in ["7 1 1 1\n7 2 2 2\n", "7 1 1 1\n2 2 2 2\n"] {
      expect run_command("load sky -", input: "{start}8 0 0 1") == unended(3)
      expect run_command("load sky -", input: "{start}8 0 0\n") == failure(
        1,
        "line 3: expected a star's number, right ascension, declination and magnitude",
      )
    }
  })
}
