// The everyday commands, under the real main on a simulated machine. tests/ has a file for each
// larger subject, such as guides, loads or crashes.
import server/scenarios { CommandResult, run_command }
import ./tests/helpers/commands { output_of, star_1, star_2, with_catalog, with_stars, with_tool }

test "stars are added, shown and listed" with scenarios {
  with_catalog(() => {
    expect output_of("show sky 2") == star_2
    expect output_of("list sky") == star_1 + star_2
  })
}

test "a search prints the brightest stars in its circle, and their distances" with scenarios {
  with_catalog(() => {
    expect output_of("search sky 0 -90 85")
      == "1 80.0000000 -5.0000000 -1.460 85.0000000\n2 10.0000000 -20.5000000 7.000 69.5000000\n"
    expect output_of("search sky 0 -90 85 -n 1") == "1 80.0000000 -5.0000000 -1.460 85.0000000\n"
    expect output_of("search sky 10 -20 0.5") == "2 10.0000000 -20.5000000 7.000 0.5000000\n"
    expect run_command("search sky 200 50 1 --explain")
      == CommandResult { stderr: "pages read: 0, skipped as outside: 1, as too faint: 0\n" }
    for rest in ["-1", "180.1", "1 -n 0"] {
      expect run_command("search sky 0 0 {rest}").exit_code == 2
    }
  })
}

test "a correction changes just what it names, and searches see it" with scenarios {
  with_catalog(() => {
    expect output_of("correct sky 2 --magnitude -2") == ""
    expect output_of("search sky 0 -90 90 -n 1").starts_with("2 10.0000000 -20.5000000 -2.000")
    expect output_of("correct sky 2 --dec 90") + output_of("correct sky 2 --ra 200") == ""
    expect output_of("search sky 0 -90 90 -n 1").starts_with("1 ")
    expect output_of("search sky 0 90 0") == "2 200.0000000 90.0000000 -2.000 0.0000000\n"
  })
}

test "removing stars frees their pages" with scenarios {
  with_catalog(() => {
    expect output_of("check sky") == "sound: 2 stars, 3 pages, 0 free\n"
    expect output_of("remove sky 2 1") + output_of("list sky") == ""
    expect output_of("check sky") == "sound: 0 stars, 3 pages, 2 free\n"
  })
}

test "the triangles show a split and a rejoin" with scenarios {
  with_catalog(() => {
    expect output_of("triangles sky") == "S0 leaf 2 {star_1}"
    expect output_of("add sky 3 11 -20 8") == ""
    expect output_of("triangles sky")
      == "S0 branch 3 {star_1}S00 leaf 2 {star_2}S01 leaf 1 {star_1}"
    expect output_of("remove sky 1 3") == ""
    expect output_of("triangles sky") == "S0 leaf 1 {star_2}"
  })
}

test "stars that share a position are all in one of the deepest triangles" with scenarios {
  with_catalog(() => {
    for number in 3..6 { expect output_of("add sky {number} {number} 90 1") == "" }
    expect output_of("triangles sky").lines().filter(line => line.contains("leaf"))
      == ["N0{"2".repeat(20)} leaf 3 3 3.0000000 90.0000000 1.000", "S0 leaf 2 {star_1.trim()}"]
  })
}

test "a catalog is filled, searched at a pole, thinned and checked" with scenarios {
  with_stars(["5 0 -90 9 unsteady", "4 10 -5 7", "6 90 0 6"], () => {
    expect output_of("add sky 3 200 -90 9") == ""
    expect output_of("triangles sky").lines() == [
      "N0 leaf 1 6 90.0000000 0.0000000 6.000",
      "S0 branch 3 4 10.0000000 -5.0000000 7.000",
      "S00 leaf 1 4 10.0000000 -5.0000000 7.000",
      "S02 leaf 2 3 200.0000000 -90.0000000 9.000",
    ]

    // Stars 3 and 5 are both at the pole, and as bright as each other.
    expect output_of("unmark sky 5") == ""
    expect output_of("guide sky 123 -90 0 85").lines() == [
      "4 10.0000000 -5.0000000 7.000 85.0000000 -",
      "3 200.0000000 -90.0000000 9.000 0.0000000 -",
      "5 0.0000000 -90.0000000 9.000 0.0000000 -",
    ]

    expect output_of("remove sky 3 4") == ""
    expect output_of("check sky") == "sound: 2 stars, 10 pages, 4 free\n"
  })
}

test "a seed always invents the same stars" with scenarios {
  with_tool(() => {
    expect output_of("invent 3").lines().size == 3
    expect output_of("invent 3 --seed 7") == output_of("invent 3 --seed 7")
    expect output_of("invent 3 --seed 7") != output_of("invent 3 --seed 8")
    expect output_of("invent 0") == ""
  })
}
