// The command `guide`. src/guide.tests compares its answers with a full scan.
import server/scenarios { CommandResult, run_command }
import ./helpers/commands { guide_numbers, output_of, with_catalog, with_stars }

fn with_field(scene: fn()) {
  with_stars(
    [
      "1 0 0 6", "2 0.1 0 9", "3 359.5 0 10", "4 0 0.3 8 unsteady", "5 0 -0.2 10",
      "6 359.499 0 11.999", "7 0 -0.201 12", "8 0.2 0.2 7", "9 0 0.301 11", "10 0.3 -0.3 13",
    ],
    scene,
  )
}

test "a guide prints the brightest steady stars in its ring, with both rims" with scenarios {
  with_field(() => {
    expect output_of("guide sky 0 0 0.1 0.5").lines() == [
      "8 0.2000000 0.2000000 7.000 0.2828424 45.0",
      "2 0.1000000 0.0000000 9.000 0.1000000 90.0",
      "3 359.5000000 0.0000000 10.000 0.5000000 270.0",
      "5 0.0000000 -0.2000000 10.000 0.2000000 180.0",
      "9 0.0000000 0.3010000 11.000 0.3010000 0.0",
    ]
    expect guide_numbers("0 0 0.1000001 0.4999999") == "8 5 9 7 10"
    expect guide_numbers("0 0 0.2 0.2") == "5"
    expect guide_numbers("0 0 0.1 0.5 --bright-limit 9 --faint-limit 10") == "2 3 5"
    expect guide_numbers("0 0 0.1 0.5 --bright-limit 10 --faint-limit 10 -n 1") == "3"
    expect run_command("guide sky 0 0 0 1 --faint-limit -1 --explain")
      == CommandResult { stderr: "pages read: 0, skipped as outside: 0, as too faint: 3\n" }
  })
}

test "a crowded star is left out, and doesn't use up a place" with scenarios {
  with_field(() => {
    expect output_of("guide sky 0 0 0.1 0.5 --bright-limit 9 --faint-limit 13 --clear 0.001 -n 3")
        .lines()
      == [
        "2 0.1000000 0.0000000 9.000 0.1000000 90.0",
        "5 0.0000000 -0.2000000 10.000 0.2000000 180.0",
        "10 0.3000000 -0.3000000 13.000 0.4242631 135.0",
      ]
    expect guide_numbers("0 0 0.1 0.5 --clear 0.001 --margin 0") == "8 2 3 5 10"
    expect guide_numbers("0 0 0.1 0.5 --clear 0.001 --margin 2.001") == "8 2 10"
    expect guide_numbers("0 0 0.1 0.5 --clear 0") == "8 2 3 5 9"
    expect output_of("guide sky 0 0 0.1 0.5 --clear 1") == ""
  })
}

test "a second cluster crowds the first only once the clear angle reaches it" with scenarios {
  stars = [
    "1 201.49 -46.97 9",
    "2 201.5 -46.98 4",
    "3 201.48 -46.96 12",
    "4 201.7 -47.5 3",
    "5 201.71 -47.51 10",
    "6 201.51 -46.95 7 unsteady",
  ]
  with_stars(stars, () => {
    expect output_of("guide sky 201.49 -46.97 0 0.2 --clear 0.5")
      == "2 201.5000000 -46.9800000 4.000 0.0121060 145.7\n"
    expect output_of("guide sky 201.49 -46.97 0 0.2 --clear 0.6") == ""
  })
}

test "a guide follows marks and corrections" with scenarios {
  with_field(() => {
    expect output_of("mark sky 2 4") + output_of("correct sky 2 --ra 359.9 --magnitude 5") == ""
    expect output_of("guide sky 0 0 0 0.25").lines() == [
      "1 0.0000000 0.0000000 6.000 0.0000000 -",
      "5 0.0000000 -0.2000000 10.000 0.2000000 180.0",
      "7 0.0000000 -0.2010000 12.000 0.2010000 180.0",
    ]
    expect output_of("list sky").lines().filter(line => line.ends_with(" unsteady"))
      == ["2 359.9000000 0.0000000 5.000 unsteady", "4 0.0000000 0.3000000 8.000 unsteady"]
    expect output_of("unmark sky 2") == ""
    expect guide_numbers("0 0 0 0.25") == "2 1 5 7"
  })
}

test "there's no position angle at a pole, or for a distance that prints as 0 or 180"
    with scenarios {
  with_stars(["1 10 80 1", "2 10.0000001 80 2", "3 10.0000003 80 3", "4 190.0000001 -80 4"], () => {
    expect output_of("guide sky 10 80 0 180").lines() == [
      "1 10.0000000 80.0000000 1.000 0.0000000 -",
      "2 10.0000001 80.0000000 2.000 0.0000000 -",
      "3 10.0000003 80.0000000 3.000 0.0000001 90.0",
      "4 190.0000001 -80.0000000 4.000 180.0000000 -",
    ]
    expect output_of("guide sky 5 90 0 20 -n 1") == "1 10.0000000 80.0000000 1.000 10.0000000 -\n"
    expect output_of("guide sky 5 -90 0 20") == "4 190.0000001 -80.0000000 4.000 10.0000000 -\n"
  })
}

test "a guide's command line has to make sense" with scenarios {
  with_catalog(() => {
    for rest in [
      "0.5 0.4999999",
      "-1 1",
      "0 180.1",
      "1",
      "0 1 -n 0",
      "0 1 --faint-limit 100",
      "0 1 --clear 1.0000001",
      "0 1 --clear -0.1",
      "0 1 --clear 0.1 --margin -0.001",
      "0 1 --clear 0.1 --margin 100",
      "0 1 --margin 2",
      "0 1 --bright-limit 5.001 --faint-limit 5",
    ] {
      result = run_command("guide sky 0 0 {rest}")
      expect result.exit_code == 2 and result.stdout == ""
    }
  })
}
