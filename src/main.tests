// These tests run the real main on a simulated machine.
import server/scenarios { CommandResult, run_command }

fn with_tool(scene: fn()) { scenarios.run(main, autostart: false, scene) }

// Runs a command that has to succeed, and returns what it printed.
fn output_of(arguments: Str) -> Text {
  result = run_command(arguments)
  expect result.exit_code == 0 and result.stderr == ""
  result.stdout
}

test "a seed always invents the same stars" with scenarios {
  with_tool(() => {
    expect output_of("invent 3").lines().size == 3
    expect output_of("invent 3 --seed 7") == output_of("invent 3 --seed 7")
    expect output_of("invent 3 --seed 7") != output_of("invent 3 --seed 8")
    expect output_of("invent 0") == ""
  })
}
