// A catalog's folder is moved, deleted or replaced under the real main, on a simulated machine.
import io
import server/scenarios { CommandResult, main_host, run_command, start_command, wait }
import ./main

// Runs a test on two catalogs, `sky` and `backup`, that have had as many changes.
fn with_backup(scene: fn()) {
  scenarios.run(main.main, autostart: false, () => {
    for (name, magnitude) in [("sky", 1), ("backup", 2)] {
      expect run_command("create {name} --capacity 1") == CommandResult {}
      expect run_command("add {name} 7 10 20 {magnitude}") == CommandResult {}
    }

    scene()
  })
}

fn restore() {
  main_host().run_function(() => {
    io.rename("sky", "old")
    io.rename("backup", "sky")
  })
}

test "a load that began before a restore doesn't get into the restored catalog" with scenarios {
  with_backup(() => {
    loader = start_command("load sky - --replace")
    wait(1s)
    restore()
    expect run_command("mark sky 7") == CommandResult {}
    loader.type_text("7 10 20 5\n")
    loader.close_input()
    expect loader.wait_for_exit(1s) is not none
    expect run_command("show sky 7").stdout == "7 10.0000000 20.0000000 2.000 unsteady\n"
  })
}
