// How a catalog's folder may be named, and what happens if it's moved, deleted or replaced while in
// use. src/page_file.tests moves one just before a commit, test/folder.sh restores one under the
// built program, and test/backup.sh takes backups.
import file_details
import io
import sim
import server/scenarios { CommandResult, main_host, run_command, start_command, wait, write_file }
import ./helpers/commands { after_commands, failure, leave_in_log, output_of, with_tool }

test "a folder's name may end with /." with scenarios {
  after_commands(["create sky/. --capacity 2"], () => {
    expect run_command("load sky/. -", input: "1 10 20 9\n2 11 20 4\n6 12 20 7 unsteady\n")
      == CommandResult {}
    expect run_command("load ./sky/./. - --replace", input: "6 201.51 -46.95 7.5\n")
      == CommandResult {}
    expect output_of("show sky/. 6") == "6 201.5100000 -46.9500000 7.500 unsteady\n"
    expect run_command("create sky/.") == failure(1, "that folder already has a catalog")
    expect run_command("mark nowhere/. 1") == failure(2, "that folder has no catalog")

    for change in [
      "add sky/. 7 0 0 0",
      "correct sky/. 7 --ra 1",
      "unmark sky/. 6",
      "remove sky/. 1",
    ] {
      expect output_of(change) == ""
    }

    for read in [
      "list DIR",
      "search DIR 0 0 180",
      "guide DIR 0 0 0 180 --clear 0.6",
      "triangles DIR",
      "check DIR",
    ] {
      expect output_of(read.replace("DIR", "sky/.")) == output_of(read.replace("DIR", "sky"))
    }
  })
}

// Runs a test on two catalogs, `sky` and `backup`, that have had as many changes.
fn with_backup(scene: fn()) {
  after_commands(
    [
      "create sky --capacity 1",
      "add sky 7 10 20 1",
      "create backup --capacity 1",
      "add backup 7 10 20 2",
    ],
    scene,
  )
}

fn restore() {
  main_host().run_function(() => {
    io.rename("sky", "old")
    io.rename("backup", "sky")
  })
}

test "a load that began before a restore doesn't get into the restored catalog" with scenarios {
  with_backup(() => {
    loader = start_command("load sky - --replace")
    wait(1s)
    restore()
    expect run_command("mark sky 7") == CommandResult {}
    loader.type_text("7 10 20 5\n")
    loader.close_input()
    expect loader.wait_for_exit(1s) == 2
    expect loader.stderr()
      == "skycat: the catalog was moved, deleted or replaced, so nothing was done\n"
    expect run_command("show old 7").stdout == "7 10.0000000 20.0000000 1.000\n"
    expect run_command("show sky 7").stdout == "7 10.0000000 20.0000000 2.000 unsteady\n"
  })
}

// Makes a catalog whose last change is only in its log, so losing that or reading another shows.
fn create_logged(name: Str, magnitude: Int) {
  expect output_of("create {name}") == ""
  leave_in_log("add {name} 7 10 20 {magnitude}", pages_that_fit: 1)
}

// What becomes of the catalog that's called `sky`. If it survives, it's called `old`.
table Upheaval     | keeps_old: Bool | restores: Bool {
  moved            | true            | false
  deleted          | false           | false
  moved_for_backup | true            | true
  lost_for_backup  | false           | true
  relinked         | true            | true
}

fn Upheaval.happen(self) {
  main_host().run_function(() => {
    if self == :relinked {
      io.remove("sky")
    } else if @keeps_old {
      io.rename("sky", "old")
    } else {
      io.remove_tree("sky")
    }

    if @restores { io.rename("backup", "sky") }
  })
}

fn listing(name: Str) -> CommandResult { run_command("list {name}") }

const last_operation = 60

test "whenever its folder goes, a command keeps to one catalog, or fails and changes nothing"
    with scenarios {
  set_time_limit(120s)
  command = each("mark DIR 7", "load DIR revised --replace", "list DIR")
  upheaval = each(Upheaval.all)
  operation = each(2..=last_operation)  // Before its first, a command has no catalog yet.
  with_tool(() => {
    write_file("revised", "7 10 20 5\n")
    create_logged(if upheaval == :relinked { "old" } else { "sky" }, 1)
    if upheaval == :relinked {
      main_host().run_function(() => file_details.make_symlink("old", "sky"))
    }

    create_logged("backup", 2)
    create_logged("twin", 1)
    (before, backup) = (listing("sky"), listing("backup"))
    undisturbed = run_command(command.replace("DIR", "twin"))

    (result, happened) = sim.pause_at_file_operation(
      operation,
      1m,
      () => run_command(command.replace("DIR", "sky")),
      _ => upheaval.happen(),
    )

    if operation == last_operation { expect happened is none }
    if happened is none { return }
    if upheaval.restores { expect listing("sky") == backup }
    if result.exit_code == 0 {
      expect result.stdout == undisturbed.stdout
      if upheaval.keeps_old { expect listing("old") == listing("twin") }
    } else {
      expect result.stdout == "" and result.stderr.starts_with("skycat: ")
      if upheaval.keeps_old { expect result.exit_code == 2 and listing("old") == before }
    }
  })
}
