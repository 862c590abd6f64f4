// Commands wait in line under the real main, on a simulated machine.
import io
import sim
import server/scenarios { HostProcess, main_host, start_command, wait }
import ./tests/helpers/commands { after_commands }

// Runs a test on a catalog with star 7. `scene` gets the lock of a backup that's under way.
fn during_a_backup(scene: fn(take io.Lock)) {
  after_commands(["create sky", "add sky 7 10 20 1"], () => {
    scene(main_host().run_function(() => io.lock("sky/", shared: true)))
  })
}

fn queue(arguments: Str) -> HostProcess {
  process = start_command(arguments)
  wait(100ms)
  process
}

// Waits for a command that has to succeed, and returns what it printed.
fn await_output(process: HostProcess) -> Text {
  expect process.wait_for_exit(1s) == 0
  process.stdout()
}

const show = "show sky 7"
const steady = "7 10.0000000 20.0000000 1.000\n"
const unsteady = "7 10.0000000 20.0000000 1.000 unsteady\n"

test "a command that's killed in line holds nobody up, and the rest keep their order"
    with scenarios {
  killed = each(0..5)
  during_a_backup(backup => {
    line = ["mark sky 7", show, "unmark sky 7", "correct sky 7 --magnitude 1", show].map(queue)
    line[killed].signal(:kill)
    last = queue(show)
    _ = take backup

    if killed != 1 {
      expect await_output(line[1]) == if killed == 0 { steady } else { unsteady }
    }

    expect await_output(last) == if killed == 2 { unsteady } else { steady }
  })
}

test "wherever a command stalls as others come and go, a read sees the change that was waiting"
    with scenarios {
  set_time_limit(120s)
  stalled = each(show, "correct sky 7 --magnitude 1")
  operation = each(1..=20)  // It has its place well before the last of these.
  during_a_backup(backup => {
    // These are suspended, so that only the next command's operations are counted.
    ahead = ["unmark sky 7", show].map(queue)
    for process in ahead { process.signal(:stop) }
    (process, readers) = sim.pause_at_file_operation(
      operation,
      1m,
      () => queue(stalled),
      _ => {
        for leaver in ahead { leaver.signal(:kill) }
        _ = queue("mark sky 7")
        queue(show)
      },
    )

    reader = readers else panic("a command that waits keeps trying")
    wait(100ms)
    later_reader = queue(show)
    _ = take backup
    expect await_output(reader) == unsteady and await_output(later_reader) == unsteady
    _ = await_output(process)
  })
}

test "a long wait is mentioned once" with scenarios {
  during_a_backup(backup => {
    _ = queue("mark sky 7")
    reader = queue(show)
    wait(30s)
    _ = take backup
    expect await_output(reader) == unsteady
    expect reader.stderr()
      == "waiting for the lock on sky/pages: an earlier command hasn't finished\n"
  })
}
