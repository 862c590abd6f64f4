// Operators at work together: first what they see of each other's changes, and then the order of
// their turns. test/overlap.sh tries both with the built program.
import io
import sim
import system { FakeDisk }
import tasks
import server/scenarios {
  HostProcess, check_concurrent, main_host, start_command, wait, write_file,
}
import /src/page_file
import ./helpers/catalogs { commit_texts, open_to_edit, open_to_read, read_text }
import ./helpers/commands { after_commands, interrupt_a_split, reads, revision, with_catalog }

table Concurrent | arguments: Str {
  add            | "add sky 3 45 -80 5"
  add_another    | "add sky 4 45 -81 5"
  move           | "correct sky 1 --dec 60"
  dim            | "correct sky 1 --magnitude 9"
  remove         | "remove sky 1"
  mark           | "mark sky 1 2"
  unmark         | "unmark sky 1"
  search         | "search sky 0 0 180"
  list           | "list sky"
}

test "two commands at once act as if one ran after the other" (
  first: Concurrent,
  second: Concurrent,
) with scenarios {
  set_time_limit(120s)
  with_catalog(() => check_concurrent(first.arguments, second.arguments, reads: reads))
}

test "a mark isn't lost to another change at the same time, or put on half of its stars"
    with scenarios {
  set_time_limit(120s)
  other = each(Concurrent.move, Concurrent.unmark, Concurrent.list)
  with_catalog(() => check_concurrent(Concurrent.mark.arguments, other.arguments, reads: reads))
}

test "a revised list loses no other change at the same time, and is never seen half loaded"
    with scenarios {
  set_time_limit(120s)
  revise = "load sky revised --replace"
  (first, second) = each(
    (revise, Concurrent.mark.arguments),
    (revise, Concurrent.add.arguments),
    (revise, Concurrent.search.arguments),
    (Concurrent.search.arguments, revise),
    (revise, "load sky other --replace"),
  )
  with_catalog(() => {
    write_file("revised", revision)
    write_file("other", "2 200 10 8 unsteady\n3 45 -81 6\n4 0 0 1\n")
    check_concurrent(first, second, reads: reads)
  })
}

test "a command that redoes the log doesn't disturb another" with scenarios {
  set_time_limit(120s)
  (first, second) = each(
    (Concurrent.search, Concurrent.add),
    (Concurrent.add, Concurrent.list),
    (Concurrent.add, Concurrent.remove),
  )
  with_catalog(() => {
    interrupt_a_split()
    check_concurrent(first.arguments, second.arguments, reads: reads)
  })
}

// Runs a test on a catalog with star 7. `scene` gets the lock of a backup that's under way.
fn during_a_backup(scene: fn(take io.Lock)) {
  after_commands(["create sky", "add sky 7 10 20 1"], () => {
    scene(main_host().run_function(() => io.lock("sky/", shared: true)))
  })
}

fn queue(arguments: Str) -> HostProcess {
  process = start_command(arguments)
  wait(100ms)
  process
}

// Waits for a command that has to succeed, and returns what it printed.
fn await_output(process: HostProcess) -> Text {
  expect process.wait_for_exit(1s) == 0
  process.stdout()
}

const show = "show sky 7"
const steady = "7 10.0000000 20.0000000 1.000\n"
const unsteady = "7 10.0000000 20.0000000 1.000 unsteady\n"

test "a command that's killed in the queue holds nobody up, and the rest keep their order"
    with scenarios {
  killed = each(0..5)
  during_a_backup(backup => {
    queued = ["mark sky 7", show, "unmark sky 7", "correct sky 7 --magnitude 1", show].map(queue)
    queued[killed].signal(:kill)
    last = queue(show)
    _ = take backup

    if killed != 1 {
      expect await_output(queued[1]) == if killed == 0 { steady } else { unsteady }
    }

    expect await_output(last) == if killed == 2 { unsteady } else { steady }
  })
}

test "wherever a command stalls as others come and go, a read sees the change that was waiting"
    with scenarios {
  set_time_limit(120s)
  stalled = each(show, "correct sky 7 --magnitude 1")
  operation = each(1..=20)  // It has its place well before the last of these.
  during_a_backup(backup => {
    // These are suspended, so that only the next command's operations are counted.
    ahead = ["unmark sky 7", show].map(queue)
    for process in ahead { process.signal(:stop) }
    (process, readers) = sim.pause_at_file_operation(
      operation,
      1m,
      () => queue(stalled),
      _ => {
        for leaver in ahead { leaver.signal(:kill) }
        _ = queue("mark sky 7")
        queue(show)
      },
    )

    reader = readers else panic("a command that waits keeps trying")
    wait(100ms)
    later_reader = queue(show)
    _ = take backup
    expect await_output(reader) == unsteady and await_output(later_reader) == unsteady
    _ = await_output(process)
  })
}

test "a long wait is mentioned once" with scenarios {
  during_a_backup(backup => {
    _ = queue("mark sky 7")
    reader = queue(show)
    wait(30s)
    _ = take backup
    expect await_output(reader) == unsteady
    expect reader.stderr()
      == "waiting for the lock on sky/pages: an earlier command hasn't finished\n"
  })
}

// The rest open the page file directly, so that each operator can hold its turn for a set time.

test "a writer isn't kept out by readers who keep overlapping"
    with Fs, Disk, FileInfo, FileControl = FakeDisk.new() {
  page_file.create("sky", "old".bytes)
  start = Clock.monotonic()
  _ = tasks.map_index(3, operator => {
    _ = tasks.sleep(300ms * operator)
    if operator == 2 {
      commit_texts(["new"])
      expect Clock.monotonic() - start < 2s
      return
    }

    for _ in 0..8 {
      _reader = open_to_read()
      _ = tasks.sleep(1s)
    }
  })
}

type Tenths = Int where 0 <= it <= 10
data Reader { arrives_at: Tenths, reads_for: Tenths }

test "a writer waits only for the reads that began before it, and no reader is turned away" (
  readers: [Reader; 4],
  writer_arrives_at: Tenths,
) with Fs, Disk, FileInfo, FileControl = FakeDisk.new() {
  page_file.create("sky", "old".bytes)
  start = Clock.monotonic()
  _ = tasks.map_index(readers.size + 1, operator => {
    reader = readers.get(operator) else {
      _ = tasks.sleep(100ms * writer_arrives_at)
      commit_texts(["new"])

      // A wait is a series of tries, so it ends a little late.
      longest_read = readers.map(other => other.reads_for).max() else panic("there are four")
      expect Clock.monotonic() - start <= 100ms * (writer_arrives_at + longest_read + 1)
      return
    }

    _ = tasks.sleep(100ms * reader.arrives_at)
    for _ in 0..5 {
      file = open_to_read()
      seen = file.read(0)
      _ = tasks.sleep(100ms * reader.reads_for)
      expect file.read(0) == seen
    }
  })

  expect read_text(0) == "new"
}

test "a read waits for a change that's in the queue behind another read"
    with Fs, Disk, FileInfo, FileControl = FakeDisk.new() {
  page_file.create("sky", "old".bytes)
  _ = tasks.map_index(4, operator => {
    _ = tasks.sleep(1s * operator)
    match operator {
      0 => {
        _slow_writer = open_to_edit()
        _ = tasks.sleep(5s)
      }
      1 => { _ = read_text(0) }
      2 => commit_texts(["marked"])
      else => { expect read_text(0) == "marked" }
    }
  })
}

data Operator { arrives_at: Tenths, works_for: Tenths, is_writer: Bool }
data Turn { is_writer: Bool, arrived: Duration, began: Duration, ended: Duration }

// `delay` keeps any two operators from arriving together.
fn Operator.take_turn(self, start: MonotonicTime, delay: Duration) -> Turn {
  _ = tasks.sleep(100ms * @arrives_at + delay)
  arrived = Clock.monotonic() - start
  _file = if @is_writer { open_to_edit() } else { open_to_read() }
  began = Clock.monotonic() - start
  _ = tasks.sleep(300ms * @works_for)
  Turn { is_writer: @is_writer, arrived, began, ended: Clock.monotonic() - start }
}

test "a command waits for each earlier one, unless both only read, and for nothing else" (
  operators: [Operator; 8],
) with Fs, Disk, FileInfo, FileControl = FakeDisk.new() {
  page_file.create("sky", "old".bytes)
  start = Clock.monotonic()
  turns = tasks.map_index(operators.size, at => operators[at].take_turn(start, 10ms * at))
  for turn in turns {
    var due = turn.arrived
    for other in turns {
      if other.arrived < turn.arrived and (other.is_writer or turn.is_writer) {
        due = max(due, other.ended)
      }
    }

    // A wait is a series of tries, so it ends a little late.
    expect due <= turn.began <= due + 100ms
  }
}
