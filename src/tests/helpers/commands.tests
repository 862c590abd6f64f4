// Helpers for tests that run the real main on a simulated machine. The catalog is called `sky`.
import server/scenarios { CommandResult, main_host, read_file_bytes, run_command, write_file }
import /src/main
import /src/page_file { page_size }
import /src/star { parse_star }

pub fn with_tool(scene: fn()) { scenarios.run(main.main, autostart: false, scene) }

// Runs a test after these commands, which have to succeed and print nothing.
pub fn after_commands(commands: [Str], scene: fn()) {
  with_tool(() => {
    for command in commands { expect output_of(command) == "" }
    scene()
  })
}

// Runs a test on a catalog whose first page is full, with stars 1 and 2.
pub fn with_catalog(scene: fn()) {
  after_commands(
    ["create sky --capacity 2", "add sky 2 10 -20.5 7", "add sky 1 80 -5 -1.46"],
    scene,
  )
}

pub const star_1 = "1 80.0000000 -5.0000000 -1.460\n"
pub const star_2 = "2 10.0000000 -20.5000000 7.000\n"

// A revised list that moves star 1 to another face, brightens star 2 and adds a third.
pub const revision = "1 80 60 9\n2 10 -20.5 3\n3 45 -80 5\n"

// What a test of crashes or of overlap runs to see the state of the catalog.
pub const reads: List<Text> = ["list sky", "show sky 3", "search sky 0 -90 90 -n 2", "check sky"]

// Runs a test on a new catalog of these stars, with two in a page.
pub fn with_stars(lines: [Str], scene: fn()) {
  after_commands(["create sky --capacity 2"], () => {
    expect run_command("load sky -", input: lines.join("\n") + "\n") == CommandResult {}
    scene()
  })
}

// Runs a command that has to succeed, and returns what it printed.
pub fn output_of(arguments: Str) -> Text {
  result = run_command(arguments)
  expect result.exit_code == 0 and result.stderr == ""
  result.stdout
}

pub fn guide_numbers(arguments: Str) -> Text {
  output_of("guide sky {arguments}").lines().map(line => line.cut(' ').0).join(" ")
}

pub fn load_revised(input: Str) -> CommandResult {
  run_command("load sky - --replace", input: input)
}

pub fn marked(line: Str) -> Text { "{line.trim()} unsteady\n" }

pub fn failure(exit_code: Int, message: Str) -> CommandResult {
  CommandResult { exit_code, stderr: "skycat: {message}\n" }
}

pub fn unended(line_number: Int) -> CommandResult {
  failure(
    1,
    "line {line_number}: the last line has no line ending, so the file may have been cut short",
  )
}

pub fn saved_pages() -> List<u8> {
  read_file_bytes("sky/pages") else panic("the catalog was created")
}

// Makes a change while no file may grow past this many pages, so that it stays in the redo log.
pub fn leave_in_log(arguments: Str, pages_that_fit: Int) {
  main_host().edit_disk(disk => disk.max_file_size = pages_that_fit * page_size)
  result = run_command(arguments)
  expect result.exit_code == 0 and result.stderr.contains("only in the redo log")
  main_host().edit_disk(disk => disk.max_file_size = 1 << 30)
}

// Leaves a split of `with_catalog`'s page in the log, with only some of its pages written in place.
pub fn interrupt_a_split() { leave_in_log("add sky 5 45 -82 4", pages_that_fit: 3) }

pub fn listed_numbers() -> List<Int> {
  output_of("list sky").lines().map(line => parse_star(line).number)
}

// The model of what `remove`, `mark` and `unmark` say, when the catalog has the `held` numbers.
pub fn numbers_result(held: [Int], numbers: [Int]) -> CommandResult {
  for at, number in numbers {
    if not held.has(number) { return failure(1, "there's no star {number}") }
    if numbers[..at].has(number) { return failure(1, "star {number} is given twice") }
  }

  CommandResult {}
}

// Puts a page back as it was, as if the disk had lost the writes to it since then.
pub fn restore_page(page: Int, earlier: [u8]) {
  (start, end) = (page * page_size, (page + 1) * page_size)
  var pages = saved_pages()
  pages[start..end].copy_from(earlier[start..end])
  write_file("sky/pages", pages)
}
