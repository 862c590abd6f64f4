import system { FakeDisk }

with Fs, Disk, FileInfo, FileControl = FakeDisk.new()

fn star(number: StarNumber, magnitude: Magnitude) -> Star {
  Star { number, ra: 0, dec: 0, magnitude }
}

test "a lower magnitude comes first, and then a lower number" {
  expect star(9, -1.46).outshines(star(1, 0))
  expect star(1, 5).outshines(star(2, 5))
  expect not star(2, 5).outshines(star(1, 5))
  expect not star(1, 5).outshines(star(1, 5))
}

test "a star reads back from its line" (written: Star) {
  expect parse_star(written.listing()) == written
}

test "fields may be spaced in any way, and leave out their zeros" {
  expect parse_star(" 7\t101.25  -16 -1.46 ").text() == "7 101.2500000 -16.0000000 -1.460"
}

test "a line that's out of range is refused, and never rounded" {
  expect parse_star("1 2 3") fails :too_few_fields
  expect parse_star("{each("-1", "1.5", "9223372036854775808")} 0 0 0") fails :bad_number
  expect parse_star("1 {each("360", "-0.0000001", "0.00000001", "nan")} 0 0") fails :bad_ra
  expect parse_star("1 0 {each("90.0000001", "-91")} 0") fails :bad_dec
  expect parse_star("1 0 0 {each("100", "-100", "0.0001")}") fails :bad_magnitude
}

test "a fifth field can only be a mark, and there's no sixth" {
  expect parse_star("1 0 0 4\tunsteady ") == Star { ..star(1, 4), is_unsteady: true }
  extra = each("5", "steady", "Unsteady", "unstead", "# x", "unsteady 6", "unsteady unsteady")
  expect parse_star("1 2 3 4 {extra}") fails :extra_field
}

type Line = star(Star) | comment | blank

table Ending | text: Str {
  lf         | "\n"
  cr_lf      | "\r\n"
  cr         | "\r"
}

// Returns a file's text, and the stars that were written in it.
fn file_of(lines: [(Line, Ending)]) -> (Text, List<Star>) {
  var text = "", written = List<Star>()
  for (line, ending) in lines {
    match line {
      :star(one) => {
        text.add(one.listing())
        written.push(one)
      }
      :comment => text.add("# 1 2 3 4")
      :blank => {}
    }

    text.add(ending.text)
  }

  (text, written)
}

fn stars_in(contents: [u8]) -> List<Star> {
  io.save("stars", contents)
  read_stars(io.reader("stars")).map(line => line.star)
}

test "a file is refused or gives all of its stars, however its lines end" (
  lines: List<(Line, Ending)>,
) {
  (text, written) = file_of(lines)
  stars = stars_in(text) catch BadLine(_) {
    expect lines.any(((_, ending)) => ending == :cr)
    return
  }

  expect stars == written
}

type FewLines = List<Line> where it.size <= 4

test "wherever a file is cut, it's refused or gives just the stars of its whole lines" (
  drawn: FewLines,
) {
  ending = each(Ending.lf, Ending.cr_lf)
  lines = drawn.map(line => (line, ending))
  for at, line in lines {
    (whole_lines, written) = file_of(lines[..at])
    expect stars_in(whole_lines) == written

    (next, _) = file_of([line])
    for size in 1..next.size {
      expect stars_in(whole_lines + next[..size]) fails BadLine { line_number: at + 1, .. }
    }
  }
}

test "a byte-order mark is skipped, but only at the start" {
  expect stars_in("\u{feff}1 0 0 5\n") == [star(1, 5)]
  expect stars_in("\n\u{feff}1 0 0 5\n") fails BadLine { line_number: 2, problem: :bad_number }
}

test "a line with only white space is blank, even if that isn't ASCII" {
  expect stars_in("{each(" \t", "\u{b}", "\u{a0}", "\u{feff}")}\n".repeat(2) + "1 0 0 5\n")
    == [star(1, 5)]
}

test "a line may be longer than what's read at a time" {
  long = "1 0 0{" ".repeat(200_000)}5"
  expect stars_in("{long}\r\n2 0 0 6\n") == [star(1, 5), star(2, 6)]
  expect stars_in(long) fails BadLine { line_number: 1, problem: :unended }
}
