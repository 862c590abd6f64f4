// Stars, their order of brightness, and the lines that they're written as.
import bytes { Bytes }
import io
import system
import ./sky { Declination, Degrees, Position, RightAscension }

pub type StarNumber = Int where it >= 0, "can't be negative"

// A lower magnitude is brighter.
pub type Thousandths = Decimal(3)
pub type Magnitude = Thousandths where -100 < it < 100, "has to be above -100 and below 100"

// A page names a star's fields just once. A Position would repeat its own for every star.
pub data Star {
  number: StarNumber,
  ra: RightAscension,
  dec: Declination,
  magnitude: Magnitude,
  is_unsteady: Bool = false,  // An operator has marked it as no good to guide by.
}

pub Star is Bytes {
  is_saved = true
  version = 2
  fn upgrade(take old: StarV1) -> Star {
    Star {
      number: old.number,
      ra: old.position.ra,
      dec: old.position.dec,
      magnitude: old.magnitude,
    }
  }
}

// A star as older catalogs have it, until its page is next written.
data StarV1 { number: StarNumber, position: Position, magnitude: Magnitude }
pub StarV1 is Bytes

pub fn Star.position(self) -> Position { Position { ra: @ra, dec: @dec } }

// The order of a search's answer.
pub fn Star.outshines(self, other: Star) -> Bool {
  // The lower magnitude comes first, and a tie goes to the lower number.
  claim result == ((@magnitude, @number) < (other.magnitude, other.number))

  @magnitude < other.magnitude or (@magnitude == other.magnitude and @number < other.number)
}

// Stars with different numbers can be ranked in exactly one way, wherever they are.
pub proof fn ranking_is_settled(a: Star, b: Star, c: Star) {
  claim not (a.outshines(b) and b.outshines(a))
  claim if a.number != b.number { a.outshines(b) or b.outshines(a) }
  claim if a.outshines(b) and b.outshines(c) { a.outshines(c) }
}

pub fn Star.text(self) -> Text { "{@number} {@ra} {@dec} {@magnitude}" }

const mark_word = "unsteady"

// A listing shows marks, so that loading it keeps them.
pub fn Star.listing(self) -> Text {
  if @is_unsteady { "{@text()} {mark_word}" } else { @text() }
}

pub table LineProblem | message: Str {
  lone_cr             | "a line has to end with LF or CR LF, and not CR alone"
  unended             | "the last line has no line ending, so the file may have been cut short"
  too_few_fields      | "expected a star's number, right ascension, declination and magnitude"
  extra_field         | "expected a star's number, right ascension, declination and magnitude, and then only \"unsteady\""
  bad_number          | "the number has to be an integer from 0 to 2^63 - 1"
  bad_ra              | "the right ascension has to be at least 0 and less than 360, with up to 7 decimal places"
  bad_dec             | "the declination has to be from -90 to 90, with up to 7 decimal places"
  bad_magnitude       | "the magnitude has to be above -100 and below 100, with up to 3 decimal places"
}

// Reads what `Star.listing` writes. The fields may have any white space around them.
pub fn parse_star(line: Str) -> Star {
  fields = line.words().list()
  [number, ra, dec, magnitude, ..] = fields else fail LineProblem.too_few_fields
  is_unsteady = fields.size > 4
  if is_unsteady and fields[4..] != [mark_word] { fail LineProblem.extra_field }

  Star {
    number: parse_number(number) else fail LineProblem.bad_number,
    ra: parse_ra(ra) else fail LineProblem.bad_ra,
    dec: parse_dec(dec) else fail LineProblem.bad_dec,
    magnitude: parse_magnitude(magnitude) else fail LineProblem.bad_magnitude,
    is_unsteady,
  }
}

pub data StarLine { line_number: Size, star: Star }
pub data BadLine { line_number: Size, problem: LineProblem }

// Reads a star from each line, except those that are blank or begin with #.
pub fn read_stars(take input: io.Reader) -> List<StarLine> {
  proved require input.position() == 0 and input.end == system.no_limit

  // An input that breaks off partway through a line gives no stars.
  claim never uses files except [files.read]
  claim every contents: List<u8> {
    if succeeds and io.holds(old input.name, contents) {
      contents.is_empty() or contents.last() == '\n'
    }
  }

  var stars = List<StarLine>(), line_number = 0
  while input.fill(1) > 0 {
    invariant input.name == old input.name and input.end == system.no_limit
    invariant every contents: List<u8> {
      if io.holds(input.name, contents) {
        input.position() == 0 or contents.get(input.position() - 1) == '\n'
      }
    }

    line_number += 1
    size = buffer_line(edit input)
    found = parse_line(input.buffered()[..size], is_first: line_number == 1) catch problem {
      fail BadLine { line_number, problem }
    }

    if found is some(star) { stars.push(StarLine { line_number, star }) }
    input.skip(size)
  }

  stars
}

// Reads ahead until the next line is all in the buffer, and returns its size with any ending.
// A Reader's own lines come without their endings, so they can't show that one is missing.
fn buffer_line(edit input: io.Reader) -> Size {
  var searched = 0
  while input.fill(searched + 1) > searched {
    if input.buffered()[searched..].find('\n') is some(at) { return searched + at + 1 }
    searched = input.buffered().size
  }

  searched
}

const byte_order_mark = "\u{feff}"

// Takes a line with its ending. A blank line or a comment has no star.
fn parse_line(line: [u8], is_first: Bool) -> Star? {
  decoded = line.utf8_lossy()
  text = decoded.trim_prefix(if is_first { byte_order_mark } else { "" }).trim()
  if text.has('\r') { fail LineProblem.lone_cr }
  if line.last() != '\n' { fail LineProblem.unended }
  if text.is_blank() or text.starts_with("#") { return none }
  parse_star(text)
}

fn parse_number(text: Str) -> StarNumber? { StarNumber.of(try text.to_int()) }
fn parse_ra(text: Str) -> RightAscension? { RightAscension.of(try Degrees.read(text)) }
fn parse_dec(text: Str) -> Declination? { Declination.of(try Degrees.read(text)) }
fn parse_magnitude(text: Str) -> Magnitude? { Magnitude.of(try Thousandths.read(text)) }
