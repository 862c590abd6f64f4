// Generated stars and positions that often collide, and lie where the triangles meet.
import /src/sky { Degrees, Position }
import /src/star { Star, Thousandths }

pub type SmallCapacity = Int where 1 <= it <= 5  // the most stars in a page
pub type SmallLimit = Int where 1 <= it <= 5     // the most stars in an answer

// With so few star numbers, generated requests often name the same one.
pub type SmallNumber = Int where 1 <= it <= 5

type Steps = Int where -2 <= it <= 2
type Meridian = Int where 0 <= it < 8
type Parallel = Int where -2 <= it <= 2

pub type Spot =
  | anywhere(Position)
  | on_grid(Meridian, Parallel)  // every 45 degrees: the poles, the corners and the first edges
  | near_grid(Meridian, Parallel, east: Steps, north: Steps)

pub fn Spot.position(self) -> Position {
  match self {
    :anywhere(position) => position
    :on_grid(meridian, parallel) => Spot.near_grid(meridian, parallel, 0, 0).position()
    :near_grid(meridian, parallel, east, north) => Position {
      ra: (Degrees(360 + 45 * meridian) + Degrees.units(east)) % 360,
      dec: (Degrees(45 * parallel) + Degrees.units(north)).clamp(-90, 90),
    }
  }
}

// A high number has the same last 28 digits as all the others, so it takes many splits to part
// them.
type LabelIndex = Int where 0 <= it < 24
pub type Label = low(LabelIndex) | high(LabelIndex)

pub fn Label.number(self) -> Int {
  match self {
    :low(n) => n
    :high(n) => Int.max_value() - (n << 57)
  }
}

pub data Sample { label: Label, spot: Spot, magnitude: Steps, is_unsteady: Bool }

pub fn Sample.star(self) -> Star {
  Position { ra, dec } = @spot.position()
  Star {
    number: @label.number(),
    ra,
    dec,
    magnitude: Thousandths(@magnitude),
    is_unsteady: @is_unsteady,
  }
}
