// The part of the sky, or of the star numbers, that a node of a tree stands for.
import ./sky { Circle, Point }
import ./star { Star, StarNumber }
import ./triangle { Face, Quarter, Triangle }

// A region of numbers is split by their next digit in base 4, starting from the last. The index is
// made of these. So is whatever lies below the deepest triangles, which lets any number of stars
// share one position.
pub type Region = triangle(Triangle) | numbers(digits_used: DigitCount)

const number_digits = 32
pub type DigitCount = Int where 0 <= it <= number_digits

pub const all_numbers = Region.numbers(0)

pub fn Region.face(face: Face) -> Region { :triangle(Triangle.face(face)) }

// A region that has used every digit has room for only one star, so it's never full.
pub fn Region.can_split(self) -> Bool { self != :numbers(number_digits) }

pub spec fn Region.levels_below(self) -> Int {
  claim result >= 0

  match self {
    :triangle(whole) => whole.levels_below() + number_digits
    :numbers(digits_used) => number_digits - digits_used
  }
}

pub fn Region.quarter(self, quarter: Quarter) -> Region {
  require @can_split()
  claim never panics
  claim result.levels_below() == @levels_below() - 1

  match self {
    :triangle(whole) if whole.can_split() => :triangle(whole.quarter(quarter))
    :triangle(_) => :numbers(1)
    :numbers(digits_used) => :numbers(digits_used + 1)
  }
}

// What decides where a star is filed. It saves working out the point at every level.
pub data Address { number: StarNumber, point: Point }

pub fn Address.of(star: Star) -> Address {
  Address { number: star.number, point: star.position().point() }
}

// Proofs can't follow the trigonometry, so to them this is none if it panics.
pub fn known_address(star: Star) -> Address? { Address.of(star) }

pub spec fn is_in(circle: Circle, star: Star) -> Bool {
  opaque
  known_address(star) is some(address) and circle.contains(address.point)
}

// The star belongs in this quarter of the region.
pub spec fn Region.files_in(self, quarter: Int, star: Star) -> Bool {
  opaque
  @can_split() and known_address(star) is some(address) and @quarter_of(address) == quarter
}

// The star is within the region's triangle, if it has one.
pub spec fn Region.covers(self, star: Star) -> Bool {
  opaque
  known_address(star) is some(address)
    and (if self is :triangle(triangle) { triangle.covers(address.point) } else { true })
}

pub proof fn quarter_covers(region: Region, quarter: Quarter, star: Star) {
  require region.covers(star), region.files_in(quarter, star)
  claim region.can_split() and region.quarter(quarter).covers(star)
}

pub proof fn quarter_covers_all(region: Region, quarter: Quarter, stars: [Star]) {
  require region.can_split(),
    every star in stars { region.covers(star) and region.files_in(quarter, star) }
  claim every star in stars { region.quarter(quarter).covers(star) }
}

pub fn Region.quarter_of(self, address: Address) -> Quarter {
  require @can_split()
  claim never panics

  match self {
    :triangle(whole) if whole.can_split() => whole.quarter_of(address.point)
    :triangle(_) => digit_of(address.number, 0)
    :numbers(digits_used) => digit_of(address.number, digits_used)
  }
}

pub fn digit_of(number: StarNumber, place: DigitCount) -> Quarter {
  require place < number_digits
  claim never panics

  (number >> (2 * place)) % 4
}
