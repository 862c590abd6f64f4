// The brightest few of the stars that a search has found so far.
import ./star { Star }

pub type Limit = Int where it >= 1, "has to be at least 1"

fn is_fainter(a: Star, b: Star) -> Bool { b.outshines(a) }

// The faintest star is at the top of the heap.
pub type Shortlist { pub readonly limit: Limit, pub readonly kept: Heap<Star> }
  claim @kept.size <= @limit and is_heap(@kept.items(), is_fainter)

pub fn Shortlist.new(limit: Limit) -> Shortlist {
  claim result.limit == limit and result.kept.size == 0

  Shortlist { limit, kept: Heap() }
}

// There's room for this star, or it outshines one that it could replace.
pub spec fn Shortlist.is_improved_by(self, star: Star) -> Bool {
  @kept.size < @limit or any other in @kept.items() { star.outshines(other) }
}

pub fn Shortlist.wants(self, star: Star) -> Bool {
  claim result == @is_improved_by(star)

  @kept.size < @limit or (@kept.peek() is some(faintest) and star.outshines(faintest))
}

pub fn Shortlist.add(edit self, star: Star) {
  proved require @is_improved_by(star)
  claim @limit == old @limit and @kept.items().has(star)
  claim @kept.size == min(old @kept.size + 1, @limit)
  claim every other in @kept.items() { other == star or (old @kept).items().has(other) }
  claim every other: Star {
    @kept.items().count_of(other) <= (old @kept).items().count_of(other) + Int(other == star)
  }

  // A star is only dropped from a full list, where it outshines none of the rest.
  claim every other in (old @kept).items() {
    @kept.items().has(other) or not @is_improved_by(other)
  }

  // A star that was passed over is never wanted later.
  claim every other: Star {
    if @is_improved_by(other) { (old self).is_improved_by(other) }
  }

  if @kept.size < @limit {
    @kept.push(star, is_fainter)
  } else {
    @kept.replace_first(star, is_fainter)
  }
}

// Returns the stars, brightest first.
pub fn Shortlist.ranked(self) -> List<Star> {
  claim is_permutation(result, @kept.items())
  claim every i in 1..result.size { not result[i].outshines(result[i - 1]) }

  var stars = copy @kept.unordered()
  stars.sort_with((a, b) => a.outshines(b))
  stars
}
