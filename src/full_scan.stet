// What it means for an answer to be a full scan's. This is all for proofs.
import ./star { Star }

// Of `all` the stars, the answer has the brightest `limit` that are wanted. Each of its stars
// outshines the next, so none is repeated, and a wanted star is left out only if the answer is full
// of brighter ones.
pub spec fn is_full_scan(
  answer: [Star],
  all: [Star],
  limit: Int,
  is_wanted: fn(Star) -> Bool,
) -> Bool {
  answer.size <= limit
    and (every star in answer { all.has(star) and is_wanted(star) })
    and (every i in 1..answer.size { answer[i - 1].outshines(answer[i]) })
    and every star in all {
      if is_wanted(star) and not answer.has(star) {
        answer.size == limit and every other in answer { other.outshines(star) }
      }
    }
}
