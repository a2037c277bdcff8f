// Where the marks go in a plot of scores. Every number here is in hundredths, as a Score is.
import ../../share/ratings { Score }
import ../../src/reports { QuestionResult }

// The whole number at which the axis starts. Most averages are over 3, so an axis from 1 would
// crowd them together. Plots that are shown together share one, so that they can be read against
// each other.
pub fn axis_start(results: [QuestionResult]) -> Int {
  var lowest: Int = 300
  for shown in results {
    lowest = min(lowest, shown.score)
    if shown.standing?.others.first() is some(other) { lowest = min(lowest, other) }
  }

  lowest / 100 * 100
}

// How far along the axis a score is, as a percentage.
pub fn position(score: Int, start: Int) -> F64 { 100.0 * F64(score - start) / F64(500 - start) }

pub data Dot { score: Score, row: Int }

// Puts each of these rising scores in the lowest row where it's at least `gap` past the dot before.
pub fn stack_dots(scores: [Score], gap: Int) -> List<Dot> {
  var dots = List<Dot>(), row_ends = List<Int>()
  for score in scores {
    row = row_ends.find_where(end => score - end >= gap) else row_ends.size
    if row == row_ends.size { row_ends.push(score) } else { row_ends[row] = score }
    dots.push(Dot { score, row })
  }

  dots
}

expect stack_dots([300, 300, 304, 305, 400], 5).map(dot => dot.row) == [0, 1, 2, 0, 0]

pub const bin_width = 10

// How many scores are in each bin, by where it starts. A perfect score goes in the last one.
pub fn bins(scores: [Score]) -> Map<Int, Int> {
  var counts = Map<Int, Int>()
  for score in scores {
    counts.get_or_insert(min(score, 499) / bin_width * bin_width, 0) += 1
  }

  counts
}

expect bins([300, 309, 310, 490, 500]).map((from, count) => (from, count))
  == [(300, 2), (310, 1), (490, 2)]
