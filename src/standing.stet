// Where one score stands among the scores of its group.
import ../share/ratings { Score }

pub type Band = lower_than_most | middle | higher_than_most

// What's left of a group's scores without the lowest quarter and the highest, each rounded down.
pub data MiddleRange { low: Score, high: Score }

// This is sent to instructors, so it sums up the group, and has no list of its scores.
pub data Standing {
  group_size: Int,
  range: MiddleRange,
  median: Score,

  // How many of the others scored lower, the same and higher.
  lower: Int,
  same: Int,
  higher: Int,
  band: Band,
}

// Whether this is where `score` stands among `others`.
pub spec fn Standing.places(self, score: Score, others: [Score]) -> Bool {
  has_range = @range.low == in_order(others, others.size / 4)
    and @range.high == in_order(others, others.size - 1 - others.size / 4)

  // Each of the others is counted once, and on the right side.
  counts_each = @lower == others.count(it => it < score)
    and @same == others.count(it => it == score)
    and @higher == others.count(it => it > score)
    and @lower + @same + @higher == others.size
    and @group_size == others.size

  // "Most" is said of three quarters or more, and a course that's neither is in the middle.
  has_band = (@band is :higher_than_most) == (4 * @lower >= 3 * others.size)
    and (@band is :lower_than_most) == (4 * @higher >= 3 * others.size)

  has_range and counts_each and has_band and is_median(@median, others)
}

// It's the middle score, or else halfway between the middle two, with a half going up.
pub spec fn is_median(value: Int, scores: [Score]) -> Bool {
  half = scores.size / 2
  if scores.size % 2 == 1 { return value == in_order(scores, half) }
  half > 0 and 0 <= 2 * value - (in_order(scores, half - 1) + in_order(scores, half)) <= 1
}

// The score that would be at this index if they were sorted. It's the lowest that has more than
// `at` of them at or below it.
pub spec fn in_order(scores: [Score], at: Int) -> Int {
  range_list(100, 501).first_where(score => scores.count(it => it <= score) > at) else 0
}

pub fn among(score: Score, others: [Score]) -> Standing {
  require not others.is_empty()
  claim result.places(score, others)

  // Nobody's badge contradicts the median that's drawn beside it.
  claim if result.band is :lower_than_most { score < result.median }
  claim if result.band is :higher_than_most { score > result.median }

  // Nor does it contradict the range, and the median is inside that.
  claim (result.band is :lower_than_most) == (score < result.range.low)
  claim (result.band is :higher_than_most) == (score > result.range.high)
  claim result.range.low <= result.median <= result.range.high

  (lower, higher) = (others.count(it => it < score), others.count(it => it > score))
  sorted = others.sorted()
  left_out = sorted.size / 4
  prove every at in 0..sorted.size { sorted[at] == in_order(others, at) } by {
    sorting_puts_in_order(others, sorted, at)
  }

  proof bounds_the_counts(sorted, (sorted.size - 1) / 2, score)
  proof bounds_the_counts(sorted, sorted.size / 2, score)
  proof bounds_the_counts(sorted, left_out, score)
  proof bounds_the_counts(sorted, sorted.size - 1 - left_out, score)
  Standing {
    group_size: others.size,
    range: MiddleRange { low: sorted[left_out], high: sorted[sorted.size - 1 - left_out] },
    median: median(sorted),
    lower,
    same: others.size - lower - higher,
    higher,
    band: band(lower, higher, others.size),
  }
}

fn median(sorted: [Score]) -> Score {
  require not sorted.is_empty()

  (sorted[(sorted.size - 1) / 2] + sorted[sorted.size / 2] + 1) / 2
}

fn band(lower: Size, higher: Size, total: Size) -> Band {
  if 4 * lower >= 3 * total { return :higher_than_most }
  if 4 * higher >= 3 * total { return :lower_than_most }
  :middle
}

// In a sorted list, one item limits how many can be on either side of a score.
proof fn bounds_the_counts(sorted: [Score], at: Int, score: Score) {
  require 0 <= at < sorted.size
  require every i in 1..sorted.size { sorted[i - 1] <= sorted[i] }
  claim if sorted[at] <= score { sorted.count(it => it > score) < sorted.size - at }
  claim if sorted[at] >= score { sorted.count(it => it < score) <= at }
  claim if sorted[at] > score { sorted.count(it => it > score) >= sorted.size - at }
  claim if sorted[at] < score { sorted.count(it => it < score) > at }
}

proof fn sorting_puts_in_order(scores: [Score], sorted: [Score], at: Int) {
  require 0 <= at < sorted.size and is_permutation(sorted, scores)
  require every i in 1..sorted.size { sorted[i - 1] <= sorted[i] }
  claim sorted[at] == in_order(scores, at)

  prove every score in 100..501 {
    (scores.count(it => it <= score) > at) == (sorted[at] <= score)
  } by {
    bounds_the_counts(sorted, at, score)
  }

  prove range_list(100, 501)[sorted[at] - 100] == sorted[at]
}
