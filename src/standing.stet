// Where one score stands among the scores of its group.
import ../share/ratings { Score }

pub type Band = lower_than_most | middle | higher_than_most

pub data Standing {
  // These are in rising order, so their positions say nothing about whose they are.
  others: List<Score>,
  median: Score,

  // How many of the others scored lower, the same and higher.
  lower: Int,
  same: Int,
  higher: Int,
  band: Band,
}

pub fn among(score: Score, others: [Score]) -> Standing {
  require not others.is_empty()
  claim is_permutation(result.others, others)
  claim every i in 1..result.others.size { result.others[i - 1] <= result.others[i] }

  // Each of the others is counted once, and on the right side.
  claim result.lower == others.count(it => it < score)
  claim result.higher == others.count(it => it > score)
  claim result.lower + result.same + result.higher == others.size

  // "Most" is never said of half or fewer, however many tie.
  claim if result.band is :lower_than_most { 2 * result.higher > others.size }
  claim if result.band is :higher_than_most { 2 * result.lower > others.size }

  (lower, higher) = (others.count(it => it < score), others.count(it => it > score))
  sorted = others.sorted()
  Standing {
    median: median(sorted),
    others: sorted,
    lower,
    same: others.size - lower - higher,
    higher,
    band: band(lower, higher, others.size),
  }
}

fn median(sorted: [Score]) -> Score {
  require not sorted.is_empty()

  (sorted[(sorted.size - 1) / 2] + sorted[sorted.size / 2] + 1) / 2
}

fn band(lower: Size, higher: Size, total: Size) -> Band {
  if 4 * lower >= 3 * total { return :higher_than_most }
  if 4 * higher >= 3 * total { return :lower_than_most }
  :middle
}
