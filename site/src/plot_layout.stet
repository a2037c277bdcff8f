// Where the marks go in a plot of scores. Every number here is in hundredths, as a Score is.
import ../../src/reports { QuestionResult }

// The whole number at which the axis starts. Most averages are over 3, so an axis from 1 would
// crowd them together. Plots that are shown together share one, so that they can be read against
// each other.
pub fn axis_start(results: [QuestionResult]) -> Int {
  var lowest: Int = 300
  for shown in results {
    lowest = min(lowest, shown.score)
    if shown.standing is some(found) { lowest = min(lowest, found.range.low) }
  }

  lowest / 100 * 100
}

// How far along the axis a score is, as a percentage.
pub fn position(score: Int, start: Int) -> F64 { 100.0 * F64(score - start) / F64(500 - start) }
