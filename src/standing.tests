test "a score is counted against each of the others, in any order" {
  expect among(400, [450, 400, 310, 400, 399, 200]) == Standing {
    others: [200, 310, 399, 400, 400, 450],
    median: 400,
    lower: 3,
    same: 2,
    higher: 1,
    band: :middle,
  }
}

test "the median is that of the others alone" {
  expect among(500, [100, 480, 300, 200, 490]).median == 300
  expect among(500, [100, 480, 300, 200, 490, 350]).median == 325
}

test "a median that falls between two hundredths is rounded up" {
  expect among(500, [100, 480, 300, 200, 490, 301]).median == 301
}

test "most means three quarters" {
  others: List<Score> = [310, 320, 330, 340, 350, 360, 370, 380]
  expect among(361, others).band is :higher_than_most
  expect among(each(330, 360), others).band is :middle
  expect among(329, others).band is :lower_than_most
}

test "a course that ties with every other is in the middle" (score: Score) {
  expect among(score, List.filled(5, score)).band is :middle
}
