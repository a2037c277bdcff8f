test "a score is counted against each of the others, in any order" {
  expect among(400, [450, 400, 310, 400, 399, 200]) == Standing {
    group_size: 6,
    range: MiddleRange { low: 310, high: 400 },
    median: 400,
    lower: 3,
    same: 2,
    higher: 1,
    band: :middle,
  }
}

test "the median is that of the others alone" {
  expect among(500, [100, 480, 300, 200, 490]).median == 300
  expect among(500, [100, 480, 300, 200, 490, 350]).median == 325
}

test "a median that falls between two hundredths is rounded up" {
  expect among(500, [100, 480, 300, 200, 490, 301]).median == 301
}

test "most means three quarters" {
  others: List<Score> = [310, 320, 330, 340, 350, 360, 370, 380]
  expect among(361, others).band is :higher_than_most
  expect among(each(330, 360), others).band is :middle
  expect among(329, others).band is :lower_than_most
}

test "the middle range leaves out a quarter from each end, rounded down" {
  (size, low, high) =
    each((5, 302, 304), (6, 302, 305), (7, 302, 306), (8, 303, 306), (12, 304, 309))
  expect among(400, List.filled_by(size, i => 300 + size - i)).range == MiddleRange { low, high }
}

test "a course is in the middle just while it's within the range" {
  others: List<Score> = [300, 320, 340, 360, 380, 400, 420, 440]
  (score, expected) = each(
    (339, Band.lower_than_most),
    (340, Band.middle),
    (400, Band.middle),
    (401, Band.higher_than_most),
  )
  found = among(score, others)
  expect found.range == MiddleRange { low: 340, high: 400 } and found.median == 370
  expect found.band == expected
}

test "a course that ties with every other is in the middle" (score: Score) {
  expect among(score, List.filled(5, score)).band is :middle
}
