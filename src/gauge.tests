import ./helpers { better_side, numbered_entries }

test "for forty entries, the estimate is within a few questions of the truth" {
  var judging = Judging.new(numbered_entries(40), u32(each(0..200))), estimates = List<Size>()
  while judging.stage is :asking(_) {
    estimates.push(questions_left(judging))
    judging.pick(better_side(judging))
  }

  expect estimates[0] == 160 and questions_left(judging) == 0
  for asked, estimate in estimates { expect (estimate - (estimates.size - asked)).abs() <= 5 }
}

// No method can promise fewer questions than `fewest`, which is log2(count!) rounded up.
test "for other numbers of entries, the estimate counts down from the fewest possible" {
  (count, fewest) = each((2, 1), (3, 3), (5, 7), (12, 29), (20, 62), (100, 525))
  var judging = Judging.new(numbered_entries(count), 0)
  while judging.stage is :asking(_) {
    expect questions_left(judging) == max(fewest - judging.answers.given.size, 1)
    judging.pick(better_side(judging))
  }
}
