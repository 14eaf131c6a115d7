import ./helpers { better_side, judged, numbered_entries, ranked_names, to_the_end }

type Step = pick(Side) | take_back

test "the ranking is the order that the judge had in mind" (seed: u32) {
  judging = judged(numbered_entries(40), seed, to_the_end)
  expect ranked_names(judging) == numbered_entries(40).map(entry => copy entry.name)
}

test "one entry needs no questions" {
  expect Judging.new(numbered_entries(1), 0).stage == :ranked([0])
}

test "taking back an answer restores the pair and its sides" (seed: u32, steps: List<Step>) {
  var judging = Judging.new(numbered_entries(5), seed), earlier = List<Judging>()
  for step in steps {
    match step {
      :pick(side) => if judging.stage is :asking(_) {
        earlier.push(judging)
        judging.pick(side)
      }
      :take_back => if earlier.pop() is some(before) {
        judging.take_back()
        expect Judging { ..judging, reopened: before.reopened } == before
      }
    }
  }
}

test "for forty entries, the estimate is within a few questions of the truth" {
  var judging = Judging.new(numbered_entries(40), u32(each(0..200))), estimates = List<Size>()
  while judging.stage is :asking(_) {
    estimates.push(judging.questions_left())
    judging.pick(better_side(judging))
  }

  expect estimates[0] == 160 and judging.questions_left() == 0
  for asked, estimate in estimates { expect (estimate - (estimates.size - asked)).abs() <= 5 }
}

// No method can promise fewer questions than `fewest`, which is log2(count!) rounded up.
test "for other numbers of entries, the estimate counts down from the fewest possible" {
  (count, fewest) = each((2, 1), (3, 3), (5, 7), (12, 29), (20, 62), (100, 525))
  var judging = Judging.new(numbered_entries(count), 0)
  while judging.stage is :asking(_) {
    expect judging.questions_left() == max(fewest - judging.answers.given.size, 1)
    judging.pick(better_side(judging))
  }
}
