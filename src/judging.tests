import ./helpers { better_side, judged, numbered_entries, ranked_names, shown_names, to_the_end }

type Step = pick(Side) | take_back

test "the ranking is the order that the judge had in mind" (seed: u32) {
  judging = judged(numbered_entries(40), seed, to_the_end)
  expect ranked_names(judging) == numbered_entries(40).map(entry => copy entry.name)
}

test "one entry needs no questions" {
  expect Judging.new(numbered_entries(1), 0).stage == :ranked([0])
}

test "taking back an answer restores the pair and its sides" (seed: u32, steps: List<Step>) {
  var judging = Judging.new(numbered_entries(5), seed), earlier = List<Judging>()
  for step in steps {
    match step {
      :pick(side) => if judging.stage is :asking(_) {
        earlier.push(judging)
        judging.pick(side)
      }
      :take_back => if earlier.pop() is some(before) {
        judging.take_back()
        expect Judging { ..judging, reopened: before.reopened } == before
      }
    }
  }
}

// The bounds in the next two tests are about four standard deviations from an even share.
test "every entry is as likely as any other to open on either side" {
  var openings = Map<(Text, Text), Int>()
  for seed in 0..2000 {
    openings.increment(shown_names(Judging.new(numbered_entries(5), u32(seed))))
  }

  expect openings.size == 20 and openings.all((_, count) => 60 <= count <= 140)
}

test "the side says nothing about which entry is better, or which one is being placed" {
  var questions = 0, left_is_better = 0, repeats = 0, stays_on_its_side = 0
  for seed in 0..100 {
    var judging = Judging.new(numbered_entries(40), u32(seed)), previous = (Text(), Text())
    while judging.stage is :asking(_) {
      (left, right) = shown_names(judging)
      questions += 1
      if left < right { left_is_better += 1 }
      if left == previous.0 or right == previous.1 { stays_on_its_side += 1 }
      if [left, right].any(name => name == previous.0 or name == previous.1) { repeats += 1 }
      previous = (left, right)
      judging.pick(better_side(judging))
    }
  }

  expect (left_is_better - questions / 2).abs() <= 2 * questions.isqrt()
  expect (stays_on_its_side - repeats / 2).abs() <= 2 * repeats.isqrt()
}

test "for forty entries, the estimate is within a few questions of the truth" {
  var judging = Judging.new(numbered_entries(40), u32(each(0..200))), estimates = List<Size>()
  while judging.stage is :asking(_) {
    estimates.push(judging.questions_left())
    judging.pick(better_side(judging))
  }

  expect estimates[0] == 160 and judging.questions_left() == 0
  for asked, estimate in estimates { expect (estimate - (estimates.size - asked)).abs() <= 5 }
}

// No method can promise fewer questions than `fewest`, which is log2(count!) rounded up.
test "for other numbers of entries, the estimate counts down from the fewest possible" {
  (count, fewest) = each((2, 1), (3, 3), (5, 7), (12, 29), (20, 62), (100, 525))
  var judging = Judging.new(numbered_entries(count), 0)
  while judging.stage is :asking(_) {
    expect judging.questions_left() == max(fewest - judging.answers.given.size, 1)
    judging.pick(better_side(judging))
  }
}
