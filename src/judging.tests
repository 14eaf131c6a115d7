import ./helpers { judged, numbered_entries, ranked_names, to_the_end }

type Step = pick(Side) | take_back

test "the ranking is the order that the judge had in mind" (seed: u32) {
  judging = judged(numbered_entries(40), seed, to_the_end)
  expect ranked_names(judging) == numbered_entries(40).map(entry => copy entry.name)
}

test "one entry needs no questions" {
  expect Judging.new(numbered_entries(1), 0).stage == :ranked([0])
}

test "taking back an answer restores the pair and its sides" (seed: u32, steps: List<Step>) {
  var judging = Judging.new(numbered_entries(5), seed), earlier = List<Judging>()
  for step in steps {
    match step {
      :pick(side) => if judging.stage is :asking(_) {
        earlier.push(judging)
        judging.pick(side)
      }
      :take_back => if earlier.pop() is some(before) {
        judging.take_back()
        expect Judging { ..judging, reopened: before.reopened } == before
      }
    }
  }
}
