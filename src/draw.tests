import ./helpers { better_side, numbered_entries, shown_names }
import ./judging { Judging }

// The bounds in these tests are about four standard deviations from an even share.
test "every entry is as likely as any other to open on either side" {
  var openings = Map<(Text, Text), Int>()
  for seed in 0..2000 {
    openings.increment(shown_names(Judging.new(numbered_entries(5), u32(seed))))
  }

  expect openings.size == 20 and openings.all((_, count) => 60 <= count <= 140)
}

test "the side says nothing about which entry is better, or which one is being placed" {
  var questions = 0, left_is_better = 0, repeats = 0, stays_on_its_side = 0
  for seed in 0..100 {
    var judging = Judging.new(numbered_entries(40), u32(seed)), previous = (Text(), Text())
    while judging.stage is :asking(_) {
      (left, right) = shown_names(judging)
      questions += 1
      if left < right { left_is_better += 1 }
      if left == previous.0 or right == previous.1 { stays_on_its_side += 1 }
      if [left, right].any(name => name == previous.0 or name == previous.1) { repeats += 1 }
      previous = (left, right)
      judging.pick(better_side(judging))
    }
  }

  expect (left_is_better - questions / 2).abs() <= 2 * questions.isqrt()
  expect (stays_on_its_side - repeats / 2).abs() <= 2 * repeats.isqrt()
}
