// Estimates how many questions are left, in one of two ways.
//
// While the draw alone decides the questions, merge insertion asks very nearly the fewest possible,
// so the gauge counts down from that number. After a correction or a withdrawal, the number of
// answers no longer shows how far the sort has got, since some of them serve it little or not at
// all. The gauge then goes by the places that the answers leave open. That would work for any
// contest, but it's slower, and reads several too high early on.
import ./judging { Judging }
import ./mending

pub fn questions_left(judging: Judging) -> Size {
  claim (result == 0) == (judging.stage is :ranked(_))

  :asking(pair) = judging.stage else return 0
  left = if judging.lineup.is_as_drawn() {
    by_counting_down(judging, max(pair.first, pair.second))
  } else {
    by_places_left(judging)
  }

  max(left.round().to_int() else panic("the estimate is finite"), 1)
}

// `newest` is whichever of the pair on the screen was drawn later. Each late entry adds what
// halving takes on average.
fn by_counting_down(judging: Judging, newest: Size) -> F64 {
  on_time = judging.lineup.on_time
  var left = if newest < on_time {
    F64(max(fewest_to_sort(on_time) - judging.answers.given.size, 1))
  } else {
    average_to_halve(judging.answers.rivals_of(newest) + 1)
  }

  for waiting in max(newest + 1, on_time)..judging.entries.size {
    left += average_to_halve(waiting + 1)
  }

  left
}

fn by_places_left(judging: Judging) -> F64 {
  turns = judging.lineup.turns()
  mending.places_left(judging.answers, turns.together, turns.late)
    .sum(places => average_to_halve(places))
}

// Each answer about halves the number of rankings that are still possible, and there are n! of
// those at the start.
fn fewest_to_sort(count: Size) -> Int {
  var halvings = 0.0
  for factor in 2..=count { halvings += F64(factor).log2() }
  halvings.ceil().to_int() else panic("the logarithm of n! is finite")
}

// Finding one of these places takes log2(places) questions, rounded up. Each place that's short of
// a power of two lets one of the others be found a question sooner.
fn average_to_halve(places: Int) -> F64 {
  var questions = 0, reach = 1
  while reach < places { (questions, reach) = (questions + 1, 2 * reach) }
  F64(questions) - F64(reach - places) / F64(places)
}
