// Contests in which an earlier answer is taken back.
import random
import ./answers { Answer }
import ./helpers {
  after_pick, better_side, errors_of, finish, gauge_readings, in_order_of_arrival,
  joined_when_finished, most_by_halving, most_questions_left, numbered_entries, ranked_names,
  reopen, shown_names, sticks_at_one, three_after, to_the_end,
}
import ./judging { Judging }

test "correcting an answer that others would still settle is refused, with their chain" {
  before = three_after([("Rain", "Tide"), ("Salt", "Tide"), ("Rain", "Salt")])
  var judging = copy before
  expect judging.correct(0) fails :still_settled(Answer { winner: 0, loser: 2 }, [2, 1])
  expect judging == before
}

test "after a correction, the new answer goes last, and only what's still open is asked" {
  var judging = three_after([("Rain", "Salt"), ("Salt", "Tide")])
  judging.correct(0)
  expect shown_names(judging) == ("Salt", "Rain")
  expect ranked_names(after_pick(judging, :right)) == ["Rain", "Salt", "Tide"]

  judging.pick(:left)
  last = shown_names(judging)
  expect last == ("Rain", "Tide") or last == ("Tide", "Rain")
  judging.pick(if last.0 == "Tide" { :left } else { :right })
  expect ranked_names(judging) == ["Salt", "Tide", "Rain"] and judging.answers.given.size == 3
  for pair in [last, ("Salt", "Rain"), ("Tide", "Salt")] {
    judging.take_back()
    expect shown_names(judging) == pair
  }
}

// Gives up to this many answers, of which a drawn one is wrong, and then takes that one back.
fn after_slip(start: Judging, answered: Size) -> Judging {
  most = min(answered, most_by_halving(1, start.entries.size - 1))
  var lots = random.new(start.seed)
  loop {
    var judging = copy start
    slip = lots.below(most)
    while judging.stage is :asking(_) and judging.answers.given.size < answered {
      is_slip = judging.answers.given.size == slip
      judging.pick(if (better_side(judging) is :left) != is_slip { :left } else { :right })
    }

    if start.answers.given.size <= slip < judging.answers.given.size {
      judging.correct(slip)
      return judging
    }
  }
}

fn check_cost_and_gauge(contests: [Judging]) {
  var total = 0, errors = List<Int>()
  for corrected in contests {
    var judging = copy corrected
    reopen(edit judging, numbered_entries(40))
    expect judging == corrected

    readings = gauge_readings(judging)
    expect not sticks_at_one(readings)
    errors.append(errors_of(readings))
    finish(edit judging)
    expect ranked_names(judging) == numbered_entries(40).map(entry => copy entry.name)
    total += judging.answers.given.size
  }

  expect total <= 166 * contests.size and errors.sum() <= 6 * errors.size
}

test "forty entries with a slip corrected take 166 answers on average, as the gauge foretells" {
  set_time_limit(120s)
  answered = each(1, 2, 20, 30, 60, 100, 140, to_the_end)
  check_cost_and_gauge(List.filled_by(60, seed => {
    after_slip(Judging.new(numbered_entries(40), u32(seed)), answered)
  }))
}

test "a slip corrected among forty mostly late entries takes 166 answers, as the gauge foretells" {
  set_time_limit(120s)
  answered = each(20, 60, 140, to_the_end)
  check_cost_and_gauge(List.filled_by(60, seed => {
    after_slip(joined_when_finished(in_order_of_arrival(40, u32(seed)), 3, u32(seed)), answered)
  }))
}

test "late entries that are waiting are still placed by halving after a correction" {
  (ranked, joined) = (each(3..=9), each(1..=3))
  var judging = joined_when_finished(in_order_of_arrival(ranked + joined, 1), ranked, 1)
  judging.correct(judging.answers.given.size - 1)
  judging.pick(better_side(judging))
  expect most_questions_left(judging) <= most_by_halving(ranked, joined)
}
