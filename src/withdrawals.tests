// Contests in which entries are withdrawn and reinstated.
import random
import ./entries
import ./gauge { questions_left }
import ./helpers {
  better_side, errors_of, finish, gauge_readings, in_order_of_arrival, judged, most_by_halving,
  most_questions_left, numbered_entries, ranked_names, reopen, sticks_at_one, to_the_end,
}
import ./judging { Judging }
import ./restoring

test "one of forty is withdrawn partway, is never shown, and is placed by halving on its return" {
  var judging = judged(numbered_entries(40), u32(each(0..10)), 60)
  :asking(pair) = judging.stage else panic("it has only begun")
  withdrawn = pair.first
  judging.withdraw(withdrawn)
  reopen(edit judging, numbered_entries(40))
  expect judging.answers.given.size == 60
  while judging.stage is :asking(next) {
    expect next.first != withdrawn and next.second != withdrawn
    judging.pick(better_side(judging))
  }

  expect ranked_names(judging).size == 39
  judging.reinstate(withdrawn)
  expect most_questions_left(judging) <= 6
}

test "reinstating straight away restores the pair, its sides and the gauge, even after a quit" {
  var before = judged(numbered_entries(12), 1, each(0, 1, 6, 20, to_the_end))
  if each(false, true) and not before.answers.given.is_empty() { before.take_back() }
  if each(false, true) { before.withdraw(11) }
  var judging = copy before
  entry = each(0..11)
  judging.withdraw(entry)
  reopen(edit judging, numbered_entries(12))
  judging.reinstate(entry)
  expect judging.stage == before.stage and questions_left(judging) == questions_left(before)
}

test "reinstating straight away restores the pair, even where that costs more than halving" {
  // Salt is still to be placed, and halving would start it in the middle of the other three.
  saved = """
    \{"seed":1,"order":["Rain","Tide","Wind","Salt"],"on_time":3,
    "answers":[\{"winner":"Rain","loser":"Tide"},\{"winner":"Tide","loser":"Wind"}],
    "reopened":\{"left":"Salt","right":"Rain"}}
    """
  before = restoring.restore(saved, entries.parse("Rain\nSalt\nTide\nWind"))
  var judging = copy before
  judging.withdraw(3)
  expect ranked_names(judging) == ["Rain", "Tide", "Wind"]

  judging.reinstate(3)
  expect judging.stage == before.stage and questions_left(judging) == questions_left(before)
  expect most_questions_left(judging) > most_by_halving(3, 1)
}

test "an entry added to a finished 32, of which one is withdrawn, takes 5 questions at most" {
  var judging = judged(numbered_entries(32), 1, to_the_end)
  judging.withdraw(each(0..32))
  expect ranked_names(judging).size == 31
  reopen(edit judging, numbered_entries(33))
  expect most_questions_left(judging) == 5
}

test "two that are reinstated and one that's added take no more than halving, in any order" {
  var judging = judged(numbered_entries(6), 1, each(0, 1, 3, 6))
  (one, other) = each((0, 1), (5, 0), (2, 4))
  judging.withdraw(one)
  judging.withdraw(other)
  finish(edit judging)
  adds_at = each(0..3)
  for turn, entry in each([one, other], [other, one]) {
    if turn == adds_at { reopen(edit judging, numbered_entries(7)) }
    judging.reinstate(entry)
  }

  reopen(edit judging, numbered_entries(7))
  expect most_questions_left(judging) <= most_by_halving(4, 3)
}

test "reinstating an entry whose withdrawal finished the ranking takes no more than halving" {
  count = each(2..=13)
  var judging = judged(numbered_entries(count), u32(each(0..5)), 0)
  while judging.stage is :asking(_) {
    for entry in 0..count {
      var changed = copy judging
      changed.withdraw(entry)
      if changed.stage is :asking(_) { continue }

      changed.reinstate(entry)
      expect most_questions_left(changed) <= most_by_halving(count - 1, 1)
    }

    judging.pick(better_side(judging))
  }
}

test "entries that replace a reinstated one that was never judged take no more than halving" {
  (ranked, joined) = (each(2..=15), each(1, 2))
  var everyone = in_order_of_arrival(1 + ranked + joined, 1)
  var judging = Judging.new(everyone[..1 + ranked], 1)
  judging.withdraw(0)
  finish(edit judging)
  judging.reinstate(0)
  everyone.retain(entry => entry != judging.entries[0])
  reopen(edit judging, everyone)
  expect judging.lineup.withdrawn.is_empty()
  expect most_questions_left(judging) <= most_by_halving(ranked, joined)
}

test "the gauge doesn't stick after a later reinstatement, even where it would have before" {
  var judging = judged(numbered_entries(100), u32(each(0..20)), to_the_end)
  for _ in 0..4 { judging.take_back() }
  :asking(pair) = judging.stage else panic("an answer was taken back")
  entry = each(pair.first, pair.second)
  judging.withdraw(entry)
  if judging.stage is :ranked(ranking) {
    judging.withdraw(ranking[0])
    judging.reinstate(entry)
    expect not sticks_at_one(gauge_readings(judging))
  }
}

test "forty entries with one withdrawn take 163 answers on average, as the gauge foretells" {
  set_time_limit(120s)
  answered = each(0, 1, 20, 30, 60, 100, 140, to_the_end)
  var totals = List<Size>(), errors = List<Int>(), lots = random.new(answered)
  for seed in 0..60 {
    var judging = judged(numbered_entries(40), u32(seed), answered)
    judging.withdraw(lots.below(40))
    errors.append(errors_of(gauge_readings(judging)))
    finish(edit judging)
    expect ranked_names(judging).size == 39 and ranked_names(judging).is_sorted()
    totals.push(judging.answers.given.size)
  }

  expect totals.sum() <= 163 * totals.size and errors.sum() <= 6 * errors.size
}
