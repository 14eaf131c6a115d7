// Why late entries never cost more than halving would. Each question leaves one of them at most
// half of its rivals, whichever way it's answered, and no answer gives an entry more.
import ../answers { Answer, Answers }
import ../judging { Judging, Side, is_pick }
import ../lineup { Lineup, together_in, turns_in }
import ../merge_insertion { Pair, Stage, is_in_order }

spec fn is_above(answers: Answers, a: Int, b: Int) -> Bool {
  0 <= a < answers.entry_count and 0 <= b < answers.entry_count and answers.beats(a, b)
}

spec fn is_rival(answers: Answers, a: Int, b: Int) -> Bool {
  a != b and not is_above(answers, a, b) and not is_above(answers, b, a)
}

// The answers put these entries in order.
pub spec fn are_ranked(answers: Answers, entries: [Int]) -> Bool {
  every a in entries {
    every b in entries { not is_rival(answers, a, b) }
  }
}

// log2(among + 1), rounded up.
pub spec fn halvings(among: Int) -> Int {
  claim result >= 0

  if among <= 0 { 0 } else { 1 + halvings(among / 2) }
}

spec fn rivals(answers: Answers, turns: [Int], turn: Int) -> Int {
  entry = turns.get(turn) else return 0
  turns[..turn].count(other => is_rival(answers, entry, other))
}

// What halving would take, to place each entry among those before it that it's still open against.
spec fn allowance(answers: Answers, turns: [Int]) -> Int {
  range_list(0, turns.size).sum(turn => halvings(rivals(answers, turns, turn)))
}

spec fn is_rival_after_win(answers: Answers, pair: Pair, other: Int) -> Bool {
  is_rival(answers, pair.first, other) and is_above(answers, other, pair.second)
}

spec fn is_rival_after_loss(answers: Answers, pair: Pair, other: Int) -> Bool {
  is_rival(answers, pair.first, other) and is_above(answers, pair.second, other)
}

// The second of the pair is in the middle of the first one's rivals among these others.
pub spec fn splits(answers: Answers, pair: Pair, others: [Int]) -> Bool {
  all = others.count(other => is_rival(answers, pair.first, other))
  2 * others.count(other => is_rival_after_win(answers, pair, other)) <= all
    and 2 * others.count(other => is_rival_after_loss(answers, pair, other)) <= all
}

spec fn halves_in_turn(answers: Answers, turns: [Int], turn: Int, pair: Pair) -> Bool {
  0 <= turn < turns.size
    and turns[turn] == pair.first
    and turns[..turn].has(pair.second)
    and are_ranked(answers, turns[..turn])
    and splits(answers, pair, turns[..turn])
}

pub spec fn is_halving(answers: Answers, turns: [Int], pair: Pair) -> Bool {
  any turn in 0..turns.size { halves_in_turn(answers, turns, turn, pair) }
}

spec fn swapped(pair: Pair) -> Pair { Pair { first: pair.second, second: pair.first } }

// Once the entries that are sorted together are ranked, the question halves, whichever way round
// it's shown.
pub spec fn halves_if_late(answers: Answers, lineup: Lineup, stage: Stage) -> Bool {
  if are_ranked(answers, together_in(lineup)) and stage is :asking(pair) {
    is_halving(answers, turns_in(lineup), pair)
      or is_halving(answers, turns_in(lineup), swapped(pair))
  }
}

proof fn count_between(xs: [Int], from: Int, to: Int, test: fn(Int) -> Bool) {
  require 0 <= from <= to <= xs.size and every at, x in xs { test(x) == (from <= at < to) }
  claim xs.count(test) == to - from

  if xs.size > 0 {
    count_between(xs[..xs.size - 1], min(from, xs.size - 1), min(to, xs.size - 1), test)
  }
}

pub proof fn middle_splits(answers: Answers, chain: [Size], pair: Pair, highest: Int, lowest: Int) {
  require is_in_order(answers, chain) and not chain.has(pair.first)
  require pair.first < answers.entry_count and every other in chain { other < answers.entry_count }
  require 0 <= highest < lowest <= chain.size and pair.second == chain[(highest + lowest) / 2]
  require every at, other in chain { answers.beats(other, pair.first) == (at < highest) }
  require every at, other in chain { answers.beats(pair.first, other) == (at >= lowest) }
  claim splits(answers, pair, chain)

  middle = (highest + lowest) / 2
  count_between(chain, highest, lowest, other => is_rival(answers, pair.first, other))
  count_between(chain, highest, middle, other => is_rival_after_win(answers, pair, other))
  count_between(chain, middle + 1, lowest, other => is_rival_after_loss(answers, pair, other))
}

pub proof fn split_of_all_before(
  answers: Answers,
  turns: [Int],
  turn: Int,
  chain: [Size],
  pair: Pair,
) {
  require 0 <= turn < turns.size and turns[turn] == pair.first
  require is_in_order(answers, chain) and is_permutation(chain, turns[..turn])
  require chain.has(pair.second) and splits(answers, pair, chain)
  claim is_halving(answers, turns, pair)
}

proof fn fewer_halvings(a: Int, b: Int) {
  require a <= b
  claim halvings(a) <= halvings(b)

  if a > 0 { fewer_halvings(a / 2, b / 2) }
}

proof fn fewer_pass(xs: [Int], narrow: fn(Int) -> Bool, wide: fn(Int) -> Bool) {
  require every x in xs {
    if narrow(x) { wide(x) }
  }

  claim xs.count(narrow) <= xs.count(wide)
}

proof fn smaller_sum(count: Int, at: Int, now: fn(Int) -> Int, was: fn(Int) -> Int) {
  require 0 <= at < count and now(at) < was(at) and every x in 0..count { now(x) <= was(x) }
  claim range_list(0, count).sum(now) < range_list(0, count).sum(was)
}

proof fn answer_uses_allowance(
  was: Answers,
  now: Answers,
  turns: [Int],
  turn: Int,
  pair: Pair,
  answer: Answer,
) {
  require halves_in_turn(was, turns, turn, pair) and was.is_open(pair.first, pair.second)
  require now.entry_count == was.entry_count and now.given == was.given + [answer]
  require (answer.winner, answer.loser) == (pair.first, pair.second)
    or (answer.winner, answer.loser) == (pair.second, pair.first)
  claim allowance(now, turns) < allowance(was, turns)

  answer_unsettles_nothing(was, now, answer)
  prove every at in 0..turns.size {
    halvings(rivals(now, turns, at)) <= halvings(rivals(was, turns, at))
  } by {
    entry = turns[at]
    fewer_pass(
      turns[..at],
      other => is_rival(now, entry, other),
      other => is_rival(was, entry, other),
    )
    fewer_halvings(rivals(now, turns, at), rivals(was, turns, at))
  }

  before = turns[..turn]
  if answer.winner == pair.first {
    fewer_pass(
      before,
      other => is_rival(now, pair.first, other),
      other => is_rival_after_win(was, pair, other),
    )
  } else {
    fewer_pass(
      before,
      other => is_rival(now, pair.first, other),
      other => is_rival_after_loss(was, pair, other),
    )
  }

  fewer_halvings(rivals(now, turns, turn), rivals(was, turns, turn) / 2)
  smaller_sum(
    turns.size,
    turn,
    at => halvings(rivals(now, turns, at)),
    at => halvings(rivals(was, turns, at)),
  )
}

proof fn answer_unsettles_nothing(was: Answers, now: Answers, answer: Answer) {
  require now.entry_count == was.entry_count and now.given == was.given + [answer]
  claim every a: Int {
    every b: Int {
      if is_above(was, a, b) { is_above(now, a, b) }
    }
  }
}

pub proof fn allowance_is_halving_each(answers: Answers, turns: [Int], ranked: Size) {
  require ranked <= turns.size and are_ranked(answers, turns[..ranked])
  claim allowance(answers, turns) <= range_list(ranked, turns.size).sum(among => halvings(among))

  range_list_join(0, ranked, turns.size)
  prove every turn in 0..ranked { rivals(answers, turns, turn) == 0 }
  prove every turn in ranked..turns.size {
    halvings(rivals(answers, turns, turn)) <= halvings(turn)
  } by {
    fewer_halvings(rivals(answers, turns, turn), turn)
  }
}

pub proof fn picks_use_allowance(run: [Judging], sides: [Side]) {
  require run.size == sides.size + 1
    and every at, side in sides { is_pick(run[at], run[at + 1], side) }
  require are_ranked(run[0].answers, together_in(run[0].lineup)) and run[0].reopened is none
  claim sides.size <= allowance(run[0].answers, turns_in(run[0].lineup))

  if sides.size > 0 {
    pick_uses_allowance(run[0], run[1], sides[0])
    picks_use_allowance(run[1..], sides[1..])
  }
}

proof fn pick_uses_allowance(was: Judging, now: Judging, side: Side) {
  require is_pick(was, now, side)
    and are_ranked(was.answers, together_in(was.lineup))
    and was.reopened is none
  claim allowance(now.answers, turns_in(now.lineup)) < allowance(was.answers, turns_in(was.lineup))
  claim are_ranked(now.answers, together_in(now.lineup))

  if was.stage is :asking(shown) {
    turns = turns_in(was.lineup)
    answer = now.answers.given[was.answers.given.size]
    answer_unsettles_nothing(was.answers, now.answers, answer)
    pair = if is_halving(was.answers, turns, shown) { shown } else { swapped(shown) }
    prove every turn in 0..turns.size {
      if halves_in_turn(was.answers, turns, turn, pair) {
        allowance(now.answers, turns) < allowance(was.answers, turns)
      }
    } by {
      answer_uses_allowance(was.answers, now.answers, turns, turn, pair, answer)
    }
  }
}
