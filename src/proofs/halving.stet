// Why late entries never cost more than halving would. Each question leaves one of them at most
// half of its rivals, whichever way it's answered, and no answer gives an entry more.
import ../answers { Answer, Answers }
import ../judging { Judging, Side, is_pick }
import ../merge_insertion { Pair, Stage, is_in_order }

spec fn is_above(answers: Answers, a: Int, b: Int) -> Bool {
  0 <= a < answers.entry_count and 0 <= b < answers.entry_count and answers.beats(a, b)
}

spec fn is_rival(answers: Answers, a: Int, b: Int) -> Bool {
  a != b and not is_above(answers, a, b) and not is_above(answers, b, a)
}

// The answers put the first `count` entries of the draw in order.
pub spec fn are_ranked(answers: Answers, count: Int) -> Bool {
  every a in 0..count {
    every b in 0..count { not is_rival(answers, a, b) }
  }
}

// log2(among + 1), rounded up.
pub spec fn halvings(among: Int) -> Int {
  claim result >= 0

  if among <= 0 { 0 } else { 1 + halvings(among / 2) }
}

spec fn rivals(answers: Answers, entry: Int) -> Int {
  range_list(0, entry).count(other => is_rival(answers, entry, other))
}

// What halving would take, to place each entry among those before it that it's still open against.
spec fn allowance(answers: Answers) -> Int {
  range_list(0, answers.entry_count).sum(entry => halvings(rivals(answers, entry)))
}

spec fn is_rival_after_win(answers: Answers, pair: Pair, other: Int) -> Bool {
  is_rival(answers, pair.first, other) and is_above(answers, other, pair.second)
}

spec fn is_rival_after_loss(answers: Answers, pair: Pair, other: Int) -> Bool {
  is_rival(answers, pair.first, other) and is_above(answers, pair.second, other)
}

// The second of the pair is in the middle of the first one's rivals among these others.
pub spec fn splits(answers: Answers, pair: Pair, others: [Int]) -> Bool {
  all = others.count(other => is_rival(answers, pair.first, other))
  2 * others.count(other => is_rival_after_win(answers, pair, other)) <= all
    and 2 * others.count(other => is_rival_after_loss(answers, pair, other)) <= all
}

pub spec fn is_halving(answers: Answers, pair: Pair) -> Bool {
  pair.second < pair.first
    and are_ranked(answers, pair.first)
    and splits(answers, pair, range_list(0, pair.first))
}

spec fn later_first(pair: Pair) -> Pair {
  Pair { first: max(pair.first, pair.second), second: min(pair.first, pair.second) }
}

// Once the entries that were on time are ranked, the question halves, whichever way round it's
// shown.
pub spec fn halves_if_late(answers: Answers, on_time: Size, stage: Stage) -> Bool {
  if are_ranked(answers, on_time) and stage is :asking(pair) {
    is_halving(answers, later_first(pair))
  }
}

proof fn count_between(xs: [Int], from: Int, to: Int, test: fn(Int) -> Bool) {
  require 0 <= from <= to <= xs.size and every at, x in xs { test(x) == (from <= at < to) }
  claim xs.count(test) == to - from

  if xs.size > 0 {
    count_between(xs[..xs.size - 1], min(from, xs.size - 1), min(to, xs.size - 1), test)
  }
}

pub proof fn middle_splits(answers: Answers, chain: [Size], pair: Pair, highest: Int, lowest: Int) {
  require is_in_order(answers, chain) and not chain.has(pair.first)
  require pair.first < answers.entry_count and every other in chain { other < answers.entry_count }
  require 0 <= highest < lowest <= chain.size and pair.second == chain[(highest + lowest) / 2]
  require every at, other in chain { answers.beats(other, pair.first) == (at < highest) }
  require every at, other in chain { answers.beats(pair.first, other) == (at >= lowest) }
  claim splits(answers, pair, chain)

  middle = (highest + lowest) / 2
  count_between(chain, highest, lowest, other => is_rival(answers, pair.first, other))
  count_between(chain, highest, middle, other => is_rival_after_win(answers, pair, other))
  count_between(chain, middle + 1, lowest, other => is_rival_after_loss(answers, pair, other))
}

pub proof fn split_of_all_before(answers: Answers, chain: [Size], pair: Pair) {
  require is_in_order(answers, chain) and is_permutation(chain, range_list(0, pair.first))
  require pair.first < answers.entry_count
    and chain.has(pair.second)
    and splits(answers, pair, chain)
  claim is_halving(answers, pair)
}

proof fn fewer_halvings(a: Int, b: Int) {
  require a <= b
  claim halvings(a) <= halvings(b)

  if a > 0 { fewer_halvings(a / 2, b / 2) }
}

proof fn fewer_pass(xs: [Int], narrow: fn(Int) -> Bool, wide: fn(Int) -> Bool) {
  require every x in xs {
    if narrow(x) { wide(x) }
  }

  claim xs.count(narrow) <= xs.count(wide)
}

proof fn smaller_sum(count: Int, at: Int, now: fn(Int) -> Int, was: fn(Int) -> Int) {
  require 0 <= at < count and now(at) < was(at) and every x in 0..count { now(x) <= was(x) }
  claim range_list(0, count).sum(now) < range_list(0, count).sum(was)
}

proof fn answer_uses_allowance(was: Answers, now: Answers, pair: Pair, answer: Answer) {
  require is_halving(was, pair) and was.is_open(pair.first, pair.second)
  require now.entry_count == was.entry_count and now.given == was.given + [answer]
  require (answer.winner, answer.loser) == (pair.first, pair.second)
    or (answer.winner, answer.loser) == (pair.second, pair.first)
  claim allowance(now) < allowance(was)
  claim every count: Int {
    if are_ranked(was, count) { are_ranked(now, count) }
  }

  prove every a: Int {
    every b: Int {
      if is_above(was, a, b) { is_above(now, a, b) }
    }
  }

  prove every entry in 0..was.entry_count {
    halvings(rivals(now, entry)) <= halvings(rivals(was, entry))
  } by {
    fewer_pass(
      range_list(0, entry),
      other => is_rival(now, entry, other),
      other => is_rival(was, entry, other),
    )
    fewer_halvings(rivals(now, entry), rivals(was, entry))
  }

  before = range_list(0, pair.first)
  if answer.winner == pair.first {
    fewer_pass(
      before,
      other => is_rival(now, pair.first, other),
      other => is_rival_after_win(was, pair, other),
    )
  } else {
    fewer_pass(
      before,
      other => is_rival(now, pair.first, other),
      other => is_rival_after_loss(was, pair, other),
    )
  }

  prove is_rival(was, pair.first, before[pair.second])
  prove rivals(was, pair.first) > 0
  fewer_halvings(rivals(now, pair.first), rivals(was, pair.first) / 2)
  smaller_sum(
    was.entry_count,
    pair.first,
    entry => halvings(rivals(now, entry)),
    entry => halvings(rivals(was, entry)),
  )
}

pub proof fn allowance_is_halving_each(answers: Answers, ranked: Size) {
  require ranked <= answers.entry_count and are_ranked(answers, ranked)
  claim 0
    <= allowance(answers)
    <= range_list(ranked, answers.entry_count).sum(among => halvings(among))

  range_list_join(0, ranked, answers.entry_count)
  prove every entry in 0..ranked { rivals(answers, entry) == 0 }
  prove every entry in ranked..answers.entry_count {
    halvings(rivals(answers, entry)) <= halvings(entry)
  } by {
    fewer_halvings(rivals(answers, entry), entry)
  }
}

pub proof fn picks_use_allowance(run: [Judging], sides: [Side]) {
  require run.size == sides.size + 1
    and every at, side in sides { is_pick(run[at], run[at + 1], side) }
  require are_ranked(run[0].answers, run[0].lineup.on_time) and run[0].reopened is none
  claim sides.size <= allowance(run[0].answers)

  if sides.size > 0 {
    pick_uses_allowance(run[0], run[1], sides[0])
    picks_use_allowance(run[1..], sides[1..])
  }
}

proof fn pick_uses_allowance(was: Judging, now: Judging, side: Side) {
  require is_pick(was, now, side)
    and are_ranked(was.answers, was.lineup.on_time)
    and was.reopened is none
  claim allowance(now.answers) < allowance(was.answers)
    and are_ranked(now.answers, now.lineup.on_time)

  if was.stage is :asking(pair) {
    answer = now.answers.given[was.answers.given.size]
    answer_uses_allowance(was.answers, now.answers, later_first(pair), answer)
  }
}
