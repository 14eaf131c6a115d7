// One judge's work on one set of entries: the pair to show, or else the final ranking.
import json { Json }
import ./answers { Answer, Answers, chain_is_known, fits_answers, is_chain, nothing_else_is_kept }
import ./chains
import ./draw
import ./entries { Entry }
import ./lineup {
  Change, Lineup, Turns, each_has_one_turn, keeps_turns, same_listing, together_in, turns_in,
}
import ./mending
import ./merge_insertion { Pair, Stage, is_right_stage, stage_after }
import ./proofs/halving {
  allowance_is_halving_each, are_ranked, halves_if_late, halvings, picks_use_allowance,
}

pub type Side = left | right

pub Side is Json

// Why a change can't be made.
pub type Refusal =
  // `chain` has the positions of other answers, which lead from its winner to its loser.
  | still_settled(answer: Answer, chain: List<Size>)
  | about_withdrawn(answer: Answer)
  | last_remaining(entry: Size)

pub type Judging {
  // An entry's number is its position here, which is drawn by lot.
  pub readonly entries: List<Entry>,
  pub readonly lineup: Lineup,
  // This decides which side each entry of a new question is shown on.
  pub readonly seed: u32,
  pub readonly answers: Answers,
  // For each answer, the side that its winner was on.
  pub readonly sides: List<Side>,
  // The pair of the answer that was just taken back. It comes before whatever the sort would ask,
  // which can change with the entries. If one of them is withdrawn, it's hidden, and comes back
  // only if that one is reinstated at once.
  pub readonly reopened: Pair?,
  // The first of a pair is shown on the left.
  pub readonly stage: Stage,
}
  claim @answers.entry_count == @entries.size and @sides.size == @answers.given.size
  claim @lineup.entry_count == @entries.size
  claim if @answers.given.is_empty() { @lineup.on_time == @entries.size }
  claim is_right_stage(@answers, turns_in(@lineup), @stage)
  claim if @reopened is some(pair) { @answers.is_open(pair.first, pair.second) }
  claim @stage == stage_to_show(@answers, @lineup, @seed, @reopened)
  claim if @reopened is none { halves_if_late(@answers, @lineup, @stage) }

  // No change can leave out `Lineup.follow`, which takes the turns of the withdrawn.
  claim every method except [withdraw, reinstate] {
    self == old self or every entry in @lineup.withdrawn { @lineup.deferred.has(entry) }
  }

// No chain of answers leads from one entry of the pair to the other.
pub proof fn never_asks_what_is_settled(judging: Judging, chain: [Size]) {
  claim if judging.stage is :asking(pair) and is_chain(judging.answers.given, chain) {
    ends = (chain[0], chain[chain.size - 1])
    ends != (pair.first, pair.second) and ends != (pair.second, pair.first)
  }

  chain_is_known(judging.answers, chain)
}

pub proof fn never_asks_about_the_withdrawn(judging: Judging) {
  claim if judging.stage is :asking(pair) {
    not judging.is_withdrawn(pair.first) and not judging.is_withdrawn(pair.second)
  }

  each_has_one_turn(judging.lineup)
}

// The ranking has every entry once, apart from the withdrawn, and each answer's winner is above its
// loser.
pub proof fn ranking_agrees_with_answers(judging: Judging) {
  claim if judging.stage is :ranked(ranking) {
    every entry: Size {
      ranking.count_of(entry)
        == if entry < judging.entries.size and not judging.is_withdrawn(entry) { 1 } else { 0 }
    }
  }

  claim if judging.stage is :ranked(ranking) {
    every answer in judging.answers.given {
      every above in 0..ranking.size {
        every below in 0..ranking.size {
          if ranking[above] == answer.winner and ranking[below] == answer.loser { above < below }
        }
      }
    }
  }

  each_has_one_turn(judging.lineup)
}

// Any way of scoring the entries that agrees with the answers gives this same ranking.
pub proof fn ranking_is_never_a_guess(judging: Judging, scores: List<Int>) {
  require scores.size == judging.entries.size and fits_answers(scores, judging.answers.given)
  claim if judging.stage is :ranked(ranking) {
    every place in 1..ranking.size { scores[ranking[place - 1]] > scores[ranking[place]] }
  }
}

pub proof fn withdrawing_from_a_ranking_asks_nothing(was: Judging, now: Judging, entry: Size) {
  require was.stage is :ranked(_) and only_withdraws(was, now, was.lineup.withdrawn + [entry])
  claim now.stage is :ranked(_)

  each_has_one_turn(was.lineup)
  each_has_one_turn(now.lineup)
}

// The pair and its sides depend on nothing but the draw, the lineup, the standing answers and any
// undo.
pub proof fn same_answers_same_pair(one: Judging, other: Judging) {
  require one.entries == other.entries and one.lineup == other.lineup and one.seed == other.seed
  require one.answers.given == other.answers.given and one.sides == other.sides
  require one.reopened == other.reopened
  claim one == other

  // The stage is worked out from the answers and the seed.
  nothing_else_is_kept(one.answers, other.answers)
}

// Taking back a pick puts everything as it was, including the pair and its sides, except that the
// pair is now marked as reopened.
pub proof fn undo_leaves_no_trace(was: Judging, picked: Judging, now: Judging, side: Side) {
  require is_pick(was, picked, side) and is_undo(picked, now)
  claim now.entries == was.entries and now.seed == was.seed and now.stage == was.stage
  claim now.lineup.on_time == was.lineup.on_time and now.lineup.withdrawn == was.lineup.withdrawn
  claim was.answers.given.is_empty() or keeps_turns(was.lineup, now.lineup)
  claim now.answers == was.answers and now.sides == was.sides
}

// Reinstating at once gives back the very same judging, so nothing that's asked later can differ.
// This isn't a `proof fn`, since those can't make calls that edit.
pub fn reinstating_at_once_leaves_no_trace(was: Judging, entry: Size) -> Bool {
  require was.lineup.takes_part(entry) and was.lineup.remaining() > 1
  claim succeeds and result

  var now = copy was
  now.withdraw(entry)
  now.reinstate(entry)
  now == was
}

// Once the entries with the first `ranked` turns are in order, and the rest are late, no run of
// picks is longer than halving would take for each of the rest in turn.
pub proof fn late_entries_cost_no_more_than_halving(run: [Judging], sides: [Side], ranked: Size) {
  require run.size == sides.size + 1
    and every at, side in sides { is_pick(run[at], run[at + 1], side) }
  require together_in(run[0].lineup).size <= ranked <= turns_in(run[0].lineup).size
  require are_ranked(run[0].answers, turns_in(run[0].lineup)[..ranked]) and run[0].reopened is none
  claim sides.size <= range_list(ranked, turns_in(run[0].lineup).size).sum(among => halvings(among))

  allowance_is_halving_each(run[0].answers, turns_in(run[0].lineup), ranked)
  picks_use_allowance(run, sides)
}

pub fn Judging.new(entries: [Entry], seed: u32) -> Judging {
  claim is_permutation(result.entries, entries) and result.answers.given.is_empty()
  claim result.seed == seed

  lineup = Lineup.new(entries.size, on_time: entries.size)
  Judging.resume(draw.shuffled(entries, seed), lineup, seed, Answers.new(entries.size), [], none)
}

pub fn Judging.resume(
  take entries: List<Entry>,
  take lineup: Lineup,
  seed: u32,
  take answers: Answers,
  take sides: List<Side>,
  reopened: Pair?,
) -> Judging {
  require answers.entry_count == entries.size and sides.size == answers.given.size
  require lineup.entry_count == entries.size
  require lineup.on_time == entries.size or not answers.given.is_empty()
  require reopened is not some(pair) or answers.is_open(pair.first, pair.second)
  claim result.entries == entries and result.seed == seed and result.answers == answers
  claim result.lineup == lineup and result.sides == sides and result.reopened == reopened

  stage = stage_to_show(answers, lineup, seed, reopened)
  Judging { entries, lineup, seed, answers, sides, reopened, stage }
}

fn stage_to_show(answers: Answers, lineup: Lineup, seed: u32, reopened: Pair?) -> Stage {
  claim if unless_withdrawn(reopened, lineup) is some(pair) { result == :asking(pair) }

  claim if reopened is not some(pair) or answers.is_open(pair.first, pair.second) {
    is_right_stage(answers, turns_in(lineup), result)
  }

  claim if reopened is none { halves_if_late(answers, lineup, result) }

  proof each_has_one_turn(lineup)
  if unless_withdrawn(reopened, lineup) is some(pair) { return :asking(pair) }

  stage = next_stage(answers, lineup)
  if stage is :asking(pair) and draw.swaps_sides(seed, answers.given.size) {
    return :asking(Pair { first: pair.second, second: pair.first })
  }

  stage
}

fn unless_withdrawn(reopened: Pair?, lineup: Lineup) -> Pair? {
  pair = try reopened
  if lineup.takes_part(pair.first) and lineup.takes_part(pair.second) { pair } else { none }
}

fn next_stage(answers: Answers, lineup: Lineup) -> Stage {
  require lineup.entry_count == answers.entry_count
  claim is_right_stage(answers, turns_in(lineup), result)
    and halves_if_late(answers, lineup, result)

  proof each_has_one_turn(lineup)
  Turns { together, late } = lineup.turns()
  if lineup.method_in_use(answers) is :mending
      and mending.closest_pair(answers, together) is some(pair) {
    return :asking(pair)
  }

  proof same_listing(together + late, turns_in(lineup), lineup.entry_count)
  stage_after(answers, together, late)
}

// All that has changed is one more answer, in which the entry on this side won.
pub spec fn is_pick(was: Judging, now: Judging, side: Side) -> Bool {
  now.entries == was.entries
    and now.seed == was.seed
    and keeps_turns(was.lineup, now.lineup)
    and now.sides == was.sides + [side]
    and now.reopened is none
    and was.stage is :asking(pair)
    and now.answers.given
      == was.answers.given + [
        match side {
          :left => Answer { winner: pair.first, loser: pair.second }
          :right => Answer { winner: pair.second, loser: pair.first }
        },
      ]
}

// This answer alone is gone, and its pair is back on the same sides.
pub spec fn is_correction(was: Judging, now: Judging, at: Int) -> Bool {
  now.entries == was.entries
    and now.seed == was.seed
    and now.lineup.withdrawn == was.lineup.withdrawn
    and was.answers.given.get(at) is some(Answer { winner, loser })
    and now.answers.given == was.answers.given.without(at)
    and was.sides.get(at) is some(side)
    and now.sides == was.sides.without(at)
    and now.stage is :asking(pair)
    and now.reopened == pair
    and match side {
      :left => pair.first == winner and pair.second == loser
      :right => pair.second == winner and pair.first == loser
    }
}

// The same, for the last answer. The entries keep their turns, but if no answer is left, none is
// late.
pub spec fn is_undo(was: Judging, now: Judging) -> Bool {
  is_correction(was, now, was.answers.given.size - 1)
    and if now.answers.given.is_empty() {
      every entry in now.lineup.deferred { now.is_withdrawn(entry) }
    } else {
      keeps_turns(was.lineup, now.lineup)
    }
}

// No answer has changed, and these are now the withdrawn entries.
pub spec fn only_withdraws(was: Judging, now: Judging, withdrawn: [Size]) -> Bool {
  now.entries == was.entries
    and now.seed == was.seed
    and now.answers == was.answers
    and now.sides == was.sides
    and now.lineup.withdrawn == withdrawn
}

pub spec fn is_about_withdrawn(judging: Judging, at: Int) -> Bool {
  judging.answers.given.get(at) is some(Answer { winner, loser })
    and (judging.lineup.withdrawn.has(winner) or judging.lineup.withdrawn.has(loser))
}

pub fn Judging.pick(edit self, side: Side) {
  require @stage is :asking(_)
  claim is_pick(old self, self, side)

  :asking(Pair { first, second }) = @stage else panic("there's no pair to pick from")
  (winner, loser) = if side is :left { (first, second) } else { (second, first) }
  @lineup.follow(:pick, @answers)
  @answers.add(Answer { winner, loser })
  @sides.push(side)
  @reopened = none
  @stage = stage_to_show(@answers, @lineup, @seed, @reopened)
}

pub fn Judging.take_back(edit self) {
  require not @answers.given.is_empty()
  claim if succeeds { is_undo(old self, self) } else { self == old self }
  claim fails == is_about_withdrawn(old self, old @answers.given.size - 1)

  @remove_answer(@answers.given.size - 1, :undo)
}

// Takes back the answer at this position, and lets the others stand.
pub fn Judging.correct(edit self, at: Size) {
  require at < @answers.given.size
  claim if succeeds { is_correction(old self, self, at) } else { self == old self }
  claim if is_about_withdrawn(old self, at) { fails }

  // Nothing else is refused without a true chain of other answers to show for it.
  claim if fails Refusal(refusal) and not is_about_withdrawn(old self, at) {
    refusal is :still_settled(answer, chain)
      and answer == @answers.given[at]
      and chains.is_path(@answers.given, chain, answer.winner, answer.loser)
      and not chain.has(at)
  }

  @remove_answer(at, :correction)
}

// An undo leaves just the answers that the sort had a moment ago, so it can go on from there. A
// correction can leave a gap anywhere among them, which upsets its pairings, so it starts mending.
// That goes by the kind of change, even if the correction happens to be of the newest answer.
fn Judging.remove_answer(edit self, at: Size, change: Change) {
  proved require change is :undo | :correction

  answer = @answers.given[at]
  if @is_withdrawn(answer.winner) or @is_withdrawn(answer.loser) {
    fail Refusal.about_withdrawn(answer)
  }

  others = @answers.without(at)
  if not others.is_open(answer.winner, answer.loser) {
    chain = chains.shortest(@answers.given, answer.winner, answer.loser, left_out: at)
    fail Refusal.still_settled(answer, chain else panic("only a chain can settle a pair"))
  }

  @reopened = @pair_of(at)
  @lineup.follow(change, @answers)
  _ = @sides.remove(at)
  @answers = others
  @stage = stage_to_show(@answers, @lineup, @seed, @reopened)
}

// Returns the pair of the answer at this position, on the sides where it was shown.
fn Judging.pair_of(self, at: Size) -> Pair {
  Answer { winner, loser } = @answers.given[at]
  (first, second) = if @sides[at] is :left { (winner, loser) } else { (loser, winner) }
  Pair { first, second }
}

pub fn Judging.withdraw(edit self, entry: Size) {
  require @lineup.takes_part(entry)
  claim fails == (old @lineup.withdrawn.size + 1 == @entries.size)
  claim if succeeds {
    only_withdraws(old self, self, old @lineup.withdrawn + [entry])
  } else {
    self == old self
  }

  if @lineup.remaining() == 1 { fail Refusal.last_remaining(entry) }

  @lineup.follow(:withdrawal(entry), @answers)
  @stage = stage_to_show(@answers, @lineup, @seed, @reopened)
}

pub fn Judging.reinstate(edit self, entry: Size) {
  require @is_withdrawn(entry)
  claim only_withdraws(old self, self, (old @lineup.withdrawn).filter(other => other != entry))

  if not @lineup.is_last_withdrawn(entry) { @reopened = unless_withdrawn(@reopened, @lineup) }
  @lineup.follow(:reinstatement(entry), @answers)
  @stage = stage_to_show(@answers, @lineup, @seed, @reopened)
}

pub fn Judging.is_withdrawn(self, entry: Size) -> Bool { @lineup.withdrawn.has(entry) }

pub fn Judging.name_of(self, entry: Size) -> Str { @entries[entry].name }

pub fn Judging.shown_name_of(self, entry: Size) -> Text { @entries[entry].shown_name() }
