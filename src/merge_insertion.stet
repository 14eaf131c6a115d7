// Chooses the questions, by Ford and Johnson's merge insertion. For 40 entries it asks at most 161,
// and no method can promise fewer than 160. Late entries would upset its pairings, so they wait
// until it has finished, and are then placed one at a time by halving the ranking.
//
// The sort keeps no state. It's run from the start on the answers so far, and stops at the first
// pair that they don't settle. So taking back an answer or resuming needs nothing more from it.
import ./answers { Answer, Answers }
import ./proofs/halving { are_ranked, is_halving, middle_splits, split_of_all_before, splits }

pub data Pair { first: Size, second: Size }

// A ranking lists the entries from best to worst.
pub type Stage = asking(Pair) | ranked(List<Size>)

// The answers put each of these entries above all of those after it.
pub spec fn is_in_order(answers: Answers, chain: [Size]) -> Bool {
  every i in 0..chain.size {
    every j in i + 1..chain.size { answers.beats(chain[i], chain[j]) }
  }
}

// The stage asks an open question about these entries, or ranks just these.
pub spec fn is_right_stage(answers: Answers, entries: [Int], stage: Stage) -> Bool {
  match stage {
    :asking(pair) => is_open_among(answers, pair, entries)
    :ranked(ranking) => is_permutation(ranking, entries) and is_in_order(answers, ranking)
  }
}

// These are entries that exist, and none is listed twice.
pub spec fn are_entries(answers: Answers, entries: [Size]) -> Bool {
  every entry in entries { entry < answers.entry_count and entries.count_of(entry) == 1 }
}

pub spec fn is_open_among(answers: Answers, pair: Pair, entries: [Int]) -> Bool {
  answers.is_open(pair.first, pair.second) and entries.has(pair.first) and entries.has(pair.second)
}

// Sorts some entries together, and then places the late ones in turn.
pub fn stage_after(answers: Answers, together: [Size], late: [Size] = []) -> Stage {
  proved require are_entries(answers, together + late)
  claim is_right_stage(answers, together + late, result)
  claim if are_ranked(answers, together) and result is :asking(pair) {
    is_halving(answers, together + late, pair)
  }

  var ranking = sort(answers, together) catch pair { return :asking(pair) }
  for at, entry in late {
    // Each is placed among all whose turns came before its own.
    invariant is_permutation(ranking, together + late[..at]) and is_in_order(answers, ranking)

    insert(answers, edit ranking, entry) catch pair {
      proof split_of_all_before(answers, together + late, together.size + at, ranking, pair)
      return :asking(pair)
    }
  }

  :ranked(ranking)
}

// Fails with the first pair that it needs an answer for.
fn sort(answers: Answers, entries: [Size]) -> List<Size> fails Pair {
  proved require are_entries(answers, entries)
  claim if succeeds {
    is_permutation(result, entries) and is_in_order(answers, result)
  }

  claim if fails Pair(pair) { is_open_among(answers, pair, entries) }

  if entries.size < 2 { return copy entries }

  (winners, losers) = pair_off(answers, entries)
  var chain = sort(answers, winners)
  waiting = in_insertion_order(losers, winners, chain)
  for at, entry in waiting {
    invariant is_permutation(chain, winners + waiting[..at]) and is_in_order(answers, chain)

    insert(answers, edit chain, entry)
  }

  chain
}

// Compares the entries two by two. Each loser has the same position as the winner that beat it, and
// an odd entry out goes after them.
fn pair_off(answers: Answers, entries: [Size]) -> (List<Size>, List<Size>) fails Pair {
  proved require are_entries(answers, entries)
  claim if succeeds { is_permutation(result.0 + result.1, entries) }
  claim if fails Pair(pair) { is_open_among(answers, pair, entries) }

  var winners = List<Size>(), losers = List<Size>()
  for at in 0..entries.size / 2 {
    invariant is_permutation(winners + losers, entries[..2 * at])

    answer = answer_for(answers, Pair { first: entries[2 * at], second: entries[2 * at + 1] })
    winners.push(answer.winner)
    losers.push(answer.loser)
  }

  if entries.size % 2 == 1 { losers.push(entries[entries.size - 1]) }
  (winners, losers)
}

fn answer_for(answers: Answers, pair: Pair) -> Answer fails Pair {
  Pair { first, second } = pair
  if answers.beats(first, second) { return Answer { winner: first, loser: second } }
  if answers.beats(second, first) { return Answer { winner: second, loser: first } }
  fail pair
}

// A loser only has to be searched for below its winner. Counting the winners from the bottom, their
// losers go in as 1, 3, 2, 5, 4, 11, 10 … 6, 21 and so on. That keeps each search to one less than
// a power of two entries, which wastes no question.
fn in_insertion_order(losers: [Size], winners: [Size], ranked_winners: [Size]) -> List<Size> {
  claim is_permutation(result, losers)

  var height_of = Map<Size, Int>()
  for place, winner in ranked_winners { height_of[winner] = ranked_winners.size - place }

  var turn_of = Map<Size, (Int, Int)>()
  for at, loser in losers {
    height = if winners.get(at) is some(winner) { height_of[winner] } else { winners.size + 1 }
    turn_of[loser] = (batch_end(height), -height)
  }

  losers.sorted_by(loser => turn_of[loser])
}

// Rounds up to one of the Jacobsthal numbers, which are 1, 3, 5, 11, 21, 43 and so on.
fn batch_end(height: Int) -> Int {
  var previous = 1, end = 1
  while end < height { (previous, end) = (end, end + 2 * previous) }
  end
}

// Puts the entry in its place, or fails with the question that halves the places it could have.
fn insert(answers: Answers, edit chain: List<Size>, entry: Size) fails Pair {
  proved require is_in_order(answers, chain) and not chain.has(entry)
  proved require entry < answers.entry_count and chain.all(other => other < answers.entry_count)
  claim if succeeds {
    is_permutation(chain, old chain + [entry]) and is_in_order(answers, chain)
  }

  claim if fails Pair(pair) {
    chain == old chain
      and pair.first == entry
      and chain.has(pair.second)
      and answers.is_open(pair.first, pair.second)
      and splits(answers, pair, chain)
  }

  highest = chain.partition_point(other => answers.beats(other, entry))
  lowest = chain.partition_point(other => not answers.beats(entry, other))
  if highest < lowest {
    pair = Pair { first: entry, second: chain[(highest + lowest) / 2] }
    proof middle_splits(answers, chain, pair, highest, lowest)
    fail pair
  }

  chain.insert(highest, entry)
}
