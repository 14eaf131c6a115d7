// The answers that put an entry in its place.
import ./answers { Answer }
import ./chains

pub data Evidence {
  // Which answer this was, counting from 1.
  number: Int,
  is_win: Bool,
  opponent: Size,
  // A withdrawn opponent has none.
  opponent_place: Size?,
  // The answers against the entries just above and just below are enough to fix this one's place.
  // If one of those is missing, a chain through withdrawn entries stands in for it.
  is_decisive: Bool,
}

// The answer with this number was given, and says just what the evidence does.
spec fn is_true(evidence: Evidence, given: [Answer], ranking: [Size], place: Size) -> Bool {
  1 <= evidence.number <= given.size
    and place < ranking.size
    and match evidence.opponent_place {
      some(other) => ranking.get(other) == evidence.opponent
      none => not ranking.has(evidence.opponent)
    }
    and given[evidence.number - 1]
      == if evidence.is_win {
        Answer { winner: ranking[place], loser: evidence.opponent }
      } else {
        Answer { winner: evidence.opponent, loser: ranking[place] }
      }
}

// Returns every answer about the entry in this place, from its best opponent to its worst, and
// then the withdrawn. Places count from 0.
pub fn for_place(given: [Answer], ranking: [Size], place: Size) -> List<Evidence> {
  require place < ranking.size
  claim every evidence in result { is_true(evidence, given, ranking, place) }
  claim every at, answer in given {
    (answer.winner == ranking[place] or answer.loser == ranking[place])
      == any evidence in result { evidence.number == at + 1 }
  }

  entry = ranking[place]
  var found = List<Evidence>()
  for at, answer in given {
    if answer.winner != entry and answer.loser != entry { continue }

    is_win = answer.winner == entry
    opponent = if is_win { answer.loser } else { answer.winner }
    opponent_place = ranking.find(opponent)
    is_decisive = opponent_place is some(other) and (other - place).abs() == 1
    found.push(Evidence { number: at + 1, is_win, opponent, opponent_place, is_decisive })
  }

  found.sorted_by(evidence => evidence.opponent_place else ranking.size)
}

// Returns a shortest chain of answers that puts one entry above its neighbor, or none if a direct
// answer does.
pub fn chain_between(given: [Answer], above: Size, below: Size) -> List<Size>? {
  chain = chains.shortest(given, above, below) else panic("the answers settle the ranking")
  if chain.size > 1 { chain } else { none }
}
