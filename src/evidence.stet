// The answers that put an entry in its place.
import ./answers { Answer }

pub data Evidence {
  // Which answer this was, counting from 1.
  number: Int,
  is_win: Bool,
  opponent_place: Size,
  // Only a direct answer can put two neighbors in order. So the answers against the entries just
  // above and just below are always there, and they're enough to fix this one's place.
  is_decisive: Bool,
}

// The answer with this number was given, and says just what the evidence does.
spec fn is_true(evidence: Evidence, given: [Answer], ranking: [Size], place: Size) -> Bool {
  1 <= evidence.number <= given.size
    and place < ranking.size
    and evidence.opponent_place < ranking.size
    and given[evidence.number - 1]
      == if evidence.is_win {
        Answer { winner: ranking[place], loser: ranking[evidence.opponent_place] }
      } else {
        Answer { winner: ranking[evidence.opponent_place], loser: ranking[place] }
      }
}

// Returns every answer about the entry in this place, from its best opponent to its worst. Places
// count from 0.
pub fn for_place(given: [Answer], ranking: [Size], place: Size) -> List<Evidence> {
  require place < ranking.size
  claim every evidence in result { is_true(evidence, given, ranking, place) }
  claim every at, answer in given {
    (answer.winner == ranking[place] or answer.loser == ranking[place])
      == any evidence in result { evidence.number == at + 1 }
  }

  entry = ranking[place]
  var found = List<Evidence>()
  for at, answer in given {
    if answer.winner != entry and answer.loser != entry { continue }

    is_win = answer.winner == entry
    opponent = if is_win { answer.loser } else { answer.winner }
    opponent_place = ranking.find(opponent) else panic("every entry is ranked")
    is_decisive = (opponent_place - place).abs() == 1
    found.push(Evidence { number: at + 1, is_win, opponent_place, is_decisive })
  }

  found.sorted_by(evidence => evidence.opponent_place)
}
