import ./answers { Answer }
import ./helpers { answers_of }

type Entry = Int where 0 <= it < 6

const six: List<Size> = [0, 1, 2, 3, 4, 5]

// The first `ranked` entries are in order, and the rest have had no answer.
fn partly_ranked(ranked: Size, count: Size) -> Answers {
  answers_of(count, List.filled_by(ranked - 1, winner => (winner, winner + 1)))
}

test "the last entry to be placed takes no more than halving, wherever it belongs" {
  (ranked, most) = each((1, 1), (3, 2), (7, 3), (31, 5), (39, 6))
  place = each(0..=ranked)
  entries: List<Size> = List.filled_by(ranked + 1, entry => entry)
  var answers = partly_ranked(ranked, ranked + 1), asked = 0
  while closest_pair(answers, entries) is some(pair) {
    other = min(pair.first, pair.second)
    (winner, loser) = if other < place { (other, ranked) } else { (ranked, other) }
    answers.add(Answer { winner, loser })
    asked += 1
  }

  expect asked <= most
}

test "each late entry can have a place between any two of those before it" {
  expect places_left(partly_ranked(4, 6), six[..4], six[4..]) == [1, 1, 1, 1, 5, 6]
}

fn open_pairs(answers: Answers) -> Int { six.sum(entry => answers.rivals_of(entry)) }

test "from any answers, mending asks until no pair is open, with one choice left only at the last" (
  pairs: List<(Entry, Entry)>,
) {
  var answers = Answers.new(6)
  for (winner, loser) in pairs {
    if answers.is_open(winner, loser) { answers.add(Answer { winner, loser }) }
  }

  while closest_pair(answers, six) is some(pair) {
    choices = places_left(answers, six, []).sum(places => places - 1)
    expect min(choices, 2) == min(open_pairs(answers), 2)
    answers.add(Answer { winner: pair.second, loser: pair.first })
  }

  expect open_pairs(answers) == 0
}
