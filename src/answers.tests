import ./helpers { answers_of }

type Entry = Int where 0 <= it < 6
type Step = add(Entry, Entry) | take_back

// A slow, plain model: looks for a chain of answers that leads from one entry down to the other.
fn leads_down(given: [Answer], from: Size, to: Size) -> Bool {
  given.any(answer => {
    answer.winner == from and (answer.loser == to or leads_down(given, answer.loser, to))
  })
}

test "an answer that joins two chains settles every pair across them" {
  answers = answers_of(5, [(0, 1), (2, 3), (1, 2)])
  expect answers.beats(0, 3) and not answers.beats(3, 0)
  expect not answers.is_open(0, 3) and not answers.is_open(3, 0)
  expect answers.is_open(0, 4)
}

test "two entries that lost to the same one are still open" {
  expect answers_of(3, [(0, 1), (0, 2)]).is_open(1, 2)
}

test "an entry isn't open against itself, or against one that doesn't exist" {
  expect not Answers.new(3).is_open(1, each(1, 3))
}

test "taking an answer back leaves no trace of it" {
  expect answers_of(4, [(0, 1), (2, 3), (1, 2)]).without(2) == answers_of(4, [(0, 1), (2, 3)])
}

test "what's known is exactly what the standing answers lead to" (steps: List<Step>) {
  var answers = Answers.new(6), standing = List<Answer>()
  for step in steps {
    match step {
      :add(winner, loser) => if answers.is_open(winner, loser) {
        answers.add(Answer { winner, loser })
        standing.push(Answer { winner, loser })
      }
      :take_back => if standing.pop() is not none { answers = answers.without(standing.size) }
    }

    expect answers.given == standing
    for a in 0..6 {
      for b in 0..6 { expect answers.beats(a, b) == leads_down(standing, a, b) }
    }
  }
}
