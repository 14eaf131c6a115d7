import random
import ./helpers { answers_of }

// The most questions that merge insertion asks, from Knuth's Sorting and Searching, section 5.3.1.
// Up to 15 entries, no method does better.
const known_worst_cases = [0, 0, 1, 3, 5, 7, 10, 13, 16, 19, 22, 26, 30, 34, 38, 42, 46, 50]

fn stage_of_all(answers: Answers) -> Stage {
  entries: List<Size> = List.filled_by(answers.entry_count, entry => entry)
  stage_after(answers, entries)
}

// Answers every question as a judge who has this order in mind, and returns the ranking.
fn judge_by(edit answers: Answers, order: [Size]) -> List<Size> {
  loop {
    match stage_of_all(answers) {
      :ranked(ranking) => return ranking
      :asking(Pair { first, second }) => {
        winner = order.first_where(entry => entry == first or entry == second) else panic("unknown")
        answers.add(Answer { winner, loser: if winner == first { second } else { first } })
      }
    }
  }
}

fn shuffled(count: Size, seed: Int) -> List<Size> {
  var order: List<Size> = List.filled_by(count, entry => entry), rng = random.new(seed)
  rng.shuffle(edit order)
  order
}

fn questions_to_rank(order: [Size]) -> Size {
  var answers = Answers.new(order.size)
  expect judge_by(edit answers, order) == order
  answers.given.size
}

// Tries both answers to every question. Returns the number of endings, and the most questions.
fn explore(answers: Answers) -> (Int, Size) {
  :asking(Pair { first, second }) = stage_of_all(answers) else return (1, answers.given.size)
  var one_way = copy answers, other_way = copy answers
  one_way.add(Answer { winner: first, loser: second })
  other_way.add(Answer { winner: second, loser: first })
  (a, b) = (explore(one_way), explore(other_way))
  (a.0 + b.0, max(a.1, b.1))
}

test "up to 8 entries, every order can be reached in the fewest questions possible" {
  count = each(0..=8)
  var orders = 1
  for factor in 1..=count { orders *= factor }
  expect explore(Answers.new(count)) == (orders, known_worst_cases[count])
}

test "up to 17 entries, the most questions asked is the published number" {
  count = each(9..=17)
  questions = List.filled_by(200, seed => questions_to_rank(shuffled(count, seed)))
  expect questions.max() == known_worst_cases[count]
}

// This is Knuth's formula for the same numbers: the sum of log2(3k / 4), each rounded up.
fn worst_case(count: Size) -> Int {
  var total = 0
  for k in 1..=count {
    var questions = 0
    while (4 << questions) < 3 * k { questions += 1 }
    total += questions
  }

  total
}

expect worst_case(17) == 50 and worst_case(40) == 161 and worst_case(200) == 1264

test "no number of entries up to 90 takes more than merge insertion should" {
  count = each(18..=90)
  expect questions_to_rank(shuffled(count, count)) <= worst_case(count)
}

test "forty entries take at most 161 questions" (seed: Int) {
  expect questions_to_rank(shuffled(40, seed)) <= 161
}

test "forty entries that are already in order, either way, take at most 161 questions" {
  order: List<Size> = List.filled_by(40, entry => entry)
  expect questions_to_rank(order) <= 161 and questions_to_rank(order.reversed()) <= 161
}

test "the sort uses answers to questions that it didn't ask" {
  expect stage_of_all(answers_of(4, [(3, 1), (1, 2), (2, 0)])) == :ranked([3, 1, 2, 0])
}
