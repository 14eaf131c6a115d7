import ./helpers { given_of }

type Entry = Int where 0 <= it < 6

test "a short chain is chosen over a long one that was there first" {
  given = given_of([(0, 1), (1, 2), (2, 3), (4, 3), (0, 4), (0, 3)])
  expect shortest(given, 0, 3) is some([5])
  expect shortest(given, 0, 3, left_out: 5) is some([4, 3])
  expect shortest(given, 3, 0) is none
}

// A slow, plain model.
fn leads_down(given: [Answer], from: Size, to: Size, steps: Int) -> Bool {
  steps > 0 and [0, 1, 2, 3, 4, 5].any(next => {
    given.any(answer => answer.winner == from and answer.loser == next)
      and (next == to or leads_down(given, next, to, steps - 1))
  })
}

test "a chain is found if there is one, and none is shorter" (pairs: List<(Entry, Entry)>) {
  given = given_of(pairs.map(pair => (pair.0, pair.1)))
  for from in 0..6 {
    for to in 0..6 {
      fewest = [1, 2, 3, 4, 5, 6].filter(steps => leads_down(given, from, to, steps)).min()
      expect shortest(given, from, to).map(chain => Int(chain.size)) == fewest
    }
  }
}
