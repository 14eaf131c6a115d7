import ./helpers { given_of, judged, numbered_entries, to_the_end }

test "an entry's answers are listed by the opponent's place" {
  given = given_of([(3, 1), (2, 0), (3, 0), (2, 3), (0, 1)])
  expect for_place(given, [2, 3, 0, 1], 1) == [
    Evidence { number: 4, is_win: false, opponent: 2, opponent_place: 0, is_decisive: true },
    Evidence { number: 3, is_win: true, opponent: 0, opponent_place: 2, is_decisive: true },
    Evidence { number: 1, is_win: true, opponent: 1, opponent_place: 3, is_decisive: false },
  ]
}

test "a withdrawn opponent has no place and comes last, and a chain through it joins neighbors" {
  given = given_of([(0, 1), (1, 2), (2, 3)])
  expect for_place(given, [0, 2, 3], 1) == [
    Evidence { number: 3, is_win: true, opponent: 3, opponent_place: 2, is_decisive: true },
    Evidence { number: 2, is_win: false, opponent: 1, opponent_place: none, is_decisive: false },
  ]
  expect chain_between(given, 0, 2) is some([0, 1]) and chain_between(given, 2, 3) is none
}

fn place_of(evidence: Evidence) -> Int { evidence.opponent_place else panic("none is withdrawn") }

test "every place is fixed by answers against its neighbors, and no answer is left out" (
  seed: u32,
) {
  judging = judged(numbered_entries(12), seed, to_the_end)
  var listed = 0
  :ranked(ranking) = judging.stage else panic("it has finished")
  for place in 0..12 {
    found = for_place(judging.answers.given, ranking, place)
    decisive = found.filter(evidence => evidence.is_decisive).map(evidence => place_of(evidence))
    expect decisive == [place - 1, place + 1].filter(neighbor => 0 <= neighbor < 12)
    expect found.all(evidence => evidence.is_win == (place < place_of(evidence)))
    listed += found.size
  }

  expect listed == 2 * judging.answers.given.size
}
