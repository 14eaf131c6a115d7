import ./entries
import ./helpers { contest_of, three_after }

test "the report has the ranking with its notes, and then the answers" {
  listed = entries.parse("Rain | Wet, but hopeful\nSalt\nTide")
  judging = contest_of(listed, [(1, 0), (2, 0), (2, 1)])
  :ranked(ranking) = judging.stage else panic("it has finished")
  expect report(judging, ranking) == """
    Ranking, best first
    1. Tide
    2. Salt
    3. Rain | Wet, but hopeful

    Answers, in the order given
    1. “Salt” over “Rain”
    2. “Tide” over “Rain”
    3. “Tide” over “Salt”

    """
}

test "withdrawn entries are named in the order that they were last withdrawn" {
  var judging = three_after([("Rain", "Salt")])
  judging.withdraw(0)
  judging.withdraw(2)
  judging.reinstate(0)
  judging.withdraw(0)
  expect report(judging, [1]) == """
    Ranking, best first
    1. Salt

    Withdrawn
    Tide
    Rain

    Answers, in the order given
    1. “Rain” over “Salt”

    """
}

expect list_number(8, 9) == "9." and list_number(8, 10) == " 9."
