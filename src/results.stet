// How places and answers are worded, on the screen and in the results file. Only the file keeps
// soft hyphens.
import ./answers { Answer }
import ./judging { Judging }

// Places count from 0 here, and from 1 for the judge.
pub fn describe_place(judging: Judging, ranking: [Size], place: Size) -> Text {
  "{list_number(place, ranking.size)} {judging.shown_name_of(ranking[place])}"
}

pub fn describe_answer(judging: Judging, answer: Answer) -> Text {
  one_over_other(judging.shown_name_of(answer.winner), judging.shown_name_of(answer.loser))
}

fn one_over_other(winner: Str, loser: Str) -> Text { "“{winner}” over “{loser}”" }

// Gives the answer at this position with its number, and marks either entry that's withdrawn.
pub fn describe_numbered(judging: Judging, at: Size) -> Text {
  Answer { winner, loser } = judging.answers.given[at]
  names =
    [winner, loser].map(entry => "“{judging.shown_name_of(entry)}”{withdrawn_mark(judging, entry)}")
  "{list_number(at, judging.answers.given.size)} {names.join(" over ")}"
}

pub fn withdrawn_mark(judging: Judging, entry: Size) -> Str {
  if judging.is_withdrawn(entry) { " (withdrawn)" } else { "" }
}

// Returns the results file: the ranking, any withdrawn entries, and the answers that it rests on.
pub fn report(judging: Judging, ranking: [Size]) -> Text {
  var text = "Ranking, best first\n"
  for place, entry in ranking {
    text.add("{list_number(place, ranking.size)} {judging.name_of(entry)}")
    note = judging.entries[entry].note
    text.add(if note.is_empty() { "\n" } else { " | {note}\n" })
  }

  if not judging.lineup.withdrawn.is_empty() { text.add("\nWithdrawn\n") }
  for entry in judging.lineup.withdrawn { text.add("{judging.name_of(entry)}\n") }

  text.add("\nAnswers, in the order given\n")
  given = judging.answers.given
  for at, answer in given {
    names = one_over_other(judging.name_of(answer.winner), judging.name_of(answer.loser))
    text.add("{list_number(at, given.size)} {names}\n")
  }

  text
}

// Pads the number, so that the items of a list this long line up.
fn list_number(at: Size, count: Size) -> Text { "{at + 1}".pad_start("{count}".size) + "." }
