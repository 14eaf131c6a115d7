// What's asked after a reinstatement, once entries are added or answers are taken back.
import ./entries { Entry }
import ./helpers { reopen, shown_names }
import ./judging { Judging, Side }
import ./progress

// E1, E2 and so on.
fn lettered(count: Size) -> List<Entry> { List.filled_by(count, at => Entry { name: "E{at + 1}" }) }

fn drawn_as_listed(count: Size) -> Judging {
  order = lettered(count).map(entry => "\"{entry.name}\"").join(",")
  progress.restore(`{"seed":1,"answers":[],"order":[` + order + "]}", lettered(count))
}

fn merit_of(name: Str) -> Int {
  -(17 * (name[1..].to_int() else panic("{name} has no number")) % 41)
}

// The names on the left and on the right, and what the gauge read.
type Question { pair: (Text, Text), to_go: Size }

// Answers by `merit_of` until this many answers stand, or else to the end.
fn answer_until(edit judging: Judging, answered: Size = 1000) -> List<Question> {
  var asked = List<Question>()
  while judging.stage is :asking(_) and judging.answers.given.size < answered {
    (left, right) = shown_names(judging)
    asked.push(Question { pair: (left, right), to_go: judging.questions_left() })
    judging.pick(if merit_of(left) > merit_of(right) { Side.left } else { :right })
  }

  asked
}

test "an entry that's added after a reinstatement wastes no answers, and the gauge doesn't stick" {
  var judging = drawn_as_listed(39)
  judging.withdraw(0)
  _ = answer_until(edit judging, each(20, 50))
  judging.reinstate(0)
  reopen(edit judging, lettered(40))
  asked = answer_until(edit judging)
  expect judging.answers.given.size <= 165
  expect asked.count(question => question.to_go == 1) <= 6
}
