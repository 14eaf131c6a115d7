// What's asked after a reinstatement, once entries are added or answers are taken back.
import random
import ./entries { Entry }
import ./gauge { questions_left }
import ./helpers {
  contest_of, errors_of, gauge_readings, in_order_of_arrival, judge_until, reopen, shown_names,
  sticks_at_one, to_the_end,
}
import ./judging { Judging, Side }
import ./progress
import ./restoring

// E1, E2 and so on.
fn lettered(count: Size) -> List<Entry> { List.filled_by(count, at => Entry { name: "E{at + 1}" }) }

fn drawn_as_listed(count: Size) -> Judging { contest_of(lettered(count), []) }

fn merit_of(name: Str) -> Int {
  -(17 * (name[1..].to_int() else panic("{name} has no number")) % 41)
}

// The names on the left and on the right, and what the gauge read.
type Question { pair: (Text, Text), to_go: Size }

// Answers by `merit_of` until this many answers stand, and returns what was asked.
fn judge_by_merit(edit judging: Judging, answered: Size = to_the_end) -> List<Question> {
  var asked = List<Question>()
  while judging.stage is :asking(_) and judging.answers.given.size < answered {
    (left, right) = shown_names(judging)
    asked.push(Question { pair: (left, right), to_go: questions_left(judging) })
    judging.pick(if merit_of(left) > merit_of(right) { Side.left } else { :right })
  }

  asked
}

test "an entry that's added after a reinstatement wastes no answers, and the gauge doesn't stick" {
  var judging = drawn_as_listed(39)
  judging.withdraw(0)
  _ = judge_by_merit(edit judging, each(20, 50))
  judging.reinstate(0)
  reopen(edit judging, lettered(40))
  asked = judge_by_merit(edit judging)
  expect judging.answers.given.size <= 165
  expect asked.count(question => question.to_go == 1) <= 6
}

// Of `count` entries in the end, some are withdrawn after one number of answers, and some are added
// when those are reinstated, after another.
type Plan {
  count: Size = 40,
  withdrawn: Size = 1,
  added: Size = 1,
  out_after: Size = 0,
  back_after: Size,
}

// Averages over several contests, and the share of them in which the gauge stuck.
type Outcome { answers: F64, gauge_error: F64, stuck: F64 }

fn Plan.outcome(self, adds_first: Bool, samples: Size) -> Outcome {
  var answers = 0, errors = List<Int>(), stuck = 0
  for seed in 0..samples {
    everyone = in_order_of_arrival(@count, u32(seed))
    var judging = Judging.new(everyone[@added..], u32(seed)), lots = random.new(seed)
    judge_until(edit judging, @out_after)
    var chosen = judging.lineup.turns().together
    lots.shuffle(edit chosen)
    for entry in chosen[..@withdrawn] { judging.withdraw(entry) }
    judge_until(edit judging, @back_after)
    if adds_first { reopen(edit judging, everyone) }
    for entry in chosen[..@withdrawn] { judging.reinstate(entry) }
    reopen(edit judging, everyone)

    readings = gauge_readings(judging)
    answers += judging.answers.given.size + readings.size
    errors.append(errors_of(readings))
    if sticks_at_one(readings) { stuck += 1 }
  }

  Outcome {
    answers: F64(answers) / F64(samples),
    gauge_error: F64(errors.sum()) / F64(errors.size),
    stuck: F64(stuck) / F64(samples),
  }
}

test "adding after a reinstatement wastes no answers with any draw, among forty or a hundred" {
  set_time_limit(120s)
  (count, back_after, most, samples) =
    each((40, 20, 162.0, 60), (40, 50, 162.0, 60), (100, 140, 530.0, 15))
  outcome = Plan { count, back_after }.outcome(adds_first: false, samples: samples)
  expect outcome.answers <= most and outcome.stuck <= 0.2
}

test "reinstating and adding cost about the same in either order, with as good a gauge" {
  set_time_limit(120s)
  (out_after, back_after) = each((0, 20), (0, 50), (10, 30), (30, 50))
  plan = Plan { withdrawn: each(1, 8), added: each(1, 10), out_after, back_after }
  one = plan.outcome(adds_first: true, samples: 30)
  other = plan.outcome(adds_first: false, samples: 30)
  expect max(one.answers, other.answers) <= 165.0 and (one.answers - other.answers).abs() <= 2.0
  expect (one.gauge_error - other.gauge_error).abs() <= 1.0 and max(one.stuck, other.stuck) <= 0.2
}

test "entries that are added as a reinstated one is dropped all join the sort" {
  var judging = drawn_as_listed(39)
  judging.withdraw(0)
  _ = judge_by_merit(edit judging, 20)
  judging.reinstate(0)
  reopen(edit judging, lettered(41)[1..])
  expect judging.lineup.turns().together.size == 40
}

fn withdraw_and_reinstate(edit judging: Judging, entry: Size, is_killed_between: Bool) {
  judging.withdraw(entry)
  if is_killed_between { reopen(edit judging, lettered(judging.entries.size)) }
  judging.reinstate(entry)
}

fn undo_until(edit judging: Judging, answered: Size) {
  while judging.answers.given.size > answered { judging.take_back() }
}

test "after reinstating at once, a long run of undos brings the same questions as it would have" {
  var plain = drawn_as_listed(40)
  expect judge_by_merit(edit plain).size == 161
  var judging = copy plain
  withdraw_and_reinstate(edit judging, 0, each(false, true))
  undo_until(edit judging, 30)
  undo_until(edit plain, 30)
  asked = judge_by_merit(edit judging)
  expect asked[1].to_go == 129 and judging.answers.given.size == 161
  expect asked == judge_by_merit(edit plain)
}

test "after reinstating at once, adding entries brings the same questions as it would have" {
  var plain = drawn_as_listed(3)
  _ = judge_by_merit(edit plain, 1)
  var judging = copy plain
  withdraw_and_reinstate(edit judging, 2, each(false, true))
  reopen(edit judging, lettered(40))
  reopen(edit plain, lettered(40))
  asked = judge_by_merit(edit judging)
  expect judging.answers.given.size == 161 and asked == judge_by_merit(edit plain)
}

test "several that are reinstated at once, the newest first, put everything back" {
  var before = drawn_as_listed(12)
  _ = judge_by_merit(edit before, each(1, 6, 20, 30))
  before.take_back()
  :asking(pair) = before.stage else panic("an answer was taken back")
  var judging = copy before
  judging.withdraw(pair.first)
  withdraw_and_reinstate(edit judging, pair.second, each(false, true))
  judging.reinstate(pair.first)
  expect judging == before
}

test "entries that are reinstated later on wait in the order that they were reinstated" {
  var judging = drawn_as_listed(12)
  for entry in 0..3 { judging.withdraw(entry) }
  _ = judge_by_merit(edit judging, each(1, 30))
  order: [Size; 3] = each([0, 1, 2], [0, 2, 1], [1, 0, 2], [1, 2, 0], [2, 0, 1], [2, 1, 0])
  for entry in order { judging.reinstate(entry) }
  expect judging.lineup.turns().late == order[..]
}

// An earlier release left this mark when it reinstated an entry to a finished ranking.
test "progress that was marked for mending opens at the same pair, and costs no more" {
  var plain = drawn_as_listed(40)
  _ = judge_by_merit(edit plain, 30)
  saved = progress.encode(plain).replace("merge_insertion", "mending_next")
  var judging = restoring.restore(saved, lettered(40))
  expect judge_by_merit(edit judging) == judge_by_merit(edit plain)
}
