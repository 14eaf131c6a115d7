// Contests whose entries change between sittings.
import ./entries { Entry }
import ./gauge { questions_left }
import ./helpers {
  after_pick, better_side, errors_of, finish, gauge_readings, in_order_of_arrival, is_judged,
  joined_when_finished, judge_until, judged, most_by_halving, most_questions_left, numbered_entries,
  ranked_names, reopen, shown_names, sticks_at_one, to_the_end,
}
import ./judging { Judging, Side }
import ./lineup { Lineup }

test "five undos in a row go back past three late entries, each to its own pair" (seed: u32) {
  everyone = in_order_of_arrival(15, seed)
  var judging = Judging.new(everyone[..12], seed), asked = List<(Text, Text)>()
  for answered in 0..17 {
    if answered == 15 { reopen(edit judging, everyone) }
    asked.push(shown_names(judging))
    judging.pick(better_side(judging))
  }

  for answered in reverse 12..17 {
    judging.take_back()
    expect shown_names(judging) == asked[answered] and judging.answers.given.size == answered
  }

  judging.pick(if better_side(judging) is :left { :right } else { :left })
  finish(edit judging)
  expect ranked_names(judging).sorted() == numbered_entries(15).map(entry => copy entry.name)
  :ranked(ranking) = judging.stage else panic("it has finished")
  for answer in judging.answers.given {
    expect ranking.first_where(entry => entry == answer.winner or entry == answer.loser)
      == answer.winner
  }
}

type Count = Int where 1 <= it <= 12
type Step = pick(Side, times: Count) | undo(times: Count) | add(Count) | remove(Count) | reorder
type Steps = List<Step> where it.size <= 30

// Every step ends with a quit, so whatever is expected has to come back from the saved progress.
fn check_undos(seed: u32, at_first: Count, steps: [Step]) {
  var listed = numbered_entries(at_first), added = 0
  var judging = Judging.new(listed, seed), asked = List<(Text, Text)>()
  var taken_back: (Text, Text)? = none
  for step in steps {
    match step {
      :pick(side, times) => for _ in 0..times {
        if judging.stage is :ranked(_) { break }
        asked.push(shown_names(judging))
        judging.pick(side)
        taken_back = none
      }
      :undo(times) => for _ in 0..times {
        taken_back = asked.pop() else break
        judging.take_back()
        expect shown_names(judging) == taken_back
      }
      :add(count) => for _ in 0..count {
        added += 1
        listed.push(Entry { name: "Late {added}" })
      }
      :remove(nth) => {
        unjudged = listed.filter(entry => not is_judged(judging, entry.name))
        if unjudged.is_empty() or listed.size == 1 { continue }

        gone = unjudged[nth % unjudged.size].name
        listed.retain(entry => entry.name != gone)
        if taken_back is some((left, right)) and (left == gone or right == gone) {
          taken_back = none
        }
      }
      :reorder => listed.reverse()
    }

    reopen(edit judging, listed)
    expect judging.answers.given.size == asked.size
    if taken_back is some(pair) { expect shown_names(judging) == pair }
  }
}

test "an undo shows its own pair until it's answered, however the entries change" (
  seed: u32,
  at_first: Count,
  steps: Steps,
) {
  check_undos(seed, at_first, steps)
}

// A quick run has only a few generated lists.
test "an undo shows its own pair, wherever in a contest the entries are added or removed" {
  change = each(Step.add(1), :add(9), :remove(1))
  (picks, undo) = (Step.pick(:left, each(1..=12)), Step.undo(1))
  check_undos(1, each(2..=7), [picks, change, :pick(:right, 2), undo, change, undo, :undo(12)])
}

test "one entry added to a finished ranking is placed as quickly as by halving" {
  (ranked, most) = each((39, 6), (31, 5))
  var everyone = numbered_entries(ranked + 1)
  late = everyone.remove(each(0..=ranked))
  var judging = joined_when_finished(everyone + [late], ranked, u32(each(0..3)))
  answered = judging.answers.given.size
  finish(edit judging)
  expect judging.answers.given.size - answered <= most
}

expect most_by_halving(39, 1) == 6 and most_by_halving(31, 1) == 5
expect most_by_halving(35, 5) == 30 and most_by_halving(25, 15) == 83
expect most_by_halving(63, 37) == 258 and most_by_halving(1, 39) == 177

test "up to three entries that join up to 12 take no more than halving, whatever the answers" {
  (ranked, joined, seed) = (each(1..=12), each(1..=3), u32(each(0..2)))
  judging = joined_when_finished(in_order_of_arrival(ranked + joined, seed), ranked, seed)
  expect most_questions_left(judging) <= most_by_halving(ranked, joined)
}

fn open_pairs(judging: Judging) -> Int {
  var count = 0
  for a in 0..judging.entries.size {
    for b in 0..a {
      if judging.answers.is_open(a, b) { count += 1 }
    }
  }

  count
}

// `unhelpful` gives whichever answer settles less.
type Judge = by_merit | always_left | unhelpful

fn Judge.side(self, judging: Judging) -> Side {
  match self {
    :by_merit => better_side(judging)
    :always_left => :left
    :unhelpful => {
      settles_less =
        open_pairs(after_pick(judging, :left)) > open_pairs(after_pick(judging, :right))
      if settles_less { :left } else { :right }
    }
  }
}

fn check_late_entries(ranked: Size, joined: Size, seed: u32, judge: Judge, quits: Bool) {
  everyone = in_order_of_arrival(ranked + joined, seed)
  var judging = joined_when_finished(everyone, ranked, seed), readings = List<Size>()
  while judging.stage is :asking(_) {
    readings.push(questions_left(judging))
    judging.pick(judge.side(judging))
    if quits { reopen(edit judging, everyone) }
  }

  expect readings.size <= most_by_halving(ranked, joined)

  // A lone entry has had no answer, so none that join it are late.
  if ranked > 1 { expect is_good_gauge(readings, joined) }
}

test "many late entries take no more than halving, as the gauge foretells, with or without quits" {
  (ranked, joined) = each((35, 5), (25, 15), (63, 37), (2, 38))
  check_late_entries(ranked, joined, 1, each(Judge.all), each(false, true))
}

type Many = Int where 1 <= it <= 40

test "any number that join any finished ranking take no more than halving, as the gauge foretells" (
  ranked: Many,
  joined: Many,
  seed: u32,
  judge: Judge,
) {
  check_late_entries(ranked, joined, seed, judge, false)
}

// The file grows to `count` entries once there are `after` answers, or else a finished ranking.
type Arrival { after: Size, count: Size }

fn questions_for_forty(at_first: Size, arrivals: [Arrival], seed: u32) -> Size {
  everyone = in_order_of_arrival(40, seed)
  var judging = Judging.new(everyone[..at_first], seed)
  for Arrival { after, count } in arrivals {
    judge_until(edit judging, after)
    reopen(edit judging, everyone[..count])
  }

  finish(edit judging)
  expect ranked_names(judging) == numbered_entries(40).map(entry => copy entry.name)
  judging.answers.given.size
}

fn totals_for_forty(at_first: Size, arrivals: [Arrival], samples: Size = 20) -> List<Size> {
  List.filled_by(samples, seed => questions_for_forty(at_first, arrivals, u32(seed)))
}

test "forty entries that are each added to a finished ranking take 164 questions on average" {
  totals =
    totals_for_forty(1, List.filled_by(39, at => Arrival { after: to_the_end, count: at + 2 }))
  expect totals.all(total => total <= 177) and totals.sum() <= 164 * totals.size
}

test "forty entries of which some are added at once, at any point, take 164 questions on average" {
  (at_first, after) = (each(3, 10, 25, 35, 39), each(1, 20, 39, 60, 100, to_the_end))
  totals = totals_for_forty(at_first, [Arrival { after, count: 40 }])
  expect totals.sum() <= 164 * totals.size
}

test "forty entries that keep arriving while they're judged take 164 questions on average" {
  (batch, gap) = (each(1, 2, 6), each(1, 2, 3, 4))
  arrivals = List.filled_by(36 / batch, at => {
    Arrival { after: (at + 1) * batch * gap, count: 4 + (at + 1) * batch }
  })

  totals = totals_for_forty(4, arrivals)
  expect totals.sum() <= 164 * totals.size
}

// These are the costliest ways that a search found, as each arrival upsets a sort that's under way.
test "forty entries that arrive at the worst moments take 164 questions on average" {
  near_each_end: List<Arrival> =
    [(5, 9), (16, 17), (39, 40)].map(((after, count)) => Arrival { after, count })
  just_in_time = List.filled_by(35, at => Arrival { after: (3 * (at + 5) - 1) / 2, count: at + 6 })
  totals = totals_for_forty(5, each(near_each_end, just_in_time), samples: 100)
  expect totals.sum() <= 164 * totals.size
}

test "entries that are there before the first answer aren't late" {
  totals = totals_for_forty(each(1, 2, 20), [Arrival { after: 0, count: 40 }])
  expect totals.all(total => total <= 161)
}

test "no entry is late once every answer has been taken back" (seed: u32) {
  var judging = joined_when_finished(in_order_of_arrival(40, seed), 5, seed)
  while not judging.answers.given.is_empty() { judging.take_back() }
  finish(edit judging)
  expect judging.answers.given.size <= 161
}

test "the gauge doesn't stick after 37 entries join a finished 63" {
  seed = u32(each(0..10))
  judging = joined_when_finished(in_order_of_arrival(100, seed), 63, seed)
  expect not sticks_at_one(gauge_readings(judging))
}

fn is_good_gauge(readings: [Size], joined: Size) -> Bool {
  errors_of(readings).all(error => error <= joined) and not sticks_at_one(readings)
}

// Tries both answers to every question.
fn check_gauge_to_the_end(judging: Judging, joined: Size, earlier: [Size]) {
  if judging.stage is :ranked(_) {
    expect is_good_gauge(earlier, joined)
    return
  }

  readings = earlier + [questions_left(judging)]
  for side in Side.all {
    check_gauge_to_the_end(after_pick(judging, side), joined, readings)
  }
}

test "the gauge is out by no more than the number that joined, whatever the answers" {
  (joined, most_ranked) = each((1, 70), (2, 20), (3, 9))
  ranked = each(2..=most_ranked)
  judging = joined_when_finished(in_order_of_arrival(ranked + joined, 1), ranked, 1)
  check_gauge_to_the_end(judging, joined, [])
}

// The first release sorted all of the entries together, however late they were.
fn as_first_released(judging: Judging) -> Judging {
  everyone = judging.entries
  lineup = Lineup.new(everyone.size, on_time: everyone.size)
  Judging.resume(everyone, lineup, judging.seed, judging.answers, judging.sides, none)
}

test "for entries that arrive partway through, the gauge is no worse than the first release's" {
  set_time_limit(120s)
  (at_first, after) =
    each((3, 1), (8, 12), (10, 5), (10, 15), (14, 21), (20, 30), (25, 80), (35, 60), (39, 100))
  var errors = List<Int>(), first_errors = List<Int>()
  for seed in 0..200 {
    everyone = in_order_of_arrival(40, u32(seed))
    var judging = judged(everyone[..at_first], u32(seed), after)
    reopen(edit judging, everyone)
    errors.append(errors_of(gauge_readings(judging)))
    first_errors.append(errors_of(gauge_readings(as_first_released(judging))))
  }

  expect errors.sum() * first_errors.size <= first_errors.sum() * errors.size
  expect (errors.max() else 0) <= (first_errors.max() else 0)
}

// The bounds are about four standard deviations from an even share.
test "a late entry's line doesn't decide its turn, and it's as often on one side as the other" {
  everyone = numbered_entries(6)
  late_lines: [Size; 3] = each([0, 1, 2], [3, 4, 5], [0, 2, 4])
  late = late_lines.map(line => copy everyone[line])
  var openings = Map<(Text, Side), Int>()
  for seed in 0..600 {
    var judging = judged(everyone.filter(entry => not late.has(entry)), u32(seed), to_the_end)
    reopen(edit judging, everyone)
    (left, right) = shown_names(judging)
    is_on_left = late.any(entry => entry.name == left)
    openings.increment(if is_on_left { (left, Side.left) } else { (right, Side.right) })
  }

  expect openings.size == 6 and openings.all((_, count) => 64 <= count <= 136)
}

// The ranges are those in MEASUREMENTS.md: for nine contests in ten, and the widest that was seen.
test "the gauge after late entries is as MEASUREMENTS.md gives it" {
  (ranked, expected, usual, widest) =
    each((39, 5, (5, 6), (5, 6)), (35, 27, (25, 28), (25, 30)), (25, 76, (74, 78), (72, 81)))
  var costs = List<Size>()
  for seed in 0..20 {
    judging = joined_when_finished(in_order_of_arrival(40, u32(seed)), ranked, u32(seed))
    expect questions_left(judging) == expected
    costs.push(gauge_readings(judging).size)
  }

  expect costs.count(cost => usual.0 <= cost <= usual.1) >= 16
  expect costs.all(cost => widest.0 <= cost <= widest.1)
}
