// Two contests that were judged with the first release, as it showed and saved them. The numbers
// are those of the `numbered_entries`, and each pair has the left side first.
import json
import ./gauge { questions_left }
import ./helpers {
  better_side, finish, hash_of, in_order_of_arrival, joined_when_finished, numbered_entries,
  ranked_names, shown_names,
}
import ./judging { Judging }
import ./restoring { restore }

// All forty entries were there from the start.
const unchanged_seed: u32 = 2771731517

const unchanged_order: List<Int> = [
  37, 11, 34, 24, 38, 3, 30, 35, 10, 22, 5, 4, 6, 32, 31, 12, 9, 20, 2, 16, 13, 18, 21, 1, 33, 7,
  23, 36, 27, 39, 17, 19, 40, 25, 26, 14, 8, 29, 15, 28,
]

const unchanged_pairs = in_pairs([
  37, 11, 24, 34, 38, 3, 30, 35, 22, 10, 5, 4, 32, 6, 12, 31, 20, 9, 16, 2, 13, 18, 1, 21, 33, 7,
  23, 36, 39, 27, 19, 17, 40, 25, 14, 26, 29, 8, 28, 15, 11, 24, 3, 30, 4, 10, 12, 6, 9, 2, 1, 13,
  23, 7, 17, 27, 14, 25, 15, 8, 11, 3, 6, 4, 1, 2, 17, 7, 8, 14, 4, 3, 7, 1, 3, 1, 3, 8, 8, 4, 4, 7,
  7, 8, 8, 6, 6, 7, 17, 14, 2, 7, 2, 4, 2, 3, 8, 11, 11, 17, 11, 14, 24, 17, 27, 24, 24, 25, 25, 27,
  23, 17, 23, 25, 24, 23, 15, 23, 15, 14, 15, 17, 13, 14, 6, 13, 8, 13, 13, 11, 14, 9, 9, 7, 9, 11,
  8, 9, 14, 30, 30, 24, 30, 27, 10, 15, 9, 10, 10, 13, 10, 11, 15, 12, 10, 12, 13, 12, 12, 11, 30,
  40, 35, 40, 35, 39, 40, 39, 36, 30, 39, 36, 35, 36, 35, 34, 27, 34, 34, 30, 37, 25, 35, 37, 39,
  37, 36, 37, 31, 27, 31, 36, 31, 34, 30, 31, 30, 18, 18, 23, 18, 15, 17, 18, 26, 30, 23, 26, 26,
  25, 27, 26, 30, 28, 28, 24, 26, 28, 27, 28, 19, 30, 19, 25, 19, 23, 19, 18, 21, 19, 21, 31, 26,
  21, 24, 21, 21, 23, 16, 21, 11, 16, 16, 15, 16, 18, 16, 17, 21, 38, 31, 38, 37, 38, 38, 40, 39,
  38, 5, 23, 5, 13, 5, 9, 5, 7, 5, 6, 23, 32, 34, 32, 32, 27, 30, 32, 31, 32, 33, 24, 33, 34, 28,
  33, 33, 31, 32, 33, 25, 29, 34, 29, 29, 30, 29, 27, 28, 29, 20, 26, 17, 20, 23, 20, 19, 20, 20,
  21, 26, 22, 22, 18, 22, 23, 22, 20, 22, 21,
])

// Story 17 joined a finished 39, and two more answers were given.
const late_seed: u32 = 489230374

const late_order: List<Int> = [
  4, 15, 9, 40, 5, 13, 16, 7, 19, 14, 36, 20, 34, 38, 25, 31, 21, 22, 11, 28, 33, 2, 27, 1, 6, 39,
  23, 29, 37, 10, 8, 12, 32, 18, 35, 24, 3, 30, 26, 17,
]

const late_pairs = in_pairs([
  15, 4, 9, 40, 5, 13, 7, 16, 19, 14, 20, 36, 38, 34, 25, 31, 22, 21, 28, 11, 2, 33, 27, 1, 6, 39,
  29, 23, 37, 10, 12, 8, 18, 32, 24, 35, 30, 3, 9, 4, 7, 5, 20, 14, 25, 34, 11, 21, 1, 2, 6, 23, 10,
  8, 24, 18, 4, 5, 25, 14, 11, 1, 8, 6, 14, 4, 1, 6, 4, 1, 6, 14, 4, 6, 5, 14, 5, 6, 8, 25, 14, 8,
  18, 6, 14, 18, 25, 18, 8, 11, 18, 11, 11, 14, 20, 25, 18, 20, 24, 25, 24, 20, 10, 20, 14, 10, 10,
  11, 21, 24, 18, 21, 21, 20, 14, 3, 3, 6, 3, 4, 1, 3, 14, 2, 6, 2, 4, 2, 2, 3, 9, 18, 9, 10, 9, 6,
  9, 8, 18, 7, 10, 7, 8, 7, 7, 6, 23, 18, 23, 24, 23, 21, 34, 35, 35, 38, 31, 35, 31, 34, 31, 22,
  22, 24, 23, 22, 29, 34, 29, 25, 31, 29, 23, 40, 40, 31, 40, 35, 40, 38, 24, 37, 37, 34, 38, 37,
  37, 35, 28, 25, 28, 35, 31, 28, 28, 29, 19, 28, 19, 22, 19, 20, 19, 18, 28, 32, 35, 32, 32, 31,
  34, 32, 36, 31, 36, 37, 34, 36, 35, 36, 26, 21, 26, 32, 25, 26, 26, 29, 28, 26, 27, 22, 27, 32,
  27, 26, 29, 27, 27, 28, 23, 33, 32, 33, 37, 33, 33, 35, 34, 33, 30, 24, 33, 30, 28, 30, 31, 30,
  29, 30, 25, 15, 14, 15, 15, 21, 15, 19, 18, 15, 25, 13, 13, 15, 9, 13, 11, 13, 13, 14, 39, 25, 39,
  33, 39, 37, 39, 40, 39, 38, 26, 16, 18, 16, 16, 11, 16, 14, 16, 15, 26, 12, 18, 12, 13, 12, 10,
  12, 11, 12, 26, 17, 3, 17,
])

fn in_pairs(numbers: [Int]) -> List<(Int, Int)> {
  List.filled_by(numbers.size / 2, at => (numbers[2 * at], numbers[2 * at + 1]))
}

fn name(number: Int) -> Text { "Story {number.zero_pad(3)}" }

fn names(pair: (Int, Int)) -> (Text, Text) { (name(pair.0), name(pair.1)) }

// Returns the progress file after these pairs were answered.
fn saved_after(seed: u32, order: [Int], pairs: [(Int, Int)]) -> Text {
  answers = pairs.map(((a, b)) => {
    json.object().put("winner", name(min(a, b))).put("loser", name(max(a, b))).finish()
  })

  drawn = json.encode(order.map(number => name(number)))
  "\{\"seed\":{seed},\"order\":{drawn},\"answers\":[{answers.join(",")}]}"
}

test "an unchanged first-release contest opens at the same pair, and asks the same questions" {
  answered = each(0, 1, 20, 60, 158)
  saved = saved_after(unchanged_seed, unchanged_order, unchanged_pairs[..answered])
  var judging = restore(saved, numbered_entries(40))
  for pair in unchanged_pairs[answered..] {
    expect shown_names(judging) == names(pair)
    judging.pick(better_side(judging))
  }

  expect judging.stage is :ranked(_)
}

test "undos in a first-release contest show each pair on its sides, even if entries are added now" {
  pairs = unchanged_pairs[..each(30, 60, 159)]
  saved = saved_after(unchanged_seed, unchanged_order, pairs)
  var judging = restore(saved, numbered_entries(each(40, 45)))
  for pair in reverse pairs {
    judging.take_back()
    expect shown_names(judging) == names(pair)
  }
}

test "entries that are added to a finished first-release ranking are placed by halving" {
  saved = saved_after(unchanged_seed, unchanged_order, unchanged_pairs)
  var judging = restore(saved, numbered_entries(43))
  finish(edit judging)
  expect judging.answers.given.size <= unchanged_pairs.size + 3 * 6
}

test "undos in a first-release contest with a late entry show each pair, either way round" {
  var judging = restore(saved_after(late_seed, late_order, late_pairs), numbered_entries(40))
  for (a, b) in reverse late_pairs {
    judging.take_back()
    expect [names((a, b)), names((b, a))].has(shown_names(judging))
  }
}

test "a first-release contest with a late entry opens with every answer, and can be finished" {
  var judging = restore(saved_after(late_seed, late_order, late_pairs), numbered_entries(40))
  expect judging.answers.given.map(answer => {
    (copy judging.entries[answer.winner].name, copy judging.entries[answer.loser].name)
  }) == late_pairs.map(((a, b)) => names((min(a, b), max(a, b))))

  finish(edit judging)
  expect ranked_names(judging) == numbered_entries(40).map(entry => copy entry.name)
}

test "a late entry that the first release drew but didn't ask about is placed by halving" {
  pairs = late_pairs[..late_pairs.size - 2]
  var judging = restore(saved_after(late_seed, late_order, pairs), numbered_entries(40))
  for _ in 0..6 {
    if judging.stage is :asking(_) { judging.pick(each(:left, :right)) }
  }

  expect judging.stage is :ranked(_)
}

fn number_of(judging: Judging, entry: Size) -> Int {
  judging.name_of(entry).trim_prefix("Story ").to_int() else panic("the entries are numbered")
}

// Comes back to this contest from what the first release would have saved of it.
fn after_upgrade(judging: Judging) -> Judging {
  order = List.filled_by(judging.entries.size, entry => number_of(judging, entry))
  pairs = judging.answers.given.map(answer => (order[answer.winner], order[answer.loser]))
  restore(saved_after(judging.seed, order, pairs), judging.entries)
}

// With two, the progress would be the same as after the first answer of an unchanged contest.
type Ranked = Int where 3 <= it <= 40
type Joined = Int where 1 <= it <= 20

test "unjudged entries behind a finished first-release ranking are as late as if added now" (
  ranked: Ranked,
  joined: Joined,
  seed: u32,
) {
  var added_now = joined_when_finished(in_order_of_arrival(ranked + joined, seed), ranked, seed)
  var upgraded = after_upgrade(added_now)
  while added_now.stage is :asking(_) {
    expect upgraded.stage == added_now.stage
    expect questions_left(upgraded) == questions_left(added_now)
    upgraded.pick(better_side(upgraded))
    added_now.pick(better_side(added_now))
  }
}

// With 7, 11 or 23, all but one of the entries are ranked before that one is first shown.
test "an unchanged first-release contest of any size asks the same questions, wherever it was left" {
  var judging = Judging.new(numbered_entries(each(2..=24)), 1)
  var finished = copy judging
  finish(edit finished)
  while judging.stage is :asking(_) {
    var upgraded = after_upgrade(judging)
    expect upgraded.stage == judging.stage
    finish(edit upgraded)
    expect upgraded.answers.given == finished.answers.given and upgraded.sides == finished.sides
    judging.pick(better_side(judging))
  }
}

// The number is a hash of the questions that the first release asked, with their sides.
test "contests of 2 to 70 unchanged entries are asked just what the first release asked" {
  var shown = ""
  for count in 2..=70 {
    var judging = Judging.new(numbered_entries(count), u32(count))
    while judging.stage is :asking(_) {
      (left, right) = shown_names(judging)
      shown.add(left + right)
      judging.pick(better_side(judging))
    }
  }

  expect hash_of(shown) == 648_674_794
}
