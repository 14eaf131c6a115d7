// The judge in these tests prefers whichever name comes first in alphabetical order.
import ./answers { Answer, Answers }
import ./draw { shuffled }
import ./entries { Entry }
import ./gauge { questions_left }
import ./judging { Judging, Side }
import ./lineup { Lineup }
import ./progress
import ./restoring

pub fn numbered_entries(count: Size) -> List<Entry> {
  List.filled_by(count, at => Entry { name: "Story {(at + 1).zero_pad(3)}" })
}

// Returns the names on the left and on the right.
pub fn shown_names(judging: Judging) -> (Text, Text) {
  :asking(pair) = judging.stage else panic("there's no question")
  (judging.name_of(pair.first), judging.name_of(pair.second))
}

pub fn better_side(judging: Judging) -> Side {
  (left, right) = shown_names(judging)
  if left < right { :left } else { :right }
}

// More answers than any contest takes.
pub const to_the_end = 1 << 40

// Answers until this many answers stand, or the ranking is finished.
pub fn judge_until(edit judging: Judging, answered: Size) {
  while judging.stage is :asking(_) and judging.answers.given.size < answered {
    judging.pick(better_side(judging))
  }
}

pub fn finish(edit judging: Judging) { judge_until(edit judging, to_the_end) }

// Returns a new contest that has been judged that far.
pub fn judged(entries: [Entry], seed: u32, answered: Size) -> Judging {
  var judging = Judging.new(entries, seed)
  judge_until(edit judging, answered)
  judging
}

pub fn ranked_names(judging: Judging) -> List<Text> {
  :ranked(ranking) = judging.stage else panic("there's no ranking yet")
  ranking.map(entry => copy judging.entries[entry].name)
}

// Quits, and comes back to a file that lists these entries.
pub fn reopen(edit judging: Judging, listed: [Entry]) {
  judging = restoring.restore(progress.encode(judging), listed)
}

// Which entries are late has nothing to do with their merit, or with the contest's own draw.
pub fn in_order_of_arrival(count: Size, seed: u32) -> List<Entry> {
  shuffled(numbered_entries(count), ~seed)
}

// Ranks the first few of these entries, and comes back to a file with all of them.
pub fn joined_when_finished(everyone: [Entry], ranked: Size, seed: u32) -> Judging {
  var judging = judged(everyone[..ranked], seed, to_the_end)
  reopen(edit judging, everyone)
  judging
}

// Halving takes log2(m + 1) questions, rounded up, to place one entry among m.
pub fn most_by_halving(ranked: Size, joined: Size) -> Int {
  var total = 0
  for among in ranked..ranked + joined {
    var questions = 0
    while (1 << questions) < among + 1 { questions += 1 }
    total += questions
  }

  total
}

pub fn after_pick(judging: Judging, side: Side) -> Judging {
  var next = copy judging
  next.pick(side)
  next
}

// Tries both answers to every question.
pub fn most_questions_left(judging: Judging) -> Int {
  if judging.stage is :ranked(_) { return 0 }
  1 + max(
    most_questions_left(after_pick(judging, :left)),
    most_questions_left(after_pick(judging, :right)),
  )
}

// Finishes the contest, and returns what the gauge read at each question.
pub fn gauge_readings(take judging: Judging) -> List<Size> {
  var readings = List<Size>()
  while judging.stage is :asking(_) {
    readings.push(questions_left(judging))
    judging.pick(better_side(judging))
  }

  readings
}

pub fn sticks_at_one(readings: [Size]) -> Bool {
  readings.chunks_by(left => left).any(run => run[0] == 1 and run.size > 3)
}

// How far each reading was from the questions that were really left.
pub fn errors_of(readings: [Size]) -> List<Int> {
  List.filled_by(readings.size, asked => (readings[asked] - (readings.size - asked)).abs())
}

// Each of these pairs has the winner's number, and then the loser's.
pub fn given_of(pairs: [(Size, Size)]) -> List<Answer> {
  pairs.map(((winner, loser)) => Answer { winner, loser })
}

pub fn answers_of(entry_count: Size, pairs: [(Size, Size)]) -> Answers {
  var answers = Answers.new(entry_count)
  for answer in given_of(pairs) { answers.add(answer) }
  answers
}

// The entries are drawn as they're listed, with none late, and every winner was on this side.
pub fn contest_of(entries: [Entry], pairs: [(Size, Size)], side: Side = :left) -> Judging {
  lineup = Lineup.new(entries.size, on_time: entries.size)
  answers = answers_of(entries.size, pairs)
  Judging.resume(copy entries, lineup, 1, answers, List.filled(pairs.size, side), none)
}

// Rain, Salt and Tide are drawn in that order, and each of these winners was on the right.
pub fn three_after(pairs: [(Str, Str)]) -> Judging {
  names = ["Rain", "Salt", "Tide"]
  numbered: List<(Size, Size)> = pairs.map(((winner, loser)) => {
    (names.find(winner) else panic("no {winner}"), names.find(loser) else panic("no {loser}"))
  })

  contest_of(names.map(name => Entry { name }), numbered, :right)
}

pub const four_lines = "Rain | Wet\nSalt | Dry\nTide\nWind\n"

// Tide beat Wind, Rain beat Salt and Salt beat Tide, each from the left.
pub fn ranked_four() -> Judging {
  contest_of(entries.parse(four_lines), [(2, 3), (0, 1), (1, 2)])
}

pub fn is_judged(judging: Judging, name: Str) -> Bool {
  judging.answers.given.any(answer => {
    judging.name_of(answer.winner) == name or judging.name_of(answer.loser) == name
  })
}

pub fn hash_of(text: Str) -> u32 {
  var hash: u32 = 0
  for byte in text.bytes { hash = hash *% 31 +% u32(byte) }
  hash
}
