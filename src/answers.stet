// The judge's answers, and all that follows from them. An entry is known here by its number.

pub data Answer { winner: Size, loser: Size }

// `beaten[a][b]` says that a beats b, directly or through other entries. A row is only as long as
// it has to be, so that opening a huge file by mistake doesn't allocate its size squared.
pub type Answers {
  pub readonly entry_count: Size,
  // The answers that still stand, the oldest first.
  pub readonly given: List<Answer>,
  beaten: List<List<Bool>>,
}
  claim @beaten.size == @entry_count and every row in @beaten { row.size <= @entry_count }
  claim every answer in @given { is_marked(@beaten, answer.winner, answer.loser) }
  claim is_strict_order(@beaten)
  // Nothing is marked that the answers leave in doubt, such as what followed from one that was
  // taken back.
  claim every scores: List<Int> {
    if scores.size == @entry_count and fits_answers(scores, @given) { fits_marks(scores, @beaten) }
  }

  // The marks depend on the standing answers alone, and not on how the judge came to them.
  claim every a in 0..@entry_count {
    every b in 0..@entry_count { is_marked(@beaten, a, b) == follows(@given, a, b) }
  }

  claim every row in @beaten { is_trimmed(row) }
  claim every at, answer in @given { is_news(@given[..at], answer) }

// These scores, one for each entry, put every answer's winner above its loser.
pub spec fn fits_answers(scores: [Int], given: [Answer]) -> Bool {
  every answer in given {
    answer.winner < scores.size
      and answer.loser < scores.size
      and scores[answer.winner] > scores[answer.loser]
  }
}

spec fn fits_marks(scores: [Int], beaten: [List<Bool>]) -> Bool {
  every a in 0..scores.size {
    every b in 0..scores.size {
      if is_marked(beaten, a, b) { scores[a] > scores[b] }
    }
  }
}

spec fn is_marked(beaten: [List<Bool>], winner: Int, loser: Int) -> Bool {
  0 <= winner < beaten.size and 0 <= loser < beaten[winner].size and beaten[winner][loser]
}

spec fn is_trimmed(row: [Bool]) -> Bool { row.size == 0 or row[row.size - 1] }

// It follows from these answers that a beats b, either without the last one or by way of it.
spec fn follows(given: [Answer], a: Int, b: Int) -> Bool {
  last = given.last() else return false
  earlier = given[..given.size - 1]
  follows(earlier, a, b)
    or ((a == last.winner or follows(earlier, a, last.winner))
      and (b == last.loser or follows(earlier, last.loser, b)))
}

// The answer neither repeats nor contradicts what follows from the earlier ones.
spec fn is_news(earlier: [Answer], answer: Answer) -> Bool {
  answer.winner != answer.loser
    and not follows(earlier, answer.winner, answer.loser)
    and not follows(earlier, answer.loser, answer.winner)
}

// No entry beats itself, and each beats whatever its losers beat.
spec fn is_strict_order(beaten: [List<Bool>]) -> Bool {
  every a in 0..beaten.size {
    not is_marked(beaten, a, a) and every b in 0..beaten.size {
      every c in 0..beaten.size {
        if is_marked(beaten, a, b) and is_marked(beaten, b, c) { is_marked(beaten, a, c) }
      }
    }
  }
}

// Each entry of `chain` was picked over the next one, in one of these answers.
pub spec fn is_chain(given: [Answer], chain: [Size]) -> Bool {
  chain.size >= 2 and every i in 1..chain.size {
    any answer in given { answer.winner == chain[i - 1] and answer.loser == chain[i] }
  }
}

// `beats` misses nothing that follows from the answers.
pub proof fn chain_is_known(answers: Answers, chain: [Size]) {
  claim if is_chain(answers.given, chain) { answers.beats(chain[0], chain[chain.size - 1]) }

  if chain.size > 2 { chain_is_known(answers, chain[..chain.size - 1]) }
}

// The standing answers decide all that's stored.
pub proof fn nothing_else_is_kept(one: Answers, other: Answers) {
  require one.entry_count == other.entry_count and one.given == other.given
  claim identical(one, other)
}

// Standing answers can always be given again, in the same order.
pub proof fn next_is_open(all: Answers, so_far: Answers) {
  require so_far.entry_count == all.entry_count and so_far.given.size < all.given.size
  require so_far.given == all.given[..so_far.given.size]
  claim so_far.is_open(all.given[so_far.given.size].winner, all.given[so_far.given.size].loser)
}

pub fn Answers.new(entry_count: Size) -> Answers {
  claim result.entry_count == entry_count and result.given.is_empty()

  Answers { entry_count, given: [], beaten: List.filled(entry_count, List<Bool>()) }
}

pub fn Answers.beats(self, winner: Size, loser: Size) -> Bool {
  winner < @entry_count and loser < @beaten[winner].size and @beaten[winner][loser]
}

// Returns whether these are two different entries that the answers don't yet put in order.
pub fn Answers.is_open(self, a: Size, b: Size) -> Bool {
  a < @entry_count and b < @entry_count and a != b and not @beats(a, b) and not @beats(b, a)
}

// Counts the entries before this one in the draw that it may still be above or below.
pub fn Answers.rivals_of(self, entry: Size) -> Size {
  @entries_where(other => other < entry and @is_open(entry, other)).size
}

pub fn Answers.add(edit self, answer: Answer) {
  require @is_open(answer.winner, answer.loser)
  claim @given == old @given + [answer] and @entry_count == old @entry_count

  // Leaving out what's already marked keeps this quick when there are many entries.
  Answer { winner, loser } = answer
  above = @entries_where(entry => {
    (entry == winner or @beats(entry, winner)) and not @beats(entry, loser)
  })

  below = @entries_where(entry => {
    (entry == loser or @beats(loser, entry)) and not @beats(winner, entry)
  })

  mark_all(edit @beaten, above, below)

  // The winner and all that beat it now beat the loser and all that it beats. Nothing else changes.
  prove every a in 0..@entry_count {
    every b in 0..@entry_count {
      is_marked(@beaten, a, b)
        == (is_marked(old @beaten, a, b)
          or ((a == winner or is_marked(old @beaten, a, winner))
            and (b == loser or is_marked(old @beaten, loser, b))))
    }
  }

  @given.push(answer)
}

fn Answers.entries_where(self, is_wanted: fn(Size) -> Bool) -> List<Size> {
  claim every entry: Size {
    result.has(entry) == (entry < @entry_count and is_wanted(entry))
  }

  var wanted = List<Size>()
  for entry in 0..@entry_count {
    if is_wanted(entry) { wanted.push(entry) }
  }

  wanted
}

fn mark_all(edit beaten: List<List<Bool>>, winners: [Size], losers: [Size]) {
  require winners.all(entry => entry < beaten.size), losers.all(entry => entry < beaten.size)
  claim beaten.size == old beaten.size
  claim every a in 0..beaten.size {
    if is_trimmed((old beaten)[a]) { is_trimmed(beaten[a]) }
  }

  claim every a in 0..beaten.size { beaten[a].size <= max((old beaten)[a].size, beaten.size) }
  claim every a in 0..beaten.size {
    every b in 0..beaten.size {
      is_marked(beaten, a, b) == (is_marked(old beaten, a, b) or (winners.has(a) and losers.has(b)))
    }
  }

  for winner in winners { mark(edit beaten[winner], losers) }
}

fn mark(edit row: List<Bool>, losers: [Size]) {
  claim row.size == old row.size or any loser in losers { row.size == loser + 1 }
  claim if is_trimmed(old row) { is_trimmed(row) }
  claim every b: Size {
    (b < row.size and row[b]) == ((b < old row.size and (old row)[b]) or losers.has(b))
  }

  for loser in losers {
    row.grow_to(loser + 1, false)
    row[loser] = true
  }
}

// Starts again from the other answers, so that nothing that followed from this one alone is left.
pub fn Answers.without(self, at: Size) -> Answers {
  require at < @given.size
  claim result.given == @given.without(at) and result.entry_count == @entry_count

  // So the last answer can always be taken back.
  claim if at == @given.size - 1 { result.is_open(@given[at].winner, @given[at].loser) }

  var others = copy @given, kept = Answers.new(@entry_count)
  _ = others.remove(at)
  for answer in others { kept.add(answer) }
  kept
}
