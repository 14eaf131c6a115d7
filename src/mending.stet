// Chooses the questions once a correction or a withdrawal has upset merge insertion's pairings.
// That sort would begin on new ones, and waste many of the answers that still stand. This goes by
// what the answers settle, whatever order they came in, and asks about two entries that look equal.
import ./answers { Answers }
import ./merge_insertion { Pair, is_open_among }

// How many of the others are known to be above an entry, and how many below it.
data Standing { entry: Size, above: Size, below: Size }

// The lower this is, the better the entry is likely to be.
fn Standing.depth(self) -> Int { @above - @below }

fn Standing.settled(self) -> Int { @above + @below }

fn standings_of(answers: Answers, entries: [Size]) -> List<Standing> {
  claim every standing in result { entries.has(standing.entry) }

  entries.map(entry => Standing {
    entry,
    above: entries.count(other => answers.beats(other, entry)),
    below: entries.count(other => answers.beats(entry, other)),
  })
}

// Returns the open pair whose standings are closest, or none if these entries are in order. Of
// equally close pairs it takes the most settled, which saved up to three questions among forty in
// simulated contests.
pub fn closest_pair(answers: Answers, entries: [Size]) -> Pair? {
  claim if result is some(pair) { is_open_among(answers, pair, entries) }

  likely = standings_of(answers, entries).sorted_by(standing => standing.depth())
  var closest: Pair? = none, least_gap = Int.max_value(), most_settled = 0
  for at, upper in likely {
    for lower in likely[at + 1..] {
      (gap, settled) = (lower.depth() - upper.depth(), upper.settled() + lower.settled())
      if gap > least_gap { break }

      if (gap < least_gap or settled > most_settled) and answers.is_open(upper.entry, lower.entry) {
        closest = Pair { first: upper.entry, second: lower.entry }
        (least_gap, most_settled) = (gap, settled)
      }
    }
  }

  closest
}

// Supposes that the entries end in their likely order, and are placed one at a time: the most
// settled first, and then the late ones in turn. Returns how many places each could have.
pub fn places_left(answers: Answers, together: [Size], late: [Size]) -> List<Int> {
  var turns = standings_of(answers, together + late)
  var likely_place = List.filled(answers.entry_count, 0)
  for place, standing in turns.sorted_by(standing => standing.depth()) {
    likely_place[standing.entry] = place
  }

  turns[..together.size].sort_by(standing => -standing.settled())
  var placed = List<Size>(), places = List<Int>()
  for Standing { entry, .. } in turns {
    at = placed.partition_point(other => likely_place[other] < likely_place[entry])
    var highest = at, lowest = at
    while highest > 0 and answers.is_open(entry, placed[highest - 1]) { highest -= 1 }
    while lowest < placed.size and answers.is_open(entry, placed[lowest]) { lowest += 1 }
    places.push(lowest - highest + 1)
    placed.insert(at, entry)
  }

  places
}
