// Contests whose entries change between sittings.
import ./entries { Entry }
import ./helpers { better_side, finish, numbered_entries, ranked_names, shown_names }
import ./judging { Judging, shuffled }
import ./progress

// Quits, and comes back to a file that lists these entries.
fn reopen(edit judging: Judging, listed: [Entry]) {
  judging = progress.restore(progress.encode(judging), listed)
}

// Which entries are late has nothing to do with their merit, or with the contest's own draw.
fn in_order_of_arrival(count: Size, seed: u32) -> List<Entry> {
  shuffled(numbered_entries(count), ~seed)
}

test "five undos in a row go back past three late entries, each to its own pair" (seed: u32) {
  everyone = in_order_of_arrival(15, seed)
  var judging = Judging.new(everyone[..12], seed), asked = List<(Text, Text)>()
  for answered in 0..17 {
    if answered == 15 { reopen(edit judging, everyone) }
    asked.push(shown_names(judging))
    judging.pick(better_side(judging))
  }

  for answered in reverse 12..17 {
    judging.take_back()
    expect shown_names(judging) == asked[answered] and judging.answers.given.size == answered
  }

  judging.pick(if better_side(judging) is :left { :right } else { :left })
  finish(edit judging)
  expect ranked_names(judging).sorted() == numbered_entries(15).map(entry => copy entry.name)
  :ranked(ranking) = judging.stage else panic("it has finished")
  for answer in judging.answers.given {
    expect ranking.first_where(entry => entry == answer.winner or entry == answer.loser)
      == answer.winner
  }
}
