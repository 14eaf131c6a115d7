// Contests whose entries change between sittings.
import ./entries { Entry }
import ./helpers { better_side, finish, numbered_entries, ranked_names, shown_names }
import ./judging { Judging, Side, shuffled }
import ./progress

// Quits, and comes back to a file that lists these entries.
fn reopen(edit judging: Judging, listed: [Entry]) {
  judging = progress.restore(progress.encode(judging), listed)
}

// Which entries are late has nothing to do with their merit, or with the contest's own draw.
fn in_order_of_arrival(count: Size, seed: u32) -> List<Entry> {
  shuffled(numbered_entries(count), ~seed)
}

test "five undos in a row go back past three late entries, each to its own pair" (seed: u32) {
  everyone = in_order_of_arrival(15, seed)
  var judging = Judging.new(everyone[..12], seed), asked = List<(Text, Text)>()
  for answered in 0..17 {
    if answered == 15 { reopen(edit judging, everyone) }
    asked.push(shown_names(judging))
    judging.pick(better_side(judging))
  }

  for answered in reverse 12..17 {
    judging.take_back()
    expect shown_names(judging) == asked[answered] and judging.answers.given.size == answered
  }

  judging.pick(if better_side(judging) is :left { :right } else { :left })
  finish(edit judging)
  expect ranked_names(judging).sorted() == numbered_entries(15).map(entry => copy entry.name)
  :ranked(ranking) = judging.stage else panic("it has finished")
  for answer in judging.answers.given {
    expect ranking.first_where(entry => entry == answer.winner or entry == answer.loser)
      == answer.winner
  }
}

type Count = Int where 1 <= it <= 12
type Step = pick(Side, times: Count) | undo(times: Count) | add(Count) | remove(Count) | reorder
type Steps = List<Step> where it.size <= 30

fn is_judged(judging: Judging, name: Str) -> Bool {
  judging.answers.given.any(answer => {
    judging.name_of(answer.winner) == name or judging.name_of(answer.loser) == name
  })
}

// Every step ends with a quit, so whatever is expected has to come back from the saved progress.
fn check_undos(seed: u32, at_first: Count, steps: [Step]) {
  var listed = numbered_entries(at_first), added = 0
  var judging = Judging.new(listed, seed), asked = List<(Text, Text)>()
  var taken_back: (Text, Text)? = none
  for step in steps {
    match step {
      :pick(side, times) => for _ in 0..times {
        if judging.stage is :ranked(_) { break }
        asked.push(shown_names(judging))
        judging.pick(side)
        taken_back = none
      }
      :undo(times) => for _ in 0..times {
        taken_back = asked.pop() else break
        judging.take_back()
        expect shown_names(judging) == taken_back
      }
      :add(count) => for _ in 0..count {
        added += 1
        listed.push(Entry { name: "Late {added}" })
      }
      :remove(nth) => {
        unjudged = listed.filter(entry => not is_judged(judging, entry.name))
        if unjudged.is_empty() or listed.size == 1 { continue }

        gone = unjudged[nth % unjudged.size].name
        listed.retain(entry => entry.name != gone)
        if taken_back is some((left, right)) and (left == gone or right == gone) {
          taken_back = none
        }
      }
      :reorder => listed.reverse()
    }

    reopen(edit judging, listed)
    expect judging.answers.given.size == asked.size
    if taken_back is some(pair) { expect shown_names(judging) == pair }
  }
}

test "an undo shows its own pair until it's answered, however the entries change" (
  seed: u32,
  at_first: Count,
  steps: Steps,
) {
  check_undos(seed, at_first, steps)
}

// A quick run has only a few generated lists.
test "it does so wherever in a contest the entries are added or removed" {
  change = each(Step.add(1), :add(9), :remove(1))
  (picks, undo) = (Step.pick(:left, each(1..=12)), Step.undo(1))
  check_undos(1, each(2..=7), [picks, change, :pick(:right, 2), undo, change, undo, :undo(12)])
}

// Ranks the first few of these entries, and comes back to a file with all of them.
fn joined_when_finished(everyone: [Entry], ranked: Size, seed: u32) -> Judging {
  var judging = Judging.new(everyone[..ranked], seed)
  finish(edit judging)
  reopen(edit judging, everyone)
  judging
}

test "one entry added to a finished ranking is placed as quickly as by halving" {
  (ranked, most) = each((39, 6), (31, 5))
  var everyone = numbered_entries(ranked + 1)
  late = everyone.remove(each(0..=ranked))
  var judging = joined_when_finished(everyone + [late], ranked, u32(each(0..3)))
  answered = judging.answers.given.size
  finish(edit judging)
  expect judging.answers.given.size - answered <= most
}
