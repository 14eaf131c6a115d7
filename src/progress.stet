// What's saved between sittings. Entries are saved by name, so the entries file can be reordered or
// added to, and its notes can change.
part proofs/progress

import json { Json }
import ./answers { Answer, Answers, next_is_open }
import ./arrivals
import ./entries { Entry, has_distinct_names, name_key }
import ./judging { Judging, Side, same_answers_same_pair }
import ./lineup { Lineup, Method, are_listed_once }
import ./merge_insertion { Pair }
import ./name_index { NameIndex, are_named, is_named }
import ./renames { Renames, has_new_names, is_renaming, names_in, renamed }
import ./upgrade

// `order` has the entries as they were drawn, and `answers` has the oldest first.
pub data Progress {
  seed: u32,
  order: List<Text>,
  // The first release didn't save this.
  on_time: Size? = none,
  answers: List<NamedAnswer>,
  reopened: NamedPair? = none,
  deferred: List<Text> = [],
  withdrawn: List<Text> = [],
  method: SavedMethod = :merge_insertion,
}

// `side` is the winner's. The first release didn't save it.
pub data NamedAnswer { winner: Text, loser: Text, side: Side? = none }
pub data NamedPair { left: Text, right: Text }

// Only an earlier release saved `mending_next`.
pub type SavedMethod = merge_insertion | mending_next | mending

pub Progress is Json { is_saved = true }

pub type ProgressError =
  | unreadable(json.Error)
  | missing_entry(name: Text)
  | missing_withdrawn(name: Text)
  | impossible_answer(number: Int)
  | all_withdrawn

pub ProgressError is Shown {
  fn text(self) -> LogLine {
    match self {
      :unreadable(problem) => "it can't be read as progress: {problem}"
      :missing_entry(name) => "it has answers about {name}, which is no longer among the entries"
      :missing_withdrawn(name) => "the withdrawn {name} is no longer among the entries"
      :impossible_answer(number) => "answer {number} repeats or contradicts what came before it"
      :all_withdrawn => "every entry that's still in the entries file is withdrawn"
    }
  }
}

// The judging has this progress's seed and all of its answers, in order, and no others.
spec fn has_answers_of(judging: Judging, progress: Progress) -> Bool {
  judging.seed == progress.seed
    and judging.answers.given.size == progress.answers.size
    and are_first_answers(judging.entries, judging.answers.given, progress)
    and are_first_sides(judging.sides, progress)
}

spec fn are_first_sides(sides: [Side], progress: Progress) -> Bool {
  sides.size <= progress.answers.size and every at, side in sides {
    progress.answers[at].side is none or progress.answers[at].side == side
  }
}

spec fn are_first_answers(entries: [Entry], given: [Answer], progress: Progress) -> Bool {
  given.size <= progress.answers.size and every at, answer in given {
    is_named(entries, answer.winner, progress.answers[at].winner)
      and is_named(entries, answer.loser, progress.answers[at].loser)
  }
}

// These entries are the ones that the progress lists, in the same order.
pub spec fn has_order_of(entries: [Entry], progress: Progress) -> Bool {
  entries.size == progress.order.size
    and every number, name in progress.order { is_named(entries, number, name) }
}

// The progress was saved with this draw, and the file still lists just those entries.
pub spec fn is_draw_of(drawn: [Entry], progress: Progress, listed: [Entry]) -> Bool {
  has_order_of(drawn, progress) and is_permutation(drawn, listed) and has_distinct_names(listed)
}

spec fn is_named_pair(entries: [Entry], pair: Pair, named: NamedPair) -> Bool {
  is_named(entries, pair.first, named.left) and is_named(entries, pair.second, named.right)
}

// The progress leaves out nothing that an undo needs, or that one has done.
spec fn has_undos_of(judging: Judging, progress: Progress) -> Bool {
  (every named in progress.answers { named.side is not none }) and match judging.reopened {
    some(pair) => progress.reopened is some(named) and is_named_pair(judging.entries, pair, named)
    none => progress.reopened is none
  }
}

// An undo reopened this pair, both of its entries are still there, and no answer settles it.
spec fn is_reopened(progress: Progress, entries: [Entry], answers: Answers, pair: Pair) -> Bool {
  progress.reopened is some(named)
    and is_named_pair(entries, pair, named)
    and answers.is_open(pair.first, pair.second)
}

spec fn shows_reopened_pair(judging: Judging, progress: Progress) -> Bool {
  every pair: Pair {
    if is_reopened(progress, judging.entries, judging.answers, pair) {
      judging.reopened == pair
        and (judging.stage == :asking(pair)
          or judging.is_withdrawn(pair.first)
          or judging.is_withdrawn(pair.second))
    }
  }
}

pub spec fn is_saved_as(method: Method, saved: SavedMethod) -> Bool {
  match method {
    :merge_insertion => saved is :merge_insertion
    :mending => saved is :mending
  }
}

spec fn has_lineup_of(judging: Judging, progress: Progress) -> Bool {
  progress.on_time == judging.lineup.on_time
    and is_saved_as(judging.lineup.method, progress.method)
    and are_named(judging.entries, judging.lineup.deferred, progress.deferred)
    and are_named(judging.entries, judging.lineup.withdrawn, progress.withdrawn)
}

// Every name that the progress has withdrawn is that of a withdrawn entry, and no other name is.
spec fn are_withdrawals_of(progress: Progress, entries: [Entry], withdrawn: [Size]) -> Bool {
  (every name in progress.withdrawn {
    any number in withdrawn { is_named(entries, number, name) }
  })
    and every number in withdrawn {
      any name in progress.withdrawn { is_named(entries, number, name) }
    }
}

spec fn holds_all_of(judging: Judging, progress: Progress) -> Bool {
  has_answers_of(judging, progress)
    and has_undos_of(judging, progress)
    and has_lineup_of(judging, progress)
    and has_order_of(judging.entries, progress)
}

spec fn is_saved_from(was: Judging, progress: Progress, listed: [Entry]) -> Bool {
  has_answers_of(was, progress)
    and has_undos_of(was, progress)
    and has_lineup_of(was, progress)
    and is_draw_of(was.entries, progress, listed)
}

pub fn encode(judging: Judging) -> Text {
  claim has_answers_of(judging, json.decode_saved<Progress>(result))
  claim has_order_of(judging.entries, json.decode_saved<Progress>(result))
  claim has_undos_of(judging, json.decode_saved<Progress>(result))
  claim has_lineup_of(judging, json.decode_saved<Progress>(result))

  given = judging.answers.given
  progress = Progress {
    seed: judging.seed,
    order: judging.entries.map(entry => copy entry.name),
    on_time: judging.lineup.on_time,
    answers: List.filled_by(given.size, at => NamedAnswer {
      winner: judging.name_of(given[at].winner),
      loser: judging.name_of(given[at].loser),
      side: judging.sides[at],
    }),
    reopened: judging.reopened.map(pair => NamedPair {
      left: judging.name_of(pair.first),
      right: judging.name_of(pair.second),
    }),
    deferred: judging.lineup.deferred.map(entry => copy judging.entries[entry].name),
    withdrawn: judging.lineup.withdrawn.map(entry => copy judging.entries[entry].name),
    method: match judging.lineup.method {
      :merge_insertion => :merge_insertion
      :mending => :mending
    },
  }

  json.pretty(json.encode(progress)) + "\n"
}

// Carries on from what was saved, with the entries that the file lists now.
pub fn restore(saved: [u8], listed: [Entry], renames: Renames = Renames.new()) -> Judging {
  claim if succeeds {
    is_permutation(result.entries, listed)
      and has_answers_of(result, renamed(json.decode_saved<Progress>(saved), renames))
  }

  claim if succeeds and has_distinct_names(listed) {
    shows_reopened_pair(result, renamed(json.decode_saved<Progress>(saved), renames))
  }

  // Whatever has been done to their lines, the withdrawn stay out.
  claim if succeeds {
    are_withdrawals_of(
      renamed(json.decode_saved<Progress>(saved), renames),
      result.entries,
      result.lineup.withdrawn,
    )
  }

  claim if succeeds {
    renames.are_allowed(names_in(json.decode_saved<Progress>(saved)), listed)
  }

  // What was saved is always accepted, and brings back the same pair on the same sides, even if
  // the file's lines have been reordered.
  claim every was: Judging {
    if encode(was) returns text
        and text.bytes == saved
        and renames.is_empty()
        and is_permutation(was.entries, listed)
        and has_distinct_names(listed) {
      succeeds and result == was
    }
  }

  // So it does after any renames that are allowed, with nothing changed but the names.
  claim every was: Judging {
    every now: Judging {
      if encode(was) returns text
          and text.bytes == saved
          and is_renaming(was, now, renames)
          and is_permutation(now.entries, listed)
          and has_distinct_names(listed) {
        if succeeds {
          result == now and result.stage == was.stage
        } else {
          not renames.are_allowed(names_in(json.decode_saved<Progress>(saved)), listed)
        }
      }
    }
  }

  progress = json.decode_saved<Progress>(saved) catch e { fail ProgressError.unreadable(e) }
  prove every was: Judging {
    if encode(was) returns text and text.bytes == saved { holds_all_of(was, progress) }
  }

  if not renames.is_empty() { renames.check(names_in(progress), listed) }
  carry_on_renamed(progress, listed, renames)
}

fn carry_on_renamed(progress: Progress, listed: [Entry], renames: Renames) -> Judging {
  claim if succeeds {
    is_permutation(result.entries, listed) and has_answers_of(result, renamed(progress, renames))
  }

  claim if succeeds and has_distinct_names(listed) {
    shows_reopened_pair(result, renamed(progress, renames))
  }

  claim if succeeds {
    are_withdrawals_of(renamed(progress, renames), result.entries, result.lineup.withdrawn)
  }

  claim every was: Judging {
    if renames.is_empty() and is_saved_from(was, progress, listed) { succeeds and result == was }
  }

  claim every was: Judging {
    every now: Judging {
      if holds_all_of(was, progress)
          and is_renaming(was, now, renames)
          and is_permutation(now.entries, listed)
          and has_distinct_names(listed) {
        succeeds and result == now and result.stage == was.stage
      }
    }
  }

  with_new_names = renamed(progress, renames)
  prove every was: Judging {
    every now: Judging {
      if holds_all_of(was, progress)
          and is_renaming(was, now, renames)
          and is_permutation(now.entries, listed)
          and has_distinct_names(listed) {
        is_saved_from(now, with_new_names, listed) and now.stage == was.stage
      }
    }
  } by {
    renaming_keeps_all(was, now, progress, with_new_names, renames)
  }

  carry_on(with_new_names, listed)
}

fn carry_on(progress: Progress, listed: [Entry]) -> Judging {
  claim if succeeds {
    is_permutation(result.entries, listed) and has_answers_of(result, progress)
  }

  claim if succeeds and has_distinct_names(listed) { shows_reopened_pair(result, progress) }
  claim if succeeds {
    are_withdrawals_of(progress, result.entries, result.lineup.withdrawn)
  }

  claim every was: Judging {
    if is_saved_from(was, progress, listed) { succeeds and result == was }
  }

  entries = arrivals.in_drawn_order(listed, progress)
  proof permutation_distinct(entries, listed, entry => name_key(entry.name))

  index = NameIndex.of(entries)
  withdrawn = find_withdrawn(progress, entries, index)
  (answers, sides) = replay(progress, entries, index)
  lineup = lineup_now(progress, entries, index, answers, withdrawn)
  reopened = reopened_pair(progress, entries, index, answers)
  judging = Judging.resume(entries, lineup, progress.seed, answers, sides, reopened)
  prove every was: Judging {
    if is_saved_from(was, progress, listed) { judging == was }
  } by {
    saved_judging_is_unique(was, judging, progress, listed)
  }

  judging
}

// Gives the saved answers again. Returns them, and the side that won each.
fn replay(progress: Progress, entries: [Entry], index: NameIndex) -> (Answers, List<Side>) {
  proved require index.is_of(entries)
  claim if succeeds {
    result.0.entry_count == entries.size
      and result.0.given.size == progress.answers.size
      and result.1.size == progress.answers.size
      and are_first_answers(entries, result.0.given, progress)
      and are_first_sides(result.1, progress)
  }

  claim every was: Judging {
    if was.entries == entries and is_saved_from(was, progress, entries) { succeeds }
  }

  var answers = Answers.new(entries.size), sides = List<Side>()
  for at, named in progress.answers {
    invariant answers.entry_count == entries.size and answers.given.size == at
    invariant are_first_answers(entries, answers.given, progress)

    winner = index.find(named.winner) else fail ProgressError.missing_entry(named.winner)
    loser = index.find(named.loser) else fail ProgressError.missing_entry(named.loser)
    answer = Answer { winner, loser }
    prove every was: Judging {
      if was.entries == entries and is_saved_from(was, progress, entries) {
        answers.is_open(answer.winner, answer.loser)
      }
    } by {
      saved_answer_is_open(was, progress, entries, answers, answer)
    }

    if not answers.is_open(answer.winner, answer.loser) {
      fail ProgressError.impossible_answer(at + 1)
    }

    sides.push(upgrade.side_of(progress, answers, answer))
    answers.add(answer)
  }

  (answers, sides)
}

// Returns the saved lineup, with any new entries in it.
fn lineup_now(
  progress: Progress,
  entries: [Entry],
  index: NameIndex,
  answers: Answers,
  withdrawn: [Size],
) -> Lineup {
  require answers.entry_count == entries.size and answers.given.size == progress.answers.size
  proved require index.is_of(entries) and are_listed_once(withdrawn, entries.size)
  claim if succeeds { result.withdrawn == withdrawn }
  claim every was: Judging {
    if was.entries == entries
        and is_saved_from(was, progress, entries)
        and withdrawn == was.lineup.withdrawn {
      succeeds and result == was.lineup
    }
  }

  if not withdrawn.is_empty() and withdrawn.size >= entries.size {
    fail ProgressError.all_withdrawn
  }

  var lineup = Lineup.new(
    entries.size,
    arrivals.on_time_now(upgrade.on_time_of(progress, answers), answers),
    still_listed(entries, index, progress.deferred),
    withdrawn,
    upgrade.method_of(progress),
  )

  arrivals.admit(edit lineup, progress, entries, answers)
  lineup
}

// A withdrawn entry has to keep its line, judged or not, since a corrected line looks like a new
// entry.
fn find_withdrawn(progress: Progress, entries: [Entry], index: NameIndex) -> List<Size> {
  proved require index.is_of(entries)
  claim if succeeds {
    are_listed_once(result, entries.size) and are_withdrawals_of(progress, entries, result)
  }

  claim every was: Judging {
    if was.entries == entries and is_saved_from(was, progress, entries) {
      succeeds and result == was.lineup.withdrawn
    }
  }

  for name in progress.withdrawn {
    if index.find(name) is none { fail ProgressError.missing_withdrawn(name) }
  }

  still_listed(entries, index, progress.withdrawn)
}

// Returns the numbers of these entries, leaving out any that were removed before they were judged.
fn still_listed(entries: [Entry], index: NameIndex, names: [Text]) -> List<Size> {
  proved require index.is_of(entries)
  claim are_listed_once(result, entries.size)
  claim every number in result {
    any name in names { is_named(entries, number, name) }
  }

  claim every name in names {
    if entries.any(entry => name_key(entry.name) == name_key(name)) {
      any number in result { is_named(entries, number, name) }
    }
  }

  claim every saved: List<Size> {
    if has_distinct_names(entries)
        and are_listed_once(saved, entries.size)
        and are_named(entries, saved, names) {
      result == saved
    }
  }

  var numbers = List<Size>()
  for at, name in names {
    // No name that has a line is left out.
    invariant every done in names[..at] {
      if index.find(done) is some(number) { numbers.has(number) }
    }

    invariant every saved: List<Size> {
      if has_distinct_names(entries)
          and are_listed_once(saved, entries.size)
          and are_named(entries, saved, names) {
        numbers == saved[..at]
      }
    }

    found = index.find(name)
    prove every number: Size {
      if has_distinct_names(entries) and is_named(entries, number, name) { found == number }
    }

    prove every saved: List<Size> {
      if are_listed_once(saved, entries.size) and at < saved.size { not saved[..at].has(saved[at]) }
    }

    if found is some(number) { numbers.push_unique(number) }
  }

  numbers
}

// An entry whose only answer was taken back may have been removed since, and its pair goes with it.
fn reopened_pair(
  progress: Progress,
  entries: [Entry],
  index: NameIndex,
  answers: Answers,
) -> Pair? {
  proved require index.is_of(entries)
  claim if result is some(pair) {
    progress.reopened is not none and answers.is_open(pair.first, pair.second)
  }

  claim every pair: Pair {
    if has_distinct_names(entries) and is_reopened(progress, entries, answers, pair) {
      result == pair
    }
  }

  named = try progress.reopened
  first = try index.find(named.left)
  second = try index.find(named.right)
  if answers.is_open(first, second) { Pair { first, second } } else { none }
}
