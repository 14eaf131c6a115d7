// Carries on from saved progress, with the entries that the file lists now.
part proofs/restoring

import json
import ./answers { Answer, Answers, next_is_open }
import ./arrivals
import ./entries { Entry, has_distinct_names, lists_just, name_key }
import ./judging { Judging, Side, same_answers_same_pair }
import ./lineup { Lineup, are_listed_once }
import ./merge_insertion { Pair }
import ./name_index { NameIndex, are_named, is_named }
import ./progress {
  Progress, are_first_answers, are_first_sides, are_withdrawals_of, carries_on_from, encode,
  has_answers_of, has_order_of, has_undos_of, is_reopened, is_saved_from, shows_reopened_pair,
}
import ./renames { Renames, has_new_names, is_renaming, names_in, renamed }
import ./upgrade

pub type ProgressError =
  | unreadable(json.Error)
  | missing_entry(name: Text)
  | missing_withdrawn(name: Text)
  | impossible_answer(number: Int)
  | all_withdrawn

pub ProgressError is Shown {
  fn text(self) -> LogLine {
    match self {
      :unreadable(problem) => "it can't be read as progress: {problem}"
      :missing_entry(name) => "it has answers about {name}, which is no longer among the entries"
      :missing_withdrawn(name) => "the withdrawn {name} is no longer among the entries"
      :impossible_answer(number) => "answer {number} repeats or contradicts what came before it"
      :all_withdrawn => "every entry that's still in the entries file is withdrawn"
    }
  }
}

// Reads the progress, makes any renames if all are allowed, and rebuilds the judging from it.
pub fn restore(saved: [u8], listed: [Entry], renames: Renames = Renames.new()) -> Judging {
  claim if succeeds {
    carries_on_from(result, renamed(json.decode_saved<Progress>(saved), renames), listed)
  }

  claim if succeeds {
    renames.are_allowed(names_in(json.decode_saved<Progress>(saved)), listed)
  }

  // What was saved is always accepted, and brings back the same pair on the same sides, even if
  // the file's lines have been reordered.
  claim every was: Judging {
    if encode(was) returns text
        and text.bytes == saved
        and renames.is_empty()
        and lists_just(listed, was.entries) {
      succeeds and result == was
    }
  }

  // So it does after any renames that are allowed, with nothing changed but the names.
  claim every was: Judging {
    every now: Judging {
      if encode(was) returns text
          and text.bytes == saved
          and is_renaming(was, now, renames)
          and lists_just(listed, now.entries) {
        if succeeds {
          result == now and result.stage == was.stage
        } else {
          not renames.are_allowed(names_in(json.decode_saved<Progress>(saved)), listed)
        }
      }
    }
  }

  progress = json.decode_saved<Progress>(saved) catch e { fail ProgressError.unreadable(e) }
  prove every was: Judging {
    if encode(was) returns text and text.bytes == saved { is_saved_from(was, progress) }
  }

  if not renames.is_empty() { renames.check(names_in(progress), listed) }
  with_new_names = renamed(progress, renames)
  prove every was: Judging {
    every now: Judging {
      if is_saved_from(was, progress) and is_renaming(was, now, renames) {
        is_saved_from(now, with_new_names) and now.stage == was.stage
      }
    }
  } by {
    renaming_keeps_all(was, now, progress, with_new_names, renames)
  }

  rebuild(with_new_names, listed)
}

// Finds the entry that each saved name stands for, and gives any new entries their turns.
fn rebuild(progress: Progress, listed: [Entry]) -> Judging {
  claim if succeeds { carries_on_from(result, progress, listed) }
  claim every was: Judging {
    if is_saved_from(was, progress) and lists_just(listed, was.entries) {
      succeeds and result == was
    }
  }

  entries = arrivals.in_drawn_order(listed, progress)
  proof permutation_distinct(entries, listed, entry => name_key(entry.name))

  index = NameIndex.of(entries)
  withdrawn = find_withdrawn(progress, entries, index)
  (answers, sides) = replay(progress, entries, index)
  lineup = lineup_now(progress, entries, index, answers, withdrawn)
  reopened = reopened_pair(progress, entries, index, answers)
  judging = Judging.resume(entries, lineup, progress.seed, answers, sides, reopened)
  prove every was: Judging {
    if is_saved_from(was, progress) and lists_just(listed, was.entries) { judging == was }
  } by {
    saved_judging_is_unique(was, judging, progress)
  }

  judging
}

// The progress was saved from this judging, and these are still its entries.
spec fn is_unchanged(was: Judging, progress: Progress, entries: [Entry]) -> Bool {
  is_saved_from(was, progress) and was.entries == entries and has_distinct_names(entries)
}

// Gives the saved answers again. Returns them, and the side that won each.
fn replay(progress: Progress, entries: [Entry], index: NameIndex) -> (Answers, List<Side>) {
  proved require index.is_of(entries)
  claim if succeeds {
    result.0.entry_count == entries.size
      and result.0.given.size == progress.answers.size
      and result.1.size == progress.answers.size
      and are_first_answers(entries, result.0.given, progress)
      and are_first_sides(result.1, progress)
  }

  claim every was: Judging {
    if is_unchanged(was, progress, entries) { succeeds }
  }

  var answers = Answers.new(entries.size), sides = List<Side>()
  for at, named in progress.answers {
    invariant answers.entry_count == entries.size and answers.given.size == at
    invariant are_first_answers(entries, answers.given, progress)

    winner = index.find(named.winner) else fail ProgressError.missing_entry(named.winner)
    loser = index.find(named.loser) else fail ProgressError.missing_entry(named.loser)
    answer = Answer { winner, loser }
    prove every was: Judging {
      if is_unchanged(was, progress, entries) { answers.is_open(answer.winner, answer.loser) }
    } by {
      saved_answer_is_open(was, progress, answers, answer)
    }

    if not answers.is_open(answer.winner, answer.loser) {
      fail ProgressError.impossible_answer(at + 1)
    }

    sides.push(upgrade.side_of(progress, answers, answer))
    answers.add(answer)
  }

  (answers, sides)
}

// Returns the saved lineup, with any new entries in it.
fn lineup_now(
  progress: Progress,
  entries: [Entry],
  index: NameIndex,
  answers: Answers,
  withdrawn: [Size],
) -> Lineup {
  require answers.entry_count == entries.size and answers.given.size == progress.answers.size
  proved require index.is_of(entries) and are_listed_once(withdrawn, entries.size)
  claim if succeeds { result.withdrawn == withdrawn }
  claim every was: Judging {
    if is_unchanged(was, progress, entries) and withdrawn == was.lineup.withdrawn {
      succeeds and result == was.lineup
    }
  }

  if not withdrawn.is_empty() and withdrawn.size >= entries.size {
    fail ProgressError.all_withdrawn
  }

  var lineup = Lineup.new(
    entries.size,
    arrivals.on_time_now(upgrade.on_time_of(progress, answers), answers),
    still_listed(entries, index, progress.deferred),
    withdrawn,
    upgrade.method_of(progress),
  )

  arrivals.admit(edit lineup, progress, entries, answers)
  lineup
}

// A withdrawn entry has to keep its line, judged or not, since a corrected line looks like a new
// entry.
fn find_withdrawn(progress: Progress, entries: [Entry], index: NameIndex) -> List<Size> {
  proved require index.is_of(entries)
  claim if succeeds {
    are_listed_once(result, entries.size) and are_withdrawals_of(progress, entries, result)
  }

  claim every was: Judging {
    if is_unchanged(was, progress, entries) { succeeds and result == was.lineup.withdrawn }
  }

  for name in progress.withdrawn {
    if index.find(name) is none { fail ProgressError.missing_withdrawn(name) }
  }

  still_listed(entries, index, progress.withdrawn)
}

// Returns the numbers of these entries, leaving out any that were removed before they were judged.
fn still_listed(entries: [Entry], index: NameIndex, names: [Text]) -> List<Size> {
  proved require index.is_of(entries)
  claim are_listed_once(result, entries.size)
  claim every number in result {
    any name in names { is_named(entries, number, name) }
  }

  claim every name in names {
    if entries.any(entry => name_key(entry.name) == name_key(name)) {
      any number in result { is_named(entries, number, name) }
    }
  }

  claim every saved: List<Size> {
    if has_distinct_names(entries)
        and are_listed_once(saved, entries.size)
        and are_named(entries, saved, names) {
      result == saved
    }
  }

  var numbers = List<Size>()
  for at, name in names {
    // No name that has a line is left out.
    invariant every done in names[..at] {
      if index.find(done) is some(number) { numbers.has(number) }
    }

    invariant every saved: List<Size> {
      if has_distinct_names(entries)
          and are_listed_once(saved, entries.size)
          and are_named(entries, saved, names) {
        numbers == saved[..at]
      }
    }

    found = index.find(name)
    prove every number: Size {
      if has_distinct_names(entries) and is_named(entries, number, name) { found == number }
    }

    prove every saved: List<Size> {
      if are_listed_once(saved, entries.size) and at < saved.size { not saved[..at].has(saved[at]) }
    }

    if found is some(number) { numbers.push_unique(number) }
  }

  numbers
}

// An entry whose only answer was taken back may have been removed since, and its pair goes with it.
fn reopened_pair(
  progress: Progress,
  entries: [Entry],
  index: NameIndex,
  answers: Answers,
) -> Pair? {
  proved require index.is_of(entries)
  claim if result is some(pair) {
    progress.reopened is not none and answers.is_open(pair.first, pair.second)
  }

  claim every pair: Pair {
    if has_distinct_names(entries) and is_reopened(progress, entries, answers, pair) {
      result == pair
    }
  }

  named = try progress.reopened
  first = try index.find(named.left)
  second = try index.find(named.right)
  if answers.is_open(first, second) { Pair { first, second } } else { none }
}
