// What's saved between sittings. Entries are saved by name, so the entries file can be reordered or
// added to, and its notes can change.
part proofs/progress

import json { Json }
import ./answers { Answer, Answers, next_is_open }
import ./entries { Entry, has_distinct_names, name_key }
import ./judging { Judging, same_answers_same_pair, shuffled }

// `order` has the entries as they were drawn, and `answers` has the oldest first.
data Progress { seed: u32, order: List<Text>, answers: List<NamedAnswer> }
data NamedAnswer { winner: Text, loser: Text }

Progress is Json { is_saved = true }

pub type ProgressError =
  | unreadable(json.Error)
  | missing_entry(name: Text)
  | impossible_answer(number: Int)

pub ProgressError is Shown {
  fn text(self) -> LogLine {
    match self {
      :unreadable(problem) => "it can't be read as progress: {problem}"
      :missing_entry(name) => "it has answers about {name}, which is no longer among the entries"
      :impossible_answer(number) => "answer {number} repeats or contradicts what came before it"
    }
  }
}

// The judging has this progress's seed and all of its answers, in order, and no others.
spec fn has_answers_of(judging: Judging, progress: Progress) -> Bool {
  judging.seed == progress.seed
    and judging.answers.given.size == progress.answers.size
    and are_first_answers(judging.entries, judging.answers.given, progress)
}

spec fn are_first_answers(entries: [Entry], given: [Answer], progress: Progress) -> Bool {
  given.size <= progress.answers.size and every at, answer in given {
    is_named(entries, answer.winner, progress.answers[at].winner)
      and is_named(entries, answer.loser, progress.answers[at].loser)
  }
}

// These entries are the ones that the progress lists, in the same order.
spec fn has_order_of(entries: [Entry], progress: Progress) -> Bool {
  entries.size == progress.order.size
    and every number, name in progress.order { is_named(entries, number, name) }
}

spec fn is_named(entries: [Entry], number: Int, name: Str) -> Bool {
  0 <= number < entries.size and name_key(entries[number].name) == name_key(name)
}

// The progress was saved with this draw, and the file still lists just those entries.
spec fn is_draw_of(drawn: [Entry], progress: Progress, listed: [Entry]) -> Bool {
  has_order_of(drawn, progress) and is_permutation(drawn, listed) and has_distinct_names(listed)
}

spec fn is_saved_from(was: Judging, progress: Progress, listed: [Entry]) -> Bool {
  has_answers_of(was, progress) and is_draw_of(was.entries, progress, listed)
}

pub fn encode(judging: Judging) -> Text {
  claim has_answers_of(judging, json.decode_saved<Progress>(result))
  claim has_order_of(judging.entries, json.decode_saved<Progress>(result))

  progress = Progress {
    seed: judging.seed,
    order: judging.entries.map(entry => copy entry.name),
    answers: judging.answers.given.map(answer => NamedAnswer {
      winner: judging.name_of(answer.winner),
      loser: judging.name_of(answer.loser),
    }),
  }

  json.pretty(json.encode(progress)) + "\n"
}

// Carries on from what was saved, with the entries that the file lists now.
pub fn restore(saved: [u8], listed: [Entry]) -> Judging {
  claim if succeeds {
    is_permutation(result.entries, listed)
      and has_answers_of(result, json.decode_saved<Progress>(saved))
  }

  // What was saved is always accepted, and brings back the same pair on the same sides, even if
  // the file's lines have been reordered.
  claim every was: Judging {
    if encode(was) returns text
        and text.bytes == saved
        and is_permutation(was.entries, listed)
        and has_distinct_names(listed) {
      succeeds and result == was
    }
  }

  progress = json.decode_saved<Progress>(saved) catch e { fail ProgressError.unreadable(e) }
  carry_on(progress, listed)
}

fn carry_on(progress: Progress, listed: [Entry]) -> Judging {
  claim if succeeds {
    is_permutation(result.entries, listed) and has_answers_of(result, progress)
  }

  claim every was: Judging {
    if is_saved_from(was, progress, listed) { succeeds and result == was }
  }

  entries = in_drawn_order(listed, progress)
  number_of = numbers_by_name(entries.map(entry => copy entry.name))
  var answers = Answers.new(entries.size)
  for at, named in progress.answers {
    invariant answers.entry_count == entries.size and answers.given.size == at
    invariant are_first_answers(entries, answers.given, progress)

    answer = Answer { winner: find(number_of, named.winner), loser: find(number_of, named.loser) }
    prove every was: Judging {
      if is_saved_from(was, progress, listed) { answers.is_open(answer.winner, answer.loser) }
    } by {
      saved_answer_is_open(was, progress, listed, answers, answer)
    }

    if not answers.is_open(answer.winner, answer.loser) {
      fail ProgressError.impossible_answer(at + 1)
    }

    answers.add(answer)
  }

  judging = Judging.resume(entries, progress.seed, answers)
  prove every was: Judging {
    if is_saved_from(was, progress, listed) { judging == was }
  } by {
    saved_judging_is_unique(was, judging, progress, listed)
  }

  judging
}

// New entries go last, so that the others keep the opponents that they've already met.
fn in_drawn_order(listed: [Entry], progress: Progress) -> List<Entry> {
  claim is_permutation(result, listed)
  claim every drawn: List<Entry> {
    if is_draw_of(drawn, progress, listed) { result == drawn }
  }

  position_of = numbers_by_name(progress.order)
  ordered = shuffled(listed, progress.seed, progress.order.size).sorted_by(entry => {
    position_of.get(name_key(entry.name)) else progress.order.size
  })

  prove every drawn: List<Entry> {
    if is_draw_of(drawn, progress, listed) { ordered == drawn }
  } by {
    sorting_finds_the_draw(drawn, ordered, progress, listed, position_of)
  }

  ordered
}

// Each of these names, and no other, leads to a position where it's listed.
spec fn is_numbering(number_of: Map<Text, Size>, names: [Text]) -> Bool {
  (every name in names { number_of.has(name_key(name)) })
    and every key, number in number_of { number < names.size and name_key(names[number]) == key }
}

fn numbers_by_name(names: [Text]) -> Map<Text, Size> {
  claim is_numbering(result, names)

  var number_of = Map<Text, Size>()
  for number, name in names { number_of[name_key(name)] = number }

  number_of
}

fn find(number_of: Map<Text, Size>, name: Str) -> Size {
  number_of.get(name_key(name)) else fail ProgressError.missing_entry(name)
}
