// What's saved between sittings. Entries are saved by name, so the entries file can be reordered or
// added to, and its notes can change.
import json { Json }
import unicode
import ./answers { Answer, Answers }
import ./entries { Entry }
import ./judging { Judging, shuffled }

// `order` has the entries as they were drawn, and `answers` has the oldest first.
data Progress { seed: u32, order: List<Text>, answers: List<NamedAnswer> }
data NamedAnswer { winner: Text, loser: Text }

Progress is Json { is_saved = true }

pub type ProgressError =
  | unreadable(json.Error)
  | missing_entry(name: Text)
  | impossible_answer(number: Int)

pub ProgressError is Shown {
  fn text(self) -> LogLine {
    match self {
      :unreadable(problem) => "it can't be read as progress: {problem}"
      :missing_entry(name) => "it has answers about {name}, which is no longer among the entries"
      :impossible_answer(number) => "answer {number} repeats or contradicts what came before it"
    }
  }
}

// The judging has this progress's seed and all of its answers, in order, and no others.
spec fn has_answers_of(judging: Judging, progress: Progress) -> Bool {
  judging.seed == progress.seed
    and judging.answers.given.size == progress.answers.size
    and every at, answer in judging.answers.given {
      is_named(judging.entries, answer.winner, progress.answers[at].winner)
        and is_named(judging.entries, answer.loser, progress.answers[at].loser)
    }
}

// These entries are the ones that the progress lists, in the same order.
spec fn has_order_of(entries: [Entry], progress: Progress) -> Bool {
  entries.size == progress.order.size
    and every number, name in progress.order { is_named(entries, number, name) }
}

spec fn is_named(entries: [Entry], number: Int, name: Str) -> Bool {
  0 <= number < entries.size and unicode.name_key(entries[number].name) == unicode.name_key(name)
}

pub fn encode(judging: Judging) -> Text {
  claim has_answers_of(judging, json.decode_saved<Progress>(result))
  claim has_order_of(judging.entries, json.decode_saved<Progress>(result))

  progress = Progress {
    seed: judging.seed,
    order: judging.entries.map(entry => copy entry.name),
    answers: judging.answers.given.map(answer => NamedAnswer {
      winner: judging.name_of(answer.winner),
      loser: judging.name_of(answer.loser),
    }),
  }

  json.pretty(json.encode(progress)) + "\n"
}

// Carries on from what was saved, with the entries that the file lists now.
pub fn restore(saved: [u8], listed: [Entry]) -> Judging {
  claim if succeeds {
    is_permutation(result.entries, listed)
      and has_answers_of(result, json.decode_saved<Progress>(saved))
  }

  progress = json.decode_saved<Progress>(saved) catch e { fail ProgressError.unreadable(e) }
  entries = in_drawn_order(listed, progress)
  var number_of = Map<Text, Size>()
  for number, entry in entries {
    invariant every key, found in number_of {
      found < entries.size and unicode.name_key(entries[found].name) == key
    }

    number_of[unicode.name_key(entry.name)] = number
  }

  var answers = Answers.new(entries.size)
  for at, named in progress.answers {
    invariant answers.entry_count == entries.size and answers.given.size == at
    invariant every i, answer in answers.given {
      is_named(entries, answer.winner, progress.answers[i].winner)
        and is_named(entries, answer.loser, progress.answers[i].loser)
    }

    answer = Answer { winner: find(number_of, named.winner), loser: find(number_of, named.loser) }
    if not answers.is_open(answer.winner, answer.loser) {
      fail ProgressError.impossible_answer(at + 1)
    }

    answers.add(answer)
  }

  Judging.resume(entries, progress.seed, answers)
}

// New entries go last, so that the others keep the opponents that they've already met.
fn in_drawn_order(listed: [Entry], progress: Progress) -> List<Entry> {
  claim is_permutation(result, listed)

  var position_of = Map<Text, Size>()
  for position, name in progress.order { position_of[unicode.name_key(name)] = position }

  shuffled(listed, progress.seed, progress.order.size).sorted_by(entry => {
    position_of.get(unicode.name_key(entry.name)) else progress.order.size
  })
}

fn find(number_of: Map<Text, Size>, name: Str) -> Size {
  number_of.get(unicode.name_key(name)) else fail ProgressError.missing_entry(name)
}
