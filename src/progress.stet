// What's saved between sittings. Entries are saved by name, so the entries file can be reordered or
// added to, and its notes can change.
import json { Json }
import unicode
import ./answers { Answer, Answers }
import ./entries { Entry }
import ./judging { Judging, shuffled }

// `order` has the entries as they were drawn, and `answers` has the oldest first.
data Progress { seed: u32, order: List<Text>, answers: List<NamedAnswer> }
data NamedAnswer { winner: Text, loser: Text }

Progress is Json { is_saved = true }

pub type ProgressError =
  | unreadable(json.Error)
  | missing_entry(name: Text)
  | impossible_answer(number: Int)

pub ProgressError is Shown {
  fn text(self) -> LogLine {
    match self {
      :unreadable(problem) => "it can't be read as progress: {problem}"
      :missing_entry(name) => "it has answers about {name}, which is no longer among the entries"
      :impossible_answer(number) => "answer {number} repeats or contradicts what came before it"
    }
  }
}

pub fn encode(judging: Judging) -> Text {
  progress = Progress {
    seed: judging.seed,
    order: judging.entries.map(entry => copy entry.name),
    answers: judging.answers.given.map(answer => NamedAnswer {
      winner: judging.name_of(answer.winner),
      loser: judging.name_of(answer.loser),
    }),
  }

  json.pretty(json.encode(progress)) + "\n"
}

// Carries on from what was saved, with the entries that the file lists now.
pub fn restore(saved: [u8], listed: [Entry]) -> Judging {
  progress = json.decode_saved<Progress>(saved) catch e { fail ProgressError.unreadable(e) }
  entries = in_drawn_order(listed, progress)
  var number_of = Map<Text, Size>()
  for number, entry in entries { number_of[unicode.name_key(entry.name)] = number }

  var answers = Answers.new(entries.size)
  for at, named in progress.answers {
    answer = Answer { winner: find(number_of, named.winner), loser: find(number_of, named.loser) }
    if not answers.is_open(answer.winner, answer.loser) {
      fail ProgressError.impossible_answer(at + 1)
    }

    answers.add(answer)
  }

  Judging.resume(entries, progress.seed, answers)
}

// New entries go last, so that the others keep the opponents that they've already met.
fn in_drawn_order(listed: [Entry], progress: Progress) -> List<Entry> {
  claim is_permutation(result, listed)

  var position_of = Map<Text, Size>()
  for position, name in progress.order { position_of[unicode.name_key(name)] = position }

  shuffled(listed, progress.seed, progress.order.size).sorted_by(entry => {
    position_of.get(unicode.name_key(entry.name)) else progress.order.size
  })
}

fn find(number_of: Map<Text, Size>, name: Str) -> Size {
  number_of.get(unicode.name_key(name)) else fail ProgressError.missing_entry(name)
}
