// What's saved between sittings. Entries are saved by name, so the entries file can be reordered or
// added to, and its notes can change.
part specs/progress

import json { Json }
import ./answers { Answer, Answers }
import ./entries { Entry, has_distinct_names }
import ./judging { Judging, Side }
import ./lineup { Method }
import ./merge_insertion { Pair }
import ./name_index { are_named, is_named }

// `order` has the entries as they were drawn, and `answers` has the oldest first.
pub data Progress {
  seed: u32,
  order: List<Text>,
  // The first release didn't save this.
  on_time: Size? = none,
  answers: List<NamedAnswer>,
  reopened: NamedPair? = none,
  deferred: List<Text> = [],
  withdrawn: List<Text> = [],
  method: SavedMethod = :merge_insertion,
}

// `side` is the winner's. The first release didn't save it.
pub data NamedAnswer { winner: Text, loser: Text, side: Side? = none }
pub data NamedPair { left: Text, right: Text }

// Only an earlier release saved `mending_next`.
pub type SavedMethod = merge_insertion | mending_next | mending

pub Progress is Json { is_saved = true }

pub fn encode(judging: Judging) -> Text {
  claim is_saved_from(judging, json.decode_saved<Progress>(result))

  given = judging.answers.given
  progress = Progress {
    seed: judging.seed,
    order: judging.entries.map(entry => copy entry.name),
    on_time: judging.lineup.on_time,
    answers: List.filled_by(given.size, at => NamedAnswer {
      winner: judging.name_of(given[at].winner),
      loser: judging.name_of(given[at].loser),
      side: judging.sides[at],
    }),
    reopened: judging.reopened.map(pair => NamedPair {
      left: judging.name_of(pair.first),
      right: judging.name_of(pair.second),
    }),
    deferred: judging.lineup.deferred.map(entry => copy judging.entries[entry].name),
    withdrawn: judging.lineup.withdrawn.map(entry => copy judging.entries[entry].name),
    method: match judging.lineup.method {
      :merge_insertion => :merge_insertion
      :mending => :mending
    },
  }

  json.pretty(json.encode(progress)) + "\n"
}
