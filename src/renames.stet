// Corrections to the names of entries, which are made to the progress as a sitting starts.
import ./entries { Entry, name_key }
import ./judging { Judging }
import ./progress { NamedAnswer, NamedPair, Progress }

pub data Rename { old_name: Text, new_name: Text }

pub type Renames { pub readonly by_old_key: Map<Text, Rename> }

pub data RenamedTwice { name: Text }

pub type RenameError =
  | not_in_progress(name: Text)
  | still_listed(name: Text)
  | not_listed(name: Text)
  | taken(name: Text)

pub RenameError is Shown {
  fn text(self) -> LogLine {
    match self {
      :not_in_progress(name) => "the progress has no entry called {name}"
      :still_listed(name) => "the entries file still has {name}"
      :not_listed(name) => "the entries file has no {name}"
      :taken(name) => "two entries in the progress would be called {name}"
    }
  }
}

pub fn Renames.new() -> Renames { Renames { by_old_key: Map() } }

// Each pair has an old name, and then the new one.
pub fn Renames.of(pairs: [(Text, Text)]) -> Renames {
  claim succeeds == pairs.all_distinct(pair => name_key(pair.0))
  claim if succeeds {
    every pair in pairs { result.turns_into(pair.0, pair.1) }
  }

  claim if succeeds {
    every name: Text {
      pairs.any(pair => name_key(pair.0) == name_key(name)) or result.turns_into(name, name)
    }
  }

  var by_old_key = Map<Text, Rename>()
  for at, (old_name, new_name) in pairs {
    invariant every key, _ in by_old_key {
      any earlier in 0..at { name_key(pairs[earlier].0) == key }
    }

    key = name_key(old_name)
    if by_old_key.has(key) { fail RenamedTwice { name: old_name } }
    by_old_key[key] = Rename { old_name, new_name }
  }

  Renames { by_old_key }
}

pub fn Renames.is_empty(self) -> Bool { @by_old_key.is_empty() }

// As with any name, its capitals don't count.
pub spec fn Renames.turns_into(self, was: Str, now: Str) -> Bool {
  name_key(now)
    == name_key(if @by_old_key.get(name_key(was)) is some(rename) { rename.new_name } else { was })
}

pub fn Renames.name_after(self, name: Str) -> Text {
  claim @turns_into(name, result)

  if @by_old_key.get(name_key(name)) is some(rename) { rename.new_name } else { name }
}

// Each takes a name that only the progress has to one of its own, which only the file has.
pub spec fn Renames.are_allowed(self, in_progress: [Text], listed: [Entry]) -> Bool {
  every key, rename in @by_old_key {
    new_key = name_key(rename.new_name)
    in_progress.any(name => name_key(name) == key)
      and not listed.any(entry => name_key(entry.name) == key)
      and listed.any(entry => name_key(entry.name) == new_key)
      and not in_progress.any(name => name_key(name) == new_key)
      and every other_key, other in @by_old_key {
        other_key == key or name_key(other.new_name) != new_key
      }
  }
}

pub fn Renames.check(self, in_progress: [Text], listed: [Entry]) {
  claim succeeds == @are_allowed(in_progress, listed)

  listed_keys = Set.of(listed.map(entry => name_key(entry.name)))
  saved_keys = Set.of(in_progress.map(name => name_key(name)))
  for key, Rename { old_name, new_name } in @by_old_key {
    if not saved_keys.has(key) { fail RenameError.not_in_progress(old_name) }
    if listed_keys.has(key) { fail RenameError.still_listed(old_name) }
    if not listed_keys.has(name_key(new_name)) { fail RenameError.not_listed(new_name) }
  }

  // Two entries with one name would share their answers.
  var old_key_of = Map<Text, Text>()
  for key, rename in @by_old_key {
    invariant every done, other in @by_old_key {
      _rest.has(done) or old_key_of.get(name_key(other.new_name)) == done
    }

    invariant every given, done in old_key_of {
      not _rest.has(done)
        and @by_old_key.get(done) is some(other)
        and name_key(other.new_name) == given
    }

    new_key = name_key(rename.new_name)
    if saved_keys.has(new_key) or old_key_of.has(new_key) {
      fail RenameError.taken(rename.new_name)
    }

    old_key_of[new_key] = key
  }
}

// The draw has every name, unless the file has been edited by hand.
pub fn names_in(progress: Progress) -> List<Text> {
  progress.order
    + progress.answers.map(named => copy named.winner)
    + progress.answers.map(named => copy named.loser)
    + progress.withdrawn
}

pub fn renamed(progress: Progress, renames: Renames) -> Progress {
  claim if renames.is_empty() { identical(result, progress) }
  claim has_new_names(progress, result, renames)

  if renames.is_empty() { return progress }

  Progress {
    seed: progress.seed,
    order: progress.order.map(name => renames.name_after(name)),
    on_time: progress.on_time,
    answers: progress.answers.map(named => NamedAnswer {
      winner: renames.name_after(named.winner),
      loser: renames.name_after(named.loser),
      side: named.side,
    }),
    reopened: progress.reopened.map(named => NamedPair {
      left: renames.name_after(named.left),
      right: renames.name_after(named.right),
    }),
    deferred: progress.deferred.map(name => renames.name_after(name)),
    withdrawn: progress.withdrawn.map(name => renames.name_after(name)),
    method: progress.method,
  }
}

pub spec fn has_new_names(was: Progress, now: Progress, renames: Renames) -> Bool {
  now.seed == was.seed
    and now.on_time == was.on_time
    and now.method == was.method
    and are_new_names(was.order, now.order, renames)
    and are_new_names(was.deferred, now.deferred, renames)
    and are_new_names(was.withdrawn, now.withdrawn, renames)
    and now.answers.size == was.answers.size
    and (every at, named in was.answers {
      renames.turns_into(named.winner, now.answers[at].winner)
        and renames.turns_into(named.loser, now.answers[at].loser)
        and now.answers[at].side == named.side
    })
    and match was.reopened {
      some(named) => now.reopened is some(pair)
        and renames.turns_into(named.left, pair.left)
        and renames.turns_into(named.right, pair.right)
      none => now.reopened is none
    }
}

spec fn are_new_names(was: [Text], now: [Text], renames: Renames) -> Bool {
  now.size == was.size and every at, name in was { renames.turns_into(name, now[at]) }
}

// Each entry has the name that the renames give it, and nothing else is different.
pub spec fn is_renaming(was: Judging, now: Judging, renames: Renames) -> Bool {
  now.seed == was.seed
    and now.lineup == was.lineup
    and now.answers == was.answers
    and now.sides == was.sides
    and now.reopened == was.reopened
    and now.entries.size == was.entries.size
    and every number, entry in was.entries {
      renames.turns_into(entry.name, now.entries[number].name)
    }
}
