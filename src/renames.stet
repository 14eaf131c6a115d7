// Corrections to the names of entries, which are made to the progress as a sitting starts.
import ./entries { Entry, name_key }

pub data Rename { old_name: Text, new_name: Text }

pub type Renames { pub readonly by_old_key: Map<Text, Rename> }

pub data RenamedTwice { name: Text }

pub type RenameError =
  | not_in_progress(name: Text)
  | still_listed(name: Text)
  | not_listed(name: Text)
  | taken(name: Text)

pub RenameError is Shown {
  fn text(self) -> LogLine {
    match self {
      :not_in_progress(name) => "the progress has no entry called {name}"
      :still_listed(name) => "the entries file still has {name}"
      :not_listed(name) => "the entries file has no {name}"
      :taken(name) => "two entries in the progress would be called {name}"
    }
  }
}

pub fn Renames.new() -> Renames { Renames { by_old_key: Map() } }

// Each pair has an old name, and then the new one.
pub fn Renames.of(pairs: [(Text, Text)]) -> Renames {
  var by_old_key = Map<Text, Rename>()
  for (old_name, new_name) in pairs {
    key = name_key(old_name)
    if by_old_key.has(key) { fail RenamedTwice { name: old_name } }
    by_old_key[key] = Rename { old_name, new_name }
  }

  Renames { by_old_key }
}

pub fn Renames.is_empty(self) -> Bool { @by_old_key.is_empty() }

pub fn Renames.name_after(self, name: Str) -> Text {
  if @by_old_key.get(name_key(name)) is some(rename) { rename.new_name } else { name }
}

// Fails unless each rename takes a name that only the progress has to one that only the file has.
pub fn Renames.check(self, in_progress: [Text], listed: [Entry]) {
  listed_keys = Set.of(listed.map(entry => name_key(entry.name)))
  var saved_keys = Set.of(in_progress.map(name => name_key(name)))
  for key, Rename { old_name, new_name } in @by_old_key {
    if not saved_keys.has(key) { fail RenameError.not_in_progress(old_name) }
    if listed_keys.has(key) { fail RenameError.still_listed(old_name) }
    if not listed_keys.has(name_key(new_name)) { fail RenameError.not_listed(new_name) }
  }

  // Two entries with one name would share their answers.
  for _, rename in @by_old_key {
    if not saved_keys.add(name_key(rename.new_name)) { fail RenameError.taken(rename.new_name) }
  }
}
