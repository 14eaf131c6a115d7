// Finds an entry's number by its name. Names match as `name_key` says, so capitals don't count.
import ./entries { Entry, name_key }

pub type NameIndex { pub readonly number_by_key: Map<Text, Size> }

pub spec fn is_named(entries: [Entry], number: Int, name: Str) -> Bool {
  0 <= number < entries.size and name_key(entries[number].name) == name_key(name)
}

pub spec fn are_named(entries: [Entry], numbers: [Size], names: [Text]) -> Bool {
  numbers.size == names.size and every at, name in names { is_named(entries, numbers[at], name) }
}

// Each of these names, and no other, leads to a position where it's listed.
pub spec fn NameIndex.is_of_names(self, names: [Text]) -> Bool {
  (every name in names { @number_by_key.has(name_key(name)) })
    and every key, number in @number_by_key {
      number < names.size and name_key(names[number]) == key
    }
}

// The same, for the names of these entries.
pub spec fn NameIndex.is_of(self, entries: [Entry]) -> Bool {
  (every entry in entries { @number_by_key.has(name_key(entry.name)) })
    and every key, number in @number_by_key {
      number < entries.size and name_key(entries[number].name) == key
    }
}

pub fn NameIndex.of_names(names: [Text]) -> NameIndex {
  claim result.is_of_names(names)

  NameIndex.of_keys(names.map(name => name_key(name)))
}

pub fn NameIndex.of(entries: [Entry]) -> NameIndex {
  claim result.is_of(entries)

  NameIndex.of_keys(entries.map(entry => name_key(entry.name)))
}

fn NameIndex.of_keys(take keys: List<Text>) -> NameIndex {
  claim every key in keys { result.number_by_key.has(key) }
  claim every key, number in result.number_by_key { number < keys.size and keys[number] == key }

  var number_by_key = Map<Text, Size>()
  number_by_key.reserve(keys.size)
  for number, key in take keys { number_by_key[key] = number }
  NameIndex { number_by_key }
}

pub fn NameIndex.find(self, name: Str) -> Size? { @number_by_key.get(name_key(name)) }
