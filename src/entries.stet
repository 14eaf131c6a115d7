// Reads the file of entries, which has a line such as `The Lighthouse | A quiet ghost story` for
// each. The note is optional.
import unicode

pub data Entry { name: Text, note: Text = "" }

pub type EntriesError = no_entries | no_name(line: Int) | repeated_name(line: Int, first_line: Int)

pub EntriesError is Shown {
  fn text(self) -> LogLine {
    match self {
      :no_entries => "it has no entries"
      :no_name(line) => "line {line} has a note but no name"
      :repeated_name(line, first_line) => "line {line} repeats the name on line {first_line}"
    }
  }
}

// The byte-order mark, the zero-width space and the word joiner. Other invisible characters can
// change how their neighbors look, as in an emoji or a flag.
fn is_zero_width(c: Char) -> Bool { c is '\u{feff}' | '\u{200b}' | '\u{2060}' }

fn trim(text: Str) -> Str {
  unicode.trim_where(text, c => c.is_space() or is_zero_width(c))
}

// Terminals don't agree on a soft hyphen's width, so one can push the end of its line out of sight.
pub fn without_soft_hyphens(text: Str) -> Text { text.replace("\u{ad}", "") }

// The name and the note for the screen, which are as though the line had no soft hyphens.
pub fn Entry.shown_name(self) -> Text { trim(without_soft_hyphens(@name)) }

pub fn Entry.shown_note(self) -> Text { trim(without_soft_hyphens(@note)) }

// Two names are the same if they differ only in case, or by marks that can't be seen.
pub fn name_key(name: Str) -> Text {
  // Most names can't have those marks, and looking for them is the slow part.
  if name.is_ascii() { return unicode.name_key(name) }

  unicode.name_key(unicode.split_where(name, is_zero_width).join(""))
}

// Names have to differ, since answers are shown and saved by name.
pub spec fn has_distinct_names(entries: [Entry]) -> Bool {
  entries.all_distinct(entry => name_key(entry.name))
}

// The file lists these entries and no others, in any order.
pub spec fn lists_just(listed: [Entry], entries: [Entry]) -> Bool {
  is_permutation(entries, listed) and has_distinct_names(listed)
}

pub fn parse(text: Str) -> List<Entry> {
  claim if succeeds { not result.is_empty() and has_distinct_names(result) }

  // `lines` doesn't end a line at a lone CR.
  with_line_feeds = text.replace("\r\n", "\n").replace("\r", "\n")
  var entries = List<Entry>(), line_by_name = Map<Text, Int>()
  for index, line in with_line_feeds.lines() {
    invariant every entry in entries { line_by_name.has(name_key(entry.name)) }

    if trim(line).is_empty() { continue }

    entry = parse_line(line)
    key = name_key(entry.name)
    if entry.name.is_empty() { fail EntriesError.no_name(index + 1) }
    if line_by_name.get(key) is some(first) { fail EntriesError.repeated_name(index + 1, first) }

    line_by_name[key] = index + 1
    entries.push(entry)
  }

  if entries.is_empty() { fail EntriesError.no_entries }
  entries
}

fn parse_line(line: Str) -> Entry {
  (name, note) = line.cut('|')
  Entry { name: trim(name), note: trim(note else "") }
}
