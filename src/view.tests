// A Session runs the view with no terminal. The tests here are about every screen. Those in
// screens/ each have a subject, and share these helpers.
import io
import system { FakeDisk }
import ./helpers { judged, numbered_entries, shown_names, to_the_end }
import ./keystrokes { down, left, right }

with Fs, Disk, FileInfo, FileControl = FakeDisk.new()

pub data Screen { app: App, session: ui.Session }

pub fn screen_of(judging: Judging, size: (Int, Int) = (80, 24)) -> Screen {
  listed = judging.entries.sorted_by(entry => entry.name[..])
  Screen { app: App.new("stories.txt", judging, listed), session: ui.Session.new(size) }
}

pub fn screen_for(entries: [Entry], size: (Int, Int) = (80, 24)) -> Screen {
  screen_of(Judging.new(entries, 1), size)
}

pub fn finished_screen(entries: [Entry]) -> Screen { screen_of(judged(entries, 1, to_the_end)) }

// Types the keys, and returns the text that's then on the screen.
pub fn Screen.press(edit self, keys: Str = "") -> Text {
  @session.send_keys(keys)
  edit app = @app
  @session.render((edit provider) => with ui.View = edit provider { show(edit app) }).text()
}

pub fn has_row(text: Str, first: Str, then: Str) -> Bool {
  text.lines().any(line => line.cut_text(first).1 is some(rest) and rest.contains(then))
}

// Returns the rows that are inside the panels, up to any scroll bar, with single spaces.
pub fn rows_of(text: Str) -> List<Text> {
  rows = text.replace("┃", "│").lines().filter_map(line => line.split_text("│").get(1))
  rows.map(row => row.words().list().join(" ")).filter(row => not row.is_empty())
}

fn numbered_words(prefix: Str, count: Size) -> Text {
  List.filled_by(count, at => "{prefix}{at.zero_pad(2)}").join(" ")
}

// Returns every word that the screen shows while it's scrolled to the bottom.
fn Screen.words_seen(edit self) -> Set<Text> {
  var seen = Set<Text>(), text = @press()
  loop {
    for word in text.words() { seen.add(word) }
    next = @press(down)
    if next == text { return seen }
    text = next
  }
}

// Returns all that a key did: the screen, the files, and whether the program has quit.
fn effect_of(key: Str, earlier_keys: Str) -> (Text, List<Text>, Bool) {
  files: [Path; 2] = ["stories.txt.progress.json", "stories.txt.ranking.txt"]
  for path in files { io.remove(path) }
  var screen = screen_for(numbered_entries(3))
  _ = screen.press(earlier_keys)
  text = screen.press(key)
  saved = files[..].map(path => if io.exists(path) { io.read_text(path) } else { "" })
  (text, saved, screen.session.has_quit())
}

test "every word of an entry can be brought into view, in the pair and in the ranking" {
  (name_words, note_words) = (each(1, 8, 80), each(0, 8, 80))
  listed = ["a", "b"].map(letter => Entry {
    name: numbered_words("{letter}N", name_words),
    note: numbered_words("{letter}n", note_words),
  })

  var screen = screen_for(listed, each((80, 24), (80, 7), (40, 10)))
  in_pair = screen.words_seen()
  for entry in listed {
    expect "{entry.name} {entry.note}".words().all(word => in_pair.has(word))
  }

  winner = copy screen.app.judging.entries[0]
  _ = screen.press(if shown_names(screen.app.judging).0 == winner.name { left } else { right })
  _ = screen.press("\t")
  in_ranking = screen.words_seen()
  expect "{winner.name} {winner.note}".words().all(word => in_ranking.has(word))
}

test "an entry can't send commands to the terminal" {
  var screen = screen_for(entries.parse("Rain\x1b[2J | \x1b[31m\nSalt"))
  expect not screen.press().contains("\x1b") and not screen.press(left).contains("\x1b")
}

test "the help line has every key, on one row of eighty columns" {
  var screen = screen_for(numbered_entries(2))
  expect has_row(screen.press(each("", left)), "↑ ↓", "a answers  w withdraw  u undo  q quit")
}

test "on every screen, a capital does what its small letter does, and Ctrl-H what Backspace does" {
  earlier_keys = each(left, left.repeat(3)) + each("", "a", "w")
  for letter in "abcdefghijklmnopqrstuvwxyz".chars {
    expect effect_of("{letter}".upper_ascii(), earlier_keys) == effect_of("{letter}", earlier_keys)
  }

  expect effect_of("\x08", earlier_keys) == effect_of("\x7f", earlier_keys)
}

test "any keys can be pressed on a screen of any size" (columns: u8, rows: u8, choices: List<u8>) {
  set_time_limit(120s)
  var screen = screen_for(numbered_entries(4), (Int(columns), Int(rows)))
  _ = screen.press()
  for choice in choices {
    events = screen.session.active_events()
    screen.session.send_event(events[choice % events.size])
    _ = screen.press()
  }
}
