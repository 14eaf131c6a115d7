// A Session runs the view with no terminal.
import io
import random
import system { FakeDisk }
import ./helpers { contest_of, judged, numbered_entries, shown_names, three_after, to_the_end }
import ./renames { Renames }

const up = "\x1b[A"
const down = "\x1b[B"
const left = "\x1b[D"
const right = "\x1b[C"
const enter = "\r"
const escape = "\x1b"

with Fs, Disk, FileInfo, FileControl = FakeDisk.new()

type Screen { app: App, session: ui.Session }

fn screen_of(judging: Judging, size: (Int, Int) = (80, 24)) -> Screen {
  listed = judging.entries.sorted_by(entry => entry.name[..])
  Screen { app: App.new("stories.txt", judging, listed), session: ui.Session.new(size) }
}

fn screen_for(entries: [Entry], size: (Int, Int) = (80, 24)) -> Screen {
  screen_of(Judging.new(entries, 1), size)
}

fn finished_screen(entries: [Entry]) -> Screen { screen_of(judged(entries, 1, to_the_end)) }

// Types the keys, and returns the text that's then on the screen.
fn Screen.press(edit self, keys: Str = "") -> Text {
  @session.send_keys(keys)
  edit app = @app
  @session.render((edit provider) => with ui.View = edit provider { show(edit app) }).text()
}

fn has_row(text: Str, first: Str, then: Str) -> Bool {
  text.lines().any(line => line.cut_text(first).1 is some(rest) and rest.contains(then))
}

test "the pair is shown side by side, with its notes" {
  var screen = screen_for(entries.parse("Rain | about Rain\nSalt | about Salt"))
  (first, second) = shown_names(screen.app.judging)
  text = screen.press()
  expect has_row(text, first, second) and has_row(text, "about {first}", "about {second}")
}

test "the two sides are drawn in the same styles" {
  var app = screen_for(entries.parse("Rain | wet\nSalt | dry")).app
  var session = ui.Session.new((80, 24))
  frame = session.render((edit provider) => with ui.View = edit provider { show(edit app) })
  runs = frame.runs().flat_map(row => copy row)
  (one, other) = each(("Rain", "Salt"), ("wet", "dry"), ("Left", "Right"), ("╭", "╮"))
  styles =
    runs.filter(run => run.text.contains(one) or run.text.contains(other)).map(run => run.style)
  expect not styles.is_empty() and styles.all(style => style == styles[0])
}

test "long notes scroll, and the next pair starts from the top" {
  note = "Beginning {"and so on ".repeat(100)} End"
  var screen = screen_for(numbered_entries(4).map(entry => Entry { ..entry, note }))
  expect not screen.press().contains("End")
  expect screen.press(down.repeat(50)).count("End") == 2
  expect has_row(screen.press(up.repeat(50)), "Beginning", "Beginning")
  expect has_row(screen.press(down.repeat(50) + left), "Beginning", "Beginning")
}

test "a name that's too long for its card scrolls too" {
  text = "Beginning {"and so on ".repeat(100)}"
  var screen = screen_for(entries.parse("{text} End one\n{text} End two"))
  expect screen.press(down.repeat(50)).count("End") == 2
}

fn numbered_words(prefix: Str, count: Size) -> Text {
  List.filled_by(count, at => "{prefix}{at.zero_pad(2)}").join(" ")
}

// Returns every word that the screen shows while it's scrolled to the bottom.
fn Screen.words_seen(edit self) -> Set<Text> {
  var seen = Set<Text>(), text = @press()
  loop {
    for word in text.words() { seen.add(word) }
    next = @press(down)
    if next == text { return seen }
    text = next
  }
}

test "every word of an entry can be brought into view, in the pair and in the ranking" {
  (name_words, note_words) = (each(1, 8, 80), each(0, 8, 80))
  listed = ["a", "b"].map(letter => Entry {
    name: numbered_words("{letter}N", name_words),
    note: numbered_words("{letter}n", note_words),
  })

  var screen = screen_for(listed, each((80, 24), (80, 7), (40, 10)))
  in_pair = screen.words_seen()
  for entry in listed {
    expect "{entry.name} {entry.note}".words().all(word => in_pair.has(word))
  }

  winner = copy screen.app.judging.entries[0]
  _ = screen.press(if shown_names(screen.app.judging).0 == winner.name { left } else { right })
  _ = screen.press("\t")
  in_ranking = screen.words_seen()
  expect "{winner.name} {winner.note}".words().all(word => in_ranking.has(word))
}

test "each arrow picks the entry on its own side" {
  var screen = screen_for(numbered_entries(2))
  (first, second) = shown_names(screen.app.judging)
  (key, winner, loser) = each((left, first, second), (right, second, first))
  text = screen.press(key)
  expect text.contains("1. {winner}") and text.contains("2. {loser}")
  expect text.contains("You picked “{winner}” over “{loser}”")
}

test "u and Backspace take back the last answer" {
  var screen = screen_for(numbered_entries(9))
  _ = screen.press(left)
  (first, second) = shown_names(screen.app.judging)
  text = screen.press(right + each("u", "\x7f"))
  expect screen.app.judging.answers.given.size == 1 and has_row(text, first, second)
  expect text.contains("Took back “{second}” over “{first}”")
}

test "the last answer can be taken back from the ranking" {
  var screen = finished_screen(numbered_entries(9))
  expect screen.press().contains("Ranked in") and screen.press("u").contains("Which is better?")
}

test "u says so if there's nothing to take back" {
  var screen = screen_for(numbered_entries(2))
  expect screen.press("u").contains("There's no answer to take back")
}

test "the gauge follows answers and undos" {
  var screen = screen_for(numbered_entries(40))
  expect has_row(screen.press(), "0 answered", "about 160 to go")
  expect has_row(screen.press(left.repeat(80)), "80 answered", "about 80 to go")
  expect has_row(screen.press("u"), "79 answered", "about 81 to go")
}

test "the gauge's bar fills from the left, in step with the answers" {
  answered = each(0, 16, 80, 144)
  var screen = screen_for(numbered_entries(40))
  text = screen.press(left.repeat(answered))
  bar = text.words().first_where(word => word.contains("░")) else panic("there's no bar")
  (filled, width) = (bar.count("█"), bar.char_count())
  expect bar == "█".repeat(filled) + "░".repeat(width - filled)
  expect (filled * 160 - width * answered).abs() < 160
}

test "browsing the ranking shows the answers behind each place" {
  var screen = finished_screen(numbered_entries(40))
  first = screen.press()
  expect first.contains("Why it's number 1") and has_row(first, "▸ Beat", "2. Story 002")
  expect not first.contains("Lost to")

  last = screen.press(down.repeat(50))
  expect last.contains("Why it's number 40") and has_row(last, "▸ Lost to", "39. Story 039")
  expect not last.contains("Beat")
}

// Words the answers about one of the `numbered_entries`, from the lines of the results file.
fn answers_in_report(report: Str, name: Str) -> List<Text> {
  var rows = List<Text>()
  for line in report.lines() {
    [number, winner, _, loser, _] = line.replace("”", "“").split_text("“").list() else continue
    if winner != name and loser != name { continue }

    (verb, opponent) = if winner == name { ("Beat", loser) } else { ("Lost to", winner) }
    place = opponent.trim_prefix("Story ").to_int() else panic("{opponent} has no number")
    rows.push("{verb} {place}. {opponent} (answer {number.trim_chars(ascii_set(" ."))})")
  }

  rows
}

fn answers_on_screen(text: Str) -> List<Text> {
  panel = text.lines().filter_map(line => line.cut_text("│ │").1)
  panel
    .filter(row => row.contains("(answer"))
    .map(row => row.words().filter(word => word != "▸" and word != "│").join(" "))
}

test "every place shows the same answers as the results file, by the same numbers" {
  listed = numbered_entries(12)
  var screen = finished_screen(listed), text = screen.press("s")
  report = io.read_text("stories.txt.ranking.txt")
  for entry in listed {
    expected = answers_in_report(report, entry.name)
    expect not expected.is_empty() and answers_on_screen(text).sorted() == expected.sorted()
    text = screen.press(down)
  }
}

test "Tab moves to the answers, which scroll down to the note" {
  note = "{"and so on ".repeat(100)} End"
  var screen = finished_screen(numbered_entries(4).map(entry => Entry { ..entry, note }))
  expect not screen.press().contains("End")
  text = screen.press("\t" + down.repeat(50))
  expect text.contains("End") and text.contains("Why it's number 1")
  expect has_row(screen.press("\t" + down), "▸ Lost to", "1. Story 001")
}

test "a narrow screen wraps an opponent's name, and doesn't hide it" {
  var screen = finished_screen(entries.parse("Rain\nThe Very Long Way Round to Ithaca"))
  screen.session.resize((44, 20))
  panel = screen.press().lines().filter_map(line => line.cut_text("│ │").1)
  expect panel.any(row => row.contains("Ithaca"))
}

test "the panel shows the chain through a withdrawn entry, for the places on both sides of it" {
  var judging = three_after([("Rain", "Salt"), ("Salt", "Tide")])
  judging.withdraw(1)
  var screen = screen_of(judging)
  (keys, verb, number) = each(("", "Beat", 1), (down, "Lost to", 2))
  text = screen.press(keys)
  expect text.contains("1. Rain") and text.contains("2. Tide")
  expect has_row(text, verb, "withdrawn Salt (answer {number})")
  expect text.contains("▸ 1. “Rain” over “Salt” (withdrawn)")
  expect text.contains("▸ 2. “Salt” (withdrawn) over “Tide”")
}

test "a single entry goes straight to the ranking" {
  var screen = screen_for(numbered_entries(1))
  expect screen.press().contains("It's the only entry.")
}

test "an entry can't send commands to the terminal" {
  var screen = screen_for(entries.parse("Rain\x1b[2J | \x1b[31m\nSalt"))
  expect not screen.press().contains("\x1b") and not screen.press(left).contains("\x1b")
}

// Returns the rows that are inside the panels, up to any scroll bar, with single spaces.
fn rows_of(text: Str) -> List<Text> {
  rows = text.replace("┃", "│").lines().filter_map(line => line.split_text("│").get(1))
  rows.map(row => row.words().list().join(" ")).filter(row => not row.is_empty())
}

test "pressing a lists the selected entry's answers, and takes back one that no others settle" {
  var screen = screen_of(three_after([("Rain", "Tide"), ("Salt", "Tide"), ("Rain", "Salt")]))
  listed = rows_of(screen.press(down + down + "a"))
  expect listed == ["2. “Salt” over “Tide”", "1. “Rain” over “Tide”"]

  refused = screen.press(down + enter)
  expect refused.contains("Can't take back “Rain” over “Tide”")
  expect rows_of(refused) == listed + ["3. “Rain” over “Salt”", "2. “Salt” over “Tide”"]
  expect not io.exists("stories.txt.progress.json")

  text = screen.press(up + enter)
  expect rows_of(text) == ["Tide"] and has_row(text, "Tide", "Salt")
  expect text.contains("2 answered") and text.contains("Took back “Salt” over “Tide”")
  expect rows_of(screen.press(left + "s")) == ["1. Rain", "2. Tide", "3. Salt"]
  expect io.read_text("stories.txt.ranking.txt")
    .ends_with("1. “Rain” over “Tide”\n2. “Rain” over “Salt”\n3. “Tide” over “Salt”\n")
}

test "while judging, pressing a lists every answer, scrolls, and starts from the top each time" {
  var screen = screen_for(numbered_entries(40))
  top = screen.press(left.repeat(60) + "a")
  expect rows_of(top)[0].starts_with("60. ")
  expect rows_of(screen.press(down.repeat(70))).last() is some(row) and row.starts_with("1. ")
  _ = screen.press(escape)
  expect screen.press("a") == top and screen.press(enter).contains("59 answered")
}

test "a chain that's too long for the screen scrolls" {
  var pairs: List<(Size, Size)> = [(0, 29)]
  for loser in 1..30 { pairs.push((loser - 1, loser)) }
  var screen = screen_of(contest_of(numbered_entries(30), pairs))
  expect not screen.press("a" + down + enter).contains("Story 029")
  expect screen.press("\t" + down.repeat(30)).contains("30. “Story 029” over “Story 030”")
  expect screen.press(escape).contains("Why it's number 1")
}

test "pressing a says so if there are no answers" {
  var screen = screen_for(numbered_entries(2))
  expect screen.press("a").contains("There are no answers")
}

test "w lists the entries in the file's order, and Enter withdraws or reinstates the chosen one" {
  var screen = screen_for(numbered_entries(40))
  before = screen.press(left.repeat(60))
  names = numbered_entries(40).map(entry => copy entry.name)
  expect rows_of(screen.press("w"))[..15] == names[..15]

  text = screen.press(down.repeat(50) + enter)
  expect text.contains("Withdrew “Story 040”") and text.contains("60 answered")
  expect rows_of(screen.press("w" + down.repeat(50))).last_items(2)
    == ["Story 039", "Story 040 (withdrawn)"]

  after = screen.press(enter)
  expect after.contains("Reinstated “Story 040”")
  expect after.cut_text("to go").0 == before.cut_text("to go").0
}

test "the last entry remaining can't be withdrawn" {
  var screen = screen_for(entries.parse("Rain\nSalt"))
  expect rows_of(screen.press("w" + enter)) == ["1. Salt"]
  saved = io.read_text("stories.txt.progress.json")
  text = screen.press("w" + down + enter)
  expect text.contains("Can't withdraw “Salt”") and rows_of(text) == ["Rain (withdrawn)", "Salt"]
  expect io.read_text("stories.txt.progress.json") == saved
}

test "a withdrawn entry's answers can't be taken back until it's reinstated" {
  var screen = screen_of(three_after([("Rain", "Salt"), ("Salt", "Tide")]))
  keys = each("u", "a" + enter)
  expect rows_of(screen.press("w" + down + enter)) == ["1. Rain", "2. Tide"]
  before = copy screen.app.judging
  expect screen.press(keys).contains("until you reinstate the withdrawn “Salt”")
  expect screen.app.judging == before

  _ = screen.press(escape)
  expect rows_of(screen.press("w" + down + enter)) == ["1. Rain", "2. Salt", "3. Tide"]
  expect screen.press(keys).contains("1 answered")
}

test "Enter in a list changes nothing if it can't be saved, or the progress was changed elsewhere" {
  var screen = screen_for(numbered_entries(9))
  _ = screen.press("w" + enter + left)
  list = screen.press(each("a", "w", "w" + down))
  before = copy screen.app.judging
  if each(true, false) {
    io.save("stories.txt.progress.json", "edited")
  } else {
    Disk.denied = ["stories.txt.progress.json"]
  }

  text = screen.press(enter)
  expect text.contains("it didn't count") and rows_of(text) == rows_of(list)
  expect screen.app.judging == before
}

test "the results are out of date just when a file that can be read differs from them" {
  var screen = finished_screen(numbered_entries(4))
  expect not screen.press("s").contains("out of date")
  saved = io.read("stories.txt.ranking.txt")
  edits: List<List<u8>> = [[], [0xff], concat([saved, "\n"]), saved.replace("001", "00l")]
  io.save("stories.txt.ranking.txt", edits[each(0..4)])
  expect screen.press(down).contains("The saved results are out of date")

  match each("put back", "removed", "unreadable") {
    "put back" => io.save("stories.txt.ranking.txt", saved)
    "removed" => io.remove("stories.txt.ranking.txt")
    else => Disk.denied = ["stories.txt.ranking.txt"]
  }

  expect not screen.press(down).contains("out of date")
}

test "the help line has every key, on one row of eighty columns" {
  var screen = screen_for(numbered_entries(2))
  expect has_row(screen.press(each("", left)), "↑ ↓", "a answers  w withdraw  u undo  q quit")
}

test "no other key acts in a list, and Esc goes back to the same screen" {
  var screen = screen_for(numbered_entries(9))
  _ = screen.press(left.repeat(each(3, 19)) + down)
  screen.app.close_list()
  before = screen.press()
  list = screen.press(each("a", "w"))
  expect list != before and screen.press(left + right + "u\x7fsaw") == list
  expect screen.press(escape) == before and not io.exists("stories.txt.ranking.txt")
}

type Step = pick_left | pick_right | undo | reopen
type Steps = List<Step> where it.size <= 20

// Returns the numbers of the `numbered_entries` in the pair from left to right, or else in the
// ranking from top to bottom.
fn shown_stories(text: Str) -> List<Int> {
  rows = text.lines().filter(line => line.contains("│")).map(line => line.cut_text("│ │").0)
  rows.flat_map(row => row.split_text("Story ").filter_map(rest => rest.first_bytes(3).to_int()))
}

fn leads_down(standing: [(Int, Int)], from: Int, to: Int) -> Bool {
  standing.any(
    ((winner, loser)) => winner == from and (loser == to or leads_down(standing, loser, to))
  )
}

// The proofs stop short of the screen and the keys, so this judge goes by those alone.
fn check_against_plain_list(steps: [Step]) {
  listed = numbered_entries(4)
  var screen = screen_for(listed), standing = List<(Int, Int)>(), asked = List<List<Int>>()
  storage.save_progress("stories.txt", screen.app.judging)
  for step in steps {
    pair = shown_stories(screen.press())
    match step {
      :pick_left | :pick_right => {
        _ = screen.press(if step is :pick_left { left } else { right })
        if pair is [on_left, on_right] {
          standing.push(if step is :pick_left { (on_left, on_right) } else { (on_right, on_left) })
          asked.push(pair)
        }
      }
      :undo => {
        _ = standing.pop()
        expect shown_stories(screen.press("u")) == (asked.pop() else pair)
      }
      :reopen => {
        saved = storage.load_progress("stories.txt", listed.reversed())
        screen.app = App.new("stories.txt", saved, listed.reversed())
        expect shown_stories(screen.press()) == pair
      }
    }

    text = screen.press()
    shown = shown_stories(text)
    if shown is [a, b] {
      expect text.contains("{standing.size} answered")
      expect not leads_down(standing, a, b) and not leads_down(standing, b, a)
    } else {
      expect text.contains("Ranked in {standing.size} answers") and shown.sorted() == [1, 2, 3, 4]
      expect standing.all(
        ((winner, loser)) => shown.find_where(story => story == winner or story == loser)
          == shown.find(winner)
      )
    }
  }
}

test "what's on the screen agrees with a plain list of the judge's answers" (steps: Steps) {
  check_against_plain_list(steps)
}

// A quick run has only a few generated lists, which may never get as far as the ranking.
test "the screen agrees with a plain list of answers all the way to the ranking, and back" {
  picks = List.filled_by(5, _ => each(Step.pick_left, :pick_right))
  check_against_plain_list(picks + [:reopen] + List.filled(6, Step.undo))
}

type Turn { is_second_window: Bool, step: Step }
type Turns = List<Turn> where it.size <= 20

// No lock is taken here. The other window stands for anything that changes the progress file.
test "a key counts just when its window has seen all that's saved" (turns: Turns) {
  listed = numbered_entries(20)
  var windows = List.filled_by(2, _ => screen_for(listed))
  storage.save_progress("stories.txt", windows[0].app.judging)
  for Turn { is_second_window, step } in turns {
    edit window = windows[if is_second_window { 1 } else { 0 }]
    var saved = storage.load_progress("stories.txt", listed), shown = copy window.app.judging
    is_up_to_date = shown == saved
    match step {
      :pick_left | :pick_right => {
        _ = window.press(if step is :pick_left { left } else { right })
        if is_up_to_date {
          saved.pick(if step is :pick_left { :left } else { :right })
        }
      }
      :undo => {
        _ = window.press("u")
        if is_up_to_date and not saved.answers.given.is_empty() { saved.take_back() }
      }
      :reopen => window.app = App.new("stories.txt", saved, listed)
    }

    if is_up_to_date or step is :reopen { shown = saved }
    expect storage.load_progress("stories.txt", listed) == saved and window.app.judging == shown
  }
}

// A save that fails may still have reached the file, which isn't someone else's change.
test "whichever of the disk's calls fails, the judge can carry on once it works again" {
  listed = numbered_entries(9)
  var screen = screen_for(listed)
  _ = screen.press(left)
  for key in [each(left, "u"), right] {
    Disk.failing_calls = [each(0..25)]
    _ = screen.press(key)
  }

  Disk.failing_calls = []
  expect screen.press(left).contains("You picked")
  expect storage.load_progress("stories.txt", listed) == screen.app.judging
}

test "any keys can be pressed on a screen of any size" (columns: u8, rows: u8, choices: List<u8>) {
  set_time_limit(120s)
  var screen = screen_for(numbered_entries(4), (Int(columns), Int(rows)))
  _ = screen.press()
  for choice in choices {
    events = screen.session.active_events()
    screen.session.send_event(events[choice % events.size])
    _ = screen.press()
  }
}

const soft_hyphen = "\u{ad}"

test "soft hyphens aren't drawn, but the progress and the results keep them" {
  lines = "Rain | A qui~et ghost sto~ry. Words: 12500\nThe Light~house Keep~er's Son, Part 12"
  var screen = screen_for(entries.parse(lines.replace("~", soft_hyphen)))
  var plain = screen_for(entries.parse(lines.replace("~", "")))
  cards = screen.press()
  expect not cards.contains(soft_hyphen) and cards == plain.press()
  expect cards.contains("Words: 12500") and cards.contains("Part")

  for keys in [left, "a", escape, "w", escape, down, "s"] {
    expect not screen.press(keys).contains(soft_hyphen)
  }

  name = "The Light~house Keep~er's Son, Part 12".replace("~", soft_hyphen)
  expect io.read_text("stories.txt.ranking.txt").count(name) == 2
  expect io.read_text("stories.txt.progress.json").contains(name)
}

// Puts soft hyphens anywhere, even side by side or at either end.
fn hyphenated(text: Str, edit lots: random.Rng) -> Text {
  var marked = ""
  for c in text.chars {
    while lots.below(4) == 0 { marked.add(soft_hyphen) }
    marked.push_char(c)
  }

  marked + soft_hyphen.repeat(lots.below(2))
}

// Opens four ranked entries just after the first was renamed, and goes to every screen and notice
// that has a name. Returns each screen on the way.
fn tour_of(path: Path, lines: [Text], old_name: Str) -> List<Text> {
  listed = entries.parse(lines.join("\n"))
  judging = contest_of(listed, [(0, 2), (1, 2), (0, 1), (2, 3)])
  app = App.new(path, judging, listed, Renames.of([(copy old_name, copy listed[0].name)]))
  var screen = Screen { app, session: ui.Session.new((80, 24)) }
  (first, second, third) = ("w" + enter, "w" + down + enter, "w" + down + down + enter)
  keys: List<Text> = [
    "",
    "s",
    "a",
    down + enter,
    escape,
    down,
    "u",
    "u",
    left,
    "u",
    left,
    left,
    left,
    third,
    down,
    down,
    "w",
    escape,
    third,
    "w" + down.repeat(3) + enter,
    "u",
    first,
    second,
    third,
  ]
  keys.map(key => screen.press(key))
}

test "every screen is drawn just as it is without soft hyphens, wherever they are" {
  lines: List<Text> = [
    "Rain | A quiet ghost story. Words: 12500",
    "The Lighthouse Keeper's Son, Part 12",
    " Salt |",
    "Low Tide | {"and so on ".repeat(20)}",
  ]

  plain = tour_of("stories.txt", lines, "Slat")
  for text in [
    "Renamed “",
    "You picked",
    "Took back",
    "Withdrew",
    "Reinstated",
    "Saved the",
    "Still settled by",
    "until you reinstate",
    "Can't withdraw",
    "by these answers",
    "Lost to withdrawn",
    "Salt (withdrawn)",
  ] {
    expect plain.any(shown => shown.contains(text))
  }

  var lots = random.new(each(0..30))
  marked = lines.map(line => hyphenated(line, edit lots))
  for at, shown in tour_of("sto\u{ad}ries.txt", marked, hyphenated("Slat", edit lots)) {
    expect shown == plain[at]
  }
}

// Returns all that a key did: the screen, the files, and whether the program has quit.
fn effect_of(key: Str, earlier_keys: Str) -> (Text, List<Text>, Bool) {
  files: [Path; 2] = ["stories.txt.progress.json", "stories.txt.ranking.txt"]
  for path in files { io.remove(path) }
  var screen = screen_for(numbered_entries(3))
  _ = screen.press(earlier_keys)
  text = screen.press(key)
  saved = files[..].map(path => if io.exists(path) { io.read_text(path) } else { "" })
  (text, saved, screen.session.has_quit())
}

test "on every screen, a capital does what its small letter does, and Ctrl-H what Backspace does" {
  earlier_keys = each(left, left.repeat(3)) + each("", "a", "w")
  for letter in "abcdefghijklmnopqrstuvwxyz".chars {
    expect effect_of("{letter}".upper_ascii(), earlier_keys) == effect_of("{letter}", earlier_keys)
  }

  expect effect_of("\x08", earlier_keys) == effect_of("\x7f", earlier_keys)
}
