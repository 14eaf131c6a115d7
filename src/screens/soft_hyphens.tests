// No screen draws a soft hyphen.
import io
import random
import system { FakeDisk }
import extra/term_ui as ui
import ../app { App }
import ../entries
import ../helpers { contest_of }
import ../keystrokes { down, enter, escape, left }
import ../renames { Renames }
import ../view { Screen, screen_for }

with Fs, Disk, FileInfo, FileControl = FakeDisk.new()

const soft_hyphen = "\u{ad}"

// Puts soft hyphens anywhere, even side by side or at either end.
fn hyphenated(text: Str, edit lots: random.Rng) -> Text {
  var marked = ""
  for c in text.chars {
    while lots.below(4) == 0 { marked.add(soft_hyphen) }
    marked.push_char(c)
  }

  marked + soft_hyphen.repeat(lots.below(2))
}

// Withdraws or reinstates the entry on this line of the file, counting from 1.
fn toggle_line(line: Size) -> Text { "w" + down.repeat(line - 1) + enter }

// The way to every screen and notice that has a name. Each stop has its keys, and what they show.
const tour: List<(Text, Text)> = [
  // The ranking, and a correction that's refused.
  ("", "Renamed “Slat” to “Rain”"),
  ("s", "Saved the results"),
  ("a", "Answers, newest first"),
  (down + enter, "Still settled by"),
  (escape, "Why it's number 1"),
  (down, "Why it's number 2"),

  // Every entry's card, on the way back from the ranking and to it again.
  ("u", "Took back “Salt” over “Low Tide”"),
  ("u", "Took back “Rain” over “The Lighthouse"),
  (left, "You picked “Rain” over “The Lighthouse"),
  ("u", "Took back “Rain” over “The Lighthouse"),
  (left, "3 answered"),
  (left, "You picked “Salt” over “Low Tide”"),
  (left, "Ranked in 4 answers"),

  // The places on both sides of a withdrawn entry.
  (toggle_line(3), "Withdrew “Salt”"),
  (down, "Above Low Tide, by these answers"),
  (down, "Lost to withdrawn Salt"),
  ("w", "Salt (withdrawn)"),
  (escape, "Why it's number 3"),
  (toggle_line(3), "Reinstated “Salt”"),

  // What's refused because of withdrawals.
  (toggle_line(4), "Withdrew “Low Tide”"),
  ("u", "until you reinstate the withdrawn"),
  (toggle_line(1), "Withdrew “Rain”"),
  (toggle_line(2), "It's the only entry remaining"),
  (toggle_line(3), "Can't withdraw “Salt”"),
]

// Opens four ranked entries just after the first was renamed, and returns the screen at each stop.
fn tour_of(path: Path, lines: [Text], old_name: Str) -> List<Text> {
  listed = entries.parse(lines.join("\n"))
  judging = contest_of(listed, [(0, 2), (1, 2), (0, 1), (2, 3)])
  app = App.new(path, judging, listed, Renames.of([(copy old_name, copy listed[0].name)]))
  var screen = Screen { app, session: ui.Session.new((80, 24)) }
  tour.map(((keys, _)) => screen.press(keys))
}

test "soft hyphens aren't drawn, but the progress and the results keep them" {
  lines = "Rain | A qui~et ghost sto~ry. Words: 12500\nThe Light~house Keep~er's Son, Part 12"
  var screen = screen_for(entries.parse(lines.replace("~", soft_hyphen)))
  var plain = screen_for(entries.parse(lines.replace("~", "")))
  cards = screen.press()
  expect not cards.contains(soft_hyphen) and cards == plain.press()
  expect cards.contains("Words: 12500") and cards.contains("Part")

  for keys in [left, "a", escape, "w", escape, down, "s"] {
    expect not screen.press(keys).contains(soft_hyphen)
  }

  name = "The Light~house Keep~er's Son, Part 12".replace("~", soft_hyphen)
  expect io.read_text("stories.txt.ranking.txt").count(name) == 2
  expect io.read_text("stories.txt.progress.json").contains(name)
}

test "every screen is drawn just as it is without soft hyphens, wherever they are" {
  lines: List<Text> = [
    "Rain | A quiet ghost story. Words: 12500",
    "The Lighthouse Keeper's Son, Part 12",
    " Salt |",
    "Low Tide | {"and so on ".repeat(20)}",
  ]

  plain = tour_of("stories.txt", lines, "Slat")
  for at, (_, expected) in tour { expect plain[at].contains(expected) }

  var lots = random.new(each(0..30))
  marked = lines.map(line => hyphenated(line, edit lots))
  for at, shown in tour_of("sto\u{ad}ries.txt", marked, hyphenated("Slat", edit lots)) {
    expect shown == plain[at]
  }
}
