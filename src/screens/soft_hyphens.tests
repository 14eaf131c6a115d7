// No screen draws a soft hyphen.
import io
import random
import system { FakeDisk }
import extra/term_ui as ui
import ../app { App }
import ../entries
import ../helpers { contest_of }
import ../keystrokes { down, enter, escape, left }
import ../renames { Renames }
import ../view { Screen, screen_for }

with Fs, Disk, FileInfo, FileControl = FakeDisk.new()

const soft_hyphen = "\u{ad}"

// Puts soft hyphens anywhere, even side by side or at either end.
fn hyphenated(text: Str, edit lots: random.Rng) -> Text {
  var marked = ""
  for c in text.chars {
    while lots.below(4) == 0 { marked.add(soft_hyphen) }
    marked.push_char(c)
  }

  marked + soft_hyphen.repeat(lots.below(2))
}

// Opens four ranked entries just after the first was renamed, and goes to every screen and notice
// that has a name. Returns each screen on the way.
fn tour_of(path: Path, lines: [Text], old_name: Str) -> List<Text> {
  listed = entries.parse(lines.join("\n"))
  judging = contest_of(listed, [(0, 2), (1, 2), (0, 1), (2, 3)])
  app = App.new(path, judging, listed, Renames.of([(copy old_name, copy listed[0].name)]))
  var screen = Screen { app, session: ui.Session.new((80, 24)) }
  (first, second, third) = ("w" + enter, "w" + down + enter, "w" + down + down + enter)
  keys: List<Text> = [
    "",
    "s",
    "a",
    down + enter,
    escape,
    down,
    "u",
    "u",
    left,
    "u",
    left,
    left,
    left,
    third,
    down,
    down,
    "w",
    escape,
    third,
    "w" + down.repeat(3) + enter,
    "u",
    first,
    second,
    third,
  ]
  keys.map(key => screen.press(key))
}

test "soft hyphens aren't drawn, but the progress and the results keep them" {
  lines = "Rain | A qui~et ghost sto~ry. Words: 12500\nThe Light~house Keep~er's Son, Part 12"
  var screen = screen_for(entries.parse(lines.replace("~", soft_hyphen)))
  var plain = screen_for(entries.parse(lines.replace("~", "")))
  cards = screen.press()
  expect not cards.contains(soft_hyphen) and cards == plain.press()
  expect cards.contains("Words: 12500") and cards.contains("Part")

  for keys in [left, "a", escape, "w", escape, down, "s"] {
    expect not screen.press(keys).contains(soft_hyphen)
  }

  name = "The Light~house Keep~er's Son, Part 12".replace("~", soft_hyphen)
  expect io.read_text("stories.txt.ranking.txt").count(name) == 2
  expect io.read_text("stories.txt.progress.json").contains(name)
}

test "every screen is drawn just as it is without soft hyphens, wherever they are" {
  lines: List<Text> = [
    "Rain | A quiet ghost story. Words: 12500",
    "The Lighthouse Keeper's Son, Part 12",
    " Salt |",
    "Low Tide | {"and so on ".repeat(20)}",
  ]

  plain = tour_of("stories.txt", lines, "Slat")
  for text in [
    "Renamed “",
    "You picked",
    "Took back",
    "Withdrew",
    "Reinstated",
    "Saved the",
    "Still settled by",
    "until you reinstate",
    "Can't withdraw",
    "by these answers",
    "Lost to withdrawn",
    "Salt (withdrawn)",
  ] {
    expect plain.any(shown => shown.contains(text))
  }

  var lots = random.new(each(0..30))
  marked = lines.map(line => hyphenated(line, edit lots))
  for at, shown in tour_of("sto\u{ad}ries.txt", marked, hyphenated("Slat", edit lots)) {
    expect shown == plain[at]
  }
}
