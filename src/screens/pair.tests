// The screen that asks about a pair, and its gauge.
import system { FakeDisk }
import extra/term_ui as ui
import ../entries { Entry }
import ../helpers { numbered_entries, shown_names }
import ../keystrokes { down, left, right, up }
import ../view { has_row, screen_for, show }

with Fs, Disk, FileInfo, FileControl = FakeDisk.new()

test "the pair is shown side by side, with its notes" {
  var screen = screen_for(entries.parse("Rain | about Rain\nSalt | about Salt"))
  (first, second) = shown_names(screen.app.judging)
  text = screen.press()
  expect has_row(text, first, second) and has_row(text, "about {first}", "about {second}")
}

test "the two sides are drawn in the same styles" {
  var app = screen_for(entries.parse("Rain | wet\nSalt | dry")).app
  var session = ui.Session.new((80, 24))
  frame = session.render((edit provider) => with ui.View = edit provider { show(edit app) })
  runs = frame.runs().flat_map(row => copy row)
  (one, other) = each(("Rain", "Salt"), ("wet", "dry"), ("Left", "Right"), ("╭", "╮"))
  styles =
    runs.filter(run => run.text.contains(one) or run.text.contains(other)).map(run => run.style)
  expect not styles.is_empty() and styles.all(style => style == styles[0])
}

test "long notes scroll, and the next pair starts from the top" {
  note = "Beginning {"and so on ".repeat(100)} End"
  var screen = screen_for(numbered_entries(4).map(entry => Entry { ..entry, note }))
  expect not screen.press().contains("End")
  expect screen.press(down.repeat(50)).count("End") == 2
  expect has_row(screen.press(up.repeat(50)), "Beginning", "Beginning")
  expect has_row(screen.press(down.repeat(50) + left), "Beginning", "Beginning")
}

test "a name that's too long for its card scrolls too" {
  text = "Beginning {"and so on ".repeat(100)}"
  var screen = screen_for(entries.parse("{text} End one\n{text} End two"))
  expect screen.press(down.repeat(50)).count("End") == 2
}

test "each arrow picks the entry on its own side" {
  var screen = screen_for(numbered_entries(2))
  (first, second) = shown_names(screen.app.judging)
  (key, winner, loser) = each((left, first, second), (right, second, first))
  text = screen.press(key)
  expect text.contains("1. {winner}") and text.contains("2. {loser}")
  expect text.contains("You picked “{winner}” over “{loser}”")
}

test "u and Backspace take back the last answer" {
  var screen = screen_for(numbered_entries(9))
  _ = screen.press(left)
  (first, second) = shown_names(screen.app.judging)
  text = screen.press(right + each("u", "\x7f"))
  expect screen.app.judging.answers.given.size == 1 and has_row(text, first, second)
  expect text.contains("Took back “{second}” over “{first}”")
}

test "u says so if there's nothing to take back" {
  var screen = screen_for(numbered_entries(2))
  expect screen.press("u").contains("There's no answer to take back")
}

test "the gauge follows answers and undos" {
  var screen = screen_for(numbered_entries(40))
  expect has_row(screen.press(), "0 answered", "about 160 to go")
  expect has_row(screen.press(left.repeat(80)), "80 answered", "about 80 to go")
  expect has_row(screen.press("u"), "79 answered", "about 81 to go")
}

test "the gauge's bar fills from the left, in step with the answers" {
  answered = each(0, 16, 80, 144)
  var screen = screen_for(numbered_entries(40))
  text = screen.press(left.repeat(answered))
  bar = text.words().first_where(word => word.contains("░")) else panic("there's no bar")
  (filled, width) = (bar.count("█"), bar.char_count())
  expect bar == "█".repeat(filled) + "░".repeat(width - filled)
  expect (filled * 160 - width * answered).abs() < 160
}
