// The finished ranking, and the answers behind each place.
import io
import system { FakeDisk }
import ../entries { Entry }
import ../helpers { numbered_entries, ranked_four, three_after }
import ../keystrokes { down, enter }
import ../view { finished_screen, has_row, screen_for, screen_of }

with Fs, Disk, FileInfo, FileControl = FakeDisk.new()

// Words the answers about one of the `numbered_entries`, from the lines of the results file.
fn answers_in_report(report: Str, name: Str) -> List<Text> {
  var rows = List<Text>()
  for line in report.lines() {
    [number, winner, _, loser, _] = line.replace("”", "“").split_text("“").list() else continue
    if winner != name and loser != name { continue }

    (verb, opponent) = if winner == name { ("Beat", loser) } else { ("Lost to", winner) }
    place = opponent.trim_prefix("Story ").to_int() else panic("{opponent} has no number")
    rows.push("{verb} {place}. {opponent} (answer {number.trim_chars(ascii_set(" ."))})")
  }

  rows
}

fn answers_on_screen(text: Str) -> List<Text> {
  panel = text.lines().filter_map(line => line.cut_text("│ │").1)
  panel
    .filter(row => row.contains("(answer"))
    .map(row => row.words().filter(word => word != "▸" and word != "│").join(" "))
}

test "a single entry goes straight to the ranking" {
  var screen = screen_for(numbered_entries(1))
  expect screen.press().contains("It's the only entry.")
}

test "browsing the ranking shows the answers behind each place" {
  var screen = finished_screen(numbered_entries(40))
  first = screen.press()
  expect first.contains("Why it's number 1") and has_row(first, "▸ Beat", "2. Story 002")
  expect not first.contains("Lost to")

  last = screen.press(down.repeat(50))
  expect last.contains("Why it's number 40") and has_row(last, "▸ Lost to", "39. Story 039")
  expect not last.contains("Beat")
}

test "every place shows the same answers as the results file, by the same numbers" {
  listed = numbered_entries(12)
  var screen = finished_screen(listed), text = screen.press("s")
  report = io.read_text("stories.txt.ranking.txt")
  for entry in listed {
    expected = answers_in_report(report, entry.name)
    expect not expected.is_empty() and answers_on_screen(text).sorted() == expected.sorted()
    text = screen.press(down)
  }
}

test "the panel shows the chain through a withdrawn entry, for the places on both sides of it" {
  var judging = three_after([("Rain", "Salt"), ("Salt", "Tide")])
  judging.withdraw(1)
  var screen = screen_of(judging)
  (keys, verb, number) = each(("", "Beat", 1), (down, "Lost to", 2))
  text = screen.press(keys)
  expect text.contains("1. Rain") and text.contains("2. Tide")
  expect has_row(text, verb, "withdrawn Salt (answer {number})")
  expect text.contains("▸ 1. “Rain” over “Salt” (withdrawn)")
  expect text.contains("▸ 2. “Salt” (withdrawn) over “Tide”")
}

test "withdrawn entries are named in a refused undo, in the results and in the last one's panel" {
  var screen = screen_of(ranked_four(), (100, 24))
  _ = screen.press("w" + down.repeat(2) + enter + "w" + down + enter)
  expect screen.press("u")
    .contains("Can't take back that answer until you reinstate the withdrawn “Salt” and “Tide”")

  _ = screen.press("s")
  expect io.read_text("stories.txt.ranking.txt")
    .starts_with("Ranking, best first\n1. Rain | Wet\n2. Wind\n\nWithdrawn\nTide\nSalt\n\n")

  text = screen.press("w" + down.repeat(3) + enter)
  expect text.contains("It's the only entry remaining.")
  expect has_row(text, "Beat", "withdrawn Salt (answer 2)")
}

test "Tab moves to the answers, which scroll down to the note" {
  note = "{"and so on ".repeat(100)} End"
  var screen = finished_screen(numbered_entries(4).map(entry => Entry { ..entry, note }))
  expect not screen.press().contains("End")
  text = screen.press("\t" + down.repeat(50))
  expect text.contains("End") and text.contains("Why it's number 1")
  expect has_row(screen.press("\t" + down), "▸ Lost to", "1. Story 001")
}

test "a narrow screen wraps an opponent's name, and doesn't hide it" {
  var screen = finished_screen(entries.parse("Rain\nThe Very Long Way Round to Ithaca"))
  screen.session.resize((44, 20))
  panel = screen.press().lines().filter_map(line => line.cut_text("│ │").1)
  expect panel.any(row => row.contains("Ithaca"))
}

test "the last answer can be taken back from the ranking" {
  var screen = finished_screen(numbered_entries(9))
  expect screen.press().contains("Ranked in") and screen.press("u").contains("Which is better?")
}

test "the results are out of date just when a file that can be read differs from them" {
  var screen = finished_screen(numbered_entries(4))
  expect not screen.press("s").contains("out of date")
  saved = io.read("stories.txt.ranking.txt")
  edits: List<List<u8>> = [[], [0xff], concat([saved, "\n"]), saved.replace("001", "00l")]
  io.save("stories.txt.ranking.txt", edits[each(0..4)])
  expect screen.press(down).contains("The saved results are out of date")

  match each("put back", "removed", "unreadable") {
    "put back" => io.save("stories.txt.ranking.txt", saved)
    "removed" => io.remove("stories.txt.ranking.txt")
    else => Disk.denied = ["stories.txt.ranking.txt"]
  }

  expect not screen.press(down).contains("out of date")
}
