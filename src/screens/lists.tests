// The list of answers that `a` opens, and the list of entries that `w` opens.
import io
import system { FakeDisk }
import ../entries
import ../helpers {
  contest_of, four_lines, numbered_entries, ranked_four, shown_names, three_after,
}
import ../keystrokes { down, enter, escape, left, right, up }
import ../view { has_row, rows_of, screen_for, screen_of }

with Fs, Disk, FileInfo, FileControl = FakeDisk.new()

test "pressing a lists the selected entry's answers, and takes back one that no others settle" {
  var screen = screen_of(three_after([("Rain", "Tide"), ("Salt", "Tide"), ("Rain", "Salt")]))
  listed = rows_of(screen.press(down + down + "a"))
  expect listed == ["2. “Salt” over “Tide”", "1. “Rain” over “Tide”"]

  refused = screen.press(down + enter)
  expect refused.contains("Can't take back “Rain” over “Tide”")
  expect rows_of(refused) == listed + ["3. “Rain” over “Salt”", "2. “Salt” over “Tide”"]
  expect not io.exists("stories.txt.progress.json")

  text = screen.press(up + enter)
  expect rows_of(text) == ["Tide"] and has_row(text, "Tide", "Salt")
  expect text.contains("2 answered") and text.contains("Took back “Salt” over “Tide”")
  expect rows_of(screen.press(left + "s")) == ["1. Rain", "2. Tide", "3. Salt"]
  expect io.read_text("stories.txt.ranking.txt")
    .ends_with("1. “Rain” over “Tide”\n2. “Rain” over “Salt”\n3. “Tide” over “Salt”\n")
}

test "Enter on any of an entry's answers brings back that pair, and the other answers stand" {
  (to_row, on_left, on_right, newer, older) = each(
    ("", "Salt", "Tide", "2. “Rain” over “Salt”", "1. “Tide” over “Wind”"),
    (down, "Tide", "Wind", "2. “Salt” over “Tide”", "1. “Rain” over “Salt”"),
  )
  var screen = screen_of(ranked_four())
  expect rows_of(screen.press(down + down + "a"))
    == ["3. “Salt” over “Tide”", "1. “Tide” over “Wind”"]
  _ = screen.press(to_row + enter)
  expect shown_names(screen.app.judging) == (on_left, on_right)
  expect rows_of(screen.press("a")) == [newer, older]
}

test "while judging, pressing a lists every answer, scrolls, and starts from the top each time" {
  var screen = screen_for(numbered_entries(40))
  top = screen.press(left.repeat(60) + "a")
  expect rows_of(top)[0].starts_with("60. ")
  expect rows_of(screen.press(down.repeat(70))).last() is some(row) and row.starts_with("1. ")
  _ = screen.press(escape)
  expect screen.press("a") == top and screen.press(enter).contains("59 answered")
}

test "pressing a says so if there are no answers" {
  var screen = screen_for(numbered_entries(2))
  expect screen.press("a").contains("There are no answers")
}

test "a chain that's too long for the screen scrolls" {
  var pairs: List<(Size, Size)> = [(0, 29)]
  for loser in 1..30 { pairs.push((loser - 1, loser)) }
  var screen = screen_of(contest_of(numbered_entries(30), pairs))
  expect not screen.press("a" + down + enter).contains("Story 029")
  expect screen.press("\t" + down.repeat(30)).contains("30. “Story 029” over “Story 030”")
  expect screen.press(escape).contains("Why it's number 1")
}

test "w lists the entries in the file's order, and Enter withdraws or reinstates the chosen one" {
  var screen = screen_for(numbered_entries(40))
  before = screen.press(left.repeat(60))
  names = numbered_entries(40).map(entry => copy entry.name)
  expect rows_of(screen.press("w"))[..15] == names[..15]

  text = screen.press(down.repeat(50) + enter)
  expect text.contains("Withdrew “Story 040”") and text.contains("60 answered")
  expect rows_of(screen.press("w" + down.repeat(50))).last_items(2)
    == ["Story 039", "Story 040 (withdrawn)"]

  after = screen.press(enter)
  expect after.contains("Reinstated “Story 040”")
  expect after.cut_text("to go").0 == before.cut_text("to go").0
}

test "a pair that an undo brought back outlasts a withdrawal only if that's reversed at once" {
  var screen = screen_of(contest_of(entries.parse(four_lines), [(0, 3)]))
  _ = screen.press("u")
  expect shown_names(screen.app.judging) == ("Rain", "Wind")

  toggle_rain = "w" + enter
  if each(true, false) {
    _ = screen.press(toggle_rain + toggle_rain)
    expect shown_names(screen.app.judging) == ("Rain", "Wind")
  } else {
    expect has_row(screen.press(toggle_rain + left + toggle_rain), "1 answered", "about 4 to go")
    expect shown_names(screen.app.judging) == ("Wind", "Tide")
  }
}

test "the last entry remaining can't be withdrawn" {
  var screen = screen_for(entries.parse("Rain\nSalt"))
  expect rows_of(screen.press("w" + enter)) == ["1. Salt"]
  saved = io.read_text("stories.txt.progress.json")
  text = screen.press("w" + down + enter)
  expect text.contains("Can't withdraw “Salt”") and rows_of(text) == ["Rain (withdrawn)", "Salt"]
  expect io.read_text("stories.txt.progress.json") == saved
}

test "a withdrawn entry's answers can't be taken back until it's reinstated" {
  var screen = screen_of(three_after([("Rain", "Salt"), ("Salt", "Tide")]))
  keys = each("u", "a" + enter)
  expect rows_of(screen.press("w" + down + enter)) == ["1. Rain", "2. Tide"]
  before = copy screen.app.judging
  expect screen.press(keys).contains("until you reinstate the withdrawn “Salt”")
  expect screen.app.judging == before

  _ = screen.press(escape)
  expect rows_of(screen.press("w" + down + enter)) == ["1. Rain", "2. Salt", "3. Tide"]
  expect screen.press(keys).contains("1 answered")
}

test "no other key acts in a list, and Esc goes back to the same screen" {
  var screen = screen_for(numbered_entries(9))
  _ = screen.press(left.repeat(each(3, 19)) + down)
  screen.app.close_list()
  before = screen.press()
  list = screen.press(each("a", "w"))
  expect list != before and screen.press(left + right + "u\x7fsaw") == list
  expect screen.press(escape) == before and not io.exists("stories.txt.ranking.txt")
}

test "Enter in a list changes nothing if it can't be saved, or the progress was changed elsewhere" {
  var screen = screen_for(numbered_entries(9))
  _ = screen.press("w" + enter + left)
  list = screen.press(each("a", "w", "w" + down))
  before = copy screen.app.judging
  if each(true, false) {
    io.save("stories.txt.progress.json", "edited")
  } else {
    Disk.denied = ["stories.txt.progress.json"]
  }

  text = screen.press(enter)
  expect text.contains("it didn't count") and rows_of(text) == rows_of(list)
  expect screen.app.judging == before
}
