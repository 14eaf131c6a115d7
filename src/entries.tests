test "each line has a name, and may have a note" {
  expect parse("Rain | Wet, but hopeful\nSalt\nTide |") == [
    Entry { name: "Rain", note: "Wet, but hopeful" },
    Entry { name: "Salt" },
    Entry { name: "Tide" },
  ]
}

test "only the first bar ends the name" {
  expect parse("Rain | this | that") == [Entry { name: "Rain", note: "this | that" }]
}

test "no line is a comment" { expect parse("#1 Fan") == [Entry { name: "#1 Fan" }] }

test "blank lines, Windows line endings and a byte-order mark are ignored" {
  expect parse("\u{feff}Rain\r\n\r\n \u{a0}\t\r\n  Salt  \r\n")
    == [Entry { name: "Rain" }, Entry { name: "Salt" }]
}

test "a lone carriage return ends a line, as in files from some Mac programs" {
  expect parse("Rain | wet\rSalt\nTide\r")
    == [Entry { name: "Rain", note: "wet" }, Entry { name: "Salt" }, Entry { name: "Tide" }]
}

test "a file with no entries is refused" { expect parse(each("", "\n \n")) fails :no_entries }

test "a note needs a name" { expect parse("Rain\n\n | lost") fails :no_name(3) }

test "a name can't be used twice, however it's typed" {
  again = each("Café", "CAFÉ | another", "Cafe\u{301}")
  expect parse("Café\nSalt\n{again}") fails :repeated_name(3, 1)
}

test "files that were joined together may each bring a byte-order mark" {
  expect parse("\u{feff}Rain\n\u{feff}\nSalt") == [Entry { name: "Rain" }, Entry { name: "Salt" }]
  expect parse("\u{feff}Rain\n\u{feff}Rain") fails :repeated_name(2, 1)
}

test "any text is either refused or has named entries" (text: Text) {
  entries = parse(text) catch _ { return }
  expect not entries.is_empty() and entries.all(entry => not entry.name.is_empty())
}

table Ending | text: Str {
  lf         | "\n"
  cr_lf      | "\r\n"
  cr         | "\r"
}

type Content = blank | name | name_and_note
type Line { content: Content, ending: Ending }

test "every entry that's written is read, in order, however the lines end" (lines: List<Line>) {
  var text = "", written = List<Entry>()
  for at, line in lines {
    (name, note) = ("Story {at}", "about {at}")
    match line.content {
      :blank => {}
      :name => {
        text.add(name)
        written.push(Entry { name })
      }
      :name_and_note => {
        text.add("{name} | {note}")
        written.push(Entry { name, note })
      }
    }

    text.add(line.ending.text)
  }

  expect parse(text + "Last") == written + [Entry { name: "Last" }]
}

test "lines are numbered as an editor numbers them" {
  ending = each(Ending.all).text
  expect parse(["Rain", "", "Salt", "Rain"].join(ending)) fails :repeated_name(4, 1)
}

// These come along unseen when files are joined, or when text is copied from a web page.
const unseen = ["\u{feff}", "\u{200b}", "\u{2060}", " \u{200b} \u{feff}"]

test "what can't be seen makes no entry, no name and no difference between names" {
  mark = each(unseen)
  expect parse("Rain\n{mark}\n{mark}Salt{mark}") == [Entry { name: "Rain" }, Entry { name: "Salt" }]
  expect parse("Rain\n{mark} | lost") fails :no_name(2)

  (name, at) = ("Low Tide", each(0..=8))
  again = "{name[..at]}{each(unseen[..3])}{name[at..]}"
  expect parse("{name}\n{again}") fails :repeated_name(2, 1)
}

test "names that only look alike, or differ in Turkish capitals, are two entries" {
  lines = each("Low Tide\nLow\u{a0}Tide", "Lighthouse\nLight\u{ad}house", "IŞIK\nIşık")
  expect parse(lines).size == 2
}
