import ./gauge { questions_left }
import ./helpers {
  better_side, judged, numbered_entries, ranked_names, reopen, shown_names, three_after, to_the_end,
}
import ./restoring

// Quits, and comes back to a file that lists these entries, with these renames.
fn reopened_with(judging: Judging, listed: [Entry], pairs: [(Text, Text)]) -> Judging {
  restoring.restore(progress.encode(judging), listed, Renames.of(pairs))
}

fn with_name(listed: [Entry], old_name: Str, name: Str) -> List<Entry> {
  listed.map(entry => if entry.name == old_name { Entry { ..entry, name } } else { copy entry })
}

fn ranked_three() -> Judging { three_after([("Rain", "Salt"), ("Salt", "Tide")]) }

test "names match whatever their capitals, and the new one is spelled as its line is" {
  (old_name, new_name) = each(("Salt", "Café"), ("sALT", "CAFE\u{301}"), (" Sa\u{200b}lt", "café "))
  after = reopened_with(ranked_three(), entries.parse("Tide\nCafé\nRain"), [(old_name, new_name)])
  expect ranked_names(after) == ["Rain", "Café", "Tide"]
}

test "after a rename, the questions go on as they would have, even if entries are added with it" {
  var plain = judged(numbered_entries(40), u32(each(0..5)), 60)
  listed = numbered_entries(each(40, 45))
  (on_left, _) = shown_names(plain)
  var renamed = reopened_with(plain, with_name(listed, on_left, "A"), [(on_left, "A")])
  reopen(edit plain, listed)
  expect renamed.entries == with_name(plain.entries, on_left, "A")
  while plain.stage is :asking(_) {
    expect renamed.stage == plain.stage and questions_left(renamed) == questions_left(plain)
    side = better_side(plain)
    plain.pick(side)
    renamed.pick(side)
  }

  expect renamed.stage == plain.stage and renamed.answers == plain.answers
}

test "every entry can be renamed at once" {
  before = judged(numbered_entries(40), 1, to_the_end)
  pairs = before.entries.map(entry => (copy entry.name, "New {entry.name}"))
  after = reopened_with(before, pairs.map(((_, name)) => Entry { name }), pairs)
  expect ranked_names(after) == ranked_names(before).map(name => "New {name}")
}

test "a name that only an answer has, after an edit by hand, can be renamed" {
  saved = `{"seed":1,"order":["Rain"],"answers":[{"winner":"Rain","loser":"Slat"}]}`
  after = restoring.restore(saved, entries.parse("Rain\nSalt"), Renames.of([("Slat", "Salt")]))
  expect ranked_names(after) == ["Rain", "Salt"]
}

test "a name that's only among the withdrawn, after an edit by hand, can be renamed" {
  saved = `{"seed":1,"order":["Rain"],"answers":[],"withdrawn":["Slat"]}`
  after = restoring.restore(saved, entries.parse("Rain\nSalt"), Renames.of([("Slat", "Salt")]))
  expect ranked_names(after) == ["Rain"]
}

test "a rename needs an old name that only the progress has, and a new one that the file has" {
  (before, listed) = (ranked_three(), entries.parse("Rain\nSea\nTide"))
  expect reopened_with(before, listed, [("Moth", "Sea")]) fails :not_in_progress("Moth")
  expect reopened_with(before, listed, [("Salt", "Moth")]) fails :not_listed("Moth")
  expect reopened_with(before, listed, [("tide", "Sea")]) fails :still_listed("tide")
  expect reopened_with(before, listed, [("tide", "Tide")]) fails :still_listed("tide")
  expect reopened_with(before, listed, [("Salt", "Tide"), ("Tide", "Sea")]) fails :still_listed(
    "Tide"
  )
}

test "a rename never makes two entries one, whether or not they've been judged" {
  before = each(ranked_three(), three_after([("Rain", "Salt")]), three_after([]))
  expect reopened_with(before, entries.parse("Rain\nTide"), [("Salt", "tide")]) fails :taken("tide")
  expect reopened_with(before, entries.parse("Rain\nSea"), [
    ("Salt", "Sea"),
    ("Tide", "SEA"),
  ]) fails :taken("SEA")
}

test "one name can't be renamed twice" {
  expect Renames.of([
    ("Slat", "Salt"),
    ("Rain", "Hail"),
    ("slat", each("Salt", "Sea")),
  ]) fails RenamedTwice { name: "slat" }
}
