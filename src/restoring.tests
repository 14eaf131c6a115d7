import ./draw { shuffled }
import ./helpers { finish, judged, numbered_entries, ranked_names, shown_names, to_the_end }
import ./progress { NamedAnswer }

const three = [Entry { name: "Rain" }, Entry { name: "Salt" }, Entry { name: "Tide" }]

// Returns progress on `three`, with these answers.
fn saved_with(pairs: [(Str, Str)]) -> Text {
  answers = pairs.map(((winner, loser)) => NamedAnswer { winner, loser })
  json.encode(Progress { seed: 7, order: ["Tide", "Rain", "Salt"], answers })
}

test "judging is restored exactly, whatever the names" (text: Text, seed: u32, sides: List<Side>) {
  listed = entries.parse("Rain\nSalt | \"note\"\n\\\nx{text}") catch _ { return }
  var judging = Judging.new(listed, seed)
  for side in sides {
    if judging.stage is :asking(_) { judging.pick(side) }
    expect restore(encode(judging), listed) == judging
  }
}

// If this changes, a judge who updates the program comes back to a different pair.
test "progress from the first release comes back to the same pair" {
  saved = `{"seed":7,"order":["Tide","Rain","Salt"],"answers":[{"winner":"Rain","loser":"Tide"}]}`
  expect shown_names(restore(saved, three)) == ("Tide", "Salt")
}

test "reordering the lines, or changing notes or capitals, changes no question" (
  seed: u32,
  asked: u8,
) {
  before = judged(numbered_entries(40), seed, Size(asked))
  edited = numbered_entries(40)
    .reversed()
    .map(entry => Entry { name: entry.name.upper_ascii(), note: "new" })
  after = restore(encode(before), edited)
  expect after.stage == before.stage and after.answers == before.answers
  expect after.entries.map(entry => entry.name.lower_ascii())
    == before.entries.map(entry => entry.name.lower_ascii())
  expect after.entries.all(entry => entry.note == "new")
}

test "late entries are ranked with the others, for few extra questions" {
  (seed, asked, late) = (u32(each(0..10)), each(10, 30, 80, 130, to_the_end), each(1, 2, 10))
  everyone = shuffled(numbered_entries(40), seed + 100)
  before = judged(everyone[late..], seed, asked)
  var after = restore(encode(before), everyone)
  expect after.answers.given == before.answers.given

  finish(edit after)
  expect ranked_names(after) == numbered_entries(40).map(entry => copy entry.name)
  expect after.answers.given.size <= 170
}

// Counting whole orders also checks that the second draw owes nothing to the first. The bounds are
// about four standard deviations from an even share.
test "late entries are drawn fairly, wherever their lines are" {
  everyone = numbered_entries(6)
  early_lines: [Size; 3] = each([0, 1, 2], [3, 4, 5], [0, 2, 4])
  early = early_lines.map(line => copy everyone[line])
  var orders = Map<List<Text>, Int>()
  for seed in 0..3600 {
    after = restore(encode(Judging.new(early, u32(seed))), everyone)
    orders.increment(after.entries.map(entry => copy entry.name))
  }

  expect orders.size == 36
  for _, count in orders { expect 60 <= count <= 140 }
}

test "a name that was saved with an unseen mark still finds its entry" {
  name = each("\u{feff}Rain", "Rain\u{200b}")
  saved = saved_with([("Rain", "Tide")]).replace("Rain", name)
  expect shown_names(restore(saved, entries.parse("Salt\n{name}\nTide"))) == ("Tide", "Salt")
}

test "an entry can be removed only if it hasn't been judged" {
  saved = saved_with([("Rain", "Tide")])
  expect ranked_names(restore(saved, [three[0], three[2]])) == ["Rain", "Tide"]
  expect restore(saved, three[..2]) fails :missing_entry("Tide")
}

test "an entries file that has only withdrawn entries left is refused" {
  var judging = Judging.new(three, 1)
  judging.withdraw(0)
  expect restore(encode(judging), judging.entries[..1]) fails :all_withdrawn
}

test "a reopened pair isn't asked if an edit to the progress has settled it" {
  reopened = each(`{"left":"Tide","right":"Rain"}`, `{"left":"Salt","right":"Salt"}`)
  saved = saved_with([("Rain", "Tide")]).replace(`"seed"`, "\"reopened\":{reopened},\"seed\"")
  expect shown_names(restore(saved, three)) == ("Tide", "Salt")
}

test "answers that can't all be true are refused" {
  last = each(("Tide", "Rain"), ("Rain", "Salt"), ("Rain", "Rain"))
  expect restore(
    saved_with([("Rain", "Salt"), ("Salt", "Tide"), last]),
    three,
  ) fails :impossible_answer(3)
}

test "progress that's empty, cut short or from a newer version is refused" {
  saved = saved_with([])
  damaged = each("", saved[..saved.size - 1], saved.replace(`"seed"`, `"ties":[],"seed"`))
  expect restore(damaged, three) fails :unreadable(_)
}
