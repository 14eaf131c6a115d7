// What becomes of the entries' turns when lines are added or removed between sittings.
part proofs/arrivals

import ./answers { Answers }
import ./draw
import ./entries { Entry, lists_just, name_key }
import ./lineup { Lineup, are_listed_once }
import ./merge_insertion { are_entries, stage_after }
import ./name_index { NameIndex }
import ./progress { Progress, has_order_of }

// New entries go last, so that the others keep the opponents that they've already met.
pub fn in_drawn_order(listed: [Entry], progress: Progress) -> List<Entry> {
  claim is_permutation(result, listed)
  claim every drawn: List<Entry> {
    if has_order_of(drawn, progress) and lists_just(listed, drawn) { result == drawn }
  }

  saved = NameIndex.of_names(progress.order)
  ordered = draw.shuffled(listed, progress.seed, progress.order.size)
    .sorted_by(entry => saved.find(entry.name) else progress.order.size)

  prove every drawn: List<Entry> {
    if has_order_of(drawn, progress) and lists_just(listed, drawn) { ordered == drawn }
  } by {
    sorting_finds_the_draw(drawn, ordered, progress, listed, saved)
  }

  ordered
}

// If an entry was removed before it was judged, the next in the draw takes its turn. While no
// answer stands, none is late.
pub fn on_time_now(were_on_time: Size, answers: Answers) -> Size {
  if answers.given.is_empty() {
    answers.entry_count
  } else {
    min(were_on_time, answers.entry_count)
  }
}

// New entries are late, unless nothing has been answered or they can still join the sort.
pub fn admit(edit lineup: Lineup, progress: Progress, entries: [Entry], answers: Answers) {
  require lineup.entry_count == entries.size and answers.entry_count == entries.size
  claim lineup.entry_count == old lineup.entry_count and lineup.withdrawn == old lineup.withdrawn
  claim if has_order_of(entries, progress) { lineup == old lineup }

  has_grown = entries.size > progress.order.size
  if answers.given.is_empty() {
    if has_grown { lineup.start_over() }
    return
  }

  // Being last in the draw usually puts the new entries behind all the others. But deferred entries
  // come after the draw, so if there were any, the new ones have to be deferred too.
  to_defer = if progress.deferred.is_empty() {
    List<Size>()
  } else {
    new_entries(progress, entries)
  }

  if has_grown and can_join_sort(answers, in_sort_so_far(lineup, to_defer)) {
    lineup.join_sort()
  } else {
    lineup.defer(to_defer)
  }
}

// If lines were removed, a new entry may have moved up into the sort's part of the draw. One that
// would be deferred doesn't count as being in the sort for that.
fn in_sort_so_far(lineup: Lineup, to_defer: [Size]) -> List<Size> {
  claim are_listed_once(result, lineup.entry_count)

  lineup.turns().together.filter(entry => not to_defer.has(entry))
}

fn new_entries(progress: Progress, entries: [Entry]) -> List<Size> {
  claim are_listed_once(result, entries.size)
  claim if has_order_of(entries, progress) { result.is_empty() }

  saved = NameIndex.of_names(progress.order)
  var numbers = List<Size>()
  for number, entry in entries {
    invariant are_listed_once(numbers, number)

    if saved.find(entry.name) is none { numbers.push(number) }
  }

  numbers
}

// Returns whether entries that arrive now should join the sort, and not wait for it. Its first
// answers only pair entries off, and serve a larger sort as well as a smaller one. Later ones are
// partly wasted. In simulated contests, waiting for halving became the better choice, for the cost
// and for the gauge, at about one and a half answers for each entry in the sort. But halving's
// total is harder to foretell, by the square root of the entries, so a large batch may join later.
fn can_join_sort(answers: Answers, together: [Size]) -> Bool {
  proved require are_entries(answers, together)

  answered = answers.given.size
  is_early = 2 * answered < 3 * together.size or answered <= (10 * answers.entry_count).isqrt()
  is_early and stage_after(answers, together) is :asking(_)
}
