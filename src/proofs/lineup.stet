// Lemmas for the claims that no entry loses its turn, or has two.
part of lineup

// Each entry that isn't withdrawn has one turn, and no other has any.
pub proof fn each_has_one_turn(lineup: Lineup) {
  claim every entry: Int {
    turns_in(lineup).count_of(entry)
      == if 0 <= entry < lineup.entry_count and not has(lineup.withdrawn, entry) { 1 } else { 0 }
  }

  claim every entry: Size { turns_in(lineup).has(entry) == lineup.takes_part(entry) }
  claim are_listed_once(turns_in(lineup), lineup.entry_count)

  prove every entry: Int {
    turns_in(lineup).count_of(entry)
      == if 0 <= entry < lineup.entry_count and not has(lineup.withdrawn, entry) { 1 } else { 0 }
  } by {
    count_turns(lineup, entry)
  }
}

proof fn count_turns(lineup: Lineup, entry: Int) {
  claim turns_in(lineup).count_of(entry)
    == if 0 <= entry < lineup.entry_count and not has(lineup.withdrawn, entry) { 1 } else { 0 }

  count_drawn(lineup, 0, lineup.on_time, entry)
  count_drawn(lineup, lineup.on_time, lineup.entry_count, entry)
}

proof fn count_drawn(lineup: Lineup, from: Int, to: Int, entry: Int) {
  claim drawn_in(lineup, from, to).count_of(entry)
    == if from <= entry < to
        and not has(lineup.deferred, entry)
        and not has(lineup.withdrawn, entry) {
          1
        } else {
          0
        }

  range_has_each_once(from, to)
}

proof fn same_left_out(entries: [Int], one: [Int], other: [Int]) {
  require every entry in entries { one.has(entry) == other.has(entry) }
  claim apart_from(entries, one) == apart_from(entries, other)
}

proof fn deferring_the_withdrawn_moves_nobody(was: Lineup, now: Lineup, moved: [Int]) {
  require is_permutation(moved, was.withdrawn) and now.withdrawn == was.withdrawn
  require now.entry_count == was.entry_count and now.on_time == was.on_time
  require now.deferred == apart_from(was.deferred, moved) + moved
  claim keeps_turns(was, now)

  spec was_out = was.deferred + was.withdrawn
  spec now_out = now.deferred + now.withdrawn
  same_left_out(range_list(0, was.on_time), was_out, now_out)
  same_left_out(range_list(was.on_time, was.entry_count), was_out, now_out)
  same_left_out(was.deferred, moved, was.withdrawn)
  prove apart_from(moved, was.withdrawn).size == 0
  prove apart_from(now.deferred, was.withdrawn) == apart_from(was.deferred, was.withdrawn)
}

proof fn only_the_last_goes(all: [Size], rest: [Size], last: Size, entry_count: Size) {
  require are_listed_once(all, entry_count) and all == rest + [last]
  claim all.filter(other => other != last) == rest
}

proof fn range_has_each_once(from: Int, to: Int) {
  decreases to - from
  claim every entry: Int {
    range_list(from, to).count_of(entry) == if from <= entry < to { 1 } else { 0 }
  }

  if from < to { range_has_each_once(from, to - 1) }
}

// Carries that from a spec's list over to the code's.
pub proof fn same_listing(entries: [Size], turns: [Int], entry_count: Size) {
  require entries == turns and are_listed_once(turns, entry_count)
  claim every entry in entries { entry < entry_count and entries.count_of(entry) == 1 }
}
