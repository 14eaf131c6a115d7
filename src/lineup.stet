// Which entries take part, and in what turn. Some are sorted together, and the rest are late, and
// are then placed one at a time.
//
// Withdrawing only lists the entry, and reinstating the last one listed only takes it off, so the
// two cancel out. Any other change starts by sending the withdrawn to the back of the line.
part proofs/lineup

import json { Json }
import ./answers { Answers }

// What chooses the questions for the entries that are sorted together.
pub type Method =
  | merge_insertion
  // Only earlier releases saved this. It's the same as merge insertion.
  | mending_next
  | mending

pub Method is Json

pub type Lineup {
  pub readonly entry_count: Size,
  // The entries from here on in the draw are late.
  pub readonly on_time: Size,
  // These have lost their turn in the draw. They're late too, and go last, in this order.
  pub readonly deferred: List<Size>,
  // In the order that they were withdrawn.
  pub readonly withdrawn: List<Size>,
  pub readonly method: Method,
}
  claim @on_time <= @entry_count and are_listed_once(@deferred, @entry_count)
  claim are_listed_once(@withdrawn, @entry_count)
  claim @withdrawn.is_empty() or @withdrawn.size < @entry_count

pub spec fn are_listed_once(entries: [Int], entry_count: Size) -> Bool {
  every entry in entries { 0 <= entry < entry_count and entries.count_of(entry) == 1 }
}

spec fn apart_from(entries: [Int], left_out: [Int]) -> [Int] {
  entries.filter(entry => not left_out.has(entry))
}

spec fn drawn_in(lineup: Lineup, from: Int, to: Int) -> [Int] {
  apart_from(range_list(from, to), lineup.deferred + lineup.withdrawn)
}

spec fn has(entries: [Int], entry: Int) -> Bool { entries.has(entry) }

pub spec fn together_in(lineup: Lineup) -> [Int] { drawn_in(lineup, 0, lineup.on_time) }

spec fn late_in(lineup: Lineup) -> [Int] {
  drawn_in(lineup, lineup.on_time, lineup.entry_count)
    + apart_from(lineup.deferred, lineup.withdrawn)
}

pub spec fn turns_in(lineup: Lineup) -> [Int] { together_in(lineup) + late_in(lineup) }

pub spec fn keeps_turns(was: Lineup, now: Lineup) -> Bool {
  now.entry_count == was.entry_count
    and now.on_time == was.on_time
    and now.withdrawn == was.withdrawn
    and together_in(now) == together_in(was)
    and late_in(now) == late_in(was)
}

pub fn Lineup.new(
  entry_count: Size,
  on_time: Size,
  take deferred: List<Size> = [],
  take withdrawn: List<Size> = [],
  method: Method = :merge_insertion,
) -> Lineup {
  require on_time <= entry_count and (withdrawn.is_empty() or withdrawn.size < entry_count)
  proved require are_listed_once(deferred, entry_count) and are_listed_once(withdrawn, entry_count)

  Lineup { entry_count, on_time, deferred, withdrawn, method }
}

pub fn Lineup.together(self) -> List<Size> {
  claim result == together_in(self)

  @keeping_turns(0, @on_time)
}

pub fn Lineup.late(self) -> List<Size> {
  claim result == late_in(self)

  @keeping_turns(@on_time, @entry_count) + leave_out(@deferred, @withdrawn)
}

fn Lineup.keeping_turns(self, from: Size, to: Size) -> List<Size> {
  claim result == drawn_in(self, from, to)

  drawn: List<Size> = List.filled_by(to - from, at => from + at)
  leave_out(drawn, @deferred + @withdrawn)
}

fn leave_out(entries: [Size], left_out: [Size]) -> List<Size> {
  claim result == apart_from(entries, left_out)

  entries.filter(entry => not left_out.has(entry))
}

// Returns whether the draw alone decides every entry's turn and opponents.
pub fn Lineup.is_as_drawn(self) -> Bool {
  @method is not :mending and @deferred.is_empty() and @withdrawn.is_empty()
}

// Taking an entry out of a sort that has begun upsets its pairings.
pub fn Lineup.needs_mending(self, answers: Answers) -> Bool {
  @method is :mending
    or (not answers.given.is_empty()
      and @withdrawn.any(entry => entry < @on_time and not @deferred.has(entry)))
}

pub fn Lineup.takes_part(self, entry: Size) -> Bool {
  entry < @entry_count and not @withdrawn.has(entry)
}

pub fn Lineup.remaining(self) -> Int { @entry_count - @withdrawn.size }

pub fn Lineup.withdraw(edit self, entry: Size) {
  require @takes_part(entry) and @remaining() > 1

  @withdrawn.push(entry)
}

pub fn Lineup.is_last_withdrawn(self, entry: Size) -> Bool { @withdrawn.last() == entry }

pub fn Lineup.reinstate(edit self, entry: Size, answers: Answers) {
  claim @entry_count == old @entry_count and @on_time == old @on_time
  claim @withdrawn == (old @withdrawn).filter(other => other != entry)

  if @is_last_withdrawn(entry) {
    _ = @withdrawn.pop()
    proof only_the_last_goes(old @withdrawn, @withdrawn, entry, @entry_count)
    return
  }

  // It goes behind all that are waiting, but ahead of those that are still withdrawn.
  @defer_withdrawn(answers)
  @withdrawn.retain(other => other != entry)
  @defer_withdrawn(answers)
}

// The last to be withdrawn goes first, as it's reinstated with no further move.
pub fn Lineup.defer_withdrawn(edit self, answers: Answers) {
  claim keeps_turns(old self, self)

  if @needs_mending(answers) { @method = :mending }
  newest_first = @withdrawn.reversed()
  proof moved_to_the_back(@deferred, @withdrawn, newest_first, @entry_count)
  @deferred = leave_out(@deferred, @withdrawn) + newest_first
  proof same_left_out(range_list(0, @on_time), old @deferred + @withdrawn, @deferred + @withdrawn)
  proof same_left_out(
    range_list(@on_time, @entry_count),
    old @deferred + @withdrawn,
    @deferred + @withdrawn,
  )
}

// Sends the entry behind all the others.
pub fn Lineup.defer(edit self, entry: Size) {
  require entry < @entry_count

  @deferred = leave_out(@deferred, [entry]) + [entry]
}

// Has the late entries join the sort. With no answers, merge insertion can start again too.
//
// Merge insertion pairs entries off in the order of the draw. So an entry that it began without
// stays late, or all those after it would get new opponents.
pub fn Lineup.bring_together(edit self, answers: Answers) {
  has_pairings = @method is not :mending and not answers.given.is_empty()
  @deferred =
    @deferred.filter(entry => @withdrawn.has(entry) or (has_pairings and entry < @on_time))
  @on_time = @entry_count
  if answers.given.is_empty() { @method = :merge_insertion }
}

// A correction can unsettle any entry that these answers have placed, so those are mended together.
// The late entries that are still to be placed keep their turns.
pub fn Lineup.start_mending(edit self, answers: Answers) {
  var earlier = @together(), waiting = List<Size>()
  for entry in @late() {
    if earlier.any(other => answers.is_open(entry, other)) { waiting.push_unique(entry) }
    earlier.push(entry)
  }

  @on_time = @entry_count
  @deferred = waiting
  @method = :mending
  @defer_withdrawn(answers)
}
