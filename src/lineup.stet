// Which entries take part, and in what turn. `turns` reads that off the lineup, and `follow` has
// what each change to the contest does to it.
part proofs/lineup

import ./answers { Answers }

// What chooses the questions for the entries that are sorted together.
pub type Method = merge_insertion | mending

// The entries in `together` are sorted first, and then the late ones are placed, one at a time.
pub data Turns { together: List<Size>, late: List<Size> }

pub type Change = pick | undo | correction | withdrawal(entry: Size) | reinstatement(entry: Size)

pub type Lineup {
  pub readonly entry_count: Size,
  // The entries from here on in the draw are late.
  pub readonly on_time: Size,
  // These have lost their turn in the draw. They're late too, and go last, in this order.
  pub readonly deferred: List<Size>,
  // In the order that they were withdrawn.
  pub readonly withdrawn: List<Size>,
  pub readonly method: Method,
}
  claim @on_time <= @entry_count and are_listed_once(@deferred, @entry_count)
  claim are_listed_once(@withdrawn, @entry_count)
  claim @withdrawn.is_empty() or @withdrawn.size < @entry_count

pub spec fn are_listed_once(entries: [Int], entry_count: Size) -> Bool {
  every entry in entries { 0 <= entry < entry_count and entries.count_of(entry) == 1 }
}

spec fn apart_from(entries: [Int], left_out: [Int]) -> [Int] {
  entries.filter(entry => not left_out.has(entry))
}

spec fn drawn_in(lineup: Lineup, from: Int, to: Int) -> [Int] {
  apart_from(range_list(from, to), lineup.deferred + lineup.withdrawn)
}

spec fn has(entries: [Int], entry: Int) -> Bool { entries.has(entry) }

pub spec fn together_in(lineup: Lineup) -> [Int] { drawn_in(lineup, 0, lineup.on_time) }

spec fn late_in(lineup: Lineup) -> [Int] {
  drawn_in(lineup, lineup.on_time, lineup.entry_count)
    + apart_from(lineup.deferred, lineup.withdrawn)
}

pub spec fn turns_in(lineup: Lineup) -> [Int] { together_in(lineup) + late_in(lineup) }

pub spec fn keeps_turns(was: Lineup, now: Lineup) -> Bool {
  now.entry_count == was.entry_count
    and now.on_time == was.on_time
    and now.withdrawn == was.withdrawn
    and together_in(now) == together_in(was)
    and late_in(now) == late_in(was)
}

pub fn Lineup.new(
  entry_count: Size,
  on_time: Size,
  take deferred: List<Size> = [],
  take withdrawn: List<Size> = [],
  method: Method = :merge_insertion,
) -> Lineup {
  require on_time <= entry_count and (withdrawn.is_empty() or withdrawn.size < entry_count)
  proved require are_listed_once(deferred, entry_count) and are_listed_once(withdrawn, entry_count)

  Lineup { entry_count, on_time, deferred, withdrawn, method }
}

// Whose turn it is. An entry keeps its turn in the draw unless it's deferred, which puts it behind
// all that do, or withdrawn, which leaves it with none.
pub fn Lineup.turns(self) -> Turns {
  claim result.together == together_in(self) and result.late == late_in(self)

  moved = @deferred + @withdrawn
  Turns {
    together: leave_out(numbers(0, @on_time), moved),
    late: leave_out(numbers(@on_time, @entry_count), moved) + leave_out(@deferred, @withdrawn),
  }
}

fn numbers(from: Size, to: Size) -> List<Size> {
  claim result == range_list(from, to)

  List.filled_by(to - from, at => from + at)
}

fn leave_out(entries: [Size], left_out: [Size]) -> List<Size> {
  claim result == apart_from(entries, left_out)

  entries.filter(entry => not left_out.has(entry))
}

// The method that chooses the next question. Taking an entry out of a sort that has begun upsets
// its pairings, so that calls for mending even before `method` records it.
pub fn Lineup.method_in_use(self, answers: Answers) -> Method {
  has_lost_an_entry = @withdrawn.any(entry => entry < @on_time and not @deferred.has(entry))
  if has_lost_an_entry and not answers.given.is_empty() { :mending } else { @method }
}

// Returns whether the draw alone decides every entry's turn and opponents.
pub fn Lineup.is_as_drawn(self) -> Bool {
  @method is not :mending and @deferred.is_empty() and @withdrawn.is_empty()
}

pub fn Lineup.takes_part(self, entry: Size) -> Bool {
  entry < @entry_count and not @withdrawn.has(entry)
}

pub fn Lineup.remaining(self) -> Int { @entry_count - @withdrawn.size }

pub fn Lineup.is_last_withdrawn(self, entry: Size) -> Bool { @withdrawn.last() == entry }

// Every change that the judge makes comes through here, with the answers as they were before it.
pub fn Lineup.follow(edit self, change: Change, answers: Answers) {
  proved require change is not :withdrawal(entry) or (@takes_part(entry) and @remaining() > 1)
  proved require change is not :reinstatement(entry) or entry < @entry_count
  claim if change is :pick or (change is :undo and answers.given.size != 1) {
    keeps_turns(old self, self)
  }

  claim if change is :reinstatement(entry) {
    @entry_count == old @entry_count
      and @on_time == old @on_time
      and @withdrawn == (old @withdrawn).filter(other => other != entry)
  }

  match change {
    // These two touch nothing but the end of one list, so they cancel out exactly.
    :withdrawal(entry) => return @withdrawn.push(entry)
    :reinstatement(entry) if @is_last_withdrawn(entry) => {
      _ = @withdrawn.pop()
      proof only_the_last_goes(old @withdrawn, @withdrawn, entry, @entry_count)
      return
    }
    :reinstatement(entry) => {
      @method = @method_in_use(answers)
      @withdrawn.retain(other => other != entry)
      @defer([entry])
    }
    :pick | :undo => @method = @method_in_use(answers)
    :correction => @start_mending(answers)
  }

  // After any other change it's too late to put a withdrawn entry back, so each loses its turn. The
  // newest goes ahead of the rest, since reinstating that one won't move it.
  @defer(@withdrawn.reversed())

  leaves_no_answer = change is :undo | :correction and answers.given.size == 1
  if leaves_no_answer { @start_over() }
}

// Sends these entries behind all the others, in this order.
pub fn Lineup.defer(edit self, entries: [Size]) {
  proved require are_listed_once(entries, @entry_count)
  claim if is_permutation(entries, old @withdrawn) { keeps_turns(old self, self) }

  @deferred = leave_out(@deferred, entries) + entries
  prove if is_permutation(entries, @withdrawn) { keeps_turns(old self, self) } by {
    deferring_the_withdrawn_moves_nobody(old self, self, entries)
  }
}

// A correction can unsettle any entry that these answers have placed, so those are mended together.
// The late entries that are still to be placed keep their turns.
fn Lineup.start_mending(edit self, answers: Answers) {
  Turns { together, late } = @turns()
  var earlier = together, waiting = List<Size>()
  for entry in late {
    if earlier.any(other => answers.is_open(entry, other)) { waiting.push_unique(entry) }
    earlier.push(entry)
  }

  @on_time = @entry_count
  @deferred = waiting
  @method = :mending
}

// Has the late entries join a sort that has begun. Merge insertion pairs entries off in the order
// of the draw. So one that it began without stays late, or all after it would get new opponents.
pub fn Lineup.join_sort(edit self) {
  has_pairings = @method is not :mending
  @deferred =
    @deferred.filter(entry => @withdrawn.has(entry) or (has_pairings and entry < @on_time))
  @on_time = @entry_count
}

// With no answers, none is late, and merge insertion can start again.
pub fn Lineup.start_over(edit self) {
  @deferred = @deferred.filter(entry => @withdrawn.has(entry))
  @on_time = @entry_count
  @method = :merge_insertion
}
