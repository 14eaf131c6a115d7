// Which entries take part, and in what turn. Some are sorted together, and the rest are late, and
// are then placed one at a time.
//
// A withdrawn entry keeps its turn until the next change, so that reinstating it at once puts
// everything back. Every change starts by sending the withdrawn to the back of the line.
import json { Json }
import ./answers { Answers }

// What chooses the questions for the entries that are sorted together.
pub type Method =
  | merge_insertion
  // Merge insertion's question is still shown, but it's the last.
  | mending_next
  | mending

pub Method is Json

pub type Lineup {
  pub readonly entry_count: Size,
  // The entries from here on in the draw are late.
  pub readonly on_time: Size,
  // These have lost their turn in the draw. They're late too, and go last, in this order.
  pub readonly deferred: List<Size>,
  // In the order that they were withdrawn.
  pub readonly withdrawn: List<Size>,
  pub readonly method: Method,
}
  claim @on_time <= @entry_count and are_listed_once(@deferred, @entry_count)
  claim are_listed_once(@withdrawn, @entry_count)

pub spec fn are_listed_once(entries: [Size], entry_count: Size) -> Bool {
  every entry in entries { entry < entry_count and entries.count_of(entry) == 1 }
}

pub fn Lineup.new(
  entry_count: Size,
  on_time: Size,
  take deferred: List<Size> = [],
  take withdrawn: List<Size> = [],
  method: Method = :merge_insertion,
) -> Lineup {
  require on_time <= entry_count
  proved require are_listed_once(deferred, entry_count) and are_listed_once(withdrawn, entry_count)

  Lineup { entry_count, on_time, deferred, withdrawn, method }
}

pub fn Lineup.together(self) -> List<Size> { @keeping_turns(0, @on_time) }

pub fn Lineup.late(self) -> List<Size> {
  @keeping_turns(@on_time, @entry_count) + @deferred.filter(entry => not @withdrawn.has(entry))
}

fn Lineup.keeping_turns(self, from: Size, to: Size) -> List<Size> {
  drawn: List<Size> = List.filled_by(to - from, at => from + at)
  drawn.filter(entry => not @deferred.has(entry) and not @withdrawn.has(entry))
}

// Returns whether the draw alone decides every entry's turn and opponents.
pub fn Lineup.is_as_drawn(self) -> Bool {
  @method is not :mending and @deferred.is_empty() and @withdrawn.is_empty()
}

// Taking an entry out of a sort that has begun upsets its pairings.
pub fn Lineup.needs_mending(self, answers: Answers) -> Bool {
  @method is :mending
    or (not answers.given.is_empty()
      and @withdrawn.any(entry => entry < @on_time and not @deferred.has(entry)))
}

pub fn Lineup.takes_part(self, entry: Size) -> Bool {
  entry < @entry_count and not @withdrawn.has(entry)
}

pub fn Lineup.remaining(self) -> Int { @entry_count - @withdrawn.size }

pub fn Lineup.withdraw(edit self, entry: Size, answers: Answers) {
  require @takes_part(entry)

  @defer_withdrawn(answers)
  @withdrawn.push(entry)
}

// Merge insertion's gauge can stick at 1 near the end, and mustn't once a ranking has been
// finished.
pub fn Lineup.reinstate(edit self, entry: Size, answers: Answers, is_finished: Bool) {
  @withdrawn.retain(other => other != entry)
  @defer_withdrawn(answers)
  if is_finished and @method is :merge_insertion { @method = :mending_next }
}

pub fn Lineup.before_pick(edit self, answers: Answers) {
  @defer_withdrawn(answers)
  if @method is :mending_next { @method = :mending }
}

pub fn Lineup.defer_withdrawn(edit self, answers: Answers) {
  if @needs_mending(answers) { @method = :mending }
  @deferred = @deferred.filter(entry => not @withdrawn.has(entry)) + @withdrawn
}

// Sends the entry behind all the others.
pub fn Lineup.defer(edit self, entry: Size) {
  require entry < @entry_count

  @deferred = @deferred.filter(other => other != entry) + [entry]
}

// Leaves no entry late. With no answers, merge insertion can start again too.
pub fn Lineup.bring_together(edit self, answers: Answers) {
  @on_time = @entry_count
  @deferred = @deferred.filter(entry => @withdrawn.has(entry))
  if answers.given.is_empty() { @method = :merge_insertion }
}

// A correction can unsettle any entry that these answers have placed, so those are mended together.
// The late entries that are still to be placed keep their turns.
pub fn Lineup.start_mending(edit self, answers: Answers) {
  var earlier = @together(), waiting = List<Size>()
  for entry in @late() {
    if earlier.any(other => answers.is_open(entry, other)) { waiting.push_unique(entry) }
    earlier.push(entry)
  }

  @on_time = @entry_count
  @deferred = waiting
  @method = :mending
  @defer_withdrawn(answers)
}
