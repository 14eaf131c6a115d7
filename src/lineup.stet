// The turn in which the entries are placed. Some are sorted together, and the rest are late, and
// are then placed one at a time.
import json { Json }
import ./answers { Answers }

// What chooses the questions for the entries that are sorted together.
pub type Method = merge_insertion | mending

pub Method is Json

pub type Lineup {
  pub readonly entry_count: Size,
  // The entries from here on in the draw are late.
  pub readonly on_time: Size,
  // These have lost their turn in the draw. They're late too, and go last, in this order.
  pub readonly deferred: List<Size>,
  pub readonly method: Method,
}
  claim @on_time <= @entry_count and are_listed_once(@deferred, @entry_count)

pub spec fn are_listed_once(entries: [Size], entry_count: Size) -> Bool {
  every entry in entries { entry < entry_count and entries.count_of(entry) == 1 }
}

pub fn Lineup.new(
  entry_count: Size,
  on_time: Size,
  take deferred: List<Size> = [],
  method: Method = :merge_insertion,
) -> Lineup {
  require on_time <= entry_count
  proved require are_listed_once(deferred, entry_count)

  Lineup { entry_count, on_time, deferred, method }
}

pub fn Lineup.together(self) -> List<Size> { @keeping_turns(0, @on_time) }

pub fn Lineup.late(self) -> List<Size> { @keeping_turns(@on_time, @entry_count) + @deferred }

fn Lineup.keeping_turns(self, from: Size, to: Size) -> List<Size> {
  drawn: List<Size> = List.filled_by(to - from, at => from + at)
  drawn.filter(entry => not @deferred.has(entry))
}

// Returns whether the draw alone decides every entry's turn and opponents.
pub fn Lineup.is_as_drawn(self) -> Bool { @method is :merge_insertion and @deferred.is_empty() }

// Sends the entry behind all the others.
pub fn Lineup.defer(edit self, entry: Size) {
  require entry < @entry_count

  @deferred = @deferred.filter(other => other != entry) + [entry]
}

// Leaves no entry late. With no answers, merge insertion can start again too.
pub fn Lineup.bring_together(edit self, answers: Answers) {
  @on_time = @entry_count
  @deferred = []
  if answers.given.is_empty() { @method = :merge_insertion }
}

// A correction can unsettle any entry that these answers have placed, so those are mended together.
// The late entries that are still to be placed keep their turns.
pub fn Lineup.start_mending(edit self, answers: Answers) {
  var earlier = @together(), waiting = List<Size>()
  for entry in @late() {
    if earlier.any(other => answers.is_open(entry, other)) { waiting.push_unique(entry) }
    earlier.push(entry)
  }

  @on_time = @entry_count
  @deferred = waiting
  @method = :mending
}
