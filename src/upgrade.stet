// Reads the parts of the progress that earlier releases left out, or saved differently. Nothing
// else needs to know which release saved it.
import ./answers { Answer, Answers }
import ./draw
import ./judging { Side }
import ./lineup { Method }
import ./merge_insertion { Pair, Stage, stage_after }
import ./progress { Progress, is_saved_as }

pub fn method_of(progress: Progress) -> Method {
  claim every method: Method {
    if is_saved_as(method, progress.method) { result == method }
  }

  match progress.method {
    :merge_insertion | :mending_next => :merge_insertion
    :mending => :mending
  }
}

// Returns how many entries were on time, given all of the progress's answers.
pub fn on_time_of(progress: Progress, answers: Answers) -> Size {
  claim if progress.on_time is some(on_time) { result == on_time }

  if progress.on_time is some(on_time) { return on_time }

  // The first release sorted them all together, but any that wait unjudged behind a finished
  // ranking can count as late. Two ranked entries don't show that, since every contest begins so.
  last_judged = answers.given.map(answer => max(answer.winner, answer.loser)).max()
  if last_judged is some(last) and last >= 2 and stage_as_drawn(answers, last + 1) is :ranked(_) {
    return last + 1
  }

  progress.order.size
}

// Returns the side that won the answer that comes after these earlier ones.
pub fn side_of(progress: Progress, earlier: Answers, answer: Answer) -> Side {
  require earlier.given.size < progress.answers.size
  claim if progress.answers[earlier.given.size].side is some(side) { result == side }

  if progress.answers[earlier.given.size].side is some(side) { return side }

  // The first release didn't save sides, so this asks its question again. If the entries had
  // changed, the sort may not ask about that pair now, and the coin alone decides.
  on_time = min(progress.on_time else progress.order.size, earlier.entry_count)
  asked = stage_as_drawn(earlier, on_time, late: earlier.entry_count - on_time)
  was_first = asked == :asking(Pair { first: answer.winner, second: answer.loser })
  if was_first != draw.swaps_sides(progress.seed, earlier.given.size) { :left } else { :right }
}

// Sorts the first entries of the draw together, and places the next few after them.
fn stage_as_drawn(answers: Answers, on_time: Size, late: Size = 0) -> Stage {
  proved require on_time + late <= answers.entry_count

  entries: List<Size> = List.filled_by(on_time + late, entry => entry)
  stage_after(answers, entries[..on_time], entries[on_time..])
}
