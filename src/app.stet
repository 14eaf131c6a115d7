// The state of the interface, and what the judge can do to it.
import ./answers { Answer }
import ./judging { Judging, Side }
import ./results
import ./storage

// What the last key did.
pub type Notice =
  | picked(Answer)
  | took_back(Answer)
  | nothing_to_take_back
  | not_saved(reason: Text)
  | results_saved
  | results_not_saved(reason: Text)

pub type App {
  pub readonly entries_path: Path,
  pub readonly judging: Judging,
  pub readonly notice: Notice? = none,
  // The row of the ranking that's being looked at.
  pub selected: Size = 0,
}

pub fn App.new(take entries_path: Path, take judging: Judging) -> App {
  App { entries_path, judging }
}

pub fn App.pick(edit self, side: Side) {
  claim @judging == old @judging or last storage.save_progress(_, @judging) returned _

  var next = copy @judging
  next.pick(side)
  answer = next.answers.given.last() else panic("an answer was just given")
  @move_on(next, :picked(answer))
}

pub fn App.take_back(edit self) {
  claim @judging == old @judging or last storage.save_progress(_, @judging) returned _

  answer = @judging.answers.given.last() else {
    @notice = :nothing_to_take_back
    return
  }

  var next = copy @judging
  next.take_back()
  @move_on(next, :took_back(answer))
}

pub fn App.save_results(edit self) {
  :ranked(ranking) = @judging.stage else panic("there are no results yet")
  storage.save_results(@entries_path, results.report(@judging, ranking)) catch e {
    @notice = :results_not_saved("{e.reason}")
    return
  }

  @notice = :results_saved
}

// A change is shown only once it's on the disk, so there's never anything to save on the way out.
fn App.move_on(edit self, take next: Judging, take notice: Notice) {
  storage.save_progress(@entries_path, next) catch e {
    @notice = :not_saved("{e.reason}")
    return
  }

  @judging = next
  @notice = notice
  @selected = 0
}
