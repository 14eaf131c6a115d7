// The state of the interface, and what the judge can do to it.
import ./answers { Answer }
import ./judging { Judging, Side }

// What the last key did.
pub type Notice = picked(Answer) | took_back(Answer) | nothing_to_take_back

pub data App {
  // The name of the entries file.
  title: Text,
  judging: Judging,
  notice: Notice? = none,
  // The row of the ranking that's being looked at.
  selected: Size = 0,
}

pub fn App.pick(edit self, side: Side) {
  @judging.pick(side)
  @notice = @judging.answers.given.last().map(answer => :picked(answer))
}

pub fn App.take_back(edit self) {
  last = @judging.answers.given.last() else {
    @notice = :nothing_to_take_back
    return
  }

  @judging.take_back()
  @notice = :took_back(last)
  @selected = 0
}
