// The state of the interface, and what the judge can do to it.
import ./answers { Answer }
import ./entries { Entry }
import ./judging {
  Judging, Refusal, Side, is_about_withdrawn, is_correction, is_pick, is_undo, only_withdraws,
}
import ./name_index { NameIndex }
import ./progress
import ./renames { Renames }
import ./results
import ./storage

const changed_elsewhere = "progress was changed elsewhere. Quit, and open the entries again"

// What the last key did, or else the command line.
pub type Notice =
  | renamed(old_name: Text, entry: Size)
  | renamed_several(count: Size)
  | picked(Answer)
  | took_back(Answer)
  | withdrew(entry: Size)
  | reinstated(entry: Size)
  | nothing_to_take_back
  | no_answers_to_list
  | refused(Refusal)
  | not_saved(reason: Text)
  | results_saved
  | results_not_saved(reason: Text)

// A list that's shown in place of the pair or the ranking.
pub type Listing = answers(positions: List<Size>) | entries

pub type App {
  pub readonly entries_path: Path,
  pub readonly judging: Judging,
  // The entries' numbers, in the order of their lines.
  pub readonly file_order: List<Size>,
  pub readonly notice: Notice? = none,
  // The row of the ranking that's being looked at.
  pub selected: Size = 0,
  pub readonly listing: Listing? = none,
  // The row of that list that Enter acts on.
  pub chosen: Size = 0,
  // What the progress file may hold if nothing else has changed it: the last good save, and any
  // that have failed since, as those may still have reached it.
  own_versions: List<Text>,
}
  claim every method { @entries_path == old @entries_path }
  claim every method except [pick, take_back, correct, withdraw, reinstate, move_on] {
    @judging == old @judging
  }

// A change counts exactly when it has been saved, and the judge is told if it couldn't be.
spec fn shows_what_was_saved(was: App, now: App) -> Bool {
  (every storage.save_progress(_, saved) returned _ { now.judging == saved })
    and (storage.save_progress returned _ or now.judging == was.judging)
    and (storage.save_progress never failed or now.notice is some(:not_saved(_)))
    and (storage.check_progress_is never failed or now.notice is some(:not_saved(_)))
}

// The progress file has nothing in it that this window hasn't seen.
spec fn found_own_progress(app: App) -> Bool {
  storage.check_progress_is(app.entries_path, app.own_versions) returned _
}

pub fn App.new(
  take entries_path: Path,
  take judging: Judging,
  listed: [Entry],
  renames: Renames = Renames.new(),
) -> App {
  claim result.entries_path == entries_path and result.judging == judging

  index = NameIndex.of(judging.entries)
  file_order = listed.map(entry => index.find(entry.name) else panic("every entry is in the draw"))
  notice = notice_of(renames, index)
  App { entries_path, file_order, notice, own_versions: [progress.encode(judging)], judging }
}

fn notice_of(renames: Renames, index: NameIndex) -> Notice? {
  match renames.by_old_key.values() {
    [] => none
    [rename] => {
      entry = index.find(rename.new_name) else panic("a new name is always listed")
      :renamed(rename.old_name, entry)
    }
    else => :renamed_several(renames.by_old_key.size)
  }
}

pub fn App.pick(edit self, side: Side) {
  claim never uses files except [storage.check_progress_is, storage.save_progress]
  claim storage.save_progress.calls.size <= 1
  claim storage.save_progress called or storage.check_progress_is failed
  claim before storage.save_progress(path, next) {
    path == old @entries_path and is_pick(old @judging, next, side) and found_own_progress(old self)
  }

  claim shows_what_was_saved(old self, self)

  var next = copy @judging
  next.pick(side)
  answer = next.answers.given.last() else panic("an answer was just given")
  @move_on(next, :picked(answer))
}

pub fn App.take_back(edit self) {
  claim never uses files except [storage.check_progress_is, storage.save_progress]
  claim storage.save_progress.calls.size <= 1
  claim (storage.save_progress called or storage.check_progress_is failed)
    == (not (old @judging).answers.given.is_empty()
      and not is_about_withdrawn(old @judging, (old @judging).answers.given.size - 1))
  claim before storage.save_progress(path, next) {
    path == old @entries_path and is_undo(old @judging, next) and found_own_progress(old self)
  }

  claim shows_what_was_saved(old self, self)

  answer = @judging.answers.given.last() else {
    @notice = :nothing_to_take_back
    return
  }

  var next = copy @judging
  next.take_back() catch refusal {
    @notice = :refused(refusal)
    return
  }

  @move_on(next, :took_back(answer))
}

// Lists every answer while judging, or those about the selected entry in the ranking, newest first.
pub fn App.list_answers(edit self) {
  about: Size? = if @judging.stage is :ranked(ranking) { ranking[@selected] } else { none }
  var positions = List<Size>()
  for at, answer in reverse @judging.answers.given {
    if about is none or about == answer.winner or about == answer.loser { positions.push(at) }
  }

  if positions.is_empty() { @notice = :no_answers_to_list } else { @switch_to(:answers(positions)) }
}

pub fn App.list_entries(edit self) { @switch_to(:entries) }

pub fn App.close_list(edit self) { @switch_to(none) }

fn App.switch_to(edit self, take listing: Listing?) {
  @listing = listing
  @chosen = 0
  @notice = none
}

pub fn App.correct(edit self, at: Size) {
  claim never uses files except [storage.check_progress_is, storage.save_progress]
  claim storage.save_progress.calls.size <= 1
  claim storage.save_progress called or storage.check_progress_is failed or Judging.correct failed
  claim before storage.save_progress(path, next) {
    path == old @entries_path
      and is_correction(old @judging, next, at)
      and found_own_progress(old self)
  }

  claim shows_what_was_saved(old self, self)

  var next = copy @judging
  next.correct(at) catch refusal {
    @notice = :refused(refusal)
    return
  }

  @move_on(next, :took_back(@judging.answers.given[at]))
}

pub fn App.withdraw(edit self, entry: Size) {
  claim never uses files except [storage.check_progress_is, storage.save_progress]
  claim storage.save_progress.calls.size <= 1
  claim storage.save_progress called or storage.check_progress_is failed or Judging.withdraw failed
  claim before storage.save_progress(path, next) {
    path == old @entries_path
      and only_withdraws(old @judging, next, (old @judging).lineup.withdrawn + [entry])
      and found_own_progress(old self)
  }

  claim shows_what_was_saved(old self, self)

  var next = copy @judging
  next.withdraw(entry) catch refusal {
    @notice = :refused(refusal)
    return
  }

  @move_on(next, :withdrew(entry))
}

pub fn App.reinstate(edit self, entry: Size) {
  claim never uses files except [storage.check_progress_is, storage.save_progress]
  claim storage.save_progress.calls.size <= 1
  claim storage.save_progress called or storage.check_progress_is failed
  claim before storage.save_progress(path, next) {
    path == old @entries_path
      and only_withdraws(
        old @judging,
        next,
        (old @judging).lineup.withdrawn.filter(other => other != entry),
      )
      and found_own_progress(old self)
  }

  claim shows_what_was_saved(old self, self)

  var next = copy @judging
  next.reinstate(entry)
  @move_on(next, :reinstated(entry))
}

pub fn App.save_results(edit self) {
  claim never uses files except [storage.save_results]
  claim before storage.save_results(path, report) {
    path == old @entries_path
      and (old @judging).stage is :ranked(ranking)
      and report == results.report(old @judging, ranking)
  }

  claim (@notice is some(:results_saved)) == (storage.save_results returned _)

  :ranked(ranking) = @judging.stage else panic("there are no results yet")
  storage.save_results(@entries_path, results.report(@judging, ranking)) catch e {
    @notice = :results_not_saved("{e.reason}")
    return
  }

  @notice = :results_saved
}

// This reads the file each time, since anything may have changed it.
pub fn App.are_results_out_of_date(self) -> Bool {
  claim never uses files except [files.read]

  :ranked(ranking) = @judging.stage else panic("there are no results yet")
  storage.results_differ_from(@entries_path, results.report(@judging, ranking))
}

// A change is shown only once it's on the disk, so there's never anything to save on the way out.
fn App.move_on(edit self, take next: Judging, take notice: Notice) {
  storage.check_progress_is(@entries_path, @own_versions) catch e {
    @notice = :not_saved(if e.reason is :changed { changed_elsewhere } else { "{e.reason}" })
    return
  }

  version = progress.encode(next)
  storage.save_progress(@entries_path, next) catch e {
    @own_versions.push_unique(version)
    @notice = :not_saved("{e.reason}")
    return
  }

  @own_versions = [version]
  @judging = next
  @notice = notice
  @selected = 0
  @listing = none
}
