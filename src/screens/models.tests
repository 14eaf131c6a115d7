// Presses keys in any order, beside a plain model of what's shown and of what's saved.
import system { FakeDisk }
import ../app { App }
import ../helpers { numbered_entries }
import ../keystrokes { left, right }
import ../storage
import ../view { screen_for }

with Fs, Disk, FileInfo, FileControl = FakeDisk.new()

type Step = pick_left | pick_right | undo | reopen
type Steps = List<Step> where it.size <= 20

type Turn { is_second_window: Bool, step: Step }
type Turns = List<Turn> where it.size <= 20

// Returns the numbers of the `numbered_entries` in the pair from left to right, or else in the
// ranking from top to bottom.
fn shown_stories(text: Str) -> List<Int> {
  rows = text.lines().filter(line => line.contains("│")).map(line => line.cut_text("│ │").0)
  rows.flat_map(row => row.split_text("Story ").filter_map(rest => rest.first_bytes(3).to_int()))
}

fn leads_down(standing: [(Int, Int)], from: Int, to: Int) -> Bool {
  standing.any(
    ((winner, loser)) => winner == from and (loser == to or leads_down(standing, loser, to))
  )
}

// The proofs stop short of the screen and the keys, so this judge goes by those alone.
fn check_against_plain_list(steps: [Step]) {
  listed = numbered_entries(4)
  var screen = screen_for(listed), standing = List<(Int, Int)>(), asked = List<List<Int>>()
  storage.save_progress("stories.txt", screen.app.judging)
  for step in steps {
    pair = shown_stories(screen.press())
    match step {
      :pick_left | :pick_right => {
        _ = screen.press(if step is :pick_left { left } else { right })
        if pair is [on_left, on_right] {
          standing.push(if step is :pick_left { (on_left, on_right) } else { (on_right, on_left) })
          asked.push(pair)
        }
      }
      :undo => {
        _ = standing.pop()
        expect shown_stories(screen.press("u")) == (asked.pop() else pair)
      }
      :reopen => {
        saved = storage.load_progress("stories.txt", listed.reversed())
        screen.app = App.new("stories.txt", saved, listed.reversed())
        expect shown_stories(screen.press()) == pair
      }
    }

    text = screen.press()
    shown = shown_stories(text)
    if shown is [a, b] {
      expect text.contains("{standing.size} answered")
      expect not leads_down(standing, a, b) and not leads_down(standing, b, a)
    } else {
      expect text.contains("Ranked in {standing.size} answers") and shown.sorted() == [1, 2, 3, 4]
      expect standing.all(
        ((winner, loser)) => shown.find_where(story => story == winner or story == loser)
          == shown.find(winner)
      )
    }
  }
}

test "what's on the screen agrees with a plain list of the judge's answers" (steps: Steps) {
  check_against_plain_list(steps)
}

// A quick run has only a few generated lists, which may never get as far as the ranking.
test "the screen agrees with a plain list of answers all the way to the ranking, and back" {
  picks = List.filled_by(5, _ => each(Step.pick_left, :pick_right))
  check_against_plain_list(picks + [:reopen] + List.filled(6, Step.undo))
}

// No lock is taken here. The other window stands for anything that changes the progress file.
test "a key counts just when its window has seen all that's saved" (turns: Turns) {
  listed = numbered_entries(20)
  var windows = List.filled_by(2, _ => screen_for(listed))
  storage.save_progress("stories.txt", windows[0].app.judging)
  for Turn { is_second_window, step } in turns {
    edit window = windows[if is_second_window { 1 } else { 0 }]
    var saved = storage.load_progress("stories.txt", listed), shown = copy window.app.judging
    is_up_to_date = shown == saved
    match step {
      :pick_left | :pick_right => {
        _ = window.press(if step is :pick_left { left } else { right })
        if is_up_to_date {
          saved.pick(if step is :pick_left { :left } else { :right })
        }
      }
      :undo => {
        _ = window.press("u")
        if is_up_to_date and not saved.answers.given.is_empty() { saved.take_back() }
      }
      :reopen => window.app = App.new("stories.txt", saved, listed)
    }

    if is_up_to_date or step is :reopen { shown = saved }
    expect storage.load_progress("stories.txt", listed) == saved and window.app.judging == shown
  }
}

// A save that fails may still have reached the file, which isn't someone else's change.
test "whichever of the disk's calls fails, the judge can carry on once it works again" {
  listed = numbered_entries(9)
  var screen = screen_for(listed)
  _ = screen.press(left)
  for key in [each(left, "u"), right] {
    Disk.failing_calls = [each(0..25)]
    _ = screen.press(key)
  }

  Disk.failing_calls = []
  expect screen.press(left).contains("You picked")
  expect storage.load_progress("stories.txt", listed) == screen.app.judging
}
