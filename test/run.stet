// Judges a large competition with the built program, PROGRAM, on a real terminal and a real disk.
// It reads each pair off the screen, and is killed halfway through. Then it puts the contest right,
// and corrects a name.
import exec
import io
import tasks
import extra/tui

const entry_count = 200

// Merge insertion's worst case for that many. No method can promise fewer than 1,246.
const most_questions = 1264

// `screen` is a terminal emulator, on which the program's output is played.
type Window { child: exec.Child, screen: tui.Pane }

fn Window.open(rename: (Str, Str)? = none) -> Window {
  program = Env.get("PROGRAM") else panic("PROGRAM isn't set")
  command: exec.Command = match rename {
    some((from, to)) =>
      "{program} contest/stories.txt --rename {exec.any_argument(from)} {exec.any_argument(to)}"
    none => "{program} contest/stories.txt"
  }

  options = exec.Start {
    input: :terminal,
    output: :terminal,
    rows: 24,
    columns: 80,
    input_permit: exec.any_input(),
  }

  :started(child) = exec.start(command, options) else panic("it didn't start")
  Window { child, screen: tui.Pane.new(80, 24, 0) }
}

fn Window.press(self, keys: Str) {
  terminal = Exec.stream(@child, :input) else panic("it has no terminal")
  terminal.add(keys.bytes)
}

fn Window.next_output(self) -> List<u8>? {
  terminal = Exec.stream(@child, :input) else panic("it has no terminal")
  tasks.limit_waits(30s, () => terminal.next())
}

// Returns the screen's text, once it shows any of these.
fn Window.wait_for(edit self, texts: [Str]) -> Text {
  loop {
    shown = @screen.frame(0).text()
    if not @screen.is_updating() and texts.any(text => shown.contains(text)) { return shown }

    output = @next_output() catch _ { none }
    _ = @screen.push(output else panic("it didn't show {texts}, but {shown}"))
  }
}

// Returns the numbers of the stories on the left and the right, or none once they're ranked.
fn Window.pair_after(edit self, answered: Int) -> (Int, Int)? {
  shown = @wait_for([" {answered} answered", "Ranked in {answered.with_commas()} answers"])
  if shown.contains("Ranked in") { return none }

  row = shown.lines().first_where(line => line.contains("Story")) else panic("no pair in {shown}")
  [left, right] = row.words().filter_map(word => word.to_int()) else panic("no pair in {row}")
  (left, right)
}

fn Window.quit(edit self) {
  @press("q")

  // Read to the end, since it can't end while the terminal's buffer is full.
  while @next_output() is not none {}
  if not exec.wait_for_end(@child) is :exited(0) { panic("it didn't end cleanly") }
}

fn main() {
  io.make_folders("contest")
  io.save("contest/stories.txt", List.filled_by(entry_count, at => "Story {at + 1}\n").join(""))

  var window = Window.open(), answered = 0
  while window.pair_after(answered) is some((left, right)) {
    if answered == most_questions / 2 {
      if Exec.signal(window.child, :kill, false) is not :done { panic("it couldn't be killed") }
      _ = exec.wait_for_end(window.child)
      window = Window.open()
      if window.pair_after(answered) != (left, right) { panic("it came back to another pair") }
    }

    window.press(if left < right { "\x1b[D" } else { "\x1b[C" })
    answered += 1
  }

  if answered > most_questions { panic("it asked {answered} questions") }

  window.press("s")
  _ = window.wait_for(["Saved the results"])
  window.quit()

  results = io.read_text("contest/stories.txt.ranking.txt")
  for at, line in results.lines()[1..=entry_count] {
    if line.trim() != "{at + 1}. Story {at + 1}" { panic("the results have {line}") }
  }

  put_right(answered)
  correct_name()
}

// Reverses the answer between the two best stories, and then withdraws the one that had won.
fn put_right(answered: Int) {
  var window = Window.open()
  _ = window.wait_for(["Ranked in"])

  // Chains settle the best story's other answers, so Enter is refused on each row but that one.
  window.press("a" + "\r\x1b[B".repeat(20))
  (on_left, _) = window.pair_after(answered - 1) else panic("the pair didn't come back")
  window.press(if on_left == 1 { "\x1b[C" } else { "\x1b[D" })
  window.press("w\r")
  _ = window.wait_for(["Withdrew “Story 1”"])
  _ = window.wait_for(["The saved results are out of date"])
  window.press("s")
  _ = window.wait_for(["Saved the results"])
  window.quit()
  results = io.read_text("contest/stories.txt.ranking.txt")
  if not results.contains("199. Story 200\n\nWithdrawn\nStory 1\n") { panic("it saved {results}") }
}

// The results change in that name and nothing else, and the next sitting needs no option.
fn correct_name() {
  expected = io.read_text("contest/stories.txt.ranking.txt").replace("Story 200", "Café")
  io.save("contest/stories.txt", io.read_text("contest/stories.txt").replace("Story 200", "Café"))
  var window = Window.open(rename: ("Story 200", "CAFÉ"))
  _ = window.wait_for(["Renamed “Story 200” to “Café”"])
  window.quit()

  window = Window.open()
  _ = window.wait_for(["The saved results are out of date"])
  window.press("s")
  _ = window.wait_for(["Saved the results"])
  window.quit()
  results = io.read_text("contest/stories.txt.ranking.txt")
  if results != expected { panic("it saved {results}") }
}
