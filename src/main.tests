// These tests run the real main on a simulated machine, and type into its terminal. So do those in
// sittings/, which share these helpers.
import tasks
import extra/tui
import server/scenarios {
  CommandResult, HostProcess, becomes_true, read_file, remove_file, start_command, write_file,
}
import ./helpers { four_lines, ranked_four, three_after }
import ./keystrokes { left }
import ./progress

pub const stories = "Rain | Wet, but hopeful\nSalt\nTide\nFog\nMoss\n"

pub fn with_stories(scene: fn()) {
  scenarios.run(main, autostart: false, files: [("stories.txt", stories.bytes)], scene: scene)
}

// Rain beat Slat, and Slat beat Tide, each from the right.
pub fn with_slat(scene: fn()) {
  with_stories(() => {
    saved = progress.encode(three_after([("Rain", "Salt"), ("Salt", "Tide")]))
    write_file("stories.txt", "Rain\nSlat\nTide\n")
    write_file("stories.txt.progress.json", saved.replace("Salt", "Slat"))
    scene()
  })
}

pub fn with_ranked_four(scene: fn()) {
  with_stories(() => {
    write_file("stories.txt", four_lines)
    write_file("stories.txt.progress.json", progress.encode(ranked_four()))
    scene()
  })
}

pub fn correct_line(old_name: Str, new_name: Str) {
  lines = read_file("stories.txt") else panic("there are no entries")
  write_file("stories.txt", lines.replace(old_name, new_name))
}

pub fn open_stories(options: Str = "") -> HostProcess {
  program = start_command("stories.txt {options}", has_terminal: true)
  expect becomes_true(1s, () => screen(program).contains("quit"))
  program
}

// Types the keys, and waits for the screen to show the text.
pub fn press(program: HostProcess, keys: Str, expected: Str) {
  program.type_text(keys)
  expect becomes_true(1s, () => screen(program).contains(expected))
}

pub fn quit(program: HostProcess) {
  program.type_text("q")
  expect program.wait_for_exit(1s) == 0
}

pub fn screen(program: HostProcess) -> Text {
  var pane = tui.Pane.new(80, 24, 0)
  _ = pane.push(program.terminal_output().bytes)
  pane.frame(0).text()
}

// Returns the part of the screen that has the two entries.
pub fn shown_pair(program: HostProcess) -> Text {
  screen(program).lines().filter(line => line.contains("│")).join("\n")
}

// Returns the names on the left and on the right.
pub fn names_on(program: HostProcess) -> (Text, Text) {
  cells = shown_pair(program).lines()[0].split_text("│").map(cell => copy cell.trim())
  [on_left, on_right] = cells.filter(cell => not cell.is_empty()) else panic("there's no pair")
  (on_left, on_right)
}

pub fn shown_gauge(program: HostProcess) -> Text {
  screen(program).lines().first_where(line => line.contains(" to go"))
    else panic("there's no gauge")
}

pub fn answered_on(program: HostProcess) -> Int? {
  screen(program).lines().first_where(line => line.contains(" answered"))?.words().first()?.to_int()
}

pub fn refusal(message: Str) -> CommandResult {
  CommandResult { exit_code: 1, stderr: "pairrank: {message}\n" }
}

test "a file of entries is judged to the end" with scenarios {
  with_stories(() => {
    program = open_stories()
    press(program, left.repeat(7), "Ranked in")
    quit(program)
  })
}

test "Ctrl-H undoes, and the letters work with Caps Lock on" with scenarios {
  with_stories(() => {
    write_file("stories.txt", "Rain\nSalt")
    program = open_stories()
    pair = shown_pair(program)
    for undo in ["\x08", "U"] {
      press(program, left, "Ranked in 1 answer")
      press(program, undo, "0 answered")
      expect shown_pair(program) == pair
    }

    press(program, left + "S", "Saved the results")
    press(program, "A", "Take back an answer")
    press(program, "\x1b", "Ranked in 1 answer")
    press(program, "W", "Withdraw or reinstate")

    remove_file("stories.txt.ranking.txt")
    (list, saved) = (screen(program), read_file("stories.txt.progress.json"))
    program.type_text("\x08UAWS")
    _ = tasks.sleep(1s)
    expect screen(program) == list and read_file("stories.txt.progress.json") == saved
    expect read_file("stories.txt.ranking.txt") is none

    program.type_text("Q")
    expect program.wait_for_exit(1s) == 0
  })
}

test "Ctrl-C isn't a success" with scenarios {
  with_stories(() => {
    program = open_stories()
    program.type_text("\x03")
    expect program.wait_for_exit(1s) == 130
  })
}

test "the terminal is put back after SIGTERM" with scenarios {
  with_stories(() => {
    program = open_stories()
    program.signal(:term)
    expect program.wait_for_exit(1s) == 143 and not screen(program).contains("Which is better?")
  })
}
