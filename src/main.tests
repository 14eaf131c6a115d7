// These tests run the real main on a simulated machine, and type into its terminal.
import extra/tui
import server/scenarios {
  CommandResult, HostProcess, becomes_true, run_command, start_command, write_file,
}

const left = "\x1b[D"
const stories = "Rain | Wet, but hopeful\nSalt\nTide\nFog\nMoss\n"

fn screen(program: HostProcess) -> Text {
  var pane = tui.Pane.new(80, 24, 0)
  _ = pane.push(program.terminal_output().bytes)
  pane.frame(0).text()
}

// Types the keys, and waits for the screen to show the text.
fn press(program: HostProcess, keys: Str, expected: Str) {
  program.type_text(keys)
  expect becomes_true(1s, () => screen(program).contains(expected))
}

fn open_stories() -> HostProcess {
  program = start_command("stories.txt", has_terminal: true)
  expect becomes_true(1s, () => screen(program).contains("quit"))
  program
}

fn quit(program: HostProcess) {
  program.type_text("q")
  expect program.wait_for_exit(1s) == 0
}

fn refusal(message: Str) -> CommandResult {
  CommandResult { exit_code: 1, stderr: "pairrank: {message}\n" }
}

fn with_stories(scene: fn()) {
  scenarios.run(main, autostart: false, files: [("stories.txt", stories.bytes)], scene: scene)
}

test "a file of entries is judged to the end" with scenarios {
  with_stories(() => {
    program = open_stories()
    press(program, left.repeat(7), "Ranked in")
    quit(program)
  })
}

test "Ctrl-C isn't a success" with scenarios {
  with_stories(() => {
    program = open_stories()
    program.type_text("\x03")
    expect program.wait_for_exit(1s) == 130
  })
}

test "the terminal is put back after SIGTERM" with scenarios {
  with_stories(() => {
    program = open_stories()
    program.signal(:term)
    expect program.wait_for_exit(1s) == 143 and not screen(program).contains("Which is better?")
  })
}

test "a file that's missing or wrong is reported" with scenarios {
  with_stories(() => {
    write_file("twice.txt", "Rain\nrain")
    write_file("latin1.txt", [0x43, 0x61, 0x66, 0xe9])
    expect run_command("poems.txt", has_terminal: true)
      == refusal(`"poems.txt": no such file or folder`)
    expect run_command("twice.txt", has_terminal: true)
      == refusal("twice.txt: line 2 repeats the name on line 1")
    expect run_command("latin1.txt", has_terminal: true)
      == refusal(`"latin1.txt": it isn't UTF-8 text`)
  })
}

test "it says so if there's no terminal" with scenarios {
  with_stories(() => {
    outcome = run_command("stories.txt")
    expect outcome.exit_code == 1 and outcome.stderr.contains("can't use the terminal")
  })
}
