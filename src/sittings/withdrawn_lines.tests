// What happens if a withdrawn entry's line is corrected or removed.
import server/scenarios { read_file, run_command, write_file }
import ../keystrokes { down, enter, left, right }
import ../main {
  correct_line, names_on, open_stories, press, quit, refusal, screen, stories, with_stories,
}

// Slat was withdrawn before any answer, and then Rain beat Tide.
fn with_slat_withdrawn(scene: fn()) {
  with_stories(() => {
    write_file("stories.txt", "Rain\nSlat\nTide\n")
    program = open_stories()
    press(program, "w" + down + enter, "Withdrew “Slat”")
    press(program, if names_on(program).0 == "Rain" { left } else { right }, "1. Rain")
    quit(program)
    scene()
  })
}

fn expect_refusal_for_slat() {
  saved = read_file("stories.txt.progress.json")
  expect run_command("stories.txt", has_terminal: true) == refusal(
    `"stories.txt.progress.json": the withdrawn Slat is no longer among the entries. Put its `
      + "line back, use `--rename OLD NEW` if only its name changed, or remove this file to start "
      + "again"
  )
  expect read_file("stories.txt.progress.json") == saved
}

test "a withdrawn entry that was judged has to keep its line" with scenarios {
  with_stories(() => {
    program = open_stories()
    press(program, left.repeat(7) + "w" + down + enter, "Withdrew “Salt”")
    press(program, each("a", "w"), "Esc back")
    quit(program)
    saved = read_file("stories.txt.progress.json")

    write_file("stories.txt", stories.replace("Salt\n", ""))
    outcome = run_command("stories.txt", has_terminal: true)
    expect outcome.exit_code == 1 and outcome.stderr.contains("the withdrawn Salt")
    expect outcome.stderr.contains("Put its line back, use `--rename OLD NEW`")
    expect read_file("stories.txt.progress.json") == saved
  })
}

test "a withdrawn entry that was never judged doesn't come back under a new name" with scenarios {
  with_slat_withdrawn(() => {
    correct_line("Slat", "Salt")
    expect_refusal_for_slat()

    program = open_stories("--rename Slat Salt")
    for text in ["Ranked in 1 answer", "1. Rain", "2. Tide"] {
      expect screen(program).contains(text)
    }

    press(program, "w", "Salt (withdrawn)")
    quit(program)
  })
}

test "a withdrawn entry's line can be removed only once it's reinstated" with scenarios {
  with_slat_withdrawn(() => {
    write_file("stories.txt", "Rain\nTide\n")
    expect_refusal_for_slat()

    write_file("stories.txt", "Rain\nSLAT\nTide\n")
    first = open_stories()
    press(first, "w", "SLAT (withdrawn)")
    press(first, down + enter, "Reinstated “SLAT”")
    quit(first)

    write_file("stories.txt", "Rain\nTide\n")
    second = open_stories()
    for text in ["Ranked in 1 answer", "1. Rain", "2. Tide"] {
      expect screen(second).contains(text)
    }

    quit(second)
  })
}
