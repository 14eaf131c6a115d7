// Keeping the answers safe from a failing disk, and from other windows.
import tasks
import server/scenarios {
  power_loss, read_file, remove_file, run_command, set_disk_fault, start_command,
}
import ../keystrokes { left, right }
import ../main {
  answered_on, names_on, open_stories, press, quit, refusal, screen, shown_pair, with_ranked_four,
  with_stories,
}

test "an answer that can't be saved doesn't count, and can be given again" with scenarios {
  with_stories(() => {
    program = open_stories()
    press(program, left, "1 answered")
    pair = shown_pair(program)
    set_disk_fault(:full)
    press(program, each(left, "u"), "couldn't be saved, so it didn't count")
    expect shown_pair(program) == pair and screen(program).contains("1 answered")

    set_disk_fault(:ok)
    press(program, left, "2 answered")
    quit(program)
  })
}

// A save can reach the disk and still be cut off or reported as failed, so the file may be one
// answer ahead of the screen. Keys that are typed while the program is stalled are all handled
// before it draws again, so each of those may add one more. The file is never behind.
test "a crash or a bad disk in the middle of a save loses no answer that was shown" with scenarios {
  with_stories(() => {
    program = open_stories()
    var shown = 0, typed_ahead = 0, is_stalled = false
    simulate(
      () => for _ in 0..3 {
        if is_stalled { typed_ahead += 1 }
        drawn = program.terminal_output().size
        program.type_text(left)
        _ = tasks.sleep(1s)
        is_stalled = program.terminal_output().size == drawn
        shown = answered_on(program) else shown
      }
    )

    power_loss()
    again = open_stories()
    expect answered_on(again) is some(kept) and shown <= kept <= min(shown + 1 + typed_ahead, 3)
    quit(again)
  })
}

test "progress that's removed during a sitting is saved afresh by the next change" with scenarios {
  with_ranked_four(() => {
    first = open_stories()
    remove_file("stories.txt.progress.json")
    press(first, "u", "Took back “Salt” over “Tide”")
    expect read_file("stories.txt.progress.json") is not none
    quit(first)

    second = open_stories()
    expect names_on(second) == ("Salt", "Tide") and answered_on(second) == 2
    press(second, "a", "2. “Rain” over “Salt”")
    expect screen(second).contains("1. “Tide” over “Wind”")
    quit(second)
  })
}

test "a second window on the same entries is turned away" with scenarios {
  with_stories(() => {
    first = open_stories()
    first.type_text(left)
    expect run_command("stories.txt", has_terminal: true)
      == refusal(`"stories.txt" is being judged in another window`)
    press(first, left, "2 answered")
    quit(first)
  })
}

test "of three windows that open at once, just one gets in" with scenarios {
  with_stories(() => {
    windows = List.filled_by(3, _ => start_command("stories.txt", has_terminal: true))
    _ = tasks.sleep(1s)
    expect windows.count(window => screen(window).contains("Which is better?")) == 1
    for window in windows {
      if screen(window).contains("Which is better?") {
        quit(window)
      } else {
        expect window.wait_for_exit(1s) == 1
      }
    }
  })
}

test "a forgotten window can't wipe out answers that were given in another" with scenarios {
  with_stories(() => {
    forgotten = open_stories()
    remove_file("stories.txt.lock")
    second = open_stories()
    press(second, left.repeat(4), "4 answered")
    quit(second)
    saved = read_file("stories.txt.progress.json")

    forgotten.type_text(right)
    _ = tasks.sleep(1s)
    expect read_file("stories.txt.progress.json") == saved
    expect screen(forgotten).contains("it didn't count") and answered_on(forgotten) == 0
    quit(forgotten)
  })
}
