// Correcting a name with `--rename`: first the renames that are made, and then those that aren't.
import tasks
import server/scenarios {
  DiskFault, power_loss, read_file, run_command, set_disk_fault, start_command, write_file,
}
import ../helpers { judged, numbered_entries }
import ../keystrokes { down, enter, escape, left, right }
import ../main {
  answered_on, correct_line, names_on, open_stories, press, quit, refusal, screen, shown_gauge,
  with_ranked_four, with_slat, with_stories,
}
import ../progress

fn with_sixty_answers(scene: fn()) {
  listed = numbered_entries(40)
  with_stories(() => {
    write_file("stories.txt", listed.map(entry => "{entry.name}\n").join(""))
    write_file("stories.txt.progress.json", progress.encode(judged(listed, 1, 60)))
    scene()
  })
}

test "the help describes renaming" with scenarios {
  with_stories(() => {
    expect run_command("--help").stdout.contains("--rename OLD NEW")
  })
}

test "a judged entry whose line was corrected is renamed, and keeps its answers" with scenarios {
  with_slat(() => {
    first = open_stories()
    press(first, "s", "Saved the results")
    quit(first)

    correct_line("Slat", "Salt")
    expect run_command("stories.txt", has_terminal: true) == refusal(
      `"stories.txt.progress.json": it has answers about Slat, which is no longer among the `
        + "entries. Put it back and use `w` to withdraw it, use `--rename OLD NEW` if only its "
        + "name changed, or remove this file to start again"
    )

    second = open_stories("--rename Slat Salt")
    for text in ["1. Rain", "2. Salt", "3. Tide", "Renamed “Slat” to “Salt”", "are out of date"] {
      expect screen(second).contains(text)
    }

    press(second, "s", "Saved the results")
    expect read_file("stories.txt.ranking.txt") == """
      Ranking, best first
      1. Rain
      2. Salt
      3. Tide

      Answers, in the order given
      1. “Rain” over “Salt”
      2. “Salt” over “Tide”

      """
    press(second, "u", "1 answered")
    expect names_on(second) == ("Tide", "Salt")
    press(second, "uu", "There's no answer to take back")
    expect names_on(second) == ("Salt", "Rain")
    quit(second)
  })
}

test "the notice of a rename stays while the ranking is browsed, until a list is opened"
    with scenarios {
  with_ranked_four(() => {
    correct_line("Salt", "Sea")
    program = open_stories("--rename Salt Sea")
    press(program, down, "Why it's number 2")
    expect screen(program).contains("Renamed “Salt” to “Sea”")
    press(program, "w", "Withdraw or reinstate")
    expect not screen(program).contains("Renamed")
    press(program, escape, "Why it's number 2")
    expect screen(program).contains("2. Sea") and not screen(program).contains("Renamed")
    quit(program)
  })
}

test "two renames are saved before any key, and change no question" with scenarios {
  stop = each("kill", "power cut")
  with_sixty_answers(() => {
    write_file("copy.txt", read_file("stories.txt") else "")
    write_file("copy.txt.progress.json", read_file("stories.txt.progress.json") else "")
    plain = start_command("copy.txt", has_terminal: true)
    press(plain, "", "60 answered")
    ((on_left, on_right), gauge) = (names_on(plain), shown_gauge(plain))
    quit(plain)

    unseen = numbered_entries(3)
        .map(entry => copy entry.name)
        .first_where(name => name != on_left and name != on_right)
      else ""
    correct_line(on_left, "Zest")
    correct_line(unseen, "Ash")
    first = open_stories("--rename '{on_left}' Zest --rename '{unseen}' Ash")
    expect screen(first).contains("Renamed 2 entries")
    expect names_on(first) == ("Zest", on_right) and shown_gauge(first) == gauge
    if stop == "kill" { first.signal(:kill) } else { power_loss() }
    _ = first.wait_for_exit(1s)

    second = open_stories()
    expect not screen(second).contains("Renamed")
    expect names_on(second) == ("Zest", on_right) and shown_gauge(second) == gauge

    // The results list every pair that was asked.
    for program in [second, start_command("copy.txt", has_terminal: true)] {
      press(program, "", "60 answered")
      program.type_text((left + right).repeat(55))
      _ = tasks.sleep(1m)  // Each of those is saved before the screen is drawn again.
      press(program, "s", "Saved the results")
      quit(program)
    }

    expect read_file("stories.txt.ranking.txt")
      == read_file("copy.txt.ranking.txt")?.replace(on_left, "Zest").replace(unseen, "Ash")
  })
}

test "an entry that's renamed before any answer keeps its turn and its side" with scenarios {
  with_stories(() => {
    first = open_stories()
    (on_left, on_right) = names_on(first)
    quit(first)

    correct_line(on_right, "Dew")
    second = open_stories("--rename {on_right} Dew")
    expect names_on(second) == (on_left, "Dew")
    quit(second)
  })
}

test "a withdrawn entry stays so under its new name, and can be put straight back" with scenarios {
  with_sixty_answers(() => {
    first = open_stories()
    ((on_left, on_right), gauge) = (names_on(first), shown_gauge(first))
    to_its_row = down.repeat((on_left.last_bytes(3).to_int() else 0) - 1)
    press(first, "w" + to_its_row + enter, "Withdrew “{on_left}”")
    next_pair = names_on(first)
    quit(first)

    correct_line(on_left, "Zest")
    second = open_stories("--rename '{on_left}' Zest")
    expect names_on(second) == next_pair
    press(second, "w" + to_its_row, "Zest (withdrawn)")
    press(second, enter, "Reinstated “Zest”")
    expect names_on(second) == ("Zest", on_right) and shown_gauge(second) == gauge
    quit(second)
  })
}

test "a pair that an undo brought back outlasts a rename and a late entry" with scenarios {
  with_slat(() => {
    first = open_stories()
    press(first, "u", "1 answered")
    quit(first)

    write_file("stories.txt", "Rain\nSalt\nTide\nMoth\n")
    second = open_stories("--rename slat SALT")
    expect names_on(second) == ("Tide", "Salt") and answered_on(second) == 1
    expect screen(second).contains("Renamed “slat” to “Salt”")
    press(second, left.repeat(5), "Ranked in")
    for name in ["Rain", "Salt", "Tide", "Moth"] { expect screen(second).contains(". {name}") }
    quit(second)
  })
}

test "a rename with a missing value, or the same old name twice, is a wrong command line"
    with scenarios {
  options = each("--rename", "--rename Slat", "--rename Slat Salt --rename slat Sea")
  with_slat(() => {
    saved = read_file("stories.txt.progress.json")
    correct_line("Slat", "Salt")
    expect run_command("stories.txt {options}", has_terminal: true).exit_code == 2
    expect read_file("stories.txt.progress.json") == saved
  })
}

test "a rename that's refused says why, and leaves the progress as it was" with scenarios {
  (lines, options, reason) = each(
    ("Rain\nSalt\nTide", "--rename Moth Salt", "the progress has no entry called Moth"),
    ("Rain\nSalt\nTide", "--rename Slat Sea", "the entries file has no Sea"),
    ("Rain\nSalt\nTide\nSlat", "--rename Slat Salt", "the entries file still has Slat"),
    ("Rain\nSalt\nSea", "--rename Slat Salt --rename Tide Fog", "the entries file has no Fog"),
    ("Rain\nTide", "--rename Slat Tide", "two entries in the progress would be called Tide"),
  )
  with_slat(() => {
    saved = read_file("stories.txt.progress.json")
    write_file("stories.txt", lines)
    expect run_command("stories.txt {options}", has_terminal: true)
      == refusal("can't rename: {reason}")
    expect read_file("stories.txt.progress.json") == saved
  })
}

test "with no progress there's nothing to rename, and none is made" with scenarios {
  with_stories(() => {
    expect run_command("stories.txt --rename Slat Salt", has_terminal: true)
      == refusal("can't rename: the progress has no entry called Slat")
    expect read_file("stories.txt.progress.json") is none
  })
}

test "no rename is made until every judged entry is accounted for" with scenarios {
  with_slat(() => {
    saved = read_file("stories.txt.progress.json")
    write_file("stories.txt", "Rain\nSalt\nLow Tide\n")
    outcome = run_command("stories.txt --rename Slat Salt", has_terminal: true)
    expect outcome.exit_code == 1 and outcome.stderr.contains("answers about Tide")
    expect read_file("stories.txt.progress.json") == saved

    program = open_stories(`--rename Slat Salt --rename Tide "Low Tide"`)
    for text in ["1. Rain", "2. Salt", "3. Low Tide"] { expect screen(program).contains(text) }
    quit(program)
  })
}

test "a rename that can't be saved isn't made" with scenarios {
  fault = each(DiskFault.full, :error)
  with_slat(() => {
    quit(open_stories())
    saved = read_file("stories.txt.progress.json")
    correct_line("Slat", "Salt")
    set_disk_fault(fault)
    outcome = run_command("stories.txt --rename Slat Salt", has_terminal: true)
    expect outcome.exit_code == 1 and outcome.stderr.contains("can't save progress")
    expect not outcome.stderr.contains("new names")
    expect read_file("stories.txt.progress.json") == saved
  })
}

test "the refusal says so if the disk takes a rename, and then fails for good" with scenarios {
  with_slat(() => {
    quit(open_stories())
    correct_line("Slat", "Salt")
    set_disk_fault(:error_after(1))
    outcome = run_command("stories.txt --rename Slat Salt", has_terminal: true)
    expect outcome.exit_code == 1 and outcome.stderr.contains("It may have the new names")

    set_disk_fault(:ok)
    again = open_stories()
    expect screen(again).contains("2. Salt")
    quit(again)
  })
}
