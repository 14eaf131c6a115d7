// These tests run the real main on a simulated machine, and type into its terminal.
import tasks
import extra/tui
import server/scenarios {
  CommandResult, DiskFault, HostProcess, becomes_true, main_host, power_loss, read_file,
  remove_file, run_command, set_disk_fault, start_command, write_file,
}
import ./helpers { judged, numbered_entries, three_after }

const left = "\x1b[D"
const right = "\x1b[C"
const down = "\x1b[B"
const enter = "\r"
const stories = "Rain | Wet, but hopeful\nSalt\nTide\nFog\nMoss\n"

fn screen(program: HostProcess) -> Text {
  var pane = tui.Pane.new(80, 24, 0)
  _ = pane.push(program.terminal_output().bytes)
  pane.frame(0).text()
}

// Types the keys, and waits for the screen to show the text.
fn press(program: HostProcess, keys: Str, expected: Str) {
  program.type_text(keys)
  expect becomes_true(1s, () => screen(program).contains(expected))
}

fn open_stories(options: Str = "") -> HostProcess {
  program = start_command("stories.txt {options}", has_terminal: true)
  expect becomes_true(1s, () => screen(program).contains("quit"))
  program
}

fn quit(program: HostProcess) {
  program.type_text("q")
  expect program.wait_for_exit(1s) == 0
}

// Returns the part of the screen that has the two entries.
fn shown_pair(program: HostProcess) -> Text {
  screen(program).lines().filter(line => line.contains("│")).join("\n")
}

fn shown_gauge(program: HostProcess) -> Text {
  screen(program).lines().first_where(line => line.contains(" to go"))
    else panic("there's no gauge")
}

fn refusal(message: Str) -> CommandResult {
  CommandResult { exit_code: 1, stderr: "pairrank: {message}\n" }
}

fn with_stories(scene: fn()) {
  scenarios.run(main, autostart: false, files: [("stories.txt", stories.bytes)], scene: scene)
}

test "a file of entries is judged to the end" with scenarios {
  with_stories(() => {
    program = open_stories()
    press(program, left.repeat(7), "Ranked in")
    quit(program)
  })
}

test "s saves the results, but only once there are some" with scenarios {
  with_stories(() => {
    write_file("stories.txt", "Rain\nSalt")
    program = open_stories()
    press(program, "s" + left, "Ranked in 1 answer")
    expect read_file("stories.txt.ranking.txt") is none

    press(program, "s", "Saved the results in stories.txt.ranking.txt")
    first = read_file("stories.txt.ranking.txt") else ""
    press(program, "u" + right, "You picked")
    press(program, "s", "Saved the results")
    second = read_file("stories.txt.ranking.txt") else ""
    expect [first.lines()[1], second.lines()[1]].sorted() == ["1. Rain", "1. Salt"]
    quit(program)
  })
}

test "the ranking says when the saved results are out of date, in later sittings too"
    with scenarios {
  warning = "The saved results are out of date"
  with_stories(() => {
    write_file("stories.txt", "Rain\nSalt\nTide\n")
    write_file("stories.txt.progress.json", progress.encode(three_after([
      ("Rain", "Salt"),
      ("Salt", "Tide"),
    ])))
    first = open_stories()
    expect not screen(first).contains(warning)
    press(first, "sw" + down + enter, warning)
    quit(first)

    second = open_stories()
    expect screen(second).contains(warning)
    press(second, "s", "Saved the results")
    expect not screen(second).contains(warning)
    expect read_file("stories.txt.ranking.txt") == """
      Ranking, best first
      1. Rain
      2. Tide

      Withdrawn
      Salt

      Answers, in the order given
      1. “Rain” over “Salt”
      2. “Salt” over “Tide”

      """
    press(second, "w" + down + enter, warning)
    expect screen(second).contains("3. Tide")
    quit(second)
  })
}

test "the screen says so if the results can't be saved" with scenarios {
  with_stories(() => {
    program = open_stories()
    press(program, left.repeat(7), "Ranked in")
    set_disk_fault(:full)
    press(program, "s", "The results couldn't be saved")
    quit(program)
  })
}

test "Ctrl-C isn't a success" with scenarios {
  with_stories(() => {
    program = open_stories()
    program.type_text("\x03")
    expect program.wait_for_exit(1s) == 130
  })
}

test "the terminal is put back after SIGTERM" with scenarios {
  with_stories(() => {
    program = open_stories()
    program.signal(:term)
    expect program.wait_for_exit(1s) == 143 and not screen(program).contains("Which is better?")
  })
}

test "an entries file that's missing or wrong is reported" with scenarios {
  with_stories(() => {
    write_file("twice.txt", "Rain\nrain")
    write_file("empty.txt", "\n")
    write_file("nameless.txt", "Rain\n| lost")
    write_file("latin1.txt", [0x43, 0x61, 0x66, 0xe9])
    expect run_command("poems.txt", has_terminal: true)
      == refusal(`"poems.txt": no such file or folder`)
    expect run_command("twice.txt", has_terminal: true)
      == refusal(`"twice.txt": line 2 repeats the name on line 1`)
    expect run_command("empty.txt", has_terminal: true) == refusal(`"empty.txt": it has no entries`)
    expect run_command("nameless.txt", has_terminal: true)
      == refusal(`"nameless.txt": line 2 has a note but no name`)
    expect run_command("latin1.txt", has_terminal: true)
      == refusal(`"latin1.txt": it isn't UTF-8 text`)
  })
}

test "UTF-16 with no byte-order mark is refused, in either byte order" with scenarios {
  is_little_endian = each(true, false)
  var text = List<u8>()
  for letter in "Rain\nSalt\nTide\n".bytes {
    if is_little_endian { text.put_le16(letter) } else { text.put_be16(letter) }
  }

  with_stories(() => {
    write_file("stories.txt", text)
    expect run_command("stories.txt") == refusal(`"stories.txt": it isn't UTF-8 text`)
    expect read_file("stories.txt.progress.json") is none
  })
}

test "a wrong command line exits with 2" with scenarios {
  with_stories(() => {
    expect run_command(each("", "stories.txt poems.txt"), has_terminal: true).exit_code == 2
  })
}

test "the program doesn't start if it can't read or write beside the entries" with scenarios {
  (denied, reason) = each(
    ("stories.txt.lock", "can't save progress"),
    ("stories.txt.progress.json", "can't read progress"),
  )
  with_stories(() => {
    program = open_stories()
    press(program, left, "1 answered")
    quit(program)
    saved = read_file("stories.txt.progress.json")
    main_host().edit_disk(disk => { disk.denied = [denied] })
    outcome = run_command("stories.txt", has_terminal: true)
    expect outcome.exit_code == 1 and outcome.stderr.contains(reason)
    expect read_file("stories.txt.progress.json") == saved
  })
}

test "the program doesn't start if the draw can't be saved" with scenarios {
  with_stories(() => {
    quit(open_stories())
    set_disk_fault(:full)
    outcome = run_command("stories.txt", has_terminal: true)
    expect outcome.exit_code == 1 and outcome.stderr.contains("can't save progress")
  })
}

test "the program says so if there's no terminal" with scenarios {
  with_stories(() => {
    outcome = run_command("stories.txt")
    expect outcome.exit_code == 1 and outcome.stderr.contains("can't use the terminal")
  })
}

test "however the program is stopped, the judge comes back to the same pair" with scenarios {
  (keys, count) = each(
    ("", "0 answered"),
    (left.repeat(3), "3 answered"),
    (left.repeat(3) + "u", "2 answered"),
    (left.repeat(3) + "a" + down + enter, "2 answered"),
    (left.repeat(3) + "w" + enter, "3 answered"),
    ("w" + enter + left + "w" + enter, "1 answered"),
  )
  stop = each("quit", "hang up", "kill", "power cut")
  with_stories(() => {
    program = open_stories()
    press(program, keys, count)
    _ = tasks.sleep(1s)
    pair = shown_pair(program)
    match stop {
      "quit" => quit(program)
      "hang up" => program.signal(:hup)
      "kill" => program.signal(:kill)
      else => power_loss()
    }

    _ = program.wait_for_exit(1s)
    again = open_stories()
    expect shown_pair(again) == pair and screen(again).contains(count)
    quit(again)
    expect read_file("stories.txt") == stories
  })
}

test "a later sitting can add entries, and take back an earlier one's answers" with scenarios {
  with_stories(() => {
    first = open_stories()
    opening = shown_pair(first)
    press(first, left.repeat(7), "Ranked in")
    press(first, "s", "Saved the results")
    results = read_file("stories.txt.ranking.txt")
    quit(first)

    write_file("stories.txt", "Snow\nHail\n{stories}Dew\n")
    second = open_stories()
    pair = shown_pair(second)
    second.signal(:kill)
    _ = second.wait_for_exit(1s)

    third = open_stories()
    expect shown_pair(third) == pair
    press(third, "u".repeat(8), "There's no answer to take back")
    expect shown_pair(third) == opening and read_file("stories.txt.ranking.txt") == results
    quit(third)
  })
}

test "an undo after a late entry shows its own pair, which outlasts a kill" with scenarios {
  with_stories(() => {
    write_file("stories.txt", "Rain\nSalt\nTide\n")
    first = open_stories()
    var last_pair = "", answered = 0
    while not screen(first).contains("Ranked in") {
      last_pair = shown_pair(first)
      answered += 1
      press(first, left, "{answered} answer")
    }

    quit(first)

    write_file("stories.txt", "Rain\nSalt\nTide\nWind\n")
    second = open_stories()
    before = (shown_pair(second), shown_gauge(second))
    press(second, "u", "Took back")
    expect shown_pair(second) == last_pair and answered_on(second) == answered - 1
    second.signal(:kill)
    _ = second.wait_for_exit(1s)

    third = open_stories()
    expect shown_pair(third) == last_pair and answered_on(third) == answered - 1
    press(third, left, "{answered} answered")
    expect (shown_pair(third), shown_gauge(third)) == before
    quit(third)
  })
}

test "a withdrawn entry that was judged has to keep its line" with scenarios {
  with_stories(() => {
    program = open_stories()
    press(program, left.repeat(7) + "w" + down + enter, "Withdrew “Salt”")
    press(program, each("a", "w"), "Esc back")
    quit(program)
    saved = read_file("stories.txt.progress.json")

    write_file("stories.txt", stories.replace("Salt\n", ""))
    outcome = run_command("stories.txt", has_terminal: true)
    expect outcome.exit_code == 1 and outcome.stderr.contains("the withdrawn Salt")
    expect outcome.stderr.contains("Put its line back, use `--rename OLD NEW`")
    expect read_file("stories.txt.progress.json") == saved
  })
}

test "an answer that can't be saved doesn't count, and can be given again" with scenarios {
  with_stories(() => {
    program = open_stories()
    press(program, left, "1 answered")
    pair = shown_pair(program)
    set_disk_fault(:full)
    press(program, each(left, "u"), "couldn't be saved, so it didn't count")
    expect shown_pair(program) == pair and screen(program).contains("1 answered")

    set_disk_fault(:ok)
    press(program, left, "2 answered")
    quit(program)
  })
}

test "a second window on the same entries is turned away" with scenarios {
  with_stories(() => {
    first = open_stories()
    first.type_text(left)
    expect run_command("stories.txt", has_terminal: true)
      == refusal(`"stories.txt" is being judged in another window`)
    press(first, left, "2 answered")
    quit(first)
  })
}

test "a forgotten window can't wipe out answers that were given in another" with scenarios {
  with_stories(() => {
    forgotten = open_stories()
    remove_file("stories.txt.lock")
    second = open_stories()
    press(second, left.repeat(4), "4 answered")
    quit(second)
    saved = read_file("stories.txt.progress.json")

    forgotten.type_text(right)
    _ = tasks.sleep(1s)
    expect read_file("stories.txt.progress.json") == saved
    expect screen(forgotten).contains("it didn't count") and answered_on(forgotten) == 0
    quit(forgotten)
  })
}

test "of three windows that open at once, just one gets in" with scenarios {
  with_stories(() => {
    windows = List.filled_by(3, _ => start_command("stories.txt", has_terminal: true))
    _ = tasks.sleep(1s)
    expect windows.count(window => screen(window).contains("Which is better?")) == 1
    for window in windows {
      if screen(window).contains("Which is better?") {
        quit(window)
      } else {
        expect window.wait_for_exit(1s) == 1
      }
    }
  })
}

test "progress that can't be used is left as it is" with scenarios {
  (saved, reason) = each(
    ("shopping list", "it can't be read as progress"),
    (`{"seed":1,"order":[],"answers":[{"winner":"Rain","loser":"Snow"}]}`, "answers about Snow"),
    (`{"seed":1,"order":[],"answers":[{"winner":"Rain","loser":"Rain"}]}`, "answer 1 repeats"),
  )
  with_stories(() => {
    write_file("stories.txt.progress.json", saved)
    outcome = run_command("stories.txt", has_terminal: true)
    expect outcome.exit_code == 1 and outcome.stderr.contains(reason)
    expect read_file("stories.txt.progress.json") == saved
  })
}

fn answered_on(program: HostProcess) -> Int? {
  screen(program).lines().first_where(line => line.contains(" answered"))?.words().first()?.to_int()
}

// A save can reach the disk and still be cut off or reported as failed, so the file may be one
// answer ahead of the screen. Keys that are typed while the program is stalled are all handled
// before it draws again, so each of those may add one more. The file is never behind.
test "a crash or a bad disk in the middle of a save loses no answer that was shown" with scenarios {
  with_stories(() => {
    program = open_stories()
    var shown = 0, typed_ahead = 0, is_stalled = false
    simulate(
      () => for _ in 0..3 {
        if is_stalled { typed_ahead += 1 }
        drawn = program.terminal_output().size
        program.type_text(left)
        _ = tasks.sleep(1s)
        is_stalled = program.terminal_output().size == drawn
        shown = answered_on(program) else shown
      }
    )

    power_loss()
    again = open_stories()
    expect answered_on(again) is some(kept) and shown <= kept <= min(shown + 1 + typed_ahead, 3)
    quit(again)
  })
}

fn correct_line(old_name: Str, new_name: Str) {
  lines = read_file("stories.txt") else panic("there are no entries")
  write_file("stories.txt", lines.replace(old_name, new_name))
}

// Returns the names on the left and on the right.
fn names_on(program: HostProcess) -> (Text, Text) {
  cells = shown_pair(program).lines()[0].split_text("│").map(cell => copy cell.trim())
  [on_left, on_right] = cells.filter(cell => not cell.is_empty()) else panic("there's no pair")
  (on_left, on_right)
}

// Rain beat Slat, and Slat beat Tide, each from the right.
fn with_slat(scene: fn()) {
  with_stories(() => {
    saved = progress.encode(three_after([("Rain", "Salt"), ("Salt", "Tide")]))
    write_file("stories.txt", "Rain\nSlat\nTide\n")
    write_file("stories.txt.progress.json", saved.replace("Salt", "Slat"))
    scene()
  })
}

fn with_sixty_answers(scene: fn()) {
  listed = numbered_entries(40)
  with_stories(() => {
    write_file("stories.txt", listed.map(entry => "{entry.name}\n").join(""))
    write_file("stories.txt.progress.json", progress.encode(judged(listed, 1, 60)))
    scene()
  })
}

test "a judged entry whose line was corrected is renamed, and keeps its answers" with scenarios {
  with_slat(() => {
    first = open_stories()
    press(first, "s", "Saved the results")
    quit(first)

    correct_line("Slat", "Salt")
    expect run_command("stories.txt", has_terminal: true) == refusal(
      `"stories.txt.progress.json": it has answers about Slat, which is no longer among the `
        + "entries. Put it back and use `w` to withdraw it, use `--rename OLD NEW` if only its "
        + "name changed, or remove this file to start again"
    )

    second = open_stories("--rename Slat Salt")
    for text in ["1. Rain", "2. Salt", "3. Tide", "Renamed “Slat” to “Salt”", "are out of date"] {
      expect screen(second).contains(text)
    }

    press(second, "s", "Saved the results")
    expect read_file("stories.txt.ranking.txt") == """
      Ranking, best first
      1. Rain
      2. Salt
      3. Tide

      Answers, in the order given
      1. “Rain” over “Salt”
      2. “Salt” over “Tide”

      """
    press(second, "u", "1 answered")
    expect names_on(second) == ("Tide", "Salt")
    press(second, "uu", "There's no answer to take back")
    expect names_on(second) == ("Salt", "Rain")
    quit(second)
  })
}

test "two renames are saved before any key, and change no question" with scenarios {
  stop = each("kill", "power cut")
  with_sixty_answers(() => {
    write_file("copy.txt", read_file("stories.txt") else "")
    write_file("copy.txt.progress.json", read_file("stories.txt.progress.json") else "")
    plain = start_command("copy.txt", has_terminal: true)
    press(plain, "", "60 answered")
    ((on_left, on_right), gauge) = (names_on(plain), shown_gauge(plain))
    quit(plain)

    unseen = numbered_entries(3)
        .map(entry => copy entry.name)
        .first_where(name => name != on_left and name != on_right)
      else ""
    correct_line(on_left, "Zest")
    correct_line(unseen, "Ash")
    first = open_stories("--rename '{on_left}' Zest --rename '{unseen}' Ash")
    expect screen(first).contains("Renamed 2 entries")
    expect names_on(first) == ("Zest", on_right) and shown_gauge(first) == gauge
    if stop == "kill" { first.signal(:kill) } else { power_loss() }
    _ = first.wait_for_exit(1s)

    second = open_stories()
    expect not screen(second).contains("Renamed")
    expect names_on(second) == ("Zest", on_right) and shown_gauge(second) == gauge

    // The results list every pair that was asked.
    for program in [second, start_command("copy.txt", has_terminal: true)] {
      press(program, "", "60 answered")
      program.type_text((left + right).repeat(55))
      _ = tasks.sleep(1m)  // Each of those is saved before the screen is drawn again.
      press(program, "s", "Saved the results")
      quit(program)
    }

    expect read_file("stories.txt.ranking.txt")
      == read_file("copy.txt.ranking.txt")?.replace(on_left, "Zest").replace(unseen, "Ash")
  })
}

test "an entry that's renamed before any answer keeps its turn and its side" with scenarios {
  with_stories(() => {
    first = open_stories()
    (on_left, on_right) = names_on(first)
    quit(first)

    correct_line(on_right, "Dew")
    second = open_stories("--rename {on_right} Dew")
    expect names_on(second) == (on_left, "Dew")
    quit(second)
  })
}

test "a withdrawn entry stays so under its new name, and can be put straight back" with scenarios {
  with_sixty_answers(() => {
    first = open_stories()
    ((on_left, on_right), gauge) = (names_on(first), shown_gauge(first))
    to_its_row = down.repeat((on_left.last_bytes(3).to_int() else 0) - 1)
    press(first, "w" + to_its_row + enter, "Withdrew “{on_left}”")
    next_pair = names_on(first)
    quit(first)

    correct_line(on_left, "Zest")
    second = open_stories("--rename '{on_left}' Zest")
    expect names_on(second) == next_pair
    press(second, "w" + to_its_row, "Zest (withdrawn)")
    press(second, enter, "Reinstated “Zest”")
    expect names_on(second) == ("Zest", on_right) and shown_gauge(second) == gauge
    quit(second)
  })
}

test "a pair that an undo brought back outlasts a rename and a late entry" with scenarios {
  with_slat(() => {
    first = open_stories()
    press(first, "u", "1 answered")
    quit(first)

    write_file("stories.txt", "Rain\nSalt\nTide\nMoth\n")
    second = open_stories("--rename slat SALT")
    expect names_on(second) == ("Tide", "Salt") and answered_on(second) == 1
    expect screen(second).contains("Renamed “slat” to “Salt”")
    press(second, left.repeat(5), "Ranked in")
    for name in ["Rain", "Salt", "Tide", "Moth"] { expect screen(second).contains(". {name}") }
    quit(second)
  })
}

test "a rename that's refused says why, and leaves the progress as it was" with scenarios {
  (lines, options, reason) = each(
    ("Rain\nSalt\nTide", "--rename Moth Salt", "the progress has no entry called Moth"),
    ("Rain\nSalt\nTide", "--rename Slat Sea", "the entries file has no Sea"),
    ("Rain\nSalt\nTide\nSlat", "--rename Slat Salt", "the entries file still has Slat"),
    ("Rain\nSalt\nSea", "--rename Slat Salt --rename Tide Fog", "the entries file has no Fog"),
    ("Rain\nTide", "--rename Slat Tide", "two entries in the progress would be called Tide"),
  )
  with_slat(() => {
    saved = read_file("stories.txt.progress.json")
    write_file("stories.txt", lines)
    expect run_command("stories.txt {options}", has_terminal: true)
      == refusal("can't rename: {reason}")
    expect read_file("stories.txt.progress.json") == saved
  })
}

test "a rename with a missing value, or the same old name twice, is a wrong command line"
    with scenarios {
  options = each("--rename", "--rename Slat", "--rename Slat Salt --rename slat Sea")
  with_slat(() => {
    saved = read_file("stories.txt.progress.json")
    correct_line("Slat", "Salt")
    expect run_command("stories.txt {options}", has_terminal: true).exit_code == 2
    expect read_file("stories.txt.progress.json") == saved
  })
}

test "with no progress there's nothing to rename, and none is made" with scenarios {
  with_stories(() => {
    expect run_command("stories.txt --rename Slat Salt", has_terminal: true)
      == refusal("can't rename: the progress has no entry called Slat")
    expect read_file("stories.txt.progress.json") is none
  })
}

test "no rename is made until every judged entry is accounted for" with scenarios {
  with_slat(() => {
    saved = read_file("stories.txt.progress.json")
    write_file("stories.txt", "Rain\nSalt\nLow Tide\n")
    outcome = run_command("stories.txt --rename Slat Salt", has_terminal: true)
    expect outcome.exit_code == 1 and outcome.stderr.contains("answers about Tide")
    expect read_file("stories.txt.progress.json") == saved

    program = open_stories(`--rename Slat Salt --rename Tide "Low Tide"`)
    for text in ["1. Rain", "2. Salt", "3. Low Tide"] { expect screen(program).contains(text) }
    quit(program)
  })
}

test "the help describes renaming" with scenarios {
  with_stories(() => {
    expect run_command("--help").stdout.contains("--rename OLD NEW")
  })
}

test "with no terminal to start on, the progress is left as it was" with scenarios {
  (lines, options) = each(("Rain\nSalt\nTide", "--rename Slat Salt"), ("Rain\nSlat\nTide\nFog", ""))
  with_slat(() => {
    saved = read_file("stories.txt.progress.json")
    write_file("stories.txt", lines)
    outcome = run_command("stories.txt {options}")
    expect outcome.exit_code == 1 and outcome.stderr.contains("can't use the terminal")
    expect read_file("stories.txt.progress.json") == saved
  })
}

test "a rename that can't be saved isn't made" with scenarios {
  fault = each(DiskFault.full, :error)
  with_slat(() => {
    quit(open_stories())
    saved = read_file("stories.txt.progress.json")
    correct_line("Slat", "Salt")
    set_disk_fault(fault)
    outcome = run_command("stories.txt --rename Slat Salt", has_terminal: true)
    expect outcome.exit_code == 1 and outcome.stderr.contains("can't save progress")
    expect not outcome.stderr.contains("new names")
    expect read_file("stories.txt.progress.json") == saved
  })
}

test "the refusal says so if the disk takes a rename, and then fails for good" with scenarios {
  with_slat(() => {
    quit(open_stories())
    correct_line("Slat", "Salt")
    set_disk_fault(:error_after(1))
    outcome = run_command("stories.txt --rename Slat Salt", has_terminal: true)
    expect outcome.exit_code == 1 and outcome.stderr.contains("It may have the new names")

    set_disk_fault(:ok)
    again = open_stories()
    expect screen(again).contains("2. Salt")
    quit(again)
  })
}

test "with no rename, a start whose save fails may record a new entry, but loses no answer"
    with scenarios {
  fault = each(DiskFault.full, :error, :error_after(1))
  with_slat(() => {
    quit(open_stories())
    write_file("stories.txt", "Rain\nSlat\nTide\nFog\n")
    set_disk_fault(fault)
    outcome = run_command("stories.txt", has_terminal: true)
    expect outcome.exit_code == 1 and outcome.stderr.contains("can't save progress")

    set_disk_fault(:ok)
    again = open_stories()
    expect answered_on(again) == 2
    quit(again)
  })
}

// Slat was withdrawn before any answer, and then Rain beat Tide.
fn with_slat_withdrawn(scene: fn()) {
  with_stories(() => {
    write_file("stories.txt", "Rain\nSlat\nTide\n")
    program = open_stories()
    press(program, "w" + down + enter, "Withdrew “Slat”")
    press(program, if names_on(program).0 == "Rain" { left } else { right }, "1. Rain")
    quit(program)
    scene()
  })
}

fn expect_refusal_for_slat() {
  saved = read_file("stories.txt.progress.json")
  expect run_command("stories.txt", has_terminal: true) == refusal(
    `"stories.txt.progress.json": the withdrawn Slat is no longer among the entries. Put its `
      + "line back, use `--rename OLD NEW` if only its name changed, or remove this file to start "
      + "again"
  )
  expect read_file("stories.txt.progress.json") == saved
}

test "a withdrawn entry that was never judged doesn't come back under a new name" with scenarios {
  with_slat_withdrawn(() => {
    correct_line("Slat", "Salt")
    expect_refusal_for_slat()

    program = open_stories("--rename Slat Salt")
    for text in ["Ranked in 1 answer", "1. Rain", "2. Tide"] {
      expect screen(program).contains(text)
    }

    press(program, "w", "Salt (withdrawn)")
    quit(program)
  })
}

test "a withdrawn entry's line can be removed only once it's reinstated" with scenarios {
  with_slat_withdrawn(() => {
    write_file("stories.txt", "Rain\nTide\n")
    expect_refusal_for_slat()

    write_file("stories.txt", "Rain\nSLAT\nTide\n")
    first = open_stories()
    press(first, "w", "SLAT (withdrawn)")
    press(first, down + enter, "Reinstated “SLAT”")
    quit(first)

    write_file("stories.txt", "Rain\nTide\n")
    second = open_stories()
    for text in ["Ranked in 1 answer", "1. Rain", "2. Tide"] {
      expect screen(second).contains(text)
    }

    quit(second)
  })
}

test "Ctrl-H undoes, and the letters work with Caps Lock on" with scenarios {
  with_stories(() => {
    write_file("stories.txt", "Rain\nSalt")
    program = open_stories()
    pair = shown_pair(program)
    for undo in ["\x08", "U"] {
      press(program, left, "Ranked in 1 answer")
      press(program, undo, "0 answered")
      expect shown_pair(program) == pair
    }

    press(program, left + "S", "Saved the results")
    press(program, "A", "Take back an answer")
    press(program, "\x1b", "Ranked in 1 answer")
    press(program, "W", "Withdraw or reinstate")

    remove_file("stories.txt.ranking.txt")
    (list, saved) = (screen(program), read_file("stories.txt.progress.json"))
    program.type_text("\x08UAWS")
    _ = tasks.sleep(1s)
    expect screen(program) == list and read_file("stories.txt.progress.json") == saved
    expect read_file("stories.txt.ranking.txt") is none

    program.type_text("Q")
    expect program.wait_for_exit(1s) == 0
  })
}
