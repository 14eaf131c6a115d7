// Starts that are refused, for the command line, the files or the terminal.
import server/scenarios { DiskFault, main_host, read_file, run_command, set_disk_fault, write_file }
import ../keystrokes { left }
import ../main { answered_on, open_stories, press, quit, refusal, with_slat, with_stories }

test "a wrong command line exits with 2" with scenarios {
  with_stories(() => {
    expect run_command(each("", "stories.txt poems.txt"), has_terminal: true).exit_code == 2
  })
}

test "an entries file that's missing or wrong is reported" with scenarios {
  with_stories(() => {
    write_file("twice.txt", "Rain\nrain")
    write_file("empty.txt", "\n")
    write_file("nameless.txt", "Rain\n| lost")
    write_file("latin1.txt", [0x43, 0x61, 0x66, 0xe9])
    expect run_command("poems.txt", has_terminal: true)
      == refusal(`"poems.txt": no such file or folder`)
    expect run_command("twice.txt", has_terminal: true)
      == refusal(`"twice.txt": line 2 repeats the name on line 1`)
    expect run_command("empty.txt", has_terminal: true) == refusal(`"empty.txt": it has no entries`)
    expect run_command("nameless.txt", has_terminal: true)
      == refusal(`"nameless.txt": line 2 has a note but no name`)
    expect run_command("latin1.txt", has_terminal: true)
      == refusal(`"latin1.txt": it isn't UTF-8 text`)
  })
}

test "UTF-16 with no byte-order mark is refused, in either byte order" with scenarios {
  is_little_endian = each(true, false)
  var text = List<u8>()
  for letter in "Rain\nSalt\nTide\n".bytes {
    if is_little_endian { text.put_le16(letter) } else { text.put_be16(letter) }
  }

  with_stories(() => {
    write_file("stories.txt", text)
    expect run_command("stories.txt") == refusal(`"stories.txt": it isn't UTF-8 text`)
    expect read_file("stories.txt.progress.json") is none
  })
}

test "progress that can't be used is left as it is" with scenarios {
  (saved, reason) = each(
    ("shopping list", "it can't be read as progress"),
    (`{"seed":1,"order":[],"answers":[{"winner":"Rain","loser":"Snow"}]}`, "answers about Snow"),
    (`{"seed":1,"order":[],"answers":[{"winner":"Rain","loser":"Rain"}]}`, "answer 1 repeats"),
  )
  with_stories(() => {
    write_file("stories.txt.progress.json", saved)
    outcome = run_command("stories.txt", has_terminal: true)
    expect outcome.exit_code == 1 and outcome.stderr.contains(reason)
    expect read_file("stories.txt.progress.json") == saved
  })
}

test "the program doesn't start if it can't read or write beside the entries" with scenarios {
  (denied, reason) = each(
    ("stories.txt.lock", "can't save progress"),
    ("stories.txt.progress.json", "can't read progress"),
  )
  with_stories(() => {
    program = open_stories()
    press(program, left, "1 answered")
    quit(program)
    saved = read_file("stories.txt.progress.json")
    main_host().edit_disk(disk => { disk.denied = [denied] })
    outcome = run_command("stories.txt", has_terminal: true)
    expect outcome.exit_code == 1 and outcome.stderr.contains(reason)
    expect read_file("stories.txt.progress.json") == saved
  })
}

test "the program doesn't start if the draw can't be saved" with scenarios {
  with_stories(() => {
    quit(open_stories())
    set_disk_fault(:full)
    outcome = run_command("stories.txt", has_terminal: true)
    expect outcome.exit_code == 1 and outcome.stderr.contains("can't save progress")
  })
}

test "with no rename, a start whose save fails may record a new entry, but loses no answer"
    with scenarios {
  fault = each(DiskFault.full, :error, :error_after(1))
  with_slat(() => {
    quit(open_stories())
    write_file("stories.txt", "Rain\nSlat\nTide\nFog\n")
    set_disk_fault(fault)
    outcome = run_command("stories.txt", has_terminal: true)
    expect outcome.exit_code == 1 and outcome.stderr.contains("can't save progress")

    set_disk_fault(:ok)
    again = open_stories()
    expect answered_on(again) == 2
    quit(again)
  })
}

test "the program says so if there's no terminal" with scenarios {
  with_stories(() => {
    outcome = run_command("stories.txt")
    expect outcome.exit_code == 1 and outcome.stderr.contains("can't use the terminal")
  })
}

test "with no terminal to start on, the progress is left as it was" with scenarios {
  (lines, options) = each(("Rain\nSalt\nTide", "--rename Slat Salt"), ("Rain\nSlat\nTide\nFog", ""))
  with_slat(() => {
    saved = read_file("stories.txt.progress.json")
    write_file("stories.txt", lines)
    outcome = run_command("stories.txt {options}")
    expect outcome.exit_code == 1 and outcome.stderr.contains("can't use the terminal")
    expect read_file("stories.txt.progress.json") == saved
  })
}
