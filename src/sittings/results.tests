// Saving the results, and noticing when they're out of date.
import server/scenarios { read_file, set_disk_fault, write_file }
import ../helpers { three_after }
import ../keystrokes { down, enter, left, right }
import ../main { open_stories, press, quit, screen, with_stories }
import ../progress

test "s saves the results, but only once there are some" with scenarios {
  with_stories(() => {
    write_file("stories.txt", "Rain\nSalt")
    program = open_stories()
    press(program, "s" + left, "Ranked in 1 answer")
    expect read_file("stories.txt.ranking.txt") is none

    press(program, "s", "Saved the results in stories.txt.ranking.txt")
    first = read_file("stories.txt.ranking.txt") else ""
    press(program, "u" + right, "You picked")
    press(program, "s", "Saved the results")
    second = read_file("stories.txt.ranking.txt") else ""
    expect [first.lines()[1], second.lines()[1]].sorted() == ["1. Rain", "1. Salt"]
    quit(program)
  })
}

test "the ranking says when the saved results are out of date, in later sittings too"
    with scenarios {
  warning = "The saved results are out of date"
  with_stories(() => {
    write_file("stories.txt", "Rain\nSalt\nTide\n")
    write_file("stories.txt.progress.json", progress.encode(three_after([
      ("Rain", "Salt"),
      ("Salt", "Tide"),
    ])))
    first = open_stories()
    expect not screen(first).contains(warning)
    press(first, "sw" + down + enter, warning)
    quit(first)

    second = open_stories()
    expect screen(second).contains(warning)
    press(second, "s", "Saved the results")
    expect not screen(second).contains(warning)
    expect read_file("stories.txt.ranking.txt") == """
      Ranking, best first
      1. Rain
      2. Tide

      Withdrawn
      Salt

      Answers, in the order given
      1. “Rain” over “Salt”
      2. “Salt” over “Tide”

      """
    press(second, "w" + down + enter, warning)
    expect screen(second).contains("3. Tide")
    quit(second)
  })
}

test "the screen says so if the results can't be saved" with scenarios {
  with_stories(() => {
    program = open_stories()
    press(program, left.repeat(7), "Ranked in")
    set_disk_fault(:full)
    press(program, "s", "The results couldn't be saved")
    quit(program)
  })
}
