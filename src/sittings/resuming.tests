// Coming back to a contest in a later sitting.
import tasks
import server/scenarios { power_loss, read_file, write_file }
import ../helpers { four_lines }
import ../keystrokes { down, enter, left }
import ../main {
  answered_on, open_stories, press, quit, screen, shown_gauge, shown_pair, stories,
  with_ranked_four, with_stories,
}

test "however the program is stopped, the judge comes back to the same pair" with scenarios {
  (keys, count) = each(
    ("", "0 answered"),
    (left.repeat(3), "3 answered"),
    (left.repeat(3) + "u", "2 answered"),
    (left.repeat(3) + "a" + down + enter, "2 answered"),
    (left.repeat(3) + "w" + enter, "3 answered"),
    ("w" + enter + left + "w" + enter, "1 answered"),
  )
  stop = each("quit", "hang up", "kill", "power cut")
  with_stories(() => {
    program = open_stories()
    press(program, keys, count)
    _ = tasks.sleep(1s)
    pair = shown_pair(program)
    match stop {
      "quit" => quit(program)
      "hang up" => program.signal(:hup)
      "kill" => program.signal(:kill)
      else => power_loss()
    }

    _ = program.wait_for_exit(1s)
    again = open_stories()
    expect shown_pair(again) == pair and screen(again).contains(count)
    quit(again)
    expect read_file("stories.txt") == stories
  })
}

test "a later sitting can add entries, and take back an earlier one's answers" with scenarios {
  with_stories(() => {
    first = open_stories()
    opening = shown_pair(first)
    press(first, left.repeat(7), "Ranked in")
    press(first, "s", "Saved the results")
    results = read_file("stories.txt.ranking.txt")
    quit(first)

    write_file("stories.txt", "Snow\nHail\n{stories}Dew\n")
    second = open_stories()
    pair = shown_pair(second)
    second.signal(:kill)
    _ = second.wait_for_exit(1s)

    third = open_stories()
    expect shown_pair(third) == pair
    press(third, "u".repeat(8), "There's no answer to take back")
    expect shown_pair(third) == opening and read_file("stories.txt.ranking.txt") == results
    quit(third)
  })
}

test "an undo after a late entry shows its own pair, which outlasts a kill" with scenarios {
  with_stories(() => {
    write_file("stories.txt", "Rain\nSalt\nTide\n")
    first = open_stories()
    var last_pair = "", answered = 0
    while not screen(first).contains("Ranked in") {
      last_pair = shown_pair(first)
      answered += 1
      press(first, left, "{answered} answer")
    }

    quit(first)

    write_file("stories.txt", "Rain\nSalt\nTide\nWind\n")
    second = open_stories()
    before = (shown_pair(second), shown_gauge(second))
    press(second, "u", "Took back")
    expect shown_pair(second) == last_pair and answered_on(second) == answered - 1
    second.signal(:kill)
    _ = second.wait_for_exit(1s)

    third = open_stories()
    expect shown_pair(third) == last_pair and answered_on(third) == answered - 1
    press(third, left, "{answered} answered")
    expect (shown_pair(third), shown_gauge(third)) == before
    quit(third)
  })
}

test "an entry that's added during a sitting waits for the next one" with scenarios {
  with_ranked_four(() => {
    first = open_stories()
    write_file("stories.txt", "{four_lines}Moth\n")
    press(first, "s", "Saved the results")
    expect read_file("stories.txt.ranking.txt") is some(results) and not results.contains("Moth")
    press(first, "w", "Withdraw or reinstate")
    expect not screen(first).contains("Moth")
    quit(first)

    second = open_stories()
    expect shown_pair(second).contains("Moth") and answered_on(second) == 3
    quit(second)
  })
}
