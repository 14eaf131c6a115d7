// Holds contests that use neither list to the second release, which had neither. The hashes were
// taken from that release.
import random
import ./entries { Entry }
import ./gauge { questions_left }
import ./helpers {
  better_side, hash_of, in_order_of_arrival, is_judged, joined_when_finished, judge_until,
  numbered_entries, reopen, shown_names,
}
import ./judging { Judging }
import ./progress
import ./restoring

test "second-release progress, 2 answers after five joined a finished 35, opens at the same pair" {
  var judging = joined_when_finished(in_order_of_arrival(40, 8), 35, 8)
  judge_until(edit judging, judging.answers.given.size + 2)
  saved = progress.encode(judging).cut_text(",\n  \"deferred\"").0 + "\n}\n"
  expect hash_of(saved) == 1_466_677_635

  opened = restoring.restore(saved, numbered_entries(40))
  expect shown_names(opened) == ("Story 026", "Story 030") and questions_left(opened) == 25
}

test "the questions and the gauge are the second release's, through undos and changes of entries" {
  var shown = ""
  for count in 2..=40 {
    var judging = Judging.new(numbered_entries(count), u32(count)), lots = random.new(count)
    for step in 0..200 {
      match lots.below(20) {
        0 => reopen(edit judging, judging.entries + [Entry { name: "Late {step}" }])
        1 => {
          gone = judging.entries[lots.below(judging.entries.size)]
          if not is_judged(judging, gone.name) and judging.entries.size > 1 {
            reopen(edit judging, judging.entries.filter(entry => entry != gone))
          }
        }
        2..=4 => if not judging.answers.given.is_empty() { judging.take_back() }
        else => if judging.stage is :asking(_) { judging.pick(better_side(judging)) }
      }

      if judging.stage is :ranked(_) { continue }

      (left, right) = shown_names(judging)
      shown.add("{left}{right}{questions_left(judging)}")
    }
  }

  expect hash_of(shown) == 777_108_182
}
