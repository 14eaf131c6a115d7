import system { FakeDisk }
import ./helpers { numbered_entries, shown_names }

with Fs, Disk, FileInfo, FileControl = FakeDisk.new()

// The bounds are about four standard deviations from an even share.
test "every contest has a draw of its own, so any line can open against any other" {
  var openings = Map<(Text, Text), Int>()
  for _ in 0..2000 {
    openings.increment(shown_names(load_progress("stories.txt", numbered_entries(5))))
  }

  expect openings.size == 20 and openings.all((_, count) => 60 <= count <= 140)
}

test "each file has a name of its own, beside the entries" {
  entries_path: Path = "contest/stories.txt"
  expect progress_path(entries_path).display() == "contest/stories.txt.progress.json"
  expect results_path(entries_path).display() == "contest/stories.txt.ranking.txt"
}
