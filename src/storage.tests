import file_details
import system { FakeDisk }
import ./helpers { numbered_entries, shown_names }

with Fs, Disk, FileInfo, FileControl = FakeDisk.new()

// The bounds are about four standard deviations from an even share.
test "every contest has a draw of its own, so any line can open against any other" {
  var openings = Map<(Text, Text), Int>()
  for _ in 0..2000 {
    openings.increment(shown_names(load_progress("stories.txt", numbered_entries(5))))
  }

  expect openings.size == 20 and openings.all((_, count) => 60 <= count <= 140)
}

test "a zero byte is refused wherever it is, and nothing else in UTF-8 is taken for one" (
  note: Text,
  at: u8,
) {
  var text = "Rain | {note.replace("\0", "")}\n\nSalt\n".into_bytes()
  io.save("stories.txt", text)
  _ = read_entries("stories.txt") catch e {
    expect e is not io.Error(_)
    []
  }

  text.insert(at % (text.size + 1), 0)
  io.save("stories.txt", text)
  expect read_entries("stories.txt") fails io.Error { reason: :not_utf8, .. }
}

test "each file has a name of its own, beside the entries" {
  entries_path: Path = "contest/stories.txt"
  expect progress_path(entries_path).display() == "contest/stories.txt.progress.json"
  expect results_path(entries_path).display() == "contest/stories.txt.ranking.txt"
}

test "the results never replace the entries by way of a link" {
  (target, link): (Path, Path) =
    each(("stories.txt", "stories.txt.ranking.txt"), ("stories.txt.ranking.txt", "stories.txt"))
  io.save(target, "Rain\nSalt\n")
  file_details.make_symlink(target, link)
  expect save_results("stories.txt", "Ranking") fails io.Error { reason: :link, .. }
  expect io.read_text("stories.txt") == "Rain\nSalt\n"
}

test "the results never replace the progress by way of a link" {
  judging = Judging.new(numbered_entries(3), 1)
  save_progress("stories.txt", judging)
  file_details.make_symlink("stories.txt.progress.json", "stories.txt.ranking.txt")
  expect save_results("stories.txt", "Ranking") fails io.Error { reason: :link, .. }
  expect load_progress("stories.txt", numbered_entries(3)) == judging
}

test "whichever of the contest's files is linked to another, saving the results changes no other" {
  others: [Path; 3] = ["stories.txt", "stories.txt.progress.json", "stories.txt.lock"]
  files: List<Path> = [results_path("stories.txt")] + others
  (link, target) = (files[each(0..4)], files[each(0..4)])
  if link.display() == target.display() { return }

  file_details.make_symlink(target, link)
  for path in others { io.save(path, "precious") }
  save_results("stories.txt", "Ranking") catch _ {}
  for path in others { expect io.read_text(path) == "precious" }
}

test "progress never replaces the entries by way of a link, even if they read as progress" {
  text = `{"seed":1,"order":[],"answers":[]}`
  io.save("stories.txt", text)
  file_details.make_symlink("stories.txt", "stories.txt.progress.json")
  judging = load_progress("stories.txt", read_entries("stories.txt"))
  expect save_progress("stories.txt", judging) fails io.Error { reason: :link, .. }
  expect io.read_text("stories.txt") == text
}

test "whichever of the disk's calls fails, progress is either saved or put back" {
  previous = "\u{feff}what was there"
  io.save("stories.txt.progress.json", previous)
  judging = Judging.new(numbered_entries(3), 1)
  var expected = progress.encode(judging)
  Disk.failing_calls = [each(0..30)]
  save_or_put_back("stories.txt", judging) catch e {
    expect e is io.Error(_)
    expected = previous
  }

  Disk.failing_calls = []
  expect io.read("stories.txt.progress.json") == expected.bytes
}
