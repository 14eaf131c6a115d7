// The files that are kept beside the entries file, and named after it. A save follows a link, so
// each one first checks that it won't land on a file that it has to leave alone.
import io
import ./entries { Entry }
import ./judging { Judging }
import ./progress
import ./renames { Renames }
import ./restoring

// A save failed, and the progress file may hold it all the same.
pub data NotPutBack { cause: io.Error }

pub fn progress_path(entries_path: Path) -> Path { "{entries_path}.progress.json" }

pub fn results_path(entries_path: Path) -> Path { "{entries_path}.ranking.txt" }

fn lock_path(entries_path: Path) -> Path { "{entries_path}.lock" }

pub fn read_entries(entries_path: Path) -> List<Entry> {
  claim before entries.parse(parsed) {
    io.read_text(entries_path, _) returned parsed and not parsed.has(0)
  }

  // UTF-16 with no byte-order mark can be valid UTF-8, but its zero bytes give it away.
  text = io.read_text(entries_path)
  if text.has(0) { fail io.error(entries_path, :not_utf8) }
  entries.parse(text)
}

// Two windows on the same entries would overwrite each other's answers. The lock has a file of its
// own, because saving any of the others replaces it.
pub fn lock(entries_path: Path) -> io.Lock {
  claim never uses files except [io.lock]
  claim before io.lock(path, _, _) { path == lock_path(entries_path) }

  io.lock(lock_path(entries_path), 0s)
}

// Carries on from the saved progress, or starts afresh if there's none.
pub fn load_progress(
  entries_path: Path,
  listed: [Entry],
  renames: Renames = Renames.new(),
) -> Judging {
  claim before io.read(path, _) { path == progress_path(entries_path) }

  // It starts afresh only if the file isn't there, and then from a seed that nobody chose.
  claim if succeeds {
    (any io.read(_, _) returned saved { result == restoring.restore(saved, listed, renames) })
      or (io.read failed io.Error { reason: :missing, .. }
        and renames.is_empty()
        and any Random.below(seeds) returned seed {
          seeds == 1 << 32 and result == Judging.new(listed, u32(seed))
        })
  }

  // It turns the judge away only if the file can't be read or restored. A missing file counts only
  // if there's something to rename.
  claim if fails {
    (io.read failed or restoring.restore failed)
      and (io.read never failed io.Error { reason: :missing, .. } or not renames.is_empty())
  }

  claim before restoring.restore(saved, entries, _) { io.read returned saved and entries == listed }

  saved = io.read(progress_path(entries_path)) catch io.Error { reason: :missing, .. } {
    renames.check(in_progress: [], listed: listed)
    return Judging.new(listed, u32(Random.below(1 << 32)))
  }

  restoring.restore(saved, listed, renames)
}

// The lock can be removed, and doesn't keep an editor out. So this fails with `changed` if the
// progress file holds anything but one of these versions. A missing file has nothing to lose.
pub fn check_progress_is(entries_path: Path, versions: [Text]) {
  claim before io.read(read_from, _) { read_from == progress_path(entries_path) }
  claim succeeds
    == (io.read failed io.Error { reason: :missing, .. }
      or any io.read(_, _) returned saved { versions.any(version => version.bytes == saved) })

  path = progress_path(entries_path)
  as_cleanup(() => {
    saved = io.read(path) catch io.Error { reason: :missing, .. } { return }
    if not versions.any(version => version.bytes == saved) { fail io.error(path, :changed) }
  })
}

pub fn save_progress(entries_path: Path, judging: Judging) {
  claim never uses files except [write_progress]
  claim before write_progress(path, text) {
    path == entries_path and text == progress.encode(judging)
  }

  claim if succeeds {
    io.save(progress_path(entries_path), progress.encode(judging).bytes, true) returned _
  }

  write_progress(entries_path, progress.encode(judging))
}

// A save can fail after it has replaced the file, so this one then puts back what was there.
pub fn save_or_put_back(entries_path: Path, judging: Judging) {
  claim never uses files except [files.read, write_progress]
  claim succeeds == (save_progress(entries_path, judging) returned _)
  claim before write_progress(path, text) {
    path == entries_path
      and (text == progress.encode(judging)
        or io.read_text(progress_path(entries_path), _) returned text)
  }

  previous = io.read_text(progress_path(entries_path))
  save_progress(entries_path, judging) catch cause {
    check_progress_is(entries_path, [previous]) catch _ {
      // This can fail after it has worked too, so only reading the file tells.
      write_progress(entries_path, previous) catch _ {}
      check_progress_is(entries_path, [previous]) catch _ { fail NotPutBack { cause } }
    }

    fail cause
  }
}

// A signal that arrives just after a key doesn't stop this.
fn write_progress(entries_path: Path, text: Str) {
  claim never uses files except [files.read, io.save]
  claim before io.save(saved_to, data, _) {
    saved_to == progress_path(entries_path)
      and data == text.bytes
      and io.is_same_file(saved_to, entries_path) returned false
  }

  claim if succeeds {
    io.save(progress_path(entries_path), text.bytes, true) returned _
  }

  path = progress_path(entries_path)
  as_cleanup(() => {
    if io.is_same_file(path, entries_path) { fail io.error(path, :link) }
    io.save(path, text)
  })
}

pub fn save_results(entries_path: Path, report: Str) {
  claim never uses files except [files.read, io.save]
  claim before io.save(saved_to, _, _) {
    saved_to == results_path(entries_path)
      and io.is_same_file(saved_to, entries_path) returned false
      and io.is_same_file(saved_to, progress_path(entries_path)) returned false
      and io.is_same_file(saved_to, lock_path(entries_path)) returned false
  }

  claim if succeeds {
    io.save(results_path(entries_path), report.bytes, true) returned _
  }

  path = results_path(entries_path)
  as_cleanup(() => {
    if io.is_same_file(path, entries_path)
        or io.is_same_file(path, progress_path(entries_path))
        or io.is_same_file(path, lock_path(entries_path)) {
      fail io.error(path, :link)
    }

    io.save(path, report)
  })
}

// Returns whether there's a results file that can be read, and holds anything but this report.
pub fn results_differ_from(entries_path: Path, report: Str) -> Bool {
  claim never uses files except [files.read]

  // Reading a pipe or a device could wait for ever.
  path = results_path(entries_path)
  found = io.stat(path) catch _ { return false }
  if found?.kind != :file { return false }

  saved = io.read(path, max_bytes: report.size) catch e { return e.reason is :too_large }

  saved != report.bytes
}
