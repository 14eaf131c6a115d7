// pairrank FILE [--rename OLD NEW]...
//
// Ranks the entries in FILE by asking a judge about two at a time.
import cli
import io
import screen_io { ScreenIo }
import system
import terminal
import extra/term_ui as ui
import ./app { App }
import ./entries { EntriesError, Entry }
import ./judging { Judging }
import ./renames { RenameError, Renames }
import ./restoring { ProgressError }
import ./storage
import ./view

// Ranks the entries in FILE, by asking which of two is better. Each line of FILE has a name, and
// may go on with | and a note. Every answer is saved at once, in FILE.progress.json.
data Options {
  file: cli.File,
  // keep OLD's progress, once its line in FILE says NEW
  renames: List<(Text, Text)>,
}

Options is cli.Cli { file as "FILE", renames as "--rename OLD NEW" }

type Failure { message: LogLine }

// How long the program has to finish after a signal such as SIGTERM.
const time_to_stop = 5s

// Without the mouse, the terminal can still select text to copy.
const screen_options = ui.Options { uses_mouse: false }

// Nothing else writes a file, and each of these says which one it writes.
claim never uses files except [
  files.read,
  storage.lock,
  storage.save_progress,
  storage.save_or_put_back,
  storage.save_results,
]

// Progress is read only once the lock is taken, and is never saved unless it could be read.
claim before storage.load_progress(path, listed, _) {
  storage.read_entries(path) returned listed and storage.lock(path) returned _
}

claim before storage.save_progress(_, _) { storage.load_progress returned _ }

claim before storage.save_or_put_back(path, judging) {
  storage.load_progress(path, _, _) returned judging
}

// The judge carries on from just what was loaded, once that has been saved.
claim before App.new(path, judging, listed, renames) {
  storage.load_progress(path, listed, renames) returned judging
    and storage.save_progress(path, judging) returned _
}

// Takes over the terminal, runs the view until it ends, and then puts the terminal back.
fn run_on_screen(path: Path, judging: Judging, listed: [Entry], renames: Renames) -> ui.Ending {
  (ending, received) = terminal.full_screen(time_to_stop, screen => with ScreenIo = screen.io() {
    // The draw is saved now, so that even a judge who quits without answering gets the same pair.
    // Any sooner, a start that's refused for want of a terminal would change the progress.
    if renames.is_empty() {
      storage.save_progress(path, judging)
    } else {
      storage.save_or_put_back(path, judging)
    }

    var app = App.new(path, judging, listed, renames)
    ui.run(edit app, screen_options, (edit draft, edit provider) => with ui.View = edit provider {
      view.show(edit draft)
    })
  })

  // If a signal stopped the program, it exits by that signal once main has returned.
  if received is some(signal) { Signals.exit_with_signal(signal) }
  ending
}

fn remedy(problem: ProgressError) -> LogLine {
  match problem {
    :missing_entry(_) =>
      "Put it back and use `w` to withdraw it, use `--rename OLD NEW` if only its name changed"
    :missing_withdrawn(_) => "Put its line back, use `--rename OLD NEW` if only its name changed"
    else => "Put that right"
  }
}

fn judge(path: Path, renames: Renames) -> ui.Ending fails Failure {
  listed = storage.read_entries(path) catch e {
    fail match e {
      io.Error(problem) => Failure { message: "{problem}" }
      EntriesError(problem) => Failure { message: "{path}: {problem}" }
    }
  }

  _lock = storage.lock(path) catch e {
    if e.reason is :busy {
      fail Failure { message: "{path} is being judged in another window" }
    }

    fail Failure { message: "can't save progress: {e}" }
  }

  judging = storage.load_progress(path, listed, renames) catch e {
    fail match e {
      io.Error(problem) => Failure { message: "can't read progress: {problem}" }
      RenameError(problem) => Failure { message: "can't rename: {problem}" }
      ProgressError(problem) => Failure {
        message: "{storage.progress_path(path)}: {problem}. {remedy(problem)}, or remove this file to start again",
      }
    }
  }

  run_on_screen(path, judging, listed, renames) catch e {
    fail match e {
      io.Error(problem) => Failure { message: "can't save progress: {problem}" }
      storage.NotPutBack(problem) => Failure {
        message: "can't save progress: {problem.cause}. It may have the new names all the same",
      }
      terminal.NoTerminal(problem) => Failure { message: "can't use the terminal: {problem}" }
      system.FsError(problem) => Failure { message: "can't use the terminal: {problem}" }
    }
  }
}

fn main() -> u8 {
  options = cli.read<Options>("pairrank") catch e { return cli.report(e) }
  renames = Renames.of(options.renames) catch e {
    return cli.report(cli.invalid("pairrank", "--rename was given twice for {e.name}"))
  }

  ending = judge(options.file.path(), renames) catch failure {
    return io.report(1, "pairrank: {failure.message}")
  }

  match ending {
    :quit => 0
    :interrupted => 130  // as a shell reports Ctrl-C
  }
}
