// pairrank FILE
//
// Ranks the entries in FILE by asking a judge about two at a time.
import cli
import io
import screen_io { ScreenIo }
import terminal
import extra/term_ui as ui
import ./app { App }
import ./entries { EntriesError }
import ./judging { Judging }
import ./view

// Ranks the entries in FILE, by asking which of two is better. Each line of FILE has a name, and
// may go on with | and a note.
data Options { file: cli.File }

Options is cli.Cli { file as "FILE" }

// How long the program has to finish after a signal such as SIGTERM.
const time_to_stop = 5s

// Without the mouse, the terminal can still select text to copy.
const screen_options = ui.Options { uses_mouse: false }

// Takes over the terminal, runs the view until it ends, and then puts the terminal back.
fn run_on_screen(edit app: App) -> ui.Ending {
  (ending, received) = terminal.full_screen(time_to_stop, screen => with ScreenIo = screen.io() {
    ui.run(edit app, screen_options, (edit draft, edit provider) => with ui.View = edit provider {
      view.show(edit draft)
    })
  })

  // If a signal stopped the program, it exits by that signal once main has returned.
  if received is some(signal) { Signals.exit_with_signal(signal) }
  ending
}

fn main() -> u8 {
  options = cli.read<Options>("pairrank") catch e { return cli.report(e) }
  listed = entries.parse(io.read_text(options.file.path())) catch e {
    return match e {
      io.Error(problem) => io.report(1, "pairrank: {problem}")
      EntriesError(problem) => io.report(1, "pairrank: {options.file}: {problem}")
    }
  }

  seed = u32(Random.below(1 << 32))
  var app = App { title: options.file.text(), judging: Judging.new(listed, seed) }
  ending = run_on_screen(edit app) catch e {
    return io.report(1, "pairrank: can't use the terminal: {e}")
  }

  match ending {
    :quit => 0
    :interrupted => 130  // as a shell reports Ctrl-C
  }
}
