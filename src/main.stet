// question FOLDER
//
// Chairs the meetings that adopt a charter, from the papers in FOLDER.
import cli
import io
import screen_io { ScreenIo }
import system
import terminal
import extra/term_ui as ui
import ./app { App }
import ./folder
import ./view

// Puts amendments to a charter in order, and takes a roll call on each.
data Options { folder: cli.File }

Options is cli.Cli { folder as "FOLDER" }

// How long the program has to finish after a signal such as SIGTERM.
const time_to_stop = 5s

// Takes over the terminal, runs the view until it ends, and then puts the terminal back.
fn run_on_screen(edit app: App) -> ui.Ending {
  (ending, received) = terminal.full_screen(time_to_stop, screen => with ScreenIo = screen.io() {
    ui.run(edit app, (edit draft, edit provider) => with ui.View = edit provider {
      view.show(draft)
    })
  }) catch e {
    fail folder.Problem { message: "can't use the terminal: {e}" }
  }

  // If a signal stopped the program, it exits by that signal once main has returned.
  if received is some(signal) { Signals.exit_with_signal(signal) }
  ending
}

fn chair(path: Path) -> u8 {
  var app = App { draft: folder.load(path) }
  match run_on_screen(edit app) {
    :quit => 0
    :interrupted => 130  // as a shell reports Ctrl-C
  }
}

fn main() -> u8 {
  options = cli.read<Options>("question") catch e { return cli.report(e) }
  chair(options.folder.path()) catch problem {
    io.report(1, "question: {system.unquoted_line(problem.message)}")
  }
}
