// question [--check] FOLDER
//
// Chairs the meetings that adopt a charter, from the papers in FOLDER.
import cli
import io
import screen_io { ScreenIo }
import system
import terminal
import extra/term_ui as ui
import ./app { App }
import ./calendar { Calendar }
import ./folder
import ./phrases
import ./proceedings
import ./view

// Puts amendments to a charter in order, and takes a roll call on each.
data Options {
  folder: cli.File,
  check: Bool,  // check the papers, and print the questions that are still to come
}

Options is cli.Cli { folder as "FOLDER" }

// How long the program has to finish after a signal such as SIGTERM.
const time_to_stop = 5s

// Takes over the terminal, runs the view until it ends, and then puts the terminal back.
fn run_on_screen(edit app: App, calendar: Calendar) -> ui.Ending {
  (ending, received) = terminal.full_screen(time_to_stop, screen => with ScreenIo = screen.io() {
    ui.run(edit app, (edit draft, edit provider) => with ui.View = edit provider {
      view.show(edit draft, calendar.today())
    })
  }) catch e {
    // The first screen may have had to say where the documents were kept.
    if app.notice.is_warning { io.print_error(app.notice.text) }
    fail folder.Problem { message: "can't use the terminal: {e}" }
  }

  // If a signal stopped the program, it exits by that signal once main has returned.
  if received is some(signal) { Signals.exit_with_signal(signal) }
  ending
}

fn chair(path: Path) -> u8 {
  _lock = folder.lock(path)
  papers = folder.load(path)
  calendar = Calendar.new() catch e { fail folder.Problem { message: "can't tell the date: {e}" } }
  var app = App.new(path, papers, calendar.today())
  match run_on_screen(edit app, calendar) {
    :quit => 0
    :interrupted => 130  // as a shell reports Ctrl-C
  }
}

fn print_questions(path: Path) -> u8 {
  papers = folder.load(path)
  business = papers.outlook
  for at, standing in business.standings {
    if standing.is_settled() { continue }
    wording = phrases.motion(business.agenda, business.standings, at)
    Console.print("{phrases.name(business.agenda, at)}: {wording}")
  }

  for proposal in papers.written {
    if proposal.reading > business.agenda.reading {
      Console.print("{proposal.id}: waiting for reading {proposal.reading}")
    }
  }

  if business.may_be_read_again() {
    _ = proceedings.next_agenda(business) catch misfit {
      fail folder.Problem { message: "proposals.txt: {misfit.message}" }
    }
  }

  0
}

fn main() -> u8 {
  options = cli.read<Options>("question") catch e { return cli.report(e) }
  path = options.folder.path()
  (if options.check { print_questions(path) } else { chair(path) }) catch problem {
    io.report(1, "question: {system.unquoted_line(problem.message)}")
  }
}
