// Runs the view with no terminal, on the example's papers, for a test that says `with folder`.
import time { Date }
import extra/term_ui as ui
import extra/tui
import ../../app { App }
import ../../fixtures { example }
import ../../folder
import ../../paper
import ../../view
import ./files { lay_out }

pub const today = Date { year: 2027, month: 1, day: 7 }

pub data Chair { app: App, session: ui.Session }

pub fn Chair.new(size: (Int, Int) = (80, 24)) -> Chair {
  lay_out(example)
  restarted(today, size)
}

pub fn restarted(date: Date = today, size: (Int, Int) = (80, 24)) -> Chair {
  Chair { app: App.new("papers", folder.load("papers"), date), session: ui.Session.new(size) }
}

pub fn Chair.frame_after(edit self, keys: Str) -> tui.Frame {
  @session.send_keys(keys)
  @session.render((edit provider) => with ui.View = edit provider { view.show(edit @app, today) })
}

// Returns the screen once these keys are typed.
pub fn Chair.press(edit self, keys: Str) -> Text { @frame_after(keys).text() }

// Returns the text of the panel on the right as one line, once these keys are typed.
pub fn Chair.wording(edit self, keys: Str) -> Text {
  paper.single_spaced(
    @press(keys).lines().filter_map(line => line.split_text("│").get(3)).join(" ")
  )
}
