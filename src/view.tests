// A Session runs the view with no terminal, on the example's papers.
import io
import system { FakeDisk }
import ./fixtures { example }
import ./folder

with Fs, Disk, FileInfo, FileControl = FakeDisk.new()

const today = Date { year: 2027, month: 1, day: 7 }
const escape = "\x1b"

// Opens a meeting with everyone present.
const open = "\re\r"

type Chair { app: App, session: ui.Session }

fn Chair.new(size: (Int, Int) = (80, 24)) -> Chair {
  io.make_folders("papers")
  for (name, contents) in example { Fs.files[name] = copy contents }
  restarted(today, size)
}

fn restarted(date: Date = today, size: (Int, Int) = (80, 24)) -> Chair {
  Chair { app: App.new("papers", folder.load("papers"), date), session: ui.Session.new(size) }
}

// Returns the screen once these keys are typed.
fn Chair.press(edit self, keys: Str) -> Text {
  @session.send_keys(keys)
  @session.render((edit provider) => with ui.View = edit provider { show(edit @app, today) }).text()
}

test "a meeting opens with those who answer" {
  var chair = Chair()
  expect chair.press("").contains("Not in session")
  expect chair.press("\ryynyy").contains("Attendance: 4 of 9")
  expect chair.press("\r").contains("Meeting 1: 4 of 9 present, no quorum")
  expect chair.press("tyyy\r").contains("Meeting 1: 5 of 9 present, quorum met")
  expect chair.press("te" + escape).contains("Meeting 1: 5 of 9 present")
}

test "the queue marks the question, and sets amendments above their targets" {
  var chair = Chair()
  screen = chair.press(open)
  expect screen.contains("▶ A12 Count more than code") and screen.contains("┌ ┌ A11")
  expect chair.app.notice.text.ends_with("quorum met. Received 13 proposals.")
}

test "a restart warns of a meeting left open, and of new rules" {
  var chair = Chair()
  _ = chair.press(open)
  expect restarted().app.notice.text == ""
  expect restarted(Date { ..today, day: 8 }).app.notice.text.contains("never adjourned")
  io.save("papers/rules.txt", io.read_text("papers/rules.txt").replace("Ines", "Ines, Jo"))
  expect restarted().app.notice.text == "The changes to rules.txt apply from the next meeting."
}
