// A Session runs the view with no terminal, on the example's papers.
import io
import system { FakeDisk }
import extra/tui
import ./fixtures { example }
import ./folder
import ./paper

with Fs, Disk, FileInfo, FileControl = FakeDisk.new()

const today = Date { year: 2027, month: 1, day: 7 }
const down = "\x1b[B"
const page_down = "\x1b[6~"
const escape = "\x1b"

// Opens a meeting with everyone present.
const open = "\re\r"

type Chair { app: App, session: ui.Session }

fn Chair.new(size: (Int, Int) = (80, 24)) -> Chair {
  io.make_folders("papers")
  for (name, contents) in example { Fs.files[name] = copy contents }
  restarted(today, size)
}

fn restarted(date: Date = today, size: (Int, Int) = (80, 24)) -> Chair {
  Chair { app: App.new("papers", folder.load("papers"), date), session: ui.Session.new(size) }
}

fn Chair.frame_after(edit self, keys: Str) -> tui.Frame {
  @session.send_keys(keys)
  @session.render((edit provider) => with ui.View = edit provider { show(edit @app, today) })
}

// Returns the screen once these keys are typed.
fn Chair.press(edit self, keys: Str) -> Text { @frame_after(keys).text() }

// Returns the text of the panel on the right as one line, once these keys are typed.
fn Chair.wording(edit self, keys: Str) -> Text {
  paper.single_spaced(
    @press(keys).lines().filter_map(line => line.split_text("│").get(3)).join(" ")
  )
}

// Returns the text that's drawn in this way.
fn Chair.styled(edit self, is_wanted: fn(Style) -> Bool) -> Text {
  rows = @frame_after("")
    .runs()
    .map(row => row.filter(run => is_wanted(run.style)).map(run => run.text).join(""))
  paper.single_spaced(rows.join(" "))
}

test "a meeting opens with those who answer" {
  var chair = Chair()
  expect chair.press("").contains("Not in session")
  expect chair.press("\ryynyy").contains("Attendance: 4 of 9")
  expect chair.press("\r").contains("Meeting 1: 4 of 9 present, no quorum")
  expect chair.press("tyyy\r").contains("Meeting 1: 5 of 9 present, quorum met")
  expect chair.press("te" + escape).contains("Meeting 1: 5 of 9 present")
}

test "the queue marks the question, and sets amendments above their targets" {
  var chair = Chair()
  screen = chair.press(open)
  expect screen.contains("▶ A12 Count more than code") and screen.contains("┌ ┌ A11")
  expect chair.app.notice.text.ends_with("quorum met. Received 13 proposals.")
}

test "a restart warns of a meeting left open, and of new rules" {
  var chair = Chair()
  _ = chair.press(open)
  expect restarted().app.notice.text == ""
  expect restarted(Date { ..today, day: 8 }).app.notice.text.contains("never adjourned")
  io.save("papers/rules.txt", io.read_text("papers/rules.txt").replace("Ines", "Ines, Jo"))
  expect restarted().app.notice.text == "The changes to rules.txt apply from the next meeting."
}

test "a motion is shown with the text as it would read, and as it stands" {
  var chair = Chair((100, 30))
  shown = chair.wording(open + down.repeat(2))
  expect shown.contains(
    "In Article 2, strike “two years” and insert “one year”. Adopting this sets aside A5."
  )
  expect shown.contains("Waiting until its amendments are settled.")
  expect shown.contains(
    "serve for one year. The council meets in private, and publishes its decisions. As it stands:"
  )
  expect chair.styled(style => style.underline) == "one year"
  expect chair.styled(style => style.strike) == "two years"
}

test "an amendment to an amendment is shown in its article" {
  var chair = Chair()
  expect chair.wording(open + down.repeat(10)).ends_with(paper.single_spaced("""
    With this and A10, A9, Article 6 would read:
    If the community dissolves, its assets pass to a charity chosen by a secret ballot of the members.
    With A10, A9 but not this:
    If the community dissolves, its assets pass to a charity chosen by a vote of the members.
    """))
}

test "a long text can be paged to its end, and the next motion starts at the top" {
  var chair = Chair()
  expect not chair.wording(open + down.repeat(13)).contains("Article 5")
  expect chair.wording(page_down.repeat(3)).contains("Article 5: Changes")
  expect chair.wording("\x1b[A").starts_with("A9")
}
