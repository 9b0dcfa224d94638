// Runs the real main on a simulated machine, for a test that says `with scenarios`.
import extra/tui
import server/scenarios { HostProcess, becomes_true, start_command }
import ./files { saved_charter }
import ./keys { all_aye, open_meeting }

pub fn screen(program: HostProcess) -> Text {
  var pane = tui.Pane.new(80, 24, 0)
  _ = pane.push(program.terminal_output().bytes)
  pane.frame(0).text()
}

// Types the keys, and waits for the screen to show the text.
pub fn press(program: HostProcess, keys: Str, expected: Str) {
  program.type_text(keys)
  expect becomes_true(5s, () => screen(program).contains(expected))
}

// Starts the program, and waits for the screen to show the text.
pub fn start_showing(expected: Str) -> HostProcess {
  program = start_command("papers", has_terminal: true)
  press(program, "", expected)
  program
}

pub fn quit(program: HostProcess) {
  program.type_text("q")
  expect program.wait_for_exit(5s) == 0
}

// Starts the program, types the keys and quits.
pub fn first_screen(keys: Str = "") -> Text {
  program = start_showing("quit")
  first = screen(program)
  program.type_text(keys)
  quit(program)
  first
}

pub fn chair_and_quit(keys: Str) { _ = first_screen(keys) }

// Puts every question, all voting aye, and returns the paragraphs of Article 1 in the charter.
pub fn adopted_paragraphs(questions: Size) -> List<Text> {
  chair_and_quit(open_meeting + all_aye.repeat(questions))
  text = saved_charter().cut_text("## Article 1\n").1 else panic("it was adopted")
  text.trim().split_text("\n\n").map(paragraph => Text(paragraph))
}

pub const only_business = "The only business left is “Take the draft to reading 2”."

pub const start_again = "Quit and start again"
