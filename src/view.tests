// A Session runs the view with no terminal, on the example's papers.
import ./folder
import ./paper
import ./tests/helpers/chair { Chair, restarted, today }
import ./tests/helpers/files { edit_file, saved, saved_charter, saved_minutes, saved_working_draft }
import ./tests/helpers/keys { carried, down, escape, open_meeting, page_down, up }

with folder

// Returns the text that's drawn in this way.
fn Chair.styled(edit self, is_wanted: fn(Style) -> Bool) -> Text {
  rows = @frame_after("")
    .runs()
    .map(row => row.filter(run => is_wanted(run.style)).map(run => run.text).join(""))
  paper.single_spaced(rows.join(" "))
}

test "a meeting opens with those who answer" {
  var chair = Chair()
  expect chair.press("").contains("Not in session")
  expect chair.press("\ryynyy").contains("Attendance: 4 of 9")
  expect chair.press("\r").contains("Meeting 1: 4 of 9 present, no quorum")
  expect chair.press("tyyy\r").contains("Meeting 1: 5 of 9 present, quorum met")
  expect chair.press("te" + escape).contains("Meeting 1: 5 of 9 present")
}

test "the queue marks the question, and sets amendments above their targets" {
  var chair = Chair()
  screen = chair.press(open_meeting)
  expect screen.contains("▶ A12 Count more than code") and screen.contains("┌ ┌ A11")
  expect chair.app.notice.text.ends_with("quorum met.\nReceived 13 proposals.")
}

test "a restart warns of a meeting left open, and of new rules" {
  var chair = Chair()
  _ = chair.press(open_meeting)
  expect restarted().app.notice.text == ""
  expect restarted(Date { ..today, day: 8 }).app.notice.text.contains("never adjourned")
  edit_file("rules.txt", "Ines", "Ines, Jo")
  expect restarted().app.notice.text == "The changes to rules.txt apply from the next meeting."
}

test "a motion is shown with the text as it would read, and as it stands" {
  var chair = Chair((100, 30))
  shown = chair.wording(open_meeting + down.repeat(2))
  expect shown.contains(
    "In Article 2, strike “two years” and insert “one year”. Adopting this sets aside A5."
  )
  expect shown.contains("Waiting until its amendments are settled.")
  expect shown.contains(
    "serve for one year. The council meets in private, and publishes its decisions. As it stands:"
  )
  expect chair.styled(style => style.underline) == "one year"
  expect chair.styled(style => style.strike) == "two years"
}

test "an amendment to an amendment is shown in its article" {
  var chair = Chair()
  expect chair.wording(open_meeting + down.repeat(10)).ends_with(paper.single_spaced("""
    With this and A10, A9, Article 6 would read:
    If the community dissolves, its assets pass to a charity chosen by a secret ballot of the members.
    With A10, A9 but not this:
    If the community dissolves, its assets pass to a charity chosen by a vote of the members.
    """))
}

test "a long text can be paged to its end, and the next motion starts at the top" {
  var chair = Chair()
  expect not chair.wording(open_meeting + down.repeat(13)).contains("Article 5")
  expect chair.wording(page_down.repeat(3)).contains("Article 5: Changes")
  expect chair.wording(up).starts_with("A9")
}

test "a roll call takes a key for each member who is present" {
  var chair = Chair()
  _ = chair.press("\ryynyyyy\r")
  expect chair.press("\ryn").contains("4 still to answer")
  expect chair.press("\r").contains("Not everyone has answered.")
  expect chair.press("ayxy").contains("The ayes have it.")
  expect chair.press("nn\r")
    .contains("A12 (Count more than code) was adopted: 3 aye, 1 no, 1 abstaining.")
  expect saved_minutes().contains("Aye: Ada, Emeka, Goran\n    No: Bashir\n    Abstaining: Dara\n")
  expect chair.press("").contains("5 of 9 present") and chair.press("").contains("▶ ┌ A4")
}

test "an answer can be taken back, and a member who is skipped is called again" {
  var chair = Chair()
  _ = chair.press(open_meeting + "\r" + down + "yy\x7fnnnnnnn")
  expect ui.highlighted_text(chair.frame_after("")).trim().ends_with("quorum met\nAda")
  expect chair.press("a").contains("The question fails.")
  _ = chair.press("\r")
  expect saved_minutes().contains("Aye: Bashir\n") and saved_minutes().contains("Abstaining: Ada\n")
}

test "Backspace takes back the answer just given, though it was out of turn" {
  var chair = Chair()
  _ = chair.press(open_meeting + "\r" + down + "yyyyyyyy" + "y\x7fn\r")
  expect saved_minutes().contains("No: Ada\n")
}

test "a roll call that's canceled leaves nothing behind" {
  var chair = Chair()
  expect chair.press(open_meeting + "\ryyyyyyyyy" + escape).contains("▶ A12")
  expect chair.press("\r").contains("9 still to answer")
}

test "no roll is called without a quorum, or on a motion that's out of turn" {
  var chair = Chair()
  expect chair.press("\ryy\r\r").contains("There's no quorum")
  expect chair.press("te\r" + down + "\r").contains("This question comes first.")
  expect chair.wording("").starts_with("A12") and chair.app.mode is :floor
}

test "a postponed proposal is carried to the next meeting, across a restart" {
  var chair = Chair()
  expect chair.press(open_meeting + "p").contains("» A12")
  _ = chair.press(carried.repeat(9))
  expect chair.app.notice.text.ends_with("No more questions can be put at this meeting.")
  expect chair.press("jy").contains("Not in session")

  chair = restarted()
  screen = chair.press(open_meeting)
  expect screen.contains("Meeting 2") and screen.contains("▶ A12")
  expect saved_charter() == "No charter has been adopted.\n"
  _ = chair.press(carried.repeat(2))
  expect saved_charter().contains("Documentation") and not saved_charter().contains("veto")
}

test "a withdrawal has to be confirmed" {
  var chair = Chair()
  expect chair.press(open_meeting + down.repeat(2) + "w").contains("Withdraw A1 (Shorter terms)?")
  _ = chair.press("n")
  expect not saved_minutes().contains("withdrawn")
  expect chair.press("wy").contains("A1 (Shorter terms) was withdrawn.\nSet aside as moot: A4.")
  expect chair.press(down + "w").contains("A4 isn't open.")
}

test "undoing the last vote takes back the charter" {
  var chair = Chair()
  expect chair.press("u").contains("There's nothing to undo.")
  _ = chair.press(open_meeting + carried.repeat(10))
  before = saved_minutes()
  _ = chair.press(carried)
  expect saved_charter().starts_with("# Charter of")
  expect chair.press("uy").contains("Undone: The charter as a whole was adopted")
  expect saved_minutes() == before and saved_charter() == "No charter has been adopted.\n"
}

test "the keys fit on a screen of 80 columns" {
  var chair = Chair()
  expect chair.press(open_meeting).contains("quit") and chair.press("\r").contains("cancel")
}

test "whatever keys are pressed, an adjourned meeting's minutes stay" (choices: [u8]) {
  var chair = Chair(), closed = ""
  _ = chair.press(open_meeting + carried)
  keys: [Str] = [open_meeting, carried, "cy", "p", "wy", "jy", "uy", "uy", "uy"]
  for choice in choices.first_items(25) {
    _ = chair.press(keys[choice % keys.size])
    expect saved_minutes().starts_with(closed)
    if chair.app.held.meeting() is none { closed = saved_minutes() }
  }
}

// The article as the working draft's file has it, on one line.
fn saved_article(label: Str) -> Text {
  saved = paper.outline(saved_working_draft())
  section = saved.sections.first_where(section => paper.label(section.typed_heading) == label)
    else return "(There is no such article.)"
  paper.single_spaced(paper.prose(section.body))
}

// Votes on the question, and returns the two readings that were on the screen during the roll call.
fn Chair.vote_on_readings(edit self, is_adopted: Bool) -> (Text, Text) {
  readings = @wording("\r").cut_text(" would read: ").1 else panic("there's a preview")
  _ = @press(if is_adopted { "yyyyynnnn\r" } else { "yyyynnnnn\r" })
  if readings.cut_text(" As it stands: ") is (if_adopted, some(as_it_stands)) {
    return (if_adopted, as_it_stands)
  }

  without = readings.cut_text(" but not this: ").1 else panic("there's a second reading")
  (readings.cut_text(" With A").0, without)
}

test "however the votes go, the files get the text that was on the screen" (outcomes: [Bool; 13]) {
  var chair = Chair((120, 50))
  _ = chair.press(open_meeting)
  plan = copy chair.app.held.business.agenda
  while chair.app.selected != plan.last() {
    (motion, is_adopted) = (plan.motions[chair.app.selected], outcomes[chair.app.selected])
    label = paper.label(plan.articles[motion.article].heading)
    before = saved_article(label)
    (if_adopted, if_rejected) = chair.vote_on_readings(is_adopted)
    chosen = if is_adopted { if_adopted } else { if_rejected }
    if motion.amends is some(parent) and parent != plan.last() {
      question = chair.app.selected
      expect chair.wording(down.repeat(parent - question)).contains(" would read: {chosen} ")
      _ = chair.press(up.repeat(parent - question))
      expect saved_article(label) == before
    } else {
      expect if_rejected == before and saved_article(label) == chosen
    }
  }

  shown = chair.wording("\r")
  _ = chair.press("yyyyyyyyy\r")
  expect shown.cut_text("as the charter. ").1
    == paper.single_spaced(saved_charter().replace("#", ""))
}

table RollKey | keys: Str | vote: Vote? {
  aye         | "y"       | :aye
  no          | "n"       | :no
  abstain     | "a"       | :abstain
  has_left    | "x"       | :absent
  take_back   | "\x7f"    | none
  go_up       | up        | none
  go_down     | down      | none
}

// The member whose name is highlighted on the screen.
fn Chair.called(edit self) -> Size? {
  highlighted = ui.highlighted_text(@frame_after(""))
  @app.rules.members.find_where(name => highlighted.contains(name))
}

test "each key is saved as the vote of the member who was highlighted" (
  absentees: [u8; 4],
  keys: [RollKey],
) {
  var chair = Chair()
  present = List.filled_by(9, member => not absentees.any(absentee => absentee % 12 == member))
  var votes: List<Vote?> = present.map(is_present => if is_present { none } else { :absent })
  _ = chair.press("\r{present.map(is_present => if is_present { "y" } else { "n" }).join("")}\r\r")
  var answered = List<Size>()
  for key in keys.first_items(20) + [RollKey.go_up] + List.filled(9, RollKey.no) {
    called = chair.called()
    _ = chair.press(key.keys)
    if key.vote is not none and called is some(member) {
      expect present[member]
      votes[member] = key.vote
      answered = answered.filter(other => other != member) + [member]
    }

    // Whoever answered last is called again.
    if key is :take_back and answered.pop() is some(member) {
      expect chair.called() == member
      votes[member] = none
    }
  }

  _ = chair.press("\r")
  some(:voted(call)) = restarted().app.held.entries.last()?.step else panic("it was recorded")
  expect call.id == "A12" and call.votes == votes.filter_map(vote => vote)
}

// The lines below the panels and the notice.
fn Chair.help(edit self, keys: Str) -> Text {
  "enter " + (@press(keys).cut_text("\nenter ").1 else panic("the help begins with Enter"))
}

test "a further reading is offered once it's in order, and consent whenever there's a question" {
  var chair = Chair()
  expect chair.press("r").contains("No meeting is in session.")
  expect chair.help("") == "enter open meeting 1  u undo  q quit"
  expect chair.help(open_meeting)
    == "enter vote  p postpone  w withdraw  t attendance  j adjourn  c consent  u undo\nq quit"
  expect chair.help(carried.repeat(10))
    == "enter vote  p postpone  t attendance  j adjourn  c consent  r reading 2  u undo\nq quit"
  expect chair.help("\rnnnnnnnnn\r")
    == "enter vote  p postpone  t attendance  j adjourn  r reading 2  u undo  q quit"
}
