// What the screen shows. The tests of what its keys do are in tests/, by subject.
import ./folder
import ./paper
import ./tests/helpers/chair { Chair, restarted }
import ./tests/helpers/files { saved_charter, saved_working_draft }
import ./tests/helpers/keys { carried, down, open_meeting, page_down, up }
import ./tests/helpers/three_members { lay_out_three_members }

with folder

// Returns the text that's drawn in this way.
fn Chair.styled(edit self, is_wanted: fn(Style) -> Bool) -> Text {
  rows = @frame_after("")
    .runs()
    .map(row => row.filter(run => is_wanted(run.style)).map(run => run.text).join(""))
  paper.single_spaced(rows.join(" "))
}

test "the queue marks the question, and sets amendments above their targets" {
  var chair = Chair()
  screen = chair.press(open_meeting)
  expect screen.contains("▶ A12 Count more than code") and screen.contains("┌ ┌ A11")
  expect chair.app.notice.text.ends_with("quorum met.\nReceived 13 proposals.")
}

test "a motion's panel says where it stands" {
  appended = List.filled_by(5, at => "## A{at + 1}: T\namends: Article 1\nappend: Rule {at + 1}.\n")
  lay_out_three_members(proposals: appended.join(""))
  var chair = restarted()
  expect chair.wording(up).starts_with("A5 (T) To be received at the next meeting.")

  _ = chair.press(open_meeting + "\ryyn\r" + "\ryna\r" + "wy")
  expect chair.wording(up.repeat(3)).starts_with("A1 (T) Adopted: 2 aye, 1 no, 0 abstaining.")
  expect chair.wording(down).starts_with("A2 (T) Rejected: 1 aye, 1 no, 1 abstaining.")
  expect chair.wording(down).starts_with("A3 (T) Withdrawn.")
  expect chair.wording(down.repeat(2)).starts_with("A5 (T) Waiting for its turn.")
}

test "a motion is shown with the text as it would read, and as it stands" {
  var chair = Chair((100, 30))
  shown = chair.wording(open_meeting + down.repeat(2))
  expect shown.contains(
    "In Article 2, strike “two years” and insert “one year”. Adopting this sets aside A5."
  )
  expect shown.contains("Waiting until its amendments are settled.")
  expect shown.contains(
    "serve for one year. The council meets in private, and publishes its decisions. As it stands:"
  )
  expect chair.styled(style => style.underline) == "one year"
  expect chair.styled(style => style.strike) == "two years"
}

test "an amendment to an amendment is shown in its article" {
  var chair = Chair()
  expect chair.wording(open_meeting + down.repeat(10)).ends_with(paper.single_spaced("""
    With this and A10, A9, Article 6 would read:
    If the community dissolves, its assets pass to a charity chosen by a secret ballot of the members.
    With A10, A9 but not this:
    If the community dissolves, its assets pass to a charity chosen by a vote of the members.
    """))
}

test "a long text can be paged to its end, and the next motion starts at the top" {
  var chair = Chair()
  expect not chair.wording(open_meeting + down.repeat(13)).contains("Article 5")
  expect chair.wording(page_down.repeat(3)).contains("Article 5: Changes")
  expect chair.wording(up).starts_with("A9")
}

// The article as the working draft's file has it, on one line.
fn saved_article(label: Str) -> Text {
  saved = paper.outline(saved_working_draft())
  section = saved.sections.first_where(section => paper.label(section.typed_heading) == label)
    else return "(There is no such article.)"
  paper.single_spaced(paper.prose(section.body))
}

// Votes on the question, and returns the two texts of the preview that its roll call showed.
fn Chair.vote_on_preview(edit self, is_adopted: Bool) -> (Text, Text) {
  preview = @wording("\r").cut_text(" would read: ").1 else panic("there's a preview")
  _ = @press(if is_adopted { "yyyyynnnn\r" } else { "yyyynnnnn\r" })
  if preview.cut_text(" As it stands: ") is (if_adopted, some(as_it_stands)) {
    return (if_adopted, as_it_stands)
  }

  without = preview.cut_text(" but not this: ").1 else panic("there's a second text")
  (preview.cut_text(" With A").0, without)
}

test "however the votes go, the files get the text that was on the screen" (outcomes: [Bool; 13]) {
  var chair = Chair((120, 50))
  _ = chair.press(open_meeting)
  plan = copy chair.app.held.business.agenda
  while chair.app.selected != plan.last() {
    (motion, is_adopted) = (plan.motions[chair.app.selected], outcomes[chair.app.selected])
    label = paper.label(plan.articles[motion.article].heading)
    before = saved_article(label)
    (if_adopted, if_rejected) = chair.vote_on_preview(is_adopted)
    chosen = if is_adopted { if_adopted } else { if_rejected }
    if motion.amends is some(parent) and parent != plan.last() {
      question = chair.app.selected
      expect chair.wording(down.repeat(parent - question)).contains(" would read: {chosen} ")
      _ = chair.press(up.repeat(parent - question))
      expect saved_article(label) == before
    } else {
      expect if_rejected == before and saved_article(label) == chosen
    }
  }

  shown = chair.wording("\r")
  _ = chair.press("yyyyyyyyy\r")
  expect shown.cut_text("as the charter. ").1
    == paper.single_spaced(saved_charter().replace("#", ""))
}

// The lines below the panels and the notice.
fn Chair.help(edit self, keys: Str) -> Text {
  "enter " + (@press(keys).cut_text("\nenter ").1 else panic("the help begins with Enter"))
}

test "a further reading is offered once it's in order, and consent whenever there's a question" {
  var chair = Chair()
  expect chair.press("r").contains("No meeting is in session.")
  expect chair.help("") == "enter open meeting 1  u undo  q quit"
  expect chair.help(open_meeting)
    == "enter vote  p postpone  w withdraw  t attendance  j adjourn  c consent  u undo\nq quit"
  expect chair.help(carried.repeat(10))
    == "enter vote  p postpone  t attendance  j adjourn  c consent  r reading 2  u undo\nq quit"
  expect chair.help("\rnnnnnnnnn\r")
    == "enter vote  p postpone  t attendance  j adjourn  r reading 2  u undo  q quit"
}

test "the help's last key is shown on a screen of 80 columns, even if the help has to wrap" {
  var chair = Chair()
  expect chair.press(open_meeting).contains("quit") and chair.press("\r").contains("cancel")
}
