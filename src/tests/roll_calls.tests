// Calling the roll, a key at a time.
import extra/term_ui as ui
import server/scenarios
import ../folder
import ../voting { Vote }
import ./helpers/chair { Chair, restarted }
import ./helpers/files { edit_file, saved_minutes }
import ./helpers/keys { down, escape, open_meeting, up }
import ./helpers/program { chair_and_quit }
import ./helpers/three_members { with_three_members }

test "a roll call takes a key for each member who is present" with folder {
  var chair = Chair()
  _ = chair.press("\ryynyyyy\r")
  expect chair.press("\ryn").contains("4 still to answer")
  expect chair.press("\r").contains("Not everyone has answered.")
  expect chair.press("ayxy").contains("The ayes have it.")
  expect chair.press("nn\r")
    .contains("A12 (Count more than code) was adopted: 3 aye, 1 no, 1 abstaining.")
  expect saved_minutes().contains("Aye: Ada, Emeka, Goran\n    No: Bashir\n    Abstaining: Dara\n")
  expect chair.press("").contains("5 of 9 present") and chair.press("").contains("▶ ┌ A4")
}

test "an answer can be taken back, and a member who is skipped is called again" with folder {
  var chair = Chair()
  _ = chair.press(open_meeting + "\r" + down + "yy\x7fnnnnnnn")
  expect ui.highlighted_text(chair.frame_after("")).trim().ends_with("quorum met\nAda")
  expect chair.press("a").contains("The question fails.")
  _ = chair.press("\r")
  expect saved_minutes().contains("Aye: Bashir\n") and saved_minutes().contains("Abstaining: Ada\n")
}

test "Backspace takes back the answer just given, though it was out of turn" with folder {
  var chair = Chair()
  _ = chair.press(open_meeting + "\r" + down + "yyyyyyyy" + "y\x7fn\r")
  expect saved_minutes().contains("No: Ada\n")
}

test "a roll call that's canceled leaves nothing behind" with folder {
  var chair = Chair()
  expect chair.press(open_meeting + "\ryyyyyyyyy" + escape).contains("▶ A12")
  expect chair.press("\r").contains("9 still to answer")
}

test "no roll is called without a quorum, or on a motion that's out of turn" with folder {
  var chair = Chair()
  expect chair.press("\ryy\r\r").contains("There's no quorum")
  expect chair.press("te\r" + down + "\r").contains("This question comes first.")
  expect chair.wording("").starts_with("A12") and chair.app.mode is :floor
}

test "abstainers may not count toward a quorum, and a majority may be of all members"
    with scenarios {
  with_three_members(() => {
    edit_file("rules.txt", "amendments: more than 1/2", "amendments: at least 60% of all members")
    edit_file("rules.txt", "quorum: at least 2", "quorum: more than 1/2")
    edit_file("rules.txt", "ignored", "count as absent")
    chair_and_quit(open_meeting + "\ryaa\r" + "\ryna\r")
    for line in [
      "Quorum: more than 1/2 of the 3 members, not counting any who abstain",
      "An amendment needs: at least 60% of all 3 members",
      "A1 (T) was not decided, for want of a quorum: 1 aye, 0 no, 2 abstaining.",
      "A1 (T) was rejected: 1 aye, 1 no, 1 abstaining.",
    ] {
      expect saved_minutes().contains("{line}\n")
    }
  })
}

table RollKey | keys: Str | vote: Vote? {
  aye         | "y"       | :aye
  no          | "n"       | :no
  abstain     | "a"       | :abstain
  has_left    | "x"       | :absent
  take_back   | "\x7f"    | none
  go_up       | up        | none
  go_down     | down      | none
}

// The member whose name is highlighted on the screen.
fn Chair.called(edit self) -> Size? {
  highlighted = ui.highlighted_text(@frame_after(""))
  @app.rules.members.find_where(name => highlighted.contains(name))
}

test "each key is saved as the vote of the member who was highlighted" (
  absentees: [u8; 4],
  keys: [RollKey],
) with folder {
  var chair = Chair()
  present = List.filled_by(9, member => not absentees.any(absentee => absentee % 12 == member))
  var votes: List<Vote?> = present.map(is_present => if is_present { none } else { :absent })
  _ = chair.press("\r{present.map(is_present => if is_present { "y" } else { "n" }).join("")}\r\r")
  var answered = List<Size>()
  for key in keys.first_items(20) + [RollKey.go_up] + List.filled(9, RollKey.no) {
    called = chair.called()
    _ = chair.press(key.keys)
    if key.vote is not none and called is some(member) {
      expect present[member]
      votes[member] = key.vote
      answered = answered.filter(other => other != member) + [member]
    }

    // Whoever answered last is called again.
    if key is :take_back and answered.pop() is some(member) {
      expect chair.called() == member
      votes[member] = none
    }
  }

  _ = chair.press("\r")
  some(:voted(call)) = restarted().app.held.entries.last()?.step else panic("it was recorded")
  expect call.id == "A12" and call.votes == votes.filter_map(vote => vote)
}
