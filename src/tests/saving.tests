// A step counts only once it's saved, and is then there after any restart.
import server/scenarios
import ../fixtures { example }
import ../folder
import ../main { on_machine }
import ./helpers/chair { Chair, restarted }
import ./helpers/files { saved_charter, saved_minutes }
import ./helpers/keys { carried, open_meeting, phrasebook }
import ./helpers/program { press, screen, start_showing }
import ./further_readings { ready_for_reading }

test "a vote that can't be saved isn't announced, and can be recorded later" with folder {
  var chair = Chair()
  _ = chair.press(open_meeting + "\ryyyyyyyyy")
  Fs.free_bytes = 0
  screen = chair.press("\r")
  expect screen.contains("Not recorded") and not screen.contains("was adopted")
  Fs.free_bytes = 1 << 30
  expect chair.press("\r").contains("was adopted: 9 aye")
  expect restarted().app.held == chair.app.held
}

test "a consent that can't be saved isn't announced, and can be recorded later" with folder {
  var chair = Chair()
  _ = chair.press(open_meeting + "c")
  Fs.free_bytes = 0
  screen = chair.press("y")
  expect screen.contains("Not recorded") and not screen.contains("was adopted")
  Fs.free_bytes = 1 << 30
  expect chair.press("y").contains("was adopted by unanimous consent: 9 present.")
  expect restarted().app.held == chair.app.held
}

test "a reading that can't be saved doesn't begin" with folder {
  var chair = ready_for_reading()
  Fs.free_bytes = 0
  screen = chair.press("ryyyyyyyyy\r")
  expect screen.contains("Not recorded") and not screen.contains("Reading 2")
  Fs.free_bytes = 1 << 30
  expect chair.press("\r").contains("Reading 2") and restarted().app.held == chair.app.held
}

test "a vote stands even if the minutes can't be written" with folder {
  var chair = Chair()
  _ = chair.press(open_meeting)
  Fs.denied = ["papers/output/minutes.txt"]
  _ = chair.press("\ryyyyyyyyy\r")
  expect chair.app.notice.text.contains("was adopted")
    and chair.app.notice.text.contains("out of date")
  expect restarted().app.notice.text.contains("out of date")
  expect restarted().app.held == chair.app.held
}

test "a meeting that's killed carries on, and adopts the charter" with scenarios {
  on_machine(example, () => {
    first = start_showing("Not in session")
    press(first, open_meeting + carried.repeat(3), "Set aside as moot: A5.")
    first.signal(each(:kill, :term, :hup))
    _ = first.wait_for_exit(10s)

    second = start_showing("▶ A6")
    press(second, "\rnnnnnyyyy\r" + carried.repeat(6) + "\ryyyyyynnn\rjy", "Not in session")
    expect saved_charter() == """
      # Charter of the Driftwood Community

      ## Preamble
      We who built this software, and who have left its former owner, join together to keep it free and to govern it in the open.

      ## Article 1: Membership
      Anyone who has made three accepted contributions may become a member. Membership lapses after one year without a contribution.

      Documentation, translation and support all count as contributions.

      ## Article 2: The Council
      A council of five members manages the project. Councillors are elected by the members, and serve for eighteen months.

      The council meets in private, and publishes its decisions.

      ## Article 4: License
      All code is published under a permissive license. Contributors keep their copyright.

      ## Article 5: Changes
      This charter may be changed by two thirds of the members, after thirty days' notice.

      ## Article 6: Dissolution
      If the community dissolves, its assets pass to a charity chosen by a secret ballot of the members.

      """
  })
}

test "whatever fails, a vote that was announced is kept, and the minutes catch up" with scenarios {
  on_machine(example, () => {
    first = start_showing("Not in session")
    (keys, prompt, last_key) =
      each(("\ryyyyyyyyy", "The ayes have it.", "\r"), ("c", "unanimous consent?", "y"))
    press(first, open_meeting + keys, prompt)
    simulate(() => {
      first.type_text(last_key)
      scenarios.wait(1s)
    })

    was_announced = screen(first).contains("was adopted")
    scenarios.power_loss()

    is_kept = screen(start_showing("Meeting 1")).contains("✓ A12")
    minutes = saved_minutes()
    expect is_kept or not was_announced
    expect minutes.contains("was adopted") == is_kept
  })
}

test "whatever keys are pressed on any screen, a restart finds what was on it" (
  choices: [u8],
  columns: u8,
  rows: u8,
) with folder {
  var chair = Chair((Int(columns % 120), Int(rows % 40)))
  for choice in choices.first_items(25) {
    _ = chair.press(phrasebook[choice % phrasebook.size])
    if chair.app.mode is :roll_call(_, _) | :confirming(:consent) {
      expect chair.app.held.business.question() == chair.app.selected
    }
  }

  expect restarted().app.held == chair.app.held
}
