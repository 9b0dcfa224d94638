// These tests run the real main on a simulated machine, where waiting takes no time.
import server/scenarios { run_command }
import ./fixtures { example }
import ./tests/helpers/files { lay_out, record_and_documents }
import ./tests/helpers/keys { all_aye, open_meeting }
import ./tests/helpers/program { press, screen, start_showing, with_three_members }

// Runs a scene on a machine that has these files in the folder "papers".
pub fn on_machine(files: [(Str, [u8])], scene: fn()) {
  scenarios.run(main, autostart: false, () => {
    lay_out(files)
    scene()
  })
}

test "q quits, and Ctrl-C isn't a success" with scenarios {
  on_machine(example, () => {
    (key, exit_code) = each(("q", 0), ("\x03", 130))
    program = start_showing("Charter of the Driftwood Community")
    program.type_text(key)
    expect program.wait_for_exit(5s) == exit_code
  })
}

test "it says so if there's no terminal" with scenarios {
  on_machine(example, () => {
    ended = run_command("papers")
    expect ended.exit_code == 1 and ended.stderr.contains("can't use the terminal")
  })
}

test "two copies can't chair one folder" with scenarios {
  on_machine(example, () => {
    _ = start_showing("Driftwood")
    second = run_command("papers", has_terminal: true)
    expect second.exit_code == 1 and second.stderr.contains("another copy")
  })
}

test "undo stops at an adjournment" with scenarios {
  with_three_members(() => {
    first = start_showing("Not in session")
    press(first, open_meeting + all_aye + "j", "Adjourn?")
    prompt = screen(first)
    press(first, "y", "Meeting 1 was adjourned.")
    adjourned = record_and_documents()
    press(first, "u", "can't be undone")
    first.type_text("yq")
    expect first.wait_for_exit(5s) == 0 and prompt.contains("can't be undone")

    second = start_showing("Not in session")
    press(second, "u", "can't be undone")
    expect record_and_documents() == adjourned
    press(second, open_meeting + all_aye + "uy", "Undone: The charter as a whole was adopted")
    press(second, "uy", "Undone: Meeting 2 was called to order")
    press(second, "u", "can't be undone")
    expect screen(second).contains("✓ A1")
    expect record_and_documents() == adjourned
  })
}
