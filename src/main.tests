// These tests run the real main on a simulated machine, where waiting takes no time.
import extra/tui
import server/scenarios { CommandResult, HostProcess, becomes_true, run_command, start_command }
import ./fixtures { example }

// Runs a scene on a machine that has the example's papers in the folder "papers".
fn with_papers(scene: fn()) { scenarios.run(main, autostart: false, files: example, scene) }

fn screen(program: HostProcess) -> Text {
  var pane = tui.Pane.new(80, 24, 0)
  _ = pane.push(program.terminal_output().bytes)
  pane.frame(0).text()
}

// Types the keys, and waits for the screen to show the text.
fn press(program: HostProcess, keys: Str, expected: Str) {
  program.type_text(keys)
  expect becomes_true(5s, () => screen(program).contains(expected))
}

// Starts the program, and waits for the screen to show the text.
fn start_showing(expected: Str) -> HostProcess {
  program = start_command("papers", has_terminal: true)
  press(program, "", expected)
  program
}

test "q quits, and Ctrl-C isn't a success" with scenarios {
  with_papers(() => {
    (key, exit_code) = each(("q", 0), ("\x03", 130))
    program = start_showing("Charter of the Driftwood Community")
    program.type_text(key)
    expect program.wait_for_exit(5s) == exit_code
  })
}

test "it says so if there's no terminal" with scenarios {
  with_papers(() => {
    ended = run_command("papers")
    expect ended.exit_code == 1 and ended.stderr.contains("can't use the terminal")
  })
}

test "a mistake in a paper is reported with its file and line" with scenarios {
  with_papers(() => {
    scenarios.write_file("papers/draft.txt", "# Ours\n## Article 1\n")
    expect run_command("papers") == CommandResult {
      exit_code: 1,
      stderr: "question: draft.txt, line 2: Article 1 has no text\n",
    }
  })
}

test "--check prints the order of business, and writes nothing" with scenarios {
  with_papers(() => {
    printed = run_command("--check papers").stdout
    lines = printed.lines()
    expect lines.map(line => line.cut(' ').0).join(" ")
      == "A12 A4 A1 A5 A6 A2 A7 A3 A8 A13 A11 A10 A9 The"
    expect lines[1]
      == "A4 (Meet halfway on terms): In A1, strike “one year” and insert “eighteen months”."
    expect scenarios.read_file("papers/output/minutes.txt") is none
  })
}

test "two copies can't chair one folder" with scenarios {
  with_papers(() => {
    _ = start_showing("Driftwood")
    second = run_command("papers", has_terminal: true)
    expect second.exit_code == 1 and second.stderr.contains("another copy")
  })
}
