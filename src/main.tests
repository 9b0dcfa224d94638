// These tests run the real main on a simulated machine, where waiting takes no time.
import server/scenarios { run_command }
import ./fixtures { example }
import ./tests/helpers/files { lay_out }
import ./tests/helpers/program { start_showing }

// Runs a scene on a machine that has these files in the folder "papers".
pub fn on_machine(files: [(Str, [u8])], scene: fn()) {
  scenarios.run(main, autostart: false, () => {
    lay_out(files)
    scene()
  })
}

test "q quits, and Ctrl-C isn't a success" with scenarios {
  on_machine(example, () => {
    (key, exit_code) = each(("q", 0), ("\x03", 130))
    program = start_showing("Charter of the Driftwood Community")
    program.type_text(key)
    expect program.wait_for_exit(5s) == exit_code
  })
}

test "it says so if there's no terminal" with scenarios {
  on_machine(example, () => {
    ended = run_command("papers")
    expect ended.exit_code == 1 and ended.stderr.contains("can't use the terminal")
  })
}

test "two copies can't chair one folder" with scenarios {
  on_machine(example, () => {
    _ = start_showing("Driftwood")
    second = run_command("papers", has_terminal: true)
    expect second.exit_code == 1 and second.stderr.contains("another copy")
  })
}
