// These tests run the real main on a simulated machine.
import server/scenarios { CommandResult, run_command }

// Runs a test's commands on a machine where the file a.fuse holds `text`.
fn with_file(text: Str, scene: fn()) {
  scenarios.run(main, autostart: false, files: [("a.fuse", text)], scene)
}

test "a mistake is shown in its line" with scenarios {
  with_file("show a \{\n  fire $\n}\n", () => {
    expect run_command("check a.fuse") == CommandResult {
      exit_code: 1,
      stderr: "a.fuse:2:8: this character means nothing here\n    fire $\n         ^\n",
    }
  })
}

test "a file that can't be read exits with 2" with scenarios {
  with_file("", () => {
    expect run_command("check x")
      == CommandResult { exit_code: 2, stderr: "fuse: \"x\": no such file or folder\n" }
  })
}
