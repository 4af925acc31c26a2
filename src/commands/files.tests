// How the commands read a show or a rig, and point at a mistake in one.
import server/scenarios { CommandResult, run_command }
import ../main { opener, run_script, with_files }

test "a mistake is shown in its line" with scenarios {
  with_files("show a \{\n  fire $\n}\n", () => {
    expect run_command("check show.fuse") == CommandResult {
      exit_code: 1,
      stderr: "show.fuse:2:8: this character means nothing here\n    fire $\n         ^\n",
    }
  })
}

test "a file that can't be read exits with 2" with scenarios {
  with_files("", () => {
    expect run_command("check x")
      == CommandResult { exit_code: 2, stderr: "fuse: \"x\": no such file or folder\n" }
  })
}

test "a byte-order mark isn't part of the first line" with scenarios {
  with_files("\u{feff}show $", () => {
    expect run_command("check show.fuse").stderr
      == "show.fuse:1:6: this character means nothing here\n  show $\n       ^\n"
  })
}

test "a mistake in a rig is shown in its line, and an unreadable rig exits with 2" with scenarios {
  site = "preroll 3s\nchannel 9 pins 4\nchannel 1..10 pins 12\neffect \"red peony\"\neffect \"gold comet\"\n"
  with_files(opener, site, () => {
    expect run_script() == CommandResult {
      exit_code: 1,
      stderr: "site.rig:3:9: channel 9 is already declared\n  channel 1..10 pins 12\n          ^\n",
    }

    expect run_command("script show.fuse --rig x")
      == CommandResult { exit_code: 2, stderr: "fuse: \"x\": no such file or folder\n" }
    expect run_command("script show.fuse").exit_code == 2
  })
}
