// Runs the real main on a simulated machine, for the tests in commands/, which has a file for each
// subject.
import server/scenarios { CommandResult, run_command }

pub const opener: Str = embed "../shows/opener.fuse"
pub const sample_rig: Str = embed "../shows/lake.rig"

// A smaller rig that can fire the opener.
pub const lake = `
  # The lake site.
  preroll 3s
  channel 1..5 pins 12 gap 100ms
  channel 9 pins 4

  effect "red peony" lift 2.2s stock 40
  effect "blue mine" stock 6  # not in this show
  effect "gold comet"
  `

// Runs a test's commands on a machine where show.fuse holds `show`, and site.rig holds `site`.
pub fn with_files(show: Str, site: Str = "", scene: fn()) {
  scenarios.run(main, autostart: false, files: [("show.fuse", show), ("site.rig", site)], scene)
}

// Runs `script show.fuse --rig site.rig`, with any more options.
pub fn run_script(options: Str = "") -> CommandResult {
  run_command("script show.fuse --rig site.rig {options}".trim_end())
}

// The first line of the message from a command that finds a mistake, and prints nothing else.
pub fn complaint(run: CommandResult) -> Text {
  expect run.exit_code == 1 and run.stdout == ""
  run.stderr.cut('\n').0
}
