// Runs README.md's commands, which have to print just what it shows.
import server/scenarios { run_command }
import ../main { opener, run_script, sample_rig, with_files }

const readme: Str = embed "../../README.md"

fn is_shown(text: Str) -> Bool { readme.contains("```\n{text}```") }

test "the README has the sample opener, its rehearsal and its script" with scenarios {
  expect is_shown(opener)
  with_files(opener, sample_rig, () => {
    expect is_shown(run_command("rehearse show.fuse").stdout)
    expect is_shown(run_script().stdout)
  })
}
