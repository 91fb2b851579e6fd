// These tests run the real main on a simulated machine. This file has those of the command line,
// and the layouts and helpers that it shares with the rest, which are in end_to_end/ by subject.
import server/scenarios { CommandResult, run_command }

pub const crossing: Str = embed "../examples/crossing.txt"
pub const crossing_routes = crossing.lines()[..3].join("\n") + "\n"
pub const triangle: [u8] = embed "../examples/triangle.txt"

pub fn with_tool(scene: fn()) {
  scenarios.run(main, autostart: false, files: [("crossing", crossing)], scene)
}

// Expects a run that succeeds, and prints this and nothing else.
pub fn expect_report(input: [u8], stdout: Str, options: Str = "") {
  expect run_command(options, input: input) == CommandResult { exit_code: 0, stdout }
}

// Expects the layout to be refused in these words, with no report.
pub fn expect_mistake(input: [u8], words: Str, options: Str = "") {
  expect run_command(options, input: input)
    == CommandResult { exit_code: 1, stderr: "junction: {words}\n" }
}

test "the layout can come on standard input" with scenarios {
  with_tool(() => {
    expect run_command("", input: crossing) == run_command("crossing")
    expect run_command("-", input: crossing) == run_command("crossing")
  })
}

test "a mistake and a missing file each have their exit code" with scenarios {
  with_tool(() => {
    expect_mistake("\nsections A A", "line 2: there's already a section A")
    for name in ["x", "missing.txt"] {
      expect run_command(name)
        == CommandResult { exit_code: 2, stderr: "junction: \"{name}\": no such file or folder\n" }
    }
  })
}

const readme: Str = embed "../README.md"

fn readme_has_block(text: Str) -> Bool {
  indented = text.lines().map(line => if line == "" { "" } else { "    {line}" })
  readme.contains(":\n\n{indented.join("\n")}\n\n")
}

test "the README shows its example's layout and report exactly" with scenarios {
  with_tool(() => {
    expect readme_has_block(crossing)
    expect readme_has_block(run_command("crossing").stdout)
  })
}
