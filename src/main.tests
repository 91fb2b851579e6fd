// These tests run the real main on a simulated machine.
import server/scenarios { CommandResult, run_command }

const crossing = """
  sections A B C
  route eastbound from west over A B
  route southbound from north over B C
  train T1 on eastbound at 0 for 10
  train T2 on southbound at 1 for 5
  """

fn with_tool(scene: fn()) {
  scenarios.run(main, autostart: false, files: [("crossing", crossing)], scene)
}

test "the report begins with the rivals" with scenarios {
  with_tool(() => {
    expect run_command("crossing").stdout.starts_with("""
      RIVALS
      west and north share B
      The first of each pair starts with their tokens. A message takes 1 s.
      """)
    expect run_command("", input: "").stdout
      .starts_with("RIVALS\nNo two entrances share a section.\n")
  })
}

test "the layout can come on standard input" with scenarios {
  with_tool(() => {
    expect run_command("", input: crossing) == run_command("crossing")
    expect run_command("-", input: crossing) == run_command("crossing")
  })
}

test "a mistake and a missing file each have their exit code" with scenarios {
  with_tool(() => {
    expect run_command("", input: "\nsections A A")
      == CommandResult { exit_code: 1, stderr: "junction: line 2: there's already a section A\n" }
    expect run_command("x")
      == CommandResult { exit_code: 2, stderr: "junction: \"x\": no such file or folder\n" }
  })
}

test "a train waits for one that crosses its route" with scenarios {
  with_tool(() => {
    report = run_command("crossing").stdout
    expect report.contains("T1 from west over A B: arrives 0, enters 0, clears 10 (no wait)\n")
    expect report.contains("T2 from north over B C: arrives 1, enters 11, clears 16 (waits 10 s)\n")
    expect run_command("crossing --threads 1").stdout == report
    expect run_command("crossing --threads 0").exit_code == 2
  })
}
