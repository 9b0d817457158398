// These tests run the real main on a simulated machine.
import server/scenarios { CommandResult, run_command }

fn with_tool(scene: fn()) { scenarios.run(main, autostart: false, scene) }

test "a ruling is reduced to its words" with scenarios {
  with_tool(() => {
    expect run_command("-", input: "No juris-\r\ndiction.").stdout == "No\njurisdiction.\n"
  })
}

test "another encoding is refused, since its accents would be lost" with scenarios {
  with_tool(() => {
    expect run_command("-", input: ['a', '\n', 0xe9])
      == CommandResult { exit_code: 2, stderr: "rulingsum: line 2 isn't UTF-8\n" }
  })
}
