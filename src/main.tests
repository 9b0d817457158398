// These tests run the real main on a simulated machine.
import server/scenarios { CommandResult, run_command }

fn with_tool(scene: fn()) { scenarios.run(main, autostart: false, scene) }

test "passages are listed with their lines, codes and words" with scenarios {
  with_tool(() => {
    expect run_command("passages -", input: "No juris-\r\ndiction.").stdout
      == "passage 1, lines 1-2: 35798ff7/2\n  No jurisdiction.\n"
  })
}

test "another encoding is refused, since its accents would be lost" with scenarios {
  with_tool(() => {
    expect run_command("passages -", input: ['a', '\n', 0xe9])
      == CommandResult { exit_code: 2, stderr: "rulingsum: line 2 isn't UTF-8\n" }
  })
}
