// These tests run the real main, and the real C module, on a simulated machine.
import server/scenarios { CommandResult, run_command }

fn with_tool(scene: fn()) { scenarios.run(main, autostart: false, scene) }

fn printed(lines: [Str]) -> CommandResult { CommandResult { stdout: lines.join("\n") + "\n" } }

test "split shows each part, with its units" with scenarios {
  with_tool(() => {
    expect run_command("split", input: "Olá\n")
      == printed(["1 part, 4 Unicode units (old estimate: 1 part)", `1 [4] "Olá\n"`])

    expect run_command("split", input: "")
      == printed(["1 part, 0 basic units (old estimate: 1 part)", `1 [0] ""`])
  })
}

test "split packs under the limits that are supplied" with scenarios {
  with_tool(() => {
    expect run_command("split --basic-single 6 --basic-multi 4", input: "abc€def") == printed([
      "3 parts, 8 basic units (old estimate: 2 parts)",
      `1 [3] "abc"`,
      `2 [4] "€de"`,
      `3 [1] "f"`,
    ])

    expect run_command("split --unicode-single 3 --unicode-multi 2", input: "a😀b") == printed([
      "3 parts, 4 Unicode units (old estimate: 2 parts)",
      `1 [1] "a"`,
      `2 [2] "😀"`,
      `3 [1] "b"`,
    ])
  })
}

fn expect_usage_error(arguments: Str, message: Str) {
  outcome = run_command(arguments)
  expect outcome.exit_code == 2 and outcome.stdout == ""
  expect outcome.stderr.contains(message)
}

test "limits that make no sense are refused" with scenarios {
  with_tool(() => {
    expect_usage_error("split --basic-multi 1", "must be at least 2")
    expect_usage_error("split --basic-multi 161", "--basic-multi is above --basic-single")
    expect_usage_error("split --unicode-single 66", "--unicode-multi is above --unicode-single")
  })
}

test "a message that isn't UTF-8 is refused" with scenarios {
  with_tool(() => {
    expect run_command("split", input: concat(["Ol", [0xe1]]))
      == CommandResult { exit_code: 2, stderr: "parts: the message isn't UTF-8\n" }
  })
}
