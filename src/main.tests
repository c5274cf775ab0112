// These tests run the real main on a simulated machine.
import server/scenarios { CommandResult, run_command, start_command }

const letter = "Hello,\r\n\r\n> Is it fixed? \r\nYes."

fn with_tool(scene: fn()) {
  scenarios.run(main, autostart: false, files: [("letter", letter)], scene)
}

test "reads a file or standard input" with scenarios {
  with_tool(() => {
    expect run_command("letter") == CommandResult { stdout: letter }
    expect run_command("", input: letter) == CommandResult { stdout: letter }
    expect run_command("-", input: letter) == CommandResult { stdout: letter }
    expect run_command("", input: "") == CommandResult {}
  })
}

test "a missing file or a wrong option exits with 2" with scenarios {
  with_tool(() => {
    expect run_command("x")
      == CommandResult { exit_code: 2, stderr: "tablemend: \"x\": no such file or folder\n" }
    expect run_command("--wrong").exit_code == 2
    expect run_command("--help").stdout.contains("usage")
  })
}

test "--requote is an option, and --help describes it" with scenarios {
  input = "> Name    Qty  Price\n> Widget  2    10.00\n> Gadget  5\n112.50\n> Nut     1\n111.00\n"
  with_tool(() => {
    expect run_command("", input: input).stdout == input
    expect run_command("--requote", input: input).stdout == input.replace("\n11", "   11")
    expect run_command("--help").stdout.contains("overflow that lost")
  })
}

test "lost output exits with 3" with scenarios {
  with_tool(() => {
    process = start_command("letter")
    process.close_output()
    expect process.wait_for_exit(1m) == 3
  })
}

test "the repaired email goes to standard output, and the notes to standard error" with scenarios {
  input = "> Name    Qty  Price\n> Widget  2    10.00\n> Gadget  5\n> 12.50\n> Nut     1    11.00\n"
  with_tool(() => {
    expect run_command("", input: input) == CommandResult {
      stdout: input.replace("5\n> ", "5    "),
      stderr: "tablemend: line 3 (input lines 3-4): "
        + "joined by alignment alone, since no wrap width explains the break\n",
    }
  })
}
