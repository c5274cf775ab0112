// These tests run the real main on a simulated machine.
import server/scenarios { CommandResult, run_command, start_command }

const letter = "Hello,\r\n\r\n> Is it fixed? \r\nYes."

fn with_tool(scene: fn()) {
  scenarios.run(main, autostart: false, files: [("letter", letter)], scene)
}

test "reads a file or standard input" with scenarios {
  with_tool(() => {
    expect run_command("letter") == CommandResult { stdout: letter }
    expect run_command("", input: letter) == CommandResult { stdout: letter }
    expect run_command("-", input: letter) == CommandResult { stdout: letter }
    expect run_command("", input: "") == CommandResult {}
  })
}

test "a missing file or a wrong option exits with 2" with scenarios {
  with_tool(() => {
    expect run_command("x")
      == CommandResult { exit_code: 2, stderr: "tablemend: \"x\": no such file or folder\n" }
    expect run_command("--wrong").exit_code == 2
    expect run_command("--help").stdout.contains("usage")
  })
}

test "--requote is an option, and --help describes it" with scenarios {
  input = "> Name    Qty  Price\n> Widget  2    10.00\n> Gadget  5\n112.50\n> Nut     1\n111.00\n"
  with_tool(() => {
    expect run_command("", input: input).stdout == input
    expect run_command("--requote", input: input).stdout == input.replace("\n11", "   11")
    expect run_command("--help").stdout.contains("overflow that lost")
  })
}

test "lost output exits with 3" with scenarios {
  with_tool(() => {
    process = start_command("letter")
    process.close_output()
    expect process.wait_for_exit(1m) == 3
  })
}

test "the repaired email goes to standard output, and the notes to standard error" with scenarios {
  input = "> Name    Qty  Price\n> Widget  2    10.00\n> Gadget  5\n> 12.50\n> Nut     1    11.00\n"
  with_tool(() => {
    expect run_command("", input: input) == CommandResult {
      stdout: input.replace("5\n> ", "5    "),
      stderr: "tablemend: line 3 (input lines 3-4): "
        + "joined by alignment alone, since no wrap width explains the break\n",
    }
  })
}

const orders = """
  > Order  Customer           Qty    Total  Status
  > 4411   Acme Ltd             2    10.00  Not sent
  > 4412   Bolt and Sons       15   112.50
  > Backordered
  > 4413   Cogs                 1     3.00  Sent

  """

fn expect_run(input: Str, stdout: Str, note: Str = "") {
  stderr = if note.is_empty() { "" } else { "tablemend: {note}\n" }
  with_tool(() => {
    expect run_command("", input: input) == CommandResult { stdout, stderr }
  })
}

test "a file's table is mended, and keeps its CR LF" with scenarios {
  email = "Hello,\n\n{orders}".replace("\n", "\r\n")
  scenarios.run(main, autostart: false, files: [("mail.txt", email)], () => {
    expect run_command("mail.txt")
      == CommandResult { stdout: email.replace("\r\n> Back", "  Back") }
    expect run_command("missing.txt") == CommandResult {
      exit_code: 2,
      stderr: "tablemend: \"missing.txt\": no such file or folder\n",
    }
  })
}

test "a piece of a table with tabs is joined with a tab" with scenarios {
  email = """
    > Ticket\tCustomer\tQty\tTotal\tStatus
    > 4411\tAcme Ltd\t2\t10.00\tSent
    > 4412\tCogs\t\t15\t112.50
    > Backordered

    """
  expect_run(
    email,
    email.replace("\n> Back", "\tBack"),
    "line 3 (input lines 3-4): joined, but these could be separate lines",
  )
}

test "a row with wide characters and another prefix lines up with the rest" with scenarios {
  email = """
    > > Order  Customer           Qty    Total  Status
    > > 4411   Acme Ltd             2    10.00  Not sent
    >> 4412   東京商事            15
    >> 112.50  Backordered
    > > 4413   Cogs                 1     3.00  Sent

    """
  expect_run(
    email,
    email.replace("\n>> 112", "   112").replace(">> ", "> > "),
    "line 3 (input lines 3-4): joined by alignment alone, since no wrap width explains the break",
  )
}

test "a piece under an attribution stays there, with no note" with scenarios {
  email = orders.cut_text("> Back").0 + "> On 6 Jan 2027, Ann wrote:\n> Backordered\n"
  expect_run(email, email)
}

test "two words that were broken after a hyphen share a note" with scenarios {
  email = """
    > Order  Customer           Qty    Total  Status
    > 4411   Acme Ltd             2    10.00  Not sent
    > 4412   Bolt and Sons       15   112.50  Partly back-
    > ordered
    > 4413   Cogs                 1     3.00  Waiting for re-
    > delivery

    """
  expect_run(
    email,
    email.replace("-\n> ", "-"),
    "lines 3-4 (input lines 3-6), 2 times: joined, but these could be separate lines",
  )
}

test "a row that's joined past the heading's last title is named" with scenarios {
  email = orders.replace("  Status", "")
  expect_run(
    email,
    email.replace("\n> Back", "  Back"),
    "line 3 (input lines 3-4): joined, but it has more cells than the heading",
  )
}

test "pieces that look like a signature's dashes are left, and listed in one note" with scenarios {
  email = """
    > Invoice    Date        Customer           Item              Total  Status
    > INV-20001  2026-05-04  Acme Ltd           Docking station  120.00
    > --
    > INV-20002  2026-06-04  Contoso            Toner cartridge   99.00
    > --
    > INV-20003  2026-07-04  Northwind Traders  Support plan     900.00
    > --

    """
  expect_run(
    email,
    email,
    "lines 3-7 (input lines 3-7), 3 times: "
      + "left alone, but could belong to the row above (at input lines 3, 5, 7)",
  )
}
