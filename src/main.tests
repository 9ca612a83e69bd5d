// These tests run the real main on a simulated machine.
import server/scenarios { CommandResult, run_command, write_file }

const files = "m.csv l.csv w.csv"

// Runs a test's commands on a machine that starts with these files.
fn with_tool(scene: fn()) {
  scenarios.run(main, autostart: false, () => {
    write_file("m.csv", "mailbox,size\nann,6GB\nbo,3GB\ncy,5GB\nsales,4GB\n")
    write_file(
      "l.csv",
      """
        user,mailbox,uses_per_week,essential,access
        bo,ann,40,yes,
        cy,sales,9,,
        ann,sales,2,,send as
        """,
    )
    write_file("w.csv", "from,to,transfer,help_desk\n2027-03-06,2027-03-20,10GB,3\n")
    write_file("b.csv", "from,reason\n2027-03-14,audit\n")
    scene()
  })
}

test "the files are read" with scenarios {
  with_tool(() => {
    expect run_command(files) == CommandResult { stdout: "4 mailboxes, 3 weekends\n" }
    expect run_command("{files} --blackouts b.csv")
      == CommandResult { stdout: "4 mailboxes, 2 weekends\n" }
  })
}

test "bad input exits with 2, and says where it is" with scenarios {
  with_tool(() => {
    expect run_command("{files} --blackouts x.csv")
      == CommandResult { exit_code: 2, stderr: "mailwaves: x.csv: no such file or folder\n" }
    write_file("m.csv", "mailbox,size\nann,big\n")
    expect run_command(files) == CommandResult {
      exit_code: 2,
      stderr: "mailwaves: m.csv:2: size should be a size such as 750MB or 1.5GB, but is \"big\"\n",
    }
  })
}

test "a second file of blackouts is refused, so that it can't hide the first" with scenarios {
  with_tool(() => {
    expect run_command("{files} --blackouts b.csv --blackouts b.csv").exit_code == 2
  })
}
