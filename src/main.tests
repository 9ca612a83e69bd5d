// These tests run the real main on a simulated machine.
import server/scenarios { CommandResult, run_command, write_file }

// Runs a test's commands on a machine that starts with these files.
fn with_tool(scene: fn()) {
  files = [
    ("m.csv", "mailbox,size\nann,6GB\nbo,3GB\ncy,5GB\nsales,4GB\n"),
    (
      "l.csv",
      "user,mailbox,uses_per_week,essential,access\nbo,ann,40,yes,\ncy,sales,9,,\nann,sales,2,,send as\n",
    ),
  ]
  scenarios.run(main, autostart: false, files: files.map(x => (x.0, x.1.bytes)), scene)
}

test "the files are read" with scenarios {
  with_tool(() => {
    expect run_command("m.csv l.csv") == CommandResult { stdout: "4 mailboxes, 3 links\n" }
  })
}

test "bad input exits with 2, and says where it is" with scenarios {
  with_tool(() => {
    expect run_command("x.csv l.csv")
      == CommandResult { exit_code: 2, stderr: "mailwaves: x.csv: no such file or folder\n" }
    write_file("m.csv", "mailbox,size\nann,big\n")
    expect run_command("m.csv l.csv") == CommandResult {
      exit_code: 2,
      stderr: "mailwaves: m.csv:2: size should be a size such as 750MB or 1.5GB, but is \"big\"\n",
    }
  })
}
