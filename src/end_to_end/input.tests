// Which files and options are read, and what's said of those that can't be.
import server/scenarios { CommandResult, read_file_bytes, run_command, write_file }
import ../main { Input, files, with_tool }

test "bad input exits with 2, and says where it is" with scenarios {
  with_tool(() => {
    expect run_command("{files} --blackouts x.csv")
      == CommandResult { exit_code: 2, stderr: "mailwaves: x.csv: no such file or folder\n" }
    write_file("m.csv", "mailbox,size\nann,big\n")
    expect run_command(files) == CommandResult {
      exit_code: 2,
      stderr: "mailwaves: m.csv:2: size should be a size such as 750MB or 1.5GB, but is \"big\"\n",
    }
  })
}

test "a size or a transfer limit with no unit is bad input" with scenarios {
  with_tool(() => {
    write_file("m.csv", "mailbox,size\nana,38\nben,45\n")
    write_file("l.csv", "user,mailbox,uses_per_week\n")
    write_file("w.csv", "from,to,transfer,help_desk\n2027-03-06,2027-03-13,50GB,5\n")
    expect run_command(files) == CommandResult {
      exit_code: 2,
      stderr: "mailwaves: m.csv:2: size needs a unit such as GB, or B for bytes, but is \"38\"\n",
    }

    write_file("m.csv", "mailbox,size\nana,38GB\nben,45GB\n")
    write_file("w.csv", "from,to,transfer,help_desk\n2027-03-06,2027-03-13,50,5\n")
    expect run_command(files) == CommandResult {
      exit_code: 2,
      stderr: "mailwaves: w.csv:2: transfer needs a unit such as GB, or B for bytes, but is \"50\"\n",
    }
  })
}

test "a size as Exchange prints it is refused, but not for want of a unit" with scenarios {
  with_tool(() => {
    write_file("m.csv", "mailbox,size\nana,\"1.5 GB (1,610,612,736 bytes)\"\n")
    expect run_command(files) == CommandResult {
      exit_code: 2,
      stderr: "mailwaves: m.csv:2: size should be a size such as 750MB or 1.5GB, but is \"1.5 GB (1,610,612,736 bytes)\"\n",
    }
  })
}

test "B is the unit for bytes, and a plain 0 needs none" with scenarios {
  with_tool(() => {
    write_file("m.csv", "mailbox,size\nana,1500B\nben,0\n")
    write_file("l.csv", "user,mailbox,uses_per_week\nana,ben,0\n")
    write_file(
      "w.csv",
      "from,transfer,help_desk\n2027-03-06,2kB,1\n2027-03-13,0,1\n2027-03-20,2000B,2\n",
    )
    expect run_command(files) == CommandResult {
      stdout: """
        Plan for 2 mailboxes, 1.5 kB in all
          Waves: 1 (2027-03-20)
          Links that break for a time: 0 of 1

        Wave 1: weekend of 2027-03-20
          2 mailboxes, 1.5 kB of 2.0 kB, 2 of 2 tickets
            ana  1.5 kB
            ben     0 B

        Warnings: none. Nobody loses access.

        """,
    }
  })
}

test "a second file of blackouts is refused, so that it can't hide the first" with scenarios {
  with_tool(() => {
    expect run_command("{files} --blackouts b.csv --blackouts b.csv").exit_code == 2
  })
}

// Changes one byte of a file, or cuts the file off there.
fn damage(path: Str, position: u16, new_byte: u8?) {
  var bytes = read_file_bytes(path) else panic("it was written")
  at = Int(position) % bytes.size
  if new_byte is some(byte) { bytes[at] = byte } else { bytes.truncate(at) }
  write_file(path, bytes)
}

fn expect_plan_or_reason(outcome: CommandResult) {
  match outcome.exit_code {
    0 => expect outcome.stdout.starts_with("Plan for ") and outcome.stderr == ""
    1 => expect outcome.stderr.starts_with("No plan: ") and outcome.stdout == ""
    else => expect outcome.exit_code == 2
      and outcome.stderr.starts_with("mailwaves: ")
      and outcome.stdout == ""
  }
}

test "damaged input gives a plan or a reason, and never a crash" (
  input: Input,
  position: u16,
  new_byte: u8?,
) with scenarios {
  with_tool(() => {
    damage(input.path, position, new_byte)
    expect_plan_or_reason(run_command("{files} --blackouts b.csv"))
  })
}

test "a damaged earlier plan gives a plan or a reason, and never a crash" (
  position: u16,
  new_byte: u8?,
) with scenarios {
  with_tool(() => {
    write_file(
      "plan.csv",
      "mailbox,weekend,moved\nann,2027-03-06,yes\nbo,2027-03-06,yes\ncy,2027-03-13,\nleo,2027-03-20,\n",
    )
    damage("plan.csv", position, new_byte)
    expect_plan_or_reason(run_command("{files} --earlier plan.csv"))
  })
}

test "a spreadsheet's export is read, whatever its case, spaces and empty rows" with scenarios {
  with_tool(() => {
    write_file(
      "m.csv",
      "\u{feff}Size, MAILBOX,Tickets\r\n10GiB, Ana ,2\r\n,,\r\n750mb,ben,\r\n0,room,0\r\n",
    )
    write_file("l.csv", "user,mailbox,uses_per_week\nBEN,ana,12\nben,room,1\n")
    write_file("w.csv", "from,to,transfer,help_desk\n2027-03-01,2027-03-21,20GB,3\n")
    write_file("b.csv", "from,to,reason\n2027-03-07,,payroll\n2027-03-08,2027-03-12,audit\n")
    expect run_command("{files} --blackouts b.csv") == CommandResult {
      stdout: """
        Plan for 3 mailboxes, 11.5 GB in all
          Waves: 1 (2027-03-13)
          Links that break for a time: 0 of 2
          Blacked out: weekend of 2027-03-06 (payroll)

        Wave 1: weekend of 2027-03-13
          3 mailboxes, 11.5 GB of 20.0 GB, 3 of 3 tickets
            Ana    10.7 GB
            ben   750.0 MB
            room       0 B

        Warnings: none. Nobody loses access.

        """,
    }
  })
}

test "a misspelled column is refused" with scenarios {
  with_tool(() => {
    write_file("m.csv", "mailbox,size\nana,30GB\nben,5GB\ncy,20GB\n")
    write_file("l.csv", "user,mailbox,uses_per_week,esential\nben,ana,10,yes\n")
    write_file("w.csv", "from,to,transfer,help_desk\n2027-03-06,2027-03-20,40GB,2\n")
    expect run_command(files) == CommandResult {
      exit_code: 2,
      stderr: "mailwaves: l.csv:1: the column \"esential\" isn't one of user, mailbox, uses_per_week, essential, access\n",
    }
  })
}
