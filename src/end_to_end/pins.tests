// Mailboxes that are pinned to a weekend.
import server/scenarios { CommandResult, run_command, write_file }
import ../main { files, with_tool }

test "a colleague follows a pinned mailbox to a later weekend" with scenarios {
  with_tool(() => {
    write_file("m.csv", "mailbox,size,pinned\nana,30GB,2027-03-20\nben,5GB,\ncy,20GB,\n")
    write_file("l.csv", "user,mailbox,uses_per_week\nben,ana,12\n")
    write_file("w.csv", "from,transfer,help_desk\n2027-03-06,60GB,3\n2027-03-20,40GB,2\n")
    expect run_command(files) == CommandResult {
      stdout: """
        Plan for 3 mailboxes, 55.0 GB in all
          Waves: 2 (2027-03-06 to 2027-03-20)
          Links that break for a time: 0 of 1

        Wave 1: weekend of 2027-03-06
          1 mailbox, 20.0 GB of 60.0 GB, 1 of 3 tickets
            cy  20.0 GB

        Wave 2: weekend of 2027-03-20
          2 mailboxes, 35.0 GB of 40.0 GB, 2 of 2 tickets
            ana  30.0 GB  pinned
            ben   5.0 GB

        Warnings: none. Nobody loses access.

        """,
    }
  })
}

test "pins are kept however many uses that loses" with scenarios {
  with_tool(() => {
    write_file(
      "m.csv",
      "mailbox,size,pinned\nana,30GB,2027-03-06\nben,5GB,\nsales,20GB,2027-03-20\n",
    )
    write_file("l.csv", "user,mailbox,uses_per_week\nana,sales,50\nben,sales,8\nben,ana,2\n")
    write_file(
      "w.csv",
      "from,transfer,help_desk\n2027-03-06,90GB,5\n2027-03-13,90GB,5\n2027-03-20,90GB,5\n",
    )
    expect run_command(files) == CommandResult {
      stdout: """
        Plan for 3 mailboxes, 55.0 GB in all
          Waves: 2 (2027-03-06 to 2027-03-20)
          Links that break for a time: 2 of 3

        Wave 1: weekend of 2027-03-06
          1 mailbox, 30.0 GB of 90.0 GB, 1 of 5 tickets
            ana  30.0 GB  pinned

        Wave 2: weekend of 2027-03-20
          2 mailboxes, 25.0 GB of 90.0 GB, 2 of 5 tickets
            ben     5.0 GB
            sales  20.0 GB  pinned

        Linked groups that were cut
          ana and 2 others: 55.0 GB, 3 tickets
            Fixed dates or a lack of room split it, so it moves in waves 1, 2.

        Warnings
          Who  Loses access to  From        Until       Days  Uses a week
          ana  sales            2027-03-06  2027-03-20    14           50
          ben  ana              2027-03-06  2027-03-20    14            2

        """,
    }
  })
}

test "a group with a pin is still called too big" with scenarios {
  with_tool(() => {
    write_file("m.csv", "mailbox,size,pinned\nana,30GB,\nben,25GB,2027-03-06\ncy,10GB,\ndee,4GB,\n")
    write_file("l.csv", "user,mailbox,uses_per_week\nben,ana,3\ncy,ana,20\ndee,ben,1\n")
    write_file("w.csv", "from,transfer,help_desk\n2027-03-06,45GB,3\n2027-03-13,45GB,3\n")
    expect run_command(files) == CommandResult {
      stdout: """
        Plan for 4 mailboxes, 69.0 GB in all
          Waves: 2 (2027-03-06 to 2027-03-13)
          Links that break for a time: 1 of 3

        Wave 1: weekend of 2027-03-06
          2 mailboxes, 29.0 GB of 45.0 GB, 2 of 3 tickets
            ben  25.0 GB  pinned
            dee   4.0 GB

        Wave 2: weekend of 2027-03-13
          2 mailboxes, 40.0 GB of 45.0 GB, 2 of 3 tickets
            ana  30.0 GB
            cy   10.0 GB

        Linked groups that were cut
          ana and 3 others: 69.0 GB, 4 tickets
            Too big for any weekend, so it moves in waves 1, 2.

        Warnings
          Who  Loses access to  From        Until       Days  Uses a week
          ben  ana              2027-03-06  2027-03-13     7            3

        """,
    }
  })
}

test "a pin outranks an announced date, and the saved plan then stands" with scenarios {
  with_tool(() => {
    write_file("m.csv", "mailbox,size,pinned\nana,30GB,2027-03-06\nben,5GB,\ncy,20GB,\ndee,12GB,\n")
    write_file("l.csv", "user,mailbox,uses_per_week\nben,ana,25\ncy,ana,4\n")
    write_file("w.csv", "from,transfer,help_desk\n2027-03-06,60GB,3\n2027-03-13,60GB,3\n")
    write_file(
      "plan.csv",
      "mailbox,weekend,moved\ndee,2027-03-06,\nana,2027-03-13,\nben,2027-03-13,\ncy,2027-03-13,\n",
    )
    plan = """
      Plan for 4 mailboxes, 67.0 GB in all
        Waves: 2 (2027-03-06 to 2027-03-13)
        Links that break for a time: 1 of 2
        Dates changed: 2

      Wave 1: weekend of 2027-03-06
        3 mailboxes, 47.0 GB of 60.0 GB, 3 of 3 tickets
          ana  30.0 GB  pinned
          ben   5.0 GB
          dee  12.0 GB

      Wave 2: weekend of 2027-03-13
        1 mailbox, 20.0 GB of 60.0 GB, 1 of 3 tickets
          cy  20.0 GB

      Linked groups that were cut
        ana and 2 others: 55.0 GB, 3 tickets
          Fixed dates or a lack of room split it, so it moves in waves 1, 2.

      Warnings
        Who  Loses access to  From        Until       Days  Uses a week
        cy   ana              2027-03-06  2027-03-13     7            4

      """
    changes = """
      Changes
        Mailbox  Was         Now
        ana      2027-03-13  2027-03-06
        ben      2027-03-13  2027-03-06

      """
    expect run_command("{files} --earlier plan.csv --save plan.csv")
      == CommandResult { stdout: "{plan}\n{changes}" }
    expect scenarios.read_file("plan.csv")
      == "mailbox,weekend,moved\nana,2027-03-06,\nben,2027-03-06,\ndee,2027-03-06,\ncy,2027-03-13,\n"

    unchanged = plan.replace("Dates changed: 2", "Dates changed: 0")
    expect run_command("{files} --earlier plan.csv")
      == CommandResult { stdout: "{unchanged}\nChanges: none.\n" }
  })
}

test "there's no plan if a pinned Saturday isn't offered" with scenarios {
  with_tool(() => {
    write_file("m.csv", "mailbox,size,pinned\nana,30GB,\nben,5GB,2027-03-27\n")
    write_file("l.csv", "user,mailbox,uses_per_week\nben,ana,12\n")
    write_file("w.csv", "from,transfer,help_desk\n2027-03-06,60GB,3\n2027-03-13,60GB,3\n")
    expect run_command(files) == CommandResult {
      exit_code: 1,
      stderr: """
        No plan: these mailboxes are pinned to weekends that aren't open.
          ben is pinned to 2027-03-27, which isn't offered
        Change these pins, or open those weekends.

        """,
    }
  })
}

test "a pin that isn't a Saturday is bad input" with scenarios {
  with_tool(() => {
    write_file("m.csv", "mailbox,size,pinned\nana,30GB,\nben,5GB,2027-03-07\n")
    write_file("l.csv", "user,mailbox,uses_per_week\nben,ana,12\n")
    write_file("w.csv", "from,transfer,help_desk\n2027-03-06,60GB,3\n2027-03-13,60GB,3\n")
    expect run_command(files) == CommandResult {
      exit_code: 2,
      stderr: "mailwaves: m.csv:3: pinned should be a Saturday, but is \"2027-03-07\"\n",
    }
  })
}

test "a moved mailbox is only called pinned if it moved on that weekend" with scenarios {
  with_tool(() => {
    write_file("m.csv", "mailbox,size,pinned\nana,1GB,2027-02-27\nben,1GB,2027-03-13\ncy,1GB,\n")
    write_file("l.csv", "user,mailbox,uses_per_week\n")
    write_file("plan.csv", "mailbox,weekend,moved\nana,2027-02-27,yes\nben,2027-02-27,yes\n")
    expect run_command("{files} --earlier plan.csv").stdout.contains("""
      Wave 1: weekend of 2027-02-27 (moved)
        2 mailboxes, 2.0 GB
          ana  1.0 GB  pinned
          ben  1.0 GB

      """)
  })
}

test "a mailbox that moved before its pinned weekend keeps its date, and isn't called pinned"
    with scenarios {
  with_tool(() => {
    write_file("m.csv", "mailbox,size,pinned\nana,30GB,2027-03-06\nben,5GB,2027-03-13\ncy,20GB,\n")
    write_file("l.csv", "user,mailbox,uses_per_week\nben,ana,10\n")
    write_file("w.csv", "from,to,transfer,help_desk\n2027-03-06,2027-03-20,40GB,2\n")
    write_file(
      "plan.csv",
      "mailbox,weekend,moved\nana,2027-03-06,yes\nben,2027-03-06,yes\ncy,2027-03-20,\n",
    )
    expect run_command("{files} --earlier plan.csv") == CommandResult {
      stdout: """
        Plan for 3 mailboxes, 55.0 GB in all
          Waves: 2 (2027-03-06 to 2027-03-20)
          Links that break for a time: 0 of 1
          Dates changed: 0

        Wave 1: weekend of 2027-03-06 (moved)
          2 mailboxes, 35.0 GB
            ana  30.0 GB  pinned
            ben   5.0 GB

        Wave 2: weekend of 2027-03-20
          1 mailbox, 20.0 GB of 40.0 GB, 1 of 2 tickets
            cy  20.0 GB

        Warnings: none. Nobody loses access.

        Changes: none.

        """,
    }
  })
}

test "there's no plan if an essential link's ends are pinned to different weekends" with scenarios {
  with_tool(() => {
    write_file("m.csv", "mailbox,size,pinned\nana,30GB,2027-03-06\nben,5GB,2027-03-13\ncy,20GB,\n")
    write_file("l.csv", "user,mailbox,uses_per_week,essential\nben,ana,10,yes\n")
    write_file("w.csv", "from,to,transfer,help_desk\n2027-03-06,2027-03-20,40GB,2\n")
    expect run_command(files) == CommandResult {
      exit_code: 1,
      stderr: """
        No plan: these can't be split, and are pinned to different weekends.
          ana and 1 other: 35.0 GB, 2 tickets
            ana is pinned to 2027-03-06
            ben is pinned to 2027-03-13
            Essential: ben uses ana (10 a week)
        Change a pin, or mark fewer links as essential.

        """,
    }
  })
}

test "there's no plan if pins overfill a weekend, with those that they hold" with scenarios {
  with_tool(() => {
    write_file("m.csv", "mailbox,size,pinned\nana,30GB,\nben,5GB,2027-03-13\ncy,20GB,2027-03-13\n")
    write_file("l.csv", "user,mailbox,uses_per_week,essential\nben,ana,10,yes\n")
    write_file("w.csv", "from,to,transfer,help_desk\n2027-03-06,2027-03-20,40GB,2\n")
    expect run_command(files) == CommandResult {
      exit_code: 1,
      stderr: """
        No plan: more is pinned to these weekends than they can take.
          2027-03-13 is short by 15.0 GB and 1 ticket.
            ana  30.0 GB  1 ticket  held by an essential link
            ben   5.0 GB  1 ticket  pinned
            cy   20.0 GB  1 ticket  pinned
        Raise their limits, or change some pins.

        """,
    }
  })
}
