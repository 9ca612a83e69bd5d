// Plans that start from an earlier one.
import server/scenarios { CommandResult, run_command, write_file }
import ../main { files, with_tool }

test "a new hire joins her team, and no announced date changes" with scenarios {
  with_tool(() => {
    write_file("m.csv", "mailbox,size\nana,30GB\nben,15GB\ncy,20GB\ndee,12GB\n")
    write_file("l.csv", "user,mailbox,uses_per_week,essential\nben,ana,40,yes\ndee,cy,6,\n")
    write_file("w.csv", "from,transfer,help_desk\n2027-03-06,50GB,3\n2027-03-13,40GB,3\n")
    expect run_command("{files} --save plan.csv") == CommandResult {
      stdout: """
        Plan for 4 mailboxes, 77.0 GB in all
          Waves: 2 (2027-03-06 to 2027-03-13)
          Links that break for a time: 0 of 2

        Wave 1: weekend of 2027-03-06
          2 mailboxes, 45.0 GB of 50.0 GB, 2 of 3 tickets
            ana  30.0 GB
            ben  15.0 GB

        Wave 2: weekend of 2027-03-13
          2 mailboxes, 32.0 GB of 40.0 GB, 2 of 3 tickets
            cy   20.0 GB
            dee  12.0 GB

        Warnings: none. Nobody loses access.

        """,
    }

    write_file("m.csv", "mailbox,size\nana,30GB\nben,15GB\ncy,20GB\ndee,12GB\neve,2GB\n")
    write_file(
      "l.csv",
      "user,mailbox,uses_per_week,essential\nben,ana,40,yes\ndee,cy,6,\neve,cy,3,\n",
    )
    write_file("w.csv", "from,transfer,help_desk\n2027-03-06,90GB,5\n2027-03-13,40GB,3\n")
    expect run_command("{files} --earlier plan.csv --save plan.csv") == CommandResult {
      stdout: """
        Plan for 5 mailboxes, 79.0 GB in all
          Waves: 2 (2027-03-06 to 2027-03-13)
          Links that break for a time: 0 of 3
          Dates changed: 0

        Wave 1: weekend of 2027-03-06
          2 mailboxes, 45.0 GB of 90.0 GB, 2 of 5 tickets
            ana  30.0 GB
            ben  15.0 GB

        Wave 2: weekend of 2027-03-13
          3 mailboxes, 34.0 GB of 40.0 GB, 3 of 3 tickets
            cy   20.0 GB
            dee  12.0 GB
            eve   2.0 GB

        Warnings: none. Nobody loses access.

        Changes
          Mailbox  Was  Now
          eve      new  2027-03-13

        """,
    }
  })
}

test "two dates are changed sooner than lose 25 uses, and a leaver is dropped" with scenarios {
  with_tool(() => {
    write_file("m.csv", "mailbox,size\nana,20GB\ninbox,22GB\njo,5GB\nkit,4GB\nsam,10GB\n")
    write_file("l.csv", "user,mailbox,uses_per_week,essential\nana,inbox,25,\n")
    write_file("w.csv", "from,transfer,help_desk\n2027-03-06,44GB,5\n2027-03-13,40GB,5\n")
    write_file(
      "plan.csv",
      """
        mailbox,weekend
        ana,2027-03-06
        inbox,2027-03-06
        jo,2027-03-06
        kit,2027-03-06
        leo,2027-03-13
        sam,2027-03-13
        """,
    )
    expect run_command("{files} --earlier plan.csv") == CommandResult {
      stdout: """
        Plan for 5 mailboxes, 61.0 GB in all
          Waves: 2 (2027-03-06 to 2027-03-13)
          Links that break for a time: 0 of 1
          Dates changed: 2

        Wave 1: weekend of 2027-03-06
          2 mailboxes, 42.0 GB of 44.0 GB, 2 of 5 tickets
            ana    20.0 GB
            inbox  22.0 GB

        Wave 2: weekend of 2027-03-13
          3 mailboxes, 19.0 GB of 40.0 GB, 3 of 5 tickets
            jo    5.0 GB
            kit   4.0 GB
            sam  10.0 GB

        Warnings: none. Nobody loses access.

        Changes
          Mailbox  Was         Now
          jo       2027-03-06  2027-03-13
          kit      2027-03-06  2027-03-13
          leo      2027-03-13  dropped

        """,
    }
  })
}

test "moved mailboxes keep their dates, and a failed move gets a later one" with scenarios {
  with_tool(() => {
    write_file("m.csv", "mailbox,size\nana,30GB\nben,25GB\ncy,8GB\ndee,14GB\neve,9GB\nfay,6GB\n")
    write_file(
      "l.csv",
      """
        user,mailbox,uses_per_week,essential
        ben,ana,40,yes
        cy,ana,12,
        dee,ben,2,
        eve,fay,5,
        """,
    )
    write_file(
      "w.csv",
      """
        from,transfer,help_desk
        2027-03-06,50GB,5
        2027-03-13,90GB,5
        2027-03-20,25GB,5
        2027-03-27,25GB,5
        """,
    )
    write_file(
      "plan.csv",
      """
        mailbox,weekend,moved
        ana,2027-03-06,yes
        ben,2027-03-06,yes
        eve,2027-03-06,yes
        cy,2027-03-13,
        fay,2027-03-13,yes
        dee,2027-03-20,
        """,
    )
    expect run_command("{files} --earlier plan.csv --save plan.csv") == CommandResult {
      stdout: """
        Plan for 6 mailboxes, 92.0 GB in all
          Waves: 3 (2027-03-06 to 2027-03-20)
          Links that break for a time: 2 of 4
          Dates changed: 1

        Wave 1: weekend of 2027-03-06 (moved)
          3 mailboxes, 64.0 GB
            ana  30.0 GB
            ben  25.0 GB
            eve   9.0 GB

        Wave 2: weekend of 2027-03-13 (moved)
          1 mailbox, 6.0 GB
            fay  6.0 GB

        Wave 3: weekend of 2027-03-20
          2 mailboxes, 22.0 GB of 25.0 GB, 2 of 5 tickets
            cy    8.0 GB
            dee  14.0 GB

        Linked groups that were cut
          ana and 3 others: 77.0 GB, 4 tickets
            Too big for any weekend, so it moves in waves 1, 3.

        Warnings
          Who  Loses access to  From        Until       Days  Uses a week
          cy   ana              2027-03-06  2027-03-20    14           12
          dee  ben              2027-03-06  2027-03-20    14            2

        Changes
          Mailbox  Was         Now
          cy       2027-03-13  2027-03-20

        """,
    }

    expect scenarios.read_file("plan.csv") == """
      mailbox,weekend,moved
      ana,2027-03-06,yes
      ben,2027-03-06,yes
      eve,2027-03-06,yes
      fay,2027-03-13,yes
      cy,2027-03-20,
      dee,2027-03-20,

      """
  })
}

test "announced dates that keep the rules are the plan, though there's a better one"
    with scenarios {
  with_tool(() => {
    write_file("m.csv", "mailbox,size\nana,30GB\nben,15GB\n")
    write_file("l.csv", "user,mailbox,uses_per_week,essential\nben,ana,40,\n")
    write_file("w.csv", "from,transfer,help_desk\n2027-03-06,50GB,3\n2027-03-13,50GB,3\n")
    write_file("plan.csv", "mailbox,weekend,moved\nana,2027-03-06,\nben,2027-03-13,\n")
    expect run_command("{files} --earlier plan.csv") == CommandResult {
      stdout: """
        Plan for 2 mailboxes, 45.0 GB in all
          Waves: 2 (2027-03-06 to 2027-03-13)
          Links that break for a time: 1 of 1
          Dates changed: 0

        Wave 1: weekend of 2027-03-06
          1 mailbox, 30.0 GB of 50.0 GB, 1 of 3 tickets
            ana  30.0 GB

        Wave 2: weekend of 2027-03-13
          1 mailbox, 15.0 GB of 50.0 GB, 1 of 3 tickets
            ben  15.0 GB

        Linked groups that were cut
          ana and 1 other: 45.0 GB, 2 tickets
            Earlier dates or a lack of room split it, so it moves in waves 1, 2.

        Warnings
          Who  Loses access to  From        Until       Days  Uses a week
          ben  ana              2027-03-06  2027-03-13     7           40

        Changes: none.

        """,
    }
  })
}

test "a date is changed to save 10.02 uses, but not to save 10" with scenarios {
  with_tool(() => {
    write_file("m.csv", "mailbox,size\nana,30GB\nben,4GB\ncy,5GB\ndee,6GB\n")
    write_file("l.csv", "user,mailbox,uses_per_week,essential\nben,ana,5,\ncy,ana,5.01,\n")
    write_file(
      "w.csv",
      "from,transfer,help_desk\n2027-03-06,20GB,5\n2027-03-13,50GB,5\n2027-03-20,50GB,5\n",
    )
    write_file("b.csv", "from\n2027-03-13\n")
    write_file(
      "plan.csv",
      """
        mailbox,weekend,moved
        ben,2027-03-06,
        cy,2027-03-06,
        dee,2027-03-06,
        ana,2027-03-13,
        """,
    )
    expect run_command("{files} --blackouts b.csv --earlier plan.csv") == CommandResult {
      stdout: """
        Plan for 4 mailboxes, 45.0 GB in all
          Waves: 2 (2027-03-06 to 2027-03-20)
          Links that break for a time: 1 of 2
          Dates changed: 2
          Blacked out: weekend of 2027-03-13

        Wave 1: weekend of 2027-03-06
          2 mailboxes, 10.0 GB of 20.0 GB, 2 of 5 tickets
            ben  4.0 GB
            dee  6.0 GB

        Wave 2: weekend of 2027-03-20
          2 mailboxes, 35.0 GB of 50.0 GB, 2 of 5 tickets
            ana  30.0 GB
            cy    5.0 GB

        Linked groups that were cut
          ana and 2 others: 39.0 GB, 3 tickets
            Earlier dates or a lack of room split it, so it moves in waves 1, 2.

        Warnings
          Who  Loses access to  From        Until       Days  Uses a week
          ben  ana              2027-03-06  2027-03-20    14            5

        Changes
          Mailbox  Was         Now
          ana      2027-03-13  2027-03-20
          cy       2027-03-06  2027-03-20

        """,
    }
  })
}

test "there's no plan if only one end of an essential link has moved" with scenarios {
  with_tool(() => {
    write_file("m.csv", "mailbox,size\nana,30GB\nben,15GB\n")
    write_file("l.csv", "user,mailbox,uses_per_week,essential\nben,ana,40,yes\n")
    write_file("w.csv", "from,transfer,help_desk\n2027-03-06,50GB,3\n2027-03-13,50GB,3\n")
    write_file("plan.csv", "mailbox,weekend,moved\nana,2027-03-06,yes\nben,2027-03-06,\n")
    expect run_command("{files} --earlier plan.csv") == CommandResult {
      exit_code: 1,
      stderr: """
        No plan: only one end of these essential links has moved.
          ben uses ana (40 a week), and only ana has moved
        Mark these links as not essential, or correct which mailboxes have moved.

        """,
    }
  })
}

test "a moved mailbox that isn't listed is bad input" with scenarios {
  with_tool(() => {
    write_file("m.csv", "mailbox,size\nana,30GB\nben,15GB\n")
    write_file("l.csv", "user,mailbox,uses_per_week,essential\n")
    write_file("w.csv", "from,transfer,help_desk\n2027-03-06,50GB,3\n2027-03-13,50GB,3\n")
    write_file("plan.csv", "mailbox,weekend,moved\nanna,2027-03-06,yes\nben,2027-03-13,\n")
    expect run_command("{files} --earlier plan.csv") == CommandResult {
      exit_code: 2,
      stderr: "mailwaves: plan.csv:2: \"anna\" has moved, but isn't one of the listed mailboxes\n",
    }
  })
}

test "a move on a weekend that's now blacked out stands, and needs no open weekend" with scenarios {
  with_tool(() => {
    write_file("m.csv", "mailbox,size\nann,60GB\n")
    write_file("l.csv", "user,mailbox,uses_per_week\n")
    write_file("b.csv", "from,to\n2027-03-13,2027-12-31\n")
    write_file("plan.csv", "mailbox,weekend,moved\nann,2027-03-13,yes\n")
    expect run_command("{files} --blackouts b.csv --earlier plan.csv").stdout == """
      Plan for 1 mailbox, 60.0 GB in all
        Waves: 1 (2027-03-13)
        Links that break for a time: 0 of 0
        Dates changed: 0

      Wave 1: weekend of 2027-03-13 (moved)
        1 mailbox, 60.0 GB
          ann  60.0 GB

      Warnings: none. Nobody loses access.

      Changes: none.

      """
  })
}

test "the last mailbox to be dropped is still listed" with scenarios {
  with_tool(() => {
    write_file("m.csv", "mailbox,size\n")
    write_file("l.csv", "user,mailbox,uses_per_week\n")
    write_file("plan.csv", "mailbox,weekend\nleo,2027-03-13\n")
    expect run_command("{files} --earlier plan.csv").stdout == """
      There are no mailboxes to move.

      Changes
        Mailbox  Was         Now
        leo      2027-03-13  dropped

      """
  })
}

test "a weekend that wholly failed is replanned once it's blacked out" with scenarios {
  with_tool(() => {
    write_file("m.csv", "mailbox,size\nana,30GB\nben,5GB\ncy,20GB\n")
    write_file("l.csv", "user,mailbox,uses_per_week\nben,ana,10\n")
    write_file("w.csv", "from,to,transfer,help_desk\n2027-03-06,2027-03-20,40GB,2\n")
    write_file("b.csv", "from\n2027-03-06\n")
    write_file(
      "plan.csv",
      "mailbox,weekend,moved\nana,2027-03-06,\nben,2027-03-06,\ncy,2027-03-13,\n",
    )
    expect run_command("{files} --blackouts b.csv --earlier plan.csv") == CommandResult {
      stdout: """
        Plan for 3 mailboxes, 55.0 GB in all
          Waves: 2 (2027-03-13 to 2027-03-20)
          Links that break for a time: 0 of 1
          Dates changed: 2
          Blacked out: weekend of 2027-03-06

        Wave 1: weekend of 2027-03-13
          1 mailbox, 20.0 GB of 40.0 GB, 1 of 2 tickets
            cy  20.0 GB

        Wave 2: weekend of 2027-03-20
          2 mailboxes, 35.0 GB of 40.0 GB, 2 of 2 tickets
            ana  30.0 GB
            ben   5.0 GB

        Warnings: none. Nobody loses access.

        Changes
          Mailbox  Was         Now
          ana      2027-03-06  2027-03-20
          ben      2027-03-06  2027-03-20

        """,
    }
  })
}
