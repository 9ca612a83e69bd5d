// These tests run the real main on a simulated machine.
import server/scenarios { CommandResult, run_command, write_file }
import ./printouts
import ./samples { Drawn, DrawnEarlier, DrawnPins }

pub const files = "m.csv l.csv w.csv"

// Runs a test's commands on a machine that starts with these files.
pub fn with_tool(scene: fn()) {
  scenarios.run(main, autostart: false, () => {
    write_file("m.csv", "mailbox,size\nann,6GB\nbo,3GB\ncy,5GB\nsales,4GB\n")
    write_file(
      "l.csv",
      """
        user,mailbox,uses_per_week,essential,access
        bo,ann,40,yes,
        cy,sales,9,,
        ann,sales,2,,send as
        """,
    )
    write_file("w.csv", "from,to,transfer,help_desk\n2027-03-06,2027-03-20,10GB,3\n")
    write_file("b.csv", "from,reason\n2027-03-14,audit\n")
    scene()
  })
}

pub table Input | path: Str {
  mailboxes     | "m.csv"
  links         | "l.csv"
  weekends      | "w.csv"
  blackouts     | "b.csv"
}

pub fn csv_of(header: Str, rows: [Text]) -> Text { "{header}\n{rows.join("\n")}" }

test "a new hire joins her team, and no announced date changes" with scenarios {
  with_tool(() => {
    write_file("m.csv", "mailbox,size\nana,30GB\nben,15GB\ncy,20GB\ndee,12GB\n")
    write_file("l.csv", "user,mailbox,uses_per_week,essential\nben,ana,40,yes\ndee,cy,6,\n")
    write_file("w.csv", "from,transfer,help_desk\n2027-03-06,50GB,3\n2027-03-13,40GB,3\n")
    expect run_command("{files} --save plan.csv") == CommandResult {
      stdout: """
        Plan for 4 mailboxes, 77.0 GB in all
          Waves: 2 (2027-03-06 to 2027-03-13)
          Links that break for a time: 0 of 2

        Wave 1: weekend of 2027-03-06
          2 mailboxes, 45.0 GB of 50.0 GB, 2 of 3 tickets
            ana  30.0 GB
            ben  15.0 GB

        Wave 2: weekend of 2027-03-13
          2 mailboxes, 32.0 GB of 40.0 GB, 2 of 3 tickets
            cy   20.0 GB
            dee  12.0 GB

        Warnings: none. Nobody loses access.

        """,
    }

    write_file("m.csv", "mailbox,size\nana,30GB\nben,15GB\ncy,20GB\ndee,12GB\neve,2GB\n")
    write_file(
      "l.csv",
      "user,mailbox,uses_per_week,essential\nben,ana,40,yes\ndee,cy,6,\neve,cy,3,\n",
    )
    write_file("w.csv", "from,transfer,help_desk\n2027-03-06,90GB,5\n2027-03-13,40GB,3\n")
    expect run_command("{files} --earlier plan.csv --save plan.csv") == CommandResult {
      stdout: """
        Plan for 5 mailboxes, 79.0 GB in all
          Waves: 2 (2027-03-06 to 2027-03-13)
          Links that break for a time: 0 of 3
          Dates changed: 0

        Wave 1: weekend of 2027-03-06
          2 mailboxes, 45.0 GB of 90.0 GB, 2 of 5 tickets
            ana  30.0 GB
            ben  15.0 GB

        Wave 2: weekend of 2027-03-13
          3 mailboxes, 34.0 GB of 40.0 GB, 3 of 3 tickets
            cy   20.0 GB
            dee  12.0 GB
            eve   2.0 GB

        Warnings: none. Nobody loses access.

        Changes
          Mailbox  Was  Now
          eve      new  2027-03-13

        """,
    }
  })
}

test "two dates are changed sooner than lose 25 uses, and a leaver is dropped" with scenarios {
  with_tool(() => {
    write_file("m.csv", "mailbox,size\nana,20GB\ninbox,22GB\njo,5GB\nkit,4GB\nsam,10GB\n")
    write_file("l.csv", "user,mailbox,uses_per_week,essential\nana,inbox,25,\n")
    write_file("w.csv", "from,transfer,help_desk\n2027-03-06,44GB,5\n2027-03-13,40GB,5\n")
    write_file(
      "plan.csv",
      """
        mailbox,weekend
        ana,2027-03-06
        inbox,2027-03-06
        jo,2027-03-06
        kit,2027-03-06
        leo,2027-03-13
        sam,2027-03-13
        """,
    )
    expect run_command("{files} --earlier plan.csv") == CommandResult {
      stdout: """
        Plan for 5 mailboxes, 61.0 GB in all
          Waves: 2 (2027-03-06 to 2027-03-13)
          Links that break for a time: 0 of 1
          Dates changed: 2

        Wave 1: weekend of 2027-03-06
          2 mailboxes, 42.0 GB of 44.0 GB, 2 of 5 tickets
            ana    20.0 GB
            inbox  22.0 GB

        Wave 2: weekend of 2027-03-13
          3 mailboxes, 19.0 GB of 40.0 GB, 3 of 5 tickets
            jo    5.0 GB
            kit   4.0 GB
            sam  10.0 GB

        Warnings: none. Nobody loses access.

        Changes
          Mailbox  Was         Now
          jo       2027-03-06  2027-03-13
          kit      2027-03-06  2027-03-13
          leo      2027-03-13  dropped

        """,
    }
  })
}

test "moved mailboxes keep their dates, and a failed move gets a later one" with scenarios {
  with_tool(() => {
    write_file("m.csv", "mailbox,size\nana,30GB\nben,25GB\ncy,8GB\ndee,14GB\neve,9GB\nfay,6GB\n")
    write_file(
      "l.csv",
      """
        user,mailbox,uses_per_week,essential
        ben,ana,40,yes
        cy,ana,12,
        dee,ben,2,
        eve,fay,5,
        """,
    )
    write_file(
      "w.csv",
      """
        from,transfer,help_desk
        2027-03-06,50GB,5
        2027-03-13,90GB,5
        2027-03-20,25GB,5
        2027-03-27,25GB,5
        """,
    )
    write_file(
      "plan.csv",
      """
        mailbox,weekend,moved
        ana,2027-03-06,yes
        ben,2027-03-06,yes
        eve,2027-03-06,yes
        cy,2027-03-13,
        fay,2027-03-13,yes
        dee,2027-03-20,
        """,
    )
    expect run_command("{files} --earlier plan.csv --save plan.csv") == CommandResult {
      stdout: """
        Plan for 6 mailboxes, 92.0 GB in all
          Waves: 3 (2027-03-06 to 2027-03-20)
          Links that break for a time: 2 of 4
          Dates changed: 1

        Wave 1: weekend of 2027-03-06 (moved)
          3 mailboxes, 64.0 GB
            ana  30.0 GB
            ben  25.0 GB
            eve   9.0 GB

        Wave 2: weekend of 2027-03-13 (moved)
          1 mailbox, 6.0 GB
            fay  6.0 GB

        Wave 3: weekend of 2027-03-20
          2 mailboxes, 22.0 GB of 25.0 GB, 2 of 5 tickets
            cy    8.0 GB
            dee  14.0 GB

        Linked groups that were cut
          ana and 3 others: 77.0 GB, 4 tickets
            Too big for any weekend, so it moves in waves 1, 3.

        Warnings
          Who  Loses access to  From        Until       Days  Uses a week
          cy   ana              2027-03-06  2027-03-20    14           12
          dee  ben              2027-03-06  2027-03-20    14            2

        Changes
          Mailbox  Was         Now
          cy       2027-03-13  2027-03-20

        """,
    }

    expect scenarios.read_file("plan.csv") == """
      mailbox,weekend,moved
      ana,2027-03-06,yes
      ben,2027-03-06,yes
      eve,2027-03-06,yes
      fay,2027-03-13,yes
      cy,2027-03-20,
      dee,2027-03-20,

      """
  })
}

test "announced dates that keep the rules are the plan, though there's a better one"
    with scenarios {
  with_tool(() => {
    write_file("m.csv", "mailbox,size\nana,30GB\nben,15GB\n")
    write_file("l.csv", "user,mailbox,uses_per_week,essential\nben,ana,40,\n")
    write_file("w.csv", "from,transfer,help_desk\n2027-03-06,50GB,3\n2027-03-13,50GB,3\n")
    write_file("plan.csv", "mailbox,weekend,moved\nana,2027-03-06,\nben,2027-03-13,\n")
    expect run_command("{files} --earlier plan.csv") == CommandResult {
      stdout: """
        Plan for 2 mailboxes, 45.0 GB in all
          Waves: 2 (2027-03-06 to 2027-03-13)
          Links that break for a time: 1 of 1
          Dates changed: 0

        Wave 1: weekend of 2027-03-06
          1 mailbox, 30.0 GB of 50.0 GB, 1 of 3 tickets
            ana  30.0 GB

        Wave 2: weekend of 2027-03-13
          1 mailbox, 15.0 GB of 50.0 GB, 1 of 3 tickets
            ben  15.0 GB

        Linked groups that were cut
          ana and 1 other: 45.0 GB, 2 tickets
            Earlier dates or a lack of room split it, so it moves in waves 1, 2.

        Warnings
          Who  Loses access to  From        Until       Days  Uses a week
          ben  ana              2027-03-06  2027-03-13     7           40

        Changes: none.

        """,
    }
  })
}

test "a date is changed to save 10.02 uses, but not to save 10" with scenarios {
  with_tool(() => {
    write_file("m.csv", "mailbox,size\nana,30GB\nben,4GB\ncy,5GB\ndee,6GB\n")
    write_file("l.csv", "user,mailbox,uses_per_week,essential\nben,ana,5,\ncy,ana,5.01,\n")
    write_file(
      "w.csv",
      "from,transfer,help_desk\n2027-03-06,20GB,5\n2027-03-13,50GB,5\n2027-03-20,50GB,5\n",
    )
    write_file("b.csv", "from\n2027-03-13\n")
    write_file(
      "plan.csv",
      """
        mailbox,weekend,moved
        ben,2027-03-06,
        cy,2027-03-06,
        dee,2027-03-06,
        ana,2027-03-13,
        """,
    )
    expect run_command("{files} --blackouts b.csv --earlier plan.csv") == CommandResult {
      stdout: """
        Plan for 4 mailboxes, 45.0 GB in all
          Waves: 2 (2027-03-06 to 2027-03-20)
          Links that break for a time: 1 of 2
          Dates changed: 2
          Blacked out: weekend of 2027-03-13

        Wave 1: weekend of 2027-03-06
          2 mailboxes, 10.0 GB of 20.0 GB, 2 of 5 tickets
            ben  4.0 GB
            dee  6.0 GB

        Wave 2: weekend of 2027-03-20
          2 mailboxes, 35.0 GB of 50.0 GB, 2 of 5 tickets
            ana  30.0 GB
            cy    5.0 GB

        Linked groups that were cut
          ana and 2 others: 39.0 GB, 3 tickets
            Earlier dates or a lack of room split it, so it moves in waves 1, 2.

        Warnings
          Who  Loses access to  From        Until       Days  Uses a week
          ben  ana              2027-03-06  2027-03-20    14            5

        Changes
          Mailbox  Was         Now
          ana      2027-03-13  2027-03-20
          cy       2027-03-06  2027-03-20

        """,
    }
  })
}

test "there's no plan if only one end of an essential link has moved" with scenarios {
  with_tool(() => {
    write_file("m.csv", "mailbox,size\nana,30GB\nben,15GB\n")
    write_file("l.csv", "user,mailbox,uses_per_week,essential\nben,ana,40,yes\n")
    write_file("w.csv", "from,transfer,help_desk\n2027-03-06,50GB,3\n2027-03-13,50GB,3\n")
    write_file("plan.csv", "mailbox,weekend,moved\nana,2027-03-06,yes\nben,2027-03-06,\n")
    expect run_command("{files} --earlier plan.csv") == CommandResult {
      exit_code: 1,
      stderr: """
        No plan: only one end of these essential links has moved.
          ben uses ana (40 a week), and only ana has moved
        Mark these links as not essential, or correct which mailboxes have moved.

        """,
    }
  })
}

test "a moved mailbox that isn't listed is bad input" with scenarios {
  with_tool(() => {
    write_file("m.csv", "mailbox,size\nana,30GB\nben,15GB\n")
    write_file("l.csv", "user,mailbox,uses_per_week,essential\n")
    write_file("w.csv", "from,transfer,help_desk\n2027-03-06,50GB,3\n2027-03-13,50GB,3\n")
    write_file("plan.csv", "mailbox,weekend,moved\nanna,2027-03-06,yes\nben,2027-03-13,\n")
    expect run_command("{files} --earlier plan.csv") == CommandResult {
      exit_code: 2,
      stderr: "mailwaves: plan.csv:2: \"anna\" has moved, but isn't one of the listed mailboxes\n",
    }
  })
}

test "a colleague follows a pinned mailbox to a later weekend" with scenarios {
  with_tool(() => {
    write_file("m.csv", "mailbox,size,pinned\nana,30GB,2027-03-20\nben,5GB,\ncy,20GB,\n")
    write_file("l.csv", "user,mailbox,uses_per_week\nben,ana,12\n")
    write_file("w.csv", "from,transfer,help_desk\n2027-03-06,60GB,3\n2027-03-20,40GB,2\n")
    expect run_command(files) == CommandResult {
      stdout: """
        Plan for 3 mailboxes, 55.0 GB in all
          Waves: 2 (2027-03-06 to 2027-03-20)
          Links that break for a time: 0 of 1

        Wave 1: weekend of 2027-03-06
          1 mailbox, 20.0 GB of 60.0 GB, 1 of 3 tickets
            cy  20.0 GB

        Wave 2: weekend of 2027-03-20
          2 mailboxes, 35.0 GB of 40.0 GB, 2 of 2 tickets
            ana  30.0 GB  pinned
            ben   5.0 GB

        Warnings: none. Nobody loses access.

        """,
    }
  })
}

test "pins are kept however many uses that loses" with scenarios {
  with_tool(() => {
    write_file(
      "m.csv",
      "mailbox,size,pinned\nana,30GB,2027-03-06\nben,5GB,\nsales,20GB,2027-03-20\n",
    )
    write_file("l.csv", "user,mailbox,uses_per_week\nana,sales,50\nben,sales,8\nben,ana,2\n")
    write_file(
      "w.csv",
      "from,transfer,help_desk\n2027-03-06,90GB,5\n2027-03-13,90GB,5\n2027-03-20,90GB,5\n",
    )
    expect run_command(files) == CommandResult {
      stdout: """
        Plan for 3 mailboxes, 55.0 GB in all
          Waves: 2 (2027-03-06 to 2027-03-20)
          Links that break for a time: 2 of 3

        Wave 1: weekend of 2027-03-06
          1 mailbox, 30.0 GB of 90.0 GB, 1 of 5 tickets
            ana  30.0 GB  pinned

        Wave 2: weekend of 2027-03-20
          2 mailboxes, 25.0 GB of 90.0 GB, 2 of 5 tickets
            ben     5.0 GB
            sales  20.0 GB  pinned

        Linked groups that were cut
          ana and 2 others: 55.0 GB, 3 tickets
            Fixed dates or a lack of room split it, so it moves in waves 1, 2.

        Warnings
          Who  Loses access to  From        Until       Days  Uses a week
          ana  sales            2027-03-06  2027-03-20    14           50
          ben  ana              2027-03-06  2027-03-20    14            2

        """,
    }
  })
}

test "a group with a pin is still called too big" with scenarios {
  with_tool(() => {
    write_file("m.csv", "mailbox,size,pinned\nana,30GB,\nben,25GB,2027-03-06\ncy,10GB,\ndee,4GB,\n")
    write_file("l.csv", "user,mailbox,uses_per_week\nben,ana,3\ncy,ana,20\ndee,ben,1\n")
    write_file("w.csv", "from,transfer,help_desk\n2027-03-06,45GB,3\n2027-03-13,45GB,3\n")
    expect run_command(files) == CommandResult {
      stdout: """
        Plan for 4 mailboxes, 69.0 GB in all
          Waves: 2 (2027-03-06 to 2027-03-13)
          Links that break for a time: 1 of 3

        Wave 1: weekend of 2027-03-06
          2 mailboxes, 29.0 GB of 45.0 GB, 2 of 3 tickets
            ben  25.0 GB  pinned
            dee   4.0 GB

        Wave 2: weekend of 2027-03-13
          2 mailboxes, 40.0 GB of 45.0 GB, 2 of 3 tickets
            ana  30.0 GB
            cy   10.0 GB

        Linked groups that were cut
          ana and 3 others: 69.0 GB, 4 tickets
            Too big for any weekend, so it moves in waves 1, 2.

        Warnings
          Who  Loses access to  From        Until       Days  Uses a week
          ben  ana              2027-03-06  2027-03-13     7            3

        """,
    }
  })
}

test "a pin outranks an announced date, and the saved plan then stands" with scenarios {
  with_tool(() => {
    write_file("m.csv", "mailbox,size,pinned\nana,30GB,2027-03-06\nben,5GB,\ncy,20GB,\ndee,12GB,\n")
    write_file("l.csv", "user,mailbox,uses_per_week\nben,ana,25\ncy,ana,4\n")
    write_file("w.csv", "from,transfer,help_desk\n2027-03-06,60GB,3\n2027-03-13,60GB,3\n")
    write_file(
      "plan.csv",
      "mailbox,weekend,moved\ndee,2027-03-06,\nana,2027-03-13,\nben,2027-03-13,\ncy,2027-03-13,\n",
    )
    plan = """
      Plan for 4 mailboxes, 67.0 GB in all
        Waves: 2 (2027-03-06 to 2027-03-13)
        Links that break for a time: 1 of 2
        Dates changed: 2

      Wave 1: weekend of 2027-03-06
        3 mailboxes, 47.0 GB of 60.0 GB, 3 of 3 tickets
          ana  30.0 GB  pinned
          ben   5.0 GB
          dee  12.0 GB

      Wave 2: weekend of 2027-03-13
        1 mailbox, 20.0 GB of 60.0 GB, 1 of 3 tickets
          cy  20.0 GB

      Linked groups that were cut
        ana and 2 others: 55.0 GB, 3 tickets
          Fixed dates or a lack of room split it, so it moves in waves 1, 2.

      Warnings
        Who  Loses access to  From        Until       Days  Uses a week
        cy   ana              2027-03-06  2027-03-13     7            4

      """
    changes = """
      Changes
        Mailbox  Was         Now
        ana      2027-03-13  2027-03-06
        ben      2027-03-13  2027-03-06

      """
    expect run_command("{files} --earlier plan.csv --save plan.csv")
      == CommandResult { stdout: "{plan}\n{changes}" }
    expect scenarios.read_file("plan.csv")
      == "mailbox,weekend,moved\nana,2027-03-06,\nben,2027-03-06,\ndee,2027-03-06,\ncy,2027-03-13,\n"

    unchanged = plan.replace("Dates changed: 2", "Dates changed: 0")
    expect run_command("{files} --earlier plan.csv")
      == CommandResult { stdout: "{unchanged}\nChanges: none.\n" }
  })
}

test "there's no plan if a pinned Saturday isn't offered" with scenarios {
  with_tool(() => {
    write_file("m.csv", "mailbox,size,pinned\nana,30GB,\nben,5GB,2027-03-27\n")
    write_file("l.csv", "user,mailbox,uses_per_week\nben,ana,12\n")
    write_file("w.csv", "from,transfer,help_desk\n2027-03-06,60GB,3\n2027-03-13,60GB,3\n")
    expect run_command(files) == CommandResult {
      exit_code: 1,
      stderr: """
        No plan: these mailboxes are pinned to weekends that aren't open.
          ben is pinned to 2027-03-27, which isn't offered
        Change these pins, or open those weekends.

        """,
    }
  })
}

test "a pin that isn't a Saturday is bad input" with scenarios {
  with_tool(() => {
    write_file("m.csv", "mailbox,size,pinned\nana,30GB,\nben,5GB,2027-03-07\n")
    write_file("l.csv", "user,mailbox,uses_per_week\nben,ana,12\n")
    write_file("w.csv", "from,transfer,help_desk\n2027-03-06,60GB,3\n2027-03-13,60GB,3\n")
    expect run_command(files) == CommandResult {
      exit_code: 2,
      stderr: "mailwaves: m.csv:3: pinned should be a Saturday, but is \"2027-03-07\"\n",
    }
  })
}

test "a moved mailbox is only called pinned if it moved on that weekend" with scenarios {
  with_tool(() => {
    write_file("m.csv", "mailbox,size,pinned\nana,1GB,2027-02-27\nben,1GB,2027-03-13\ncy,1GB,\n")
    write_file("l.csv", "user,mailbox,uses_per_week\n")
    write_file("plan.csv", "mailbox,weekend,moved\nana,2027-02-27,yes\nben,2027-02-27,yes\n")
    expect run_command("{files} --earlier plan.csv").stdout.contains("""
      Wave 1: weekend of 2027-02-27 (moved)
        2 mailboxes, 2.0 GB
          ana  1.0 GB  pinned
          ben  1.0 GB

      """)
  })
}

// Writes the case's files, runs the command, and returns all that it printed, once that's checked.
fn check_drawn(drawn: Drawn, earlier: DrawnEarlier? = none, pins: DrawnPins? = none) -> Text {
  migration = drawn.with_options(earlier, pins)
  write_file("m.csv", csv_of("mailbox,size,tickets,pinned", migration.mailboxes.map(each => {
    pin = if each.pin is some(saturday) { "{saturday}" } else { "" }
    "{each.name},{each.load.bytes}B,{each.load.tickets},{pin}"
  })))

  write_file(
    "l.csv",
    csv_of("user,mailbox,uses_per_week,essential,access", migration.links.map(link => {
      (user, owner) = (migration.mailboxes[link.user].name, migration.mailboxes[link.owner].name)
      "{user.upper_ascii()},{owner},{link.uses},{link.is_essential},\"{link.access}\""
    })),
  )
  write_file(
    "w.csv",
    csv_of(
      "from,transfer,help_desk",
      drawn.offered()
        .reversed()
        .map(each => "{each.saturday},{each.limit.bytes}B,{each.limit.tickets}"),
    ),
  )
  write_file(
    "b.csv",
    csv_of(
      "from,to,reason",
      migration.calendar.blackouts.map(
        each => "{each.period.first},{each.period.last},{each.reason}"
      ),
    ),
  )

  rows = earlier_rows(migration)
  write_file("plan.csv", rows)

  command = "{files} --blackouts b.csv --save plan.csv"
  replan = "{command} --earlier plan.csv"
  outcome = run_command(if migration.is_replan { replan } else { command })
  saved = scenarios.read_file("plan.csv") else panic("it's never removed")
  if outcome.exit_code == 0 {
    expect outcome.stderr == ""
    printouts.check_plan(migration, drawn.offered(), outcome.stdout, saved)

    // Rule 10.
    expect run_command(replan).stdout.ends_with("\n\nChanges: none.\n")
    expect scenarios.read_file("plan.csv") == saved
  } else {
    expect outcome.exit_code == 1 and outcome.stdout == "" and saved == rows
    printouts.check_refusal(migration, drawn.offered(), outcome.stderr)
  }

  outcome.stdout + outcome.stderr
}

fn earlier_rows(migration: Migration) -> Text {
  listed = migration.mailboxes.reversed().filter_map(each => match each.status {
    :new => none
    :announced(saturday) => "{each.name.upper_ascii()},{saturday},"
    :moved(saturday) => "{each.name},{saturday},Yes"
  })

  csv_of(
    "mailbox,weekend,moved",
    listed + migration.dropped.map(row => "{row.name},{row.saturday},no"),
  )
}

test "every line that's printed is right for the files" (drawn: Drawn) with scenarios {
  with_tool(() => { _ = check_drawn(drawn) })
}

test "every kind of line is read back, in cases that don't change" with scenarios {
  set_time_limit(120s)
  with_tool(() => {
    var printed = ""
    for seed in 0..400 { printed += check_drawn(Drawn.from_seed(seed)) }
    for phrase in [
      "Blacked out",
      "Too big for any weekend",
      "No weekend had enough room left",
      "(send as)",
      "Warnings: none",
      "no weekend is offered",
      "Essential:",
      "together are short",
      "no arrangement",
      "would have to be cut",
    ] {
      expect printed.contains(phrase)
    }
  })
}

test "every line of a replan is right for the files" (drawn: Drawn, earlier: DrawnEarlier)
    with scenarios {
  with_tool(() => { _ = check_drawn(drawn, earlier) })
}

test "every kind of line in a replan is read back, in cases that don't change" with scenarios {
  set_time_limit(120s)
  with_tool(() => {
    var printed = ""
    for seed in 0..400 {
      printed += check_drawn(Drawn.from_seed(seed), DrawnEarlier.from_seed(seed))
    }

    for phrase in [
      "(moved)",
      "Dates changed: 2",
      "Earlier dates or a lack of room",
      "Too big for any weekend",
      "  new  ",
      "dropped",
      "only one end",
      "after the last move",
      "Essential:",
      "together are short",
      "would have to be cut",
    ] {
      expect printed.contains(phrase)
    }
  })
}

test "every line is right for files with pins" (
  drawn: Drawn,
  earlier: DrawnEarlier?,
  pins: DrawnPins,
) with scenarios {
  with_tool(() => { _ = check_drawn(drawn, earlier, pins) })
}

test "every kind of line about pins is read back, in cases that don't change" with scenarios {
  set_time_limit(120s)
  with_tool(() => {
    var printed = ""
    for seed in 0..900 {
      earlier: DrawnEarlier? = if seed % 3 == 0 { DrawnEarlier.from_seed(seed) } else { none }
      printed += check_drawn(Drawn.from_seed(seed), earlier, DrawnPins.from_seed(seed))
    }

    for phrase in [
      " B  pinned\n",
      "Fixed dates or a lack of room",
      "Earlier dates or a lack of room",
      "No weekend had enough room left",
      "No plan: these mailboxes are pinned",
      "Also, these mailboxes are pinned",
      "which isn't offered",
      "which is blacked out",
      "which isn't after the last move",
      "pinned to different weekends",
      "than they can take",
      "held by an essential link",
      "change what's pinned",
    ] {
      expect printed.contains(phrase)
    }
  })
}

test "a move on a weekend that's now blacked out stands, and needs no open weekend" with scenarios {
  with_tool(() => {
    write_file("m.csv", "mailbox,size\nann,60GB\n")
    write_file("l.csv", "user,mailbox,uses_per_week\n")
    write_file("b.csv", "from,to\n2027-03-13,2027-12-31\n")
    write_file("plan.csv", "mailbox,weekend,moved\nann,2027-03-13,yes\n")
    expect run_command("{files} --blackouts b.csv --earlier plan.csv").stdout == """
      Plan for 1 mailbox, 60.0 GB in all
        Waves: 1 (2027-03-13)
        Links that break for a time: 0 of 0
        Dates changed: 0

      Wave 1: weekend of 2027-03-13 (moved)
        1 mailbox, 60.0 GB
          ann  60.0 GB

      Warnings: none. Nobody loses access.

      Changes: none.

      """
  })
}

test "the last mailbox to be dropped is still listed" with scenarios {
  with_tool(() => {
    write_file("m.csv", "mailbox,size\n")
    write_file("l.csv", "user,mailbox,uses_per_week\n")
    write_file("plan.csv", "mailbox,weekend\nleo,2027-03-13\n")
    expect run_command("{files} --earlier plan.csv").stdout == """
      There are no mailboxes to move.

      Changes
        Mailbox  Was         Now
        leo      2027-03-13  dropped

      """
  })
}

const example: [(Str, [u8])] = embed "../example/"
const readme: [u8] = embed "../README.md"

test "the example prints what README.md shows" with scenarios {
  with_tool(() => {
    for (name, contents) in example { write_file(name, contents) }
    outcome = run_command("mailboxes.csv links.csv weekends.csv --blackouts blackouts.csv")
    expect outcome.exit_code == 0 and readme.contains("```\n{outcome.stdout}```\n")
  })
}
