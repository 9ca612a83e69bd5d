// What a first plan prints.
import server/scenarios { CommandResult, run_command, write_file }
import ../main { csv_of, files, with_tool }

test "a plan has its waves, and warns of each link that breaks" with scenarios {
  with_tool(() => {
    // Ann and Bo don't fit the last weekend, so there's only one best plan.
    write_file("m.csv", "mailbox,size\nann,6GB\nbo,3GB\ncy,5GB\nsales,3GB\n")
    write_file(
      "w.csv",
      "from,to,transfer,help_desk\n2027-03-06,2027-03-13,10GB,3\n2027-03-20,,8GB,3",
    )
    expect run_command("{files} --blackouts b.csv") == CommandResult {
      stdout: """
        Plan for 4 mailboxes, 17.0 GB in all
          Waves: 2 (2027-03-06 to 2027-03-20)
          Links that break for a time: 1 of 3
          Blacked out: weekend of 2027-03-13 (audit)

        Wave 1: weekend of 2027-03-06
          2 mailboxes, 9.0 GB of 10.0 GB, 2 of 3 tickets
            ann  6.0 GB
            bo   3.0 GB

        Wave 2: weekend of 2027-03-20
          2 mailboxes, 8.0 GB of 8.0 GB, 2 of 3 tickets
            cy     5.0 GB
            sales  3.0 GB

        Linked groups that were cut
          ann and 3 others: 17.0 GB, 4 tickets
            Too big for any weekend, so it moves in waves 1, 2.

        Warnings
          Who  Loses access to  From        Until       Days  Uses a week
          ann  sales (send as)  2027-03-06  2027-03-20    14            2

        """,
    }
  })
}

test "a plan with nothing to warn of says so" with scenarios {
  with_tool(() => {
    write_file("w.csv", "from,transfer,help_desk\n2027-03-06,18GB,4\n")
    output = run_command(files).stdout
    expect output.contains("  Waves: 1 (2027-03-06)\n")
    expect output.ends_with("\n\nWarnings: none. Nobody loses access.\n")

    write_file("m.csv", "mailbox,size\n")
    write_file("l.csv", "user,mailbox,uses_per_week\n")
    expect run_command(files) == CommandResult { stdout: "There are no mailboxes to move.\n" }
  })
}

test "the largest totals that are accepted can be planned across the widest dates" with scenarios {
  with_tool(() => {
    write_file("m.csv", "mailbox,size,tickets\nann,4600PB,4600000000000000000\nbo,4500PB,1\n")
    write_file("l.csv", "user,mailbox,uses_per_week\nann,bo,10000000000\n")
    write_file(
      "w.csv",
      "from,transfer,help_desk\n0001-01-06,4500PB,9223372036854775807\n9999-12-25,9000PB,9223372036854775807\n",
    )
    expect run_command(files).stdout
      .ends_with("  ann  bo               0001-01-06  9999-12-25  3652047  10000000000\n")
  })
}

test "a group that would fit an empty weekend isn't called too big" with scenarios {
  with_tool(() => {
    write_file("l.csv", "user,mailbox,uses_per_week,essential\nbo,ann,1,\ncy,sales,9,yes\n")
    write_file("w.csv", "from,transfer,help_desk\n2027-03-06,12GB,3\n2027-03-13,6GB,3\n")
    expect run_command(files).stdout.contains("""
      Linked groups that were cut
        ann and 1 other: 9.0 GB, 2 tickets
          No weekend had enough room left, so it moves in waves 1, 2.

      Warnings
      """)
  })
}

test "a pair isn't cut for want of room while weekends stand empty" with scenarios {
  with_tool(() => {
    // There are too many placements to try them all. The pair is a and i.
    write_file(
      "m.csv",
      "mailbox,size,tickets\na,8B,2\nb,7B,1\nc,16B,1\nd,21B,1\ne,9B,1\nf,17B,2\ng,18B,1\n"
        + "h,10B,2\ni,12B,1\nj,26B,1\nk,4B,1\nl,18B,1\nm,1B,1\n",
    )
    write_file(
      "l.csv",
      "user,mailbox,uses_per_week\nf,d,5\nh,m,40\nm,g,1\nc,g,10\nh,f,2\nf,k,40\ni,a,1\nl,g,10\n",
    )
    write_file("w.csv", "from,to,transfer,help_desk\n2027-03-06,2027-05-01,31B,4\n")
    write_file("b.csv", "from\n2027-04-10\n")
    outcome = run_command("{files} --blackouts b.csv")
    expect outcome.exit_code == 0 and not outcome.stdout.contains("No weekend had enough room left")
  })
}

test "a cut group waits for the run of weekends that suits its waves best" with scenarios {
  with_tool(() => {
    write_file(
      "m.csv",
      """
        mailbox,size
        inbox,5GB
        ana,15GB
        ben,10GB
        cy,10GB
        dev,2GB
        erin,10GB
        farid,5GB
        gus,2GB
        hana,2GB
        ivo,5GB
        """,
    )
    write_file(
      "l.csv",
      """
        user,mailbox,uses_per_week
        ana,inbox,14
        ben,inbox,1
        cy,inbox,8
        dev,inbox,5
        erin,inbox,5
        farid,inbox,12
        gus,inbox,14
        hana,inbox,15
        ivo,inbox,12
        """,
    )
    write_file(
      "w.csv",
      """
        from,transfer,help_desk
        2027-03-06,20GB,3
        2027-03-13,30GB,3
        2027-03-20,25GB,3
        2027-03-27,25GB,4
        2027-04-03,15GB,3
        2027-04-10,30GB,3
        2027-04-17,30GB,4
        2027-04-24,15GB,3
        2027-05-01,30GB,3
        2027-05-08,40GB,3
        """,
    )
    write_file("b.csv", "from,to\n2027-03-20,2027-03-21\n")
    expect run_command("{files} --blackouts b.csv") == CommandResult {
      stdout: """
        Plan for 10 mailboxes, 66.0 GB in all
          Waves: 3 (2027-04-10 to 2027-04-24)
          Links that break for a time: 6 of 9
          Blacked out: weekend of 2027-03-20

        Wave 1: weekend of 2027-04-10
          3 mailboxes, 30.0 GB of 30.0 GB, 3 of 3 tickets
            ben   10.0 GB
            cy    10.0 GB
            erin  10.0 GB

        Wave 2: weekend of 2027-04-17
          4 mailboxes, 24.0 GB of 30.0 GB, 4 of 4 tickets
            ana    15.0 GB
            gus     2.0 GB
            hana    2.0 GB
            inbox   5.0 GB

        Wave 3: weekend of 2027-04-24
          3 mailboxes, 12.0 GB of 15.0 GB, 3 of 3 tickets
            dev    2.0 GB
            farid  5.0 GB
            ivo    5.0 GB

        Linked groups that were cut
          ana and 9 others: 66.0 GB, 10 tickets
            Too big for any weekend, so it moves in waves 1, 2, 3.

        Warnings
          Who    Loses access to  From        Until       Days  Uses a week
          ben    inbox            2027-04-10  2027-04-17     7            1
          cy     inbox            2027-04-10  2027-04-17     7            8
          erin   inbox            2027-04-10  2027-04-17     7            5
          dev    inbox            2027-04-17  2027-04-24     7            5
          farid  inbox            2027-04-17  2027-04-24     7           12
          ivo    inbox            2027-04-17  2027-04-24     7           12

        """,
    }
  })
}

test "26 unused links don't take an inbox from someone who uses it monthly" with scenarios {
  with_tool(() => {
    others = List.filled_by(26, at => "p{(at + 1).zero_pad(2)}")
    write_file("m.csv", csv_of("mailbox,size\nana,26GB\ninbox,1GB", others.map(p => "{p},1GB")))
    write_file(
      "l.csv",
      csv_of("user,mailbox,uses_per_week\nana,inbox,0.25", others.map(p => "{p},inbox,0")),
    )
    write_file("w.csv", "from,transfer,help_desk\n2027-03-06,27GB,30\n2027-03-13,26GB,30\n")
    members = others.map(p => "    {p}  1.0 GB\n").join("")
    warnings =
      others.map(p => "  {p}  inbox            2027-03-06  2027-03-13     7            0\n")
    expect run_command(files) == CommandResult {
      stdout: """
        Plan for 28 mailboxes, 53.0 GB in all
          Waves: 2 (2027-03-06 to 2027-03-13)
          Links that break for a time: 26 of 27

        Wave 1: weekend of 2027-03-06
          2 mailboxes, 27.0 GB of 27.0 GB, 2 of 30 tickets
            ana    26.0 GB
            inbox   1.0 GB

        Wave 2: weekend of 2027-03-13
          26 mailboxes, 26.0 GB of 26.0 GB, 26 of 30 tickets
        {members}
        Linked groups that were cut
          ana and 27 others: 53.0 GB, 28 tickets
            Too big for any weekend, so it moves in waves 1, 2.

        Warnings
          Who  Loses access to  From        Until       Days  Uses a week
        {warnings.join("")}
        """,
    }
  })
}

test "an unused link settles a tie between plans that lose the same uses" with scenarios {
  with_tool(() => {
    write_file("m.csv", "mailbox,size\nana,5GB\nben,5GB\ninbox,1GB\n")
    write_file(
      "l.csv",
      "user,mailbox,uses_per_week,access\nana,inbox,2,\nben,inbox,2,\nben,inbox,0,send as\n",
    )
    write_file("w.csv", "from,transfer,help_desk\n2027-03-06,6GB,5\n2027-03-13,5GB,5\n")
    expect run_command(files) == CommandResult {
      stdout: """
        Plan for 3 mailboxes, 11.0 GB in all
          Waves: 2 (2027-03-06 to 2027-03-13)
          Links that break for a time: 1 of 3

        Wave 1: weekend of 2027-03-06
          2 mailboxes, 6.0 GB of 6.0 GB, 2 of 5 tickets
            ben    5.0 GB
            inbox  1.0 GB

        Wave 2: weekend of 2027-03-13
          1 mailbox, 5.0 GB of 5.0 GB, 1 of 5 tickets
            ana  5.0 GB

        Linked groups that were cut
          ana and 2 others: 11.0 GB, 3 tickets
            Too big for any weekend, so it moves in waves 1, 2.

        Warnings
          Who  Loses access to  From        Until       Days  Uses a week
          ana  inbox            2027-03-06  2027-03-13     7            2

        """,
    }
  })
}

test "two rows for one pair each get a warning, and a link to oneself gets none" with scenarios {
  with_tool(() => {
    write_file("m.csv", "mailbox,size\nana,7GB\nben,2GB\ncy,5GB\nsales,4GB\n")
    write_file(
      "l.csv",
      "user,mailbox,uses_per_week,essential,access\nben,ana,3,,calendar\nben,ana,0.25,,send as\ncy,sales,9,yes,\ncy,cy,5,,\n",
    )
    write_file("w.csv", "from,transfer,help_desk\n2027-03-06,12GB,3\n2027-03-13,7GB,3\n")
    expect run_command(files) == CommandResult {
      stdout: """
        Plan for 4 mailboxes, 18.0 GB in all
          Waves: 2 (2027-03-06 to 2027-03-13)
          Links that break for a time: 2 of 4

        Wave 1: weekend of 2027-03-06
          3 mailboxes, 11.0 GB of 12.0 GB, 3 of 3 tickets
            ben    2.0 GB
            cy     5.0 GB
            sales  4.0 GB

        Wave 2: weekend of 2027-03-13
          1 mailbox, 7.0 GB of 7.0 GB, 1 of 3 tickets
            ana  7.0 GB

        Linked groups that were cut
          ana and 1 other: 9.0 GB, 2 tickets
            No weekend had enough room left, so it moves in waves 1, 2.

        Warnings
          Who  Loses access to  From        Until       Days  Uses a week
          ben  ana (calendar)   2027-03-06  2027-03-13     7            3
          ben  ana (send as)    2027-03-06  2027-03-13     7         0.25

        """,
    }
  })
}
