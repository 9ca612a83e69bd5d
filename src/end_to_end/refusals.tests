// What's said when there's no plan.
import server/scenarios { CommandResult, run_command, write_file }
import ../main { files, with_tool }

// Returns what's said when there's no plan for these weekends.
fn refusal(weekend_rows: Str) -> Text {
  write_file("w.csv", "from,to,transfer,help_desk\n{weekend_rows}")
  outcome = run_command(files)
  expect outcome.exit_code == 1 and outcome.stdout == ""
  outcome.stderr
}

test "a limit is applied to the byte, though sizes are printed rounded" with scenarios {
  with_tool(() => {
    write_file("m.csv", "mailbox,size\nann,1GiB\nbo,1GB\n")
    write_file("l.csv", "user,mailbox,uses_per_week\n")
    expect refusal("2027-03-06,,2073741823B,2").contains(" short by 1 B.\n")
    write_file("w.csv", "from,transfer,help_desk\n2027-03-06,2073741824B,2\n")
    expect run_command(files).stdout.contains("  2 mailboxes, 2.1 GB of 2.1 GB, 2 of 2 tickets\n")
  })
}

test "there's no plan if the mailboxes can't be arranged to fit" with scenarios {
  with_tool(() => {
    expect refusal("2027-03-06,,10GB,3\n2027-03-13,,8GB,3") == """
      No plan: no arrangement of the mailboxes fits the weekends' limits.
      Offer another weekend, or raise a limit.

      Linked groups that would have to be cut, as they're too big for any weekend
        ann and 3 others: 18.0 GB, 4 tickets

      """
  })
}

test "everything that can't be split and fits no weekend is reported" with scenarios {
  with_tool(() => {
    expect refusal("2027-03-06,,4GB,9\n2027-03-13,,4.5GB,9") == """
      No plan: these can't be split, and are too big for any weekend.
        ann and 1 other: 9.0 GB, 2 tickets
          The closest fit is 2027-03-13, which is short by 4.5 GB.
          Essential: bo uses ann (40 a week)
        cy: 5.0 GB, 1 ticket
          The closest fit is 2027-03-13, which is short by 500.0 MB.
      Raise a weekend's limits, shrink a mailbox, or mark fewer links as essential.

      Linked groups that would have to be cut, as they're too big for any weekend
        ann and 3 others: 18.0 GB, 4 tickets

      """

    // One weekend has the bytes and another the tickets, but none has both.
    expect refusal("2027-03-06,,1TB,1\n2027-03-13,,4GB,9")
      .contains("The closest fit is 2027-03-06, which is short by 1 ticket.\n")
  })
}

test "too few weekends are reported, with what's missing" with scenarios {
  with_tool(() => {
    expect refusal("") == "No plan: no weekend is offered that isn't blacked out.\n"
    expect refusal("2027-03-06,,10GB,3") == """
      No plan: all the open weekends together are short by 8.0 GB and 1 ticket.
      Offer another weekend, or raise a limit.

      Linked groups that would have to be cut, as they're too big for any weekend
        ann and 3 others: 18.0 GB, 4 tickets

      """
  })
}

test "a shortage is rounded up, so that adding that much is enough" with scenarios {
  with_tool(() => {
    write_file("l.csv", "user,mailbox,uses_per_week\n")
    write_file("m.csv", "mailbox,size\nana,1TB\nben,1TB\ncy,1TB\ndee,49GB\n")
    expect refusal("2027-03-06,,2TB,5") == """
      No plan: all the open weekends together are short by 1.1 TB.
      Offer another weekend, or raise a limit.

      """
    expect refusal("2027-03-06,,2049.09GB,5").contains(" short by 1.0 TB.\n")
    expect refusal("2027-03-06,,2049GB,5").contains(" short by 1.0 TB.\n")

    // The mailbox's own size is still rounded to the nearest.
    write_file("m.csv", "mailbox,size\nana,51.04GB\n")
    expect refusal("2027-03-06,,50GB,5") == """
      No plan: these can't be split, and are too big for any weekend.
        ana: 51.0 GB, 1 ticket
          The closest fit is 2027-03-06, which is short by 1.1 GB.
      Raise a weekend's limits, shrink a mailbox, or mark fewer links as essential.

      """
  })
}

test "a linked group that's too big is reported even when there's no plan" with scenarios {
  with_tool(() => {
    expect refusal("2027-03-06,,10GB,9") == """
      No plan: all the open weekends together are short by 8.0 GB.
      Offer another weekend, or raise a limit.

      Linked groups that would have to be cut, as they're too big for any weekend
        ann and 3 others: 18.0 GB, 4 tickets

      """
  })
}
