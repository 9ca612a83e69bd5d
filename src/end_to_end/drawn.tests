// Runs the command on drawn files, and reads back every line that it prints.
import server/scenarios { run_command, write_file }
import ../main { csv_of, files, with_tool }
import ../migration { Migration }
import ../printouts
import ../samples { Case, Drawn, DrawnEarlier, DrawnPins }

// Writes the case's files, runs the command, and returns all that it printed, once that's checked.
fn check_drawn(case: Case) -> Text {
  (migration, offered) = (case.migration(), case.drawn.offered())
  write_file("m.csv", csv_of("mailbox,size,tickets,pinned", migration.mailboxes.map(each => {
    pin = if each.pin is some(saturday) { "{saturday}" } else { "" }
    "{each.name},{each.load.bytes}B,{each.load.tickets},{pin}"
  })))

  write_file(
    "l.csv",
    csv_of("user,mailbox,uses_per_week,essential,access", migration.links.map(link => {
      (user, owner) = (migration.mailboxes[link.user].name, migration.mailboxes[link.owner].name)
      "{user.upper_ascii()},{owner},{link.uses},{link.is_essential},\"{link.access}\""
    })),
  )
  write_file(
    "w.csv",
    csv_of(
      "from,transfer,help_desk",
      offered.reversed().map(each => "{each.saturday},{each.limit.bytes}B,{each.limit.tickets}"),
    ),
  )
  write_file(
    "b.csv",
    csv_of(
      "from,to,reason",
      migration.calendar.blackouts.map(
        each => "{each.period.first},{each.period.last},{each.reason}"
      ),
    ),
  )

  rows = earlier_rows(migration)
  write_file("plan.csv", rows)

  command = "{files} --blackouts b.csv --save plan.csv"
  replan = "{command} --earlier plan.csv"
  outcome = run_command(if migration.is_replan { replan } else { command })
  saved = scenarios.read_file("plan.csv") else panic("it's never removed")
  if outcome.exit_code == 0 {
    expect outcome.stderr == ""
    printouts.check_plan(migration, offered, outcome.stdout, saved)

    // Rule 10.
    expect run_command(replan).stdout.ends_with("\n\nChanges: none.\n")
    expect scenarios.read_file("plan.csv") == saved
  } else {
    expect outcome.exit_code == 1 and outcome.stdout == "" and saved == rows
    printouts.check_refusal(migration, offered, outcome.stderr)
  }

  outcome.stdout + outcome.stderr
}

fn earlier_rows(migration: Migration) -> Text {
  listed = migration.mailboxes.reversed().filter_map(each => match each.status {
    :new => none
    :announced(saturday) => "{each.name.upper_ascii()},{saturday},"
    :moved(saturday) => "{each.name},{saturday},Yes"
  })

  csv_of(
    "mailbox,weekend,moved",
    listed + migration.dropped.map(row => "{row.name},{row.saturday},no"),
  )
}

test "every line that's printed is right for the files" (drawn: Drawn) with scenarios {
  with_tool(() => { _ = check_drawn(Case { drawn }) })
}

test "every line of a replan is right for the files" (drawn: Drawn, earlier: DrawnEarlier)
    with scenarios {
  with_tool(() => { _ = check_drawn(Case { drawn, earlier }) })
}

test "every line is right for files with pins" (
  drawn: Drawn,
  earlier: DrawnEarlier?,
  pins: DrawnPins,
) with scenarios {
  with_tool(() => { _ = check_drawn(Case { drawn, earlier, pins }) })
}

// Checks the first `count` cases of a series, which have to print each phrase between them.
fn check_series(case_of: fn(Int) -> Case, count: Int, phrases: [Str]) {
  with_tool(() => {
    var printed = ""
    for seed in 0..count { printed += check_drawn(case_of(seed)) }
    for phrase in phrases { expect printed.contains(phrase) }
  })
}

test "every kind of line is read back, in cases that don't change" with scenarios {
  set_time_limit(120s)
  check_series(samples.first_case, 400, [
    "Blacked out",
    "Too big for any weekend",
    "No weekend had enough room left",
    "(send as)",
    "Warnings: none",
    "no weekend is offered",
    "Essential:",
    "together are short",
    "no arrangement",
    "would have to be cut",
  ])
}

test "every kind of line in a replan is read back, in cases that don't change" with scenarios {
  set_time_limit(120s)
  check_series(samples.replan_case, 400, [
    "(moved)",
    "Dates changed: 2",
    "Earlier dates or a lack of room",
    "Too big for any weekend",
    "  new  ",
    "dropped",
    "only one end",
    "after the last move",
    "Essential:",
    "together are short",
    "would have to be cut",
  ])
}

test "every kind of line about pins is read back, in cases that don't change" with scenarios {
  set_time_limit(120s)
  check_series(samples.pinned_case, 900, [
    " B  pinned\n",
    "Fixed dates or a lack of room",
    "Earlier dates or a lack of room",
    "No weekend had enough room left",
    "No plan: these mailboxes are pinned",
    "Also, these mailboxes are pinned",
    "which isn't offered",
    "which is blacked out",
    "which isn't after the last move",
    "pinned to different weekends",
    "than they can take",
    "held by an essential link",
    "change what's pinned",
  ])
}
