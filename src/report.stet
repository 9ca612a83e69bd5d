// Puts a plan, or the reason that there's none, into words.
import printf
import unicode
import ./calendar { Calendar, Weekend }
import ./migration { Migration }
import ./plan { Outage, Plan, Wave }
import ./planner { Obstacle }

pub fn of_plan(migration: Migration, plan: Plan) -> Text {
  waves = plan.waves.filter(wave => not wave.members.is_empty())
  if waves.is_empty() { return "There are no mailboxes to move.\n" }

  var sections: List<Text> = [summary(migration, waves, plan.outages)]
  for at, wave in waves { sections.push(wave_section(migration, at + 1, wave)) }
  sections.push(warnings_section(migration, plan.outages))
  sections.join("\n")
}

fn summary(migration: Migration, waves: [Wave], outages: [Outage]) -> Text {
  first = waves[0].weekend.saturday
  last = waves[waves.size - 1].weekend.saturday
  dates = if first == last { "{first}" } else { "{first} to {last}" }
  var text = "Plan for {count_mailboxes(migration.mailboxes.size)}, "
  text += "{size_text(waves.sum(wave => wave.load.bytes))} in all\n"
  text += "  Waves: {waves.size} ({dates})\n"
  text += "  Links that break for a time: {outages.size.with_commas()} of {migration.links.size.with_commas()}\n"
  for weekend in migration.calendar.closed {
    if weekend.saturday < last { text += blackout_line(migration.calendar, weekend) }
  }

  text
}

fn blackout_line(calendar: Calendar, weekend: Weekend) -> Text {
  reasons = calendar.blackouts
    .filter(blackout => blackout.closes(weekend) and not blackout.reason.is_empty())
    .map(blackout => blackout.reason)
  why = if reasons.is_empty() { "" } else { " ({reasons.join("; ")})" }
  "  Blacked out: weekend of {weekend.saturday}{why}\n"
}

fn wave_section(migration: Migration, number: Int, wave: Wave) -> Text {
  limit = wave.weekend.limit
  var text = "Wave {number}: weekend of {wave.weekend.saturday}\n"
  text += "  {count_mailboxes(wave.members.size)}, "
  text += "{size_text(wave.load.bytes)} of {size_text(limit.bytes)}, "
  text += "{wave.load.tickets.with_commas()} of {count_tickets(limit.tickets)}\n"
  members = wave.members
    .map(member => migration.mailboxes[member])
    .sorted_by(mailbox => mailbox.name.lower_ascii())
  text + indented_table(
    members.map(mailbox => [mailbox.name, size_text(mailbox.load.bytes)]),
    [:left, :right],
    4,
  )
}

// They're in the order that access is lost, so that each weekend's notices can be sent together.
fn warnings_section(migration: Migration, outages: [Outage]) -> Text {
  if outages.is_empty() { return "Warnings: none. Nobody loses access.\n" }

  var rows: List<List<Text>> = [["Who", "Loses access to", "From", "Until", "Days", "Uses a week"]]
  sorted = outages.sorted_by(
    outage => (outage.from, migration.mailboxes[outage.link.user].name.lower_ascii())
  )
  for outage in sorted {
    link = outage.link
    owner = migration.mailboxes[link.owner].name
    rows.push([
      migration.mailboxes[link.user].name,
      if link.access.is_empty() { owner } else { "{owner} ({link.access})" },
      "{outage.from}",
      "{outage.until}",
      "{outage.days}",
      link.uses.text().without_trailing_zeros(),
    ])
  }

  "Warnings\n" + indented_table(rows, [:left, :left, :left, :left, :right, :right], 2)
}

pub fn of_obstacle(obstacle: Obstacle) -> Text {
  match obstacle {
    :no_fit => """
      No plan: no arrangement of the mailboxes fits the weekends' limits.
      Offer another weekend, or raise a limit.
      """
    :none_found => """
      No plan found: the limits are so tight that the search gave up, though a plan may exist.
      Offer another weekend, or raise a limit.
      """
  }
}

fn size_text(bytes: Int) -> Text { printf.format_size(bytes, :decimal) }

fn count_mailboxes(count: Int) -> Text { count.with_noun("mailbox", "mailboxes") }

fn count_tickets(count: Int) -> Text { count.with_noun("ticket", "tickets") }

fn indented_table(rows: [List<Text>], alignments: [unicode.Align], indent: Size) -> Text {
  margin = " ".repeat(indent)
  unicode.format_table(rows, alignments).lines().map(line => "{margin}{line}\n").join("")
}
