// Puts a plan, or the reason that there's none, into words.
import printf
import unicode
import ./bookings { Conflict, Overfull }
import ./calendar { Calendar, Weekend }
import ./changes { Change }
import ./cuts { Cut }
import ./groups { Group }
import ./links { Link }
import ./load { Load }
import ./mailboxes { Mailbox }
import ./migration { Migration }
import ./obstacle { Obstacle }
import ./plan { Outage, Plan, Wave }
import ./rules

pub fn of_plan(migration: Migration, plan: Plan) -> Text {
  proved require rules.are_kept(migration, plan)

  if not migration.is_replan { return plan_sections(migration, plan, none) }

  all_changes = changes.find(migration, plan)
  dates_changed = all_changes.count(change => change.is_changed_date())
  "{plan_sections(migration, plan, dates_changed)}\n{changes_section(all_changes)}"
}

fn plan_sections(migration: Migration, plan: Plan, dates_changed: Int?) -> Text {
  proved require plan.slot_of.size == migration.mailboxes.size

  waves = plan.waves.filter(wave => not wave.members.is_empty())
  if waves.is_empty() { return "There are no mailboxes to move.\n" }

  var sections: List<Text> = [summary(migration, waves, plan.outages, dates_changed)]
  for at, wave in waves { sections.push(wave_section(migration, at + 1, wave)) }
  all_cuts = cuts.find(migration, plan)
  if not all_cuts.is_empty() { sections.push(cuts_section(migration, plan, all_cuts)) }
  sections.push(warnings_section(migration, plan.outages))
  sections.join("\n")
}

fn summary(migration: Migration, waves: [Wave], outages: [Outage], dates_changed: Int?) -> Text {
  first = waves[0].saturday
  last = waves[waves.size - 1].saturday
  dates = if first == last { "{first}" } else { "{first} to {last}" }
  var text = "Plan for {count_mailboxes(migration.mailboxes.size)}, "
  text += "{size_text(waves.sum(wave => wave.load.bytes))} in all\n"
  text += "  Waves: {waves.size} ({dates})\n"
  text += "  Links that break for a time: {outages.size.with_commas()} of {migration.links.size.with_commas()}\n"
  if dates_changed is some(count) { text += "  Dates changed: {count.with_commas()}\n" }
  for weekend in migration.calendar.closed {
    if weekend.saturday < last { text += blackout_line(migration.calendar, weekend) }
  }

  text
}

fn blackout_line(calendar: Calendar, weekend: Weekend) -> Text {
  reasons = calendar.blackouts
    .filter(blackout => blackout.closes(weekend) and not blackout.reason.is_empty())
    .map(blackout => blackout.reason)
  why = if reasons.is_empty() { "" } else { " ({reasons.join("; ")})" }
  "  Blacked out: weekend of {weekend.saturday}{why}\n"
}

fn wave_section(migration: Migration, number: Int, wave: Wave) -> Text {
  var text = "Wave {number}: weekend of {wave.saturday}"
  totals = "{count_mailboxes(wave.members.size)}, {size_text(wave.load.bytes)}"
  if wave.limit is some(limit) {
    text += "\n  {totals} of {size_text(limit.bytes)}, "
    text += "{wave.load.tickets.with_commas()} of {count_tickets(limit.tickets)}\n"
  } else {
    text += " (moved)\n  {totals}\n"
  }

  rows = wave.by_name(migration).map(mailbox => wave_row(mailbox))
  text + indented_table(rows, [:left, :right], 4)
}

fn wave_row(mailbox: Mailbox) -> List<Text> {
  var cells: List<Text> = [mailbox.name, size_text(mailbox.load.bytes)]
  if mailbox.is_pinned() { cells.push("pinned") }
  cells
}

fn cuts_section(migration: Migration, plan: Plan, all_cuts: [Cut]) -> Text {
  // A slot in which nothing moves has no number of its own.
  var wave_numbers = List<Int>(), count = 0
  for wave in plan.waves {
    if not wave.members.is_empty() { count += 1 }
    wave_numbers.push(count)
  }

  var text = "Linked groups that were cut\n"
  for cut in all_cuts {
    reason = if cut.is_too_big {
      "Too big for any weekend"
    } else if cut.group.members.any(member => migration.mailboxes[member].is_pinned()) {
      "Fixed dates or a lack of room split it"
    } else if migration.is_replan {
      "Earlier dates or a lack of room split it"
    } else {
      "No weekend had enough room left"
    }

    numbers = cut.slots.map(slot => "{wave_numbers[slot]}").join(", ")
    text += "  {group_title(migration, cut.group)}\n"
    text += "    {reason}, so it moves in waves {numbers}.\n"
  }

  text
}

// A group is named after its largest mailbox.
fn group_title(migration: Migration, group: Group) -> Text {
  largest = group.members.max_by(member => migration.mailboxes[member].load.bytes)
    else panic("a group has a member")
  others = if group.members.size == 1 {
    ""
  } else {
    " and {(group.members.size - 1).with_noun("other")}"
  }

  "{migration.mailboxes[largest].name}{others}: {size_text(group.load.bytes)}, {count_tickets(group.load.tickets)}"
}

// They're in the order that access is lost, so that each weekend's notices can be sent together.
fn warnings_section(migration: Migration, outages: [Outage]) -> Text {
  if outages.is_empty() { return "Warnings: none. Nobody loses access.\n" }

  var rows: List<List<Text>> = [["Who", "Loses access to", "From", "Until", "Days", "Uses a week"]]
  sorted = outages.sorted_by(
    outage => (outage.from, migration.mailboxes[outage.link.user].name.lower_ascii())
  )
  for outage in sorted {
    link = outage.link
    owner = migration.mailboxes[link.owner].name
    rows.push([
      migration.mailboxes[link.user].name,
      if link.access.is_empty() { owner } else { "{owner} ({link.access})" },
      "{outage.from}",
      "{outage.until}",
      "{outage.days}",
      uses_text(link),
    ])
  }

  "Warnings\n" + indented_table(rows, [:left, :left, :left, :left, :right, :right], 2)
}

fn changes_section(all_changes: [Change]) -> Text {
  if all_changes.is_empty() { return "Changes: none.\n" }

  var rows: List<List<Text>> = [["Mailbox", "Was", "Now"]]
  for change in all_changes.sorted_by(each => each.name.lower_ascii()) {
    rows.push([
      change.name,
      if change.was is some(date) { "{date}" } else { "new" },
      if change.now is some(date) { "{date}" } else { "dropped" },
    ])
  }

  "Changes\n" + indented_table(rows, [:left, :left, :left], 2)
}

pub fn of_obstacle(migration: Migration, obstacle: Obstacle) -> Text {
  var text = obstacle_section(migration, obstacle)
  if obstacle is not :pins(:closed) and not migration.closed_pins().is_empty() {
    text += "\n\nAlso, {conflict_text(migration, :closed)}"
  }

  to_cut = cuts.foreseen(migration)
  if not to_cut.is_empty() {
    text += "\n\nLinked groups that would have to be cut, as they're too big for any weekend"
    for group in to_cut { text += "\n  {group_title(migration, group)}" }
  }

  text
}

fn obstacle_section(migration: Migration, obstacle: Obstacle) -> Text {
  match obstacle {
    :stranded(links) => "No plan: only one end of these essential links has moved.\n"
      + links.map(link => stranded_line(migration, link)).join("")
      + "Mark these links as not essential, or correct which mailboxes have moved."
    :no_weekends => if migration.calendar.saturdays.last() is some(last) {
      "No plan: after the last move, on {last}, no weekend is offered that isn't blacked out."
    } else {
      "No plan: no weekend is offered that isn't blacked out."
    }
    :too_big(bundles) => "No plan: these can't be split, and are too big for any weekend.\n"
      + bundles.map(bundle => too_big_lines(migration, bundle)).join("")
      + "Raise a weekend's limits, shrink a mailbox, or mark fewer links as essential."
    :short_by(load) => """
      No plan: all the open weekends together are short by {excess_text(load)}.
      Offer another weekend, or raise a limit.
      """
    :pins(conflict) => "No plan: {conflict_text(migration, conflict)}"
    :no_fit => """
      No plan: no arrangement of the mailboxes fits the weekends' limits.
      {advice_on_fit(migration)}
      """
    :none_found => """
      No plan found: the limits are so tight that the search gave up, though a plan may exist.
      {advice_on_fit(migration)}
      """
  }
}

fn advice_on_fit(migration: Migration) -> Str {
  if migration.mailboxes.any(mailbox => mailbox.pin_left() is not none) {
    "Offer another weekend, raise a limit, or change what's pinned."
  } else {
    "Offer another weekend, or raise a limit."
  }
}

fn conflict_text(migration: Migration, conflict: Conflict) -> Text {
  match conflict {
    :closed => "these mailboxes are pinned to weekends that aren't open.\n"
      + migration.closed_pins().map(mailbox => closed_line(migration.calendar, mailbox)).join("")
      + "Change these pins, or open those weekends."
    :torn(bundles) => "these can't be split, and are pinned to different weekends.\n"
      + bundles.map(bundle => torn_lines(migration, bundle)).join("")
      + "Change a pin, or mark fewer links as essential."
    :overfull(weekends) => "more is pinned to these weekends than they can take.\n"
      + weekends.map(weekend => overfull_lines(migration, weekend)).join("")
      + "Raise their limits, or change some pins."
  }
}

fn closed_line(calendar: Calendar, mailbox: Mailbox) -> Text {
  pin = mailbox.pin else panic("it's listed for its pin")
  why = if calendar.saturdays[..calendar.past].last() is some(last) and pin <= last {
    "isn't after the last move, on {last}"
  } else if calendar.closed.any(weekend => weekend.saturday == pin) {
    "is blacked out"
  } else {
    "isn't offered"
  }

  "  {mailbox.name} is pinned to {pin}, which {why}\n"
}

fn torn_lines(migration: Migration, bundle: Group) -> Text {
  var text = "  {group_title(migration, bundle)}\n"
  for member in bundle.members {
    mailbox = migration.mailboxes[member]
    if mailbox.pin is some(pin) { text += "    {mailbox.name} is pinned to {pin}\n" }
  }

  text + essential_lines(migration, bundle)
}

fn overfull_lines(migration: Migration, weekend: Overfull) -> Text {
  rows: List<List<Text>> = weekend.members.map(member => {
    mailbox = migration.mailboxes[member]
    why = if mailbox.pin is none { "held by an essential link" } else { "pinned" }
    [mailbox.name, size_text(mailbox.load.bytes), count_tickets(mailbox.load.tickets), why]
  })

  "  {weekend.saturday} is short by {excess_text(weekend.short_by)}.\n"
    + indented_table(rows.sorted_by(row => row[0].lower_ascii()), [:left, :right], 4)
}

fn stranded_line(migration: Migration, link: Link) -> Text {
  (user, owner) = (migration.mailboxes[link.user], migration.mailboxes[link.owner])
  moved = if user.has_moved() { user.name } else { owner.name }
  "  {user.name} uses {owner.name} ({uses_text(link)} a week), and only {moved} has moved\n"
}

fn too_big_lines(migration: Migration, bundle: Group) -> Text {
  closest = migration.calendar.open.min_by(
    weekend => bundle.load.beyond(weekend.limit).share_of(bundle.load)
  ) else panic("a bundle is only too big if there are weekends")
  var text = "  {group_title(migration, bundle)}\n"
  text += "    The closest fit is {closest.saturday}, which is short by "
  text += "{excess_text(bundle.load.beyond(closest.limit))}.\n"
  text + essential_lines(migration, bundle)
}

// They're listed least used first, as those are the likeliest to be given up.
fn essential_lines(migration: Migration, bundle: Group) -> Text {
  var text = ""
  for link in bundle.links.filter(each => each.is_essential).sorted_by(each => each.uses) {
    text += "    Essential: {migration.mailboxes[link.user].name} uses "
    text += "{migration.mailboxes[link.owner].name} ({uses_text(link)} a week)\n"
  }

  text
}

fn excess_text(excess: Load) -> Text {
  var parts = List<Text>()
  if excess.bytes > 0 { parts.push(shortage_text(excess.bytes)) }
  if excess.tickets > 0 { parts.push(count_tickets(excess.tickets)) }
  parts.join(" and ")
}

fn uses_text(link: Link) -> Text { link.uses.text().without_trailing_zeros() }

fn size_text(bytes: Int) -> Text { printf.format_size(bytes, :decimal) }

// `tenth` is in bytes.
table SizeUnit | symbol: Str | tenth: Int {
  kilo         | "kB"        | 100
  mega         | "MB"        | 100_000
  giga         | "GB"        | 100_000_000
  tera         | "TB"        | 100_000_000_000
  peta         | "PB"        | 100_000_000_000_000
  exa          | "EB"        | 100_000_000_000_000_000
}

// Like `size_text`, but rounded up, so that adding this much is enough. It doesn't round the bytes
// and pass them on, since 9.3 EB is more than an Int holds.
fn shortage_text(bytes: Int) -> Text {
  if bytes < 1000 { return size_text(bytes) }

  (tenths, unit) = rounded_up(bytes)
  "{tenths / 10}.{tenths % 10} {unit.symbol}"
}

// Returns a number of tenths, of the smallest unit that keeps the size under 1,000.
fn rounded_up(bytes: Int) -> (Int, SizeUnit) {
  claim (result.0 - 1) * result.1.tenth < bytes <= result.0 * result.1.tenth

  unit = SizeUnit.all.first_where(each => bytes.ceil_div(each.tenth) < 10_000)
    else panic("an Int is under 1,000 EB")
  (bytes.ceil_div(unit.tenth), unit)
}

fn count_mailboxes(count: Int) -> Text { count.with_noun("mailbox", "mailboxes") }

fn count_tickets(count: Int) -> Text { count.with_noun("ticket", "tickets") }

fn indented_table(rows: [List<Text>], alignments: [unicode.Align], indent: Size) -> Text {
  margin = " ".repeat(indent)
  unicode.format_table(rows, alignments).lines().map(line => "{margin}{line}\n").join("")
}
