// Reads back what the command printed for a drawn case, and checks each line against the model.
// Drawn sizes are a few bytes, so they print exactly.
import time { Date }
import ./calendar { Slot, Weekend }
import ./links { Link }
import ./load { Load }
import ./migration { Migration }
import ./model

// The waves say who moves when. All the rest of the text follows from that, and so does the file
// that was saved.
pub fn check_plan(migration: Migration, offered: [Weekend], printed: Str, saved: Str) {
  lines = unpadded_lines(printed)
  slot_of = read_waves(migration, lines)
  expect model.keeps_rules(migration, slot_of)
  expect model.best_score(migration) == model.score(migration, slot_of)

  reading = Reading { migration, slot_of, waves: Set.of(slot_of).keys().sorted() }
  expect saved == reading.saved_rows().join("\n") + "\n"
  if migration.mailboxes.is_empty() {
    expect migration.is_replan or printed == "There are no mailboxes to move.\n"
    expect lines == ["There are no mailboxes to move."] + reading.changes()
    return
  }

  expect lines
    == reading.summary(offered)
      + reading.wave_lists()
      + reading.cuts()
      + reading.warnings()
      + reading.changes()
}

// Drops blank lines and indents, and puts a bar between a table's cells.
fn unpadded_lines(printed: Str) -> List<Text> {
  printed.lines()
    .filter(line => not line.is_empty())
    .map(
      line => line.split_text("  ")
        .map(cell => cell.trim())
        .filter(cell => not cell.is_empty())
        .join("|")
    )
}

fn read_waves(migration: Migration, lines: [Text]) -> List<Slot> {
  var found: List<Slot?> = List.filled(migration.mailboxes.size, none), current: Slot? = none
  for line in lines {
    if line.starts_with("Warnings") { break }
    if line.starts_with("Wave ") {
      current = migration.calendar.saturdays.find_where(saturday => line.contains("{saturday}"))
    }

    mailbox = migration.mailboxes.find_where(each => line.starts_with("{each.name}|")) else continue
    expect found[mailbox] is none
    found[mailbox] = current
  }

  found.map(slot => slot else panic("every mailbox is listed under one of the Saturdays"))
}

// `waves` has the slots that are used.
data Reading { migration: Migration, slot_of: List<Slot>, waves: List<Slot> }

fn Reading.date_of(self, mailbox: Size) -> Date { @migration.calendar.saturdays[@slot_of[mailbox]] }

fn Reading.is_on_pin(self, mailbox: Size) -> Bool {
  @migration.mailboxes[mailbox].pin == @date_of(mailbox)
}

fn Reading.members_on(self, saturday: Date) -> List<Size> {
  everyone: List<Size> = List.filled_by(@slot_of.size, each => each)
  everyone.filter(each => @date_of(each) == saturday)
}

fn Reading.broken_links(self) -> List<Link> {
  @migration.links.filter(
    link => @slot_of[link.user] != @slot_of[link.owner]
      and not model.is_between_moved(@migration, link)
  )
}

fn Reading.summary(self, offered: [Weekend]) -> List<Text> {
  dates = @waves.map(at => @migration.calendar.saturdays[at])
  (first, last) = (dates[0], dates[dates.size - 1])
  bytes = @migration.mailboxes.sum(mailbox => mailbox.load.bytes)
  var lines: List<Text> = [
    "Plan for {@slot_of.size.with_noun("mailbox", "mailboxes")}, {bytes} B in all",
    if dates.size == 1 { "Waves: 1 ({first})" } else { "Waves: {dates.size} ({first} to {last})" },
    "Links that break for a time: {@broken_links().size} of {@migration.links.size}",
  ]

  if @migration.is_replan {
    lines.push("Dates changed: {model.score(@migration, @slot_of).changed_dates}")
  }

  for weekend in offered {
    sunday = weekend.saturday.plus_days(1) else panic("that's a date")
    closing = @migration.calendar.blackouts.filter(
      blackout => blackout.period.first <= sunday and weekend.saturday <= blackout.period.last
    )
    expect closing.is_empty()
      or @members_on(weekend.saturday).all(each => model.has_moved(@migration, each))
    if closing.is_empty() or last <= weekend.saturday { continue }

    reasons = closing.map(blackout => blackout.reason).filter(reason => not reason.is_empty())
    why = if reasons.is_empty() { "" } else { " ({reasons.join("; ")})" }
    lines.push("Blacked out: weekend of {weekend.saturday}{why}")
  }

  lines
}

fn Reading.wave_lists(self) -> List<Text> {
  var lines = List<Text>()
  for earlier, at in @waves {
    saturday = @migration.calendar.saturdays[at]
    members = @members_on(saturday)
    load = model.load_of(@migration, members)
    totals = "{members.size.with_noun("mailbox", "mailboxes")}, {load.bytes} B"
    if model.has_moved(@migration, members[0]) {
      lines += ["Wave {earlier + 1}: weekend of {saturday} (moved)", totals]
    } else {
      Weekend { limit, .. } = @migration.calendar.open.first_where(
        open => open.saturday == saturday
      ) else panic("it's open")
      lines.push("Wave {earlier + 1}: weekend of {saturday}")
      lines.push(
        "{totals} of {limit.bytes} B, {load.tickets} of {limit.tickets.with_noun("ticket")}"
      )
    }

    rows = members.map(each => {
      mark = if @is_on_pin(each) { "|pinned" } else { "" }
      "{@migration.mailboxes[each].name}|{@migration.mailboxes[each].load.bytes} B{mark}"
    })

    lines += rows.sorted_by(row => row.lower_ascii())
  }

  lines
}

fn Reading.cuts(self) -> List<Text> {
  var lines = List<Text>()
  for members in model.groups(@slot_of.size, @migration.links) {
    if model.have_moved(@migration, members) { continue }

    var numbers = List<Text>()
    for earlier, at in @waves {
      if members.any(member => @slot_of[member] == at) { numbers.push("{earlier + 1}") }
    }

    is_too_big = model.is_too_big(@migration, members)
    if numbers.size == 1 and not is_too_big { continue }

    reason = if is_too_big {
      "Too big for any weekend"
    } else if members.any(member => @is_on_pin(member)) {
      "Fixed dates or a lack of room split it"
    } else if @migration.is_replan {
      "Earlier dates or a lack of room split it"
    } else {
      "No weekend had enough room left"
    }

    lines.push(title(@migration, members))
    lines.push("{reason}, so it moves in waves {numbers.join(", ")}.")
  }

  if not lines.is_empty() { lines.insert(0, "Linked groups that were cut") }
  lines
}

fn Reading.warnings(self) -> List<Text> {
  if @broken_links().is_empty() { return ["Warnings: none. Nobody loses access."] }

  var lines: List<Text> = ["Warnings", "Who|Loses access to|From|Until|Days|Uses a week"]
  in_order = @broken_links().sorted_by(
    link => (
      min(@slot_of[link.user], @slot_of[link.owner]),
      @migration.mailboxes[link.user].name.lower_ascii(),
    )
  )
  for link in in_order {
    (user, owner) = (@migration.mailboxes[link.user].name, @migration.mailboxes[link.owner].name)
    access = if link.access.is_empty() { "" } else { " ({link.access})" }
    dates = [@date_of(link.user), @date_of(link.owner)].sorted()
    days = dates[1].day_number() - dates[0].day_number()
    lines.push("{user}|{owner}{access}|{dates[0]}|{dates[1]}|{days}|{uses(link)}")
  }

  lines
}

fn Reading.changes(self) -> List<Text> {
  if not @migration.is_replan { return [] }

  var rows = @migration.dropped.map(row => "{row.name}|{row.saturday}|dropped")
  for position, mailbox in @migration.mailboxes {
    now = @date_of(position)
    if mailbox.status is :new { rows.push("{mailbox.name}|new|{now}") }
    if mailbox.status is :announced(was) and was != now { rows.push("{mailbox.name}|{was}|{now}") }
  }

  if rows.is_empty() { return ["Changes: none."] }
  ["Changes", "Mailbox|Was|Now"] + rows.sorted_by(row => row.lower_ascii())
}

fn Reading.saved_rows(self) -> List<Text> {
  var lines: List<Text> = ["mailbox,weekend,moved"]
  for saturday in @migration.calendar.saturdays {
    rows = @members_on(saturday).map(each => {
      moved = if model.has_moved(@migration, each) { "yes" } else { "" }
      "{@migration.mailboxes[each].name},{saturday},{moved}"
    })

    lines += rows.sorted_by(row => row.lower_ascii())
  }

  lines
}

fn title(migration: Migration, members: [Size]) -> Text {
  largest = members.sorted_by(member => -migration.mailboxes[member].load.bytes)[0]
  others = if members.size == 1 { "" } else { " and {(members.size - 1).with_noun("other")}" }
  load = model.load_of(migration, members)
  "{migration.mailboxes[largest].name}{others}: {load.bytes} B, {load.tickets.with_noun("ticket")}"
}

fn uses(link: Link) -> Text { "{F64(link.uses.units) / 100.0}" }

pub fn check_refusal(migration: Migration, offered: [Weekend], printed: Str) {
  expect model.best_score(migration) is none

  open = migration.calendar.open
  essential = migration.links.filter(link => link.is_essential and link.user != link.owner)
  stranded = essential.filter(
    link => model.has_moved(migration, link.user) != model.has_moved(migration, link.owner)
  )
  too_big = model.groups(migration.mailboxes.size, essential).filter(
    members => stranded.is_empty()
      and model.is_too_big(migration, members)
      and not model.have_moved(migration, members)
  )
  left = migration.mailboxes.filter(each => each.status is not :moved(_))
  missing = Load {
    bytes: left.sum(each => each.load.bytes) - open.sum(each => each.limit.bytes),
    tickets: left.sum(each => each.load.tickets) - open.sum(each => each.limit.tickets),
  }

  // Rule 6 holds whatever the reason. A group that's too big is named in the reason, or after it.
  (reason, rest) = printed.cut_text("\n\n")
  lines = unpadded_lines(reason)
  var to_cut = model.groups(migration.mailboxes.size, migration.links)
    .filter(
      members => not open.is_empty()
        and model.is_too_big(migration, members)
        and not model.have_moved(migration, members)
        and not too_big.has(members)
    )
    .map(members => title(migration, members))
  if not to_cut.is_empty() {
    to_cut.insert(0, "Linked groups that would have to be cut, as they're too big for any weekend")
  }

  // So does rule 16.
  closed = closed_pin_lines(migration, offered)
  has_other_reason = not stranded.is_empty()
    or open.is_empty()
    or not too_big.is_empty()
    or missing.bytes > 0
    or missing.tickets > 0
  also = if has_other_reason { led_by("Also, ", closed) } else { [] }
  expect unpadded_lines(rest else "") == also + to_cut

  advice = "Offer another weekend, or raise a limit."
  if not stranded.is_empty() {
    check_stranded(migration, stranded, lines)
  } else if open.is_empty() {
    when = if last_move(migration) is some(date) { "after the last move, on {date}, " } else { "" }
    expect lines == ["No plan: {when}no weekend is offered that isn't blacked out."]
  } else if not too_big.is_empty() {
    check_too_big(migration, too_big, essential, lines)
  } else if missing.bytes > 0 or missing.tickets > 0 {
    expect lines
      == ["No plan: all the open weekends together are short by {amount(missing)}.", advice]
  } else {
    bundles = model.groups(migration.mailboxes.size, essential)
    reasons = [
      closed,
      torn_lines(migration, bundles, essential),
      overfull_lines(migration, bundles),
    ]
    has_pins = left.any(each => each.pin is not none)
    no_fit: List<Text> = [
      "no arrangement of the mailboxes fits the weekends' limits.",
      if has_pins {
        "Offer another weekend, raise a limit, or change what's pinned."
      } else {
        advice
      },
    ]

    expect lines
      == led_by("No plan: ", reasons.first_where(each => not each.is_empty()) else no_fit)
  }
}

fn led_by(opening: Str, lines: [Text]) -> List<Text> {
  List.filled_by(lines.size, at => if at == 0 { "{opening}{lines[at]}" } else { lines[at] })
}

// Puts a heading and advice around the lines, if there are any.
fn framed(heading: Str, lines: [Text], advice: Str) -> List<Text> {
  if lines.is_empty() { return [] }

  var all: List<Text> = [heading]
  all += lines
  all.push(advice)
  all
}

fn last_move(migration: Migration) -> Date? {
  migration.mailboxes
    .filter_map(each => if each.status is :moved(saturday) { saturday } else { none })
    .max()
}

fn closed_pin_lines(migration: Migration, offered: [Weekend]) -> List<Text> {
  var lines = List<Text>()
  for mailbox in migration.mailboxes.filter(each => each.status is not :moved(_)) {
    pin = mailbox.pin else continue
    start = "{mailbox.name} is pinned to {pin}, which"
    if last_move(migration) is some(last) and pin <= last {
      lines.push("{start} isn't after the last move, on {last}")
    } else if not offered.any(weekend => weekend.saturday == pin) {
      lines.push("{start} isn't offered")
    } else if not migration.calendar.open.any(weekend => weekend.saturday == pin) {
      lines.push("{start} is blacked out")
    }
  }

  framed(
    "these mailboxes are pinned to weekends that aren't open.",
    lines,
    "Change these pins, or open those weekends.",
  )
}

fn pins_left(migration: Migration, members: [Size]) -> Set<Date> {
  left = members.filter(member => not model.has_moved(migration, member))
  Set.of(left.filter_map(member => migration.mailboxes[member].pin))
}

fn torn_lines(migration: Migration, bundles: [List<Size>], essential: [Link]) -> List<Text> {
  var lines = List<Text>()
  for members in bundles.filter(each => pins_left(migration, each).size > 1) {
    lines.push(title(migration, members))
    for mailbox in members.map(member => migration.mailboxes[member]) {
      if mailbox.pin is some(pin) { lines.push("{mailbox.name} is pinned to {pin}") }
    }

    lines += essential_lines(migration, members, essential)
  }

  framed(
    "these can't be split, and are pinned to different weekends.",
    lines,
    "Change a pin, or mark fewer links as essential.",
  )
}

fn overfull_lines(migration: Migration, bundles: [List<Size>]) -> List<Text> {
  var lines = List<Text>()
  for Weekend { saturday, limit } in migration.calendar.open {
    members = bundles.filter(each => pins_left(migration, each).has(saturday)).join([])
    load = model.load_of(migration, members)
    short = Load { bytes: load.bytes - limit.bytes, tickets: load.tickets - limit.tickets }
    if short.bytes <= 0 and short.tickets <= 0 { continue }

    lines.push("{saturday} is short by {amount(short)}.")
    rows = members.map(member => {
      each = migration.mailboxes[member]
      why = if each.pin == saturday { "pinned" } else { "held by an essential link" }
      "{each.name}|{each.load.bytes} B|{each.load.tickets.with_noun("ticket")}|{why}"
    })

    lines += rows.sorted_by(row => row.lower_ascii())
  }

  framed(
    "more is pinned to these weekends than they can take.",
    lines,
    "Raise their limits, or change some pins.",
  )
}

fn essential_lines(migration: Migration, members: [Size], essential: [Link]) -> List<Text> {
  essential.filter(each => members.has(each.user)).sorted_by(each => each.uses).map(link => {
    (user, owner) = (migration.mailboxes[link.user].name, migration.mailboxes[link.owner].name)
    "Essential: {user} uses {owner} ({uses(link)} a week)"
  })
}

fn check_stranded(migration: Migration, stranded: [Link], lines: [Text]) {
  var expected: List<Text> = ["No plan: only one end of these essential links has moved."]
  for link in stranded {
    (user, owner) = (migration.mailboxes[link.user].name, migration.mailboxes[link.owner].name)
    moved = if model.has_moved(migration, link.owner) { owner } else { user }
    expected.push("{user} uses {owner} ({uses(link)} a week), and only {moved} has moved")
  }

  expected.push("Mark these links as not essential, or correct which mailboxes have moved.")
  expect lines == expected
}

fn check_too_big(migration: Migration, bundles: [List<Size>], essential: [Link], lines: [Text]) {
  var expected: List<Text> = ["No plan: these can't be split, and are too big for any weekend."]
  for members in bundles {
    expected.push(title(migration, members))

    // Any weekend may be called the closest, unless another is short by less and by no more.
    load = model.load_of(migration, members)
    shortages = migration.calendar.open.map(open => Load {
      bytes: max(load.bytes - open.limit.bytes, 0),
      tickets: max(load.tickets - open.limit.tickets, 0),
    })

    named = migration.calendar.open.find_where(
      open => lines[expected.size].contains("{open.saturday}")
    ) else panic("the closest fit is an open weekend")
    short = shortages[named]
    expect shortages.all(
      other => other == short or other.bytes > short.bytes or other.tickets > short.tickets
    )
    expected.push(
      "The closest fit is {migration.calendar.open[named].saturday}, which is short by {amount(short)}."
    )

    expected += essential_lines(migration, members, essential)
  }

  expected.push("Raise a weekend's limits, shrink a mailbox, or mark fewer links as essential.")
  expect lines == expected
}

fn amount(short: Load) -> Text {
  (bytes, tickets) = ("{short.bytes} B", short.tickets.with_noun("ticket"))
  if short.tickets <= 0 {
    bytes
  } else if short.bytes <= 0 {
    tickets
  } else {
    "{bytes} and {tickets}"
  }
}
