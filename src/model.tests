// The spec's rules, written out slowly and with nothing of the planner's. Each `slot_of` has a
// slot for each mailbox, or for just the first few.
import time
import ./calendar { Slot }
import ./links { Link }
import ./load { Load }
import ./migration { Migration }

pub fn has_moved(migration: Migration, mailbox: Size) -> Bool {
  migration.mailboxes[mailbox].status is :moved(_)
}

pub fn have_moved(migration: Migration, members: [Size]) -> Bool {
  members.all(member => has_moved(migration, member))
}

pub fn is_between_moved(migration: Migration, link: Link) -> Bool {
  has_moved(migration, link.user) and has_moved(migration, link.owner)
}

fn may_move_on(migration: Migration, mailbox: Size, date: time.Date) -> Bool {
  if migration.mailboxes[mailbox].status is :moved(saturday) { return date == saturday }
  if migration.mailboxes[mailbox].pin is some(pin) and date != pin { return false }

  migration.calendar.open.any(open => open.saturday == date)
    and not migration.mailboxes.any(other => other.status is :moved(saturday) and date <= saturday)
}

pub fn keeps_rules(migration: Migration, slot_of: [Slot]) -> Bool {
  saturdays = migration.calendar.saturdays
  for position, chosen in slot_of {
    if not may_move_on(migration, position, saturdays[chosen]) { return false }
  }

  for open in migration.calendar.open {
    var bytes = 0, tickets = 0
    for position, chosen in slot_of {
      if saturdays[chosen] != open.saturday { continue }
      bytes += migration.mailboxes[position].load.bytes
      tickets += migration.mailboxes[position].load.tickets
    }

    if bytes > open.limit.bytes or tickets > open.limit.tickets { return false }
  }

  migration.links.all(
    link => not link.is_essential
      or is_between_moved(migration, link)
      or max(link.user, link.owner) >= slot_of.size
      or slot_of[link.user] == slot_of[link.owner]
  )
}

// A link with an end that isn't placed yet isn't broken.
fn weeks_broken(migration: Migration, slot_of: [Slot], link: Link) -> Int {
  if max(link.user, link.owner) >= slot_of.size { return 0 }
  if is_between_moved(migration, link) { return 0 }

  saturdays = migration.calendar.saturdays
  days = time.days_between(saturdays[slot_of[link.user]], saturdays[slot_of[link.owner]])
  days.abs() / 7
}

// Lower is better, and each field only settles a tie in those before it. Uses are in hundredths,
// and each changed date counts as 10 whole ones.
pub data Score { lost_uses: Int, changed_dates: Int, unused_weeks: Int, last_slot: Int }

Score is Ordered

pub fn score(migration: Migration, slot_of: [Slot]) -> Score {
  var lost_uses = 0, unused_weeks = 0
  for link in migration.links {
    weeks = weeks_broken(migration, slot_of, link)
    lost_uses += link.uses.units * weeks
    if link.uses == 0 { unused_weeks += weeks }
  }

  var changed_dates = 0
  for position, chosen in slot_of {
    :announced(saturday) = migration.mailboxes[position].status else continue
    if saturday != migration.calendar.saturdays[chosen] { changed_dates += 1 }
  }

  lost_uses += 1000 * changed_dates
  Score { lost_uses, changed_dates, unused_weeks, last_slot: slot_of.max() else 0 }
}

// The part of the score that broken links make.
pub fn loss(migration: Migration, slot_of: [Slot]) -> (Int, Int) {
  Score { lost_uses, unused_weeks, .. } = score(migration, slot_of)
  (lost_uses, unused_weeks)
}

// Tries every weekend for every mailbox. Returns none if no plan keeps the rules.
pub fn best_score(migration: Migration) -> Score? {
  if announced_plan(migration) is some(slot_of) { return score(migration, slot_of) }

  best_after(migration, [], none)
}

// If no mailbox is new, and the announced dates keep every rule, they are the plan.
pub fn announced_plan(migration: Migration) -> List<Slot>? {
  var slot_of = List<Slot>()
  for mailbox in migration.mailboxes {
    (:announced(saturday) | :moved(saturday)) = mailbox.status else return none
    slot_of.push(try migration.calendar.saturdays.find(saturday))
  }

  if keeps_rules(migration, slot_of) { slot_of } else { none }
}

// Placing more mailboxes can't mend a rule or lower a score, so a start that's no good is dropped.
fn best_after(migration: Migration, start: [Slot], best_so_far: Score?) -> Score? {
  if not keeps_rules(migration, start) { return best_so_far }

  reached = score(migration, start)
  if best_so_far is some(known) and known <= reached { return known }
  if start.size == migration.mailboxes.size { return reached }

  var best = best_so_far
  for at in 0..migration.calendar.saturdays.size {
    best = best_after(migration, start + [at], best)
  }

  best
}

// The best score that a plan's own waves can get on any weekends, whole and in the same order.
pub fn best_score_of_waves(migration: Migration, slot_of: [Slot]) -> Score? {
  used = Set.of(slot_of).keys().sorted()
  wave_of: List<Size> = slot_of.map(at => used.find(at) else panic("it's used"))
  choices(used.size, migration.calendar.saturdays.size)
    .map(chosen => wave_of.map(wave => chosen[wave]))
    .filter(redated => keeps_rules(migration, redated))
    .map(redated => score(migration, redated))
    .min()
}

// Every way to pick `count` of the numbers below `end`, each in rising order.
fn choices(count: Size, end: Size) -> List<List<Size>> {
  if count == 0 { return [[]] }
  if count > end { return [] }

  choices(count, end - 1) + choices(count - 1, end - 1).map(rest => rest + [end - 1])
}

// The mailboxes that some chain of these links joins, in the order of each group's first mailbox.
pub fn groups(mailbox_count: Size, links: [Link]) -> List<List<Size>> {
  everyone: List<Size> = List.filled_by(mailbox_count, at => at)
  var first_of = copy everyone
  while links.first_where(link => first_of[link.user] != first_of[link.owner]) is some(link) {
    first = min(first_of[link.user], first_of[link.owner])
    (first_of[link.user], first_of[link.owner]) = (first, first)
  }

  everyone
    .map(first => everyone.filter(member => first_of[member] == first))
    .filter(members => not members.is_empty())
}

pub fn load_of(migration: Migration, members: [Size]) -> Load {
  Load {
    bytes: members.sum(member => migration.mailboxes[member].load.bytes),
    tickets: members.sum(member => migration.mailboxes[member].load.tickets),
  }
}

pub fn is_too_big(migration: Migration, members: [Size]) -> Bool {
  load = load_of(migration, members)
  migration.calendar.open.all(
    open => load.bytes > open.limit.bytes or load.tickets > open.limit.tickets
  )
}
