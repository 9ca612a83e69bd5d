// The spec's rules, written out slowly and with nothing of the planner's. Each `weekend_of` has a
// position in the open weekends for each mailbox, or for just the first few.
import time
import ./links { Link }
import ./load { Load }
import ./migration { Migration }

pub fn keeps_rules(migration: Migration, weekend_of: [Size]) -> Bool {
  for at, open in migration.calendar.open {
    var bytes = 0, tickets = 0
    for position, chosen in weekend_of {
      if chosen != at { continue }
      bytes += migration.mailboxes[position].load.bytes
      tickets += migration.mailboxes[position].load.tickets
    }

    if bytes > open.limit.bytes or tickets > open.limit.tickets { return false }
  }

  migration.links.all(
    link => not link.is_essential
      or max(link.user, link.owner) >= weekend_of.size
      or weekend_of[link.user] == weekend_of[link.owner]
  )
}

// A link with an end that isn't placed yet isn't broken.
fn weeks_broken(migration: Migration, weekend_of: [Size], link: Link) -> Int {
  if max(link.user, link.owner) >= weekend_of.size { return 0 }

  weekends = migration.calendar.open
  days = time.days_between(
    weekends[weekend_of[link.user]].saturday,
    weekends[weekend_of[link.owner]].saturday,
  )
  days.abs() / 7
}

// Lower is better, and each field only settles a tie in those before it. Uses are in hundredths.
pub data Score { lost_uses: Int, unused_weeks: Int, last_weekend: Int }

Score is Ordered

pub fn score(migration: Migration, weekend_of: [Size]) -> Score {
  var lost_uses = 0, unused_weeks = 0
  for link in migration.links {
    weeks = weeks_broken(migration, weekend_of, link)
    lost_uses += link.uses.units * weeks
    if link.uses == 0 { unused_weeks += weeks }
  }

  Score { lost_uses, unused_weeks, last_weekend: weekend_of.max() else 0 }
}

// The part of the score that broken links make.
pub fn loss(migration: Migration, weekend_of: [Size]) -> (Int, Int) {
  Score { lost_uses, unused_weeks, .. } = score(migration, weekend_of)
  (lost_uses, unused_weeks)
}

// Tries every weekend for every mailbox. Returns none if no plan keeps the rules.
pub fn best_score(migration: Migration) -> Score? { best_after(migration, [], none) }

// Placing more mailboxes can't mend a rule or lower a score, so a start that's no good is dropped.
fn best_after(migration: Migration, start: [Size], best_so_far: Score?) -> Score? {
  if not keeps_rules(migration, start) { return best_so_far }

  reached = score(migration, start)
  if best_so_far is some(known) and known <= reached { return known }
  if start.size == migration.mailboxes.size { return reached }

  var best = best_so_far
  for at in 0..migration.calendar.open.size { best = best_after(migration, start + [at], best) }
  best
}

// The mailboxes that some chain of these links joins, in the order of each group's first mailbox.
pub fn groups(mailbox_count: Size, links: [Link]) -> List<List<Size>> {
  everyone: List<Size> = List.filled_by(mailbox_count, at => at)
  var first_of = copy everyone
  while links.first_where(link => first_of[link.user] != first_of[link.owner]) is some(link) {
    first = min(first_of[link.user], first_of[link.owner])
    (first_of[link.user], first_of[link.owner]) = (first, first)
  }

  everyone
    .map(first => everyone.filter(member => first_of[member] == first))
    .filter(members => not members.is_empty())
}

pub fn load_of(migration: Migration, members: [Size]) -> Load {
  Load {
    bytes: members.sum(member => migration.mailboxes[member].load.bytes),
    tickets: members.sum(member => migration.mailboxes[member].load.tickets),
  }
}

pub fn is_too_big(migration: Migration, members: [Size]) -> Bool {
  load = load_of(migration, members)
  migration.calendar.open.all(
    open => load.bytes > open.limit.bytes or load.tickets > open.limit.tickets
  )
}
