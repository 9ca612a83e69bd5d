// A plan that keeps the rules. The planner only proposes a weekend for each mailbox: this module
// checks the proposal, and works out the waves and the warnings from it.
import time { Date }
import ./calendar { Weekend }
import ./links { Link }
import ./load { Load, Measure, amount, are_totals, share_at }
import ./mailboxes { Mailbox }
import ./migration { Migration }

// `members` are positions in the list of mailboxes.
pub data Wave { weekend: Weekend, members: List<Size>, load: Load }

pub fn Wave.by_name(self, migration: Migration) -> List<Mailbox> {
  @members
    .map(member => migration.mailboxes[member])
    .sorted_by(mailbox => mailbox.name.lower_ascii())
}

// A link doesn't work from the Saturday that one end moves until the Saturday that the other does.
pub data Outage { link: Link, from: Date, until: Date, days: Int }

// There's a wave for each open weekend, even if nothing moves then. `weekend_of` has the position
// of each mailbox's wave.
pub type Plan {
  pub readonly weekend_of: List<Size>,
  pub readonly waves: List<Wave>,
  pub readonly outages: List<Outage>,
}

// `weekend_of` has a position in the open weekends for each mailbox. Returns none if that breaks a
// rule.
pub fn Plan.checked(migration: Migration, weekend_of: [Size]) -> Plan? {
  spec mailboxes = migration.mailboxes
  spec weekends = migration.calendar.open

  // A proposal is only refused if it breaks a rule.
  claim (result is not none) == migration.allows(weekend_of)

  // Every mailbox moves exactly once, on an open weekend.
  claim if result is some(plan) {
    plan.weekend_of == weekend_of
      and weekend_of.size == mailboxes.size
      and plan.waves.size == weekends.size
      and every at in weekend_of { at < weekends.size }
  }

  claim if result is some(plan) {
    every at, wave in plan.waves {
      wave.weekend == weekends[at] and every mailbox in 0..mailboxes.size {
        wave.members.count(each => each == mailbox) == if weekend_of[mailbox] == at { 1 } else { 0 }
      }
    }
  }

  // No weekend goes over either of its limits.
  claim if result is some(plan) {
    every wave in plan.waves {
      is_total(wave.load, wave.members, mailboxes)
        and wave.load.bytes <= wave.weekend.limit.bytes
        and wave.load.tickets <= wave.weekend.limit.tickets
    }
  }

  // No essential link is split.
  claim if result is not none {
    every link in migration.links {
      if link.is_essential { weekend_of[link.user] == weekend_of[link.owner] }
    }
  }

  // There's one warning for each split link and for no other, with the dates that its ends move.
  claim if result is some(plan) {
    plan.outages.map(outage => outage.link)
      == migration.links.filter(link => weekend_of[link.user] != weekend_of[link.owner])
  }

  claim if result is some(plan) {
    every outage in plan.outages {
      spans(
        outage,
        weekends[weekend_of[outage.link.user]].saturday,
        weekends[weekend_of[outage.link.owner]].saturday,
      )
    }
  }

  // Nobody is told that they'll lose access for no time at all.
  claim if result is some(plan) {
    every outage in plan.outages { outage.days > 0 }
  }

  if weekend_of.size != migration.mailboxes.size { return none }
  if weekend_of.any(at => at >= migration.calendar.open.size) { return none }

  waves = gather_waves(migration.mailboxes, migration.calendar.open, weekend_of)
  if not waves.all(wave => wave.load.fits(wave.weekend.limit)) { return none }

  split = migration.links.filter(link => weekend_of[link.user] != weekend_of[link.owner])
  if split.any(link => link.is_essential) { return none }

  outages = split.map(
    link => outage_between(
      link,
      migration.calendar.open[weekend_of[link.user]].saturday,
      migration.calendar.open[weekend_of[link.owner]].saturday,
    )
  )
  Plan { weekend_of, waves, outages }
}

pub spec fn is_total(load: Load, members: [Size], mailboxes: [Mailbox]) -> Bool {
  every member in members { member < mailboxes.size }
    and load.bytes == members.sum(member => (mailboxes.get(member)?.load.bytes else 0))
    and load.tickets == members.sum(member => (mailboxes.get(member)?.load.tickets else 0))
}

pub spec fn spans(outage: Outage, one: Date, other: Date) -> Bool {
  outage.from.day_number() == min(one.day_number(), other.day_number())
    and outage.until.day_number() == max(one.day_number(), other.day_number())
    and outage.days == (one.day_number() - other.day_number()).abs()
}

fn gather_waves(mailboxes: [Mailbox], weekends: [Weekend], weekend_of: [Size]) -> List<Wave> {
  require weekend_of.size == mailboxes.size
  claim result.size == weekends.size
  claim every at, wave in result {
    wave.weekend == weekends[at] and is_total(wave.load, wave.members, mailboxes)
  }

  claim every at, wave in result {
    every mailbox in 0..mailboxes.size {
      wave.members.count(each => each == mailbox) == if weekend_of[mailbox] == at { 1 } else { 0 }
    }
  }

  claim are_totals(
    result.map(wave => wave.load),
    mailboxes.map(mailbox => mailbox.load),
    weekend_of,
  )

  var waves = weekends.map(weekend => Wave { weekend, members: [], load: Load {} })
  for position, mailbox in mailboxes {
    invariant every at, wave in waves {
      every other in 0..mailboxes.size {
        wave.members.count(each => each == other)
          == if other < position and weekend_of[other] == at { 1 } else { 0 }
      }
    }

    invariant every at, wave in waves {
      every measure: Measure {
        amount(wave.load, measure) == range_list(0, position)
          .sum(item => share_at(mailboxes.map(each => each.load), weekend_of, at, measure, item))
      }
    }

    edit chosen = waves[weekend_of[position]]
    chosen.members.push(position)
    chosen.load = chosen.load.plus(mailbox.load)
  }

  waves
}

fn outage_between(link: Link, one: Date, other: Date) -> Outage {
  (from, until) = if one.day_number() <= other.day_number() { (one, other) } else { (other, one) }
  Outage { link, from, until, days: time.days_between(from, until) }
}
