// A plan that keeps the rules. The planner only proposes a slot for each mailbox: this module
// checks the proposal, and works out the waves and the warnings from it.
import time { Date }
import ./calendar { Calendar, Slot }
import ./links { Link }
import ./load { Load, Measure, amount, are_totals, share_at }
import ./mailboxes { Mailbox }
import ./migration { Migration }

// `members` are positions in the list of mailboxes. A wave that has moved has no limit.
pub data Wave { saturday: Date, limit: Load?, members: List<Size>, load: Load }

pub fn Wave.by_name(self, migration: Migration) -> List<Mailbox> {
  @members
    .map(member => migration.mailboxes[member])
    .sorted_by(mailbox => mailbox.name.lower_ascii())
}

// A link doesn't work from the Saturday that one end moves until the Saturday that the other does.
pub data Outage { link: Link, from: Date, until: Date, days: Int }

// There's a wave for each of the calendar's slots, even if nothing moves then. `slot_of` has each
// mailbox's.
pub type Plan {
  pub readonly slot_of: List<Slot>,
  pub readonly waves: List<Wave>,
  pub readonly outages: List<Outage>,
}

// `slot_of` has a slot for each mailbox. Returns none if that breaks a rule.
pub fn Plan.checked(migration: Migration, slot_of: [Slot]) -> Plan? {
  spec mailboxes = migration.mailboxes
  spec saturdays = migration.calendar.saturdays

  // A proposal is only refused if it breaks a rule.
  claim (result is not none) == migration.allows(slot_of)

  // Every mailbox moves exactly once, on an open weekend unless it has moved already.
  claim if result is some(plan) {
    plan.slot_of == slot_of
      and slot_of.size == mailboxes.size
      and plan.waves.size == saturdays.size
      and every slot in slot_of { slot < saturdays.size }
  }

  claim if result is some(plan) {
    every slot, wave in plan.waves {
      is_dated(wave, migration.calendar, slot) and every mailbox in 0..mailboxes.size {
        wave.members.count(each => each == mailbox) == if slot_of[mailbox] == slot { 1 } else { 0 }
      }
    }
  }

  // No weekend goes over either of its limits.
  claim if result is some(plan) {
    every wave in plan.waves {
      is_total(wave.load, wave.members, mailboxes)
        and if wave.limit is some(limit) {
          wave.load.bytes <= limit.bytes and wave.load.tickets <= limit.tickets
        }
    }
  }

  // No essential link is split, unless it's too late to help that.
  claim if result is not none {
    every link in migration.links {
      if link.is_essential and not migration.has_both_ends_moved(link) {
        slot_of[link.user] == slot_of[link.owner]
      }
    }
  }

  // There's one warning for each split link with an end that's left to move, and for no other, with
  // the dates that its ends move.
  claim if result is some(plan) {
    plan.outages.map(outage => outage.link) == migration.links.filter(
      link => slot_of[link.user] != slot_of[link.owner] and not migration.has_both_ends_moved(link)
    )
  }

  claim if result is some(plan) {
    every outage in plan.outages {
      spans(outage, saturdays[slot_of[outage.link.user]], saturdays[slot_of[outage.link.owner]])
    }
  }

  // Nobody is told that they'll lose access for no time slot all.
  claim if result is some(plan) {
    every outage in plan.outages { outage.days > 0 }
  }

  if slot_of.size != migration.mailboxes.size { return none }
  for position, mailbox in migration.mailboxes {
    if not migration.calendar.admits(mailbox, slot_of[position]) { return none }
  }

  waves = gather_waves(migration.mailboxes, migration.calendar, slot_of)
  if waves.any(wave => wave.limit is some(limit) and not wave.load.fits(limit)) { return none }

  split = migration.links.filter(
    link => slot_of[link.user] != slot_of[link.owner] and not migration.has_both_ends_moved(link)
  )
  if split.any(link => link.is_essential) { return none }

  outages = split.map(
    link => outage_between(
      link,
      migration.calendar.saturdays[slot_of[link.user]],
      migration.calendar.saturdays[slot_of[link.owner]],
    )
  )
  Plan { slot_of, waves, outages }
}

// The wave has the date and any limits of this slot.
pub spec fn is_dated(wave: Wave, calendar: Calendar, slot: Int) -> Bool {
  calendar.saturdays.get(slot) == wave.saturday
    and wave.limit == calendar.open.get(slot - calendar.past)?.limit
}

pub spec fn is_total(load: Load, members: [Size], mailboxes: [Mailbox]) -> Bool {
  every member in members { member < mailboxes.size }
    and load.bytes == members.sum(member => (mailboxes.get(member)?.load.bytes else 0))
    and load.tickets == members.sum(member => (mailboxes.get(member)?.load.tickets else 0))
}

pub spec fn spans(outage: Outage, one: Date, other: Date) -> Bool {
  outage.from.day_number() == min(one.day_number(), other.day_number())
    and outage.until.day_number() == max(one.day_number(), other.day_number())
    and outage.days == (one.day_number() - other.day_number()).abs()
}

fn gather_waves(mailboxes: [Mailbox], calendar: Calendar, slot_of: [Slot]) -> List<Wave> {
  require slot_of.size == mailboxes.size
  claim result.size == calendar.saturdays.size
  claim every slot, wave in result {
    is_dated(wave, calendar, slot) and is_total(wave.load, wave.members, mailboxes)
  }

  claim every slot, wave in result {
    every mailbox in 0..mailboxes.size {
      wave.members.count(each => each == mailbox) == if slot_of[mailbox] == slot { 1 } else { 0 }
    }
  }

  claim are_totals(result.map(wave => wave.load), mailboxes.map(mailbox => mailbox.load), slot_of)

  var waves = List.filled_by(calendar.saturdays.size, slot => Wave {
    saturday: calendar.saturdays[slot],
    limit: calendar.limit_of_slot(slot),
    members: [],
    load: Load {},
  })

  for position, mailbox in mailboxes {
    invariant every slot, wave in waves {
      every other in 0..mailboxes.size {
        wave.members.count(each => each == other)
          == if other < position and slot_of[other] == slot { 1 } else { 0 }
      }
    }

    invariant every slot, wave in waves {
      every measure: Measure {
        amount(wave.load, measure) == range_list(0, position)
          .sum(item => share_at(mailboxes.map(each => each.load), slot_of, slot, measure, item))
      }
    }

    edit chosen = waves[slot_of[position]]
    chosen.members.push(position)
    chosen.load = chosen.load.plus(mailbox.load)
  }

  waves
}

fn outage_between(link: Link, one: Date, other: Date) -> Outage {
  (from, until) = if one.day_number() <= other.day_number() { (one, other) } else { (other, one) }
  Outage { link, from, until, days: time.days_between(from, until) }
}
