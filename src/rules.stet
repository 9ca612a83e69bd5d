// What NOTES.md's rules say of a finished plan. They're worded by who is listed in which wave, as
// the IT team sees it, and not by the proposal that the plan was made from.
import ./calendar { Slot, falls_on }
import ./links { Link }
import ./migration { Migration }
import ./plan { Plan, is_dated, is_total, spans }

pub spec fn are_kept(migration: Migration, plan: Plan) -> Bool {
  moves_each_once(migration, plan)
    and stays_within_limits(migration, plan)
    and keeps_essential_links(migration, plan)
    and avoids_blackouts(migration, plan)
    and warns_of_each_loss(migration, plan)
    and leaves_the_moved_alone(migration, plan)
    and keeps_pins(migration, plan)
}

// Rule 1.
pub spec fn moves_each_once(migration: Migration, plan: Plan) -> Bool {
  plan.slot_of.size == migration.mailboxes.size and every mailbox, home in plan.slot_of {
    home < plan.waves.size and is_only_in(plan, mailbox, home)
  }
}

pub spec fn is_only_in(plan: Plan, mailbox: Int, home: Int) -> Bool {
  every slot, wave in plan.waves {
    wave.members.count(each => each == mailbox) == if slot == home { 1 } else { 0 }
  }
}

// Rule 2. No weekend has two waves, which would double its limits.
pub spec fn stays_within_limits(migration: Migration, plan: Plan) -> Bool {
  plan.waves.size == migration.calendar.saturdays.size and every slot, wave in plan.waves {
    is_dated(wave, migration.calendar, slot)
      and is_total(wave.load, wave.members, migration.mailboxes)
      and if wave.limit is some(limit) {
        wave.load.bytes <= limit.bytes and wave.load.tickets <= limit.tickets
      }
  }
}

// Rule 3.
pub spec fn keeps_essential_links(migration: Migration, plan: Plan) -> Bool {
  every link in migration.links {
    every wave in plan.waves {
      if link.is_essential and not is_between_moved(migration, link) {
        wave.members.has(link.user) == wave.members.has(link.owner)
      }
    }
  }
}

// Rule 4. What's left to move is in a wave that has an open weekend's date and limits.
pub spec fn avoids_blackouts(migration: Migration, plan: Plan) -> Bool {
  every position, mailbox in migration.mailboxes {
    every slot, wave in plan.waves {
      if wave.members.has(position) and mailbox.status is not :moved(_) {
        migration.calendar.open.get(slot - migration.calendar.past) is some(weekend)
          and wave.saturday == weekend.saturday
          and wave.limit == weekend.limit
          and every blackout in migration.calendar.blackouts {
            not falls_on(blackout.period, weekend)
          }
      }
    }
  }
}

// Rule 5.
pub spec fn warns_of_each_loss(migration: Migration, plan: Plan) -> Bool {
  plan.outages.map(outage => outage.link) == migration.links.filter(
    link => are_apart(plan, link.user, link.owner) and not is_between_moved(migration, link)
  )
    and every outage in plan.outages {
      every users in plan.waves {
        every owners in plan.waves {
          if users.members.has(outage.link.user) and owners.members.has(outage.link.owner) {
            spans(outage, users.saturday, owners.saturday)
          }
        }
      }
    }
}

// Rule 13.
pub spec fn leaves_the_moved_alone(migration: Migration, plan: Plan) -> Bool {
  every position, mailbox in migration.mailboxes {
    every wave in plan.waves {
      if wave.members.has(position) {
        if mailbox.status is :moved(saturday) {
          wave.saturday == saturday and wave.limit is none
        } else {
          every other in migration.mailboxes {
            if other.status is :moved(saturday) {
              saturday.day_number() < wave.saturday.day_number()
            }
          }
        }
      }
    }
  }
}

// Rule 16.
pub spec fn keeps_pins(migration: Migration, plan: Plan) -> Bool {
  every position, mailbox in migration.mailboxes {
    every wave in plan.waves {
      if wave.members.has(position) and mailbox.status is not :moved(_) {
        if mailbox.pin is some(saturday) { wave.saturday == saturday }
      }
    }
  }
}

spec fn is_between_moved(migration: Migration, link: Link) -> Bool {
  migration.mailboxes.get(link.user)?.status is some(:moved(_))
    and migration.mailboxes.get(link.owner)?.status is some(:moved(_))
}

pub spec fn are_apart(plan: Plan, one: Size, other: Size) -> Bool {
  any wave in plan.waves { wave.members.has(one) and not wave.members.has(other) }
}

// A plan that lists each mailbox under its proposed slot has the same neighbors as the proposal.
pub proof fn follows_proposal(plan: Plan, slot_of: [Slot]) {
  require every slot in slot_of { slot < plan.waves.size }
  require every slot, wave in plan.waves {
    every mailbox in 0..slot_of.size {
      wave.members.count(each => each == mailbox) == if slot_of[mailbox] == slot { 1 } else { 0 }
    }
  }

  claim every slot, wave in plan.waves {
    every mailbox in 0..slot_of.size { wave.members.has(mailbox) == (slot_of[mailbox] == slot) }
  }

  claim every one in 0..slot_of.size {
    every other in 0..slot_of.size {
      are_apart(plan, one, other) == (slot_of[one] != slot_of[other])
    }
  }

  claim every mailbox in 0..slot_of.size { is_only_in(plan, mailbox, slot_of[mailbox]) }

  prove every mailbox in 0..slot_of.size { plan.waves[slot_of[mailbox]].members.has(mailbox) }
}
