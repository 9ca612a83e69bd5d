// Finds what differs between a plan and the earlier one.
import time { Date }
import ./mailboxes { Mailbox }
import ./migration { Migration }
import ./plan { Plan }

// A new mailbox has no `was`, and a dropped one has no `now`.
pub data Change { name: Text, was: Date?, now: Date? }

// New and dropped mailboxes aren't changed dates.
pub fn Change.is_changed_date(self) -> Bool { @was is not none and @now is not none }

pub fn find(migration: Migration, plan: Plan) -> List<Change> {
  proved require plan.slot_of.size == migration.mailboxes.size
  proved require every slot in plan.slot_of { slot < plan.waves.size }

  // Rule 14. Every changed, new and dropped mailbox is listed, and no date that stayed is.
  claim every position, mailbox in migration.mailboxes {
    now = plan.waves[plan.slot_of[position]].saturday
    mailbox.status == :announced(now)
      or mailbox.status == :moved(now)
      or any change in result { describes(change, mailbox, now) }
  }

  claim every row in migration.dropped {
    result.has(Change { name: row.name, was: row.saturday, now: none })
  }

  claim every change in result { change.was != change.now }
  claim every change in result {
    if change.now is none {
      any row in migration.dropped { change.name == row.name and change.was == row.saturday }
    } else {
      any position, mailbox in migration.mailboxes {
        describes(change, mailbox, plan.waves[plan.slot_of[position]].saturday)
      }
    }
  }

  var found = migration.dropped.map(row => Change { name: row.name, was: row.saturday, now: none })
  for position, mailbox in migration.mailboxes {
    (was, now) = (mailbox.earlier_date(), plan.waves[plan.slot_of[position]].saturday)
    if was != now { found.push(Change { name: mailbox.name, was, now }) }
  }

  found
}

spec fn describes(change: Change, mailbox: Mailbox, now: Date) -> Bool {
  change.name == mailbox.name and change.now == now and match mailbox.status {
    :new => change.was is none
    :announced(saturday) | :moved(saturday) => change.was == saturday
  }
}
