// Migrations for tests to use.
import time { Date }
import ./calendar { Calendar, Weekend }
import ./links { Link }
import ./load { Load }
import ./mailboxes { Mailbox }
import ./migration { Migration }

// Week 0 is the weekend of 2027-03-06.
pub fn weekend(week: Int, bytes: Int, tickets: Int) -> Weekend {
  saturday = Date.read("2027-03-06")?.plus_days(7 * week) else panic("that's a date")
  Weekend { saturday, limit: Load { bytes, tickets } }
}

// The mailboxes are named m0, m1 and so on, and each raises one ticket.
pub fn migration(sizes: [Int], links: [Link], weekends: [Weekend]) -> Migration {
  mailboxes = List.filled_by(sizes.size, at => Mailbox {
    name: "m{at}",
    load: Load { bytes: sizes[at], tickets: 1 },
  })

  Migration { mailboxes, links, calendar: Calendar(weekends, []) }
}

pub fn link(user: Size, owner: Size, uses: Int) -> Link {
  Link { user, owner, uses: links.UsesPerWeek.units(100 * uses) }
}

pub fn essential(user: Size, owner: Size) -> Link {
  Link { user, owner, uses: 1, is_essential: true }
}
