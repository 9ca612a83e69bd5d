// Migrations for tests to use.
import time { Date }
import ./calendar { Calendar, Weekend }
import ./links { Link }
import ./load { Load }
import ./mailboxes { Mailbox }
import ./migration { Migration }

// Week 0 is the weekend of 2027-03-06.
pub fn weekend(week: Int, bytes: Int, tickets: Int) -> Weekend {
  saturday = Date.read("2027-03-06")?.plus_days(7 * week) else panic("that's a date")
  Weekend { saturday, limit: Load { bytes, tickets } }
}

// The mailboxes are named m0, m1 and so on, and each raises one ticket.
pub fn migration(sizes: [Int], links: [Link], weekends: [Weekend]) -> Migration {
  mailboxes = List.filled_by(sizes.size, at => Mailbox {
    name: "m{at}",
    load: Load { bytes: sizes[at], tickets: 1 },
  })

  Migration { mailboxes, links, calendar: Calendar(weekends, []) }
}

pub fn link(user: Size, owner: Size, uses: Int) -> Link {
  Link { user, owner, uses: links.UsesPerWeek.units(100 * uses) }
}

pub fn essential(user: Size, owner: Size) -> Link {
  Link { user, owner, uses: 1, is_essential: true }
}

// Few mailboxes and small numbers, so that links overlap and limits matter.
pub type Position = Int where 0 <= it < 6
pub type Small = Int where 0 <= it <= 5
pub data DrawnLink { user: Position, owner: Position, uses: Small, kind: Small }
pub data DrawnWeekend { weeks_skipped: Small, bytes: Small, tickets: Small }

pub data Drawn { sizes: [Small; 6], links: List<DrawnLink>, weekends: [DrawnWeekend; 3] }

pub fn Drawn.migration(self) -> Migration {
  var weekends = List<Weekend>(), week = 0
  for drawn in @weekends {
    weekends.push(weekend(week, 4 + 2 * drawn.bytes, 1 + drawn.tickets))
    week += 1 + drawn.weeks_skipped
  }

  drawn_links = @links.first_items(10).map(drawn => Link {
    ..link(drawn.user, drawn.owner, drawn.uses),
    is_essential: drawn.kind == 3,
  })

  migration(@sizes.map(size => Int(size)), drawn_links, weekends)
}

// The uses that are lost, in hundredths, with an unused link counted as one hundredth a week.
pub fn lost_uses(given: Migration, weekend_of: [Size]) -> Int {
  weekends = given.calendar.open
  given.links.sum(each => {
    days = time.days_between(
      weekends[weekend_of[each.user]].saturday,
      weekends[weekend_of[each.owner]].saturday,
    )
    max(each.uses.units, 1) * days.abs() / 7
  })
}
