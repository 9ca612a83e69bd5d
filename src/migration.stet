// Everything that the IT team supplies.
import time { Date }
import ./calendar { Calendar }
import ./links { Link }
import ./load { Load, is_packing }
import ./mailboxes { Mailbox }

// A row of the earlier plan for a mailbox that's no longer listed.
pub data Dropped { name: Text, saturday: Date }

pub data Migration { mailboxes: List<Mailbox>, links: List<Link>, calendar: Calendar }
  where every link in links { link.user < mailboxes.size and link.owner < mailboxes.size }

pub fn Migration.with_only_essential_links(self) -> Migration {
  Migration { ..self, links: @links.filter(link => link.is_essential) }
}

pub spec fn Migration.loads(self) -> List<Load> { @mailboxes.map(mailbox => mailbox.load) }

// Rules 1 to 4, for a position in the open weekends for each mailbox.
pub spec fn Migration.allows(self, weekend_of: [Size]) -> Bool {
  is_packing(@loads(), @calendar.limits(), weekend_of) and every link in @links {
    if link.is_essential { weekend_of[link.user] == weekend_of[link.owner] }
  }
}
