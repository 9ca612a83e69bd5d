// Everything that the IT team supplies.
import ./calendar { Calendar }
import ./links { Link }
import ./mailboxes { Mailbox }

pub data Migration { mailboxes: List<Mailbox>, links: List<Link>, calendar: Calendar }
  where every link in links { link.user < mailboxes.size and link.owner < mailboxes.size }
