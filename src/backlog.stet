// What's left to decide, as the search sees it. The search knows nothing of the mailboxes that have
// moved or that a pin holds, and it numbers the weekends from the first one that's open.
import ./bookings { Bookings }
import ./calendar { Weekend }
import ./groups { Partition }
import ./migration { Migration }
import ./network { Network }
import ./placement { Placement }

// `left` has the positions of the mailboxes, and `nodes` divides those into the network's nodes.
// `pinned` has each mailbox that a pin holds, with its weekend. The `open` weekends' limits are
// what those leave.
pub type Backlog {
  left: List<Size>,
  nodes: Partition,
  pinned: List<(Size, Size)>,
  pub readonly network: Network,
  pub readonly open: List<Weekend>,
}

// Each part of `bundles` moves whole. `bookings` are for those, and have no conflict.
pub fn Backlog.new(migration: Migration, bundles: Partition, bookings: Bookings) -> Backlog {
  var left = List<Size>(), pinned = List<(Size, Size)>(), pins = List<Size?>()
  for mailbox in migration.left_to_move() {
    pin = bookings.pin_of[bundles.part_of[mailbox]]
    pins.push(pin)
    if pin is some(weekend) { pinned.push((mailbox, weekend)) } else { left.push(mailbox) }
  }

  var open = copy migration.calendar.open
  for at, edit weekend in open { weekend.limit = bookings.room[at] }
  nodes = Partition.by_label(left.map(mailbox => bundles.part_of[mailbox]))
  Backlog { network: Network.of(migration).around(pins).merged(nodes), left, nodes, pinned, open }
}

// `weekend_of` has a position in the calendar's Saturdays for each mailbox.
pub fn Backlog.placed(self, migration: Migration, weekend_of: [Size]) -> Placement {
  open: List<Size> = @left.map(mailbox => weekend_of[mailbox] - migration.calendar.past)
  var placement = Placement(@network, @open)
  for node, weekend in @nodes.per_part(open) { placement.put(@network, node, weekend) }
  placement
}

// Undoes `placed`, giving each of the other mailboxes the weekend that it moved on or is pinned to.
pub fn Backlog.weekends(self, migration: Migration, placement: Placement) -> List<Size> {
  var found = migration.earlier_weekends()
  for (mailbox, open) in @pinned { found[mailbox] = migration.calendar.past + open }
  for at, mailbox in @left {
    open = placement.weekend_of(@nodes.part_of[at]) else panic("every bundle is placed")
    found[mailbox] = migration.calendar.past + open
  }

  found.map(weekend => weekend else panic("the calendar has each moved mailbox's date"))
}
