// What's left to decide, as the search sees it. The search knows nothing of the mailboxes that have
// moved or that a pin holds, nor of the slots that are past.
import ./bookings { Bookings }
import ./calendar { Slot, Weekend }
import ./groups { Partition }
import ./migration { Migration }
import ./network { Network }
import ./placement { Placement }

// `left` has the positions of the mailboxes, and `nodes` divides those into the network's nodes.
// `pinned` has each mailbox that a pin holds, with its weekend. The `open` weekends' limits are
// what those leave.
pub type Backlog {
  left: List<Size>,
  nodes: Partition,
  pinned: List<(Size, Size)>,
  pub readonly network: Network,
  pub readonly open: List<Weekend>,
}

// Each part of `bundles` moves whole. `bookings` are for those, and have no conflict.
pub fn Backlog.new(migration: Migration, bundles: Partition, bookings: Bookings) -> Backlog {
  var left = List<Size>(), pinned = List<(Size, Size)>(), pins = List<Size?>()
  for mailbox in migration.left_to_move() {
    pin = bookings.pin_of[bundles.part_of[mailbox]]
    pins.push(pin)
    if pin is some(weekend) { pinned.push((mailbox, weekend)) } else { left.push(mailbox) }
  }

  var open = copy migration.calendar.open
  for at, edit weekend in open { weekend.limit = bookings.room[at] }
  nodes = Partition.by_label(left.map(mailbox => bundles.part_of[mailbox]))
  Backlog { network: Network.of(migration).around(pins).merged(nodes), left, nodes, pinned, open }
}

// `weekend_of` gives a weekend for each mailbox that the search can move.
pub fn Backlog.placed(self, weekend_of: fn(Size) -> Size) -> Placement {
  var placement = Placement(@network, @open)
  for node, weekend in @nodes.per_part(@left.map(mailbox => weekend_of(mailbox))) {
    placement.put(@network, node, weekend)
  }

  placement
}

pub fn Backlog.placed_in_slots(self, migration: Migration, slot_of: [Slot]) -> Placement {
  @placed(mailbox => {
    migration.calendar.weekend_of_slot(slot_of[mailbox]) else panic("what's left has an open slot")
  })
}

// Undoes `placed_in_slots`, giving each of the other mailboxes the slot that it moved in or is
// pinned to.
pub fn Backlog.slots(self, migration: Migration, placement: Placement) -> List<Slot> {
  calendar = migration.calendar
  var found = migration.earlier_slots()
  for (mailbox, weekend) in @pinned { found[mailbox] = calendar.slot_of_weekend(weekend) }
  for at, mailbox in @left {
    weekend = placement.weekend_of(@nodes.part_of[at]) else panic("every bundle is placed")
    found[mailbox] = calendar.slot_of_weekend(weekend)
  }

  found.map(slot => slot else panic("the calendar has each moved mailbox's date"))
}
