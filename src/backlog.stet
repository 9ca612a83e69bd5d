// What's left to move, as the search sees it. The search knows nothing of the mailboxes that have
// moved, and it numbers the weekends from the first one that's open.
import ./groups { Partition }
import ./migration { Migration }
import ./network { Network }
import ./placement { Placement }

// `left` has the positions of the mailboxes, and `nodes` divides those into the network's nodes.
pub type Backlog { left: List<Size>, nodes: Partition, pub readonly network: Network }

// Each part of `bundles` moves whole.
pub fn Backlog.new(migration: Migration, bundles: Partition) -> Backlog {
  left = migration.left_to_move()
  nodes = Partition.by_label(left.map(mailbox => bundles.part_of[mailbox]))
  Backlog { network: Network.of(migration).merged(nodes), left, nodes }
}

// `weekend_of` has a position in the calendar's Saturdays for each mailbox.
pub fn Backlog.placed(self, migration: Migration, weekend_of: [Size]) -> Placement {
  open: List<Size> = @left.map(mailbox => weekend_of[mailbox] - migration.calendar.past)
  var placement = Placement(@network, migration.calendar.open)
  for node, weekend in @nodes.per_part(open) { placement.put(@network, node, weekend) }
  placement
}

// Undoes `placed`, giving each moved mailbox the weekend that it moved on.
pub fn Backlog.weekends(self, migration: Migration, placement: Placement) -> List<Size> {
  var found = migration.earlier_weekends()
  for at, mailbox in @left {
    open = placement.weekend_of(@nodes.part_of[at]) else panic("every bundle is placed")
    found[mailbox] = migration.calendar.past + open
  }

  found.map(weekend => weekend else panic("the calendar has each moved mailbox's date"))
}
