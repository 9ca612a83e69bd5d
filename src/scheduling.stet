// One run of the search, from the files as they were read to a slot for each mailbox.
import ./backlog { Backlog }
import ./bookings { Bookings }
import ./calendar { Slot }
import ./groups { Partition }
import ./impossibility { has_no_fit }
import ./load { Load, has_no_negative, has_no_packing }
import ./migration { Migration }
import ./obstacle { Obstacle, is_accurate, plain_obstacle }
import ./packing
import ./pin_shortcut
import ./search { Search }

// This is a second or two of work.
const max_packing_steps = 200_000_000

// Returns a slot for each mailbox. Each part of `bundles` moves whole, and has to in `to_beat`. The
// result is no worse than that. Unless there's an obstacle that takes no search to find, it tries:
// 1. the pins' shortcut,
// 2. the general search's attempts, and then
// 3. a packing that has no thought for links.
pub fn choose_slots(
  migration: Migration,
  bundles: Partition,
  to_beat: List<Slot>?,
  tries: Int,
) -> List<Slot> {
  proved require bundles.part_of.size == migration.mailboxes.size
  claim if fails and not fails :none_found { has_no_fit(migration, bundles.part_of) }
  claim if fails Obstacle(obstacle) { is_accurate(obstacle, migration, bundles.groups(migration)) }

  if bundles.count == 0 { return [] }

  parts = bundles.groups(migration)
  proof impossibility.parts_stand_for_mailboxes(migration, bundles, parts)
  if plain_obstacle(parts, migration.calendar) is some(obstacle) { fail obstacle }

  booked = Bookings.of(migration, parts)
  unpinned = booked.loads_left(parts)
  proof impossibility.pins_dont_fit(
    migration.loads_left(),
    migration.calendar.limits(),
    migration.open_pins(),
    bundles.part_of,
    parts,
    booked.pin_of,
    unpinned,
    booked.room,
  )

  if booked.conflict(migration, parts) is some(conflict) { fail Obstacle.pins(conflict) }

  backlog = Backlog(migration, bundles, booked)
  var search = Search(backlog.network, backlog.open)
  known = to_beat.map(slot_of => backlog.placed_in_slots(migration, slot_of))
  if pin_shortcut.find(edit search, known, tries) is some(found) {
    return backlog.slots(migration, found)
  }

  var placement = search.best_attempt(known) else {
    packed = pack(unpinned, booked.room)
    backlog.placed(mailbox => packed[bundles.part_of[mailbox]])
  }

  search.refine(edit placement, tries)
  backlog.slots(migration, placement)
}

// The last resort, for limits so tight that following the links finds no fit. Returns an open
// weekend for each load.
fn pack(loads: [Load], limits: [Load]) -> List<Size> {
  proved require has_no_negative(loads)
  claim if fails { fails :no_fit or fails :none_found }
  claim if fails :no_fit { has_no_packing(loads, limits) }

  match packing.pack(loads, limits, max_packing_steps) {
    :packed(weekends) => weekends
    :impossible => fail Obstacle.no_fit
    :gave_up => fail Obstacle.none_found
  }
}

// Takes a slot for each mailbox that keeps the rules, and brings linked mailboxes together.
pub fn refined(migration: Migration, slot_of: [Slot], tries: Int) -> List<Slot> {
  bundles = groups.by_essential_link(migration)
  backlog = Backlog(migration, bundles, Bookings.of(migration, bundles.groups(migration)))
  var search = Search(backlog.network, backlog.open)
  var placement = backlog.placed_in_slots(migration, slot_of)
  search.refine(edit placement, tries)
  backlog.slots(migration, placement)
}
