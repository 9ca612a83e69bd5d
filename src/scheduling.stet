// One run of the search, from the files as they were read to a slot for each mailbox.
import ./backlog { Backlog }
import ./bookings { Bookings }
import ./calendar { Slot }
import ./groups { Partition }
import ./impossibility { has_no_fit }
import ./load { Load, has_no_negative, has_no_packing }
import ./migration { Migration }
import ./obstacle { Obstacle, has_too_big, is_missing, plain_obstacle, too_big_among }
import ./packing
import ./pin_shortcut
import ./plan { Plan }
import ./search { Search }

// This is a second or two of work.
const max_packing_steps = 200_000_000

// Returns a slot for each mailbox. Each part of `bundles` moves whole, and has to in `known`.
// The result is no worse than that plan.
pub fn choose_slots(
  migration: Migration,
  bundles: Partition,
  known: Plan?,
  tries: Int,
) -> List<Slot> {
  proved require bundles.part_of.size == migration.mailboxes.size
  claim if fails and not fails :none_found { has_no_fit(migration, bundles.part_of) }
  claim never fails :stranded(_)
  claim if fails :no_weekends { migration.calendar.open.is_empty() }
  claim if fails :short_by(missing) {
    is_missing(missing, migration.loads_left(), migration.calendar.limits())
  }

  claim if fails {
    (fails :too_big(_)) == has_too_big(bundles.groups(migration), migration.calendar)
  }

  claim if fails :too_big(reported) {
    reported == too_big_among(bundles.groups(migration), migration.calendar)
  }

  if bundles.count == 0 { return [] }
  parts = bundles.groups(migration)
  spec totals = parts.map(part => part.left)
  proof impossibility.parts_dont_fit(
    totals,
    migration.loads_left(),
    bundles.part_of,
    migration.calendar.limits(),
  )

  // What the bundles are short by is what the mailboxes are, in either measure.
  proof impossibility.totals_add_up(totals, migration.loads_left(), bundles.part_of, :bytes)
  proof impossibility.totals_add_up(totals, migration.loads_left(), bundles.part_of, :tickets)
  if plain_obstacle(parts, migration.calendar) is some(obstacle) { fail obstacle }

  booked = Bookings.of(migration, parts)
  unpinned = booked.loads_left(parts)
  proof impossibility.pins_dont_fit(
    migration.loads_left(),
    migration.calendar.limits(),
    migration.open_pins(),
    bundles.part_of,
    parts,
    booked.pin_of,
    unpinned,
    booked.room,
  )

  if booked.conflict(migration, parts) is some(conflict) { fail Obstacle.pins(conflict) }

  backlog = Backlog(migration, bundles, booked)
  var search = Search(backlog.network, backlog.open)
  start = known.map(plan => backlog.placed_in_slots(migration, plan.slot_of))
  if pin_shortcut.find(edit search, start, tries) is some(found) {
    return backlog.slots(migration, found)
  }

  var placement = search.best_attempt(start) else {
    packed = pack(unpinned, booked.room)
    backlog.placed(mailbox => packed[bundles.part_of[mailbox]])
  }

  search.refine(edit placement, tries)
  backlog.slots(migration, placement)
}

// The last resort, for limits so tight that following the links finds no fit. Returns an open
// weekend for each load.
fn pack(loads: [Load], limits: [Load]) -> List<Size> {
  proved require has_no_negative(loads)
  claim if fails { fails :no_fit or fails :none_found }
  claim if fails :no_fit { has_no_packing(loads, limits) }

  match packing.pack(loads, limits, max_packing_steps) {
    :packed(weekends) => weekends
    :impossible => fail Obstacle.no_fit
    :gave_up => fail Obstacle.none_found
  }
}

// Takes a slot for each mailbox that keeps the rules, and brings linked mailboxes together.
pub fn refined(migration: Migration, slot_of: [Slot], tries: Int) -> List<Slot> {
  bundles = groups.by_essential_link(migration)
  backlog = Backlog(migration, bundles, Bookings.of(migration, bundles.groups(migration)))
  var search = Search(backlog.network, backlog.open)
  var placement = backlog.placed_in_slots(migration, slot_of)
  search.refine(edit placement, tries)
  backlog.slots(migration, placement)
}
