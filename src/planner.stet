// Makes a plan, or says what stands in its way.
import ./calendar { Calendar }
import ./groups { Group }
import ./load { Load }
import ./migration { Migration }
import ./packing
import ./plan { Plan }

pub type Obstacle =
  | no_weekends
  | too_big(List<Group>)  // These bundles fit no weekend.
  | short_by(Load)        // All the weekends together offer this much too little.
  | no_fit                // Every arrangement was tried.
  | none_found            // The search gave up, so there may be a plan.

// This is a second or two of work.
const max_packing_steps = 200_000_000

pub fn make_plan(migration: Migration) -> Plan {
  bundles = groups.by_essential_link(migration)
  bundle_groups = bundles.groups(migration)
  if plain_obstacle(bundle_groups, migration.calendar) is some(obstacle) { fail obstacle }

  loads = bundle_groups.map(bundle => bundle.load)
  limits = migration.calendar.open.map(weekend => weekend.limit)
  weekend_of_bundle = match packing.pack(loads, limits, max_packing_steps) {
    :packed(weekend_of) => weekend_of
    :impossible => fail Obstacle.no_fit
    :gave_up => fail Obstacle.none_found
  }

  Plan.checked(migration, bundles.part_of.map(bundle => weekend_of_bundle[bundle]))
    else panic("the search only proposes plans that keep the rules")
}

// An obstacle that takes no search to find.
fn plain_obstacle(bundles: [Group], calendar: Calendar) -> Obstacle? {
  // Every bundle that's too big is reported, and no other is.
  claim if not calendar.open.is_empty()
      and bundles.any(bundle => not calendar.has_room_for(bundle.load)) {
    result is some(:too_big(reported))
      and reported == bundles.filter(bundle => not calendar.has_room_for(bundle.load))
  }

  if bundles.is_empty() { return none }
  if calendar.open.is_empty() { return :no_weekends }

  too_big = bundles.filter(bundle => not calendar.has_room_for(bundle.load))
  if not too_big.is_empty() { return :too_big(too_big) }

  var left = Load {}
  for bundle in bundles { left = left.plus(bundle.load) }
  for weekend in calendar.open { left = left.beyond(weekend.limit) }
  if left == Load {} { none } else { :short_by(left) }
}
