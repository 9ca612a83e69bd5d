// Makes a plan, or says what stands in its way.
import ./groups
import ./migration { Migration }
import ./packing
import ./plan { Plan }

pub type Obstacle =
  | no_fit      // Every arrangement was tried.
  | none_found  // The search gave up, so there may be a plan.

// This is a second or two of work.
const max_packing_steps = 200_000_000

pub fn make_plan(migration: Migration) -> Plan {
  bundles = groups.by_essential_link(migration)
  loads = bundles.groups(migration).map(bundle => bundle.load)
  limits = migration.calendar.open.map(weekend => weekend.limit)
  weekend_of_bundle = match packing.pack(loads, limits, max_packing_steps) {
    :packed(weekend_of) => weekend_of
    :impossible => fail Obstacle.no_fit
    :gave_up => fail Obstacle.none_found
  }

  Plan.checked(migration, bundles.part_of.map(bundle => weekend_of_bundle[bundle]))
    else panic("the search only proposes plans that keep the rules")
}
