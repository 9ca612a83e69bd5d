// Makes a plan, or says what stands in its way.
import ./calendar { Calendar, shortfall }
import ./exhausting
import ./groups { Group, Partition }
import ./load { Load }
import ./migration { Migration }
import ./network { Network }
import ./packing
import ./placement { Placement }
import ./plan { Plan }
import ./rules
import ./search { Search }

pub type Obstacle =
  | no_weekends
  | too_big(List<Group>)  // These bundles fit no weekend.
  | short_by(Load)        // All the weekends together offer this much too little.
  | no_fit                // Every arrangement was tried.
  | none_found            // The search gave up, so there may be a plan.

// This is a second or two of work.
const max_packing_steps = 200_000_000

// Tests pass 0 for `tries`, to see on a small company what the search does for a large one.
pub fn make_plan(migration: Migration, tries: Int = exhausting.default_tries) -> Plan {
  claim if succeeds { rules.moves_each_once(migration, result) }
  claim if succeeds { rules.stays_within_limits(migration, result) }
  claim if succeeds { rules.keeps_essential_links(migration, result) }
  claim if succeeds { rules.avoids_blackouts(migration, result) }
  claim if succeeds { rules.warns_of_each_loss(migration, result) }

  // Links are only broken if no way is found to keep every group whole.
  weekend_of = choose_weekends(migration, groups.by_any_link(migration), tries) catch Obstacle(_) {
    choose_weekends(migration, groups.by_essential_link(migration), tries)
  }

  checked = Plan.checked(migration, weekend_of)
    else panic("the search only proposes plans that keep the rules")
  proof rules.follows_proposal(checked, weekend_of)
  checked
}

// Returns a weekend for each mailbox. Each part of `bundles` moves whole.
fn choose_weekends(migration: Migration, bundles: Partition, tries: Int) -> List<Size> {
  proved require bundles.part_of.size == migration.mailboxes.size

  if bundles.count == 0 { return [] }
  if plain_obstacle(bundles.groups(migration), migration.calendar) is some(obstacle) {
    fail obstacle
  }

  network = Network.of(migration).merged(bundles)
  var search = Search(network, migration.calendar)
  var placement = search.best_attempt() else pack(network, migration.calendar)
  search.refine(edit placement)
  exhausting.improve(network, edit placement, tries)
  bundles.part_of.map(bundle => placement.weekend_of(bundle) else panic("every bundle is placed"))
}

// The last resort, for limits so tight that following the links finds no fit.
fn pack(network: Network, calendar: Calendar) -> Placement {
  limits = calendar.open.map(weekend => weekend.limit)
  weekend_of = match packing.pack(network.loads, limits, max_packing_steps) {
    :packed(weekends) => weekends
    :impossible => fail Obstacle.no_fit
    :gave_up => fail Obstacle.none_found
  }

  var placement = Placement(network, calendar.open)
  for node, weekend in weekend_of { placement.put(network, node, weekend) }
  placement
}

// An obstacle that takes no search to find.
fn plain_obstacle(bundles: [Group], calendar: Calendar) -> Obstacle? {
  // Every bundle that's too big is reported, and no other is.
  claim (result is some(:too_big(_)))
    == (not calendar.open.is_empty()
      and bundles.any(bundle => not calendar.has_room_for(bundle.load)))
  claim if result is some(:too_big(reported)) {
    reported == bundles.filter(bundle => not calendar.has_room_for(bundle.load))
  }

  if calendar.open.is_empty() { return :no_weekends }

  too_big = bundles.filter(bundle => not calendar.has_room_for(bundle.load))
  if not too_big.is_empty() { return :too_big(too_big) }

  left = shortfall(load.total(bundles.map(bundle => bundle.load)), calendar.open)
  if left == Load {} { none } else { :short_by(left) }
}
