// What can stand in the way of a plan.
import ./bookings { Conflict }
import ./calendar { Calendar, shortfall }
import ./groups { Group }
import ./impossibility
import ./links { Link }
import ./load { Load, Measure, amount, has_no_negative, has_no_packing }
import ./migration { Migration }

pub type Obstacle =
  | stranded(List<Link>)  // Only one end of each of these essential links has moved.
  | no_weekends
  | too_big(List<Group>)  // These bundles fit no weekend.
  | short_by(Load)        // All the weekends together offer this much too little.
  | pins(Conflict)
  | no_fit      // Every arrangement was tried.
  | none_found  // The search gave up, so there may be a plan.

// An obstacle that takes no search to find.
pub fn plain_obstacle(bundles: [Group], calendar: Calendar) -> Obstacle? {
  spec loads = bundles.map(bundle => bundle.left)
  proved require not bundles.is_empty() and has_no_negative(loads)
  claim if result is not none { has_no_packing(loads, calendar.limits()) }
  claim result is not some(:stranded(_))
  claim (result is some(:no_weekends)) == calendar.open.is_empty()
  claim if result is some(:short_by(missing)) { is_missing(missing, loads, calendar.limits()) }

  // Every bundle that's too big is reported, and no other is.
  claim (result is some(:too_big(_))) == has_too_big(bundles, calendar)
  claim if result is some(:too_big(reported)) { reported == too_big_among(bundles, calendar) }

  proof impossibility.one_is_too_big(loads, calendar.limits())
  proof impossibility.total_is_too_big(loads, calendar.limits(), :bytes)
  proof impossibility.total_is_too_big(loads, calendar.limits(), :tickets)
  if calendar.open.is_empty() { return :no_weekends }

  too_big = bundles.filter(bundle => not calendar.has_room_for(bundle.left))
  if not too_big.is_empty() { return :too_big(too_big) }

  left = shortfall(load.total(bundles.map(bundle => bundle.left)), calendar.open)
  if left == Load {} { none } else { :short_by(left) }
}

// What the obstacle says of the bundles is so, and it doesn't pass over any that's too big.
pub spec fn is_accurate(obstacle: Obstacle, migration: Migration, bundles: [Group]) -> Bool {
  calendar = migration.calendar
  (obstacle is :too_big(_)) == has_too_big(bundles, calendar) and match obstacle {
    :stranded(_) => false  // That's found before any bundle is looked at.
    :no_weekends => calendar.open.is_empty()
    :too_big(reported) => reported == too_big_among(bundles, calendar)
    :short_by(missing) => is_missing(missing, migration.loads_left(), calendar.limits())
    :pins(_) | :no_fit | :none_found => true
  }
}

pub spec fn has_too_big(bundles: [Group], calendar: Calendar) -> Bool {
  not calendar.open.is_empty() and bundles.any(bundle => not calendar.has_room_for(bundle.left))
}

pub spec fn too_big_among(bundles: [Group], calendar: Calendar) -> List<Group> {
  bundles.filter(bundle => not calendar.has_room_for(bundle.left))
}

pub spec fn is_missing(missing: Load, loads: [Load], limits: [Load]) -> Bool {
  every measure: Measure {
    amount(missing, measure) == max(
      loads.sum(load => amount(load, measure)) - limits.sum(limit => amount(limit, measure)),
      0,
    )
  }
}
