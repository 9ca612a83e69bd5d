// Makes a plan, or says what stands in its way. `make_plan` keeps the announced dates if they'll
// do, and otherwise `propose` goes through the searches in order.
part planner_proof

import ./calendar { Slot }
import ./exhausting
import ./groups
import ./impossibility
import ./migration { Migration }
import ./obstacle { Obstacle, has_too_big, is_accurate, is_missing, too_big_among }
import ./plan { Plan }
import ./rules
import ./scheduling { choose_slots, refined }

// Tests pass 0 for `tries`, to see on a small company what the search does for a large one.
pub fn make_plan(migration: Migration, tries: Int = exhausting.default_tries) -> Plan {
  spec bundles = groups.by_essential_link(migration).groups(migration)
  claim if succeeds { rules.moves_each_once(migration, result) }
  claim if succeeds { rules.stays_within_limits(migration, result) }
  claim if succeeds { rules.keeps_essential_links(migration, result) }
  claim if succeeds { rules.avoids_blackouts(migration, result) }
  claim if succeeds { rules.warns_of_each_loss(migration, result) }
  claim if succeeds { rules.leaves_the_moved_alone(migration, result) }
  claim if succeeds { rules.keeps_pins(migration, result) }

  // It only says that there's no plan when there really is none.
  claim if fails and not fails :none_found {
    every slot_of: List<Slot> { not migration.allows(slot_of) }
  }

  claim if fails :no_weekends { migration.calendar.open.is_empty() }
  claim if fails :short_by(missing) {
    is_missing(missing, migration.loads_left(), migration.calendar.limits())
  }

  // Rule 16. A pin on a weekend that isn't open is never passed over.
  claim if not migration.closed_pins().is_empty() { fails }

  // Rule 3. Every essential link with one moved end is named, before anything else is said.
  claim (fails :stranded(_)) == not migration.stranded_links().is_empty()
  claim if fails :stranded(reported) { reported == migration.stranded_links() }

  // Rule 6, for the groups that can't be cut. All that are too big are reported, and no other is.
  claim if fails and not fails :stranded(_) {
    (fails :too_big(_)) == has_too_big(bundles, migration.calendar)
  }

  claim if fails :too_big(reported) { reported == too_big_among(bundles, migration.calendar) }

  // Rule 10. If no mailbox is new, and the announced dates keep every rule, they are the plan.
  claim every slot_of: List<Slot> {
    if migration.allows(slot_of) and migration.is_unchanged_by(slot_of) {
      succeeds and result.slot_of == slot_of
    }
  }

  // The proofs of rules 10 and 11 rely on these.
  claim if succeeds { migration.allows(result.slot_of) }
  claim if succeeds {
    as_announced(migration) is not none or propose(migration, tries) succeeds
  }

  claim if fails :none_found {
    as_announced(migration) is none and propose(migration, tries) fails :none_found
  }

  stranded = migration.stranded_links()
  if not stranded.is_empty() { fail Obstacle.stranded(stranded) }

  checked = as_announced(migration)
    else Plan.checked(migration, propose(migration, tries))
    else panic("the search only proposes plans that keep the rules")
  proof rules.follows_proposal(checked, checked.slot_of)
  checked
}

// Returns a slot for each mailbox. It tries these in turn:
// 1. a search that keeps every linked group whole,
// 2. the main search, which may cut groups, and has the plan without the unused links to beat,
// 3. if that gives up, a search without the ordinary links, and then
// 4. all of the above without the announced dates.
// What 3 or 4 finds is then refined with all of the links and dates.
fn propose(migration: Migration, tries: Int) -> List<Slot> {
  // It can refuse when everything has moved and no weekend is open, but then the earlier plan
  // stands.
  claim if fails and not fails :none_found {
    every slot_of: List<Slot> {
      if migration.allows(slot_of) { migration.is_unchanged_by(slot_of) }
    }
  }

  claim if fails Obstacle(obstacle) {
    is_accurate(obstacle, migration, groups.by_essential_link(migration).groups(migration))
  }

  // The proofs of rule 11 rely on these.
  claim if fails :none_found {
    on_essential_links(migration, tries) is none
      and ignoring_announced_dates(migration, tries) is none
  }

  claim if succeeds and migration.links.all(link => link.is_essential) {
    on_essential_links(migration, tries) is not none
      or ignoring_announced_dates(migration, tries) is not none
  }

  proof searches_agree_if_all_links_are_essential(migration, tries)
  proof impossibility.rest_doesnt_fit(migration, groups.by_essential_link(migration))

  if with_groups_whole(migration, tries) is some(slot_of) { return slot_of }

  to_beat = ignoring_unused_links(migration, tries)
  choose_slots(migration, groups.by_essential_link(migration), to_beat, tries) catch :none_found {
    start = ignoring_ordinary_links(migration, tries)
      else ignoring_announced_dates(migration, tries)
      else fail Obstacle.none_found
    refined(migration, start, tries)
  }
}

// The earlier plan, if no mailbox is new and it still keeps the rules.
fn as_announced(migration: Migration) -> Plan? {
  claim if result is some(plan) {
    migration.is_unchanged_by(plan.slot_of) and Plan.checked(migration, plan.slot_of) == plan
  }

  claim every slot_of: List<Slot> {
    if migration.allows(slot_of) and migration.is_unchanged_by(slot_of) {
      result is some(plan) and plan.slot_of == slot_of
    }
  }

  earlier = migration.earlier_slots()
  if earlier.has(none) { return none }

  Plan.checked(migration, earlier.map(slot => slot else panic("each mailbox has a slot")))
}

// Links are only broken if no way is found to keep every group whole. But it can be better to cut a
// group than to change its dates, or to have it wait for room while it loses a moved mailbox.
fn with_groups_whole(migration: Migration, tries: Int) -> List<Slot>? {
  if migration.has_dates_on_offer() { return none }
  if migration.links.any(link => migration.has_one_end_moved(link)) { return none }

  choose_slots(migration, groups.by_any_link(migration), none, tries) catch Obstacle(_) { none }
}

// Each of the three `ignoring_` searches leaves something out of the files that rules no plan out,
// but can lead the search astray. It returns none if there's nothing to leave out, or no plan.

// Following the unused links can lose uses that needn't be lost.
fn ignoring_unused_links(migration: Migration, tries: Int) -> List<Slot>? {
  links = migration.links.filter(link => link.is_essential or link.uses > 0)
  if links.size == migration.links.size { return none }

  make_plan(Migration { ..migration, links }, tries).slot_of catch Obstacle(_) { none }
}

// With tight limits, following the ordinary links can miss every fit.
fn ignoring_ordinary_links(migration: Migration, tries: Int) -> List<Slot>? {
  if migration.links.all(link => link.is_essential) { return none }

  on_essential_links(migration, tries)
}

// With tight limits, starting from the announced dates can miss every fit.
fn ignoring_announced_dates(migration: Migration, tries: Int) -> List<Slot>? {
  if not migration.has_announced_dates() { return none }

  propose(migration.without_announced_dates(), tries) catch Obstacle(_) { none }
}

// It has no test for something to leave out, so that the proofs can name it for any files.
fn on_essential_links(migration: Migration, tries: Int) -> List<Slot>? {
  bare = migration.with_only_essential_links()
  choose_slots(bare, groups.by_essential_link(bare), none, tries) catch Obstacle(_) { none }
}
