// Makes a plan, or says what stands in its way.
import ./backlog { Backlog }
import ./bookings { Bookings, Conflict }
import ./calendar { Calendar, Slot, shortfall }
import ./exhausting
import ./groups { Group, Partition }
import ./impossibility { has_no_fit }
import ./links { Link }
import ./load { Load, Measure, amount, has_no_negative, has_no_packing }
import ./migration { Migration }
import ./packing
import ./pin_shortcut
import ./plan { Plan }
import ./rules
import ./search { Search }

pub type Obstacle =
  | stranded(List<Link>)  // Only one end of each of these essential links has moved.
  | no_weekends
  | too_big(List<Group>)  // These bundles fit no weekend.
  | short_by(Load)        // All the weekends together offer this much too little.
  | pins(Conflict)
  | no_fit      // Every arrangement was tried.
  | none_found  // The search gave up, so there may be a plan.

// This is a second or two of work.
const max_packing_steps = 200_000_000

// Tests pass 0 for `tries`, to see on a small company what the search does for a large one.
pub fn make_plan(migration: Migration, tries: Int = exhausting.default_tries) -> Plan {
  spec bundles = groups.by_essential_link(migration).groups(migration)
  claim if succeeds { rules.moves_each_once(migration, result) }
  claim if succeeds { rules.stays_within_limits(migration, result) }
  claim if succeeds { rules.keeps_essential_links(migration, result) }
  claim if succeeds { rules.avoids_blackouts(migration, result) }
  claim if succeeds { rules.warns_of_each_loss(migration, result) }
  claim if succeeds { rules.leaves_the_moved_alone(migration, result) }
  claim if succeeds { rules.keeps_pins(migration, result) }

  // It only says that there's no plan when there really is none.
  claim if fails and not fails :none_found {
    every slot_of: List<Slot> { not migration.allows(slot_of) }
  }

  claim if fails :no_weekends { migration.calendar.open.is_empty() }
  claim if fails :short_by(missing) {
    is_missing(missing, migration.loads_left(), migration.calendar.limits())
  }

  // Rule 16. A pin on a weekend that isn't open is never passed over.
  claim if not migration.closed_pins().is_empty() { fails }

  // Rule 3. Every essential link with one moved end is named, before anything else is said.
  claim (fails :stranded(_)) == not migration.stranded_links().is_empty()
  claim if fails :stranded(reported) { reported == migration.stranded_links() }

  // Rule 6, for the groups that can't be cut. All that are too big are reported, and no other is.
  claim if fails and not fails :stranded(_) {
    (fails :too_big(_)) == has_too_big(bundles, migration.calendar)
  }

  claim if fails :too_big(reported) { reported == too_big_among(bundles, migration.calendar) }

  // Rule 10. If no mailbox is new, and the announced dates keep every rule, they are the plan.
  claim every slot_of: List<Slot> {
    if migration.allows(slot_of) and migration.is_unchanged_by(slot_of) {
      succeeds and result.slot_of == slot_of
    }
  }

  // The proofs of rules 10 and 11 rely on these.
  claim if succeeds { migration.allows(result.slot_of) }
  claim if fails :none_found {
    as_announced(migration) is none and propose(migration, tries) fails :none_found
  }

  claim if fails :none_found and migration.has_announced_dates() {
    without_announced_dates(migration, tries) is none
  }

  claim if succeeds {
    as_announced(migration) is not none
      or propose(migration, tries) succeeds
      or migration.has_announced_dates() and without_announced_dates(migration, tries) is not none
  }

  stranded = migration.stranded_links()
  if not stranded.is_empty() { fail Obstacle.stranded(stranded) }

  checked = as_announced(migration) else {
    slot_of = propose(migration, tries) catch :none_found {
      if not migration.has_announced_dates() { fail Obstacle.none_found }
      start = without_announced_dates(migration, tries) else fail Obstacle.none_found
      refined(migration, start, tries)
    }

    Plan.checked(migration, slot_of)
      else panic("the search only proposes plans that keep the rules")
  }

  proof rules.follows_proposal(checked, checked.slot_of)
  checked
}

// The earlier plan, if no mailbox is new and it still keeps the rules.
fn as_announced(migration: Migration) -> Plan? {
  claim if result is some(plan) {
    migration.is_unchanged_by(plan.slot_of) and Plan.checked(migration, plan.slot_of) == plan
  }

  claim every slot_of: List<Slot> {
    if migration.allows(slot_of) and migration.is_unchanged_by(slot_of) {
      result is some(plan) and plan.slot_of == slot_of
    }
  }

  earlier = migration.earlier_slots()
  if earlier.has(none) { return none }

  Plan.checked(migration, earlier.map(slot => slot else panic("each mailbox has a slot")))
}

// Links are only broken if no way is found to keep every group whole. But it can be better to cut a
// group than to change its dates, or to have it wait for room while it loses a moved mailbox.
fn with_groups_whole(migration: Migration, linked: Partition, tries: Int) -> List<Slot>? {
  proved require linked.part_of.size == migration.mailboxes.size

  if migration.has_dates_on_offer() { return none }
  if migration.links.any(link => migration.has_one_end_moved(link)) { return none }

  choose_slots(migration, linked, none, tries) catch Obstacle(_) { none }
}

// Returns a slot for each mailbox.
fn propose(migration: Migration, tries: Int) -> List<Slot> {
  spec bundles = groups.by_essential_link(migration).groups(migration)

  // It can refuse when everything has moved and no weekend is open, but then the earlier plan
  // stands.
  claim if fails and not fails :none_found {
    every slot_of: List<Slot> {
      if migration.allows(slot_of) { migration.is_unchanged_by(slot_of) }
    }
  }

  claim never fails :stranded(_)
  claim if fails :no_weekends { migration.calendar.open.is_empty() }
  claim if fails :short_by(missing) {
    is_missing(missing, migration.loads_left(), migration.calendar.limits())
  }

  claim if fails {
    (fails :too_big(_)) == has_too_big(bundles, migration.calendar)
  }

  claim if fails :too_big(reported) { reported == too_big_among(bundles, migration.calendar) }
  claim if fails :none_found { without_ordinary_links(migration, tries) is none }
  claim if succeeds and migration.links.all(link => link.is_essential) {
    without_ordinary_links(migration, tries) is not none
  }

  linked = groups.by_any_link(migration)

  // With no ordinary links, each search below is the one that `without_ordinary_links` makes.
  prove if migration.links.all(link => link.is_essential) {
    identical(migration.with_only_essential_links(), migration)
      and identical(linked, groups.by_essential_link(migration))
      and without_unused_links(migration, tries) is none
  }

  proof impossibility.rest_doesnt_fit(migration, groups.by_essential_link(migration))
  if with_groups_whole(migration, linked, tries) is some(slot_of) { return slot_of }

  known = without_unused_links(migration, tries)
  choose_slots(migration, groups.by_essential_link(migration), known, tries) catch :none_found {
    if migration.links.all(link => link.is_essential) { fail Obstacle.none_found }
    start = without_ordinary_links(migration, tries) else fail Obstacle.none_found
    refined(migration, start, tries)
  }
}

// Rule 11. Files that get a plan without their ordinary links get one with them.
pub proof fn ordinary_links_never_cost_the_plan(full: Migration, bare: Migration, tries: Int) {
  require bare.mailboxes == full.mailboxes and identical(bare.calendar, full.calendar)
  require bare.is_replan == full.is_replan and bare.dropped == full.dropped
  require bare.links == full.links.filter(link => link.is_essential)
  claim if make_plan(bare, tries) succeeds { make_plan(full, tries) never fails }

  // Any other refusal means that no dates keep the rules, and those of the bare plan would.
  prove if make_plan(bare, tries) returns plan { full.allows(plan.slot_of) }

  // Before giving up, it makes the very search that found the bare plan.
  prove identical(full.with_only_essential_links(), bare.with_only_essential_links())
  prove identical(
    full.without_announced_dates().with_only_essential_links(),
    bare.without_announced_dates().with_only_essential_links(),
  )

  // The bare plan may be the one without announced dates, or it may be just those dates.
  announced_dates_rule_nothing_out(full)
  prove bare.without_announced_dates().links.all(link => link.is_essential)
  prove if without_announced_dates(bare, tries) is not none {
    without_ordinary_links(bare.without_announced_dates(), tries) is not none
  }

  prove if as_announced(bare) is some(plan) {
    full.allows(plan.slot_of) and full.is_unchanged_by(plan.slot_of)
  }
}

// Rule 11. Files that get a plan without their announced dates get one with them.
pub proof fn announced_dates_never_cost_the_plan(full: Migration, tries: Int) {
  claim if make_plan(full.without_announced_dates(), tries) succeeds {
    make_plan(full, tries) never fails
  }

  announced_dates_rule_nothing_out(full)
}

proof fn announced_dates_rule_nothing_out(full: Migration) {
  spec bare = full.without_announced_dates()
  claim every slot_of: List<Slot> { bare.allows(slot_of) == full.allows(slot_of) }
  claim not bare.has_announced_dates()
  claim if not full.has_announced_dates() { identical(bare, full) }
  claim if full.has_announced_dates() {
    every slot_of: List<Slot> { not bare.is_unchanged_by(slot_of) }
  }

  prove bare.loads() == full.loads()
}

// Rule 10. `saved` is `first` again, with each mailbox that hasn't moved announced for its date.
pub proof fn replanning_changes_no_date(
  first: Migration,
  saved: Migration,
  plan: Plan,
  tries: Int,
) {
  require saved.links == first.links and identical(saved.calendar, first.calendar)
  require first.allows(plan.slot_of) and saved.mailboxes.size == first.mailboxes.size
  require every position, mailbox in first.mailboxes {
    saved.mailboxes[position].load == mailbox.load
      and saved.mailboxes[position].pin == mailbox.pin
      and saved.mailboxes[position].status
        == if mailbox.has_moved() {
          mailbox.status
        } else {
          :announced(first.calendar.saturdays[plan.slot_of[position]])
        }
  }

  claim make_plan(saved, tries) never fails
  claim if make_plan(saved, tries) returns again { again.slot_of == plan.slot_of }

  prove saved.loads() == first.loads()
  prove saved.allows(plan.slot_of) and saved.is_unchanged_by(plan.slot_of)
}

// Unused links can lead the search astray, so it's given the plan without them to beat. Returns
// none if there are no such links, or no plan.
fn without_unused_links(migration: Migration, tries: Int) -> Plan? {
  links = migration.links.filter(link => link.is_essential or link.uses > 0)
  if links.size == migration.links.size { return none }

  make_plan(Migration { ..migration, links }, tries) catch Obstacle(_) { none }
}

// Ordinary links can lead the search away from every fit, though they rule none out. This returns
// the slots that it would choose without them.
fn without_ordinary_links(migration: Migration, tries: Int) -> List<Slot>? {
  bare = migration.with_only_essential_links()
  choose_slots(bare, groups.by_essential_link(bare), none, tries) catch Obstacle(_) { none }
}

// So can announced dates.
fn without_announced_dates(migration: Migration, tries: Int) -> List<Slot>? {
  propose(migration.without_announced_dates(), tries) catch Obstacle(_) { none }
}

// Takes a slot for each mailbox that keeps the rules, and brings linked mailboxes together.
fn refined(migration: Migration, slot_of: [Slot], tries: Int) -> List<Slot> {
  bundles = groups.by_essential_link(migration)
  backlog = Backlog(migration, bundles, Bookings.of(migration, bundles.groups(migration)))
  var search = Search(backlog.network, backlog.open)
  var placement = backlog.placed_in_slots(migration, slot_of)
  search.refine(edit placement, tries)
  backlog.slots(migration, placement)
}

spec fn has_too_big(bundles: [Group], calendar: Calendar) -> Bool {
  not calendar.open.is_empty() and bundles.any(bundle => not calendar.has_room_for(bundle.left))
}

spec fn too_big_among(bundles: [Group], calendar: Calendar) -> List<Group> {
  bundles.filter(bundle => not calendar.has_room_for(bundle.left))
}

spec fn is_missing(missing: Load, loads: [Load], limits: [Load]) -> Bool {
  every measure: Measure {
    amount(missing, measure) == max(
      loads.sum(load => amount(load, measure)) - limits.sum(limit => amount(limit, measure)),
      0,
    )
  }
}

// Returns a slot for each mailbox. Each part of `bundles` moves whole, and has to in `known`.
// The result is no worse than that plan.
fn choose_slots(migration: Migration, bundles: Partition, known: Plan?, tries: Int) -> List<Slot> {
  proved require bundles.part_of.size == migration.mailboxes.size
  claim if fails and not fails :none_found { has_no_fit(migration, bundles.part_of) }
  claim never fails :stranded(_)
  claim if fails :no_weekends { migration.calendar.open.is_empty() }
  claim if fails :short_by(missing) {
    is_missing(missing, migration.loads_left(), migration.calendar.limits())
  }

  claim if fails {
    (fails :too_big(_)) == has_too_big(bundles.groups(migration), migration.calendar)
  }

  claim if fails :too_big(reported) {
    reported == too_big_among(bundles.groups(migration), migration.calendar)
  }

  if bundles.count == 0 { return [] }
  parts = bundles.groups(migration)
  spec totals = parts.map(part => part.left)
  proof impossibility.parts_dont_fit(
    totals,
    migration.loads_left(),
    bundles.part_of,
    migration.calendar.limits(),
  )

  // What the bundles are short by is what the mailboxes are, in either measure.
  proof impossibility.totals_add_up(totals, migration.loads_left(), bundles.part_of, :bytes)
  proof impossibility.totals_add_up(totals, migration.loads_left(), bundles.part_of, :tickets)
  if plain_obstacle(parts, migration.calendar) is some(obstacle) { fail obstacle }

  booked = Bookings.of(migration, parts)
  unpinned = booked.loads_left(parts)
  proof impossibility.pins_dont_fit(
    migration.loads_left(),
    migration.calendar.limits(),
    migration.open_pins(),
    bundles.part_of,
    parts,
    booked.pin_of,
    unpinned,
    booked.room,
  )

  if booked.conflict(migration, parts) is some(conflict) { fail Obstacle.pins(conflict) }

  backlog = Backlog(migration, bundles, booked)
  var search = Search(backlog.network, backlog.open)
  start = known.map(plan => backlog.placed_in_slots(migration, plan.slot_of))
  if pin_shortcut.find(edit search, start, tries) is some(found) {
    return backlog.slots(migration, found)
  }

  var placement = search.best_attempt(start) else {
    packed = pack(unpinned, booked.room)
    backlog.placed(mailbox => packed[bundles.part_of[mailbox]])
  }

  search.refine(edit placement, tries)
  backlog.slots(migration, placement)
}

// The last resort, for limits so tight that following the links finds no fit. Returns an open
// weekend for each load.
fn pack(loads: [Load], limits: [Load]) -> List<Size> {
  proved require has_no_negative(loads)
  claim if fails { fails :no_fit or fails :none_found }
  claim if fails :no_fit { has_no_packing(loads, limits) }

  match packing.pack(loads, limits, max_packing_steps) {
    :packed(weekends) => weekends
    :impossible => fail Obstacle.no_fit
    :gave_up => fail Obstacle.none_found
  }
}

// An obstacle that takes no search to find.
fn plain_obstacle(bundles: [Group], calendar: Calendar) -> Obstacle? {
  spec loads = bundles.map(bundle => bundle.left)
  proved require not bundles.is_empty() and has_no_negative(loads)
  claim if result is not none { has_no_packing(loads, calendar.limits()) }
  claim result is not some(:stranded(_))
  claim (result is some(:no_weekends)) == calendar.open.is_empty()
  claim if result is some(:short_by(missing)) { is_missing(missing, loads, calendar.limits()) }

  // Every bundle that's too big is reported, and no other is.
  claim (result is some(:too_big(_))) == has_too_big(bundles, calendar)
  claim if result is some(:too_big(reported)) { reported == too_big_among(bundles, calendar) }

  proof impossibility.one_is_too_big(loads, calendar.limits())
  proof impossibility.total_is_too_big(loads, calendar.limits(), :bytes)
  proof impossibility.total_is_too_big(loads, calendar.limits(), :tickets)
  if calendar.open.is_empty() { return :no_weekends }

  too_big = bundles.filter(bundle => not calendar.has_room_for(bundle.left))
  if not too_big.is_empty() { return :too_big(too_big) }

  left = shortfall(load.total(bundles.map(bundle => bundle.left)), calendar.open)
  if left == Load {} { none } else { :short_by(left) }
}
