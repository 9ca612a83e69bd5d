// Finds the linked groups that a plan, or a refusal, has to report.
import ./calendar { Slot }
import ./groups { Group }
import ./migration { Migration }
import ./plan { Plan }

// `slots` are those of the waves that the group moves on, in order.
pub data Cut { group: Group, slots: List<Slot>, is_too_big: Bool }

pub fn find(migration: Migration, plan: Plan) -> List<Cut> {
  spec linked = groups.by_any_link(migration).groups(migration)
  proved require plan.slot_of.size == migration.mailboxes.size

  // Rule 6. Every group that's too big for any weekend is listed as that, and no other is. One
  // that has wholly moved is never listed.
  claim every group in linked {
    if fits_no_weekend(migration, group) and is_unfinished(migration, group) {
      any cut in result { cut.group == group and cut.is_too_big }
    }
  }

  claim every cut in result {
    linked.has(cut.group)
      and is_unfinished(migration, cut.group)
      and cut.is_too_big == fits_no_weekend(migration, cut.group)
  }

  // Nobody loses access without their group being listed.
  claim every link in migration.links {
    if plan.slot_of[link.user] != plan.slot_of[link.owner]
        and not migration.has_both_ends_moved(link) {
      any cut in result { cut.group.members.has(link.user) }
    }
  }

  partition = groups.by_any_link(migration)
  all_groups = partition.groups(migration)
  prove every link in migration.links {
    all_groups[partition.part_of[link.user]].members.has(link.user)
      and all_groups[partition.part_of[link.user]].members.has(link.owner)
  }

  prove every link in migration.links {
    if plan.slot_of[link.user] != plan.slot_of[link.owner] {
      is_divided(plan, all_groups[partition.part_of[link.user]])
    }
  }

  var found = List<Cut>()
  for done, group in all_groups {
    invariant every cut in found {
      all_groups.has(cut.group)
        and is_unfinished(migration, cut.group)
        and cut.is_too_big == fits_no_weekend(migration, cut.group)
    }

    invariant every earlier in all_groups[..done] {
      if is_unfinished(migration, earlier)
          and (fits_no_weekend(migration, earlier) or is_divided(plan, earlier)) {
        any cut in found { cut.group == earlier }
      }
    }

    if group.has_moved(migration) { continue }

    is_too_big = not migration.calendar.has_room_for(group.load)
    slots = group.members.map(member => plan.slot_of[member])
    if is_too_big or slots.any(slot => slot != slots[0]) {
      found.push(Cut { group, slots: Set.of(slots).keys().sorted(), is_too_big })
    }
  }

  found
}

// Rule 6, for when there's no plan: the groups that are too big for any weekend, but could be cut.
// One that's a single bundle is left out, since the reason for the refusal names it. That isn't
// so if a link is stranded.
pub fn foreseen(migration: Migration) -> List<Group> {
  spec linked = groups.by_any_link(migration).groups(migration)
  claim every group in result {
    linked.has(group) and fits_no_weekend(migration, group) and is_unfinished(migration, group)
  }

  claim every group in linked {
    if not migration.calendar.open.is_empty()
        and fits_no_weekend(migration, group)
        and is_unfinished(migration, group) {
      result.has(group)
        or (is_one_bundle(migration, group) and migration.stranded_links().is_empty())
    }
  }

  if migration.calendar.open.is_empty() { return [] }

  bundle_of = groups.by_essential_link(migration).part_of
  is_stranded = not migration.stranded_links().is_empty()
  groups.by_any_link(migration)
    .groups(migration)
    .filter(
      group => not migration.calendar.has_room_for(group.load)
        and not group.has_moved(migration)
        and (is_stranded
          or group.members.any(member => bundle_of[member] != bundle_of[group.members[0]]))
    )
}

spec fn is_one_bundle(migration: Migration, group: Group) -> Bool {
  bundle_of = groups.by_essential_link(migration).part_of
  every one in group.members {
    every other in group.members { bundle_of.get(one) == bundle_of.get(other) }
  }
}

spec fn fits_no_weekend(migration: Migration, group: Group) -> Bool {
  every weekend in migration.calendar.open {
    group.load.bytes > weekend.limit.bytes or group.load.tickets > weekend.limit.tickets
  }
}

spec fn is_unfinished(migration: Migration, group: Group) -> Bool {
  any member in group.members {
    migration.mailboxes.get(member)?.status is not some(:moved(_))
  }
}

spec fn is_divided(plan: Plan, group: Group) -> Bool {
  any one in group.members {
    any other in group.members { plan.slot_of.get(one) != plan.slot_of.get(other) }
  }
}
