// Proofs of the rules that compare the plans for two sets of files.
part of planner

// Rule 11. Files that get a plan without their ordinary links get one with them.
pub proof fn ordinary_links_never_cost_the_plan(full: Migration, bare: Migration, tries: Int) {
  require bare.mailboxes == full.mailboxes and identical(bare.calendar, full.calendar)
  require bare.is_replan == full.is_replan and bare.dropped == full.dropped
  require bare.links == full.links.filter(link => link.is_essential)
  claim if make_plan(bare, tries) succeeds { make_plan(full, tries) never fails }

  // Any other refusal means that no dates keep the rules, and those of the bare plan would.
  prove if make_plan(bare, tries) returns plan { full.allows(plan.slot_of) }

  // Before giving up, it makes the very search that found the bare plan.
  prove identical(full.with_only_essential_links(), bare.with_only_essential_links())
  prove identical(
    full.without_announced_dates().with_only_essential_links(),
    bare.without_announced_dates().with_only_essential_links(),
  )

  // The bare plan may be the one without announced dates, or it may be just those dates.
  announced_dates_rule_nothing_out(full)
  prove bare.without_announced_dates().links.all(link => link.is_essential)
  prove if ignoring_announced_dates(bare, tries) is not none {
    on_essential_links(bare.without_announced_dates(), tries) is not none
  }

  prove if as_announced(bare) is some(plan) {
    full.allows(plan.slot_of) and full.is_unchanged_by(plan.slot_of)
  }
}

// With no ordinary links, the first two searches of `propose` are each the one on essential links.
proof fn searches_agree_if_all_links_are_essential(migration: Migration, tries: Int) {
  claim if migration.links.all(link => link.is_essential) {
    identical(migration.with_only_essential_links(), migration)
      and identical(groups.by_any_link(migration), groups.by_essential_link(migration))
  }
}

// Rule 11. Files that get a plan without their announced dates get one with them.
pub proof fn announced_dates_never_cost_the_plan(full: Migration, tries: Int) {
  claim if make_plan(full.without_announced_dates(), tries) succeeds {
    make_plan(full, tries) never fails
  }

  // Any other refusal means that no dates keep the rules, and those of the bare plan would.
  announced_dates_rule_nothing_out(full)

  // Before giving up, it makes the very search that found the bare plan.
  prove if full.has_announced_dates() { as_announced(full.without_announced_dates()) is none }
  prove if full.has_announced_dates() and propose(full, tries) fails :none_found {
    propose(full.without_announced_dates(), tries) fails
  }
}

proof fn announced_dates_rule_nothing_out(full: Migration) {
  spec bare = full.without_announced_dates()
  claim every slot_of: List<Slot> { bare.allows(slot_of) == full.allows(slot_of) }
  claim not bare.has_announced_dates()
  claim if not full.has_announced_dates() { identical(bare, full) }
  claim if full.has_announced_dates() {
    every slot_of: List<Slot> { not bare.is_unchanged_by(slot_of) }
  }

  prove bare.loads() == full.loads()
}

// Rule 10. `saved` is `first` again, with each mailbox that hasn't moved announced for its date.
pub proof fn replanning_changes_no_date(
  first: Migration,
  saved: Migration,
  plan: Plan,
  tries: Int,
) {
  require saved.links == first.links and identical(saved.calendar, first.calendar)
  require first.allows(plan.slot_of) and saved.mailboxes.size == first.mailboxes.size
  require every position, mailbox in first.mailboxes {
    saved.mailboxes[position].load == mailbox.load
      and saved.mailboxes[position].pin == mailbox.pin
      and saved.mailboxes[position].status
        == if mailbox.has_moved() {
          mailbox.status
        } else {
          :announced(first.calendar.saturdays[plan.slot_of[position]])
        }
  }

  claim make_plan(saved, tries) never fails
  claim if make_plan(saved, tries) returns again { again.slot_of == plan.slot_of }

  prove saved.loads() == first.loads()
  prove saved.allows(plan.slot_of) and saved.is_unchanged_by(plan.slot_of)
}
