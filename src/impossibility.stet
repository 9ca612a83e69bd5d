// Lemmas that show that there's no plan, whatever the search does.
import ./bookings { has_two_pins, is_room_left, is_unpinned_part, pinned_share }
import ./calendar { Slot }
import ./groups { Group, Partition }
import ./joining { splits_none }
import ./load {
  Load, Measure, amount, amount_at, are_totals, follows_pins, has_no_negative, has_no_packing,
  is_packing, share_at,
}
import ./migration { Migration }

// A load that fits no weekend alone fits none with others.
pub proof fn one_is_too_big(loads: [Load], limits: [Load]) {
  require has_no_negative(loads)
  claim if any load in loads {
    every limit in limits { load.bytes > limit.bytes or load.tickets > limit.tickets }
  } {
    has_no_packing(loads, limits)
  }

  prove every weekend_of: List<Size> {
    if is_packing(loads, limits, weekend_of) {
      every item, load in loads {
        load.bytes <= limits[weekend_of[item]].bytes
          and load.tickets <= limits[weekend_of[item]].tickets
      }
    }
  }
}

// No packing holds more than all the weekends offer between them.
pub proof fn total_is_too_big(loads: [Load], limits: [Load], measure: Measure) {
  claim if loads.sum(load => amount(load, measure)) > limits.sum(limit => amount(limit, measure)) {
    has_no_packing(loads, limits)
  }

  prove every weekend_of: List<Size> {
    if is_packing(loads, limits, weekend_of) {
      loads.sum(load => amount(load, measure)) <= limits.sum(limit => amount(limit, measure))
    }
  } by {
    places_add_up(loads, weekend_of, limits.size, measure)
  }
}

// Totals by group add up to the total of all the mailboxes.
proof fn totals_add_up(totals: [Load], loads: [Load], part_of: [Size], measure: Measure) {
  require are_totals(totals, loads, part_of) and part_of.size == loads.size
  require every part in part_of { part < totals.size }
  claim totals.sum(total => amount(total, measure)) == loads.sum(load => amount(load, measure))

  places_add_up(loads, part_of, totals.size, measure)
}

spec fn amount_of(loads: [Load], item: Int, measure: Measure) -> Int {
  if 0 <= item < loads.size { amount(loads[item], measure) } else { 0 }
}

proof fn only_one(count: Int, chosen: Int, value: Int) {
  claim range_list(0, count).sum(at => if at == chosen { value } else { 0 })
    == if 0 <= chosen < count { value } else { 0 }
}

proof fn places_add_up(loads: [Load], place_of: [Size], count: Int, measure: Measure) {
  require place_of.size == loads.size and every place in place_of { place < count }
  claim range_list(0, count).sum(place => amount_at(loads, place_of, place, measure))
    == loads.sum(load => amount(load, measure))

  prove every item in 0..loads.size {
    amount_of(loads, item, measure)
      == range_list(0, count).sum(place => share_at(loads, place_of, place, measure, item))
  } by {
    only_one(count, place_of[item], amount(loads[item], measure))
  }

  sum_by_rows_or_columns(
    range_list(0, count),
    range_list(0, loads.size),
    (place, item) => share_at(loads, place_of, place, measure, item),
    place => amount_at(loads, place_of, place, measure),
    item => amount_of(loads, item, measure),
  )
}

// If the parts can't be packed, then nor can the mailboxes, unless a part is divided.
proof fn parts_dont_fit(totals: [Load], loads: [Load], part_of: [Size], limits: [Load]) {
  require are_totals(totals, loads, part_of) and part_of.size == loads.size
  require every part in part_of { part < totals.size }
  require every part in 0..totals.size { part_of.has(part) }
  claim if has_no_packing(totals, limits) {
    every weekend_of: List<Size> {
      not (is_packing(loads, limits, weekend_of) and moves_whole(part_of, weekend_of))
    }
  }

  prove every weekend_of: List<Size> {
    if is_packing(loads, limits, weekend_of) and moves_whole(part_of, weekend_of) {
      not has_no_packing(totals, limits)
    }
  } by {
    packs_the_parts(totals, loads, part_of, limits, weekend_of)
  }
}

// What the parts are short by is what the mailboxes are, and if the parts don't fit then nor do
// they.
pub proof fn parts_stand_for_mailboxes(migration: Migration, bundles: Partition, parts: [Group]) {
  spec totals = parts.map(part => part.left)
  spec loads = migration.loads_left()

  require bundles.part_of.size == migration.mailboxes.size and parts.size == bundles.count
  require are_totals(totals, loads, bundles.part_of)

  claim if has_no_packing(totals, migration.calendar.limits()) {
    has_no_fit(migration, bundles.part_of)
  }

  claim every measure: Measure {
    totals.sum(total => amount(total, measure)) == loads.sum(load => amount(load, measure))
  }

  parts_dont_fit(totals, loads, bundles.part_of, migration.calendar.limits())

  // The bytes add up, and so do the tickets.
  totals_add_up(totals, loads, bundles.part_of, :bytes)
  totals_add_up(totals, loads, bundles.part_of, :tickets)
}

proof fn packs_the_parts(
  totals: [Load],
  loads: [Load],
  part_of: [Size],
  limits: [Load],
  weekend_of: [Size],
) {
  spec part_weekends = weekends_of_parts(part_of, weekend_of, totals.size)

  require are_totals(totals, loads, part_of) and part_of.size == loads.size
  require every part in part_of { part < totals.size }
  require every part in 0..totals.size { part_of.has(part) }
  require is_packing(loads, limits, weekend_of) and moves_whole(part_of, weekend_of)

  claim is_packing(totals, limits, part_weekends)
  claim every item, part in part_of { weekend_of[item] == part_weekends[part] }

  prove every at in 0..limits.size {
    every measure: Measure {
      amount_at(totals, part_weekends, at, measure) == amount_at(loads, weekend_of, at, measure)
    }
  } by {
    regrouping(totals, loads, part_of, part_weekends, weekend_of, at, :bytes)
    regrouping(totals, loads, part_of, part_weekends, weekend_of, at, :tickets)
  }
}

pub spec fn moves_whole(part_of: [Size], weekend_of: [Size]) -> Bool {
  every one, ones in part_of {
    every other, others in part_of {
      if ones == others { weekend_of.get(one) == weekend_of.get(other) }
    }
  }
}

spec fn weekends_of_parts(part_of: [Size], weekend_of: [Size], count: Int) -> List<Size> {
  range_list(0, count)
    .map(part => (weekend_of.get(part_of.find_where(each => each == part) else 0) else 0))
}

proof fn regrouping(
  totals: [Load],
  loads: [Load],
  part_of: [Size],
  part_weekends: [Size],
  weekend_of: [Size],
  at: Int,
  measure: Measure,
) {
  require are_totals(totals, loads, part_of)
  require part_of.size == loads.size
    and weekend_of.size == loads.size
    and part_weekends.size == totals.size
  require every item, part in part_of {
    part < totals.size and weekend_of[item] == part_weekends[part]
  }

  claim amount_at(totals, part_weekends, at, measure) == amount_at(loads, weekend_of, at, measure)

  prove every item in 0..loads.size {
    share_at(loads, weekend_of, at, measure, item)
      == range_list(0, totals.size).sum(part => if part_weekends.get(part) == at {
        share_at(loads, part_of, part, measure, item)
      } else {
        0
      })
  } by {
    only_one(totals.size, part_of[item], share_at(loads, weekend_of, at, measure, item))
  }

  sum_by_rows_or_columns(
    range_list(0, totals.size),
    range_list(0, loads.size),
    (part, item) => if part_weekends.get(part) == at {
      share_at(loads, part_of, part, measure, item)
    } else {
      0
    },
    part => share_at(totals, part_weekends, at, measure, part),
    item => share_at(loads, weekend_of, at, measure, item),
  )
}

// A packing that follows the pins leaves room for the rest of its loads.
proof fn packs_around_pins(
  loads: [Load],
  limits: [Load],
  pins: [Size?],
  rest: [Load],
  room: [Load],
  weekend_of: [Size],
) {
  require is_unpinned_part(rest, loads, pins) and is_room_left(room, limits, loads, pins)
  require has_no_negative(loads)
  require is_packing(loads, limits, weekend_of) and follows_pins(pins, weekend_of)
  claim is_packing(rest, room, weekend_of) and has_no_negative(room)

  prove every at in 0..limits.size {
    every measure: Measure {
      amount_at(loads, weekend_of, at, measure)
        == amount_at(rest, weekend_of, at, measure)
          + range_list(0, loads.size).sum(item => pinned_share(loads, pins, at, measure, item))
    }
  }

  prove every at in 0..limits.size {
    every measure: Measure { amount_at(rest, weekend_of, at, measure) >= 0 }
  }
}

// No way of placing what's left keeps the limits and the pins, and moves each part whole.
pub spec fn has_no_fit(migration: Migration, part_of: [Size]) -> Bool {
  not migration.closed_pins().is_empty() or every weekend_of: List<Size> {
    not (is_packing(migration.loads_left(), migration.calendar.limits(), weekend_of)
      and moves_whole(part_of, weekend_of)
      and follows_pins(migration.open_pins(), weekend_of))
  }
}

// Nothing fits if a part has two pins, or the pinned parts don't leave room for the rest.
pub proof fn pins_dont_fit(
  loads: [Load],
  limits: [Load],
  pins: [Size?],
  part_of: [Size],
  parts: [Group],
  part_pins: [Size?],
  rest: [Load],
  room: [Load],
) {
  spec totals = parts.map(part => part.left)

  require are_totals(totals, loads, part_of) and has_no_negative(totals)
  require part_of.size == loads.size and pins.size == loads.size
  require every part in part_of { part < parts.size }
  require every part in 0..parts.size { part_of.has(part) }
  require every at, part in parts {
    every member in part.members { part_of.get(member) == at }
  }

  require is_unpinned_part(rest, totals, part_pins)
    and is_room_left(room, limits, totals, part_pins)
  require every at, pin in part_pins {
    pin is none or any member in parts[at].members { pins.get(member) == some(pin) }
  }

  claim if has_no_packing(rest, room)
      or not has_no_negative(room)
      or any part in parts { has_two_pins(part, pins) } {
    every weekend_of: List<Size> {
      not (is_packing(loads, limits, weekend_of)
        and moves_whole(part_of, weekend_of)
        and follows_pins(pins, weekend_of))
    }
  }

  prove every weekend_of: List<Size> {
    if is_packing(loads, limits, weekend_of)
        and moves_whole(part_of, weekend_of)
        and follows_pins(pins, weekend_of) {
      not has_no_packing(rest, room)
        and has_no_negative(room)
        and every part in parts { not has_two_pins(part, pins) }
    }
  } by {
    packs_the_parts(totals, loads, part_of, limits, weekend_of)
    part_weekends = weekends_of_parts(part_of, weekend_of, totals.size)
    packs_around_pins(totals, limits, part_pins, rest, room, part_weekends)
  }
}

// If what's left to move can't be packed into the open weekends, then no dates keep the rules.
pub proof fn rest_doesnt_fit(migration: Migration, bundles: Partition) {
  require bundles.part_of.size == migration.mailboxes.size
  require bundles.follows(migration.links.filter(link => link.is_essential))
  claim if has_no_fit(migration, bundles.part_of) {
    every slot_of: List<Slot> {
      if migration.allows(slot_of) { migration.is_unchanged_by(slot_of) }
    }
  }

  prove every slot_of: List<Slot> {
    if migration.allows(slot_of) and not migration.is_unchanged_by(slot_of) {
      is_packing(
        migration.loads_left(),
        migration.calendar.limits(),
        among_open(migration, slot_of),
      )
        and moves_whole(bundles.part_of, among_open(migration, slot_of))
        and follows_pins(migration.open_pins(), among_open(migration, slot_of))
        and migration.closed_pins().is_empty()
    }
  } by {
    packs_the_rest(migration, slot_of)
  }
}

// Turns slots into weekends. A moved mailbox has no load left, so it can go on the first.
spec fn among_open(migration: Migration, slot_of: [Slot]) -> List<Size> {
  slot_of.map(slot => max(slot - migration.calendar.past, 0))
}

proof fn packs_the_rest(migration: Migration, slot_of: [Slot]) {
  spec weekend_of = among_open(migration, slot_of)

  require migration.allows(slot_of) and not migration.is_unchanged_by(slot_of)

  claim is_packing(migration.loads_left(), migration.calendar.limits(), weekend_of)
  claim splits_none(migration.links.filter(link => link.is_essential), weekend_of)
  claim follows_pins(migration.open_pins(), weekend_of) and migration.closed_pins().is_empty()

  prove every at in 0..migration.calendar.open.size {
    every measure: Measure {
      amount_at(migration.loads_left(), weekend_of, at, measure)
        == amount_at(migration.loads(), slot_of, migration.calendar.past + at, measure)
    }
  }
}
