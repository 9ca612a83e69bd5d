// What a move asks of a weekend: bytes to transfer, and tickets for the help desk. A weekend's
// limit, and the room that it has left, are Loads too.
pub data Load { bytes: Int = 0, tickets: Int = 0 }

pub fn Load.plus(self, other: Load) -> Load {
  Load { bytes: @bytes + other.bytes, tickets: @tickets + other.tickets }
}

pub fn Load.minus(self, other: Load) -> Load {
  Load { bytes: @bytes - other.bytes, tickets: @tickets - other.tickets }
}

// The part of this that doesn't fit in `room`.
pub fn Load.beyond(self, room: Load) -> Load {
  Load { bytes: max(@bytes - room.bytes, 0), tickets: max(@tickets - room.tickets, 0) }
}

pub fn Load.checked_plus(self, other: Load) -> Load? {
  Load {
    bytes: try @bytes.checked_add(other.bytes),
    tickets: try @tickets.checked_add(other.tickets),
  }
}

pub fn Load.fits(self, room: Load) -> Bool { @bytes <= room.bytes and @tickets <= room.tickets }

// One number for comparing loads: the share of the whole's bytes plus the share of its tickets.
pub fn Load.share_of(self, whole: Load) -> F64 {
  share(@bytes, whole.bytes) + share(@tickets, whole.tickets)
}

fn share(part: Int, whole: Int) -> F64 {
  if part == 0 { 0.0 } else { F64(part) / F64(whole) }
}

pub fn total(loads: [Load]) -> Load {
  Load { bytes: loads.sum(load => load.bytes), tickets: loads.sum(load => load.tickets) }
}

// The rest is for claims. They treat bytes and tickets alike, so that each is stated just once.
pub type Measure = bytes | tickets

pub spec fn amount(load: Load, measure: Measure) -> Int {
  match measure {
    :bytes => load.bytes
    :tickets => load.tickets
  }
}

// What the loads at one place add up to. `place_of` has a weekend, or a group, for each load.
pub spec fn amount_at(loads: [Load], place_of: [Size], place: Int, measure: Measure) -> Int {
  range_list(0, loads.size).sum(item => share_at(loads, place_of, place, measure, item))
}

pub spec fn share_at(
  loads: [Load],
  place_of: [Size],
  place: Int,
  measure: Measure,
  item: Int,
) -> Int {
  if 0 <= item < loads.size and item < place_of.size and place_of[item] == place {
    amount(loads[item], measure)
  } else {
    0
  }
}

pub spec fn are_totals(totals: [Load], loads: [Load], place_of: [Size]) -> Bool {
  every place, sum in totals {
    every measure: Measure {
      amount(sum, measure) == amount_at(loads, place_of, place, measure)
    }
  }
}

// Each load has a weekend, and no weekend goes over either of its limits.
pub spec fn is_packing(loads: [Load], limits: [Load], weekend_of: [Size]) -> Bool {
  weekend_of.size == loads.size
    and every weekend in weekend_of { weekend < limits.size }
    and every weekend, limit in limits {
      amount_at(loads, weekend_of, weekend, :bytes) <= limit.bytes
        and amount_at(loads, weekend_of, weekend, :tickets) <= limit.tickets
    }
}

// Each load that's pinned to a weekend is on it.
pub spec fn follows_pins(pins: [Size?], weekend_of: [Size]) -> Bool {
  every item, pin in pins { pin is none or weekend_of.get(item) == pin }
}

pub spec fn has_no_packing(loads: [Load], limits: [Load]) -> Bool {
  every weekend_of: List<Size> { not is_packing(loads, limits, weekend_of) }
}

pub spec fn has_no_negative(loads: [Load]) -> Bool {
  every load in loads { load.bytes >= 0 and load.tickets >= 0 }
}
