// What a move asks of a weekend: bytes to transfer, and tickets for the help desk. A weekend's
// limit, and the room that it has left, are Loads too.
pub data Load { bytes: Int = 0, tickets: Int = 0 }

pub fn Load.plus(self, other: Load) -> Load {
  Load { bytes: @bytes + other.bytes, tickets: @tickets + other.tickets }
}

pub fn Load.minus(self, other: Load) -> Load {
  Load { bytes: @bytes - other.bytes, tickets: @tickets - other.tickets }
}

// The part of this that doesn't fit in `room`.
pub fn Load.beyond(self, room: Load) -> Load {
  Load { bytes: max(@bytes - room.bytes, 0), tickets: max(@tickets - room.tickets, 0) }
}

pub fn Load.checked_plus(self, other: Load) -> Load? {
  Load {
    bytes: try @bytes.checked_add(other.bytes),
    tickets: try @tickets.checked_add(other.tickets),
  }
}

pub fn Load.fits(self, room: Load) -> Bool { @bytes <= room.bytes and @tickets <= room.tickets }

// One number for comparing loads: the share of the whole's bytes plus the share of its tickets.
pub fn Load.share_of(self, whole: Load) -> F64 {
  share(@bytes, whole.bytes) + share(@tickets, whole.tickets)
}

fn share(part: Int, whole: Int) -> F64 {
  if part == 0 { 0.0 } else { F64(part) / F64(whole) }
}

pub fn total(loads: [Load]) -> Load {
  Load { bytes: loads.sum(load => load.bytes), tickets: loads.sum(load => load.tickets) }
}
