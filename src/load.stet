// What a move asks of a weekend: bytes to transfer, and tickets for the help desk. A weekend's
// limit, and the room that it has left, are Loads too.
pub data Load { bytes: Int = 0, tickets: Int = 0 }

pub fn Load.plus(self, other: Load) -> Load {
  Load { bytes: @bytes + other.bytes, tickets: @tickets + other.tickets }
}

pub fn Load.minus(self, other: Load) -> Load {
  Load { bytes: @bytes - other.bytes, tickets: @tickets - other.tickets }
}

pub fn Load.checked_plus(self, other: Load) -> Load? {
  Load {
    bytes: try @bytes.checked_add(other.bytes),
    tickets: try @tickets.checked_add(other.tickets),
  }
}

pub fn Load.fits(self, room: Load) -> Bool { @bytes <= room.bytes and @tickets <= room.tickets }
