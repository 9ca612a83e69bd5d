// Migrations for tests to use.
import random
import time { Date }
import ./calendar { Blackout, Calendar, Period, Weekend }
import ./links { Link }
import ./load { Load }
import ./mailboxes { Mailbox, Status }
import ./migration { Dropped, Migration }

// Day 0 is Saturday 2027-03-06.
pub fn day(number: Int) -> Date {
  Date.read("2027-03-06")?.plus_days(number) else panic("that's a date")
}

pub fn weekend(week: Int, bytes: Int, tickets: Int) -> Weekend {
  Weekend { saturday: day(7 * week), limit: Load { bytes, tickets } }
}

// The mailboxes are named m0, m1 and so on, and each raises one ticket.
pub fn migration(sizes: [Int], links: [Link], weekends: [Weekend]) -> Migration {
  mailboxes = List.filled_by(sizes.size, at => Mailbox {
    name: "m{at}",
    load: Load { bytes: sizes[at], tickets: 1 },
  })

  Migration { mailboxes, links, calendar: Calendar(weekends, []) }
}

// The same files, with a status for each mailbox. `offered` are the weekends before any is closed.
pub fn replan(first: Migration, offered: [Weekend], statuses: [Status]) -> Migration {
  var listed = copy first.mailboxes
  for at, edit mailbox in listed { mailbox.status = statuses[at] }
  calendar = Calendar(offered, first.calendar.blackouts, mailboxes.moved_dates(listed))
  Migration { ..first, mailboxes: listed, calendar, is_replan: true }
}

// The same files, with each of these mailboxes pinned to the Saturday of that week.
pub fn pinned(take migration: Migration, pins: [(Size, Int)]) -> Migration {
  var listed = copy migration.mailboxes
  for (mailbox, week) in pins { listed[mailbox].pin = day(7 * week) }
  Migration { ..migration, mailboxes: listed }
}

pub fn link(user: Size, owner: Size, uses: Int) -> Link {
  Link { user, owner, uses: links.UsesPerWeek.units(100 * uses) }
}

pub fn essential(user: Size, owner: Size) -> Link {
  Link { user, owner, uses: 1, is_essential: true }
}

// Few mailboxes and small numbers, so that links overlap and limits matter.
pub type Position = Int where 0 <= it < 8
pub type Small = Int where 0 <= it <= 5
pub type Amount = Int where 0 <= it <= 8
pub type Day = Int where 0 <= it < 42

// Each of these picks from a list below, whose usual values come first, since drawn numbers lean
// toward 0.
pub data DrawnMailbox { bytes: Small, tickets: Small }
pub data DrawnLink { user: Position, owner: Position, uses: Amount, kind: Small }
pub data DrawnWeekend { weeks_skipped: Small, bytes: Amount, tickets: Amount }
pub data DrawnBlackout { first: Day, extra_days: Amount }

// Up to 8 mailboxes, 12 links, 4 weekends and 2 blackouts.
pub data Drawn {
  mailboxes: [DrawnMailbox; 8],
  mailbox_count: Amount,
  links: [DrawnLink; 12],
  link_count: Amount,
  weekends: [DrawnWeekend; 4],
  weekend_count: Amount,
  blackouts: [DrawnBlackout; 2],
  blackout_count: Small,
}

const mailbox_counts = [8, 7, 6, 5, 4, 3, 2, 1, 0]
const link_counts = [8, 12, 10, 6, 4, 3, 2, 1, 0]
const weekend_counts = [4, 3, 4, 3, 4, 2, 1, 4, 3]
const blackout_counts = [0, 1, 2, 1, 0, 0]
const mailbox_bytes = [3, 2, 4, 1, 5, 0]
const mailbox_tickets = [1, 1, 2, 0, 3, 1]
const weekend_bytes = [8, 10, 6, 12, 4, 14, 0, 7, 9]
const weekend_tickets = [4, 3, 5, 2, 6, 1, 0, 8, 4]
const link_uses: [links.UsesPerWeek; 9] = [1, 2, 3, 4, 5, 0, 0.25, 40, 1]
const access_labels: List<Text> = ["", "calendar", "send as", "", "read, write", ""]

// They aren't in order, and some have capitals, a space or a letter outside ASCII.
const names: List<Text> = ["ed", "Bo", "sales desk", "ann", "Éva", "Cy", "gus@a.example", "di"]

pub fn Drawn.offered(self) -> List<Weekend> {
  var weekends = List<Weekend>(), week = 0
  for drawn in @weekends[..weekend_counts[@weekend_count]] {
    weekends.push(weekend(week, weekend_bytes[drawn.bytes], weekend_tickets[drawn.tickets]))
    week += 1 + drawn.weeks_skipped
  }

  weekends
}

pub fn Drawn.migration(self) -> Migration {
  count = mailbox_counts[@mailbox_count]
  mailboxes = List.filled_by(count, at => Mailbox {
    name: names[at],
    load: Load {
      bytes: mailbox_bytes[@mailboxes[at].bytes],
      tickets: mailbox_tickets[@mailboxes[at].tickets],
    },
  })

  drawn_links = @links[..if count == 0 { 0 } else { link_counts[@link_count] }].map(drawn => Link {
    user: drawn.user % count,
    owner: drawn.owner % count,
    uses: link_uses[drawn.uses],
    is_essential: drawn.kind == 3,
    access: access_labels[drawn.kind],
  })

  blackouts = @blackouts[..blackout_counts[@blackout_count]].map(drawn => Blackout {
    period: Period { first: day(drawn.first), last: day(drawn.first + drawn.extra_days) },
    reason: if drawn.first % 3 == 0 { "" } else { "audit {drawn.first}" },
  })

  Migration { mailboxes, links: drawn_links, calendar: Calendar(@offered(), blackouts) }
}

// For tests that count how often something happens, and so need the same cases every time.
pub fn Drawn.from_seed(seed: Int) -> Drawn {
  var rng = random.new(seed)
  var mailboxes = [DrawnMailbox { bytes: 0, tickets: 0 }; 8]
  for edit each in mailboxes {
    each = DrawnMailbox { bytes: rng.below(6), tickets: rng.below(6) }
  }

  mailbox_count = rng.below(4)

  var drawn_links = [DrawnLink { user: 0, owner: 0, uses: 0, kind: 0 }; 12]
  for edit each in drawn_links {
    each = DrawnLink {
      user: rng.below(8),
      owner: rng.below(8),
      uses: rng.below(9),
      kind: rng.below(6),
    }
  }

  link_count = rng.below(9)

  var weekends = [DrawnWeekend { weeks_skipped: 0, bytes: 0, tickets: 0 }; 4]
  for edit each in weekends {
    each = DrawnWeekend { weeks_skipped: rng.below(3), bytes: rng.below(9), tickets: rng.below(9) }
  }

  weekend_count = rng.below(9)

  var blackouts = [DrawnBlackout { first: 0, extra_days: 0 }; 2]
  for edit each in blackouts {
    each = DrawnBlackout { first: rng.below(42), extra_days: rng.below(9) }
  }

  Drawn {
    mailboxes,
    mailbox_count,
    links: drawn_links,
    link_count,
    weekends,
    weekend_count,
    blackouts,
    blackout_count: rng.below(6),
  }
}

pub data DrawnRow { kind: Small, date: Amount }

// A row for each drawn mailbox. `mix` picks how common each kind of row is.
pub data DrawnEarlier { rows: [DrawnRow; 8], mix: Small, has_leaver: Bool }

// Each letter is a kind: announced, moved or new.
const mixes: [Str; 6] = ["aamana", "aaaaaa", "aaaaan", "aaaaam", "nnmnnn", "mmamnm"]

// Most moves are before the first weekend, so that some weekends stay open.
const moved_weeks = [-1, -1, -2, 0, -1, 0, -3, -1, 2]

pub fn Drawn.replan(self, earlier: DrawnEarlier) -> Migration {
  offered = @offered()
  statuses: List<Status> = earlier.rows.map(row => match mixes[earlier.mix][row.kind] {
    'm' => :moved(day(7 * moved_weeks[row.date]))
    'a' if row.date == 8 => :announced(day(-7))
    'a' => :announced(offered[row.date % offered.size].saturday)
    else => :new
  })

  dropped: List<Dropped> = if earlier.has_leaver {
    [Dropped { name: "Dot", saturday: day(7) }]
  } else {
    []
  }

  Migration { ..replan(@migration(), offered, statuses), dropped }
}

pub fn DrawnEarlier.from_seed(seed: Int) -> DrawnEarlier {
  var rng = random.new(seed + 1_000_000), rows = [DrawnRow { kind: 0, date: 0 }; 8]
  for edit row in rows { row = DrawnRow { kind: rng.below(6), date: rng.below(9) } }
  DrawnEarlier { rows, mix: rng.below(6), has_leaver: rng.chance(0.3) }
}

pub data DrawnPin { turn: Small, date: Amount }

// A pin for each drawn mailbox. `mix` picks how many of them are used.
pub data DrawnPins { pins: [DrawnPin; 8], mix: Small }

// Of every 6 mailboxes, about this many are pinned.
const pinned_shares = [1, 2, 1, 3, 2, 6]

// Most pins are for a weekend that's `offered`, and the rest for the one before the first.
pub fn DrawnPins.added_to(self, migration: Migration, offered: [Weekend]) -> Migration {
  var listed = copy migration.mailboxes
  for at, edit mailbox in listed {
    DrawnPin { turn, date } = @pins[at]
    if (turn + at) % 6 >= pinned_shares[@mix] { continue }
    mailbox.pin = if date == 8 { day(-7) } else { offered[date % offered.size].saturday }
  }

  Migration { ..migration, mailboxes: listed }
}

pub fn DrawnPins.from_seed(seed: Int) -> DrawnPins {
  var rng = random.new(seed + 2_000_000), pins = [DrawnPin { turn: 0, date: 0 }; 8]
  for edit pin in pins { pin = DrawnPin { turn: rng.below(6), date: rng.below(9) } }
  DrawnPins { pins, mix: rng.below(6) }
}

// A first plan or a replan, with any pins.
pub data Case { drawn: Drawn, earlier: DrawnEarlier? = none, pins: DrawnPins? = none }

pub fn Case.migration(self) -> Migration {
  unpinned = if @earlier is some(rows) { @drawn.replan(rows) } else { @drawn.migration() }
  if @pins is some(pins) { pins.added_to(unpinned, @drawn.offered()) } else { unpinned }
}

// Three series of cases that don't change. A third of the pinned ones are replans.
pub fn first_case(seed: Int) -> Case { Case { drawn: Drawn.from_seed(seed) } }

pub fn replan_case(seed: Int) -> Case {
  Case { ..first_case(seed), earlier: DrawnEarlier.from_seed(seed) }
}

pub fn pinned_case(seed: Int) -> Case {
  unpinned = if seed % 3 == 0 { replan_case(seed) } else { first_case(seed) }
  Case { ..unpinned, pins: DrawnPins.from_seed(seed) }
}
