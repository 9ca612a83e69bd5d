// Settles the pins before the search starts. A pinned mailbox takes its whole bundle with it.
import time { Date }
import ./groups { Group }
import ./load { Load }
import ./migration { Migration }

// Why the pins can't be kept, wherever the other mailboxes go.
pub type Conflict =
  | closed             // Some are for weekends that aren't open.
  | torn(List<Group>)  // Each of these bundles is pinned to more than one weekend.
  | overfull(List<Overfull>)

// `members` are the mailboxes of the bundles that are pinned to that Saturday.
pub data Overfull { saturday: Date, members: List<Size>, short_by: Load }

// `pin_of` has any open weekend that each bundle is pinned to. `room` is what those bundles leave
// of each open weekend's limits, which is negative if it's overfull.
pub type Bookings { pub readonly pin_of: List<Size?>, pub readonly room: List<Load> }

pub fn Bookings.of(migration: Migration, bundles: [Group]) -> Bookings {
  pins = migration.open_pins()
  pin_of = bundles.map(bundle => first_pin(bundle, pins))
  var room = migration.calendar.open.map(weekend => weekend.limit)
  for at, bundle in bundles {
    if pin_of[at] is some(weekend) { room[weekend] = room[weekend].minus(bundle.left) }
  }

  Bookings { pin_of, room }
}

fn first_pin(bundle: Group, pins: [Size?]) -> Size? {
  pins[try bundle.members.first_where(member => pins[member] is not none)]
}

// What each bundle still needs room for.
pub fn Bookings.loads_left(self, bundles: [Group]) -> List<Load> {
  List.filled_by(bundles.size, at => if @pin_of[at] is none { bundles[at].left } else { Load {} })
}

pub fn Bookings.conflict(self, migration: Migration, bundles: [Group]) -> Conflict? {
  if not migration.closed_pins().is_empty() { return :closed }

  pins = migration.open_pins()
  torn = bundles.filter(bundle => is_torn(bundle, pins))
  if not torn.is_empty() { return :torn(torn) }

  if @room.all(room => Load {}.fits(room)) { return none }

  var overfull = List<Overfull>()
  for at, room in @room {
    if Load {}.fits(room) { continue }

    var members = List<Size>()
    for part, pin in @pin_of {
      if pin == at { members.extend(bundles[part].members) }
    }

    saturday = migration.calendar.open[at].saturday
    overfull.push(Overfull { saturday, members, short_by: Load {}.beyond(room) })
  }

  :overfull(overfull)
}

fn is_torn(bundle: Group, pins: [Size?]) -> Bool {
  first = first_pin(bundle, pins)
  bundle.members.any(member => pins[member] is not none and pins[member] != first)
}
