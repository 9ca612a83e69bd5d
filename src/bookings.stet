// Settles the pins before the search starts. A pinned mailbox takes its whole bundle with it.
import time { Date }
import ./groups { Group }
import ./load { Load, Measure, amount, has_no_negative }
import ./migration { Migration }

// Why the pins can't be kept, wherever the other mailboxes go.
pub type Conflict =
  | closed             // Some are for weekends that aren't open.
  | torn(List<Group>)  // Each of these bundles is pinned to more than one weekend.
  | overfull(List<Overfull>)

// `members` are the mailboxes of the bundles that are pinned to that Saturday.
pub data Overfull { saturday: Date, members: List<Size>, short_by: Load }

// `pin_of` has any open weekend that each bundle is pinned to. `room` is what those bundles leave
// of each open weekend's limits, which is negative if it's overfull.
pub type Bookings { pub readonly pin_of: List<Size?>, pub readonly room: List<Load> }

pub fn Bookings.of(migration: Migration, bundles: [Group]) -> Bookings {
  claim result.pin_of.size == bundles.size
  claim every at, pin in result.pin_of {
    pin is none
      or any member in bundles[at].members { migration.open_pins().get(member) == some(pin) }
  }

  claim is_room_left(
    result.room,
    migration.calendar.limits(),
    bundles.map(bundle => bundle.left),
    result.pin_of,
  )

  spec loads = bundles.map(bundle => bundle.left)
  pins = migration.open_pins()
  pin_of = bundles.map(bundle => first_pin(bundle, pins))
  var room = migration.calendar.open.map(weekend => weekend.limit)
  for at, bundle in bundles {
    invariant every weekend, left in room {
      every measure: Measure {
        amount(left, measure)
          == amount(migration.calendar.open[weekend].limit, measure)
            - range_list(0, at).sum(item => pinned_share(loads, pin_of, weekend, measure, item))
      }
    }

    if pin_of[at] is some(weekend) { room[weekend] = room[weekend].minus(bundle.left) }
  }

  Bookings { pin_of, room }
}

pub spec fn is_room_left(room: [Load], limits: [Load], loads: [Load], pins: [Size?]) -> Bool {
  room.size == limits.size and every weekend, left in room {
    every measure: Measure {
      amount(left, measure)
        == amount(limits[weekend], measure)
          - range_list(0, loads.size).sum(item => pinned_share(loads, pins, weekend, measure, item))
    }
  }
}

pub spec fn pinned_share(
  loads: [Load],
  pins: [Size?],
  weekend: Int,
  measure: Measure,
  item: Int,
) -> Int {
  if 0 <= item < loads.size and item < pins.size and pins[item] == weekend {
    amount(loads[item], measure)
  } else {
    0
  }
}

// `rest` has nothing for each load that's pinned, and all of every other.
pub spec fn is_unpinned_part(rest: [Load], loads: [Load], pins: [Size?]) -> Bool {
  rest.size == loads.size and pins.size == loads.size and every item, pin in pins {
    rest[item] == if pin is none { loads[item] } else { Load {} }
  }
}

fn first_pin(bundle: Group, pins: [Size?]) -> Size? {
  pins[try bundle.members.first_where(member => pins[member] is not none)]
}

// What each bundle still needs room for.
pub fn Bookings.loads_left(self, bundles: [Group]) -> List<Load> {
  proved require @pin_of.size == bundles.size
  claim is_unpinned_part(result, bundles.map(bundle => bundle.left), @pin_of)

  List.filled_by(bundles.size, at => if @pin_of[at] is none { bundles[at].left } else { Load {} })
}

pub fn Bookings.conflict(self, migration: Migration, bundles: [Group]) -> Conflict? {
  claim (result is some(:closed)) == not migration.closed_pins().is_empty()
  claim if result is some(:torn(_)) {
    any bundle in bundles { has_two_pins(bundle, migration.open_pins()) }
  }

  claim if result is some(:overfull(_)) { not has_no_negative(@room) }

  if not migration.closed_pins().is_empty() { return :closed }

  pins = migration.open_pins()
  torn = bundles.filter(bundle => is_torn(bundle, pins))
  if not torn.is_empty() { return :torn(torn) }

  if @room.all(room => Load {}.fits(room)) { return none }

  var overfull = List<Overfull>()
  for at, room in @room {
    if Load {}.fits(room) { continue }

    var members = List<Size>()
    for part, pin in @pin_of {
      if pin == at { members.extend(bundles[part].members) }
    }

    saturday = migration.calendar.open[at].saturday
    overfull.push(Overfull { saturday, members, short_by: Load {}.beyond(room) })
  }

  :overfull(overfull)
}

fn is_torn(bundle: Group, pins: [Size?]) -> Bool {
  claim result == has_two_pins(bundle, pins)

  first = first_pin(bundle, pins)
  bundle.members.any(member => pins[member] is not none and pins[member] != first)
}

pub spec fn has_two_pins(bundle: Group, pins: [Size?]) -> Bool {
  any one in bundle.members {
    any other in bundle.members {
      pins.get(one) is some(some(ones)) and pins.get(other) is some(some(others)) and ones != others
    }
  }
}
