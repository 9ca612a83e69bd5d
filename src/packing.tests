fn of_bytes(sizes: [Int]) -> List<Load> { sizes.map(bytes => Load { bytes }) }

test "it goes back on a choice that leaves no room" {
  expect pack(of_bytes([3, 5, 4, 4, 2, 2]), of_bytes([10, 10]), 1000) == :packed([0, 0, 1, 1, 0, 1])
}

test "running out of steps isn't taken for there being no way" {
  loads = of_bytes([6, 6, 6, 6, 6])
  limits = of_bytes([10, 10, 10, 10])
  expect pack(loads, limits, 1000) == :impossible
  expect pack(loads, limits, 5) == :gave_up
}

type Amount = Int where 0 <= it <= 4

// Tries every weekend for every load.
fn can_pack(loads: [(Amount, Amount)], room: [(Int, Int)]) -> Bool {
  (bytes, tickets) = loads.first() else return true
  for at, (bytes_left, tickets_left) in room {
    if bytes > bytes_left or tickets > tickets_left { continue }
    var rest = copy room
    rest[at] = (bytes_left - bytes, tickets_left - tickets)
    if can_pack(loads[1..], rest) { return true }
  }

  false
}

test "it finds a way just when there is one" (
  items: [(Amount, Amount); 6],
  extra: [(Amount, Amount); 3],
) {
  room = extra.map(((bytes, tickets)) => (bytes + 3, tickets + 3))
  loads = items.map(((bytes, tickets)) => Load { bytes, tickets })
  match pack(loads, room.map(((bytes, tickets)) => Load { bytes, tickets }), 1_000_000) {
    :packed(weekend_of) => for weekend, (bytes, tickets) in room {
      there = List.filled_by(items.size, at => at).filter(at => weekend_of[at] == weekend)
      expect there.sum(at => loads[at].bytes) <= bytes
        and there.sum(at => loads[at].tickets) <= tickets
    }
    :impossible => expect not can_pack(items, room)
    :gave_up => panic("six loads take far fewer steps")
  }
}
