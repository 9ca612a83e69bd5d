// Why `pack` only says :impossible when it is. `queue` has the loads in the order they're placed.
part of packing

spec fn has_room(room: Load, load: Load) -> Bool {
  0 <= load.bytes <= room.bytes and 0 <= load.tickets <= room.tickets
}

// The room that's left once a weekend has taken a load.
spec fn taking(room: [Load], weekend: Int, load: Load) -> List<Load> {
  if not (0 <= weekend < room.size and has_room(room[weekend], load)) { return room }
  room.with_item_at(weekend, Load {
    bytes: room[weekend].bytes - load.bytes,
    tickets: room[weekend].tickets - load.tickets,
  })
}

// Whether the loads from `rank` on can all be placed, by trying every weekend for each.
spec fn can_finish(queue: [Load], rank: Int, room: [Load]) -> Bool {
  decreases queue.size - rank

  if not (0 <= rank < queue.size) { return true }
  any weekend in 0..room.size {
    has_room(room[weekend], queue[rank])
      and can_finish(queue, rank + 1, taking(room, weekend, queue[rank]))
  }
}

spec fn is_dead_end(queue: [Load], rank: Int, room: [Load], weekend: Int) -> Bool {
  not (0 <= rank < queue.size
    and 0 <= weekend < room.size
    and has_room(room[weekend], queue[rank])
    and can_finish(queue, rank + 1, taking(room, weekend, queue[rank])))
}

spec fn are_dead_ends(queue: [Load], rank: Int, room: [Load], count: Int) -> Bool {
  every weekend in 0..count { is_dead_end(queue, rank, room, weekend) }
}

spec fn room_after(queue: [Load], limits: [Load], chosen: [Size]) -> List<Load> {
  claim result.size == limits.size

  if not (0 < chosen.size <= queue.size) { return limits }
  rank = chosen.size - 1
  taking(room_after(queue, limits, chosen[..rank]), chosen[rank], queue[rank])
}

// Each choice so far had room, and the weekends before it lead nowhere.
spec fn skips_nothing(queue: [Load], limits: [Load], chosen: [Size]) -> Bool {
  if chosen.is_empty() { return true }
  rank = chosen.size - 1
  room = room_after(queue, limits, chosen[..rank])
  rank < queue.size
    and chosen[rank] < limits.size
    and has_room(room[chosen[rank]], queue[rank])
    and are_dead_ends(queue, rank, room, chosen[rank])
    and skips_nothing(queue, limits, chosen[..rank])
}

// What `next_choice` passes over is a dead end too.
proof fn passing_over(queue: [Load], rank: Int, room: [Load], first: Int, end: Int) {
  require 0 <= rank < queue.size and 0 <= first <= end <= room.size
  require are_dead_ends(queue, rank, room, first)
  require every weekend in first..end {
    not has_room(room[weekend], queue[rank]) or room[..first].has(room[weekend])
  }

  claim are_dead_ends(queue, rank, room, end)

  prove every weekend in first..end { is_dead_end(queue, rank, room, weekend) } by {
    if room[..first].find_where(each => each == room[weekend]) is some(twin) {
      order_is_ignored(
        queue,
        rank + 1,
        taking(room, weekend, queue[rank]),
        taking(room, twin, queue[rank]),
        twin,
        weekend,
      )
    }
  }
}

// Exchanging the room of two weekends can't make the rest of the loads stop fitting.
proof fn order_is_ignored(
  queue: [Load],
  rank: Int,
  room: [Load],
  exchanged: [Load],
  one: Int,
  other: Int,
) {
  require 0 <= one < room.size and 0 <= other < room.size and exchanged == room.swapped(one, other)
  decreases queue.size - rank
  claim if can_finish(queue, rank, room) { can_finish(queue, rank, exchanged) }

  if 0 <= rank < queue.size {
    prove every weekend in 0..room.size {
      if not is_dead_end(queue, rank, room, weekend) { can_finish(queue, rank, exchanged) }
    } by {
      twin = if weekend == one { other } else if weekend == other { one } else { weekend }
      order_is_ignored(
        queue,
        rank + 1,
        taking(room, weekend, queue[rank]),
        taking(exchanged, twin, queue[rank]),
        one,
        other,
      )
    }
  }
}

spec fn is_queue(queue: [Load], loads: [Load], order: [Int]) -> Bool {
  queue.size == order.size
    and every rank, item in order { 0 <= item < loads.size and queue[rank] == loads[item] }
}

// Trying every weekend for each load in turn would find any packing that there is.
proof fn finds_any_packing(queue: [Load], loads: [Load], order: [Int], limits: [Load]) {
  require has_no_negative(loads) and is_queue(queue, loads, order)
  require is_permutation(order, range_list(0, loads.size))
  claim can_finish(queue, 0, limits) or has_no_packing(loads, limits)

  prove every weekend_of: List<Size> {
    if is_packing(loads, limits, weekend_of) { can_finish(queue, 0, limits) }
  } by {
    follows_packing(queue, loads, order, weekend_of, 0, limits)
  }
}

// What a packing has yet to put on a weekend.
spec fn amount_left(
  loads: [Load],
  order: [Int],
  weekend_of: [Size],
  rank: Int,
  weekend: Int,
  measure: Measure,
) -> Int {
  decreases order.size - rank
  claim if has_no_negative(loads) { result >= 0 }
  claim if 0 <= rank <= order.size {
    result == order[rank..].sum(item => share_at(loads, weekend_of, weekend, measure, item))
  }

  if not (0 <= rank < order.size) { return 0 }
  share_at(loads, weekend_of, weekend, measure, order[rank])
    + amount_left(loads, order, weekend_of, rank + 1, weekend, measure)
}

spec fn holds_rest(
  loads: [Load],
  order: [Int],
  weekend_of: [Size],
  rank: Int,
  room: [Load],
) -> Bool {
  every weekend, left in room {
    amount_left(loads, order, weekend_of, rank, weekend, :bytes) <= left.bytes
      and amount_left(loads, order, weekend_of, rank, weekend, :tickets) <= left.tickets
  }
}

proof fn follows_packing(
  queue: [Load],
  loads: [Load],
  order: [Int],
  weekend_of: [Size],
  rank: Int,
  room: [Load],
) {
  require has_no_negative(loads) and is_queue(queue, loads, order) and 0 <= rank
  require weekend_of.size == loads.size and every weekend in weekend_of { weekend < room.size }
  require holds_rest(loads, order, weekend_of, rank, room)
  decreases queue.size - rank
  claim can_finish(queue, rank, room)

  if rank < queue.size {
    weekend = weekend_of[order[rank]]
    follows_packing(queue, loads, order, weekend_of, rank + 1, taking(room, weekend, queue[rank]))
  }
}
