// Fits loads into weekends, with no thought for links. It backtracks, so unless it runs out of
// steps it finds a way or shows that there's none.
part packing_proof

import ./load { Load, Measure, amount_at, has_no_negative, has_no_packing, is_packing, share_at }

// `packed` has a weekend for each load.
pub type Packing = packed(List<Size>) | impossible | gave_up

// Each step is one look at whether a load fits a weekend.
pub fn pack(loads: [Load], limits: [Load], max_steps: Int) -> Packing {
  proved require has_no_negative(loads)
  claim if result is :impossible { has_no_packing(loads, limits) }

  // The largest are hardest to fit, so they go first.
  order =
    List.filled_by(loads.size, at => at).sorted_by(at => (-loads[at].bytes, -loads[at].tickets))
  spec queue = order.map(at => (loads.get(at) else Load {}))
  proof finds_any_packing(queue, loads, order, limits)
  var room = copy limits, chosen = List<Size>(), first_to_try: Size = 0, steps = 0
  while chosen.size < order.size {
    invariant room == room_after(queue, limits, chosen) and skips_nothing(queue, limits, chosen)
    invariant are_dead_ends(queue, chosen.size, room, first_to_try)

    if steps > max_steps { return :gave_up }
    load = loads[order[chosen.size]]
    if next_choice(room, load, first_to_try, edit steps) is some(weekend) {
      proof passing_over(queue, chosen.size, room, first_to_try, weekend)
      room[weekend] = room[weekend].minus(load)
      chosen.push(weekend)
      first_to_try = 0
    } else {
      proof passing_over(queue, chosen.size, room, first_to_try, room.size)

      // No weekend is left for this load, so the choice before it was a dead end.
      prove not can_finish(queue, chosen.size, room)
      undone = chosen.pop() else return :impossible
      room[undone] = room[undone].plus(loads[order[chosen.size]])
      prove room == room_after(queue, limits, chosen)
      first_to_try = undone + 1
    }
  }

  var weekend_of: List<Size> = List.filled(loads.size, 0)
  for rank, at in order { weekend_of[at] = chosen[rank] }
  :packed(weekend_of)
}

// A weekend with the same room as an earlier one is skipped, since that one has already failed.
fn next_choice(room: [Load], load: Load, first: Size, edit steps: Int) -> Size? {
  claim if result is some(weekend) { first <= weekend < room.size and load.fits(room[weekend]) }
  claim every weekend in first..(result else room.size) {
    not load.fits(room[weekend]) or room[..first].has(room[weekend])
  }

  for weekend in first..room.size {
    steps += 1
    if not load.fits(room[weekend]) { continue }
    steps += first
    if not room[..first].has(room[weekend]) { return weekend }
  }

  none
}
