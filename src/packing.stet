// Fits loads into weekends, with no thought for links. It backtracks, so unless it runs out of
// steps it finds a way or shows that there's none.
import ./load { Load }

// `packed` has a weekend for each load.
pub type Packing = packed(List<Size>) | impossible | gave_up

// Each step is one look at whether a load fits a weekend.
pub fn pack(loads: [Load], limits: [Load], max_steps: Int) -> Packing {
  // The largest are hardest to fit, so they go first.
  order =
    List.filled_by(loads.size, at => at).sorted_by(at => (-loads[at].bytes, -loads[at].tickets))
  var room = copy limits, chosen = List<Size>(), first_to_try: Size = 0, steps = 0
  while chosen.size < order.size {
    if steps > max_steps { return :gave_up }
    load = loads[order[chosen.size]]
    if next_choice(room, load, first_to_try, edit steps) is some(weekend) {
      room[weekend] = room[weekend].minus(load)
      chosen.push(weekend)
      first_to_try = 0
    } else {
      undone = chosen.pop() else return :impossible
      room[undone] = room[undone].plus(loads[order[chosen.size]])
      first_to_try = undone + 1
    }
  }

  var weekend_of: List<Size> = List.filled(loads.size, 0)
  for rank, at in order { weekend_of[at] = chosen[rank] }
  :packed(weekend_of)
}

// A weekend with the same room as an earlier one is skipped, since that one has already failed.
fn next_choice(room: [Load], load: Load, first: Size, edit steps: Int) -> Size? {
  for weekend in first..room.size {
    steps += 1
    if not load.fits(room[weekend]) { continue }
    steps += first
    if not room[..first].has(room[weekend]) { return weekend }
  }

  none
}
