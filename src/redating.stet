// Finds the best weekends for a placement's waves, keeping each whole and all in the same order.
// It's exact: while the order stays, what a wave costs depends only on its own weekend.
import ./cost { Cost }
import ./network { Network }
import ./placement { Placement }

// `waves` has a node for each. They only move if that gives a better score.
pub fn redate(waves: Network, edit placement: Placement) {
  var trial = copy placement
  origins = waves.nodes().map(wave => trial.lift(waves, wave))
  order = waves.nodes().sorted_by(wave => origins[wave])
  weekends = worth_trying(waves, trial)

  // The wave of each rank goes on `weekends[rank + skipped]`, and skips no fewer than the one
  // before. `least` is what the waves so far can cost, if they skip at most that many.
  var least: List<Cost?> = List.filled(weekends.size - order.size + 1, Cost {})
  var is_gain = List.filled(order.size, List.filled(least.size, false))
  for rank, wave in order {
    slope = cost_of_a_week_later(waves, wave, origins)
    var best: Cost? = none
    for skipped, edit so_far in least {
      weekend = weekends[rank + skipped]
      if so_far is some(before) and waves.loads[wave].fits(trial.room[weekend]) {
        own = slope.times(trial.weeks[weekend]).plus(trial.cost_on([], waves.anchor(wave), weekend))
        cost = before.plus(own)
        if not (best is some(known) and known <= cost) {
          (best, is_gain[rank][skipped]) = (cost, true)
        }
      }

      so_far = best
    }
  }

  var most_skipped = least.size - 1
  for rank, wave in reverse order {
    most_skipped = is_gain[rank][..most_skipped + 1].find_last_where(gain => gain)
      else panic("the waves fit somewhere, since they did")
    trial.put(waves, wave, weekends[rank + most_skipped])
  }

  if trial.score() < placement.score() { placement = trial }
}

// It stretches the wave's ties to earlier ones, and shortens those to later ones.
fn cost_of_a_week_later(waves: Network, wave: Size, origins: [Size]) -> Cost {
  var cost = Cost {}
  for tie in waves.ties[wave] {
    cost = cost.plus(tie.strength.times((origins[wave] - origins[tie.other]).sign()))
  }

  cost
}

// A calendar can run for centuries. Where one weekend is like the next, a run of waves can slide
// one way or the other at no cost, until it meets another run or a weekend that stands out. So no
// wave has to be further from such a weekend than there are waves. None is placed in `empty`.
fn worth_trying(waves: Network, empty: Placement) -> List<Size> {
  var stands_out = List.filled_by(
    empty.room.size,
    at => at == 0
      or empty.room[at] != empty.room[at - 1]
      or empty.weeks[at] > empty.weeks[at - 1] + 1,
  )

  for wave in waves.nodes() {
    for each in waves.anchor(wave).announced { stands_out[each.weekend] = true }
    for each in waves.anchor(wave).tethers { stands_out[each.weekend] = true }
  }

  var found = List<Size>(), next = 0
  for at in 0..stands_out.size {
    if not stands_out[at] { continue }

    end = min(at + waves.size() + 1, stands_out.size)
    for weekend in max(next, at - waves.size())..end { found.push(weekend) }
    next = end
  }

  found
}
