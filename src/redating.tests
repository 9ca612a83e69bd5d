import random
import ./calendar { Slot, Weekend }
import ./mailboxes { Status }
import ./model
import ./samples { day, link, weekend }

// Mailboxes 0 to 2 are a wave each, on any weekends, and mailbox 3 has moved. The calendar has long
// stretches of equal weekends, most of which aren't tried.
test "three waves get their best weekends, wherever they start on a long calendar" {
  set_time_limit(120s)
  for seed in 0..60 {
    var rng = random.new(seed), weekends = List<Weekend>(), week = 0, bytes = 1
    for _ in 0..24 {
      weekends.push(weekend(week, bytes, 1))
      week += if rng.chance(0.05) { 5 } else { 1 }
      if rng.chance(0.08) { bytes = 3 - bytes }
    }

    start = List.filled_by(3, wave => 8 * wave + rng.below(8))
    sizes = start.map(at => weekends[at].limit.bytes) + [1]
    links = List.filled_by(4, _ => link(rng.below(4), rng.below(3), rng.below(4)))
    statuses: List<Status> = List.filled_by(3, _ => if rng.chance(0.3) {
      :announced(weekends[rng.below(24)].saturday)
    } else {
      :new
    })

    first = samples.migration(sizes, links, weekends)
    migration = samples.replan(first, weekends, statuses + [Status.moved(day(-7))])
    waves = Network.of(migration)
    var placement = Placement(waves, weekends)
    for wave, at in start { placement.put(waves, wave, at) }

    redate(waves, edit placement)
    slot_of: List<Slot> =
      waves.nodes().map(wave => 1 + (placement.weekend_of(wave) else panic("it's placed"))) + [0]
    expect model.best_score_of_waves(migration, slot_of) == model.score(migration, slot_of)
  }
}
