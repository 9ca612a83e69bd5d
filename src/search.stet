// Looks for the placement with the lowest cost. It merges tightly linked nodes into ever
// larger clusters, places those, and then takes them apart again, so that only the clusters that
// don't fit are cut, and at the ties that were the last to be merged, which are the weakest.
//
// A fragment is as much of a group, or of a team, as is on one weekend.
import random
import ./calendar { Weekend, shortfall }
import ./effort { Effort, usual_budget }
import ./exhausting
import ./filling
import ./groups { Partition }
import ./improving
import ./load { Load }
import ./network { Network }
import ./placement { Placement }
import ./redating
import ./repairing
import ./settling
import ./squeezing

// `network` has a node for each bundle, and `linked` divides those into the linked groups.
pub type Search {
  pub readonly network: Network,
  pub readonly linked: Partition,
  pub readonly open: List<Weekend>,
  pub readonly total: Load,
  pub readonly effort: Effort,
  rng: random.Rng,
}

pub fn Search.new(
  take network: Network,
  take open: List<Weekend>,
  budget: Int = usual_budget,
) -> Search {
  total = load.total(network.loads)
  effort = Effort(network, open.size, budget)

  // The seed is fixed, so that the same files always give the same plan.
  Search { linked: network.components(), network, open, total, effort, rng: random.new(1) }
}

// Returns the best of `known` and several attempts. An attempt that leaves something without room
// doesn't count.
pub fn Search.best_attempt(edit self, take known: Placement?) -> Placement? {
  var best = known, last_gain = 0
  for round in 0..@effort.rounds {
    if best is not none and @effort.has_attempted_enough(round, last_gain) { break }

    placement = @attempt(round) else continue
    if best is some(so_far) and so_far.score() <= placement.score() { continue }
    (best, last_gain) = (placement, round)
  }

  best
}

// Improves a placement that has every node on a weekend with room for it, and finishes it.
pub fn Search.refine(edit self, edit placement: Placement, tries: Int) {
  @mend_unused_ties(edit placement)
  var last_gain = 0
  for round in 0..@effort.rounds {
    if @effort.has_refined_enough(round, last_gain) { break }

    before = placement.cost
    @refine_once(edit placement)
    if @effort.reworks {
      repairing.rework(@network, edit placement, @total, edit @rng)
    }

    if placement.cost < before { last_gain = round }
  }

  @end_sooner(edit placement)
  @finish(edit placement, tries)
}

// Every search ends with this. What it leaves is always polished, since the report says of each
// group that's cut that no weekend had room for it.
pub fn Search.finish(self, edit placement: Placement, tries: Int) {
  improving.polish(@network, edit placement, @linked)
  if exhausting.find_better(@network, placement, tries) is some(better) {
    placement = better
    improving.polish(@network, edit placement, @linked)
  }

  @redate(edit placement)
}

// Rule 10, for a polished placement. New dates can make room for a single move, and that changes
// the waves.
fn Search.redate(self, edit placement: Placement) {
  loop {
    before = placement.score()
    on_waves(@network, edit placement, (waves, edit coarse) => redating.redate(waves, edit coarse))
    if placement.score() == before { break }
    improving.polish(@network, edit placement, @linked)
  }
}

// A team is what used ties join. Those that aren't cut can go anywhere with no use lost, so this
// places them afresh, following the unused ties. With tight limits, moving one at a time gets
// stuck.
fn Search.mend_unused_ties(edit self, edit placement: Placement) {
  if placement.cost.unused_weeks == 0 { return }

  fragments = @network.used_components().divided_by(placement.spots)
  network = @network.merged(fragments)
  uncut =
    network.nodes().filter(fragment => network.ties[fragment].all(tie => tie.strength.uses == 0))
  var best = placement.merged(fragments)
  for _ in 0..@effort.rounds {
    var trial = copy best
    for fragment in uncut { _ = trial.lift(network, fragment) }
    settling.settle(network, edit trial, @total, edit @rng)
    if not squeezing.squeeze_in(network, edit trial, @open, @total, edit @rng) { continue }
    settling.settle(network, edit trial, @total, edit @rng)
    if trial.score() < best.score() { best = trial }
  }

  placement = best.unmerged(fragments)
}

// Bisects for the fewest weekends that cost no more. No plan ends before a pin, and a tether's cost
// can't be worked out without its weekend.
fn Search.end_sooner(edit self, edit placement: Placement) {
  var too_few = @network.last_tether() else 0, enough = placement.weekends_needed()
  while too_few + 1 < enough {
    count = (too_few + enough) / 2
    if @squeezed_into(count, placement) is some(sooner) and sooner.cost <= placement.cost {
      placement = sooner
      enough = count
    } else {
      too_few = count
    }
  }
}

// Fits a placement into the first `count` weekends, without cutting any group further.
fn Search.squeezed_into(edit self, count: Size, placement: Placement) -> Placement? {
  weekends = @open[..count]
  if shortfall(@total, weekends) != Load {} { return none }

  fragments = @linked.divided_by(placement.spots)
  network = @network.merged(fragments)
  var coarse = placement.merged(fragments).within(network, weekends)
  filling.fill(network, edit coarse, @total, edit @rng)
  if not squeezing.squeeze_in(network, edit coarse, weekends, @total, edit @rng) { return none }

  coarse.within(network, @open).unmerged(fragments)
}

// Moves whole waves first, and then ever smaller clusters within them.
fn Search.refine_once(edit self, edit placement: Placement) {
  on_waves(
    @network,
    edit placement,
    (waves, edit coarse) => improving.improve(waves, edit coarse, edit @rng),
  )
  on_waves(@network, edit placement, (waves, edit coarse) => improving.close_up(waves, edit coarse))
  @settle(edit placement)
}

// Makes a change to a network that has one node for each wave.
fn on_waves(network: Network, edit placement: Placement, change: fn(Network, edit Placement)) {
  waves = Partition.by_label(placement.spots)
  var coarse = placement.merged(waves)
  change(network.merged(waves), edit coarse)
  placement = coarse.unmerged(waves)
}

// Groups that have to be cut need a run of weekends, so small groups wait to fill the gaps. But
// large groups that can stay whole go first, while there are empty weekends.
type Turn = large_group | oversized_group | small_group

fn Search.attempt(edit self, round: Int) -> Placement? {
  // Attempts differ in how large a cluster may grow, from a whole weekend to an eighth of one.
  limit = @open[@rng.below(@open.size)].limit
  divisor = 1 << (round % 4)
  cap = Load { bytes: limit.bytes / divisor, tickets: limit.tickets / divisor }
  turns = @network.merged(@linked).loads.map(load => if load.fits(cap) {
    Turn.small_group
  } else if @open.any(weekend => load.fits(weekend.limit)) {
    Turn.large_group
  } else {
    Turn.oversized_group
  })

  var placement = Placement(@network, @open)
  has_dates = @network.has_announced_dates()

  // Every other attempt starts from the announced dates, and each size of cluster gets both kinds.
  if has_dates and (round + round / 4) % 2 == 0 {
    repairing.restore(@network, edit placement, @total, edit @rng)
    if not @squeeze_in(edit placement) { return none }
  }

  for turn in Turn.all {
    for node, group in @linked.part_of {
      if turns[group] == turn and placement.spots[node] is :held { placement.release(node) }
    }

    // The announced dates may have left this turn nothing to place.
    if has_dates and not placement.spots.has(:waiting) { continue }

    if turn is :oversized_group {
      settling.settle_capped(@network, edit placement, cap, @total, edit @rng)
    } else {
      @settle(edit placement)
    }
  }

  if not @squeeze_in(edit placement) { return none }

  @refine_once(edit placement)
  placement
}

pub fn Search.settle(edit self, edit placement: Placement) {
  settling.settle(@network, edit placement, @total, edit @rng)
}

// Places the waiting nodes. Returns false if that leaves a weekend overloaded, or one has no place.
pub fn Search.squeeze_in(edit self, edit placement: Placement) -> Bool {
  squeezing.squeeze_in(@network, edit placement, @open, @total, edit @rng)
}
