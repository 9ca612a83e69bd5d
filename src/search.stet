// Looks for the placement with the lowest cost. It merges tightly linked nodes into ever
// larger clusters, places those, and then takes them apart again, so that only the clusters that
// don't fit are cut, and at the ties that were the last to be merged, which are the weakest.
import random
import ./calendar { Weekend, shortfall }
import ./condensing
import ./effort { Effort, usual_budget }
import ./exhausting
import ./filling
import ./groups { Partition }
import ./improving
import ./load { Load }
import ./network { Network }
import ./placement { Placement }
import ./redating
import ./repairing
import ./settling { settle, settle_capped }
import ./squeezing

const budget_for_pieces = 200_000

// A smaller network gets enough rounds to do as well without the shortcut.
const min_nodes_for_pieces = 10_000

// `network` has a node for each bundle, and `linked` divides those into the linked groups.
pub type Search {
  network: Network,
  linked: Partition,
  open: List<Weekend>,
  total: Load,
  effort: Effort,
  rng: random.Rng,
}

pub fn Search.new(
  take network: Network,
  take open: List<Weekend>,
  budget: Int = usual_budget,
) -> Search {
  total = load.total(network.loads)
  effort = Effort(network, open.size, budget)

  // The seed is fixed, so that the same files always give the same plan.
  Search { linked: network.components(), network, open, total, effort, rng: random.new(1) }
}

// A shortcut for a large company whose groups could all stay whole, were it not for the pins. It
// searches among a few large pieces, and its result is finished, as `refine`'s is. Returns none for
// any other company, or if the pieces are too many or don't fit.
pub fn Search.in_pieces(edit self, known: Placement?, tries: Int) -> Placement? {
  if not @is_only_cut_by_pins() or @network.size() < min_nodes_for_pieces { return none }

  pieces = condensing.pieces(@network, @total)
  if pieces.count > @network.size() / 2 { return none }

  var placement = if known is some(start) {
    // That's the plan without the unused links, so it's just those that are left to mend.
    whole = pieces.divided_by(start.spots)
    var search = @among(whole), coarse = start.merged(whole)
    search.refine(edit coarse, tries)
    coarse.unmerged(whole)
  } else {
    var search = @among(pieces)
    var coarse = try search.best_attempt(search.auctioned())
    search.refine(edit coarse, tries)
    @recut(coarse.unmerged(pieces))
  }

  improving.polish(@network, edit placement, @linked)
  @redate(edit placement)
  placement
}

fn Search.is_only_cut_by_pins(self) -> Bool {
  if not @network.has_tethers() or @network.has_announced_dates() or @network.has_pull() {
    return false
  }

  @linked.members().all(nodes => {
    whole = load.total(nodes.map(node => @network.loads[node]))
    @open.any(weekend => whole.fits(weekend.limit))
  })
}

fn Search.among(self, pieces: Partition) -> Search {
  Search(@network.merged(pieces), copy @open, budget_for_pieces)
}

// An attempt that gives the room near the pins to the highest bidders. A group's nodes that bid the
// same are one lot, since each may only be worth its room along with the rest.
fn Search.auctioned(edit self) -> Placement? {
  bids = condensing.bids(@network, @total)
  lots = @linked.divided_by(bids)
  (network, bid_of) = (@network.merged(lots), lots.per_part(bids))
  var coarse = Placement(network, @open)
  for lot in network.nodes().sorted_by(lot => -bid_of[lot]) {
    coarse.release(lot)
    if bid_of[lot] > 0 and coarse.best_weekend(network, lot) is some(weekend) {
      coarse.put(network, lot, weekend)
    }
  }

  var placement = coarse.unmerged(lots)
  settle(@network, edit placement, @total, edit @rng)
  if not squeezing.squeeze_in(@network, edit placement, @open, @total, edit @rng) { return none }

  placement
}

// The pieces were a guess, so this moves other clusters, until that gains little.
fn Search.recut(edit self, take placement: Placement) -> Placement {
  for _ in 0..@effort.rounds {
    before = placement.cost.uses
    settle(@network, edit placement, @total, edit @rng)
    if before - placement.cost.uses <= before / 200 { break }
  }

  placement
}

// Returns the best of `known` and several attempts. An attempt that leaves something without room
// doesn't count.
pub fn Search.best_attempt(edit self, take known: Placement?) -> Placement? {
  var best = known, last_gain = 0
  for round in 0..@effort.rounds {
    if best is not none and @effort.has_attempted_enough(round, last_gain) { break }

    placement = @attempt(round) else continue
    if best is some(so_far) and so_far.score() <= placement.score() { continue }
    (best, last_gain) = (placement, round)
  }

  best
}

// Improves a placement that has every node on a weekend with room for it. What it leaves is always
// polished, since the report says of each group that's cut that no weekend had room for it.
pub fn Search.refine(edit self, edit placement: Placement, tries: Int) {
  @mend_unused_ties(edit placement)
  var last_gain = 0
  for round in 0..@effort.rounds {
    if @effort.has_refined_enough(round, last_gain) { break }

    before = placement.cost
    @refine_once(edit placement)
    if @effort.reworks {
      repairing.rework(@network, edit placement, @total, edit @rng)
    }

    if placement.cost < before { last_gain = round }
  }

  @finish_sooner(edit placement)
  improving.polish(@network, edit placement, @linked)
  if exhausting.find_better(@network, placement, tries) is some(better) {
    placement = better
    improving.polish(@network, edit placement, @linked)
  }

  @redate(edit placement)
}

// Rule 10, for a polished placement. New dates can make room for a single move, and that changes
// the waves.
fn Search.redate(self, edit placement: Placement) {
  loop {
    before = placement.score()
    on_waves(@network, edit placement, (waves, edit coarse) => redating.redate(waves, edit coarse))
    if placement.score() == before { break }
    improving.polish(@network, edit placement, @linked)
  }
}

// A team is what used ties join. Those that aren't cut can go anywhere with no use lost, so this
// places them afresh, following the unused ties. With tight limits, moving one at a time gets
// stuck.
fn Search.mend_unused_ties(edit self, edit placement: Placement) {
  if placement.cost.unused_weeks == 0 { return }

  pieces = @network.used_components().divided_by(placement.spots)
  network = @network.merged(pieces)
  uncut = network.nodes().filter(piece => network.ties[piece].all(tie => tie.strength.uses == 0))
  var best = placement.merged(pieces)
  for _ in 0..@effort.rounds {
    var trial = copy best
    for piece in uncut { _ = trial.lift(network, piece) }
    settle(network, edit trial, @total, edit @rng)
    if not squeezing.squeeze_in(network, edit trial, @open, @total, edit @rng) { continue }
    settle(network, edit trial, @total, edit @rng)
    if trial.score() < best.score() { best = trial }
  }

  placement = best.unmerged(pieces)
}

// Bisects for the fewest weekends that cost no more. No plan ends before a pin, and a tether's cost
// can't be worked out without its weekend.
fn Search.finish_sooner(edit self, edit placement: Placement) {
  var too_few = @network.last_tether() else 0, enough = placement.weekends_needed()
  while too_few + 1 < enough {
    count = (too_few + enough) / 2
    if @squeezed_into(count, placement) is some(sooner) and sooner.cost <= placement.cost {
      placement = sooner
      enough = count
    } else {
      too_few = count
    }
  }
}

// Fits a placement into the first `count` weekends, without cutting any group further.
fn Search.squeezed_into(edit self, count: Size, placement: Placement) -> Placement? {
  weekends = @open[..count]
  if shortfall(@total, weekends) != Load {} { return none }

  pieces = @linked.divided_by(placement.spots)
  network = @network.merged(pieces)
  var coarse = placement.merged(pieces).within(network, weekends)
  filling.fill(network, edit coarse, @total, edit @rng)
  if not squeezing.squeeze_in(network, edit coarse, weekends, @total, edit @rng) { return none }

  coarse.within(network, @open).unmerged(pieces)
}

// Moves whole waves first, and then ever smaller clusters within them.
fn Search.refine_once(edit self, edit placement: Placement) {
  on_waves(
    @network,
    edit placement,
    (waves, edit coarse) => improving.improve(waves, edit coarse, edit @rng),
  )
  on_waves(@network, edit placement, (waves, edit coarse) => improving.close_up(waves, edit coarse))
  settle(@network, edit placement, @total, edit @rng)
}

// Makes a change to a network that has one node for each wave.
fn on_waves(network: Network, edit placement: Placement, change: fn(Network, edit Placement)) {
  waves = Partition.by_label(placement.spots)
  var coarse = placement.merged(waves)
  change(network.merged(waves), edit coarse)
  placement = coarse.unmerged(waves)
}

// Groups that have to be cut need a run of weekends, so small groups wait to fill the gaps. But
// large groups that can stay whole go first, while there are empty weekends.
type Turn = large_group | oversized_group | small_group

fn Search.attempt(edit self, round: Int) -> Placement? {
  // Attempts differ in how large a cluster may grow, from a whole weekend to an eighth of one.
  limit = @open[@rng.below(@open.size)].limit
  divisor = 1 << (round % 4)
  cap = Load { bytes: limit.bytes / divisor, tickets: limit.tickets / divisor }
  turns = @network.merged(@linked).loads.map(load => if load.fits(cap) {
    Turn.small_group
  } else if @open.any(weekend => load.fits(weekend.limit)) {
    Turn.large_group
  } else {
    Turn.oversized_group
  })

  var placement = Placement(@network, @open)
  has_dates = @network.has_announced_dates()

  // Every other attempt starts from the announced dates, and each size of cluster gets both kinds.
  if has_dates and (round + round / 4) % 2 == 0 {
    repairing.restore(@network, edit placement, @total, edit @rng)
    if not squeezing.squeeze_in(@network, edit placement, @open, @total, edit @rng) { return none }
  }

  for turn in Turn.all {
    for node, group in @linked.part_of {
      if turns[group] == turn and placement.spots[node] is :held { placement.release(node) }
    }

    if has_dates and not placement.spots.has(:waiting) { continue }

    if turn is :oversized_group {
      settle_capped(@network, edit placement, cap, @total, edit @rng)
    } else {
      settle(@network, edit placement, @total, edit @rng)
    }
  }

  fits = squeezing.squeeze_in(@network, edit placement, @open, @total, edit @rng)
  if not fits { return none }

  @refine_once(edit placement)
  placement
}
