// Places the waiting nodes and improves the rest, first as large clusters and then as ever smaller
// ones. So a cluster is only cut if there's no room for it whole.
import random
import ./filling
import ./improving
import ./load { Load }
import ./network { Network }
import ./placement { Placement }

// `total` is the load of the whole network. No cluster can outgrow that, so as a cap it lets them
// reach any size.
pub fn settle(network: Network, edit placement: Placement, total: Load, edit rng: random.Rng) {
  settle_capped(network, edit placement, cap: total, total: total, rng: edit rng)
}

// The same, with no cluster larger than `cap`.
pub fn settle_capped(
  network: Network,
  edit placement: Placement,
  cap: Load,
  total: Load,
  edit rng: random.Rng,
) {
  clusters = network.clusters(cap, edit rng, (a, b) => placement.spots[a] == placement.spots[b])
  if clusters.count < network.size() {
    var coarse = placement.merged(clusters)
    settle_capped(network.merged(clusters), edit coarse, cap, total, edit rng)
    placement = coarse.unmerged(clusters)
  }

  filling.fill(network, edit placement, total, edit rng)
  improving.improve(network, edit placement, edit rng)
}
