// Tries every placement of a small network, since the search misses the best one now and then.
import ./network { Network }
import ./placement { Placement }

// That's a few hundredths of a second. Trying everything for 8 nodes and 4 weekends takes at most
// 87,380 tries, and far fewer once hopeless starts are dropped.
pub const default_tries = 500_000

// With more nodes, the tries would all be spent on the last few.
const max_nodes = 16

// Returns the best placement that `tries` can find, if that beats `known`, which has every node on
// a weekend. Each try is one look at a weekend for a node. If they run out, even a single move may
// improve the result.
pub fn find_better(network: Network, known: Placement, tries: Int) -> Placement? {
  if network.size() > max_nodes { return none }

  var trial = copy known, best = copy known, tries_left = tries
  for node in network.nodes() { _ = trial.lift(network, node) }
  place_from(network, 0, edit trial, edit best, edit tries_left)
  if best.score() < known.score() { best } else { none }
}

// `trial` has the nodes before `node` placed, and is left that way.
fn place_from(
  network: Network,
  node: Size,
  edit trial: Placement,
  edit best: Placement,
  edit tries_left: Int,
) {
  // Placing more nodes never lowers a score.
  if best.score() <= trial.score() { return }
  if node == network.size() {
    best = copy trial
    return
  }

  for weekend in 0..trial.room.size {
    if tries_left <= 0 { return }
    tries_left -= 1
    if not network.loads[node].fits(trial.room[weekend]) { continue }

    trial.put(network, node, weekend)
    place_from(network, node + 1, edit trial, edit best, edit tries_left)
    _ = trial.lift(network, node)
  }
}
