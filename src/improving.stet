// Moves placed nodes to lower the cost. No move overloads a weekend or raises the cost.
import random
import ./cost { Cost }
import ./groups { Partition }
import ./network { Network }
import ./placement { JointMove, Placement }
import ./roster { Roster }

const max_passes = 3
const tries_per_node = 6
const max_evictions = 4

// Evicting takes time for each tie. Without this limit, every user of a company-wide inbox would
// try to push that inbox aside, which takes quadratic time.
const max_extra_ties = 100

// Brings nodes closer to their neighbors, pushing others aside where there's no room.
pub fn improve(network: Network, edit placement: Placement, edit rng: random.Rng) {
  var order = network.nodes().filter(node => placement.spots[node] is :on(_))
  for _ in 0..max_passes {
    before = placement.cost
    roster = Roster.of(network, placement)
    rng.shuffle(edit order)
    for node in order {
      _ = move_to_best(network, edit placement, node)
      push_closer(network, edit placement, node, roster, edit rng)
    }

    // Another pass would gain little.
    gain = before.minus(placement.cost)
    if gain.uses <= before.uses / 100 and gain.unused_weeks <= before.unused_weeks / 100 { return }
  }
}

// Returns whether the node moved, which is always to a cheaper weekend or an earlier one.
fn move_to_best(network: Network, edit placement: Placement, node: Size) -> Bool {
  from = placement.lift(network, node)
  to = placement.best_weekend(network, node) else panic("there's room where it came from")
  placement.put(network, node, to)
  to != from
}

// Tries the weekends between the node's own and its ideal one, or just that one if it was
// announced.
fn push_closer(
  network: Network,
  edit placement: Placement,
  node: Size,
  roster: Roster,
  edit rng: random.Rng,
) {
  from = placement.weekend_of(node) else panic("only placed nodes are improved")
  ideal = placement.cheaper_weekend(network, node) else return
  for _ in 0..tries_per_node {
    target = if network.anchor(node).is_announced_for(ideal) {
      ideal
    } else if ideal < from {
      rng.between(ideal, from - 1)
    } else {
      rng.between(from + 1, ideal)
    }

    if displace(network, edit placement, node, target, roster, edit rng) { return }
  }
}

// Moves the node to `target`, and sends enough others from there to their own best weekends.
// Unless that lowers the cost, it puts everything back and returns false.
fn displace(
  network: Network,
  edit placement: Placement,
  node: Size,
  target: Size,
  roster: Roster,
  edit rng: random.Rng,
) -> Bool {
  before = placement.cost
  from = placement.lift(network, node)
  var evicted = List<Size>()
  for _ in 0..max_evictions {
    if network.loads[node].fits(placement.room[target]) { break }

    // The roster is from the start of the pass, so the node that it picks may have left.
    other = roster.pick(target, edit rng) else break
    if placement.weekend_of(other) != target { continue }
    if network.ties[other].size > network.ties[node].size + max_extra_ties { continue }
    _ = placement.lift(network, other)
    evicted.push(other)
  }

  fits = network.loads[node].fits(placement.room[target])
  placement.put(network, node, target)
  if fits and place_all(network, edit placement, evicted) and placement.cost < before {
    return true
  }

  placement.move(network, node, from)
  for other in evicted { placement.move(network, other, target) }
  false
}

// Returns false as soon as one of them has no room.
fn place_all(network: Network, edit placement: Placement, nodes: [Size]) -> Bool {
  for node in nodes {
    placement.put(network, node, placement.best_weekend(network, node) else return false)
  }

  true
}

// Moves the waves up to the earliest weekends that keep their order, unless that costs more, as it
// may across a blackout. `waves` has a node for each.
pub fn close_up(waves: Network, edit placement: Placement) {
  var closed_up = copy placement
  origins = waves.nodes().map(wave => (closed_up.lift(waves, wave), wave))
  var next: Size = 0
  for (_, wave) in origins.sorted() {
    skipped = closed_up.room[next..].find_where(room => waves.loads[wave].fits(room))
      else panic("a wave fits the weekend that it came from")
    closed_up.put(waves, wave, next + skipped)
    next += skipped + 1
  }

  if closed_up.cost <= placement.cost { placement = closed_up }
}

// Goes on until no node can move to a cheaper or an earlier weekend, and no group that's cut would
// do better to move whole. Every node has to be placed, and `linked` divides them into groups.
pub fn polish(network: Network, edit placement: Placement, linked: Partition) {
  // Where unused links hold a group together, what its used links join may also move by itself.
  var members = linked.members()
  used = network.used_components()
  if used.count > linked.count { members += used.members() }

  var has_changed = true
  while has_changed {
    has_changed = false
    for nodes in members {
      if move_whole(network, edit placement, nodes) { has_changed = true }
    }

    // A move is followed up at once, so that a cut can slide along a chain in a single pass.
    var pending = network.nodes()
    while pending.pop() is some(node) {
      if not move_to_best(network, edit placement, node) { continue }
      has_changed = true
      for tie in network.ties[node] { pending.push(tie.other) }
    }
  }
}

// Moves a group to the best weekend with room for all of it, if that's cheaper or earlier. It may
// be neither, if the group's parts are anchored. Returns whether anything moved.
fn move_whole(network: Network, edit placement: Placement, nodes: [Size]) -> Bool {
  JointMove { weekend, added } = placement.best_joint_move(network, nodes) else return false
  is_better = added < Cost {} or (added == Cost {} and is_earlier(placement, nodes, weekend))
  if not is_better { return false }

  for node in nodes { placement.move(network, node, weekend) }
  true
}

// Whether some of the nodes would go sooner on that weekend, and none would go later.
fn is_earlier(placement: Placement, nodes: [Size], weekend: Size) -> Bool {
  nodes.any(node => placement.spots[node] is :on(origin) and weekend < origin)
    and nodes.all(node => placement.spots[node] is :on(origin) and weekend <= origin)
}
