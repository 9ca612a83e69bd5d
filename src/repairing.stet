// Keeps as many announced dates as it can, and brings colleagues to pinned mailboxes. It lets a
// weekend be overloaded by those who belong there, and then sends away whoever frees the most room
// for the least cost.
import random
import ./load { Load }
import ./network { Network }
import ./placement { Placement }

// A cluster is one node, or several on one weekend that are tied closely. For each weekend, `on`
// has the clusters that are there, and `drawn_to` those that would cost less there than anywhere
// else.
data Clusters { on: List<List<List<Size>>>, drawn_to: List<List<List<Size>>> }

// Each node that has moved, with the weekend that it came from.
type Trail = List<(Size, Size)>

// Puts each announced node on its weekend, or on another if that's too full. A weekend stays
// overloaded if no other has room for its nodes. Those with no date on offer stay held.
pub fn restore(network: Network, edit placement: Placement, total: Load, edit rng: random.Rng) {
  for node in network.nodes() {
    usual = network.anchor(node).announced.max_by(each => each.count) else continue
    placement.put(network, node, usual.weekend)
  }

  clusters = Clusters.of(network, placement, total, edit rng)
  var trail = Trail()
  for weekend, present in clusters.on {
    relieve(network, edit placement, weekend, present, total, edit trail, edit rng)
  }
}

// For each weekend, brings in some of those who'd do better there, and makes room for them. It
// keeps each result that costs no more, since a tie may open the way for a gain.
pub fn rework(network: Network, edit placement: Placement, total: Load, edit rng: random.Rng) {
  clusters = Clusters.of(network, placement, total, edit rng)
  for weekend, drawn in clusters.drawn_to {
    if drawn.is_empty() { continue }

    before = placement.cost
    var trail = Trail(), present = copy clusters.on[weekend]

    // Some gains need most of them to come at once, and others are spoiled by more than a few.
    count = 1 + rng.below(2 * drawn.size) / (1 << rng.below(4))
    for _ in 0..count {
      cluster = drawn[rng.below(drawn.size)]
      present.push(cluster)
      present += cluster.map(node => [node])
      move(network, edit placement, cluster, weekend, edit trail)
    }

    relieve(network, edit placement, weekend, present, total, edit trail, edit rng)
    if placement.is_overloaded(weekend) or placement.cost > before {
      for _, (node, origin) in reverse trail { placement.move(network, node, origin) }
    }
  }
}

fn Clusters.of(
  network: Network,
  placement: Placement,
  total: Load,
  edit rng: random.Rng,
) -> Clusters {
  empty = List.filled(placement.room.size, List<List<Size>>())
  var clusters = Clusters { on: empty, drawn_to: empty }
  members: List<List<Size>> = network.nodes().map(node => [node])
  clusters.gather(network, placement, members, network.nodes(), total, edit rng)
  clusters
}

// Adds the `fresh` nodes of a merged network, and then ever larger clusters of its nodes.
fn Clusters.gather(
  edit self,
  network: Network,
  placement: Placement,
  members: [List<Size>],
  fresh: [Size],
  total: Load,
  edit rng: random.Rng,
) {
  for node in fresh {
    weekend = placement.weekend_of(node) else continue
    @on[weekend].push(members[node])
    if placement.cheaper_weekend(network, node) is some(ideal) {
      @drawn_to[ideal].push(members[node])
    }
  }

  larger = network.clusters(total, edit rng, (a, b) => placement.spots[a] == placement.spots[b])
  if larger.count == network.size() { return }

  parts = larger.members()
  coarse = network.merged(larger)
  @gather(
    coarse,
    placement.merged(larger),
    parts.map(part => part.flat_map(node => copy members[node])),
    coarse.nodes().filter(node => parts[node].size > 1),
    total,
    edit rng,
  )
}

// `price` is what it costs to send the nodes to `target`, for the overload that this removes.
data Eviction { nodes: List<Size>, target: Size, price: F64 }

// Sends clusters away until the weekend is within its limits, or none that would help has room.
fn relieve(
  network: Network,
  edit placement: Placement,
  weekend: Size,
  clusters: [List<Size>],
  total: Load,
  edit trail: Trail,
  edit rng: random.Rng,
) {
  if not placement.is_overloaded(weekend) { return }

  // The lowest price isn't always best in the end, so each is off by a little.
  spread = rng.float()
  bias = clusters.map(_ => 1.0 + spread * rng.float())
  var queue = Heap.of(List.filled_by(clusters.size, at => (-F64.infinity(), at)), (a, b) => a < b)
  while placement.is_overloaded(weekend) and queue.pop((a, b) => a < b) is some((queued, at)) {
    eviction = Eviction.of(network, edit placement, weekend, clusters[at], total) else continue

    // Prices rise as the overload shrinks and other weekends fill up.
    price = eviction.price * bias[at]
    if price > queued {
      queue.push((price, at), (a, b) => a < b)
    } else {
      move(network, edit placement, eviction.nodes, eviction.target, edit trail)
    }
  }
}

// The best way to send away those of a cluster's nodes that are still on the weekend. Nothing
// moves.
fn Eviction.of(
  network: Network,
  edit placement: Placement,
  weekend: Size,
  cluster: [Size],
  total: Load,
) -> Eviction? {
  nodes = cluster.filter(node => placement.spots[node] == :on(weekend))
  overload = placement.overload(weekend)
  relief = overload.minus(overload.beyond(network.load_of(nodes))).share_of(total)
  if relief == 0.0 { return none }

  best = try placement.best_joint_move(network, nodes)
  Eviction { nodes, target: best.weekend, price: F64(best.added.rough() + 1) / relief }
}

fn move(network: Network, edit placement: Placement, nodes: [Size], to: Size, edit trail: Trail) {
  for node in nodes {
    trail.push((node, placement.lift(network, node)))
    placement.put(network, node, to)
  }
}
