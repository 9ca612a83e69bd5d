// The nodes on each weekend, for picking ones that could leave it without breaking much.
import random
import ./cost { Cost }
import ./network { Network }
import ./placement { Placement }

// Each weekend's nodes are listed with the most loosely held last.
pub type Roster { nodes_on: List<List<Size>> }

pub fn Roster.of(network: Network, placement: Placement) -> Roster {
  var nodes_on = List.filled(placement.room.size, List<Size>())
  var looseness = List.filled(network.size(), 0)
  for node, spot in placement.spots {
    :on(weekend) = spot else continue
    nodes_on[weekend].push(node)
    looseness[node] = network.ties[node].sum(tie => if placement.spots[tie.other] == spot {
      -tie.strength.rough()
    } else {
      tie.strength.rough()
    })

    anchor = network.anchor(node)
    looseness[node] -= anchor.pull.rough()
    for each in anchor.announced {
      stake = Cost.of_changed_dates(each.count).rough()
      looseness[node] += if each.weekend == weekend { -stake } else { stake }
    }

    for tether in anchor.tethers {
      stake = tether.strength.rough()
      looseness[node] += if tether.weekend == weekend { -stake } else { stake }
    }
  }

  // Trying a move takes time for each tie, so an inbox that everyone uses is seldom worth picking.
  many_ties = 20 * (1 + network.ties.sum(ties => ties.size) / max(network.size(), 1))
  for node, ties in network.ties {
    if ties.size > many_ties { looseness[node] = Int.min_value() }
  }

  for edit nodes in nodes_on { nodes.sort_by_int(node => looseness[node]) }
  Roster { nodes_on }
}

// Any node may be picked, but half of the picks come from the loosest sixteenth.
pub fn Roster.pick(self, weekend: Size, edit rng: random.Rng) -> Size? {
  nodes = @nodes_on[weekend]
  if nodes.is_empty() { return none }

  from_end = (rng.float().powi(4) * F64(nodes.size)).floor().to_int_clamped(0, nodes.size - 1)
  nodes[nodes.size - 1 - from_end]
}

// A node that has just arrived counts as the loosest.
pub fn Roster.record_move(edit self, node: Size, from: Size, to: Size) {
  at = @nodes_on[from].find_last_where(each => each == node) else panic("every move is recorded")
  _ = @nodes_on[from].remove(at)
  @nodes_on[to].push(node)
}
