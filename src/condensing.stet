// Works out where it could pay to cut a team for the sake of its pins, and who has the best claim
// to the room near them. Both are guesses, which take each team as a tree of its strongest ties.
import graph
import ./groups { Partition }
import ./load { Load }
import ./network { Network, Tie }

// A node, and its tie toward the middle of its tree, unless it is the middle.
data Branch { node: Size, stem: Tie? }

// Divides the nodes into pieces that can move as one. Going away from a pin, a new piece starts at
// each tie that's weaker than all before it. That stops at the piece with the tree's middle, so a
// team that has no pin stays whole.
pub fn pieces(network: Network, total: Load) -> Partition {
  all_branches = branches(network, total)

  // The least that it costs to part each node from the pins that hang from it.
  var stakes = stakes_in_pins(network)
  for Branch { node, stem } in all_branches {
    if stem is some(Tie { other, strength }) { stakes[other] += min(stakes[node], strength.uses) }
  }

  var leader_of = network.nodes(), is_middle = List.filled(network.size(), true)
  for _, Branch { node, stem } in reverse all_branches {
    Tie { other, strength } = stem else continue
    leads_away = stakes[node] == 0 and not is_middle[other]
    is_cut = strength.uses < stakes[if leads_away { other } else { node }]
    if leads_away { stakes[node] = min(stakes[other], strength.uses) }
    if not is_cut { leader_of[node] = leader_of[other] }
    is_middle[node] = is_middle[other] and not is_cut
  }

  Partition.by_label(leader_of)
}

// Each price of room is this many times the one before.
const price_step = 1.1

// Auctions the room near the pins. At each price, those who stay in are the ones that save the most
// uses, less what their room costs. Returns the number of prices that each node stays in for.
pub fn bids(network: Network, total: Load) -> List<Size> {
  all_branches = branches(network, total)
  stakes = stakes_in_pins(network).map(stake => F64(stake))
  shares = network.loads.map(load => load.share_of(total))
  var counts: List<Size> = List.filled(network.size(), 0), price = 0.1
  loop {
    // What it gains for each node to stay in: first for its own branch, and then for the whole
    // tree.
    var gains = network.nodes().map(node => stakes[node] - price * shares[node])
    for Branch { node, stem } in all_branches {
      Tie { other, strength } = stem else continue
      gains[other] += gains[node].clamp(-F64(strength.uses), F64(strength.uses))
    }

    var is_room_taken = false
    for _, Branch { node, stem } in reverse all_branches {
      if stem is some(Tie { other, strength }) {
        gains[node] += if gains[other] > 0.0 { F64(strength.uses) } else { -F64(strength.uses) }
      }

      if gains[node] <= 0.0 { continue }
      counts[node] += 1
      if shares[node] > 0.0 { is_room_taken = true }
    }

    if not is_room_taken { return counts }
    price *= price_step
  }
}

// The uses that each node loses for each week that it's away from its pinned colleagues.
fn stakes_in_pins(network: Network) -> List<Int> {
  network.nodes().map(node => network.anchor(node).tethers.sum(tether => tether.strength.uses))
}

// Lists every node after those that hang from it. The lightest go first, so a tree's middle is
// last.
fn branches(network: Network, total: Load) -> List<Branch> {
  trees = strongest_trees(network)
  var found = List<Branch>(), is_listed = List.filled(network.size(), false)
  var ties_left = trees.map(ties => ties.size)
  var shares = network.loads.map(load => load.share_of(total))
  tips = network.nodes().filter(node => ties_left[node] <= 1)
  var queue = Heap.of(tips.map(node => (shares[node], node)), (a, b) => a < b)
  while queue.pop((a, b) => a < b) is some((share, node)) {
    stem: Tie? = trees[node].first_where(tie => not is_listed[tie.other])
    found.push(Branch { node, stem })
    is_listed[node] = true

    Tie { other, .. } = stem else continue
    shares[other] += share
    ties_left[other] -= 1
    if ties_left[other] == 1 { queue.push((shares[other], other), (a, b) => a < b) }
  }

  found
}

// For each node, its ties in a maximum spanning forest of those that are used.
fn strongest_trees(network: Network) -> List<List<Tie>> {
  var used = List<(Size, Tie)>()
  for node, ties in network.ties {
    for tie in ties {
      if node < tie.other and tie.strength.uses > 0 { used.push((node, tie)) }
    }
  }

  used.sort_by_int(((_, tie)) => -tie.strength.uses)
  var sets = graph.UnionFind.new(), trees = List.filled(network.size(), List<Tie>())
  for (node, tie) in used {
    if not sets.union(node, tie.other) { continue }
    trees[node].push(tie)
    trees[tie.other].push(Tie { ..tie, other: node })
  }

  trees
}
