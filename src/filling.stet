// Gives waiting nodes their first weekends.
import random
import ./load { Load }
import ./network { Network, Tie }
import ./placement { Placement }

// `attachment` is the share of the node's ties, by strength, that lead to placed nodes, or to moved
// or pinned mailboxes.
data Candidate { node: Size, attachment: F64, rank: F64 }

fn goes_first(a: Candidate, b: Candidate) -> Bool {
  (a.attachment, a.rank) > (b.attachment, b.rank)
}

// Places each waiting node that fits somewhere. The one that's most tied to what's already placed
// goes next, so a group spreads outward and its close parts land on close weekends.
pub fn fill(network: Network, edit placement: Placement, scale: Load, edit rng: random.Rng) {
  var totals = network.nodes().map(node => network.anchor(node).rough_strength())
  var to_placed = copy totals
  for node, ties in network.ties {
    for tie in ties {
      totals[node] += tie.strength.rough()
      if placement.spots[tie.other] is :on(_) { to_placed[node] += tie.strength.rough() }
    }
  }

  hops = hops_from_random_start(network, edit rng)
  var queue = Heap<Candidate>()
  for node in network.nodes() {
    if placement.spots[node] is not :waiting { continue }

    // Whole groups go largest first, which packs best. Any other group starts at its edge, since
    // one that spreads both ways from its middle is cut twice between each pair of weekends.
    candidate = if totals[node] == 0 {
      Candidate { node, attachment: 0.0, rank: network.loads[node].share_of(scale) }
    } else {
      Candidate {
        node,
        attachment: F64(to_placed[node]) / F64(totals[node]),
        rank: F64(hops[node]) + rng.float(),
      }
    }

    queue.push(candidate, goes_first)
  }

  // A node is queued again whenever its attachment grows, and only its first turn counts.
  var has_had_turn = List.filled(network.size(), false)
  while queue.pop(goes_first) is some(Candidate { node, .. }) {
    if replace(edit has_had_turn[node], true) { continue }

    weekend = placement.best_weekend(network, node) else continue
    placement.put(network, node, weekend)
    for Tie { other, strength } in network.ties[node] {
      if has_had_turn[other] or placement.spots[other] is not :waiting { continue }
      to_placed[other] += strength.rough()
      queue.push(
        Candidate {
          node: other,
          attachment: F64(to_placed[other]) / F64(totals[other]),
          rank: 0.0,
        },
        goes_first,
      )
    }
  }
}

// How many ties each node is from a random node of its group.
fn hops_from_random_start(network: Network, edit rng: random.Rng) -> List<Int> {
  var starts = network.nodes(), queue = Deque<Size>()
  var hops = List.filled(network.size(), 0), is_reached = List.filled(network.size(), false)
  rng.shuffle(edit starts)
  for start in starts {
    if not replace(edit is_reached[start], true) { queue.push_back(start) }
    while queue.pop_front() is some(node) {
      for tie in network.ties[node] {
        if replace(edit is_reached[tie.other], true) { continue }
        hops[tie.other] = hops[node] + 1
        queue.push_back(tie.other)
      }
    }
  }

  hops
}
