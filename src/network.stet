// The graph that the search works on. A node is some mailboxes that move together for now, and a
// tie stands for all the links between two nodes.
import graph
import random
import ./anchor { Anchor, Announced, Tether }
import ./cost { Cost }
import ./groups { Partition }
import ./load { Load, Measure, amount, are_totals, has_no_negative, share_at }
import ./migration { Migration }

// Strength is what it costs for each week that it's broken.
pub data Tie { other: Size, strength: Cost }

// Each tie is listed at both of its ends, and no node is tied to itself. `anchors` is empty if no
// node has one, since looking them up would double the time that some first plans take.
pub type Network {
  pub readonly loads: List<Load>,
  pub readonly ties: List<List<Tie>>,
  anchors: List<Anchor>,
}

const no_anchor = Anchor {}

// Has a node for each mailbox that's left to move.
pub fn Network.of(migration: Migration) -> Network {
  claim result.loads
    == migration.mailboxes.filter(mailbox => not mailbox.has_moved()).map(mailbox => mailbox.load)

  left = migration.left_to_move()
  var node_of: List<Size?> = List.filled(migration.mailboxes.size, none)
  for node, mailbox in left { node_of[mailbox] = node }

  var ties = List.filled(left.size, List<Tie>()), anchors = List.filled(left.size, Anchor {})
  earlier = migration.earlier_slots()
  for node, mailbox in left {
    slot = earlier[mailbox] else continue
    weekend = migration.calendar.weekend_of_slot(slot) else continue
    anchors[node].announced.push(Announced { weekend, count: 1 })
  }

  for link in migration.links {
    if link.user == link.owner { continue }

    strength = Cost.of_a_week_without(link)
    match (node_of[link.user], node_of[link.owner]) {
      (some(user), some(owner)) => {
        ties[user].push(Tie { other: owner, strength })
        ties[owner].push(Tie { other: user, strength })
      }
      (some(node), none) | (none, some(node)) => anchors[node].add(Anchor { pull: strength })
      (none, none) => {}
    }
  }

  loads =
    migration.mailboxes.filter(mailbox => not mailbox.has_moved()).map(mailbox => mailbox.load)
  if anchors.all(anchor => anchor == no_anchor) { anchors = [] }
  Network { loads, ties, anchors }
}

// Takes any open weekend that each node is pinned to. The result has just the other nodes, in the
// same order, so nothing that the search does can move a pinned one.
pub fn Network.around(take self, pins: [Size?]) -> Network {
  free = @nodes().filter(node => pins[node] is none)
  if free.size == @size() { return self }

  var number_of: List<Size> = List.filled(@size(), 0)
  for number, node in free { number_of[node] = number }

  var ties = List.filled(free.size, List<Tie>()), anchors = free.map(node => copy @anchor(node))
  for number, node in free {
    for Tie { other, strength } in @ties[node] {
      if pins[other] is some(weekend) {
        anchors[number].add_tether(Tether { weekend, strength })
      } else {
        ties[number].push(Tie { other: number_of[other], strength })
      }
    }
  }

  if anchors.all(anchor => anchor == no_anchor) { anchors = [] }
  Network { loads: free.map(node => @loads[node]), ties, anchors }
}

pub fn Network.size(self) -> Size { @loads.size }

pub fn Network.nodes(self) -> List<Size> { List.filled_by(@size(), node => node) }

pub fn Network.load_of(self, nodes: [Size]) -> Load {
  var total = Load {}
  for node in nodes { total = total.plus(@loads[node]) }
  total
}

pub fn Network.anchor(self, node: Size) -> read Anchor {
  if @anchors.is_empty() { no_anchor } else { @anchors[node] }
}

pub fn Network.has_announced_dates(self) -> Bool {
  @anchors.any(anchor => not anchor.announced.is_empty())
}

pub fn Network.has_pull(self) -> Bool { @anchors.any(anchor => anchor.pull != Cost {}) }

pub fn Network.has_tethers(self) -> Bool { @anchors.any(anchor => not anchor.tethers.is_empty()) }

// The latest weekend that any node is tethered to.
pub fn Network.last_tether(self) -> Size? {
  @anchors.flat_map(anchor => anchor.tethers.map(tether => tether.weekend)).max()
}

// Nodes share a part if any chain of ties joins them.
pub fn Network.components(self) -> Partition { @joined_by(_ => true) }

// The same, for just the ties that are used.
pub fn Network.used_components(self) -> Partition { @joined_by(tie => tie.strength.uses > 0) }

fn Network.joined_by(self, joins: fn(Tie) -> Bool) -> Partition {
  var sets = graph.UnionFind.new()
  for node, ties in @ties {
    for tie in ties {
      if joins(tie) { _ = sets.union(node, tie.other) }
    }
  }

  Partition.by_label(sets.labels(@size()))
}

// Has a node for each part.
pub fn Network.merged(self, partition: Partition) -> Network {
  claim result.loads.size == partition.count
  claim if partition.part_of.size == @loads.size {
    are_totals(result.loads, @loads, partition.part_of)
  }

  var loads = List.filled(partition.count, Load {})
  var ties = List.filled(partition.count, List<Tie>())
  for node, part in partition.part_of {
    invariant every at, sum in loads {
      every measure: Measure {
        amount(sum, measure)
          == range_list(0, node).sum(item => share_at(@loads, partition.part_of, at, measure, item))
      }
    }

    loads[part] = loads[part].plus(@loads[node])
    for tie in @ties[node] {
      other = partition.part_of[tie.other]
      if other != part { ties[part].push(Tie { other, strength: tie.strength }) }
    }
  }

  var anchors = List.filled(if @anchors.is_empty() { 0 } else { partition.count }, Anchor {})
  for node, anchor in @anchors { anchors[partition.part_of[node]].add(anchor) }

  var totals = List.filled(partition.count, Cost {})
  Network { loads, ties: ties.map(each => combined(each, edit totals)), anchors }
}

// Adds up the ties that lead to the same node. `totals` is scratch space, which is left all zero.
fn combined(ties: [Tie], edit totals: [Cost]) -> List<Tie> {
  for tie in ties { totals[tie.other] = totals[tie.other].plus(tie.strength) }

  var result = List<Tie>()
  for tie in ties {
    strength = replace(edit totals[tie.other], Cost {})
    if strength != Cost {} { result.push(Tie { other: tie.other, strength }) }
  }

  result
}

// One round of finding tightly linked nodes. In a random order, each node that's still alone joins
// the cluster of its closest neighbor, if `may_join` allows and the cluster stays within `cap`.
pub fn Network.clusters(
  self,
  cap: Load,
  edit rng: random.Rng,
  may_join: fn(Size, Size) -> Bool,
) -> Partition {
  var leader_of = @nodes(), loads = copy @loads, is_alone = List.filled(@size(), true)
  var order = @nodes()
  rng.shuffle(edit order)
  for node in order {
    if not is_alone[node] { continue }

    var closest: Size? = none, best_closeness = 0.0
    for tie in @ties[node] {
      leader = leader_of[tie.other]
      together = loads[leader].plus(loads[node])
      if not together.fits(cap) or not may_join(node, tie.other) { continue }

      // A large cluster has strong ties just by being large, so it mustn't win for that alone.
      closeness = F64(tie.strength.rough()) / (together.share_of(cap) + F64.epsilon()).sqrt()
      if closeness > best_closeness { (closest, best_closeness) = (leader, closeness) }
    }

    leader = closest else continue
    leader_of[node] = leader
    loads[leader] = loads[leader].plus(loads[node])
    is_alone[node] = false
    is_alone[leader] = false
  }

  Partition.by_label(leader_of)
}
