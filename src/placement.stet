// Where a network's nodes are while the search runs, with the room left and the cost so far.
import time
import ./anchor { Anchor, Announced }
import ./calendar { Weekend }
import ./cost { Cost }
import ./groups { Partition }
import ./load { Load }
import ./network { Network, Tie }

// A node that's waiting is to be placed as soon as it fits, and one that's held is to be placed
// later.
pub type Spot = held | waiting | on(Size)

pub type Placement {
  pub readonly spots: List<Spot>,
  // For each weekend. It's negative if the weekend is overloaded.
  pub readonly room: List<Load>,
  // Each tie's strength times the weeks between its ends, and what each node's anchor costs. A tie
  // only counts once both ends are placed. What every placement would lose anyway is left out.
  pub readonly cost: Cost,
  // For each weekend, the number of weeks since the first.
  pub readonly weeks: List<Int>,
}

// Every node starts out held.
pub fn Placement.new(network: Network, weekends: [Weekend]) -> Placement {
  Placement {
    spots: List.filled(network.size(), Spot.held),
    room: weekends.map(weekend => weekend.limit),
    cost: Cost {},
    weeks: weekends.map(weekend => time.days_between(weekends[0].saturday, weekend.saturday) / 7),
  }
}

pub fn Placement.weekend_of(self, node: Size) -> Size? {
  if @spots[node] is :on(weekend) { weekend } else { none }
}

// Lower is better: a lower cost first, and then an earlier finish.
pub fn Placement.score(self) -> (Cost, Int) { (@cost, @weekends_needed()) }

// The number of weekends up to the last one that has a node.
pub fn Placement.weekends_needed(self) -> Int {
  var needed = 0
  for spot in @spots {
    if spot is :on(weekend) { needed = max(needed, weekend + 1) }
  }

  needed
}

// How far a weekend is over its limits.
pub fn Placement.overload(self, weekend: Size) -> Load { Load {}.beyond(@room[weekend]) }

pub fn Placement.is_overloaded(self, weekend: Size) -> Bool { not Load {}.fits(@room[weekend]) }

pub fn Placement.release(edit self, node: Size) {
  require @spots[node] is :held

  @spots[node] = :waiting
}

pub fn Placement.put(edit self, network: Network, node: Size, weekend: Size) {
  require @spots[node] is not :on(_)

  @spots[node] = :on(weekend)
  @room[weekend] = @room[weekend].minus(network.loads[node])
  @cost = @cost.plus(@cost_on(network.ties[node], network.anchor(node), weekend))
}

// Takes a node off its weekend, and returns that weekend.
pub fn Placement.lift(edit self, network: Network, node: Size) -> Size {
  weekend = @weekend_of(node) else panic("only a placed node is lifted")
  @spots[node] = :waiting
  @room[weekend] = @room[weekend].plus(network.loads[node])
  @cost = @cost.minus(@cost_on(network.ties[node], network.anchor(node), weekend))
  weekend
}

// Like `put`, for a node that may already be on a weekend.
pub fn Placement.move(edit self, network: Network, node: Size, weekend: Size) {
  if @spots[node] is :on(_) { _ = @lift(network, node) }
  @put(network, node, weekend)
}

// What a node's ties and anchor would cost if it were on this weekend.
pub fn Placement.cost_on(self, ties: [Tie], anchor: Anchor, weekend: Size) -> Cost {
  var cost = anchor.pull.times(@weeks[weekend])
  if not anchor.announced.is_empty() { cost = cost.plus(anchor.changes_on(weekend)) }
  for tether in anchor.tethers {
    cost = cost.plus(tether.strength.times((@weeks[weekend] - @weeks[tether.weekend]).abs()))
  }

  for tie in ties {
    if @spots[tie.other] is :on(theirs) {
      cost = cost.plus(tie.strength.times((@weeks[weekend] - @weeks[theirs]).abs()))
    }
  }

  cost
}

// The earliest of the weekends that would cost a node least, if room were no object.
pub fn Placement.ideal_weekend(self, ties: [Tie], anchor: Anchor) -> Size {
  @or_announced(@median_weekend(ties, anchor), ties, anchor, _ => true)
}

// A placed node's ideal weekend, if that would cost less than where it is.
pub fn Placement.cheaper_weekend(self, network: Network, node: Size) -> Size? {
  (ties, anchor) = (network.ties[node], network.anchor(node))
  from = @weekend_of(node) else panic("only a placed node has a cost")
  ideal = @ideal_weekend(ties, anchor)
  if @cost_on(ties, anchor, ideal) < @cost_on(ties, anchor, from) { ideal } else { none }
}

// Every weekend but the announced ones changes the same dates, so only those can beat the one
// that's best for the links.
fn Placement.or_announced(
  self,
  best_for_links: Size,
  ties: [Tie],
  anchor: Anchor,
  has_room: fn(Load) -> Bool,
) -> Size {
  var best = best_for_links
  for Announced { weekend, .. } in anchor.announced {
    if weekend == best or weekend >= @room.size or not has_room(@room[weekend]) { continue }
    if (@cost_on(ties, anchor, weekend), weekend) < (@cost_on(ties, anchor, best), best) {
      best = weekend
    }
  }

  best
}

// The weighted median of a node's neighbors' weekends. What its links lose only rises on either
// side of that. The pull of moved mailboxes counts as a neighbor on the first weekend.
fn Placement.median_weekend(self, ties: [Tie], anchor: Anchor) -> Size {
  var low: Size = if anchor.pull == Cost {} { @weeks.size } else { 0 }
  var high: Size = 0, total = anchor.pull
  for tie in ties {
    theirs = @weekend_of(tie.other) else continue
    (low, high) = (min(low, theirs), max(high, theirs))
    total = total.plus(tie.strength)
  }

  for tether in anchor.tethers {
    (low, high) = (min(low, tether.weekend), max(high, tether.weekend))
    total = total.plus(tether.strength)
  }

  while low < high {
    middle = (low + high) / 2
    var so_far = anchor.pull
    for tether in anchor.tethers {
      if tether.weekend <= middle { so_far = so_far.plus(tether.strength) }
    }

    for tie in ties {
      if @spots[tie.other] is :on(theirs) and theirs <= middle {
        so_far = so_far.plus(tie.strength)
      }
    }

    if so_far.times(2) >= total { high = middle } else { low = middle + 1 }
  }

  high
}

pub fn Placement.best_weekend(self, network: Network, node: Size) -> Size? {
  @best_weekend_for(network.loads[node], network.ties[node], network.anchor(node))
}

// `added` is what it would add to the cost if some nodes all went to that weekend.
pub data JointMove { weekend: Size, added: Cost }

// Finds the best weekend with room for all of these placed nodes, which may be one that they're on.
// It lifts them to do that, and puts them back.
pub fn Placement.best_joint_move(edit self, network: Network, nodes: [Size]) -> JointMove? {
  before = @cost
  var anchor = Anchor {}, origins = List<Size>()
  for node in nodes {
    anchor.add(network.anchor(node))
    origins.push(@lift(network, node))
  }

  // The ties among them would cost nothing, and don't count while they're lifted.
  ties = nodes.flat_map(node => copy network.ties[node])
  best = @best_weekend_for(network.load_of(nodes), ties, anchor).map(weekend => JointMove {
    weekend,
    added: @cost.plus(@cost_on(ties, anchor, weekend)).minus(before),
  })

  for at, node in nodes { @put(network, node, origins[at]) }
  best
}

// The cheapest weekend that has room for nodes that aren't placed. The earliest wins a tie.
fn Placement.best_weekend_for(self, load: Load, ties: [Tie], anchor: Anchor) -> Size? {
  @or_announced(try @nearest_room(load, ties, anchor), ties, anchor, room => load.fits(room))
}

// The cheaper of the weekends with room that are nearest to the median, on either side of it.
fn Placement.nearest_room(self, load: Load, ties: [Tie], anchor: Anchor) -> Size? {
  ideal = @median_weekend(ties, anchor)
  if load.fits(@room[ideal]) { return ideal }

  earlier = @room[..ideal].find_last_where(room => load.fits(room))
  later = ideal + (@room[ideal..].find_where(room => load.fits(room)) else return earlier)
  if earlier is some(weekend) and @cost_on(ties, anchor, weekend) <= @cost_on(ties, anchor, later) {
    return weekend
  }

  later
}

// The same placement, of the network that `partition` merges. A part's nodes must share a spot.
pub fn Placement.merged(self, partition: Partition) -> Placement {
  var spots = List.filled(partition.count, Spot.held)
  for node, part in partition.part_of { spots[part] = @spots[node] }
  Placement { spots, room: @room, cost: @cost, weeks: @weeks }
}

// Undoes `merged`, giving each node the spot that its part has now.
pub fn Placement.unmerged(self, partition: Partition) -> Placement {
  Placement {
    spots: partition.part_of.map(part => @spots[part]),
    room: @room,
    cost: @cost,
    weeks: @weeks,
  }
}

// The same placement with the calendar cut short or made longer. Nodes that lose their weekend
// wait.
pub fn Placement.within(self, network: Network, weekends: [Weekend]) -> Placement {
  var placement = Placement(network, weekends)
  for node, spot in @spots {
    if spot is :on(weekend) and weekend < weekends.size {
      placement.put(network, node, weekend)
    } else {
      placement.release(node)
    }
  }

  placement
}
