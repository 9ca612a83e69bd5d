// Makes room when the limits are tight. A weekend may be out of bytes while another is out of
// tickets, and then nothing more fits until large mailboxes are traded for small ones.
import random
import ./calendar { Weekend }
import ./cost { Cost }
import ./load { Load }
import ./network { Network }
import ./placement { Placement }
import ./roster { Roster }

const samples_per_trade = 256
const max_fruitless_trades = 64

// `node` goes from one weekend to another, and `partner` comes back the other way.
data Trade { node: Size, from: Size, to: Size, partner: Size? }

// Places the waiting nodes even where they don't fit, and then trades until no weekend is
// overloaded. Returns false if it can't get there. Overloads are measured as shares of `total`.
pub fn squeeze_in(
  network: Network,
  edit placement: Placement,
  weekends: [Weekend],
  total: Load,
  edit rng: random.Rng,
) -> Bool {
  if not placement.spots.has(:waiting) and placement.room.all(room => Load {}.fits(room)) {
    return true
  }

  for node in network.nodes() {
    if placement.spots[node] is not :waiting { continue }
    weekend = least_overloaded(network.loads[node], placement, weekends, total) else return false
    placement.put(network, node, weekend)
  }

  var roster = Roster.of(network, placement), fruitless = 0, least = F64.infinity()
  while fruitless < max_fruitless_trades {
    overloaded = List.filled_by(weekends.size, at => at).filter(at => placement.is_overloaded(at))
    from = rng.choice(overloaded) else return true
    if best_trade(network, edit placement, roster, from, total, edit rng) is some(trade) {
      trade.apply(network, edit placement)
      roster.record_move(trade.node, trade.from, trade.to)
      if trade.partner is some(partner) { roster.record_move(partner, trade.to, trade.from) }
    }

    left = placement.room.sum(room => overload(room, total))
    if left < least { (least, fruitless) = (left, 0) } else { fruitless += 1 }
  }

  false
}

fn overload(room: Load, total: Load) -> F64 { Load {}.beyond(room).share_of(total) }

// Of the weekends that could take this load if they were empty, the one that it overloads least.
fn least_overloaded(load: Load, placement: Placement, weekends: [Weekend], total: Load) -> Size? {
  List
    .filled_by(weekends.size, at => at)
    .filter(at => load.fits(weekends[at].limit))
    .min_by(at => overload(placement.room[at].minus(load), total))
}

// Of some random trades, the one that costs least for the overload that it removes. Failing that,
// one that adds no overload, since it may open the way for another.
fn best_trade(
  network: Network,
  edit placement: Placement,
  roster: Roster,
  from: Size,
  total: Load,
  edit rng: random.Rng,
) -> Trade? {
  var best: Trade? = none, best_price = (true, F64.infinity())
  for _ in 0..samples_per_trade {
    to = rng.below(placement.room.size)
    if to == from { continue }

    node = roster.pick(from, edit rng) else panic("an overloaded weekend has a node")
    trade = Trade {
      node,
      from,
      to,
      partner: if rng.chance(0.25) { none } else { roster.pick(to, edit rng) },
    }

    relief = trade.relief(network, placement, total)
    if relief < 0.0 { continue }

    added_cost = F64(trade.added_cost(network, edit placement).rough() + 1)
    price = if relief > 0.0 { (false, added_cost / relief) } else { (true, added_cost) }
    if price < best_price { (best, best_price) = (trade, price) }
  }

  best
}

fn Trade.relief(self, network: Network, placement: Placement, total: Load) -> F64 {
  var moved = network.loads[@node]
  if @partner is some(partner) { moved = moved.minus(network.loads[partner]) }

  (from, to) = (placement.room[@from], placement.room[@to])
  before = overload(from, total) + overload(to, total)
  before - (overload(from.plus(moved), total) + overload(to.minus(moved), total))
}

// Tries the trade, and takes it back.
fn Trade.added_cost(self, network: Network, edit placement: Placement) -> Cost {
  before = placement.cost
  @apply(network, edit placement)
  added = placement.cost.minus(before)
  Trade { ..self, from: @to, to: @from }.apply(network, edit placement)
  added
}

fn Trade.apply(self, network: Network, edit placement: Placement) {
  placement.move(network, @node, @to)
  if @partner is some(partner) { placement.move(network, partner, @from) }
}
