// A quicker search for a large company whose groups could all stay whole, were it not for the pins.
// It condenses them into a few large pieces, and runs the general search on those.
import ./condensing
import ./groups { Partition }
import ./placement { Placement }
import ./search { Search }

// A smaller network gets enough rounds to do as well without the shortcut.
const min_nodes = 10_000

const budget_for_pieces = 200_000

// Returns a finished placement. It's none for any other kind of company, or if the pieces are too
// many or don't fit. `known` is the plan without the unused links, if there is one.
pub fn find(edit search: Search, known: Placement?, tries: Int) -> Placement? {
  if search.network.size() < min_nodes or not is_only_cut_by_pins(search) { return none }

  pieces = condensing.pieces(search.network, search.total)
  if pieces.count > search.network.size() / 2 { return none }

  var placement = if known is some(start) {
    mended(search, pieces, start, tries)
  } else {
    rough = try placed_afresh(search, pieces, tries)
    recut(edit search, rough)
  }

  search.finish(edit placement, tries)
  placement
}

fn is_only_cut_by_pins(search: Search) -> Bool {
  network = search.network
  if not network.has_tethers() or network.has_announced_dates() or network.has_pull() {
    return false
  }

  search.linked.members().all(nodes => {
    whole = network.load_of(nodes)
    search.open.any(weekend => whole.fits(weekend.limit))
  })
}

fn search_among(pieces: Partition, search: Search) -> Search {
  Search(search.network.merged(pieces), copy search.open, budget_for_pieces)
}

// `start` has dealt with the used links, so it's just the unused ones that are left to mend. A
// piece that it has cut stays cut.
fn mended(search: Search, pieces: Partition, start: Placement, tries: Int) -> Placement {
  smaller = pieces.divided_by(start.spots)
  var coarse_search = search_among(smaller, search), coarse = start.merged(smaller)
  coarse_search.refine(edit coarse, tries)
  coarse.unmerged(smaller)
}

fn placed_afresh(search: Search, pieces: Partition, tries: Int) -> Placement? {
  var coarse_search = search_among(pieces, search)
  known = auctioned(edit coarse_search)
  var coarse = try coarse_search.best_attempt(known)
  coarse_search.refine(edit coarse, tries)
  coarse.unmerged(pieces)
}

// An attempt that gives the room near the pins to the highest bidders. A group's nodes that bid the
// same are one lot, since each may only be worth its room along with the rest.
fn auctioned(edit search: Search) -> Placement? {
  bids = condensing.bids(search.network, search.total)
  lots = search.linked.divided_by(bids)
  (network, bid_of) = (search.network.merged(lots), lots.per_part(bids))
  var coarse = Placement(network, search.open)
  for lot in network.nodes().sorted_by(lot => -bid_of[lot]) {
    coarse.release(lot)
    if bid_of[lot] > 0 and coarse.best_weekend(network, lot) is some(weekend) {
      coarse.put(network, lot, weekend)
    }
  }

  var placement = coarse.unmerged(lots)
  search.settle(edit placement)
  if search.squeeze_in(edit placement) { placement } else { none }
}

// The pieces were a guess, so this moves other clusters, until that gains little.
fn recut(edit search: Search, take placement: Placement) -> Placement {
  for _ in 0..search.effort.rounds {
    before = placement.cost.uses
    search.settle(edit placement)
    if before - placement.cost.uses <= before / 200 { break }
  }

  placement
}
