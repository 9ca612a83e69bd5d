import ./links { Link }
import ./load
import ./samples { link, weekend }

// The mailboxes are all one size. The last is pinned, so it has no node.
fn around_last(count: Size, links: [Link]) -> Network {
  pins: List<Size?> = List.filled_by(count, at => if at == count - 1 { 0 } else { none })
  Network.of(samples.migration(List.filled(count, 1), links, [weekend(0, 99, 99)])).around(pins)
}

fn pieces_of(network: Network) -> List<Size> {
  copy pieces(network, load.total(network.loads)).part_of
}

test "a chain is divided at each link that's the weakest so far from its pin" {
  uses = [9, 5, 7, 5, 2, 8, 8, 8, 1, 8, 8]
  links = List.filled_by(11, at => link(if at == 0 { 11 } else { at - 1 }, at, uses[at]))
  expect pieces_of(around_last(12, links)) == [0, 1, 1, 1, 2, 2, 2, 2, 2, 2, 2]
}

test "a weak link beside a pin is a place to cut, but none is in a team with no pin" {
  trunk = [link(9, 0, 9), link(0, 1, 4), link(1, 2, 9), link(1, 3, 9), link(1, 4, 1)]
  others = [link(0, 5, 3), link(6, 7, 9), link(7, 8, 1)]
  expect pieces_of(around_last(10, trunk[..] + others)) == [0, 1, 1, 1, 1, 2, 3, 3, 3]
}

test "the highest bid is from those who save the most uses for their room" {
  // 0 saves 6 uses, 1 and 2 save 8 between them, 3 saves 3, and 4 saves none.
  network = around_last(6, [link(0, 5, 6), link(1, 5, 8), link(2, 1, 20), link(3, 5, 3)])
  found = bids(network, load.total(network.loads))
  expect found[0] > found[1] and found[1] == found[2] and found[2] > found[3] > found[4] == 0
}
