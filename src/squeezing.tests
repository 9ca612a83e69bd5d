import ./samples { link, weekend }

// Mailboxes 0 and 1 use up the first weekend's bytes, and 2 to 4 the second's tickets.
fn squeezed(last_size: Int, seed: u8) -> Placement? {
  weekends = [weekend(0, 10, 3), weekend(1, 10, 3)]
  network = Network.of(samples.migration([5, 5, 2, 2, 2, last_size], [link(2, 3, 9)], weekends))
  var placement = Placement(network, weekends), rng = random.new(seed)
  for node, at in [0, 0, 1, 1, 1] { placement.put(network, node, at) }
  placement.release(5)

  total = Load { bytes: 16 + last_size, tickets: 6 }
  if squeeze_in(network, edit placement, weekends, total, edit rng) { placement } else { none }
}

test "a large mailbox is traded for a small one, with no link broken" (seed: u8) {
  placement = squeezed(2, seed) else panic("5, 2 and 2 fit each weekend")
  expect placement.room == [Load { bytes: 1 }, Load { bytes: 1 }] and placement.cost == Cost {}
}

test "it gives up if no trade can help" (seed: u8) { expect squeezed(4, seed) is none }
