import ./samples { link, weekend }

// Mailbox 0 only fits the last weekend. The pair 1 and 2 use each other, and so do 3 and 4.
test "a pair moves whole to mend an unused link, wherever there's room" {
  links = [link(1, 2, 5), link(3, 4, 5), link(1, 0, 0), link(3, 0, 0)]
  weekends = [weekend(0, 4, 9), weekend(1, 2, 9), weekend(2, 7, 9)]
  network = Network.of(samples.migration([5, 1, 1, 1, 1], links, weekends))
  var placement = Placement(network, weekends)
  for node, at in [2, 0, 0, 0, 0] { placement.put(network, node, at) }

  polish(network, edit placement, network.components())
  expect placement.cost.uses == 0 and placement.cost.unused_weeks == 1
}
