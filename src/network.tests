import ./samples { link }

// Two close pairs, with weak links between them.
fn two_pairs() -> Network {
  links = [link(0, 1, 9), link(2, 3, 9), link(1, 2, 1), link(3, 0, 2), link(2, 1, 0), link(1, 1, 5)]
  Network.of(samples.migration([1, 2, 3, 4], links, []))
}

test "merging adds up loads and ties, and drops the ties inside a part" {
  merged = two_pairs().merged(Partition.by_label([0, 0, 1, 1]))
  expect merged.loads == [Load { bytes: 3, tickets: 2 }, Load { bytes: 7, tickets: 2 }]
  strength = Cost { uses: 300, unused_weeks: 1 }
  expect merged.ties == [[Tie { other: 1, strength }], [Tie { other: 0, strength }]]
}

test "ties to pinned nodes become tethers, which merging adds up" {
  network = two_pairs().around([none, 5, none, 7])
  expect network.loads.map(load => load.bytes) == [1, 3] and network.ties == [[], []]
  expect network.anchor(0).tethers.map(each => (each.weekend, each.strength.uses))
    == [(5, 900), (7, 200)]
  expect network.merged(Partition.by_label([0, 0])).anchor(0).tethers == [
    Tether { weekend: 5, strength: Cost { uses: 1000, unused_weeks: 1 } },
    Tether { weekend: 7, strength: Cost { uses: 1100 } },
  ]
}

test "clusters follow the strong ties, as far as they're allowed" (seed: u8) {
  var rng = random.new(seed)
  roomy = Load { bytes: 100, tickets: 100 }
  expect two_pairs().clusters(roomy, edit rng, (_, _) => true).part_of == [0, 0, 1, 1]
  expect two_pairs().clusters(roomy, edit rng, (a, b) => a + b == 3).part_of == [0, 1, 1, 0]

  tight = Load { bytes: 3, tickets: 100 }
  expect two_pairs().clusters(tight, edit rng, (_, _) => true).part_of == [0, 0, 1, 2]
}
