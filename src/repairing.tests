import ./links { Link }
import ./mailboxes { Status }
import ./samples { Drawn, DrawnEarlier, day, link, weekend }

// All are announced for the first weekend, which takes 20 bytes. Returns those that are sent away.
fn sent_away(sizes: [Int], links: [Link], seed: u8) -> List<Size> {
  weekends = [weekend(0, 20, 99), weekend(1, 20, 99)]
  statuses = List.filled(sizes.size, Status.announced(day(0)))
  network = Network.of(samples.replan(samples.migration(sizes, links, []), weekends, statuses))
  var placement = Placement(network, weekends), rng = random.new(seed)
  restore(network, edit placement, load.total(network.loads), edit rng)
  network.nodes().filter(node => placement.spots[node] != :on(0))
}

test "nobody is sent away from a weekend that has room" (seed: u8) {
  expect sent_away([10, 10], [], seed) == []
}

test "one large mailbox is sent away, and not several small ones" (seed: u8) {
  expect sent_away([2, 2, 2, 2, 9, 2, 2, 2, 2, 2], [], seed) == [4]
}

test "a pair is sent away together, sooner than split a team" (seed: u8) {
  links = [link(0, 1, 90), link(2, 3, 90), link(2, 4, 90), link(2, 5, 90), link(2, 6, 90)]
  expect sent_away([2, 2, 9, 3, 3, 2, 2], links, seed) == [0, 1]
}

test "reworking trades two changed dates for one" (seed: u8) {
  weekends = [weekend(0, 8, 99), weekend(1, 20, 99)]
  statuses = List.filled(3, Status.announced(day(0)))
  network = Network.of(samples.replan(samples.migration([8, 2, 2], [], []), weekends, statuses))
  var placement = Placement(network, weekends), rng = random.new(seed)
  for node, at in [0, 1, 1] { placement.put(network, node, at) }

  for _ in 0..20 {
    rework(network, edit placement, load.total(network.loads), edit rng)
  }

  expect placement.spots == [:on(1), :on(0), :on(0)]
}

test "reworking never overloads a weekend or raises the cost" (
  drawn: Drawn,
  earlier: DrawnEarlier,
  seed: u8,
) {
  migration = drawn.replan(earlier)
  if migration.calendar.open.is_empty() { return }

  network = Network.of(migration)
  var placement = Placement(network, migration.calendar.open), rng = random.new(seed)
  for node in network.nodes() {
    at = placement.room.find_last_where(room => network.loads[node].fits(room)) else continue
    placement.put(network, node, at)
  }

  before = placement.cost
  rework(network, edit placement, load.total(network.loads), edit rng)
  expect placement.cost <= before and placement.room.all(room => Load {}.fits(room))
}
