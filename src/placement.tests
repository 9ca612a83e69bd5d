import ./model
import ./samples { Drawn, DrawnEarlier, Position }

type WeekendPosition = Int where 0 <= it < 4

test "the cost, the room and the best weekend are as if worked out afresh" (
  drawn: Drawn,
  moves: List<(Position, WeekendPosition)>,
) {
  migration = drawn.migration()
  if migration.mailboxes.is_empty() or migration.calendar.open.is_empty() { return }

  network = Network.of(migration)
  var placement = Placement(network, migration.calendar.open)
  var weekend_of: List<Size> = List.filled(network.size(), 0)
  for node in network.nodes() { placement.put(network, node, 0) }

  for (position, weekend_position) in moves {
    (node, target) = (position % network.size(), weekend_position % migration.calendar.open.size)
    expect placement.lift(network, node) == weekend_of[node]

    var choices = List<((Int, Int), Size)>()
    for at, weekend in migration.calendar.open {
      weekend_of[node] = at
      there = network.nodes().filter(each => weekend_of[each] == at)
      bytes = there.sum(each => migration.mailboxes[each].load.bytes)
      tickets = there.sum(each => migration.mailboxes[each].load.tickets)
      if bytes <= weekend.limit.bytes and tickets <= weekend.limit.tickets {
        choices.push((model.loss(migration, weekend_of), at))
      }
    }

    expect placement.best_weekend(network, node) == choices.sorted().first().map(choice => choice.1)

    placement.put(network, node, target)
    weekend_of[node] = target
    expect (placement.cost.uses, placement.cost.unused_weeks) == model.loss(migration, weekend_of)
  }
}

test "the cost and the best weekend count changed dates, and links to moved or pinned mailboxes" (
  drawn: Drawn,
  earlier: DrawnEarlier,
  pinned: List<(Position, WeekendPosition)>,
  moves: List<(Position, WeekendPosition)>,
) {
  migration = drawn.replan(earlier)
  (unmoved, calendar) = (migration.left_to_move(), migration.calendar)
  if unmoved.is_empty() or calendar.open.is_empty() { return }

  var slot_of = migration.earlier_slots().map(slot => slot else 0)
  var pins: List<Size?> = List.filled(unmoved.size, none)
  for (position, weekend_position) in pinned.first_items(unmoved.size - 1) {
    (at, pin) = (position % unmoved.size, weekend_position % calendar.open.size)
    pins[at] = pin
    slot_of[unmoved[at]] = calendar.past + pin
  }

  left = unmoved.filter(mailbox => unmoved.find(mailbox) is some(at) and pins[at] is none)
  network = Network.of(migration).around(pins)
  var placement = Placement(network, calendar.open)
  for node, mailbox in left {
    placement.put(network, node, 0)
    slot_of[mailbox] = calendar.past
  }

  unavoidable = cost_of(model.score(migration, slot_of)).minus(placement.cost)
  for (position, weekend_position) in moves {
    (node, target) = (position % network.size(), weekend_position % calendar.open.size)
    _ = placement.lift(network, node)

    var choices = List<(Cost, Size)>()
    for at in 0..calendar.open.size {
      slot_of[left[node]] = calendar.past + at
      choices.push((cost_of(model.score(migration, slot_of)), at))
    }

    choices.sort()
    expect placement.ideal_weekend(network.ties[node], network.anchor(node)) == choices[0].1
    expect placement.best_weekend(network, node)
      == choices.map(each => each.1).first_where(at => network.loads[node].fits(placement.room[at]))

    placement.put(network, node, target)
    slot_of[left[node]] = calendar.past + target
    expect placement.cost.plus(unavoidable) == cost_of(model.score(migration, slot_of))
  }
}

test "the best joint move is as if each weekend were tried, and nothing moves" (
  drawn: Drawn,
  earlier: DrawnEarlier,
  pin: WeekendPosition?,
  starts: [(WeekendPosition, Bool); 8],
) {
  migration = drawn.replan(earlier)
  (count, open) = (migration.left_to_move().size, migration.calendar.open)
  if count == 0 or open.is_empty() { return }

  var pins: List<Size?> = List.filled(count, none)
  if pin is some(at) { pins[0] = at % open.size }
  network = Network.of(migration).around(pins)
  var placement = Placement(network, open)
  for node in network.nodes() { placement.put(network, node, starts[node].0 % open.size) }

  nodes = network.nodes().filter(node => starts[node].1)
  var choices = List<(Cost, Size)>()
  for weekend in 0..open.size {
    var trial = copy placement
    for node in nodes { trial.move(network, node, weekend) }
    if not trial.is_overloaded(weekend) {
      choices.push((trial.cost.minus(placement.cost), weekend))
    }
  }

  before = copy placement
  expect placement.best_joint_move(network, nodes).map(best => (best.added, best.weekend))
    == choices.min()
  expect placement == before
}

fn cost_of(score: model.Score) -> Cost {
  Cost {
    uses: score.lost_uses,
    changed_dates: score.changed_dates,
    unused_weeks: score.unused_weeks,
  }
}

test "moving a merged node moves all that's in it" {
  links = [samples.link(0, 1, 9), samples.link(1, 2, 1)]
  migration =
    samples.migration([1, 2, 4], links, [samples.weekend(0, 9, 9), samples.weekend(3, 9, 9)])
  network = Network.of(migration)
  pair = Partition.by_label([0, 0, 1])
  var coarse = Placement(network, migration.calendar.open).merged(pair)
  coarse.put(network.merged(pair), 0, 1)
  coarse.put(network.merged(pair), 1, 0)

  fine = coarse.unmerged(pair)
  expect fine.spots == [:on(1), :on(1), :on(0)] and fine.cost == Cost { uses: 300 }
  expect fine.room.map(room => room.bytes) == [5, 6]
}
