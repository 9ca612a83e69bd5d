import ./model
import ./samples { Drawn, DrawnEarlier, essential, link }

expect Partition.by_label([7, 3, 7, 9]).part_of == [0, 1, 0, 2]

test "links join mailboxes whichever way they point, and through others" {
  migration = samples.migration(
    [1, 2, 4, 8, 16, 32],
    [essential(4, 0), essential(4, 2), link(1, 2, 0), link(3, 3, 1)],
    [],
  )
  linked = by_any_link(migration).groups(migration)
  expect linked.map(group => (group.members, group.load.bytes, group.links.size))
    == [([0, 1, 2, 4], 23, 3), ([3], 8, 0), ([5], 32, 0)]

  bundles = by_essential_link(migration).groups(migration)
  expect bundles.map(group => (group.members, group.load.tickets, group.links.size))
    == [([0, 2, 4], 3, 2), ([1], 1, 0), ([3], 1, 0), ([5], 1, 0)]
}

test "the groups, their loads and their links are the model's" (
  drawn: Drawn,
  earlier: DrawnEarlier?,
) {
  migration = if earlier is some(rows) { drawn.replan(rows) } else { drawn.migration() }
  essential_links = migration.links.filter(each => each.is_essential)
  for (partition, joins) in [
    (by_any_link(migration), migration.links),
    (by_essential_link(migration), essential_links),
  ] {
    expect partition.groups(migration)
      == model.groups(migration.mailboxes.size, joins).map(members => Group {
        members,
        links: migration.links.filter(
          each => each.user != each.owner and members.has(each.user) and members.has(each.owner)
        ),
        load: model.load_of(migration, members),
        left: model.load_of(
          migration,
          members.filter(each => not model.has_moved(migration, each)),
        ),
      })
  }
}

test "dividing a partition only leaves together the items that share a part and a label" {
  divided = Partition.by_label([7, 7, 7, 8, 8]).divided_by([1, 2, 1, 1, 1])
  expect divided.part_of == [0, 1, 0, 2, 2] and divided.count == 3
}
