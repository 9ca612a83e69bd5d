import ./samples { essential, link }

expect Partition.by_label([7, 3, 7, 9]).part_of == [0, 1, 0, 2]

test "links join mailboxes whichever way they point, and through others" {
  migration = samples.migration(
    [1, 2, 4, 8, 16, 32],
    [essential(4, 0), essential(4, 2), link(1, 2, 0), link(3, 3, 1)],
    [],
  )
  linked = by_any_link(migration).groups(migration)
  expect linked.map(group => (group.members, group.load.bytes, group.links.size))
    == [([0, 1, 2, 4], 23, 3), ([3], 8, 0), ([5], 32, 0)]

  bundles = by_essential_link(migration).groups(migration)
  expect bundles.map(group => (group.members, group.load.tickets, group.links.size))
    == [([0, 2, 4], 3, 2), ([1], 1, 0), ([3], 1, 0), ([5], 1, 0)]
}
