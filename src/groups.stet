// Finds the mailboxes that are linked to each other, directly or through others.
import graph
import ./links { Link }
import ./load { Load }
import ./migration { Migration }

// Divides numbered items into parts, which are numbered in the order of their first items.
pub type Partition { pub readonly part_of: List<Size>, pub readonly count: Size }

// Items with equal labels share a part.
pub fn Partition.by_label<Label: Key + Copy + Owned>(labels: [Label]) -> Partition {
  var numbers = Map<Label, Size>(), part_of = List<Size>()
  for label in labels {
    next = numbers.size
    part_of.push(numbers.get_or_insert(label, next))
  }

  Partition { part_of, count: numbers.size }
}

// Its parts are the linked groups.
pub fn by_any_link(migration: Migration) -> Partition { joined_by(migration, _ => true) }

// Its parts are called bundles. A bundle always moves whole.
pub fn by_essential_link(migration: Migration) -> Partition {
  joined_by(migration, link => link.is_essential)
}

fn joined_by(migration: Migration, joins: fn(Link) -> Bool) -> Partition {
  var sets = graph.UnionFind.new()
  for link in migration.links {
    if joins(link) { _ = sets.union(link.user, link.owner) }
  }

  Partition.by_label(sets.labels(migration.mailboxes.size))
}

// `members` are positions in the list of mailboxes, and `links` are all those between two of them.
pub data Group { members: List<Size> = [], links: List<Link> = [], load: Load = Load {} }

pub fn Partition.groups(self, migration: Migration) -> List<Group> {
  var groups = List.filled(@count, Group {})
  for position, mailbox in migration.mailboxes {
    edit group = groups[@part_of[position]]
    group.members.push(position)
    group.load = group.load.plus(mailbox.load)
  }

  for link in migration.links {
    part = @part_of[link.user]
    if link.user != link.owner and part == @part_of[link.owner] { groups[part].links.push(link) }
  }

  groups
}
