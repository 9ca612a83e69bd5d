// Finds the mailboxes that are linked to each other, directly or through others.
import ./joining { are_joined, splits_none }
import ./links { Link }
import ./load { Load, Measure, amount, are_totals, has_no_negative, share_at }
import ./migration { Migration }

// Divides numbered items into parts, which are numbered in the order of their first items.
pub type Partition { pub readonly part_of: List<Size>, pub readonly count: Size }
  claim every part in @part_of { part < @count }
  claim every part in 0..@count { @part_of.has(part) }

// Two mailboxes share a part just when some chain of these links joins them.
pub spec fn Partition.follows(self, links: [Link]) -> Bool {
  splits_none(links, @part_of) and every one, ones in @part_of {
    every other, others in @part_of {
      if ones == others { are_joined(links, one, other) }
    }
  }
}

// Items with equal labels share a part.
pub fn Partition.by_label<Label: Key + Copy + Owned>(labels: [Label]) -> Partition {
  claim result.part_of.size == labels.size
  claim every one, ones in result.part_of {
    every other, others in result.part_of { (ones == others) == (labels[one] == labels[other]) }
  }

  var numbers = Map<Label, Size>(), part_of = List<Size>()
  for done, label in labels {
    invariant part_of.size == done
    invariant every at, part in part_of { numbers.get(labels[at]) == part }
    invariant every _, number in numbers { number < numbers.size }
    invariant every one, ones in numbers {
      every other, others in numbers { ones != others or one == other }
    }

    next = numbers.size
    part_of.push(numbers.get_or_insert(label, next))
  }

  Partition { part_of, count: numbers.size }
}

// Takes a label for each item. Items still share a part if their labels are equal.
pub fn Partition.divided_by<Label: Key + Copy + Owned>(self, labels: [Label]) -> Partition {
  Partition.by_label(List.filled_by(@part_of.size, item => (@part_of[item], labels[item])))
}

// The items of each part.
pub fn Partition.members(self) -> List<List<Size>> {
  var members = List.filled(@count, List<Size>())
  for item, part in @part_of { members[part].push(item) }
  members
}

// Takes a value for each item, which the items of a part have to share, and gives one for each
// part.
pub fn Partition.per_part(self, values: [Size]) -> List<Size> {
  var shared: List<Size> = List.filled(@count, 0)
  for item, part in @part_of { shared[part] = values[item] }
  shared
}

// Its parts are the linked groups.
pub fn by_any_link(migration: Migration) -> Partition {
  claim result.part_of.size == migration.mailboxes.size and result.follows(migration.links)

  joined_by(migration.mailboxes.size, migration.links)
}

// Its parts are called bundles. A bundle always moves whole.
pub fn by_essential_link(migration: Migration) -> Partition {
  claim result.part_of.size == migration.mailboxes.size
    and result.follows(migration.links.filter(link => link.is_essential))

  joined_by(migration.mailboxes.size, migration.links.filter(link => link.is_essential))
}

fn joined_by(mailbox_count: Size, links: [Link]) -> Partition {
  proved require every link in links { link.user < mailbox_count and link.owner < mailbox_count }
  claim result.part_of.size == mailbox_count and result.follows(links)

  Partition.by_label(joining.leaders(mailbox_count, links))
}

// `members` are positions in the list of mailboxes, and `links` are all those between two of them.
// `left` is the part of the load that hasn't moved.
pub data Group {
  members: List<Size> = [],
  links: List<Link> = [],
  load: Load = Load {},
  left: Load = Load {},
}

pub fn Group.has_moved(self, migration: Migration) -> Bool {
  @members.all(member => migration.mailboxes[member].has_moved())
}

pub fn Partition.groups(self, migration: Migration) -> List<Group> {
  proved require @part_of.size == migration.mailboxes.size
  claim result.size == @count
    and are_totals(result.map(group => group.load), migration.loads(), @part_of)
  claim are_totals(result.map(group => group.left), migration.loads_left(), @part_of)
  claim has_no_negative(result.map(group => group.load))
  claim has_no_negative(result.map(group => group.left))
  claim every part, group in result {
    group.members == range_list(0, @part_of.size).filter(mailbox => @part_of[mailbox] == part)
  }

  var groups = List.filled(@count, Group {})
  for position, mailbox in migration.mailboxes {
    invariant every part, group in groups {
      group.members == range_list(0, position).filter(each => @part_of[each] == part)
    }

    invariant every part, group in groups {
      every measure: Measure {
        amount(group.load, measure) == range_list(0, position)
          .sum(item => share_at(migration.loads(), @part_of, part, measure, item))
      }
    }

    invariant every part, group in groups {
      every measure: Measure {
        amount(group.left, measure) == range_list(0, position)
          .sum(item => share_at(migration.loads_left(), @part_of, part, measure, item))
      }
    }

    edit group = groups[@part_of[position]]
    group.members.push(position)
    group.load = group.load.plus(mailbox.load)
    group.left = group.left.plus(mailbox.load_left())
  }

  for link in migration.links {
    part = @part_of[link.user]
    if link.user != link.owner and part == @part_of[link.owner] { groups[part].links.push(link) }
  }

  groups
}
