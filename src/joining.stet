// Works out which mailboxes are joined by chains of links. It's a union-find of our own, since the
// library's has no claims, and calling a group too big rests on this.
import ./links { Link }

// `side_of` puts each mailbox somewhere, such as on a weekend or in a group.
pub spec fn splits_none(links: [Link], side_of: [Size]) -> Bool {
  every link in links { side_of.get(link.user) == side_of.get(link.owner) }
}

// Some chain of links joins two mailboxes just when they can't be parted without splitting a link.
pub spec fn are_joined(links: [Link], one: Int, other: Int) -> Bool {
  every side_of: List<Size> {
    if splits_none(links, side_of) { side_of.get(one) == side_of.get(other) }
  }
}

// For each mailbox, the first of those that it's joined to, which may be itself.
pub fn leaders(mailbox_count: Size, links: [Link]) -> List<Size> {
  proved require every link in links { link.user < mailbox_count and link.owner < mailbox_count }
  claim result.size == mailbox_count and splits_none(links, result)
  claim every mailbox, leader in result { are_joined(links, mailbox, leader) }

  var parent_of: List<Size> = List.filled_by(mailbox_count, mailbox => mailbox)
  for done, link in links {
    invariant every at in 0..done {
      root(parent_of, links[at].user) == root(parent_of, links[at].owner)
    }

    invariant every mailbox in 0..mailbox_count {
      are_joined(links, mailbox, root(parent_of, mailbox))
    }

    join(edit parent_of, link.user, link.owner)
  }

  var leader_of = List<Size>()
  for mailbox, parent in parent_of {
    invariant leader_of.size == mailbox
    invariant every at, leader in leader_of { leader == root(parent_of, at) }

    leader = if parent == mailbox { mailbox } else { leader_of[parent] }
    leader_of.push(leader)
  }

  leader_of
}

// Each mailbox points to an earlier one of its group, or to itself if it's the group's root.
spec fn points_back(parent_of: [Size]) -> Bool {
  every mailbox, parent in parent_of { parent <= mailbox }
}

spec fn root(parent_of: [Size], mailbox: Int) -> Int {
  decreases mailbox
  claim if 0 <= mailbox < parent_of.size { 0 <= result <= mailbox and parent_of[result] >= result }

  if 0 <= mailbox < parent_of.size and parent_of[mailbox] < mailbox {
    root(parent_of, parent_of[mailbox])
  } else {
    mailbox
  }
}

fn join(edit parent_of: List<Size>, one: Size, other: Size) {
  proved require points_back(parent_of) and one < parent_of.size and other < parent_of.size
  spec first = min(root(old parent_of, one), root(old parent_of, other))
  spec second = max(root(old parent_of, one), root(old parent_of, other))
  claim parent_of.size == (old parent_of).size and points_back(parent_of)
  claim every mailbox in 0..parent_of.size {
    root(parent_of, mailbox)
      == if root(old parent_of, mailbox) == second { first } else { root(old parent_of, mailbox) }
  }

  ones = find_root(edit parent_of, one)
  others = find_root(edit parent_of, other)
  proof repointing(parent_of, max(ones, others), min(ones, others))
  parent_of[max(ones, others)] = min(ones, others)
}

// It halves the path as it goes, so that long chains stay quick.
fn find_root(edit parent_of: List<Size>, start: Size) -> Size {
  proved require points_back(parent_of) and start < parent_of.size
  claim parent_of.size == (old parent_of).size and points_back(parent_of)
  claim every mailbox in 0..parent_of.size {
    root(parent_of, mailbox) == root(old parent_of, mailbox)
  }

  claim result == root(parent_of, start)

  var at = start
  while parent_of[at] != at {
    invariant root(parent_of, at) == root(parent_of, start)

    grandparent = parent_of[parent_of[at]]
    proof repointing(parent_of, at, grandparent)
    parent_of[at] = grandparent
    at = grandparent
  }

  at
}

// Pointing a root at another group joins the two, and pointing within a group changes no root.
proof fn repointing(parent_of: [Size], from: Size, to: Size) {
  require points_back(parent_of) and to <= from < parent_of.size
  require parent_of[from] == from or (to < from and root(parent_of, from) == root(parent_of, to))
  claim every mailbox in 0..parent_of.size { is_repointed(parent_of, from, to, mailbox) }

  prove every mailbox in 0..parent_of.size { is_repointed(parent_of, from, to, mailbox) } by {
    repointing_one(parent_of, from, to, mailbox)
  }
}

spec fn is_repointed(parent_of: [Size], from: Size, to: Size, mailbox: Int) -> Bool {
  root(parent_of.with_item_at(from, to), mailbox)
    == if root(parent_of, mailbox) == root(parent_of, from) {
      root(parent_of, to)
    } else {
      root(parent_of, mailbox)
    }
}

proof fn repointing_one(parent_of: [Size], from: Size, to: Size, mailbox: Int) {
  require points_back(parent_of) and to <= from < parent_of.size and 0 <= mailbox < parent_of.size
  require parent_of[from] == from or (to < from and root(parent_of, from) == root(parent_of, to))
  decreases mailbox
  claim is_repointed(parent_of, from, to, mailbox)

  parent = if mailbox == from { to } else { parent_of[mailbox] }
  if parent < mailbox { repointing_one(parent_of, from, to, parent) }
}
