import random
import ./calendar { Weekend }
import ./links { Link }
import ./model
import ./samples { Drawn, essential, link, weekend }

// For each mailbox, the position of its weekend.
fn weekends_in(plan: Plan, mailbox_count: Size) -> List<Size> {
  List.filled_by(
    mailbox_count,
    mailbox => plan.waves.find_where(wave => wave.members.has(mailbox)) else panic("it moves"),
  )
}

fn broken_links(migration: Migration) -> List<(Size, Size, Int)> {
  make_plan(migration).outages.map(outage => (outage.link.user, outage.link.owner, outage.days))
}

test "groups that fit stay whole, on the earliest weekends" {
  links = [link(0, 3, 1), link(1, 4, 1), link(2, 5, 0)]
  weekends = List.filled_by(9, week => weekend(week, 100, 3))
  plan = make_plan(samples.migration([1; 7], links, weekends))
  expect plan.outages.is_empty() and plan.waves[3..].all(wave => wave.members.is_empty())
}

test "a group waits for a weekend that can take all of it" {
  weekends = [weekend(0, 2, 9), weekend(1, 2, 9), weekend(5, 3, 9)]
  plan = make_plan(samples.migration([1; 3], [link(0, 1, 1), link(1, 2, 1)], weekends))
  expect weekends_in(plan, 3) == [2, 2, 2]
}

test "an oversized group is cut at its weakest link, unless that's essential" {
  weekends = [weekend(0, 3, 9), weekend(1, 3, 9)]
  others = [link(0, 1, 9), link(1, 2, 5), link(3, 4, 9)]
  expect broken_links(samples.migration([1; 5], others + [link(2, 3, 1)], weekends)) == [(2, 3, 7)]
  expect broken_links(samples.migration([1; 5], others + [essential(2, 3)], weekends))
    == [(1, 2, 7)]
}

test "there's a plan just when trying everything finds one" (drawn: Drawn) {
  migration = drawn.migration()
  plan = make_plan(migration) catch obstacle {
    expect model.best_score(migration) is none and obstacle is not :none_found
    return
  }

  expect model.keeps_rules(migration, weekends_in(plan, migration.mailboxes.size))
}

test "no single move would lose fewer uses, and no cut group had room to move whole" (
  drawn: Drawn,
) {
  migration = drawn.migration()
  if model.best_score(migration) is none { return }

  chosen = weekends_in(make_plan(migration), migration.mailboxes.size)
  bundles = groups.by_essential_link(migration).groups(migration)
  for group in bundles + groups.by_any_link(migration).groups(migration) {
    for at in 0..migration.calendar.open.size {
      var moved = copy chosen
      for member in group.members { moved[member] = at }
      if model.keeps_rules(migration, moved) {
        expect model.lost_uses(migration, moved) >= model.lost_uses(migration, chosen)
      }
    }
  }
}

// Teams of five that each share an inbox, with a weak link from each team to the next. They're
// shuffled, so that the order of the file is no help.
fn chain_of_teams(team_count: Size, seed: u8, weekends: [Weekend]) -> Migration {
  var people: List<Size> = List.filled_by(5 * team_count, at => at), rng = random.new(seed)
  rng.shuffle(edit people)
  var links = List<Link>()
  for team in 0..team_count {
    for member in 1..5 {
      links.push(link(people[5 * team + member], people[5 * team], 20))
    }

    if team > 0 {
      links.push(link(people[5 * team + 1], people[5 * team - 1], 1))
    }
  }

  samples.migration(List.filled(people.size, 1), links, weekends)
}

test "a chain of teams is cut between teams, and neighbors move a week apart" {
  weekends = List.filled_by(4, week => weekend(week, 15, 15))
  plan = make_plan(chain_of_teams(12, each(1, 2, 3), weekends))
  expect plan.outages.map(outage => (outage.link.uses, outage.days)) == [(1, 7), (1, 7), (1, 7)]
}

test "a group isn't cut across a blackout that it can wait out" {
  weekends = [weekend(0, 5, 5), weekend(4, 5, 5), weekend(5, 5, 5), weekend(6, 5, 5)]
  plan = make_plan(chain_of_teams(2, 1, weekends))
  expect plan.waves.map(wave => wave.members.size) == [0, 5, 5, 0]
}

test "with weekends to spare, the plan takes the first ones" {
  weekends = List.filled_by(20, week => weekend(week, 5, 5))
  plan = make_plan(chain_of_teams(5, each(1, 2, 3), weekends))
  expect plan.waves[5..].all(wave => wave.members.is_empty()) and plan.outages.size == 4
}

test "nobody loses access if there's any plan in which nobody does" (drawn: Drawn) {
  migration = drawn.migration()
  if model.best_score(migration)?.lost_uses == 0 { expect make_plan(migration).outages.is_empty() }
}

test "groups stay whole even if they only fit one way" {
  // Largest first, the groups of 5 and 4 would share a weekend, and the last group would be cut.
  var links = List<Link>(), first = 0
  for size in [5, 4, 4, 3, 2, 2] {
    for member in 1..size { links.push(link(first, first + member, 1)) }
    first += size
  }

  expect broken_links(samples.migration([1; 20], links, [weekend(0, 10, 10), weekend(1, 10, 10)]))
    == []
}

test "large and small mailboxes are mixed, so that the move ends sooner" {
  // Largest first, two weekends would run out of bytes, and four more would be needed for tickets.
  sizes = List.filled(4, 50) + List.filled(36, 1)
  weekends = List.filled_by(12, week => weekend(week, 100, 10))
  plan = make_plan(samples.migration(sizes, [], weekends))
  expect plan.waves[..4].all(wave => wave.load == Load { bytes: 59, tickets: 10 })
}

test "a long chain is cut once between each pair of weekends" {
  links = List.filled_by(199, at => link(at, at + 1, 1))
  weekends = List.filled_by(10, week => weekend(week, 21, 21))
  expect broken_links(samples.migration([1; 200], links, weekends)).map(each => each.2)
    == List.filled(9, 7)
}
