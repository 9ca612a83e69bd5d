import random
import ./calendar { Weekend }
import ./links { Link }
import ./load { Load }
import ./mailboxes
import ./model
import ./samples {
  Amount, Case, Drawn, DrawnEarlier, DrawnPins, Position, day, essential, link, weekend,
}

// For each mailbox, the slot of the wave that lists it.
fn slots_in(plan: Plan, mailbox_count: Size) -> List<Slot> {
  List.filled_by(
    mailbox_count,
    mailbox => plan.waves.find_where(wave => wave.members.has(mailbox)) else panic("it moves"),
  )
}

// Trying every placement would hide the search's faults on small cases, so most tests turn it off.
fn search_plan(migration: Migration) -> Plan { make_plan(migration, tries: 0) }

fn broken_links(migration: Migration) -> List<(Size, Size, Int)> {
  search_plan(migration).outages.map(outage => (outage.link.user, outage.link.owner, outage.days))
}

test "groups that fit stay whole, on the earliest weekends" {
  links = [link(0, 3, 1), link(1, 4, 1), link(2, 5, 0)]
  weekends = List.filled_by(9, week => weekend(week, 100, 3))
  plan = search_plan(samples.migration([1; 7], links, weekends))
  expect plan.outages.is_empty() and plan.waves[3..].all(wave => wave.members.is_empty())
}

test "a group waits for a weekend that can take all of it" {
  weekends = [weekend(0, 2, 9), weekend(1, 2, 9), weekend(5, 3, 9)]
  plan = search_plan(samples.migration([1; 3], [link(0, 1, 1), link(1, 2, 1)], weekends))
  expect slots_in(plan, 3) == [2, 2, 2]
}

test "an oversized group is cut at its weakest link, unless that's essential" {
  weekends = [weekend(0, 3, 9), weekend(1, 3, 9)]
  others = [link(0, 1, 9), link(1, 2, 5), link(3, 4, 9)]
  expect broken_links(samples.migration([1; 5], others + [link(2, 3, 1)], weekends)) == [(2, 3, 7)]
  expect broken_links(samples.migration([1; 5], others + [essential(2, 3)], weekends))
    == [(1, 2, 7)]
}

test "there's a plan just when trying everything finds one" (drawn: Drawn) {
  migration = drawn.migration()
  plan = search_plan(migration) catch obstacle {
    expect model.best_score(migration) is none and obstacle is not :none_found
    return
  }

  expect model.keeps_rules(migration, slots_in(plan, migration.mailboxes.size))
}

// Rule 7, as far as anyone could check it by hand. It's also what makes "No weekend had enough room
// left" true.
fn expect_no_better_move(migration: Migration, plan: Plan) {
  chosen = slots_in(plan, migration.mailboxes.size)
  essential_links = migration.links.filter(each => each.is_essential)
  used_links = migration.links.filter(each => each.is_essential or each.uses > 0)
  joins = [essential_links, used_links, migration.links]
  for members in joins.flat_map(links => model.groups(chosen.size, links)) {
    for at in 0..migration.calendar.open.size {
      var moved = copy chosen
      for member in members { moved[member] = at }
      if model.keeps_rules(migration, moved) {
        expect model.loss(migration, moved) >= model.loss(migration, chosen)
      }
    }
  }
}

test "no single move would lose fewer uses, and no cut group had room to move whole" (
  drawn: Drawn,
) {
  migration = drawn.migration()
  if model.best_score(migration) is none { return }

  expect_no_better_move(migration, search_plan(migration))
}

// A larger company runs out of tries at some point that nobody chose, so this stops at many. That
// only matters where the search has missed the best plan, which drawn cases seldom show.
test "no single move is better, wherever trying every placement stops" {
  set_time_limit(120s)
  for seed in 0..4000 {
    migration = Drawn.from_seed(seed).migration()
    best = model.best_score(migration) else continue
    for tries in 0..exhausting.default_tries by 10 {
      plan = make_plan(migration, tries)
      expect_no_better_move(migration, plan)
      if score_of(migration, plan) == best { break }
    }
  }
}

// Teams of five that each share an inbox, with a weak link from each team to the next. They're
// shuffled, so that the order of the file is no help.
fn chain_of_teams(team_count: Size, seed: u8, weekends: [Weekend]) -> Migration {
  var people: List<Size> = List.filled_by(5 * team_count, at => at), rng = random.new(seed)
  rng.shuffle(edit people)
  var links = List<Link>()
  for team in 0..team_count {
    for member in 1..5 {
      links.push(link(people[5 * team + member], people[5 * team], 20))
    }

    if team > 0 {
      links.push(link(people[5 * team + 1], people[5 * team - 1], 1))
    }
  }

  samples.migration(List.filled(people.size, 1), links, weekends)
}

test "a chain of teams is cut between teams, and neighbors move a week apart" {
  weekends = List.filled_by(4, week => weekend(week, 15, 15))
  plan = search_plan(chain_of_teams(12, each(1, 2, 3), weekends))
  expect plan.outages.map(outage => (outage.link.uses, outage.days)) == [(1, 7), (1, 7), (1, 7)]
}

test "a group isn't cut across a blackout that it can wait out" {
  weekends = [weekend(0, 5, 5), weekend(4, 5, 5), weekend(5, 5, 5), weekend(6, 5, 5)]
  plan = search_plan(chain_of_teams(2, 1, weekends))
  expect plan.waves.map(wave => wave.members.size) == [0, 5, 5, 0]
}

test "a group of three waves waits out a blackout of eight weeks" {
  weekends = List.filled_by(18, at => weekend(if at < 2 { at } else { at + 8 }, 9, 3))
  plan = make_plan(samples.migration([1; 9], List.filled_by(8, at => link(at + 1, 0, 5)), weekends))
  expect plan.waves[..5].map(wave => wave.members.size) == [0, 0, 3, 3, 3]
  expect plan.outages.map(outage => outage.days) == List.filled(6, 7)
}

test "with weekends to spare, the plan takes the first ones" {
  weekends = List.filled_by(20, week => weekend(week, 5, 5))
  plan = search_plan(chain_of_teams(5, each(1, 2, 3), weekends))
  expect plan.waves[5..].all(wave => wave.members.is_empty()) and plan.outages.size == 4
}

test "nobody loses access if there's any plan in which nobody does" (drawn: Drawn) {
  migration = drawn.migration()
  best = model.best_score(migration) else return
  if best.lost_uses > 0 { return }

  outages = search_plan(migration).outages
  expect outages.all(outage => outage.link.uses == 0)
  if best.unused_weeks == 0 { expect outages.is_empty() }
}

test "groups stay whole even if they only fit one way" {
  // Largest first, the groups of 5 and 4 would share a weekend, and the last group would be cut.
  var links = List<Link>(), first = 0
  for size in [5, 4, 4, 3, 2, 2] {
    for member in 1..size { links.push(link(first, first + member, 1)) }
    first += size
  }

  expect broken_links(samples.migration([1; 20], links, [weekend(0, 10, 10), weekend(1, 10, 10)]))
    == []
}

test "large and small mailboxes are mixed, so that the move ends sooner" {
  // Largest first, two weekends would run out of bytes, and four more would be needed for tickets.
  sizes = List.filled(4, 50) + List.filled(36, 1)
  weekends = List.filled_by(12, week => weekend(week, 100, 10))
  plan = search_plan(samples.migration(sizes, [], weekends))
  expect plan.waves[..4].all(wave => wave.load == Load { bytes: 59, tickets: 10 })
}

test "a long chain is cut once between each pair of weekends" {
  links = List.filled_by(199, at => link(at, at + 1, 1))
  weekends = List.filled_by(10, week => weekend(week, 21, 21))
  expect broken_links(samples.migration([1; 200], links, weekends)).map(each => each.2)
    == List.filled(9, 7)
}

fn score_of(migration: Migration, plan: Plan) -> model.Score {
  model.score(migration, slots_in(plan, migration.mailboxes.size))
}

test "a small company gets the best plan" (drawn: Drawn) {
  migration = drawn.migration()
  best = model.best_score(migration) else return
  expect score_of(migration, make_plan(migration)) == best
}

// The drawn links are as weak as a used link can be, and the unused ones come in crowds.
test "no number of unused links outweighs a used one" (
  drawn: Drawn,
  crowds: [(Position, Position, Amount); 4],
) {
  usual = drawn.migration()
  count = usual.mailboxes.size
  if count == 0 { return }

  faint = usual.links.map(each => Link { ..each, uses: 0.01 })
  unused = crowds.flat_map(
    ((user, owner, size)) => List.filled(1 + size, link(user % count, owner % count, 0))
  )
  migration = Migration { ..usual, links: faint + unused }
  best = model.best_score(migration) else return
  expect score_of(migration, make_plan(migration)) == best
}

test "unused links never lead the search to lose more uses" (drawn: Drawn) {
  migration = drawn.migration()
  if model.best_score(migration) is none { return }

  links = migration.links.filter(each => each.is_essential or each.uses > 0)
  tidied = Migration { ..migration, links }
  expect score_of(migration, search_plan(migration)).lost_uses
    <= score_of(tidied, search_plan(tidied)).lost_uses
}

// The search alone finishes late on the first three, and loses up to 300 times too much on the
// rest.
test "a small company gets the best plan where the search misses it" {
  migration = Drawn.from_seed(each(210, 2028, 5234, 212, 437, 3947, 4262, 7229)).migration()
  expect model.best_score(migration) == score_of(migration, make_plan(migration))
}

test "trying every placement stops in time on a long calendar" {
  links = List.filled_by(15, at => link(at, at + 1, 1))
  weekends = List.filled_by(200, week => weekend(week, 2, 2))
  expect make_plan(samples.migration([1; 16], links, weekends)).outages.size == 7
}

// Of the `solvable` cases, the search's plan costs more than the best in some, and in some others
// it only finishes later. `lost` adds up its lost uses, and `least_lost` those of the best plans.
data Misses {
  solvable: Int = 0,
  cost_more: Int = 0,
  finished_later: Int = 0,
  lost: Int = 0,
  least_lost: Int = 0,
}

// The search isn't exact, so this counts its misses in the first `count` cases of a series.
fn count_misses(case_of: fn(Int) -> Case, count: Int) -> Misses {
  var misses = Misses {}
  for seed in 0..count {
    migration = case_of(seed).migration()
    best = model.best_score(migration) else continue
    found = score_of(migration, search_plan(migration))
    expect best <= found
    misses.solvable += 1
    misses.lost += found.lost_uses
    misses.least_lost += best.lost_uses
    if model.Score { ..found, last_slot: best.last_slot } != best {
      misses.cost_more += 1
    } else if found != best {
      misses.finished_later += 1
    }
  }

  misses
}

// Today, of 1,847 cases that have a plan, it breaks more than it has to in 16, losing 1.5% more
// uses in all, and finishes later in 3 more.
test "the search finds the best plan in nearly all small cases" {
  set_time_limit(120s)
  misses = count_misses(samples.first_case, 4000)
  expect misses.solvable > 1800 and misses.cost_more <= 25 and misses.finished_later <= 6
  expect 100 * misses.lost <= 103 * misses.least_lost
}

// Today it misses 8, in 1,753 cases.
test "the search finds the best replan in nearly all small cases" {
  set_time_limit(120s)
  misses = count_misses(samples.replan_case, 4000)
  expect misses.solvable > 1700 and misses.cost_more + misses.finished_later <= 12
}

// Today it misses 6, in 1,286 cases.
test "the search finds the best plan around the pins in nearly all small cases" {
  set_time_limit(120s)
  misses = count_misses(samples.pinned_case, 6000)
  expect misses.solvable > 1250 and misses.cost_more + misses.finished_later <= 12
}

// A company that's built around a good plan, which is returned with it. Teams share an inbox, and
// have weak links to teams on their own weekend or the one before. Limits have a tenth to spare.
fn company_with_plan(seed: Int) -> (Migration, List<Slot>) {
  var rng = random.new(seed), links = List<Link>(), inboxes = List<Size>()
  var sizes = List.filled(120, 0), slot_of: List<Slot> = List.filled(120, 0)
  var people: List<Size> = List.filled_by(120, at => at)
  rng.shuffle(edit people)
  for team, members in people.chunks(5).list() {
    for member in members {
      (sizes[member], slot_of[member]) = (rng.between(1, 9), team / 4)
      if member != members[0] { links.push(link(member, members[0], rng.between(5, 30))) }
    }

    for _ in 0..2 {
      inbox = rng.choice(inboxes.last_items(4)) else break
      links.push(link(members[rng.below(5)], inbox, rng.between(1, 3)))
    }

    inboxes.push(members[0])
  }

  most = people.chunks(20).map(wave => wave.sum(member => sizes[member])).max() else 0
  weekends = List.filled_by(8, week => weekend(week, most + most / 10, 22))
  (samples.migration(sizes, links, weekends), slot_of)
}

// These are too large to try every plan. Today the search loses 78% of what the known plans do.
test "for 120 mailboxes, the search beats the plan that the company was built around" {
  set_time_limit(120s)
  var lost = 0, known_lost = 0
  for seed in 0..6 {
    (migration, known) = company_with_plan(seed)
    expect model.keeps_rules(migration, known)

    found = score_of(migration, search_plan(migration))
    expect found <= model.score(migration, known)
    lost += found.lost_uses
    known_lost += model.score(migration, known).lost_uses
  }

  expect 100 * lost <= 85 * known_lost
}

// It gets the best plan, or a refusal if there's none. The search alone finds a plan too.
fn check_best(migration: Migration) {
  best = model.best_score(migration) else {
    expect make_plan(migration) fails Obstacle(obstacle) and obstacle is not :none_found
    return
  }

  plan = make_plan(migration)
  expect model.keeps_rules(migration, plan.slot_of) and score_of(migration, plan) == best
  if model.announced_plan(migration) is some(announced) { expect plan.slot_of == announced }
  expect model.keeps_rules(migration, search_plan(migration).slot_of)
}

test "what's left of a small company gets the best plan" (drawn: Drawn, earlier: DrawnEarlier) {
  check_best(drawn.replan(earlier))
}

test "what's left of a small company gets the best plan, in cases that don't change" {
  set_time_limit(120s)
  for seed in 0..3000 { check_best(samples.replan_case(seed).migration()) }
}

test "8 mailboxes get the best plan, however many have moved" (drawn: Drawn, uses: [Amount; 20]) {
  usual = drawn.migration()
  count = usual.mailboxes.size
  if count == 0 { return }

  moved = samples.migration([9; 20], [], []).mailboxes
  links = usual.links + List.filled_by(20, at => link(at % count, count + at, uses[at] / 4))
  first = Migration { ..usual, mailboxes: usual.mailboxes + moved, links }
  statuses: List<mailboxes.Status> =
    List.filled_by(count + 20, at => if at < count { :new } else { :moved(day(-7 - 7 * (at % 2))) })
  check_best(samples.replan(first, drawn.offered(), statuses))
}

test "a group is cut sooner than have it wait, if part of it uses a moved mailbox" {
  weekends = [weekend(1, 1, 9), weekend(2, 2, 9)]
  first = samples.migration([1; 3], [link(1, 0, 9), link(2, 1, 1)], weekends)
  plan = search_plan(samples.replan(first, weekends, [:moved(day(0)), :new, :new]))
  expect plan.slot_of == [0, 1, 2]
}

test "no weekend is needed if everything has moved, whatever the links now say" {
  first = samples.migration([5, 5], [essential(0, 1)], [])
  plan = make_plan(samples.replan(first, [], [:moved(day(7)), :moved(day(0))]))
  expect plan.slot_of == [1, 0] and plan.outages.is_empty()
}

// Mailbox 2 is new, so the announced dates may change. Mailbox 0 only fits the first weekend.
test "a date is changed to save more than 10 uses, and not to save 10 or an unused link" {
  weekends = [weekend(0, 9, 9), weekend(1, 1, 9)]
  (uses, expected) = each((1000, 1), (1001, 0))
  used = Link { user: 1, owner: 0, uses: links.UsesPerWeek.units(uses) }
  first = samples.migration([5, 1, 1], [used, link(1, 0, 0)], weekends)
  migration = samples.replan(first, weekends, [:announced(day(0)), :announced(day(7)), :new])
  expect search_plan(migration).slot_of == [0, expected, 0]
}

// Every ticket is needed, and nearly every byte. Starting from these dates, the search gives up.
test "announced dates don't cost a tight company its plan" {
  set_time_limit(120s)
  sizes = [
    16, 53, 15, 54, 36, 17, 60, 56, 26, 36, 30, 47, 45, 36, 34, 41, 22, 38, 43, 24, 25, 18, 26, 45,
  ]
  tickets = [1, 1, 1, 3, 1, 4, 2, 3, 3, 3, 4, 2, 1, 4, 2, 4, 1, 1, 1, 1, 2, 4, 1, 4]
  limits = [(165, 5), (169, 9), (101, 8), (149, 14), (115, 7), (147, 11)]
  weekends = List.filled_by(limits.size, week => weekend(week, limits[week].0, limits[week].1))
  var first = samples.migration(sizes, [], weekends)
  for at, edit mailbox in first.mailboxes { mailbox.load.tickets = tickets[at] }
  expect model.keeps_rules(first, make_plan(first).slot_of)

  statuses = List.filled(sizes.size, mailboxes.Status.announced(day(0)))
  migration = samples.replan(first, weekends, statuses)
  expect model.keeps_rules(migration, make_plan(migration).slot_of)
}

test "if every announced date is withdrawn, the plan is the one that a first run gives" {
  set_time_limit(120s)
  for seed in 0..1000 {
    drawn = Drawn.from_seed(seed)
    first = drawn.migration()
    if model.best_score(first) is none { continue }

    statuses = List.filled(first.mailboxes.size, mailboxes.Status.announced(day(-7)))
    postponed = samples.replan(first, drawn.offered(), statuses)
    expect search_plan(postponed).slot_of == search_plan(first).slot_of
  }
}

test "a small company gets the best plan that keeps its pins" (
  drawn: Drawn,
  earlier: DrawnEarlier?,
  pins: DrawnPins,
) {
  check_best(Case { drawn, earlier, pins }.migration())
}

test "a small company gets the best plan that keeps its pins, in cases that don't change" {
  set_time_limit(120s)
  for seed in 0..6000 { check_best(samples.pinned_case(seed).migration()) }
}

test "no single move around the pins would lose fewer uses" (drawn: Drawn, pins: DrawnPins) {
  migration = Case { drawn, pins }.migration()
  if model.best_score(migration) is none { return }

  expect_no_better_move(migration, search_plan(migration))
}

test "8 mailboxes get the best plan, however many others are pinned" (
  drawn: Drawn,
  uses: [Amount; 20],
) {
  usual = drawn.migration()
  (count, open) = (usual.mailboxes.size, usual.calendar.open)
  if count == 0 or open.is_empty() { return }

  // They come first, so that the model doesn't try them for each plan.
  pinned = List.filled_by(20, at => mailboxes.Mailbox {
    name: "p{at}",
    load: Load {},
    pin: open[at % open.size].saturday,
  })

  links = usual.links.map(each => Link { ..each, user: each.user + 20, owner: each.owner + 20 })
    + List.filled_by(20, at => link(20 + at % count, at, uses[at] / 4))
  check_best(Migration { ..usual, mailboxes: pinned + usual.mailboxes, links })
}

test "a pin holds whoever essential links join to it, whatever that loses" {
  links = [essential(0, 1), essential(2, 1), link(2, 3, 900)]
  first = samples.migration([1; 4], links, [weekend(0, 9, 9), weekend(50, 9, 9)])
  expect make_plan(samples.pinned(first, [(0, 0), (3, 50)])).slot_of == [0, 0, 0, 1]
  expect make_plan(samples.pinned(first, [(0, 0), (2, 50)])) fails :pins(:torn(_))
}

test "pins may fill a weekend to the byte, and no further" {
  first = samples.migration([5, 5, 1], [], [weekend(0, 10, 9), weekend(1, 10, 9)])
  expect make_plan(samples.pinned(first, [(0, 0), (1, 0)])).slot_of == [0, 0, 1]
  expect make_plan(samples.pinned(first, [(0, 1), (1, 1), (2, 1)])) fails :pins(:overfull(_))
}

test "with a tenth of 120 mailboxes pinned as in a known plan, the search does no worse" {
  set_time_limit(120s)
  for seed in 0..6 {
    (unpinned, known) = company_with_plan(seed)
    pins: List<(Size, Int)> = List.filled_by(12, at => (at, known[at]))
    migration = samples.pinned(unpinned, pins)
    expect score_of(migration, search_plan(migration)) <= model.score(migration, known)
  }
}

// Too many mailboxes to try every plan, on weekends that differ, have gaps and are more than
// enough. Some companies have pins, finished moves or announced dates. Mailbox 0 is new, and often
// used.
fn company_with_spare_weekends(seed: Int) -> Migration {
  var rng = random.new(seed), weekends = List<Weekend>(), week = 0
  count = rng.between(9, 14)
  is_even = rng.chance(0.3)
  for _ in 0..10 {
    weekends.push(weekend(week, 12, if is_even { 4 } else { rng.between(2, 5) }))
    week += if rng.chance(0.2) { rng.between(2, 9) } else { 1 }
  }

  links = List.filled_by(count - 1, at => {
    owner = if rng.chance(0.6) { 0 } else { rng.below(at + 1) }
    link(at + 1, owner, rng.below(9))
  })

  var first = samples.migration(List.filled_by(count, _ => rng.between(1, 4)), links, weekends)
  if rng.chance(0.3) {
    for at in 1..=rng.between(1, 2) { first.mailboxes[at].pin = weekends[rng.below(10)].saturday }
  }

  if rng.chance(0.6) { return first }

  statuses: List<mailboxes.Status> = List.filled_by(count, at => match rng.below(8) {
    0 if at > 0 => :moved(day(-7))
    1 | 2 if at > 0 => :announced(weekends[rng.below(10)].saturday)
    else => :new
  })

  samples.replan(first, weekends, statuses)
}

// Rule 10, on the dates of the waves.
fn check_dates(migration: Migration) {
  plan = search_plan(migration)
  expect model.best_score_of_waves(migration, plan.slot_of) == score_of(migration, plan)
  if not migration.is_replan { expect_no_better_move(migration, plan) }
}

test "no plan would be better with the same waves on other weekends" (seed: Int) {
  set_time_limit(120s)
  check_dates(company_with_spare_weekends(seed))
}

test "no plan would be better with the same waves on other weekends, in cases that don't change" {
  set_time_limit(120s)
  for seed in 0..400 { check_dates(company_with_spare_weekends(seed)) }
}
