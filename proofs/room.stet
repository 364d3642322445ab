part of room

// These are the earlier tallies, with one more step shutting each of these positions.
spec fn are_shut(tallies: [Tally], earlier: [Tally], shut: [Size]) -> Bool {
  tallies.size == earlier.size and every at, was in earlier {
    tallies[at].arrivals == was.arrivals
      and tallies[at].staying == was.staying
      and tallies[at].shutting == was.shutting + if shut.has(at) { 1 } else { 0 }
  }
}

// Adding a step's needs takes the demands from one plan to the next.
pub proof fn one_more_need(
  sheet: Sheet,
  offers: [Correction],
  plan: [Correction],
  pick: Size,
  need: Need,
  before: Demands,
  after: Demands,
) {
  require pick < offers.size, need.is_for(sheet, offers[pick])

  spec longer = plan + [offers[pick]]

  require is_workable(sheet, longer)
  require before.are_of(sheet, offers, plan),
    after.follows(before, need),
    after.has_exit(before, need, pick)

  claim after.are_of(sheet, offers, longer)

  prove every at, listing in sheet.aircraft.positions {
    after.positions[at].is_of(listing, sheet, longer)
  } by {
    one_more_in_tally(sheet, plan, offers[pick], listing, before.positions[at], after.positions[at])
  }
}

// And taking them back undoes that.
pub proof fn one_less_need(
  sheet: Sheet,
  offers: [Correction],
  plan: [Correction],
  pick: Size,
  need: Need,
  before: Demands,
  after: Demands,
) {
  require pick < offers.size, need.is_for(sheet, offers[pick])

  spec longer = plan + [offers[pick]]

  require is_workable(sheet, longer)
  require after.are_of(sheet, offers, longer),
    after.follows(before, need),
    before.has_exit(after, need, none)

  claim before.are_of(sheet, offers, plan)

  prove every at, listing in sheet.aircraft.positions {
    before.positions[at].is_of(listing, sheet, plan)
  } by {
    one_more_in_tally(sheet, plan, offers[pick], listing, before.positions[at], after.positions[at])
  }
}

pub proof fn demands_ignore_order(
  demands: Demands,
  sheet: Sheet,
  offers: [Correction],
  a: [Correction],
  b: [Correction],
) {
  require is_permutation(a, b), demands.are_of(sheet, offers, a)

  claim demands.are_of(sheet, offers, b)

  unfold demands.are_of(sheet, offers, a)
  prove every item in sheet.items { stays(a, item) == stays(b, item) }

  prove every at, item in sheet.items { is_exit_of(demands.exits[at], item, offers, b) }
}

proof fn one_more_in_tally(
  sheet: Sheet,
  plan: [Correction],
  next: Correction,
  listing: Listing,
  before: Tally,
  after: Tally,
) {
  require not is_handled_by(plan, next.item())
  require after.arrivals == before.arrivals + if goes_to(next, listing) { 1 } else { 0 }
  require after.shutting
    == before.shutting + if shuts(sheet, next, listing.position) { 1 } else { 0 }
  require after.staying == before.staying - if leaves(sheet, next, listing) { 1 } else { 0 }

  claim before.is_of(listing, sheet, plan) == after.is_of(listing, sheet, plan + [next])

  one_fewer_stays(sheet.items, plan, next, listing)
}

proof fn one_fewer_stays(items: [Item], plan: [Correction], next: Correction, listing: Listing) {
  require items.all_distinct(item => item.name), not is_handled_by(plan, next.item())

  spec does_leave = any item in items {
    vacates(next, item.name) and listing.position.is_same_as(item.position)
  }

  claim items.count(
    item => listing.position.is_same_as(item.position) and stays(plan + [next], item)
  )
    == items.count(item => listing.position.is_same_as(item.position) and stays(plan, item))
      - if does_leave { 1 } else { 0 }

  if items.last() is some(last) {
    one_fewer_stays(items[..items.size - 1], plan, next, listing)
  }
}

// An item that stays is in the way just if a step needs its position empty.
proof fn in_the_way_by_listing(sheet: Sheet, plan: [Correction], item: Item) {
  claim if is_in_the_way(sheet, plan, item) { is_in_any(item, sheet.aircraft.positions) }
  claim every listing in sheet.aircraft.positions {
    if listing.position.is_same_as(item.position) {
      is_in_the_way(sheet, plan, item)
        == (stays(plan, item) and any step in plan { shuts(sheet, step, listing.position) })
    }
  }
}

spec fn is_in_any(item: Item, listings: [Listing]) -> Bool {
  any listing in listings { listing.position.is_same_as(item.position) }
}

spec fn in_the_way_at(listing: Listing, sheet: Sheet, plan: [Correction]) -> Int {
  opaque

  sheet.items.count(
    item => listing.position.is_same_as(item.position) and is_in_the_way(sheet, plan, item)
  )
}

proof fn listing_is_counted(listing: Listing, sheet: Sheet, plan: [Correction]) {
  require sheet.aircraft.positions.has(listing)

  spec is_shut = plan.count(step => shuts(sheet, step, listing.position)) > 0
  spec staying =
    sheet.items.count(item => listing.position.is_same_as(item.position) and stays(plan, item))

  claim in_the_way_at(listing, sheet, plan) == if is_shut { staying } else { 0 }

  prove every item in sheet.items {
    if listing.position.is_same_as(item.position) {
      is_in_the_way(sheet, plan, item) == (stays(plan, item) and is_shut)
    }
  }
}

proof fn positions_are_counted(counts: [Int], sheet: Sheet, plan: [Correction]) {
  spec listings = sheet.aircraft.positions

  require counts.size == listings.size,
    every at, listing in listings { counts[at] == in_the_way_at(listing, sheet, plan) }

  claim counts.sum() == sheet.items.count(item => is_in_the_way(sheet, plan, item))

  first_positions_are_counted(counts, sheet, plan, counts.size)
}

proof fn first_positions_are_counted(counts: [Int], sheet: Sheet, plan: [Correction], count: Int) {
  spec listings = sheet.aircraft.positions

  require 0 <= count <= listings.size, counts.size == listings.size
  require every at, listing in listings { counts[at] == in_the_way_at(listing, sheet, plan) }

  claim counts[..count].sum() == sheet.items.count(
    item => is_in_any(item, listings[..count]) and is_in_the_way(sheet, plan, item)
  )

  if count > 0 {
    listing = listings[count - 1]
    first_positions_are_counted(counts, sheet, plan, count - 1)

    // No position is listed twice, so no item is counted twice.
    prove every i in 0..count - 1 { not listings[i].position.is_same_as(listing.position) }
  }
}

proof fn in_the_way_is_counted(
  demands: Demands,
  sheet: Sheet,
  offers: [Correction],
  plan: [Correction],
) {
  require demands.are_of(sheet, offers, plan)

  claim demands.count_in_the_way == sheet.items.count(item => is_in_the_way(sheet, plan, item))

  counts = demands.positions.map(tally => tally.count_in_the_way())
  prove every at, listing in sheet.aircraft.positions {
    counts[at] == in_the_way_at(listing, sheet, plan)
  } by {
    listing_is_counted(listing, sheet, plan)
  }

  positions_are_counted(counts, sheet, plan)
}

spec fn has_collision(sheet: Sheet, plan: [Correction], next: Correction) -> Bool {
  any step in plan { collide(sheet.aircraft, step, next) }
}

spec fn has_no_ring(sheet: Sheet, plan: [Correction]) -> Bool {
  every ring: Draft { not is_ring(sheet, plan, ring.steps) }
}

proof fn no_ring_in(sheet: Sheet, plan: [Correction], steps: [Correction]) {
  require is_untangled(sheet, plan)

  claim not is_ring(sheet, plan, steps)
}

// A ring can't do without the new step, so that step waits for another, and another waits for it.
proof fn ring_needs_the_next(
  sheet: Sheet,
  plan: [Correction],
  next: Correction,
  ring: [Correction],
) {
  require is_untangled(sheet, plan), is_ring(sheet, plan + [next], ring)

  claim any other in ring { waits_for(sheet, next, other) }
  claim any step in plan { waits_for(sheet, step, next) }

  prove not waits_for(sheet, next, next)

  no_ring_in(sheet, plan, ring)
  prove ring.has(next)
  rest = ring.filter(step => step != next)
  prove rest.size > 0 and every step in rest { plan.has(step) }
  no_ring_in(sheet, plan, rest)
}

// What the tallies alone show of one more step.
proof fn tangle_by_tallies(candidate: Candidate, pick: Size) {
  spec (sheet, plan, demands) = (candidate.sheet, candidate.plan(), candidate.demands)

  require pick < candidate.offers.size

  spec (next, need) = (candidate.offers[pick], candidate.needs[pick])

  require is_untangled(sheet, plan), is_workable(sheet, plan + [next])

  claim demands.exits.size == sheet.items.size
  claim every at in need.shuts { at < demands.positions.size }
  claim is_untangled(sheet, plan + [next])
    == (has_no_ring(sheet, plan + [next])
      and every at in need.shuts { demands.positions[at].arrivals <= 0 })
  claim if need.blockers.is_empty() or not demands.wants(need) { has_no_ring(sheet, plan + [next]) }

  collision_by_tallies(demands, sheet, candidate.offers, plan, next, need)
  if need.blockers.is_empty() or not demands.wants(need) {
    prove every ring: Draft { not is_ring(sheet, plan + [next], ring.steps) } by {
      ring_needs_the_next(sheet, plan, next, ring.steps)
      prove every other in ring.steps {
        not (need.blockers.is_empty() and waits_for(sheet, next, other))
      }

      if plan.first_where(step => waits_for(sheet, step, next)) is some(step) {
        waiting_shuts(demands, sheet, candidate.offers, plan, step, next, need)
      }
    }
  }
}

spec fn Demands.wants(self, need: Need) -> Bool {
  need.from is some(at) and @positions.get(at) is some(tally) and tally.shutting > 0
}

proof fn collision_by_tallies(
  demands: Demands,
  sheet: Sheet,
  offers: [Correction],
  plan: [Correction],
  next: Correction,
  need: Need,
) {
  require demands.are_of(sheet, offers, plan), need.is_for(sheet, next)

  claim every at in need.shuts { at < demands.positions.size }
  claim has_collision(sheet, plan, next)
    == any at in need.shuts { demands.positions[at].arrivals > 0 }

  listings = sheet.aircraft.positions

  prove every step in plan {
    collide(sheet.aircraft, step, next) == any listing in listings {
      goes_to(step, listing) and shuts(sheet, next, listing.position)
    }
  }
}

proof fn waiting_shuts(
  demands: Demands,
  sheet: Sheet,
  offers: [Correction],
  plan: [Correction],
  step: Correction,
  next: Correction,
  need: Need,
) {
  require demands.are_of(sheet, offers, plan), need.is_for(sheet, next)
  require plan.has(step), waits_for(sheet, step, next)

  claim demands.wants(need)

  unfold demands.are_of(sheet, offers, plan)
  if sheet.items.first_where(
    item => blocks(sheet.aircraft, item, step) and vacates(next, item.name)
  ) is some(item) and step is :move(_, to) {
    if sheet.aircraft.positions.find_where(listing => listing.position.is_same_as(item.position))
        is some(at) {
      listing = sheet.aircraft.positions[at]
      prove leaves(sheet, next, listing) and shuts(sheet, step, listing.position)
    }
  }
}

// The first pick has the second's item in its way.
spec fn waits(needs: [Need], pick: Size, other: Size) -> Bool {
  needs.get(pick) is some(need)
    and needs.get(other) is some(its)
    and its.leaver is some(item)
    and need.blockers.has(item)
}

// The chain is `pick` and some of the candidate's, and each waits for another or for the goal.
spec fn is_chain(candidate: Candidate, goal: Size, pick: Size, chain: [Size]) -> Bool {
  chain.has(pick) and every link in chain {
    (link == pick or is_picked(candidate, link))
      and (waits(candidate.needs, link, goal)
        or any other in chain { waits(candidate.needs, link, other) })
  }
}

spec fn is_picked(candidate: Candidate, pick: Size) -> Bool {
  opaque

  candidate.offers.get(pick) is some(step) and candidate.plan().has(step)
}

// All that's in the pick's way is marked, and none of it is the goal's item.
spec fn is_cleared(needs: [Need], goal: Size, pick: Size, seen: [Bool]) -> Bool {
  needs.get(pick) is some(need)
    and needs.get(goal) is some(its)
    and every item in need.blockers { seen.get(item) == true and its.leaver != item }
}

// No mark has gone, and the exit of each item with a new one is cleared.
spec fn has_only_cleared(candidate: Candidate, goal: Size, before: [Bool], seen: [Bool]) -> Bool {
  seen.size == before.size and every at, was_seen in before {
    if was_seen {
      seen[at]
    } else if seen[at] and candidate.demands.exits.get(at) is some(some(exit)) {
      is_cleared(candidate.needs, goal, exit, seen)
    } else {
      true
    }
  }
}

proof fn exit_is_a_pick(candidate: Candidate, item: Size, exit: Size) {
  require candidate.demands.exits.get(item) is some(some(found)) and found == exit

  claim exit < candidate.needs.size
    and is_picked(candidate, exit)
    and candidate.needs[exit].leaver == item
}

proof fn waiting_by_needs(
  sheet: Sheet,
  offers: [Correction],
  needs: [Need],
  pick: Size,
  other: Size,
) {
  require are_needs_of(needs, sheet, offers), waits(needs, pick, other)

  claim waits_for(sheet, offers[pick], offers[other])
}

proof fn chain_is_a_ring(candidate: Candidate, pick: Size, chain: [Size]) {
  spec (sheet, offers, needs) = (candidate.sheet, candidate.offers, candidate.needs)

  require pick < offers.size, is_chain(candidate, pick, pick, chain)

  claim not has_no_ring(sheet, candidate.plan() + [offers[pick]])

  prove every link in chain {
    link < offers.size and (candidate.plan() + [offers[pick]]).has(offers[link])
  }

  prove every link in chain {
    any other in chain { waits_for(sheet, offers[link], offers[other]) }
  } by {
    if chain.first_where(other => waits(needs, link, other)) is some(other) {
      waiting_by_needs(sheet, offers, needs, link, other)
    }
  }

  prove is_ring(sheet, candidate.plan() + [offers[pick]], picked(offers, chain))
}

// The step is the exit of a marked item.
spec fn is_marked(candidate: Candidate, seen: [Bool], step: Correction) -> Bool {
  opaque

  candidate.plan().has(step)
    and any at, item in candidate.sheet.items { seen.get(at) == true and vacates(step, item.name) }
}

// The exit of each marked item is cleared.
spec fn is_closed(candidate: Candidate, goal: Size, seen: [Bool]) -> Bool {
  every at, is_seen in seen {
    if is_seen and candidate.demands.exits.get(at) is some(some(exit)) {
      is_cleared(candidate.needs, goal, exit, seen)
    }
  }
}

proof fn cleared_waits_for_marked(
  candidate: Candidate,
  goal: Size,
  pick: Size,
  seen: [Bool],
  other: Correction,
) {
  spec (sheet, offers, needs) = (candidate.sheet, candidate.offers, candidate.needs)

  require goal < offers.size, pick < offers.size, is_cleared(needs, goal, pick, seen)
  require (candidate.plan() + [offers[goal]]).has(other), waits_for(sheet, offers[pick], other)

  claim is_marked(candidate, seen, other)

  unfold needs[pick].is_for(sheet, offers[pick])
}

proof fn marked_waits_for_marked(
  candidate: Candidate,
  goal: Size,
  seen: [Bool],
  step: Correction,
  other: Correction,
) {
  spec (sheet, offers) = (candidate.sheet, candidate.offers)

  require goal < offers.size, seen.size == sheet.items.size, is_closed(candidate, goal, seen)
  require is_marked(candidate, seen, step)
  require (candidate.plan() + [offers[goal]]).has(other), waits_for(sheet, step, other)

  claim is_marked(candidate, seen, other)

  prove every at, item in sheet.items {
    if seen[at] and vacates(step, item.name) { is_marked(candidate, seen, other) }
  } by {
    prove is_exit_of(candidate.demands.exits[at], item, offers, candidate.plan())
    if candidate.demands.exits[at] is some(exit) {
      cleared_waits_for_marked(candidate, goal, exit, seen, other)
    }
  }
}

// A ring would go from the new step into the marked ones and stay there, and they had no ring.
proof fn no_chain_no_ring(candidate: Candidate, pick: Size, seen: [Bool]) {
  spec (sheet, offers, plan) = (candidate.sheet, candidate.offers, candidate.plan())

  require pick < offers.size, seen.size == sheet.items.size, is_untangled(sheet, plan)
  require is_cleared(candidate.needs, pick, pick, seen), is_closed(candidate, pick, seen)

  claim has_no_ring(sheet, plan + [offers[pick]])

  prove every ring: Draft { not is_ring(sheet, plan + [offers[pick]], ring.steps) } by {
    ring_needs_the_next(sheet, plan, offers[pick], ring.steps)
    marked = ring.steps.filter(step => is_marked(candidate, seen, step))
    if ring.steps.first_where(other => waits_for(sheet, offers[pick], other)) is some(other) {
      cleared_waits_for_marked(candidate, pick, pick, seen, other)
      prove marked.has(other)
    }

    prove every step in marked {
      plan.has(step) and any other in marked { waits_for(sheet, step, other) }
    } by {
      if ring.steps.first_where(other => waits_for(sheet, step, other)) is some(other) {
        marked_waits_for_marked(candidate, pick, seen, step, other)
      }
    }

    no_ring_in(sheet, plan, marked)
  }
}

proof fn tangle_is_hopeless(tier: Tier, plan: [Correction], first: Int, count: Int) {
  require not is_untangled(tier.start.sheet, plan)

  claim is_hopeless(tier, plan, first, count)

  prove every rival: Draft {
    rest = shared_with(tier.choices, first, rival.steps)
    not (is_workable(tier.start.sheet, plan + rest) and has_order(tier.start.sheet, plan + rest))
  } by {
    tangle_has_no_order(
      tier.start.sheet,
      plan,
      plan + shared_with(tier.choices, first, rival.steps),
    )
  }
}

proof fn rest_clears_the_way(item: Item, sheet: Sheet, plan: [Correction], rest: [Correction]) {
  require sheet.items.has(item), is_in_the_way(sheet, plan, item), has_order(sheet, plan + rest)

  claim any step in rest { vacates(step, item.name) }

  if plan.first_where(step => blocks(sheet.aircraft, item, step)) is some(step) {
    blockers_must_leave(sheet, plan + rest, step, item)
  }
}

// How many items in this position would be in the way, with one gone from `from` and these shut.
spec fn Demands.way_with(self, from: Size?, shut: [Size], at: Int) -> Int {
  tally = @positions.get(at) else return 0
  staying = tally.staying - if from is some(left) and left == at { 1 } else { 0 }
  if tally.shutting > 0 or shut.has(at) { staying } else { 0 }
}

proof fn none_shut_yet(demands: Demands, from: Size?) {
  spec size = demands.positions.size

  claim range_list(0, size).sum(at => demands.way_with(from, [], at))
    == demands.count_in_the_way
      - if from is some(at) and at < size and demands.positions[at].shutting > 0 { 1 } else { 0 }
}

proof fn one_more_shut(demands: Demands, from: Size?, shut: [Size], done: Int) {
  spec size = demands.positions.size

  require shut.all_distinct(at => at), 0 <= done < shut.size, shut[done] < size

  claim range_list(0, size).sum(at => demands.way_with(from, shut[..done + 1], at))
    == range_list(0, size).sum(at => demands.way_with(from, shut[..done], at))
      + if demands.positions[shut[done]].shutting > 0 {
        0
      } else {
        demands.way_with(from, shut, shut[done])
      }
}

proof fn more_in_the_way(candidate: Candidate, pick: Size) {
  spec (sheet, offers, plan, demands) =
    (candidate.sheet, candidate.offers, candidate.plan(), candidate.demands)

  require pick < offers.size

  spec (longer, need) = (plan + [offers[pick]], candidate.needs[pick])

  require is_workable(sheet, longer)

  claim need.shuts.all_distinct(at => at)
  claim range_list(0, demands.positions.size).sum(at => demands.way_with(need.from, need.shuts, at))
    == sheet.items.count(item => is_in_the_way(sheet, longer, item))

  unfold need.is_for(sheet, offers[pick])
  unfold demands.are_of(sheet, offers, plan)
  counts =
    range_list(0, demands.positions.size).map(at => demands.way_with(need.from, need.shuts, at))
  prove every at, listing in sheet.aircraft.positions {
    counts[at] == in_the_way_at(listing, sheet, longer)
  } by {
    one_fewer_stays(sheet.items, plan, offers[pick], listing)
    listing_is_counted(listing, sheet, longer)
  }

  positions_are_counted(counts, sheet, longer)
}

proof fn too_many_are_hopeless(tier: Tier, plan: [Correction], first: Int, count: Int) {
  spec sheet = tier.start.sheet

  require sheet.items.count(item => is_in_the_way(sheet, plan, item)) > count

  claim is_hopeless(tier, plan, first, count)

  prove every rival: Draft {
    rest = shared_with(tier.choices, first, rival.steps)
    rest.size > count or not has_order(sheet, plan + rest)
  } by {
    each_needs_a_step(sheet, plan, shared_with(tier.choices, first, rival.steps))
  }
}

// A step only takes one item out of its position.
proof fn each_needs_a_step(sheet: Sheet, plan: [Correction], rest: [Correction]) {
  require has_order(sheet, plan + rest)

  claim sheet.items.count(item => is_in_the_way(sheet, plan, item)) <= rest.size

  items = sheet.items.filter(item => is_in_the_way(sheet, plan, item))
  prove every item in items { rest.map(step => step.item()).has(item.name) } by {
    rest_clears_the_way(item, sheet, plan, rest)
  }

  pigeonhole(items, item => item.name, rest.map(step => step.item()))
}

proof fn blocker_is_in_the_way(candidate: Candidate, pick: Size, item: Size) {
  spec (sheet, offers, plan) = (candidate.sheet, candidate.offers, candidate.plan())

  require pick < offers.size, candidate.needs[pick].blockers.has(item)
  require candidate.demands.exits.get(item) is some(none)

  claim item < sheet.items.size and is_in_the_way(sheet, plan + [offers[pick]], sheet.items[item])
}

proof fn wanted_is_in_the_way(candidate: Candidate, pick: Size, item: Size) {
  spec (sheet, offers, plan, demands) =
    (candidate.sheet, candidate.offers, candidate.plan(), candidate.demands)

  require pick < offers.size,
    candidate.needs[pick].leaver == item,
    demands.exits.get(item) is some(none)
  require demands.wants(candidate.needs[pick])

  claim item < sheet.items.size and is_in_the_way(sheet, plan, sheet.items[item])

  unfold candidate.needs[pick].is_for(sheet, offers[pick])
  unfold demands.are_of(sheet, offers, plan)
  if candidate.needs[pick].from is some(at) {
    listing = sheet.aircraft.positions[at]
    unfold demands.positions[at].is_of(listing, sheet, plan)
    in_the_way_by_listing(sheet, plan, sheet.items[item])
  }
}

proof fn too_late_for_room(tier: Tier, plan: [Correction], item: Size, first: Int, count: Int) {
  spec sheet = tier.start.sheet

  require item < sheet.items.size, is_in_the_way(sheet, plan, sheet.items[item]), 0 <= first
  require not (tier.last_exits.get(item) is some(some(last)) and first <= last)

  claim is_hopeless(tier, plan, first, count)

  prove every rival: Draft {
    not has_order(sheet, plan + shared_with(tier.choices, first, rival.steps))
  } by {
    rest_clears_the_way(
      sheet.items[item],
      sheet,
      plan,
      shared_with(tier.choices, first, rival.steps),
    )
    exit_is_later(tier, item, first, rival.steps)
  }
}

proof fn exit_is_later(tier: Tier, item: Size, at: Int, rival: [Correction]) {
  spec sheet = tier.start.sheet

  require item < sheet.items.size, 0 <= at
  require any step in shared_with(tier.choices, at, rival) { vacates(step, sheet.items[item].name) }
  decreases tier.choices.size - at

  claim tier.last_exits.get(item) is some(some(last)) and at <= last

  if not vacates(tier.choices[at].correction, sheet.items[item].name) {
    exit_is_later(tier, item, at + 1, rival)
  }
}
