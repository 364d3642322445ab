// Tells the search whether a set of steps can be put in an order in which each has room.
//
// Each item is handled at most once, so a move can only be held up in two ways: by an item that
// hasn't left its position, or by another move to the same position. The search never adds a step
// that collides with another, or closes a ring of moves that wait on each other. So its steps have
// an order just when every item that's in their way has a step that shifts it.

import ./candidates { Candidate, Choice, picked }
import ./layout { Listing, blockers_of, names_clashing_with, would_clash }
import ./orders {
  blockers_must_leave, collide, has_order, is_in_the_way, is_ring, is_untangled, stays,
  tangle_has_no_order, untangled_has_order, vacates, waits_for,
}
import ./rules { Draft, is_handled_by, is_workable, no_repeats, one_more_is_workable }
import ./sheet { Correction, Item, Position, Sheet, blocks }
import ./steps { Step, corrections_in }
import ./tiers { Tier, shared_with }

part proofs/room

// What a step asks of the listed positions. It gives each item and each position by its index in
// the sheet's lists.
pub data Need {
  // The item that it takes out of a position, and that position. A swap has none.
  leaver: Size?,
  from: Size? = none,
  // The items that have to leave before it has room.
  blockers: List<Size> = [],
  // Where it moves an item to, and where no other step may then move one.
  to: Size? = none,
  shuts: List<Size> = [],
}

pub fn needs_for(sheet: Sheet, steps: [Step], choices: [Choice]) -> List<Need> {
  proved require choices.size == steps.size,
    every at, choice in choices {
      choice.step == at and choice.is_for(sheet, corrections_in(steps))
    }

  claim are_needs_of(result, sheet, corrections_in(steps))

  List.filled_by(steps.size, at => Need.new(sheet, steps[at].correction, choices[at].item))
}

fn Need.new(sheet: Sheet, correction: Correction, item: Size) -> Need {
  claim if item < sheet.items.size and sheet.items[item].name == correction.item() {
    result.is_for(sheet, correction)
  }

  listings = sheet.aircraft.positions
  match correction {
    :move(name, to) => Need {
      leaver: item,
      from: listed_at(listings, sheet.items[item].position),
      blockers: blockers_of(listings, sheet.items, name, to),
      to: listed_at(listings, to),
      shuts: shut_by(listings, to),
    }
    :swap(_, _) => Need { leaver: none }
    :offload(_) => Need { leaver: item, from: listed_at(listings, sheet.items[item].position) }
  }
}

fn listed_at(listings: [Listing], position: Position) -> Size? {
  listings.find_where(listing => listing.position.is_same_as(position))
}

fn shut_by(listings: [Listing], to: Position) -> List<Size> {
  claim result.all_distinct(at => at) and every at in result { at < listings.size }
  claim every at, listing in listings {
    result.has(at) == would_clash(listings, listing.position, to)
  }

  names = names_clashing_with(listings, to)
  var shut = List<Size>()
  for at, listing in listings {
    invariant shut.all_distinct(i => i) and every i in shut { i < at }

    if listing.position.hold == to.hold and names.has(listing.position.name) { shut.push(at) }
  }

  shut
}

// What a candidate's steps ask of the listed positions. It's kept up as steps are added and taken
// back, so that a look at one more takes no longer in a long plan than in a short one.
pub type Demands {
  positions: List<Tally>,
  // For each item, the pick that takes it out of its position.
  exits: List<Size?>,
  // How many items are in a step's way, and have no exit.
  count_in_the_way: Int,
}
  claim @count_in_the_way == @positions.sum(tally => tally.count_in_the_way())

// How many steps move an item to a position, how many need it empty, and how many of the items that
// began in it have no exit.
data Tally { arrivals: Int = 0, shutting: Int = 0, staying: Int }

fn Tally.count_in_the_way(self) -> Int {
  if @shutting > 0 { @staying } else { 0 }
}

pub fn Demands.new(sheet: Sheet) -> Demands {
  claim every offers: Draft { result.are_of(sheet, offers.steps, []) }

  positions = sheet.aircraft.positions.map(listing => Tally {
    staying: sheet.items.count(item => listing.position.is_same_as(item.position)),
  })

  Demands { positions, exits: List.filled(sheet.items.size, none), count_in_the_way: 0 }
}

// Adds the needs of this pick.
pub fn Demands.add(edit self, need: Need, pick: Size) {
  proved require need.shuts.all_distinct(at => at)

  claim @follows(old self, need) and @has_exit(old self, need, pick)

  for done, at in need.shuts {
    invariant are_shut(@positions, old @positions, need.shuts[..done])

    @set(at, Tally { ..@positions[at], shutting: @positions[at].shutting + 1 })
  }

  if need.to is some(at) {
    @set(at, Tally { ..@positions[at], arrivals: @positions[at].arrivals + 1 })
  }

  if need.from is some(at) {
    @set(at, Tally { ..@positions[at], staying: @positions[at].staying - 1 })
  }

  if need.leaver is some(item) { @exits[item] = pick }
}

pub fn Demands.take_back(edit self, need: Need) {
  proved require need.shuts.all_distinct(at => at)

  claim (old self).follows(self, need) and @has_exit(old self, need, none)

  for done, at in need.shuts {
    invariant are_shut(old @positions, @positions, need.shuts[..done])

    @set(at, Tally { ..@positions[at], shutting: @positions[at].shutting - 1 })
  }

  if need.to is some(at) {
    @set(at, Tally { ..@positions[at], arrivals: @positions[at].arrivals - 1 })
  }

  if need.from is some(at) {
    @set(at, Tally { ..@positions[at], staying: @positions[at].staying + 1 })
  }

  if need.leaver is some(item) { @exits[item] = none }
}

fn Demands.set(edit self, at: Size, tally: Tally) {
  claim at < old @positions.size and @positions == (old @positions).with_item_at(at, tally)
  claim @exits == old @exits

  @count_in_the_way += tally.count_in_the_way() - @positions[at].count_in_the_way()
  @positions[at] = tally
}

// How many items would be in the way if this need was added.
fn Demands.count_in_the_way_with(self, need: Need) -> Int {
  claim if need.shuts.all_distinct(at => at) {
    result == range_list(0, @positions.size).sum(at => @way_with(need.from, need.shuts, at))
  }

  var count = @count_in_the_way - if @is_wanted(need) { 1 } else { 0 }
  proof none_shut_yet(self, need.from)
  for done, at in need.shuts {
    invariant if need.shuts.all_distinct(i => i) {
      count == range_list(0, @positions.size).sum(i => @way_with(need.from, need.shuts[..done], i))
    }

    tally = @positions[at]
    proof if need.shuts.all_distinct(i => i) { one_more_shut(self, need.from, need.shuts, done) }
    if tally.shutting <= 0 {
      count += tally.staying - if need.from == at { 1 } else { 0 }
    }
  }

  count
}

// Whether a step is waiting for the position that this one would leave.
fn Demands.is_wanted(self, need: Need) -> Bool {
  need.from is some(at) and @positions[at].shutting > 0
}

// Whether the candidate's steps have an order in which each has room.
pub fn can_make_room(candidate: Candidate) -> Bool {
  proved require is_untangled(candidate.sheet, candidate.plan())

  claim result == has_order(candidate.sheet, candidate.plan())

  proof in_the_way_is_counted(
    candidate.demands,
    candidate.sheet,
    candidate.offers,
    candidate.plan(),
  )
  proof untangled_has_order(candidate.sheet, candidate.plan())
  candidate.demands.count_in_the_way == 0
}

// Whether this choice would collide with one of the candidate's steps, or close a ring of them.
pub fn would_tangle(candidate: Candidate, choice: Choice) -> Bool {
  spec longer = candidate.plan() + [choice.correction]

  proved require is_untangled(candidate.sheet, candidate.plan())
  proved require choice.is_for(candidate.sheet, candidate.offers),
    is_workable(candidate.sheet, longer)

  claim result == not is_untangled(candidate.sheet, longer)
  claim terminates

  (demands, need) = (candidate.demands, candidate.needs[choice.step])
  proof tangle_by_tallies(candidate, choice.step)
  if need.shuts.any(at => demands.positions[at].arrivals > 0) { return true }
  if need.blockers.is_empty() or not demands.is_wanted(need) { return false }

  var seen = List.filled(demands.exits.size, false)
  chain = chain_to(candidate, choice.step, choice.step, edit seen) else {
    proof no_chain_no_ring(candidate, choice.step, seen)
    return false
  }

  proof chain_is_a_ring(candidate, choice.step, chain)
  true
}

// Looks for steps by which `pick` waits for `goal`, each waiting for the next. It marks the items
// whose exits it follows, and skips those that are marked.
fn chain_to(candidate: Candidate, goal: Size, pick: Size, edit seen: List<Bool>) -> List<Size>? {
  spec needs = candidate.needs

  proved require goal < needs.size, pick < needs.size, seen.size == candidate.sheet.items.size

  claim seen.size == old seen.size
  claim seen.count(is_seen => not is_seen) <= (old seen).count(is_seen => not is_seen)
  claim if result is some(chain) {
    is_chain(candidate, goal, pick, chain)
  } else {
    is_cleared(needs, goal, pick, seen) and has_only_cleared(candidate, goal, old seen, seen)
  }

  claim terminates
  decreases seen.count(is_seen => not is_seen)

  need = candidate.needs[pick]
  for item in need.blockers {
    // No mark is lost, which is why the recursion ends.
    invariant seen.count(is_seen => not is_seen) <= (old seen).count(is_seen => not is_seen)

    // No item that this call has marked leads to the goal.
    invariant has_only_cleared(candidate, goal, old seen, seen)

    if candidate.needs[goal].leaver == item { return [pick] }
    if seen[item] { continue }
    seen[item] = true
    exit = candidate.demands.exits[item] else continue
    proof exit_is_a_pick(candidate, item, exit)

    // allow(deep-input): it goes one level deep for each step of a plan.
    if chain_to(candidate, goal, exit, edit seen) is some(chain) { return chain + [pick] }
  }

  none
}

// Whether it's plain that the choice at this index in the tier couldn't be given room, along with
// the candidate's steps, by `count` of the later ones.
pub fn is_dead_end(candidate: Candidate, tier: Tier, at: Size, count: Size) -> Bool {
  proved require tier.has(candidate), at < tier.choices.size

  spec longer = candidate.plan() + [tier.choices[at].correction]

  proved require is_untangled(candidate.sheet, candidate.plan()),
    is_workable(candidate.sheet, longer)

  claim if result {
    is_hopeless(tier, longer, at + 1, count)
  } else {
    is_untangled(candidate.sheet, longer)
  }

  claim terminates

  (demands, choice) = (candidate.demands, tier.choices[at])
  need = candidate.needs[choice.step]
  count_in_the_way = demands.count_in_the_way_with(need)
  if count_in_the_way > count {
    proof more_in_the_way(candidate, choice.step)
    proof too_many_are_hopeless(tier, longer, at + 1, count)
    return true
  }

  if would_tangle(candidate, choice) {
    proof tangle_is_hopeless(tier, longer, at + 1, count)
    return true
  }

  // An earlier move to the same position had the same items in its way.
  if count_in_the_way == 0 or (need.to is some(to) and demands.positions[to].arrivals > 0) {
    return false
  }

  item = need.blockers.first_where(
    item => demands.exits[item] is none and not tier.has_exit_after(item, at)
  ) else return false
  proof blocker_is_in_the_way(candidate, choice.step, item)
  proof too_late_for_room(tier, longer, item, at + 1, count)
  true
}

// Whether the choice before this index was the last that would shift an item that's in the way.
pub fn has_missed_exit(candidate: Candidate, tier: Tier, at: Size) -> Bool {
  proved require tier.has(candidate)

  claim if result { is_hopeless(tier, candidate.plan(), at, tier.choices.size) }

  demands = candidate.demands
  if demands.count_in_the_way == 0 or at == 0 { return false }
  item = tier.choices[at - 1].item
  if tier.last_exits[item] != at - 1 or demands.exits[item] is not none { return false }
  need = candidate.needs[tier.choices[at - 1].step]
  if need.leaver != item or not demands.is_wanted(need) { return false }
  proof wanted_is_in_the_way(candidate, tier.choices[at - 1].step, item)
  proof too_late_for_room(tier, candidate.plan(), item, at, tier.choices.size)
  true
}

pub fn last_exits_in(needs: [Need], choices: [Choice], item_count: Size) -> List<Size?> {
  claim are_last_exits(result, needs, choices)

  var exits: List<Size?> = List.filled(item_count, none)
  for at, choice in choices {
    if needs[choice.step].leaver is some(item) { exits[item] = at }
  }

  exits
}

pub spec fn are_needs_of(needs: [Need], sheet: Sheet, offers: [Correction]) -> Bool {
  needs.size == offers.size and every at, offer in offers { needs[at].is_for(sheet, offer) }
}

pub spec fn Need.is_for(self, sheet: Sheet, correction: Correction) -> Bool {
  opaque

  listings = sheet.aircraft.positions
  (every at in @blockers { at < sheet.items.size })
    and (every at, item in sheet.items {
      (@leaver is some(leaver) and leaver == at) == vacates(correction, item.name)
        and @blockers.has(at) == blocks(sheet.aircraft, item, correction)
    })
    and @shuts.all_distinct(at => at)
    and (every at in @shuts { at < listings.size })
    and (every at, listing in listings {
      @shuts.has(at) == shuts(sheet, correction, listing.position)
        and (@to is some(to) and to == at) == goes_to(correction, listing)
        and (@from is some(from) and from == at) == leaves(sheet, correction, listing)
    })
    and (if @to is some(at) { at < listings.size })
    and if @from is some(at) { at < listings.size }
}

spec fn shuts(sheet: Sheet, correction: Correction, position: Position) -> Bool {
  correction is :move(_, to) and would_clash(sheet.aircraft.positions, position, to)
}

spec fn leaves(sheet: Sheet, correction: Correction, listing: Listing) -> Bool {
  any item in sheet.items {
    vacates(correction, item.name) and listing.position.is_same_as(item.position)
  }
}

spec fn goes_to(correction: Correction, listing: Listing) -> Bool {
  correction is :move(_, to) and listing.position.is_same_as(to)
}

// The demands are just those of this plan.
pub spec fn Demands.are_of(self, sheet: Sheet, offers: [Correction], plan: [Correction]) -> Bool {
  opaque

  @positions.size == sheet.aircraft.positions.size
    and (every at, listing in sheet.aircraft.positions {
      @positions[at].is_of(listing, sheet, plan)
    })
    and @exits.size == sheet.items.size
    and every at, item in sheet.items { is_exit_of(@exits[at], item, offers, plan) }
}

spec fn is_exit_of(exit: Size?, item: Item, offers: [Correction], plan: [Correction]) -> Bool {
  opaque

  if exit is some(pick) {
    pick < offers.size and plan.has(offers[pick]) and vacates(offers[pick], item.name)
  } else {
    stays(plan, item)
  }
}

spec fn Tally.is_of(self, listing: Listing, sheet: Sheet, plan: [Correction]) -> Bool {
  opaque

  @arrivals == plan.count(step => goes_to(step, listing))
    and @shutting == plan.count(step => shuts(sheet, step, listing.position))
    and @staying
      == sheet.items.count(item => listing.position.is_same_as(item.position) and stays(plan, item))
}

// These are the earlier tallies, once the need has been added.
pub spec fn Demands.follows(self, earlier: Demands, need: Need) -> Bool {
  opaque

  @positions.size == earlier.positions.size and every at, was in earlier.positions {
    @positions[at].arrivals == was.arrivals + (if need.to is some(to) and to == at { 1 } else { 0 })
      and @positions[at].shutting == was.shutting + (if need.shuts.has(at) { 1 } else { 0 })
      and @positions[at].staying
        == was.staying - (if need.from is some(from) and from == at { 1 } else { 0 })
  }
}

// The need's item has this exit, and the others have those that they had earlier.
pub spec fn Demands.has_exit(self, earlier: Demands, need: Need, exit: Size?) -> Bool {
  opaque

  @exits.size == earlier.exits.size and every at, was in earlier.exits {
    @exits[at] == if need.leaver is some(leaver) and leaver == at { exit } else { was }
  }
}

// No way to add up to `count` of the tier's choices, from index `first` on, gives the plan an
// order.
pub spec fn is_hopeless(tier: Tier, plan: [Correction], first: Int, count: Int) -> Bool {
  every rival: Draft {
    rest = shared_with(tier.choices, first, rival.steps)
    if rest.size <= count and is_workable(tier.start.sheet, plan + rest) {
      not has_order(tier.start.sheet, plan + rest)
    }
  }
}

// No later choice than the one that's given takes an item out of its position.
pub spec fn are_last_exits(exits: [Size?], needs: [Need], choices: [Choice]) -> Bool {
  opaque

  every at, choice in choices {
    if needs.get(choice.step) is some(need) and need.leaver is some(item) {
      exits.get(item) is some(some(last)) and at <= last
    }
  }
}
