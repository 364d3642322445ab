// Tells the search whether a set of steps can be put in an order in which each has room.
//
// Each item is handled at most once, so a move can only be held up in two ways: by what's in the
// place of an item that hasn't left it, or by another move to the same place.

import ./candidates { Candidate, Choice, picked }
import ./layout { Listing, in_the_way, names_clashing_with, would_clash }
import ./orders { collide, has_order, is_held_up, is_jam, blockers_must_leave, vacates }
import ./rules { Draft, is_handled_by, is_workable, one_more_is_workable }
import ./sheet { Correction, Position, Sheet, blocks }
import ./steps { Step, corrections_in }
import ./tiers { Tier, shared_with }

part proofs/room

// What a step asks of the listed positions. Items and positions are indexes in the sheet's lists.
pub data Need {
  // The item whose place it leaves empty. A swap has none.
  leaver: Size?,
  // The items that have to leave before it has room.
  blockers: List<Size> = [],
  // Where it moves an item to, and where no other step may then move one.
  to: Size? = none,
  shuts: List<Size> = [],
}

pub fn needs_for(sheet: Sheet, steps: [Step], choices: [Choice]) -> List<Need> {
  proved require choices.size == steps.size,
    every at, choice in choices {
      choice.step == at and choice.is_for(sheet, corrections_in(steps))
    }

  claim are_needs_of(result, sheet, corrections_in(steps))

  List.filled_by(steps.size, at => Need.new(sheet, steps[at].correction, choices[at].item))
}

fn Need.new(sheet: Sheet, correction: Correction, item: Size) -> Need {
  claim if item < sheet.items.size and sheet.items[item].name == correction.item() {
    result.is_for(sheet, correction)
  }

  listings = sheet.aircraft.positions
  match correction {
    :move(name, to) => Need {
      leaver: item,
      blockers: in_the_way(listings, sheet.items, name, to),
      to: listings.find_where(listing => listing.position.is_same_as(to)),
      shuts: shut_by(listings, to),
    }
    :swap(_, _) => Need { leaver: none }
    :offload(_) => Need { leaver: item }
  }
}

fn shut_by(listings: [Listing], to: Position) -> List<Size> {
  claim every at in result { at < listings.size }
  claim every at, listing in listings {
    result.has(at) == would_clash(listings, listing.position, to)
  }

  names = names_clashing_with(listings, to)
  var shut = List<Size>()
  for at, listing in listings {
    invariant every i in shut { i < at }

    if listing.position.hold == to.hold and names.has(listing.position.name) { shut.push(at) }
  }

  shut
}

fn Need.collides_with(self, other: Need) -> Bool { other.to is some(to) and @shuts.has(to) }

// Whether the candidate's steps have an order in which each has room.
pub fn can_make_room(candidate: Candidate) -> Bool {
  claim result == has_order(candidate.sheet, candidate.plan())

  needs = candidate.needs
  var waiting = candidate.picks.filter(pick => not needs[pick].shuts.is_empty())
  proof only_these_can_wait(candidate, waiting)
  if waiting.any(a => waiting.any(b => a != b and needs[a].collides_with(needs[b]))) {
    return false
  }

  // Each round lets the moves go whose way has been cleared.
  while not waiting.is_empty() {
    // No step that's in a jam is ever let go, so a round that lets none go has found one.
    invariant has_every_jam(candidate, waiting)
    decreases waiting.size

    stuck = waiting.filter(pick => must_wait(needs, candidate.picks, waiting, pick))
    proof one_more_round(candidate, waiting, stuck)
    if stuck.size == waiting.size { return false }
    waiting = stuck
  }

  proof none_left_waiting(candidate, waiting)
  true
}

// Whether something is still in this pick's way, once all but the waiting ones are done.
fn must_wait(needs: [Need], picks: [Size], waiting: [Size], pick: Size) -> Bool {
  claim result == waits(needs, picks, waiting, pick)

  needs[pick].blockers.any(
    item => picks.all(other => needs[other].leaver != item or waiting.has(other))
  )
}

// What the steps that have been chosen so far ask of the rest of a plan.
pub data Demands {
  // The positions that they move items to.
  taken: List<Size> = [],
  // Items that are in their way, and that each need a step of their own.
  in_the_way: List<Size> = [],
}

// The demands once this choice is added to the candidate. Returns none if it's plain that `count`
// more steps couldn't meet them.
pub fn Demands.with_choice(self, candidate: Candidate, choice: Choice, count: Size) -> Demands? {
  spec sheet = candidate.sheet
  spec longer = candidate.plan() + [choice.correction]

  proved require @are_of(sheet, candidate.plan())
  proved require choice.is_for(sheet, candidate.offers), is_workable(sheet, longer)

  claim if result is some(further) {
    further.are_of(sheet, longer)
  } else {
    is_hopeless(sheet, longer, count)
  }

  need = candidate.needs[choice.step]
  prove need.is_for(sheet, choice.correction)
  if need.shuts.any(position => @taken.has(position)) {
    proof collision_is_hopeless(self, sheet, candidate.plan(), choice.correction, need, count)
    return none
  }

  var in_the_way = @in_the_way.filter(item => need.leaver != item)
  proof others_stay_in_the_way(
    @in_the_way,
    sheet,
    candidate.plan(),
    choice.correction,
    need,
    in_the_way,
  )
  for item in need.blockers {
    if not candidate.is_handled[item] { in_the_way.push_unique(item) }
  }

  if in_the_way.size > count {
    proof too_many_are_hopeless(in_the_way, sheet, longer, count)
    return none
  }

  var taken = copy @taken
  if need.to is some(to) { taken.push_unique(to) }
  proof one_more_taken(@taken, sheet, candidate.plan(), choice.correction, need, taken)
  Demands { taken, in_the_way }
}

// Past this position in the tier's choices, nothing is left that would shift an item in the way.
pub fn Demands.deadline(self, tier: Tier) -> Int {
  claim @is_deadline(result, tier)

  var deadline: Int = tier.choices.size
  for item in @in_the_way {
    deadline = min(deadline, tier.last_exits.get(item) else return -1)
  }

  deadline
}

pub fn last_exits_in(needs: [Need], choices: [Choice]) -> Map<Size, Size> {
  claim are_last_exits(result, needs, choices)

  var exits = Map<Size, Size>()
  for at, choice in choices {
    if needs[choice.step].leaver is some(item) { exits[item] = at }
  }

  exits
}

pub spec fn are_needs_of(needs: [Need], sheet: Sheet, offers: [Correction]) -> Bool {
  needs.size == offers.size and every at, offer in offers { needs[at].is_for(sheet, offer) }
}

spec fn Need.is_for(self, sheet: Sheet, correction: Correction) -> Bool {
  opaque

  listings = sheet.aircraft.positions
  (every at in @blockers { at < sheet.items.size })
    and (every at, item in sheet.items {
      (@leaver is some(leaver) and leaver == at) == vacates(correction, item.name)
        and @blockers.has(at) == blocks(sheet.aircraft, item, correction)
    })
    and (every at in @shuts { at < listings.size })
    and (every at, listing in listings {
      @shuts.has(at) == (correction is :move(_, to) and would_clash(listings, listing.position, to))
    })
    and if @to is some(at) {
      at < listings.size and goes_to(correction, listings[at])
    } else {
      every listing in listings { not goes_to(correction, listing) }
    }
}

spec fn goes_to(correction: Correction, listing: Listing) -> Bool {
  correction is :move(_, to) and listing.position.is_same_as(to)
}

// The plan really makes these demands, though it may make others too.
pub spec fn Demands.are_of(self, sheet: Sheet, plan: [Correction]) -> Bool {
  are_taken(@taken, sheet, plan) and are_in_the_way(@in_the_way, sheet, plan)
}

// No way to add up to `count` steps gives the plan an order.
pub spec fn is_hopeless(sheet: Sheet, plan: [Correction], count: Int) -> Bool {
  every rest: Draft {
    rest.steps.size > count or not has_order(sheet, plan + rest.steps)
  }
}

pub spec fn Demands.is_deadline(self, deadline: Int, tier: Tier) -> Bool {
  deadline >= tier.choices.size or any item in @in_the_way {
    if tier.last_exits.get(item) is some(last) { last <= deadline } else { true }
  }
}

// No later choice than the one that's given leaves an item's place empty.
pub spec fn are_last_exits(exits: Map<Size, Size>, needs: [Need], choices: [Choice]) -> Bool {
  opaque

  every at, choice in choices {
    if needs.get(choice.step) is some(need) and need.leaver is some(item) {
      exits.get(item) is some(last) and at <= last
    }
  }
}
