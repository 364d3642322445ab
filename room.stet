// Tells the search whether a set of steps can be put in an order in which each has room.
//
// Each item is handled at most once, so a move can only be held up in two ways: by an item that
// hasn't left the place where it started, or by another move to the same place.

import ./candidates { Candidate, Choice }
import ./layout { Listing, in_the_way, names_clashing_with }
import ./sheet { Correction, Position, Sheet }
import ./steps { Step }
import ./tiers { Tier }

// What a step asks of the listed positions. Items and positions are indexes in the sheet's lists.
pub data Need {
  // The item whose place it leaves empty. A swap has none.
  leaver: Size?,
  // The items that have to leave before it has room.
  blockers: List<Size> = [],
  // Where it moves an item to, and where no other step may then move one.
  to: Size? = none,
  shuts: List<Size> = [],
}

pub fn needs_for(sheet: Sheet, steps: [Step], choices: [Choice]) -> List<Need> {
  List.filled_by(steps.size, at => Need.new(sheet, steps[at].correction, choices[at].item))
}

fn Need.new(sheet: Sheet, correction: Correction, item: Size) -> Need {
  listings = sheet.aircraft.positions
  match correction {
    :move(name, to) => Need {
      leaver: item,
      blockers: in_the_way(listings, sheet.items, name, to),
      to: listings.find_where(listing => listing.position.is_same_as(to)),
      shuts: shut_by(listings, to),
    }
    :swap(_, _) => Need { leaver: none }
    :offload(_) => Need { leaver: item }
  }
}

fn shut_by(listings: [Listing], to: Position) -> List<Size> {
  names = names_clashing_with(listings, to)
  var shut = List<Size>()
  for at, listing in listings {
    if listing.position.hold == to.hold and names.has(listing.position.name) { shut.push(at) }
  }

  shut
}

fn Need.collides_with(self, other: Need) -> Bool { other.to is some(to) and @shuts.has(to) }

// Whether the picked steps have an order in which each has room.
pub fn can_make_room(needs: [Need], picks: [Size]) -> Bool {
  var waiting = picks.filter(pick => not needs[pick].shuts.is_empty())
  if waiting.any(a => waiting.any(b => a != b and needs[a].collides_with(needs[b]))) {
    return false
  }

  // Each round lets the moves go whose way has been cleared.
  while not waiting.is_empty() {
    stuck = waiting.filter(pick => is_held_up(needs, picks, waiting, pick))
    if stuck.size == waiting.size { return false }
    waiting = stuck
  }

  true
}

// Whether something is still in this pick's way, once all but the waiting ones are done.
fn is_held_up(needs: [Need], picks: [Size], waiting: [Size], pick: Size) -> Bool {
  needs[pick].blockers.any(
    item => picks.all(other => needs[other].leaver != item or waiting.has(other))
  )
}

// What the steps that have been chosen so far ask of the rest of a plan.
pub data Demands {
  // The positions that they move items to.
  taken: List<Size> = [],
  // Items that are in their way, and that each need a step of their own.
  in_the_way: List<Size> = [],
}

// The demands once this choice is added to the candidate. Returns none if it's plain that `count`
// more steps couldn't meet them.
pub fn Demands.with_choice(self, candidate: Candidate, choice: Choice, count: Size) -> Demands? {
  need = candidate.needs[choice.step]
  if need.shuts.any(position => @taken.has(position)) { return none }

  var in_the_way = @in_the_way.filter(item => need.leaver != item)
  for item in need.blockers {
    if not candidate.is_handled[item] { in_the_way.push_unique(item) }
  }

  if in_the_way.size > count { return none }
  var taken = copy @taken
  if need.to is some(to) { taken.push_unique(to) }
  Demands { taken, in_the_way }
}

// Past this position in the tier's choices, nothing is left that would shift an item in the way.
pub fn Demands.deadline(self, tier: Tier) -> Int {
  var deadline: Int = tier.choices.size
  for item in @in_the_way {
    deadline = min(deadline, tier.last_exits.get(item) else return -1)
  }

  deadline
}

pub fn last_exits_in(needs: [Need], choices: [Choice]) -> Map<Size, Size> {
  var exits = Map<Size, Size>()
  for at, choice in choices {
    if needs[choice.step].leaver is some(item) { exits[item] = at }
  }

  exits
}
