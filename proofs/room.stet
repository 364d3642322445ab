part of room

spec fn waits(needs: [Need], picks: [Size], waiting: [Size], pick: Size) -> Bool {
  opaque

  needs.get(pick) is some(need) and any item in need.blockers { stays(needs, picks, waiting, item) }
}

spec fn stays(needs: [Need], picks: [Size], waiting: [Size], item: Int) -> Bool {
  opaque

  every other in picks {
    waiting.has(other)
      or not (needs.get(other) is some(its) and its.leaver is some(leaver) and leaver == item)
  }
}

// The waiting picks are some of the candidate's, and include all that are in any jam.
spec fn has_every_jam(candidate: Candidate, waiting: [Size]) -> Bool {
  opaque

  (every pick in waiting { candidate.picks.has(pick) }) and every stuck: Draft {
    if is_jam(candidate.sheet, candidate.plan(), stuck.steps) {
      every correction in stuck.steps { picked(candidate.offers, waiting).has(correction) }
    }
  }
}

spec fn has_no_collision(sheet: Sheet, plan: [Correction]) -> Bool {
  every a in plan {
    every b in plan { a == b or not collide(sheet.aircraft, a, b) }
  }
}

proof fn collision_by_needs(sheet: Sheet, a: Correction, b: Correction, first: Need, second: Need) {
  require first.is_for(sheet, a), second.is_for(sheet, b)

  claim collide(sheet.aircraft, a, b) == (second.to is some(to) and first.shuts.has(to))
  claim if collide(sheet.aircraft, a, b) {
    not first.shuts.is_empty() and not second.shuts.is_empty()
  }
}

proof fn blocked_move_shuts(sheet: Sheet, correction: Correction, need: Need) {
  require need.is_for(sheet, correction), need.shuts.is_empty()

  claim every item in sheet.items { not blocks(sheet.aircraft, item, correction) }
}

// A pick stands for its correction, and no other pick does.
proof fn picks_are_distinct(candidate: Candidate) {
  claim every a in candidate.picks {
    every b in candidate.picks { (a == b) == (candidate.offers[a] == candidate.offers[b]) }
  }
}

// A step that shuts no position can't collide or be held up.
proof fn only_these_can_wait(candidate: Candidate, waiting: [Size]) {
  spec (sheet, offers, needs) = (candidate.sheet, candidate.offers, candidate.needs)

  require waiting == candidate.picks.filter(pick => not needs[pick].shuts.is_empty())

  claim has_every_jam(candidate, waiting)
  claim has_no_collision(sheet, candidate.plan()) == every a in waiting {
    every b in waiting {
      a == b or not (needs[b].to is some(to) and needs[a].shuts.has(to))
    }
  }

  picks_are_distinct(candidate)
  prove every a in candidate.picks {
    every b in candidate.picks {
      collide(sheet.aircraft, offers[a], offers[b])
        == (waiting.has(a)
          and waiting.has(b)
          and needs[b].to is some(to)
          and needs[a].shuts.has(to))
    }
  } by {
    collision_by_needs(sheet, offers[a], offers[b], needs[a], needs[b])
  }

  prove every pick in candidate.picks {
    waiting.has(pick)
      or every item in sheet.items { not blocks(sheet.aircraft, item, offers[pick]) }
  } by {
    if not waiting.has(pick) { blocked_move_shuts(sheet, offers[pick], needs[pick]) }
  }
}

proof fn waiting_by_needs(candidate: Candidate, waiting: [Size], pick: Size) {
  spec offers = candidate.offers

  require every other in waiting { candidate.picks.has(other) }, pick < offers.size

  claim waits(candidate.needs, candidate.picks, waiting, pick)
    == is_held_up(candidate.sheet, candidate.plan(), picked(offers, waiting), offers[pick])

  picks_are_distinct(candidate)
  prove every other in candidate.picks {
    waiting.has(other) == picked(offers, waiting).has(offers[other])
  }

  (sheet, needs) = (candidate.sheet, candidate.needs)
  prove every at, item in sheet.items {
    stays(needs, candidate.picks, waiting, at) == every step in candidate.plan() {
      picked(offers, waiting).has(step) or not vacates(step, item.name)
    }
  } by {
    prove every other in candidate.picks {
      (needs[other].leaver is some(leaver) and leaver == at) == vacates(offers[other], item.name)
    }
  }

  prove needs[pick].is_for(sheet, offers[pick])
}

proof fn one_more_round(candidate: Candidate, waiting: List<Size>, stuck: [Size]) {
  spec (sheet, offers, plan) = (candidate.sheet, candidate.offers, candidate.plan())

  require has_every_jam(candidate, waiting), waiting.size > 0
  require stuck == waiting.filter(pick => waits(candidate.needs, candidate.picks, waiting, pick))

  claim has_every_jam(candidate, stuck)
  claim if stuck.size == waiting.size { not has_order(sheet, plan) }

  prove every pick in waiting { candidate.picks.has(pick) }
  prove every pick in waiting {
    stuck.has(pick) == is_held_up(sheet, plan, picked(offers, waiting), offers[pick])
  } by {
    waiting_by_needs(candidate, waiting, pick)
  }

  if stuck.size == waiting.size { prove is_jam(sheet, plan, picked(offers, waiting)) }
}

proof fn none_left_waiting(candidate: Candidate, waiting: [Size]) {
  require has_every_jam(candidate, waiting), waiting.is_empty()
  require has_no_collision(candidate.sheet, candidate.plan())

  claim has_order(candidate.sheet, candidate.plan())
}

spec fn are_taken(taken: [Size], sheet: Sheet, plan: [Correction]) -> Bool {
  opaque

  every at in taken {
    sheet.aircraft.positions.get(at) is some(listing)
      and any step in plan { goes_to(step, listing) }
  }
}

spec fn are_in_the_way(items: [Size], sheet: Sheet, plan: [Correction]) -> Bool {
  items.all_distinct(at => at) and every at in items { is_in_the_way(at, sheet, plan) }
}

// The item blocks one of the plan's steps, and none of them shifts it.
spec fn is_in_the_way(at: Int, sheet: Sheet, plan: [Correction]) -> Bool {
  opaque

  sheet.items.get(at) is some(item)
    and (any step in plan { blocks(sheet.aircraft, item, step) })
    and every step in plan { not vacates(step, item.name) }
}

proof fn one_more_taken(
  before: [Size],
  sheet: Sheet,
  plan: [Correction],
  next: Correction,
  need: Need,
  after: [Size],
) {
  require are_taken(before, sheet, plan), need.is_for(sheet, next)
  require every at in after { before.has(at) or need.to == at }

  claim are_taken(after, sheet, plan + [next])
}

proof fn others_stay_in_the_way(
  before: [Size],
  sheet: Sheet,
  plan: [Correction],
  next: Correction,
  need: Need,
  after: [Size],
) {
  require are_in_the_way(before, sheet, plan), need.is_for(sheet, next)
  require after == before.filter(item => need.leaver != item)

  claim are_in_the_way(after, sheet, plan + [next])
}

proof fn collision_is_hopeless(
  demands: Demands,
  sheet: Sheet,
  plan: [Correction],
  next: Correction,
  need: Need,
  count: Int,
) {
  require demands.are_of(sheet, plan), need.is_for(sheet, next), is_workable(sheet, plan + [next])
  require any at in need.shuts { demands.taken.has(at) }

  claim is_hopeless(sheet, plan + [next], count)

  one_more_is_workable(sheet, plan, next)
  prove any step in plan { step != next and collide(sheet.aircraft, step, next) }
}

proof fn rest_clears_the_way(at: Int, sheet: Sheet, plan: [Correction], rest: [Correction]) {
  require is_in_the_way(at, sheet, plan), has_order(sheet, plan + rest)

  claim 0 <= at < sheet.items.size and any step in rest { vacates(step, sheet.items[at].name) }

  if plan.first_where(step => blocks(sheet.aircraft, sheet.items[at], step)) is some(step) {
    blockers_must_leave(sheet, plan + rest, step, sheet.items[at])
  }
}

// A step only empties one item's place.
proof fn too_many_are_hopeless(items: [Size], sheet: Sheet, plan: [Correction], count: Int) {
  require are_in_the_way(items, sheet, plan), items.size > count

  claim every rest: Draft {
    if has_order(sheet, plan + rest.steps) { rest.steps.size >= items.size }
  } by {
    prove every at in items {
      at < sheet.items.size and rest.steps.map(step => step.item()).has(sheet.items[at].name)
    } by {
      rest_clears_the_way(at, sheet, plan, rest.steps)
    }

    pigeonhole(
      items.map(at => sheet.items[at].name),
      name => name,
      rest.steps.map(step => step.item()),
    )
  }
}

pub proof fn too_late_for_room(
  demands: Demands,
  tier: Tier,
  plan: [Correction],
  deadline: Int,
  at: Int,
) {
  spec sheet = tier.start.sheet

  require demands.are_of(sheet, plan), demands.is_deadline(deadline, tier)
  require deadline < at, 0 <= at < tier.choices.size

  claim every rival: Draft {
    not has_order(sheet, plan + shared_with(tier.choices, at, rival.steps))
  } by {
    rest = shared_with(tier.choices, at, rival.steps)
    if has_order(sheet, plan + rest) {
      prove every item in demands.in_the_way {
        tier.last_exits.get(item) is some(last) and at <= last
      } by {
        rest_clears_the_way(item, sheet, plan, rest)
        exit_is_later(tier, item, at, rival.steps)
      }
    }
  }
}

proof fn exit_is_later(tier: Tier, item: Size, at: Int, rival: [Correction]) {
  spec sheet = tier.start.sheet

  require item < sheet.items.size, 0 <= at
  require any step in shared_with(tier.choices, at, rival) { vacates(step, sheet.items[item].name) }
  decreases tier.choices.size - at

  claim tier.last_exits.get(item) is some(last) and at <= last

  if vacates(tier.choices[at].correction, sheet.items[item].name) {
    prove tier.start.needs[tier.choices[at].step].leaver == item
  } else {
    exit_is_later(tier, item, at + 1, rival)
  }
}
