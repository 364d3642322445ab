part of trim

pub proof fn default_effort_is_enough(planner: Planner) {
  require planner.effort >= default_effort,
    planner.offers().size <= 15,
    planner.sheet.aircraft.holds.size <= 100

  claim planner.has_enough_effort()

  enough_for_fifteen(planner.actions.size, planner.sheet.aircraft.holds.size)
}

// If a planner without the offloads has a plan, one with them has a shorter plan, or one that's as
// short and offloads nothing. That's so at any effort.
pub proof fn offloads_cost_no_cargo(planner: Planner, without: Planner) {
  require identical(planner.sheet, without.sheet), planner.effort == without.effort
  require identical(without.offers(), without_offloads(planner.offers()))

  claim if planner.plan() returns finding and without.plan() returns other {
    costs_no_cargo(finding, other, planner.sheet)
  }

  if planner.plan() returns finding and without.plan() returns other {
    offloads_never_hurt(
      planner.sheet,
      planner.offers(),
      without.offers(),
      planner.effort,
      finding,
      other,
    )
  }
}
