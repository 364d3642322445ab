part of candidates

// Adding a choice's effect takes a hold's load from one plan to the next, and subtracting it, back.
proof fn effect_in_hold(sheet: Sheet, plan: [Correction], choice: Choice, at: Int, load: Load) {
  require is_workable(sheet, plan + [choice.correction]), 0 <= at < sheet.aircraft.holds.size
  require is_effect_of(choice.effect, choice.correction, sheet)

  spec hold = sheet.aircraft.holds[at]
  spec (before, after) =
    (replayed(sheet.items, plan), replayed(sheet.items, plan + [choice.correction]))

  claim if load.is_of(before, [hold]) { (load + choice.effect[at]).is_of(after, [hold]) }
  claim if load.is_of(after, [hold]) { (load - choice.effect[at]).is_of(before, [hold]) }

  replay_makes_sense(sheet, plan + [choice.correction])
  readings_are_small(before, [hold])
  readings_are_small(after, [hold])
  one_more_effect(sheet, plan, choice.correction, :weight_in([hold]))
  one_more_effect(sheet, plan, choice.correction, :moment_in([hold]))
  adds_exactly(load, choice.effect[at])
  subtracts_exactly(load, choice.effect[at])
}

proof fn one_more_change(sheet: Sheet, step: Step, at: Int, total: Load) {
  spec holds = sheet.aircraft.holds

  require step.is_true_to(sheet), 0 <= at < step.effect.size, at < holds.size
  require total.is_change(sheet.items, step.correction, holds[..at])

  claim (total + step.effect[at]).is_change(sheet.items, step.correction, holds[..at + 1])

  after = corrected(sheet.items, step.correction)
  corrected_makes_sense(sheet.aircraft, sheet.items, step.correction)
  one_more_hold(sheet.items, holds, at)
  one_more_hold(after, holds, at)
  readings_are_small(sheet.items, holds[..at + 1])
  readings_are_small(after, holds[..at + 1])
  adds_exactly(total, step.effect[at])
}

proof fn loads_ignore_order(holds: [Load], sheet: Sheet, a: [Correction], b: [Correction]) {
  require is_workable(sheet, a), is_permutation(a, b)
  require are_loads_of(holds, sheet.aircraft.holds, replayed(sheet.items, a))

  claim are_loads_of(holds, sheet.aircraft.holds, replayed(sheet.items, b))
  claim every item in sheet.items { is_handled_by(a, item.name) == is_handled_by(b, item.name) }

  readings_ignore_order(sheet, a, b)
}
