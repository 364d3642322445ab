// Runs a wide-body with every move, swap and offload on offer through the built package, at the
// default effort.

import runs
import trim { Arm }
import ./fleet { every_correction, planner_with, wide_body }

fn expect_restored(empty_arm: Arm, step_count: Size) {
  sheet = wide_body(empty_arm)
  var planner = planner_with(sheet, every_correction(sheet))
  started = Clock.monotonic()
  :restored(plan) = planner.run() else panic("there's a plan")
  if Clock.monotonic() - started > 2s { panic("it's planned within two seconds") }
  if plan.steps.size != step_count { panic("the plan has {step_count} steps") }
  if planner.sheet.items.size != 28 { panic("nothing is offloaded") }
}

fn main() {
  runs.keeping(() => {
    expect_restored(empty_arm: 33_650, step_count: 2)
    expect_restored(empty_arm: 33_700, step_count: 3)

    // This one uses all of its effort on looking for a shorter plan.
    expect_restored(empty_arm: 34_400, step_count: 10)
  })
}
