// Sends a plan's steps to the ramp, and records what it says.

part of trim

fn Planner.follow(edit self, plan: Plan) -> Outcome {
  spec start = old @sheet

  proved require is_allowed(start, corrections_of(@actions), corrections_in(plan.steps))
  proved require @in_doubt is none

  // What's sent is the plan that the outcome reports.
  claim before instruct(_, step) {
    instruct.calls.size < plan.steps.size
      and step.correction == plan.steps[instruct.calls.size].correction
  }

  // The outcome and the sheet say what happened.
  claim result is :restored(_) | :refused(_, _) | :unanswered(_) and identical(result.plan(), plan)
  claim (result is :restored(_)) == every instruct(_, _) returned reply { reply is :confirmed }
  claim (result is :unanswered(_)) == instruct returned :no_answer
  claim instruct.calls.size == result.confirmed() + if result is :restored(_) { 0 } else { 1 }
  claim identical(@sheet.aircraft, start.aircraft)
  claim @sheet.items == replayed(start.items, corrections_in(plan.steps)[..result.confirmed()])
  claim @in_doubt
    == if result is :unanswered(progress) {
      some(progress.stopped_at().correction)
    } else {
      old @in_doubt
    }

  claim corrections_of(@actions)
    == still_open(corrections_of(old @actions), result.done(), result.refusal(), @sheet.items)

  (done, last_reply) = send_in_turn(@actions, edit @sheet, plan.steps)
  proof open_swaps_are_unchanged(@actions, start.items, done, @sheet.items)
  catch_up(edit @actions, done, @sheet)
  match last_reply {
    :confirmed => :restored(plan)
    :refused(reason) => {
      refused = plan.steps[done.size].correction
      proof one_refusal(@sheet, corrections_of(old @actions), done, refused)
      withdraw(edit @actions, refused)
      :refused(Progress { plan, confirmed: done.size }, reason)
    }
    :no_answer => {
      proof next_stays_open(start, corrections_in(plan.steps), done.size)
      @in_doubt = plan.steps[done.size].correction
      :unanswered(Progress { plan, confirmed: done.size })
    }
  }
}

// Sends the steps until one isn't confirmed, and updates the sheet after each that is. Returns the
// corrections that were confirmed, and the last reply.
fn send_in_turn(actions: [Action], edit sheet: Sheet, steps: [Step]) -> (List<Correction>, Reply) {
  spec start = old sheet
  spec plan = corrections_in(steps)

  proved require is_allowed(start, corrections_of(actions), plan)
  proved require arms_agree(start.aircraft, start.items, corrections_of(actions))
  proved require every action in actions { action.means_the_same_with(start.items) }

  // The ramp hears the plan's steps, in order, and nothing after one that it didn't confirm.
  claim before instruct(_, step) {
    instruct.calls.size < steps.size and step.correction == steps[instruct.calls.size].correction
  }

  claim before instruct(_, _) {
    every instruct(_, _) returned reply { reply is :confirmed }
  }

  // It's never told to move an item to where there's no room, given all that it has done so far.
  claim before instruct(_, step) {
    instruct.calls.size < steps.size
      and has_room(
        start.aircraft,
        replayed(start.items, plan[..instruct.calls.size]),
        step.correction,
      )
  }

  // Nor is it sent a swap if either item has moved since that was offered, even in this run.
  claim before instruct(offered, step) {
    instruct.calls.size < steps.size and every action in offered {
      action.step.correction != step.correction
        or action.means_the_same_with(replayed(start.items, plan[..instruct.calls.size]))
    }
  }

  claim result.0.size <= steps.size and result.0 == plan[..result.0.size]
  claim (result.1 is :confirmed) == (result.0.size == steps.size)
  claim (result.1 is :confirmed) == every instruct(_, _) returned reply { reply is :confirmed }
  claim (result.1 is :no_answer) == instruct returned :no_answer
  claim instruct.calls.size == result.0.size + if result.1 is :confirmed { 0 } else { 1 }
  claim identical(sheet.aircraft, start.aircraft) and sheet.items == replayed(start.items, result.0)
  claim arms_agree(sheet.aircraft, sheet.items, corrections_of(actions))

  var done = List<Correction>()
  for at, step in steps {
    invariant instruct.calls.size == at

    // The sheet is just as it was when the plan found room for this step.
    invariant sheet.items == replayed(start.items, plan[..at])

    // The plan has room at each step.
    proof step_has_room(start, plan, at)
    proof open_swaps_are_unchanged(actions, start.items, done, sheet.items)
    proof arms_still_agree(sheet.aircraft, sheet.items, corrections_of(actions), step.correction)
    reply = instruct(actions, step)
    if reply is not :confirmed { return (done, reply) }
    sheet.apply(step.correction)
    done.push(step.correction)
  }

  (done, :confirmed)
}

// Handlers are only ever called here, so that the claims about this function cover them all.
fn instruct(actions: [Action], step: Step) -> Reply {
  action = actions.first_where(action => action.step.correction == step.correction)
    else panic("a plan's steps are on offer")
  action.send(step)
}

spec fn Outcome.plan(self) -> Plan {
  match self {
    :restored(plan) | :impossible(plan) | :gave_up(plan) => plan
    :refused(progress, _) | :unanswered(progress) => progress.plan
  }
}

// How many of the plan's steps the outcome says were confirmed.
spec fn Outcome.confirmed(self) -> Int {
  match self {
    :restored(plan) => plan.steps.size
    :impossible(_) | :gave_up(_) => 0
    :refused(progress, _) | :unanswered(progress) => progress.confirmed
  }
}

spec fn Outcome.done(self) -> [Correction] { corrections_in(@plan().steps)[..@confirmed()] }

spec fn Outcome.refusal(self) -> Correction? {
  if self is :refused(progress, _) {
    progress.plan.steps[progress.confirmed].correction
  } else {
    none
  }
}
