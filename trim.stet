// Finds the fewest corrective actions that bring an aircraft back within its limits, and sends them
// to the ramp.

pub module

import ./actions {
  Action, catch_up, check_offered_arm, corrections_of, has_no_repeats, is_one_job, next_stays_open,
  one_refusal, open_swaps_are_unchanged, refused_job_is_gone, still_open, withdraw,
}
import ./envelope
import ./layout { check_listed_arm, has_no_clash }
import ./plans {
  beats_all_considered, costs_no_cargo, find_plan, is_found_for, is_honest, is_sound,
  offloads_never_hurt, without_offloads,
}
import ./rules { has_no_plan, has_no_spare_step, is_allowed, replayed, step_has_room }
import ./search { enough_effort, enough_for_fifteen }
import ./sheet { arms_agree, arms_still_agree, can_do, corrected, has_room, makes_sense, may_fly }
import ./steps { corrections_in, step_for, still_true_with }
import ./units

part sending, proofs/trim

pub type Kg = units.Kg
pub type Weight = units.Weight
pub type Arm = units.Arm
pub type KgMm = units.KgMm

pub type Corner = envelope.Corner
pub type Side = envelope.Side
pub type Envelope = envelope.Envelope
pub type BadEnvelope = envelope.BadEnvelope

pub type Hold = sheet.Hold
pub type Aircraft = sheet.Aircraft
pub type Position = sheet.Position
pub type Takes = layout.Takes
pub type Listing = layout.Listing
pub type Item = sheet.Item
pub type Sheet = sheet.Sheet
pub type Miss = sheet.Miss
pub type BadLoad = sheet.BadLoad

pub type Correction = sheet.Correction
pub type Load = steps.Load
pub type Step = steps.Step
pub type Plan = plans.Plan
pub type Finding = plans.Finding

// How many times a search may look at an action before it settles for the best that it has.
pub const default_effort = 10_000_000

// What the ramp said. `refused` means that nothing was touched, and has the reason.
pub type Reply = confirmed | refused(Text) | no_answer

// What became of an instruction that got no answer.
// - `done`: the ramp did it.
// - `not_done`: it wasn't done, and the ramp knows not to do it now. It stays on offer.
// - `refused`: the ramp touched nothing, and won't do it. It goes off offer.
pub type Settlement = done | not_done | refused

// Sends an instruction to the ramp, and waits for the reply, with a time limit of its own.
pub type Handler = later fn(Step) -> Reply

// It's unique, since a copy would send the same instructions again.
pub unique type Planner {
  pub readonly sheet: Sheet,
  actions: List<Action>,
  // Raise it to search for longer.
  pub effort: Size = default_effort,
  // An instruction that got no answer. The sheet doesn't show it, but the ramp may have done it.
  pub readonly in_doubt: Correction? = none,
}
  claim has_no_repeats(corrections_of(@actions))

  // A position has the same arm everywhere in the list, on the sheet and in the offers.
  claim arms_agree(@sheet.aircraft, @sheet.items, corrections_of(@actions))

  // Each offer can be done, and has its effect on the load as it is now.
  claim every action in @actions { action.step.is_true_to(@sheet) }

  // No swap on offer has an item that has moved since it was offered.
  claim every action in @actions { action.means_the_same_with(@sheet.items) }

  // What's in doubt stays on offer, so new offers have to agree with it too.
  claim if @in_doubt is some(correction) { corrections_of(@actions).has(correction) }

  // It has room, so it can be settled as done.
  claim if @in_doubt is some(correction) { has_room(@sheet.aircraft, @sheet.items, correction) }

// Nobody knows what's aboard until this is settled, so a plan could do harm, or repeat it.
pub data Unsettled { correction: Correction }

Unsettled is Shown {
  fn text(self) -> Text { "the ramp hasn't said whether this was done: {@correction}" }
}

pub data AlreadyOffered { correction: Correction }

AlreadyOffered is Shown {
  fn text(self) -> Text { "this is already on offer: {@correction}" }
}

// The named late item is in the way of a move that got no answer, which may yet be settled as done.
pub data MayClash { item: Text, correction: Correction }

MayClash is Shown {
  fn text(self) -> Text {
    "there's no room for {@item} if this was done, so settle it first: {@correction}"
  }
}

// A plan that stopped. The ramp confirmed this many of its steps, and was sent one more.
pub data Progress { plan: Plan, confirmed: Size } where confirmed < plan.steps.size

pub fn Progress.stopped_at(self) -> read Step { @plan.steps[@confirmed] }

// - `restored`: the ramp confirmed every step, and the load is within its limits.
// - `impossible`: there's no plan, so nothing was sent. This is the closest.
// - `gave_up`: the search ran out of effort with no plan, so nothing was sent. This came closest.
// - `refused`, `unanswered`: the ramp didn't confirm a step, and the later ones weren't sent.
pub type Outcome =
  | restored(Plan)
  | impossible(Plan)
  | gave_up(Plan)
  | refused(Progress, Text)
  | unanswered(Progress)

pub fn Planner.new(take sheet: Sheet) -> Planner {
  claim identical(result.sheet, sheet) and result.actions.is_empty() and result.in_doubt is none
  claim result.effort == default_effort

  Planner { sheet, actions: [] }
}

// Adds a correction that the planner may choose. Its handler is only called if it's chosen.
pub fn Planner.offer(edit self, take correction: Correction, take send: Handler)
    fails BadLoad | AlreadyOffered {
  claim succeeds
    == (can_do(@sheet.aircraft, @sheet.items, correction)
      and has_no_repeats(corrections_of(old @actions) + [correction])
      and arms_agree(@sheet.aircraft, @sheet.items, corrections_of(old @actions) + [correction]))
  claim identical(@sheet, old @sheet) and @in_doubt == old @in_doubt
  claim identical(@actions[..old @actions.size], old @actions)
  claim if succeeds { identical(@actions[@actions.size - 1].send, send) }
  claim if succeeds { @actions[@actions.size - 1].offered_on == @sheet.items }
  claim @offers().map(step => step.correction)
    == (old self).offers().map(step => step.correction)
      + if succeeds { [old correction] } else { [] }

  step = step_for(@sheet, correction)
  if @actions.any(action => action.step.correction.is_same_as(correction)) {
    fail AlreadyOffered { correction }
  }

  if correction is :move(_, to) {
    check_listed_arm(@sheet.aircraft.positions, to)
    for item in @sheet.items { item.position.check_arm(to) }
    check_offered_arm(@actions, to)
  }

  @actions.push(Action { step, send, offered_on: proof_only(@sheet.items) })
}

// Puts an item that's already aboard at the end of the sheet. The ramp is sent nothing, and the
// offers stay as they are.
pub fn Planner.add_item(edit self, take item: Item) fails BadLoad | MayClash {
  spec items = old @sheet.items + [old item]

  claim succeeds
    == (makes_sense(@sheet.aircraft, items)
      and has_no_clash(@sheet.aircraft.positions, items)
      and arms_agree(@sheet.aircraft, items, corrections_of(@actions))
      and if @in_doubt is some(correction) {
        has_room(@sheet.aircraft, items, correction)
      } else {
        true
      })

  claim if succeeds { @sheet.items == items }
  claim if fails { identical(self, old self) }

  // Nothing else changes: not the aircraft, the offers, their effects or their handlers.
  claim identical(@sheet.aircraft, old @sheet.aircraft) and identical(@actions, old @actions)
  claim @effort == old @effort and @in_doubt == old @in_doubt
  claim instruct never called

  // No offer that was made for an earlier item of its name can reach it.
  claim if succeeds {
    every offer in corrections_of(@actions) { not offer.handles(item.name) }
  }

  with_item = Sheet.new(@sheet.aircraft, @sheet.items + [item])
  if @in_doubt is some(correction) and not with_item.has_room_for(correction) {
    fail MayClash { item: item.name, correction }
  }

  check_offered_arm(@actions, item.position)
  prove every action in @actions { action.step.is_true_to(with_item) } by {
    still_true_with(action.step, @sheet, item, with_item)
  }

  @sheet = with_item
}

// The corrections on offer, with their effects on the load as it is now.
pub fn Planner.offers(self) -> List<Step> { @actions.map(action => action.step) }

// Shows what `run` would do, and sends nothing.
pub fn Planner.plan(self) -> Finding fails Unsettled {
  spec offers = corrections_of(@actions)

  claim fails == (@in_doubt is not none)
  claim if succeeds { is_sound(result.plan(), @sheet, offers) }
  claim if succeeds {
    (result is :found(_)) == may_fly(@sheet.aircraft, result.plan().after.items)
  }

  // A plan that restores the load has no step that could be left out, whatever the effort.
  claim if succeeds and result is :found(plan) {
    has_no_spare_step(@sheet, offers, corrections_in(plan.steps))
  }

  claim if succeeds { beats_all_considered(result.plan(), @sheet) }
  claim if succeeds { is_honest(result.plan(), @sheet, offers) }
  claim if succeeds and result is :impossible(closest) {
    closest.is_shortest and has_no_plan(@sheet, offers)
  }

  claim if succeeds and @has_enough_effort() {
    result.plan().is_shortest and result is not :gave_up(_)
  }

  claim if succeeds { is_found_for(result, @sheet, @offers(), @effort) }

  if @in_doubt is some(correction) { fail Unsettled { correction } }
  find_plan(@sheet, @offers(), @effort)
}

// Finds the plan and sends its steps in order, each once the one before has been confirmed.
pub fn Planner.run(edit self) -> Outcome fails Unsettled uses tasks {
  spec start = old @sheet
  spec offers = corrections_of(old @actions)

  claim fails == (old @in_doubt is not none)

  // It goes by the plan that `plan` shows, and only holds back one that wouldn't let the load fly.
  claim if succeeds {
    any Planner.plan(planner) returned finding {
      identical(planner, old self) and identical(result.plan(), finding.plan())
    }
  }

  claim if succeeds {
    (result is :impossible(_) | :gave_up(_))
      == not may_fly(start.aircraft, result.plan().after.items)
  }

  // With no plan, nothing changes: not the sheet, the offers, their effects or their handlers.
  claim if fails or result is :impossible(_) | :gave_up(_) {
    instruct never called and identical(self, old self)
  }

  // Otherwise what the ramp confirmed or refused goes off offer, as do the swaps that are stale.
  claim if succeeds and result is :restored(_) | :refused(_, _) | :unanswered(_) {
    corrections_of(@actions) == still_open(offers, result.done(), result.refusal(), @sheet.items)
  }

  claim if succeeds and result is :refused(progress, _) {
    @cannot_ask(progress.stopped_at().correction)
  }

  claim identical(@sheet.aircraft, start.aircraft)
  claim if succeeds and result is :restored(_) { may_fly(@sheet.aircraft, @sheet.items) }
  claim if succeeds { is_sound(result.plan(), start, offers) }
  claim if succeeds and result is :restored(_) | :refused(_, _) | :unanswered(_) {
    has_no_spare_step(start, offers, corrections_in(result.plan().steps))
  }

  // No plan that it looked at is better, and if it finished, no plan at all is.
  claim if succeeds { beats_all_considered(result.plan(), start) }
  claim if succeeds { is_honest(result.plan(), start, offers) }
  claim if succeeds and result is :impossible(closest) {
    closest.is_shortest and has_no_plan(start, offers)
  }

  claim if succeeds and (old self).has_enough_effort() {
    result.plan().is_shortest and result is not :gave_up(_)
  }

  claim if succeeds {
    @sheet.items == replayed(start.items, corrections_in(result.plan().steps)[..result.confirmed()])
  }

  claim if succeeds { (@in_doubt is not none) == (result is :unanswered(_)) }

  // Nothing is sent but the one plan.
  claim if succeeds {
    instruct.calls.size
      == result.confirmed() + if result is :refused(_, _) | :unanswered(_) { 1 } else { 0 }
  }

  match @plan() {
    :found(plan) => {
      outcome = @follow(plan)

      // No other offer was for the job that the ramp refused.
      proof if outcome is :refused(progress, _) {
        refused_job_is_gone(offers, outcome.done(), progress.stopped_at().correction, @sheet.items)
      }

      outcome
    }
    :impossible(closest) => :impossible(closest)
    :gave_up(closest) => :gave_up(closest)
  }
}

// Records what became of the instruction that got no answer.
pub fn Planner.settle(edit self, settlement: Settlement) {
  spec offers = corrections_of(old @actions)

  require @in_doubt is not none

  claim @in_doubt is none and identical(@sheet.aircraft, old @sheet.aircraft)
  claim if old @in_doubt is some(correction) {
    @sheet.items
      == if settlement is :done {
        corrected(old @sheet.items, correction)
      } else {
        old @sheet.items
      }
  }

  claim if settlement is :not_done { identical(@actions, old @actions) }

  // Otherwise it goes off offer, just as if the ramp had answered in time.
  claim if old @in_doubt is some(correction) and settlement is :done {
    corrections_of(@actions) == still_open(offers, [correction], none, @sheet.items)
  }

  claim if old @in_doubt is some(correction) and settlement is :refused {
    corrections_of(@actions) == still_open(offers, [], correction, @sheet.items)
      and @cannot_ask(correction)
  }

  correction = @in_doubt.take() else panic("there's something to settle")
  match settlement {
    :done => {
      proof arms_still_agree(@sheet.aircraft, @sheet.items, corrections_of(@actions), correction)
      @sheet.apply(correction)
      proof open_swaps_are_unchanged(@actions, old @sheet.items, [correction], @sheet.items)
      catch_up(edit @actions, [correction], @sheet)
    }
    :refused => {
      proof one_refusal(@sheet, offers, [], correction)
      withdraw(edit @actions, correction)
    }
    :not_done => {}
  }
}

pub spec fn Planner.has_enough_effort(self) -> Bool {
  @effort >= enough_effort(@actions.size, @sheet.aircraft.holds.size)
}

// Nothing that's on offer would have the loaders do this job, so no run can send it.
spec fn Planner.cannot_ask(self, job: Correction) -> Bool {
  every offer in corrections_of(@actions) { not is_one_job(offer, job) }
}
