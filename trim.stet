// Finds the fewest corrective actions that bring an aircraft back within its limits, and sends them
// to the ramp.

pub module

import ./envelope
import ./layout { check_listed_arm, has_no_clash }
import ./orders { unhandled_were_there }
import ./plans {
  beats_all_considered, costs_no_cargo, find_plan, is_found_for, is_honest, is_sound,
  offloads_never_hurt, without_offloads,
}
import ./rules {
  has_no_plan, has_no_spare_step, is_allowed, is_handled_by, is_workable, others_stay_put, replayed,
  step_has_room,
}
import ./search { enough_effort, enough_for_fifteen }
import ./sheet {
  arms_agree, arms_still_agree, can_do, corrected, fits_moves, has_room, is_aboard, makes_sense,
  may_fly,
}
import ./steps { corrections_in, step_for, still_true_with }
import ./units

pub type Kg = units.Kg
pub type Weight = units.Weight
pub type Arm = units.Arm
pub type KgMm = units.KgMm

pub type Corner = envelope.Corner
pub type Side = envelope.Side
pub type Envelope = envelope.Envelope
pub type BadEnvelope = envelope.BadEnvelope

pub type Hold = sheet.Hold
pub type Aircraft = sheet.Aircraft
pub type Position = sheet.Position
pub type Takes = layout.Takes
pub type Listing = layout.Listing
pub type Item = sheet.Item
pub type Sheet = sheet.Sheet
pub type Miss = sheet.Miss
pub type BadLoad = sheet.BadLoad

pub type Correction = sheet.Correction
pub type Load = steps.Load
pub type Step = steps.Step
pub type Plan = plans.Plan
pub type Finding = plans.Finding

// How many times a search may look at an action before it settles for the best that it has.
pub const default_effort = 10_000_000

// What the ramp said. `refused` means that nothing was touched, and has the reason.
pub type Reply = confirmed | refused(Text) | no_answer

// What became of an instruction that got no answer.
// - `done`: the ramp did it.
// - `not_done`: it wasn't done, and the ramp knows not to do it now. It stays on offer.
// - `refused`: the ramp touched nothing, and won't do it. It goes off offer.
pub type Settlement = done | not_done | refused

// Sends an instruction to the ramp, and waits for the reply, with a time limit of its own.
pub type Handler = later fn(Step) -> Reply

// `offered_on` is what the sheet showed when the controller made the offer.
type Action { step: Step, send: Handler, offered_on: ProofOnly<List<Item>> }

// It's unique, since a copy would send the same instructions again.
pub unique type Planner {
  pub readonly sheet: Sheet,
  actions: List<Action>,
  // Raise it to search for longer.
  pub effort: Size = default_effort,
  // An instruction that got no answer. The sheet doesn't show it, but the ramp may have done it.
  pub readonly in_doubt: Correction? = none,
}
  claim has_no_repeats(corrections_of(@actions))

  // A position has the same arm everywhere in the list, on the sheet and in the offers.
  claim arms_agree(@sheet.aircraft, @sheet.items, corrections_of(@actions))

  // Each offer can be done, and has its effect on the load as it is now.
  claim every action in @actions { action.step.is_true_to(@sheet) }

  // No swap on offer has an item that has moved since it was offered.
  claim every action in @actions { action.means_the_same_with(@sheet.items) }

  // What's in doubt stays on offer, so new offers have to agree with it too.
  claim if @in_doubt is some(correction) { corrections_of(@actions).has(correction) }

  // It has room, so it can be settled as done.
  claim if @in_doubt is some(correction) { has_room(@sheet.aircraft, @sheet.items, correction) }

// Nobody knows what's aboard until this is settled, so a plan could do harm, or repeat it.
pub data Unsettled { correction: Correction }

Unsettled is Shown {
  fn text(self) -> Text { "the ramp hasn't said whether this was done: {@correction}" }
}

pub data AlreadyOffered { correction: Correction }

AlreadyOffered is Shown {
  fn text(self) -> Text { "this is already on offer: {@correction}" }
}

// The named late item is in the way of a move that got no answer, which may yet be settled as done.
pub data MayClash { item: Text, correction: Correction }

MayClash is Shown {
  fn text(self) -> Text {
    "there's no room for {@item} if this was done, so settle it first: {@correction}"
  }
}

// A plan that stopped. The ramp confirmed this many of its steps, and was sent one more.
pub data Progress { plan: Plan, confirmed: Size } where confirmed < plan.steps.size

pub fn Progress.stopped_at(self) -> read Step { @plan.steps[@confirmed] }

// - `restored`: the ramp confirmed every step, and the load is within its limits.
// - `impossible`: there's no plan, so nothing was sent. This is the closest.
// - `gave_up`: the search ran out of effort with no plan, so nothing was sent. This came closest.
// - `refused`, `unanswered`: the ramp didn't confirm a step, and the later ones weren't sent.
pub type Outcome =
  | restored(Plan)
  | impossible(Plan)
  | gave_up(Plan)
  | refused(Progress, Text)
  | unanswered(Progress)

pub fn Planner.new(take sheet: Sheet) -> Planner {
  claim identical(result.sheet, sheet) and result.actions.is_empty() and result.in_doubt is none
  claim result.effort == default_effort

  Planner { sheet, actions: [] }
}

// Adds a correction that the planner may choose. Its handler is only called if it's chosen.
pub fn Planner.offer(edit self, take correction: Correction, take send: Handler)
    fails BadLoad | AlreadyOffered {
  claim succeeds
    == (can_do(@sheet.aircraft, @sheet.items, correction)
      and has_no_repeats(corrections_of(old @actions) + [correction])
      and arms_agree(@sheet.aircraft, @sheet.items, corrections_of(old @actions) + [correction]))
  claim identical(@sheet, old @sheet) and @in_doubt == old @in_doubt
  claim identical(@actions[..old @actions.size], old @actions)
  claim if succeeds { identical(@actions[@actions.size - 1].send, send) }
  claim if succeeds { @actions[@actions.size - 1].offered_on == @sheet.items }
  claim @offers().map(step => step.correction)
    == (old self).offers().map(step => step.correction)
      + if succeeds { [old correction] } else { [] }

  step = step_for(@sheet, correction)
  if @actions.any(action => action.step.correction.is_same_as(correction)) {
    fail AlreadyOffered { correction }
  }

  if correction is :move(_, to) {
    check_listed_arm(@sheet.aircraft.positions, to)
    for item in @sheet.items { item.position.check_arm(to) }
    check_offered_arm(@actions, to)
  }

  @actions.push(Action { step, send, offered_on: proof_only(@sheet.items) })
}

// Puts an item that's already aboard at the end of the sheet. The ramp is sent nothing, and the
// offers stay as they are.
pub fn Planner.add_item(edit self, take item: Item) fails BadLoad | MayClash {
  spec items = old @sheet.items + [old item]

  claim succeeds
    == (makes_sense(@sheet.aircraft, items)
      and has_no_clash(@sheet.aircraft.positions, items)
      and arms_agree(@sheet.aircraft, items, corrections_of(@actions))
      and if @in_doubt is some(correction) {
        has_room(@sheet.aircraft, items, correction)
      } else {
        true
      })

  claim if succeeds { @sheet.items == items }
  claim if fails { identical(self, old self) }

  // Nothing else changes: not the aircraft, the offers, their effects or their handlers.
  claim identical(@sheet.aircraft, old @sheet.aircraft) and identical(@actions, old @actions)
  claim @effort == old @effort and @in_doubt == old @in_doubt
  claim instruct never called

  // No offer that was made for an earlier item of its name can reach it.
  claim if succeeds {
    every offer in corrections_of(@actions) { not offer.handles(item.name) }
  }

  with_item = Sheet.new(@sheet.aircraft, @sheet.items + [item])
  if @in_doubt is some(correction) and not with_item.has_room_for(correction) {
    fail MayClash { item: item.name, correction }
  }

  check_offered_arm(@actions, item.position)
  prove every action in @actions { action.step.is_true_to(with_item) } by {
    still_true_with(action.step, @sheet, item, with_item)
  }

  @sheet = with_item
}

// Fails if a move on offer gives this position another arm.
fn check_offered_arm(actions: [Action], at: Position) fails BadLoad {
  claim succeeds == fits_moves(at, corrections_of(actions))

  for action in actions {
    if action.step.correction is :move(_, offered) { offered.check_arm(at) }
  }
}

// The corrections on offer, with their effects on the load as it is now.
pub fn Planner.offers(self) -> List<Step> { @actions.map(action => action.step) }

// Shows what `run` would do, and sends nothing.
pub fn Planner.plan(self) -> Finding fails Unsettled {
  spec offers = corrections_of(@actions)

  claim fails == (@in_doubt is not none)
  claim if succeeds { is_sound(result.plan(), @sheet, offers) }
  claim if succeeds {
    (result is :found(_)) == may_fly(@sheet.aircraft, result.plan().after.items)
  }

  // A plan that restores the load has no step that could be left out, whatever the effort.
  claim if succeeds and result is :found(plan) {
    has_no_spare_step(@sheet, offers, corrections_in(plan.steps))
  }

  claim if succeeds { beats_all_considered(result.plan(), @sheet) }
  claim if succeeds { is_honest(result.plan(), @sheet, offers) }
  claim if succeeds and result is :impossible(closest) {
    closest.is_shortest and has_no_plan(@sheet, offers)
  }

  claim if succeeds and @has_enough_effort() {
    result.plan().is_shortest and result is not :gave_up(_)
  }

  claim if succeeds { is_found_for(result, @sheet, @offers(), @effort) }

  if @in_doubt is some(correction) { fail Unsettled { correction } }
  find_plan(@sheet, @offers(), @effort)
}

// Finds the plan and sends its steps in order, each once the one before has been confirmed.
pub fn Planner.run(edit self) -> Outcome fails Unsettled uses tasks {
  spec start = old @sheet
  spec offers = corrections_of(old @actions)

  claim fails == (old @in_doubt is not none)

  // It goes by the plan that `plan` shows, and only holds back one that wouldn't let the load fly.
  claim if succeeds {
    any Planner.plan(planner) returned finding {
      identical(planner, old self) and identical(result.plan(), finding.plan())
    }
  }

  claim if succeeds {
    (result is :impossible(_) | :gave_up(_))
      == not may_fly(start.aircraft, result.plan().after.items)
  }

  // With no plan, nothing changes: not the sheet, the offers, their effects or their handlers.
  claim if fails or result is :impossible(_) | :gave_up(_) {
    instruct never called and identical(self, old self)
  }

  // Otherwise what the ramp confirmed or refused goes off offer, as do the swaps that are stale.
  claim if succeeds and result is :restored(_) | :refused(_, _) | :unanswered(_) {
    corrections_of(@actions) == still_open(offers, result.done(), result.refusal(), @sheet.items)
  }

  claim if succeeds and result is :refused(progress, _) {
    @cannot_ask(progress.stopped_at().correction)
  }

  claim identical(@sheet.aircraft, start.aircraft)
  claim if succeeds and result is :restored(_) { may_fly(@sheet.aircraft, @sheet.items) }
  claim if succeeds { is_sound(result.plan(), start, offers) }
  claim if succeeds and result is :restored(_) | :refused(_, _) | :unanswered(_) {
    has_no_spare_step(start, offers, corrections_in(result.plan().steps))
  }

  // No plan that it looked at is better, and if it finished, no plan at all is.
  claim if succeeds { beats_all_considered(result.plan(), start) }
  claim if succeeds { is_honest(result.plan(), start, offers) }
  claim if succeeds and result is :impossible(closest) {
    closest.is_shortest and has_no_plan(start, offers)
  }

  claim if succeeds and (old self).has_enough_effort() {
    result.plan().is_shortest and result is not :gave_up(_)
  }

  claim if succeeds {
    @sheet.items == replayed(start.items, corrections_in(result.plan().steps)[..result.confirmed()])
  }

  claim if succeeds { (@in_doubt is not none) == (result is :unanswered(_)) }

  // Nothing is sent but the one plan.
  claim if succeeds {
    instruct.calls.size
      == result.confirmed() + if result is :refused(_, _) | :unanswered(_) { 1 } else { 0 }
  }

  match @plan() {
    :found(plan) => {
      outcome = @follow(plan)

      // No other offer was for the job that the ramp refused.
      proof if outcome is :refused(progress, _) {
        refused_job_is_gone(offers, outcome.done(), progress.stopped_at().correction, @sheet.items)
      }

      outcome
    }
    :impossible(closest) => :impossible(closest)
    :gave_up(closest) => :gave_up(closest)
  }
}

// Records what became of the instruction that got no answer.
pub fn Planner.settle(edit self, settlement: Settlement) {
  spec offers = corrections_of(old @actions)

  require @in_doubt is not none

  claim @in_doubt is none and identical(@sheet.aircraft, old @sheet.aircraft)
  claim if old @in_doubt is some(correction) {
    @sheet.items
      == if settlement is :done {
        corrected(old @sheet.items, correction)
      } else {
        old @sheet.items
      }
  }

  claim if settlement is :not_done { identical(@actions, old @actions) }

  // Otherwise it goes off offer, just as if the ramp had answered in time.
  claim if old @in_doubt is some(correction) and settlement is :done {
    corrections_of(@actions) == still_open(offers, [correction], none, @sheet.items)
  }

  claim if old @in_doubt is some(correction) and settlement is :refused {
    corrections_of(@actions) == still_open(offers, [], correction, @sheet.items)
      and @cannot_ask(correction)
  }

  correction = @in_doubt.take() else panic("there's something to settle")
  match settlement {
    :done => {
      proof arms_still_agree(@sheet.aircraft, @sheet.items, corrections_of(@actions), correction)
      @sheet.apply(correction)
      proof open_swaps_are_unchanged(@actions, old @sheet.items, [correction], @sheet.items)
      withdraw(edit @actions, [correction], @sheet)
    }
    :refused => withdraw(edit @actions, [], @sheet, refused: correction)
    :not_done => {}
  }
}

fn Planner.follow(edit self, plan: Plan) -> Outcome {
  spec start = old @sheet

  proved require is_allowed(start, corrections_of(@actions), corrections_in(plan.steps))
  proved require @in_doubt is none

  // The ramp hears the plan's steps, in order, and nothing after one that it didn't confirm.
  claim before instruct(_, step) {
    instruct.calls.size < plan.steps.size
      and step.correction == plan.steps[instruct.calls.size].correction
  }

  claim before instruct(_, _) {
    every instruct(_, _) returned reply { reply is :confirmed }
  }

  // It's never told to move an item to where there's no room, given all that it has done so far.
  claim before instruct(_, step) {
    instruct.calls.size < plan.steps.size
      and has_room(
        start.aircraft,
        replayed(start.items, corrections_in(plan.steps)[..instruct.calls.size]),
        step.correction,
      )
  }

  // Nor is it sent a swap if either item has moved since that was offered, even in this run.
  claim before instruct(actions, step) {
    instruct.calls.size < plan.steps.size and every action in actions {
      action.step.correction != step.correction
        or action.means_the_same_with(
          replayed(start.items, corrections_in(plan.steps)[..instruct.calls.size])
        )
    }
  }

  // The outcome and the sheet say what happened.
  claim result is :restored(_) | :refused(_, _) | :unanswered(_) and identical(result.plan(), plan)
  claim (result is :restored(_)) == every instruct(_, _) returned reply { reply is :confirmed }
  claim (result is :unanswered(_)) == instruct returned :no_answer
  claim instruct.calls.size == result.confirmed() + if result is :restored(_) { 0 } else { 1 }
  claim identical(@sheet.aircraft, start.aircraft)
  claim @sheet.items == replayed(start.items, corrections_in(plan.steps)[..result.confirmed()])
  claim @in_doubt
    == if result is :unanswered(progress) {
      some(progress.stopped_at().correction)
    } else {
      old @in_doubt
    }

  claim corrections_of(@actions)
    == still_open(corrections_of(old @actions), result.done(), result.refusal(), @sheet.items)

  corrections = plan.steps.map(step => step.correction)
  for at, step in plan.steps {
    invariant instruct.calls.size == at

    // The sheet is just as it was when the plan found room for this step.
    invariant @sheet.items == replayed(start.items, corrections_in(plan.steps)[..at])

    // The plan has room at each step.
    proof step_has_room(start, corrections_in(plan.steps), at)
    proof open_swaps_are_unchanged(@actions, start.items, corrections[..at], @sheet.items)
    proof arms_still_agree(@sheet.aircraft, @sheet.items, corrections_of(@actions), step.correction)
    match instruct(@actions, step) {
      :confirmed => @sheet.apply(step.correction)
      :refused(reason) => {
        withdraw(edit @actions, corrections[..at], @sheet, refused: step.correction)
        return :refused(Progress { plan, confirmed: at }, reason)
      }
      :no_answer => {
        proof next_stays_open(start, corrections_in(plan.steps), at)
        withdraw(edit @actions, corrections[..at], @sheet)
        @in_doubt = step.correction
        return :unanswered(Progress { plan, confirmed: at })
      }
    }
  }

  proof open_swaps_are_unchanged(@actions, start.items, corrections, @sheet.items)
  withdraw(edit @actions, corrections, @sheet)
  :restored(plan)
}

// Handlers are only ever called here, so that the claims about this function cover them all.
fn instruct(actions: [Action], step: Step) -> Reply {
  action = actions.first_where(action => action.step.correction == step.correction)
    else panic("a plan's steps are on offer")
  action.send(step)
}

// Takes off offer what was done or refused, any correction for an item that has left, and any swap
// of one that has moved. The rest get their effects on the load as it is now.
fn withdraw(
  edit actions: List<Action>,
  done: [Correction],
  sheet: Sheet,
  refused: Correction? = none,
) {
  claim if has_no_repeats(corrections_of(old actions)) { has_no_repeats(corrections_of(actions)) }
  claim if arms_agree(sheet.aircraft, sheet.items, corrections_of(old actions)) {
    arms_agree(sheet.aircraft, sheet.items, corrections_of(actions))
  }

  claim if has_no_stale_swap(old actions, done, sheet.items) {
    every action in actions { action.means_the_same_with(sheet.items) }
  }

  claim every action in actions { action.step.is_true_to(sheet) }
  claim every action in actions {
    any was in old actions { action.is_same_offer_as(was) }
  }

  claim corrections_of(actions)
    == still_open(corrections_of(old actions), done, refused, sheet.items)

  handled = names_in(done)
  spec offers = corrections_of(actions)
  for at, action in replace(edit actions, []) {
    invariant corrections_of(actions) == still_open(offers[..at], done, refused, sheet.items)
    invariant every kept in actions {
      kept.step.is_true_to(sheet) and stays_open(kept.step.correction, done, sheet.items)
    }

    invariant every kept in actions {
      any was in old actions { kept.is_same_offer_as(was) }
    }

    offer = action.step.correction
    if done.has(offer) or refused == offer or not sheet.has_items_of(offer) { continue }
    if offer is :swap(first, second) and (handled.has(first) or handled.has(second)) { continue }
    step = step_for(sheet, offer) catch _ { panic("its items are aboard") }
    actions.push(Action { ..action, step })
  }

  proof fewer_offers(sheet, offers, done, refused)
}

fn names_in(corrections: [Correction]) -> Set<Text> {
  claim every name: Text { result.has(name) == is_handled_by(corrections, name) }

  var names = Set<Text>()
  for at, correction in corrections {
    invariant every name: Text { names.has(name) == is_handled_by(corrections[..at], name) }

    names.extend(correction.items())
  }

  names
}

pub spec fn Planner.has_enough_effort(self) -> Bool {
  @effort >= enough_effort(@actions.size, @sheet.aircraft.holds.size)
}

pub proof fn default_effort_is_enough(planner: Planner) {
  require planner.effort >= default_effort,
    planner.offers().size <= 15,
    planner.sheet.aircraft.holds.size <= 100

  claim planner.has_enough_effort()

  enough_for_fifteen(planner.actions.size, planner.sheet.aircraft.holds.size)
}

// If a planner without the offloads has a plan, one with them has a shorter plan, or one that's as
// short and offloads nothing. That's so at any effort.
pub proof fn offloads_cost_no_cargo(planner: Planner, without: Planner) {
  require identical(planner.sheet, without.sheet), planner.effort == without.effort
  require identical(without.offers(), without_offloads(planner.offers()))

  claim if planner.plan() returns finding and without.plan() returns other {
    costs_no_cargo(finding, other, planner.sheet)
  }

  if planner.plan() returns finding and without.plan() returns other {
    offloads_never_hurt(
      planner.sheet,
      planner.offers(),
      without.offers(),
      planner.effort,
      finding,
      other,
    )
  }
}

spec fn corrections_of(actions: [Action]) -> [Correction] {
  actions.map(action => action.step.correction)
}

// Only its effect may have changed.
spec fn Action.is_same_offer_as(self, was: Action) -> Bool {
  @step.correction == was.step.correction
    and identical(@send, was.send)
    and @offered_on == was.offered_on
}

// A swap names no positions, so it only means what was offered while its items are where they were.
spec fn Action.means_the_same_with(self, items: [Item]) -> Bool {
  opaque

  @step.correction is not :swap(_, _) or every item in items {
    if @step.correction.handles(item.name) { @offered_on.has(item) }
  }
}

// No two of them would have the loaders do the same job.
spec fn has_no_repeats(offers: [Correction]) -> Bool {
  every j in 0..offers.size {
    every i in 0..j { not is_one_job(offers[i], offers[j]) }
  }
}

// Nothing that's on offer would have the loaders do this job, so no run can send it.
spec fn Planner.cannot_ask(self, job: Correction) -> Bool {
  every offer in corrections_of(@actions) { not is_one_job(offer, job) }
}

// The loaders know a position by its hold and its name, and never hear its arm.
spec fn is_one_job(first: Correction, second: Correction) -> Bool {
  match first {
    :move(name, to) =>
      second is :move(other, place) and (other, place.hold, place.name) == (name, to.hold, to.name)
    :swap(a, b) => second == :swap(a, b) or second == :swap(b, a)
    :offload(_) => second == first
  }
}

// The offers that are left once these are done or refused, and only these items are aboard.
spec fn still_open(
  offers: [Correction],
  done: [Correction],
  refused: Correction?,
  items: [Item],
) -> [Correction] {
  offers.filter(offer => refused != offer and stays_open(offer, done, items))
}

spec fn stays_open(offer: Correction, done: [Correction], items: [Item]) -> Bool {
  not done.has(offer)
    and is_aboard(items, offer.item())
    and is_aboard(items, offer.partner())
    and not (offer is :swap(a, b) and (is_handled_by(done, a) or is_handled_by(done, b)))
}

// Any swap that would stay open means what it did when it was offered.
spec fn has_no_stale_swap(actions: [Action], done: [Correction], items: [Item]) -> Bool {
  opaque

  every action in actions {
    if stays_open(action.step.correction, done, items) { action.means_the_same_with(items) }
  }
}

proof fn open_swaps_are_unchanged(
  actions: [Action],
  before: [Item],
  done: [Correction],
  after: [Item],
) {
  require after == replayed(before, done),
    every action in actions { action.means_the_same_with(before) }

  claim has_no_stale_swap(actions, done, after)

  unhandled_were_there(before, done)
}

// The steps before it haven't handled a step's items, so they're still aboard.
proof fn next_stays_open(sheet: Sheet, plan: [Correction], at: Int) {
  require is_workable(sheet, plan), 0 <= at < plan.size

  claim stays_open(plan[at], plan[..at], replayed(sheet.items, plan[..at]))

  prove every item in sheet.items {
    if plan[at].handles(item.name) { replayed(sheet.items, plan[..at]).has(item) }
  } by {
    others_stay_put(sheet.items, plan[..at], item)
  }
}

proof fn refused_job_is_gone(
  offers: [Correction],
  done: [Correction],
  job: Correction,
  items: [Item],
) {
  require has_no_repeats(offers), offers.has(job)

  claim every offer in still_open(offers, done, job, items) { not is_one_job(offer, job) }
}

proof fn fewer_offers(
  sheet: Sheet,
  offers: [Correction],
  done: [Correction],
  refused: Correction?,
) {
  spec left = still_open(offers, done, refused, sheet.items)

  claim if has_no_repeats(offers) { has_no_repeats(left) }
  claim if arms_agree(sheet.aircraft, sheet.items, offers) {
    arms_agree(sheet.aircraft, sheet.items, left)
  }
}

spec fn Outcome.plan(self) -> Plan {
  match self {
    :restored(plan) | :impossible(plan) | :gave_up(plan) => plan
    :refused(progress, _) | :unanswered(progress) => progress.plan
  }
}

// How many of the plan's steps the outcome says were confirmed.
spec fn Outcome.confirmed(self) -> Int {
  match self {
    :restored(plan) => plan.steps.size
    :impossible(_) | :gave_up(_) => 0
    :refused(progress, _) | :unanswered(progress) => progress.confirmed
  }
}

spec fn Outcome.done(self) -> [Correction] { corrections_in(@plan().steps)[..@confirmed()] }

spec fn Outcome.refusal(self) -> Correction? {
  if self is :refused(progress, _) {
    progress.plan.steps[progress.confirmed].correction
  } else {
    none
  }
}
