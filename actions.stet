// The actions that are on offer, and their upkeep as the ramp does or refuses them.

import ./orders { unhandled_were_there }
import ./rules { is_handled_by, is_workable, others_stay_put, replayed }
import ./sheet { BadLoad, Correction, Item, Position, Sheet, arms_agree, fits_moves, is_aboard }
import ./steps { Step, step_for }
import ./trim { Handler }

part proofs/actions

// `offered_on` is what the sheet showed when the controller made the offer.
pub data Action { step: Step, send: Handler, offered_on: ProofOnly<List<Item>> }

// Fails if a move on offer gives this position another arm.
pub fn check_offered_arm(actions: [Action], at: Position) fails BadLoad {
  claim succeeds == fits_moves(at, corrections_of(actions))

  for action in actions {
    if action.step.correction is :move(_, offered) { offered.check_arm(at) }
  }
}

// Takes a correction that the ramp has refused off offer.
pub fn withdraw(edit actions: List<Action>, refused: Correction) {
  claim corrections_of(actions) == corrections_of(old actions).filter(offer => offer != refused)
  claim every action in actions {
    any was in old actions { identical(action, was) }
  }

  claim if has_no_repeats(corrections_of(old actions)) { has_no_repeats(corrections_of(actions)) }

  actions.retain(action => action.step.correction != refused)
}

// Takes off offer what was done, any correction for an item that has left, and any swap of one that
// has moved. The rest get their effects on the load as it is now.
pub fn catch_up(edit actions: List<Action>, done: [Correction], sheet: Sheet) {
  claim if has_no_repeats(corrections_of(old actions)) { has_no_repeats(corrections_of(actions)) }
  claim if arms_agree(sheet.aircraft, sheet.items, corrections_of(old actions)) {
    arms_agree(sheet.aircraft, sheet.items, corrections_of(actions))
  }

  claim if has_no_stale_swap(old actions, done, sheet.items) {
    every action in actions { action.means_the_same_with(sheet.items) }
  }

  claim every action in actions { action.step.is_true_to(sheet) }
  claim every action in actions {
    any was in old actions { action.is_same_offer_as(was) }
  }

  claim corrections_of(actions) == still_open(corrections_of(old actions), done, none, sheet.items)

  handled = names_in(done)
  spec offers = corrections_of(actions)
  for at, action in replace(edit actions, []) {
    invariant corrections_of(actions) == still_open(offers[..at], done, none, sheet.items)
    invariant every kept in actions {
      kept.step.is_true_to(sheet) and stays_open(kept.step.correction, done, sheet.items)
    }

    invariant every kept in actions {
      any was in old actions { kept.is_same_offer_as(was) }
    }

    offer = action.step.correction
    if done.has(offer) or not sheet.has_items_of(offer) { continue }
    if offer is :swap(first, second) and (handled.has(first) or handled.has(second)) { continue }
    step = step_for(sheet, offer) catch _ { panic("its items are aboard") }
    actions.push(Action { ..action, step })
  }

  proof fewer_offers(sheet, offers, done)
}

fn names_in(corrections: [Correction]) -> Set<Text> {
  claim every name: Text { result.has(name) == is_handled_by(corrections, name) }

  var names = Set<Text>()
  for at, correction in corrections {
    invariant every name: Text { names.has(name) == is_handled_by(corrections[..at], name) }

    names.extend(correction.items())
  }

  names
}

pub spec fn corrections_of(actions: [Action]) -> [Correction] {
  actions.map(action => action.step.correction)
}

// A swap names no positions, so it only means what was offered while its items are where they were.
pub spec fn Action.means_the_same_with(self, items: [Item]) -> Bool {
  opaque

  @step.correction is not :swap(_, _) or every item in items {
    if @step.correction.handles(item.name) { @offered_on.has(item) }
  }
}

// No two of them would have the loaders do the same job.
pub spec fn has_no_repeats(offers: [Correction]) -> Bool {
  every j in 0..offers.size {
    every i in 0..j { not is_one_job(offers[i], offers[j]) }
  }
}

// The loaders know a position by its hold and its name, and never hear its arm.
pub spec fn is_one_job(first: Correction, second: Correction) -> Bool {
  match first {
    :move(name, to) =>
      second is :move(other, place) and (other, place.hold, place.name) == (name, to.hold, to.name)
    :swap(a, b) => second == :swap(a, b) or second == :swap(b, a)
    :offload(_) => second == first
  }
}

// The offers that are left once these are done or refused, and only these items are aboard.
pub spec fn still_open(
  offers: [Correction],
  done: [Correction],
  refused: Correction?,
  items: [Item],
) -> [Correction] {
  offers.filter(offer => refused != offer and stays_open(offer, done, items))
}

spec fn stays_open(offer: Correction, done: [Correction], items: [Item]) -> Bool {
  not done.has(offer)
    and is_aboard(items, offer.item())
    and is_aboard(items, offer.partner())
    and not (offer is :swap(a, b) and (is_handled_by(done, a) or is_handled_by(done, b)))
}

// Any swap that would stay open means what it did when it was offered.
spec fn has_no_stale_swap(actions: [Action], done: [Correction], items: [Item]) -> Bool {
  opaque

  every action in actions {
    if stays_open(action.step.correction, done, items) { action.means_the_same_with(items) }
  }
}

// Only its effect may have changed.
spec fn Action.is_same_offer_as(self, was: Action) -> Bool {
  @step.correction == was.step.correction
    and identical(@send, was.send)
    and @offered_on == was.offered_on
}
