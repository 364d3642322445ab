// A fake ramp, and the helpers that the tests of a planner share.

import sim
import ./model { has_one_arm_each }
import ./trim { AlreadyOffered, BadLoad, Correction, Planner, Reply, Sheet, Step }

// A test's ramp confirms an instruction a minute later, unless the test says otherwise.
pub port Ramp {
  send(instruction: Str) within 10m -> done | cannot(Text)
}

pub shared type FakeRamp {}

pub fn FakeRamp.new() -> FakeRamp { FakeRamp {} }

pub FakeRamp is Ramp {
  fn send(self, _instruction: Str) -> Ramp.send {
    Sim.delay(60_000)
    :done
  }
}

pub fn radio(step: Step) -> Reply {
  match Ramp.send("{step.correction}") {
    :done => :confirmed
    :cannot(reason) => :refused(reason)
    :timed_out | :canceled | :malformed | :cut_short(_) => :no_answer
  }
}

pub type Answer = does_it | refuses | does_it_silently | misses_it | refuses_late

// Sets what the ramp says to the next instruction that has no answer set yet.
pub fn prime(answer: Answer, reason: Str = "no") {
  Ramp.send.answer_next(match answer {
    :does_it => :done
    :refuses => :cannot(reason)
    :does_it_silently | :misses_it | :refuses_late => :timed_out
  })
}

// The same, for a reply that can't be made out.
pub fn prime_garbled() { Ramp.send.answer_next(:malformed) }

pub fn heard() -> List<Text> { Ramp.send.calls.map(call => call.args.instruction) }

pub fn sent(corrections: [Correction]) -> Bool { heard() == corrections.map(one => "{one}") }

pub fn planner_for(take sheet: Sheet, offers: [Correction]) -> Planner {
  var planner = Planner.new(sheet)
  for at, offer in offers {
    // A random flight may have a swap both ways round.
    if offer is :swap(first, second) and offers[..at].has(:swap(second, first)) {
      expect planner.offer(offer, radio) fails AlreadyOffered { .. }
    } else {
      planner.offer(offer, radio)
    }
  }

  planner
}

pub fn on_offer(planner: Planner) -> List<Correction> {
  planner.offers().map(step => step.correction)
}

pub fn arm_of(planner: Planner) -> Text { planner.sheet.center_of_gravity().to_fixed(0) }

pub fn sound_alike(first: Correction, second: Correction) -> Bool {
  "{first}" == "{second}" or (first is :swap(a, b) and second == :swap(b, a))
}

// Makes an offer. Only the present sheet and offers may decide whether it's accepted.
pub fn expect_fair_hearing(edit planner: Planner, offer: Correction) {
  (items, offers) = (copy planner.sheet.items, on_offer(planner))
  if not offer.items().all(name => items.any(item => item.name == name)) {
    expect planner.offer(offer, radio) fails BadLoad.unknown_item(_)
  } else if offers.any(other => sound_alike(other, offer)) {
    expect planner.offer(offer, radio) fails AlreadyOffered { .. }
  } else if not has_one_arm_each(items, offers + [offer]) {
    expect planner.offer(offer, radio) fails BadLoad.two_arms(_, _)
  } else {
    planner.offer(offer, radio)
    expect on_offer(planner) == offers + [offer]
    return
  }

  expect planner.sheet.items == items and on_offer(planner) == offers
}
