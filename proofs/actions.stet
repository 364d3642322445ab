part of actions

pub proof fn open_swaps_are_unchanged(
  actions: [Action],
  before: [Item],
  done: [Correction],
  after: [Item],
) {
  require after == replayed(before, done),
    every action in actions { action.means_the_same_with(before) }

  claim has_no_stale_swap(actions, done, after)

  unhandled_were_there(before, done)
}

// The steps before it haven't handled a step's items, so they're still aboard.
pub proof fn next_stays_open(sheet: Sheet, plan: [Correction], at: Int) {
  require is_workable(sheet, plan), 0 <= at < plan.size

  claim stays_open(plan[at], plan[..at], replayed(sheet.items, plan[..at]))

  prove every item in sheet.items {
    if plan[at].handles(item.name) { replayed(sheet.items, plan[..at]).has(item) }
  } by {
    others_stay_put(sheet.items, plan[..at], item)
  }
}

// A refusal takes just its own offer away from those that are otherwise open.
pub proof fn one_refusal(sheet: Sheet, offers: [Correction], done: [Correction], job: Correction) {
  spec open = still_open(offers, done, none, sheet.items)
  spec left = open.filter(offer => offer != job)

  claim left == still_open(offers, done, job, sheet.items)
  claim if every offer in offers { stays_open(offer, done, sheet.items) } { open == offers }
  claim if arms_agree(sheet.aircraft, sheet.items, open) {
    arms_agree(sheet.aircraft, sheet.items, left)
  }
}

pub proof fn refused_job_is_gone(
  offers: [Correction],
  done: [Correction],
  job: Correction,
  items: [Item],
) {
  require has_no_repeats(offers), offers.has(job)

  claim every offer in still_open(offers, done, job, items) { not is_one_job(offer, job) }
}

proof fn fewer_offers(sheet: Sheet, offers: [Correction], done: [Correction]) {
  spec left = still_open(offers, done, none, sheet.items)

  claim if has_no_repeats(offers) { has_no_repeats(left) }
  claim if arms_agree(sheet.aircraft, sheet.items, offers) {
    arms_agree(sheet.aircraft, sheet.items, left)
  }
}
