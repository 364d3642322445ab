part of tiers

// This is why no candidate can break the priority rule.
pub proof fn tier_takes_lowest_first(
  items: [Item],
  offers: [Correction],
  plan: [Correction],
  priority: Int,
) {
  about is_at_priority(items, offers, plan, priority)

  claim if is_at_priority(items, offers, plan, priority) { takes_lowest_first(items, offers, plan) }
}

pub proof fn choice_stays_in_tier(tier: Tier, plan: [Correction], choice: Choice) {
  spec items = tier.start.sheet.items

  require is_at_priority(items, tier.start.offers, plan, tier.priority)
  require choice.is_for(tier.start.sheet, tier.start.offers),
    choice.priority is none or choice.priority == tier.priority

  claim is_at_priority(items, tier.start.offers, plan + [choice.correction], tier.priority)
}

proof fn forced_is_at_priority(
  sheet: Sheet,
  offers: [Correction],
  choices: [Choice],
  priority: Int,
) {
  require are_all_choices(choices, sheet, offers)

  claim is_at_priority(sheet.items, offers, forced(choices, priority), priority)
  claim every item in sheet.items {
    forced(choices, priority).has(:offload(item.name))
      == (offers.has(:offload(item.name)) and item.priority < priority)
  }
}
