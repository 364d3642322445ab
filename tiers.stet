// Splits the search by priority, so that no candidate can break the priority rule.
//
// A plan that offloads anything of some priority has to offload all that it can of every lower one.
// So there's a tier for each priority, in which the lower offloads are forced, those of that
// priority are free choices, and the higher ones don't exist.

import ./envelope { limit_at }
import ./sheet { Sheet }
import ./steps { Load, Step, load_outside_holds, loads_by_hold }

// A step as the search sees it. Its items are positions in the sheet's list, and are the same
// unless it's a swap. Only an offload has a priority.
pub data Choice { step: Size, effect: List<Load>, item: Size, partner: Size, priority: Int? }

pub fn Choice.total(self) -> Load {
  var total = Load {}
  for change in @effect { total += change }
  total
}

// Positive if the choice moves the center of gravity aft from this arm.
pub fn Choice.moment_about(self, arm: F64) -> F64 {
  total = @total()
  total.moment - arm * total.weight
}

pub data Tier {
  forced: List<Size>,
  // The load in each hold once the forced steps are done.
  holds: List<Load>,
  // An item's choices are together, and the items that can shift the balance most come first.
  choices: List<Choice>,
  // A whole arm to take moments about. The bounds are tightest if it's at the limit that's broken.
  pivot: F64,
}

pub fn choices_for(sheet: Sheet, steps: [Step]) -> List<Choice> {
  var positions = Map<Text, Size>()
  for at, item in sheet.items { positions[item.name] = at }

  List.filled_by(steps.size, at => {
    Step { correction, effect } = steps[at]
    items = correction.items().map(name => positions.get(name) else panic("its items are aboard"))
    priority: Int? = if correction is :offload(_) { sheet.items[items[0]].priority } else { none }
    Choice { step: at, effect, item: items[0], partner: items[items.size - 1], priority }
  })
}

// The priority of each tier, lowest first. If nothing can be offloaded, there's still one tier.
pub fn priorities(choices: [Choice]) -> List<Int> {
  var found = choices.filter_map(choice => choice.priority).sorted()
  found.dedup()
  if found.is_empty() { [0] } else { found }
}

pub fn Tier.new(sheet: Sheet, choices: [Choice], priority: Int) -> Tier {
  var forced = List<Size>(), holds = loads_by_hold(sheet, sheet.items)
  var is_gone = List.filled(sheet.items.size, false)
  for choice in choices {
    if choice.priority is some(lower) and lower < priority {
      forced.push(choice.step)
      is_gone[choice.item] = true
      for hold, change in choice.effect { holds[hold] += change }
    }
  }

  var free = choices.filter(choice => {
    is_in_tier = choice.priority is none or choice.priority == priority
    is_in_tier and not is_gone[choice.item] and not is_gone[choice.partner]
  })

  pivot = nearest_allowed_arm(sheet, holds).round()
  var leverage = List.filled(sheet.items.size, 0.0)
  for choice in free {
    leverage[choice.item] = max(leverage[choice.item], choice.moment_about(pivot).abs())
  }

  free.sort_by(choice => (-leverage[choice.item], choice.item))
  Tier { forced, holds, choices: free, pivot }
}

// The center of gravity with these loads in the holds, or the limit that it's beyond.
fn nearest_allowed_arm(sheet: Sheet, holds: [Load]) -> F64 {
  var total = load_outside_holds(sheet)
  for load in holds { total += load }
  envelope = sheet.aircraft.envelope
  (forward, aft) = (limit_at(envelope.forward, total.weight), limit_at(envelope.aft, total.weight))
  min(max(total.moment / total.weight, forward), aft)
}
