part of steps

proof fn one_more_item(items: [Item], at: Int, hold: Hold) {
  require 0 <= at < items.size

  spec weight = if items[at].position.hold == hold.name { Int(items[at].weight) } else { 0 }

  claim total_weight(items[..at + 1]) <= total_weight(items)
  claim reading(items[..at + 1], :weight_in([hold]))
    == reading(items[..at], :weight_in([hold])) + weight
  claim reading(items[..at + 1], :moment_in([hold]))
    == reading(items[..at], :moment_in([hold])) + weight * items[at].position.arm
}

// Whole numbers of this size add and subtract in an F64 with no rounding.
pub proof fn adds_exactly(a: Load, b: Load) {
  spec (weight, moment) = (int_of(a.weight) + int_of(b.weight), int_of(a.moment) + int_of(b.moment))

  claim if a.is_whole() and b.is_whole() and is_small(weight, moment) {
    (a + b).is_exactly(weight, moment)
  }

  integers_are_exact(a.weight, b.weight)
  integers_are_exact(a.moment, b.moment)
}

pub proof fn subtracts_exactly(a: Load, b: Load) {
  spec (weight, moment) = (int_of(a.weight) - int_of(b.weight), int_of(a.moment) - int_of(b.moment))

  claim if a.is_whole() and b.is_whole() and is_small(weight, moment) {
    (a - b).is_exactly(weight, moment)
  }

  integers_are_exact(a.weight, b.weight)
  integers_are_exact(a.moment, b.moment)
}

proof fn integers_are_exact(x: F64, y: F64) {
  spec (m, n) = (int_of(x), int_of(y))

  claim if is_integer(x) and is_integer(y) and is_small(m + n, 0) {
    is_integer(x + y) and int_of(x + y) == m + n
  }

  claim if is_integer(x) and is_integer(y) and is_small(m - n, 0) {
    is_integer(x - y) and int_of(x - y) == m - n
  }

  if is_integer(x) and is_integer(y) { prove x + y == F64(m) + F64(n) and x - y == F64(m) - F64(n) }
}

proof fn few_items(a: Item, b: Item, gauge: Gauge) {
  claim reading([], gauge) == 0 and reading([a], gauge) == gauge.of(a)
  claim reading([a, b], gauge) == gauge.of(a) + gauge.of(b)
}

// `handled` is the correction's items as they were, and `arrivals` is what it makes of them.
proof fn only_its_items_count(
  items: [Item],
  correction: Correction,
  handled: [Item],
  arrivals: [Item],
  gauge: Gauge,
) {
  require handled.size == if correction is :swap(_, _) { 2 } else { 1 }

  spec (a, b) = (handled[0], handled[handled.size - 1])

  require items.all_distinct(item => item.name)
  require items.has(a), a.name == correction.item(), items.has(b), b.name == correction.partner()
  require match correction {
    :move(_, to) => arrivals == [Item { ..a, position: to }]
    :swap(_, _) =>
      arrivals == [Item { ..a, position: b.position }, Item { ..b, position: a.position }]
    :offload(_) => arrivals.is_empty()
  }

  claim reading(arrivals, gauge) - reading(handled, gauge) == change(items, correction, gauge)

  change_is_local(items, a, b, correction, gauge)
  few_items(a, b, gauge)
  if arrivals.size > 0 { few_items(arrivals[0], arrivals[arrivals.size - 1], gauge) }
}

// A step's effect only depends on its own items, so one more item aboard doesn't change it.
pub proof fn still_true_with(step: Step, before: Sheet, late: Item, after: Sheet) {
  require step.is_true_to(before)
  require identical(after.aircraft, before.aircraft), after.items == before.items + [late]

  claim step.is_true_to(after)

  correction = step.correction
  a = before.items.first_where(item => item.name == correction.item()) else return
  b = before.items.first_where(item => item.name == correction.partner()) else return
  prove every gauge: Gauge {
    change(after.items, correction, gauge) == change(before.items, correction, gauge)
  } by {
    change_is_local(before.items, a, b, correction, gauge)
    change_is_local(after.items, a, b, correction, gauge)
  }
}
