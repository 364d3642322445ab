import ./samples { item, loaded, nose, tail, wing }
import ./sheet { Correction }
import ./steps { step_for }

fn best_of(sheet: Sheet, offers: [Correction]) -> List<Text> {
  proposal = propose(sheet, offers.map(offer => step_for(sheet, offer)), 1_000_000)
  expect proposal.floor == proposal.score
  proposal.steps.map(step => "{step.correction}")
}

test "a load that's in balance is left alone" {
  expect best_of(loaded([item("bags", 50, tail)]), [:move("bags", wing)]).is_empty()
}

test "one large move beats two small ones" {
  sheet = loaded([item("a", 30, tail), item("b", 30, tail), item("c", 100, tail)])
  expect best_of(sheet, [:move("a", nose), :move("b", nose)]).size == 2
  expect best_of(sheet, [:move("a", nose), :move("b", nose), :move("c", nose)])
    == ["move c to position 1 in hold forward"]
}

test "a move beats an offload, and a light offload beats a heavy one" {
  sheet = loaded([item("a", 50, tail), item("b", 40, tail)])
  expect best_of(sheet, [:offload("a"), :offload("b")]) == ["offload b"]
  expect best_of(sheet, [:offload("b"), :move("a", wing)]) == ["move a to position 2 in hold aft"]
}

test "a move that would overload a hold is passed over" {
  sheet = loaded([item("a", 210, tail), item("b", 180, tail)])
  expect best_of(sheet, [:move("a", nose), :move("a", wing), :move("b", wing)])
    == ["move a to position 2 in hold aft", "move b to position 2 in hold aft"]
}

test "lower priority goes first, even when it takes more actions" {
  sheet =
    loaded([item("mail", 10, tail, 1), item("post", 10, tail, 2), item("organs", 100, tail, 3)])
  offers: List<Correction> = [:offload("organs"), :offload("mail"), :offload("post")]
  expect best_of(sheet, offers) == ["offload organs", "offload mail", "offload post"]
  expect best_of(sheet, offers[..1]) == ["offload organs"]
}

test "an item isn't handled twice" {
  // The two effects would add up to a balance that no real load has.
  sheet = loaded([item("a", 50, tail), item("b", 150, tail)])
  expect best_of(sheet, [:move("a", nose), :offload("a")])
    == ["move a to position 1 in hold forward"]
}

test "a long plan is found among 2^60 sets" {
  // The tail has 168 kg and may keep 58, which takes all 55 of the bags that weigh 2 kg.
  bags = List.filled_by(60, at => item("{at}", if at % 12 == 0 { 1 } else { 2 }, tail))
  sheet = loaded(bags + [item("cargo", 53, tail)])
  expect best_of(sheet, bags.map(bag => Correction.move(bag.name, wing))).size == 55
}
