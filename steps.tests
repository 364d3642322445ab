import ./samples { item, loaded, nose, tail, wing }
import ./units { Weight }

fn sample() -> Sheet { loaded([item("bags", 100, nose), item("mail", 150, tail)]) }

fn load(weight: F64, moment: F64) -> Load { Load { weight, moment } }

test "each kind of correction has its effect on the forward and aft holds" {
  expect step_for(sample(), :move("bags", wing)).effect == [load(-100, 0), load(100, 100_000)]
  expect step_for(sample(), :move("mail", wing)).effect == [load(0, 0), load(0, -150_000)]
  expect step_for(sample(), :swap("bags", "mail")).effect == [load(50, 0), load(-50, -100_000)]
  expect step_for(sample(), :offload("mail")).effect == [load(0, 0), load(-150, -300_000)]
}

test "a correction has to name what's there" {
  expect step_for(sample(), :offload("post")) fails :unknown_item("post")
  expect step_for(sample(), :swap("bags", "post")) fails :unknown_item("post")
  expect step_for(sample(), :move("bags", Position { ..tail, hold: "bulk" })) fails :unknown_hold(
    "bulk"
  )
}

type Light = Weight where it <= 400_000

test "an effect is just what applying the correction does" (bags: Light, mail: Light) {
  var sheet = loaded([item("bags", bags, each(nose, wing)), item("mail", mail, tail)])
  correction = each(
    Correction.move("bags", tail),
    :swap("mail", "bags"),
    :swap("mail", "mail"),
    :offload("bags"),
  )
  step = step_for(sheet, correction)
  before = loads_by_hold(sheet, sheet.items)
  sheet.apply(correction)
  expect loads_by_hold(sheet, sheet.items)
    == [before[0] + step.effect[0], before[1] + step.effect[1]]
}

test "a correction reads as an instruction" {
  expect "{Correction.move("bags", tail)}" == "move bags to position 3 in hold aft"
  expect "{Correction.swap("bags", "mail")}" == "swap bags with mail"
  expect "{Correction.offload("mail")}" == "offload mail"
}
