const capacity = Level { charge: 100, stored: 50 }
const idle = Flow { harvested: 0, used: 0, recorded: 0, downlink: 0 }

fn from(charge: Amount, stored: Amount, flow: Flow) -> Outcome {
  run_slot(capacity, Level { charge, stored }, flow)
}

test "sunlight that doesn't fit is lost, which isn't a shortage" {
  outcome = from(90, 0, Flow { ..idle, harvested: 30, used: 5 })
  expect outcome.after.charge == 100 and outcome.energy_lost == 15 and not outcome.has_shortage()
}

test "the battery may reach exactly zero, and no less" {
  expect not from(10, 0, Flow { ..idle, used: 10 }).has_shortage()

  outcome = from(10, 0, Flow { ..idle, used: 11 })
  expect outcome.after.charge == 0 and outcome.energy_missing == 1 and outcome.has_shortage()
}

test "the memory may fill exactly, and the rest is lost" {
  expect not from(0, 40, Flow { ..idle, recorded: 10 }).has_shortage()

  outcome = from(0, 40, Flow { ..idle, recorded: 11 })
  expect outcome.after.stored == 50 and outcome.data_lost == 1 and outcome.has_shortage()
}

test "a radio sends no more than there is" {
  outcome = from(0, 7, Flow { ..idle, recorded: 2, downlink: 30 })
  expect outcome.sent == 9 and outcome.after.stored == 0
}

test "what comes in and goes out in one slot needs no room" {
  outcome = from(0, 50, Flow { harvested: 500, used: 500, recorded: 200, downlink: 200 })
  expect outcome.after == Level { charge: 0, stored: 50 }
  expect outcome.energy_lost == 0 and not outcome.has_shortage()
}
