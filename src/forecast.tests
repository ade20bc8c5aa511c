import ./example { example_plan }
import ./samples { Sample, with_row }

const watt_hour = 3_600_000

test "the example's slots come out as they do by hand" {
  forecast = Forecast.of(example_plan())

  // A tenth of an hour of 3 W in and 0.4 W out, and 360 seconds at 50 bytes a second.
  expect forecast.outcomes[0].after == Level { charge: 326 * watt_hour / 100, stored: 518_000 }
  expect forecast.outcomes[7].sent == 4800 * 360
  expect forecast.end().stored == 7 * 18_000 + 68_000 + 18_000
}

test "a radio that's on outside a pass uses power and sends nothing" {
  forecast = Forecast.of(with_row(example_plan(), 3, "2000000000000000"))
  expect forecast.flows[0].used == 4400 * 360
  expect forecast.outcomes.all(outcome => outcome.sent == 0)
}

// The model moves whole units in each of a slot's 60 minutes, where the code takes a slot at once.
test "the forecast matches a model that goes minute by minute" (sample: Sample) {
  forecast = Forecast.of(sample.plan())
  battery = (sample.charge + sample.spare_charge) * 60
  memory = (sample.stored + sample.spare_memory) * 60
  var charge = sample.charge * 60, stored = sample.stored * 60
  for at, slot in sample.slots() {
    var wasted = 0, missing = 0, sent = 0, dropped = 0
    for _ in 0..60 {
      if slot.is_sunlit { charge += sample.solar }
      for row, mode in slot.modes {
        if mode == 0 { continue }
        charge -= sample.watts[row][mode - 1]
        rate = sample.rates[row][mode - 1]
        if row == 0 { stored += rate }
        if row > 0 and slot.is_pass {
          sent += min(rate, stored)
          stored -= min(rate, stored)
        }
      }

      while charge > battery { (charge, wasted) = (charge - 1, wasted + 1) }
      while charge < 0 { (charge, missing) = (charge + 1, missing + 1) }
      while stored > memory { (stored, dropped) = (stored - 1, dropped + 1) }
    }

    expect forecast.outcomes[at] == Outcome {
      after: Level { charge: charge * 60_000, stored: stored * 60_000 },
      energy_lost: wasted * 60_000,
      energy_missing: missing * 60_000,
      sent: sent * 60_000,
      data_lost: dropped * 60_000,
    }
  }
}
