import ./example { example_plan }
import ./model
import ./samples { Sample, with_row }

const watt_hour = 3_600_000

test "the example's slots come out as they do by hand" {
  forecast = Forecast.of(example_plan())

  // A tenth of an hour of 3 W in and 0.4 W out, and 360 seconds at 50 bytes a second.
  expect forecast.outcomes[0].after == Level { charge: 326 * watt_hour / 100, stored: 518_000 }
  expect forecast.outcomes[7].sent == 4800 * 360
  expect forecast.end().stored == 7 * 18_000 + 68_000 + 18_000
}

test "a radio that's on outside a pass uses power and sends nothing" {
  forecast = Forecast.of(with_row(example_plan(), 3, "2000000000000000"))
  expect forecast.flows[0].used == 4400 * 360
  expect forecast.outcomes.all(outcome => outcome.sent == 0)
}

test "the forecast matches a model that goes second by second" (sample: Sample) {
  expect Forecast.of(sample.plan()).outcomes == model.fly(sample)
}
