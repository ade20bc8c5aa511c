import ./model
import ./samples { Sample }

test "each orbit is what the model comes to by flying all those before it" (sample: Sample) {
  first = Forecast.of(sample.plan())
  for before, outcomes in model.fly_orbits(sample, 15) {
    expect forecast_for(first, before + 1).outcomes == outcomes
  }
}

test "however far off, an orbit starts where the one before it ended" (
  sample: Sample,
  orbit: Orbit,
) {
  first = Forecast.of(sample.plan())
  expect forecast_for(first, orbit).start
    == if orbit == 1 { first.start } else { forecast_for(first, orbit - 1).end() }
}
