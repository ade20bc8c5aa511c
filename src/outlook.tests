import ./model
import ./plan { Satellite }
import ./samples { Sample, lone_computer }

const orbits_flown = 15

test "the outlook is what the model finds by flying orbit after orbit" (drawn: Sample) {
  sample = each(drawn, drawn.lasting())
  outlook = Outlook.of(Forecast.of(sample.plan()))
  var start = model.start(sample)
  for before, outcomes in model.fly_orbits(sample, orbits_flown) {
    if outcomes.find_where(one => one.energy_missing > 0 or one.data_lost > 0) is some(slot) {
      expect outlook == :short(before + 1, slot)
      return
    }

    end = outcomes[outcomes.size - 1].after
    if end == start {
      expect outlook == :settles(before + 1, start)
      return
    }

    start = end
  }

  match outlook {
    :short(orbit, _) | :settles(orbit, _) => expect orbit > orbits_flown
  }
}

const largest = Satellite {
  solar_watts: 0.001,
  battery_watt_hours: 1_000_000,
  start_watt_hours: 0,
  memory_megabytes: 100_000_000,
  start_megabytes: 0,
}

test "the furthest shortage is found: a byte an orbit fills the largest memory" {
  plan = lone_computer(largest, 1, 0, 0.001)
  expect Outlook.of(Forecast.of(plan)) == :short(100_000_000_000_001, 0)
}

test "a millijoule an orbit fills the largest battery before the plan settles" {
  plan = lone_computer(largest, 1, 0, 0)
  expect Outlook.of(Forecast.of(plan))
    == :settles(3_600_000_000_001, Level { charge: 3_600_000_000_000, stored: 0 })
}
