import ./example { example_plan }
import ./model
import ./samples { Sample, example_with, sun_between_shadows, with_row }
import ./units { Watts }

fn offer(plan: Plan) -> Level? {
  first = Forecast.of(plan)
  start_for(first, Outlook.of(first))
}

fn started_where_it_settles(take plan: Plan) -> Plan {
  set_start(edit plan, offer(plan) else panic("there's no settled start"))
  plan
}

test "a plan that ends worse off gets the charge and the data that it settles at" {
  var expected = example_plan()
  expected.satellite = Satellite {
    ..expected.satellite,
    start_watt_hours: 4.1,
    start_megabytes: 0.126,
  }

  expect started_where_it_settles(example_with(solar_watts: 3, start_watt_hours: 5)) == expected
}

test "a plan that's repeatable, or that ever runs short, has no settled start" {
  expect offer(example_plan()) is none
  expect offer(example_with(solar_watts: 2)) is none
  expect offer(with_row(example_plan(), 1, "022")) is none
}

test "a charge between two steps is rounded down, even if the higher is nearer" {
  // These settle at 0.6, 0.5998, 0.5995 and 0.5991 Wh.
  (milliwatts, expected) = each((4000, 600), (4002, 599), (4005, 599), (4009, 599))
  plan = started_where_it_settles(sun_between_shadows(1, Watts.units(milliwatts)))
  expect plan.satellite.start_watt_hours.units == expected
  expect judge(Forecast.of(plan)) is :repeatable
}

test "a plan that needs the fraction has no settled start, as none that it can hold would do" {
  // It settles at 0.5005 Wh, and its first slot takes all of that.
  var plan = sun_between_shadows(1.001, 5.005)
  expect Outlook.of(Forecast.of(plan)) == :settles(2, Level { charge: 1_801_800, stored: 0 })
  expect offer(plan) is none
  for milliwatt_hours in 0..=1001 {
    set_start(edit plan, Level { charge: milliwatt_hours * 3600, stored: 0 })
    expect judge(Forecast.of(plan)) is not :repeatable
  }
}

test "the settled start is the model's, and is repeatable" (drawn: Sample) {
  sample = each(drawn, drawn.lasting())
  offered = offer(sample.plan())
  if offered is some(start) { expect model.is_repeatable_from(sample, start) }

  level = model.settled_level(sample, 15) else return
  start = Level { ..level, charge: level.charge / 3600 * 3600 }
  is_needed = not model.is_repeatable_from(sample, model.start(sample))
  expect offered == if is_needed and model.is_repeatable_from(sample, start) { start } else { none }
}
