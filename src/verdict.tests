import ./example { example_plan }
import ./plan { Plan, Satellite }
import ./samples { with_row }

fn verdict_on(plan: Plan) -> Verdict { judge(Forecast.of(plan)) }

expect verdict_on(example_plan()) == :repeatable

test "ending exactly as it began is repeatable" {
  satellite = example_plan().satellite
  expect verdict_on(Plan.new(satellite, 60, 1)) == :repeatable
}

test "ending with less charge isn't repeatable" {
  expect verdict_on(with_row(example_plan(), 2, "0000000000222222")) == :ends_worse
}

test "ending with less free memory isn't repeatable" {
  expect verdict_on(with_row(example_plan(), 3, "0000000200000000")) == :ends_worse
}

test "a shortage isn't made up for by a good ending" {
  forecast = Forecast.of(with_row(example_plan(), 1, "0022200000000000"))
  expect forecast.end().charge >= forecast.start.charge
  expect judge(forecast) == :short(4)

  // This one runs out in its first slot, and ends with more charge and no more data.
  var early = with_row(example_plan(), 3, "2000000220000000")
  early.satellite = Satellite { ..early.satellite, start_watt_hours: 0 }
  expect Forecast.of(early).end().charge > 0 and Forecast.of(early).end().stored <= 500_000
  expect verdict_on(early) == :short(0)
}
