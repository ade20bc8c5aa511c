import ./example { example_plan }
import ./plan { Satellite }
import ./samples { Sample, with_row }
import ./verdict { judge }

const watt_slot = 360_000  // a watt for one of the example's slots, in millijoules

fn first_shortages(plan: Plan) -> List<Shortage> {
  forecast = Forecast.of(plan)
  :short(slot) = judge(forecast) else return []
  shortages_in(plan, forecast, slot)
}

fn ranking(shortage: Shortage) -> Text {
  shortage.contributors.map(contributor => contributor.name).join(", ")
}

test "what was used before the battery was last full isn't blamed" {
  var plan = with_row(example_plan(), 2, "0000000000222222")
  plan.satellite = Satellite {
    ..plan.satellite,
    solar_watts: 5,
    battery_watt_hours: 1,
    start_watt_hours: 1,
  }

  expect first_shortages(plan) == [
    Shortage {
      resource: :power,
      slot: 14,
      amount: 2 * watt_slot,
      since: 10,
      contributors: [
        Contributor { name: "Heater", amount: 10 * watt_slot },
        Contributor { name: "Computer", amount: 2 * watt_slot },
      ],
    },
  ]
}

test "data that was on board at the start counts against the memory" {
  [shortage] = first_shortages(with_row(example_plan(), 1, "0022200000000000")) else panic("one")
  expect shortage.resource is :memory and shortage.amount == 910_000 and shortage.since == 0
  expect ranking(shortage) == "Camera, data at start, Computer"
}

test "power and memory can fall short in the same slot" {
  var plan = with_row(example_plan(), 1, "2000000000000000")
  plan.satellite = Satellite {
    ..plan.satellite,
    solar_watts: 0,
    start_watt_hours: 0,
    start_megabytes: 4,
  }

  expect first_shortages(plan).map(ranking)
    == ["Camera, Computer", "data at start, Camera, Computer"]
}

test "the contributors add up to what there was, plus the shortage" (sample: Sample) {
  plan = sample.plan()
  forecast = Forecast.of(plan)
  expect first_shortages(plan).is_empty() == (judge(forecast) is not :short(_))
  for shortage in first_shortages(plan) {
    var available = match shortage.resource {
      :power => Int(forecast.level_before(shortage.since).charge)
      :memory => forecast.capacity.stored
    }

    for slot in shortage.since..=shortage.slot {
      available += match shortage.resource {
        :power => forecast.flows[slot].harvested
        :memory => forecast.outcomes[slot].sent
      }
    }

    expect shortage.contributors.sum(one => one.amount) == available + shortage.amount
  }
}
