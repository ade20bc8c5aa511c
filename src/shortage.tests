import ./example { example_plan }
import ./model
import ./plan { Satellite }
import ./samples { Sample, with_row }
import ./verdict { judge }

const watt_slot = 360_000  // a watt for one of the example's slots, in millijoules

fn first_shortages(plan: Plan) -> List<Shortage> {
  first = Forecast.of(plan)
  :short(slot) = judge(first) else return []
  shortages_in(plan, first, 1, slot)
}

fn ranking(shortage: Shortage) -> Text {
  shortage.contributors.map(contributor => contributor.name).join(", ")
}

test "what was used before the battery was last full isn't blamed" {
  var plan = with_row(example_plan(), 2, "0000000000222222")
  plan.satellite = Satellite {
    ..plan.satellite,
    solar_watts: 5,
    battery_watt_hours: 1,
    start_watt_hours: 1,
  }

  expect first_shortages(plan) == [
    Shortage {
      resource: :power,
      orbit: 1,
      slot: 14,
      amount: 2 * watt_slot,
      since: 10,
      contributors: [
        Contributor { name: "Heater", amount: 10 * watt_slot },
        Contributor { name: "Computer", amount: 2 * watt_slot },
      ],
    },
  ]
}

test "data that was on board at the start counts against the memory" {
  [shortage] = first_shortages(with_row(example_plan(), 1, "0022200000000000")) else panic("one")
  expect shortage.resource is :memory and shortage.amount == 910_000 and shortage.since == 0
  expect ranking(shortage) == "Camera, data at start, Computer"
}

test "what was recorded before the memory was last empty isn't blamed" {
  // The first photo has been sent by the end of the pass, and the next three don't fit.
  expect first_shortages(with_row(example_plan(), 1, "0002000000222000")) == [
    Shortage {
      resource: :memory,
      orbit: 1,
      slot: 12,
      amount: 392_000,
      since: 9,
      contributors: [
        Contributor { name: "Camera", amount: 3 * 1_440_000 },
        Contributor { name: "Computer", amount: 4 * 18_000 },
      ],
    },
  ]
}

test "a memory with one byte left in it isn't empty" {
  // By the end of the pass, 3,042,000 bytes have been recorded and 3,456,000 can be sent.
  var plan = with_row(example_plan(), 1, "0002200000222000")
  plan.satellite = Satellite { ..plan.satellite, start_megabytes: 0.414 }
  expect first_shortages(plan)[0].since == 9
  plan.satellite = Satellite { ..plan.satellite, start_megabytes: 0.414001 }
  expect first_shortages(plan)[0].since == 0
}

test "equal contributors are in the order of the grid" {
  // Each has used 0.4 Wh when the battery runs out. The names aren't in the alphabet's order.
  var plan = with_row(with_row(example_plan(), 1, "000000"), 2, "22")
  plan = with_row(plan, 3, "0000000002")
  plan.change_equipment(0, (edit item) => item.name = "Processor")
  plan.satellite = Satellite { ..plan.satellite, solar_watts: 0, start_watt_hours: 1 }
  [shortage] = first_shortages(plan) else panic("one")
  expect shortage.contributors.all(contributor => contributor.amount == 4 * watt_slot)
  expect ranking(shortage) == "Processor, Heater, Radio"
}

test "the data at the start comes after equipment that recorded as much" {
  var plan = with_row(example_plan(), 1, "2")
  plan.satellite = Satellite { ..plan.satellite, memory_megabytes: 2, start_megabytes: 1.44 }
  expect first_shortages(plan).map(ranking) == ["Camera, data at start, Computer"]
}

test "power and memory can fall short in the same slot" {
  var plan = with_row(example_plan(), 1, "2000000000000000")
  plan.satellite = Satellite {
    ..plan.satellite,
    solar_watts: 0,
    start_watt_hours: 0,
    start_megabytes: 4,
  }

  expect first_shortages(plan).map(ranking)
    == ["Camera, Computer", "data at start, Camera, Computer"]
}

test "the contributors add up to what there was, plus the shortage" (sample: Sample) {
  plan = sample.plan()
  first = Forecast.of(plan)
  expect first_shortages(plan).is_empty() == (judge(first) is not :short(_))
  for shortage in first_shortages(plan) {
    var available = match shortage.resource {
      :power => Int(first.level_before(shortage.since).charge)
      :memory => first.capacity.stored
    }

    for slot in shortage.since..=shortage.slot {
      available += match shortage.resource {
        :power => first.flows[slot].harvested
        :memory => first.outcomes[slot].sent
      }
    }

    expect shortage.contributors.sum(one => one.amount) == available + shortage.amount
  }
}

test "each slot's shortages match the model's" (sample: Sample) {
  plan = sample.plan()
  first = Forecast.of(plan)
  for slot, expected in model.shortages(sample) {
    expect shortages_in(plan, first, 1, slot) == expected
  }
}

test "the first shortage matches the model's, in whichever orbit" (drawn: Sample) {
  sample = each(drawn, drawn.lasting())
  expected = model.first_shortages(sample, 15)
  earliest = expected.first() else return
  plan = sample.plan()
  expect shortages_in(plan, Forecast.of(plan), earliest.orbit, earliest.slot) == expected
}
