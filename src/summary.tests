import ./driver { Driver, line_of }
import ./equipment { Equipment, Mode }
import ./example { example_plan }
import ./model
import ./orbits { Orbit }
import ./plan { Plan, Satellite, Slot }
import ./resource { Resource }
import ./samples { Sample, example_with, lone_computer, with_row }
import ./units { KilobytesPerSecond, SlotSeconds, WattHours, Watts }

test "the figures are for the slot at the cursor, and for the orbit" {
  var driver = Driver.new()
  screen = driver.press("lllllll")
  expect line_of(screen, "Orbit start") == "Orbit start 3 Wh 500 kB"
  expect line_of(screen, "Slot 8 ") == "Slot 8 4.3 Wh 0 Wh 0 Wh 1.796 MB 1.728 MB 0 B"
  expect line_of(screen, "Whole") == "Whole orbit 3.54 Wh 0 Wh 0 Wh 212 kB 3.456 MB 0 B"
  expect line_of(screen, "Repeatable") == "Repeatable."
}

test "a plan that ends worse off says by how much" {
  plan = with_row(with_row(example_plan(), 2, "2222222222"), 3, "0000000200")
  var driver = Driver.new(plan, (100, 24))
  expect line_of(driver.press(""), "Not")
    == "Not repeatable: the orbit ends with 1.04 Wh less charge and 1.44 MB less free memory."
}

test "a shortage is shown with its largest contributors, and f goes to it" {
  var plan = example_plan()
  plan.satellite = Satellite { ..plan.satellite, solar_watts: 0, start_watt_hours: 1 }
  var driver = Driver.new(plan, (100, 24))
  screen = driver.press("f")
  expect line_of(screen, "Not")
    == "Not repeatable: power first runs short in slot 8 (0:42:00), by 0.1 Wh."
  expect line_of(screen, "Largest")
    == "Largest users since slot 1: Radio 0.42 Wh (38%), Camera 0.36 Wh (33%), Computer 0.32 Wh (29%)."
  expect driver.app.slot == 7
}

test "a shortage says which slot its contributors are counted from" {
  var driver = Driver.new(with_row(example_plan(), 1, "0002000000222000"))
  expect line_of(driver.press(""), "Largest")
    == "Largest users since slot 10: Camera 4.32 MB (98%), Computer 72 kB (2%)."
}

test "of four contributors three are shown, with their shares of what all four used" {
  // The fourth is the heater, with 0.08 Wh.
  var plan = with_row(example_plan(), 2, "1")
  plan.satellite = Satellite { ..plan.satellite, solar_watts: 0, start_watt_hours: 1 }
  var driver = Driver.new(plan, (140, 24))
  expect line_of(driver.press(""), "Largest")
    == "Largest users since slot 1: Radio 0.42 Wh (36%), Camera 0.36 Wh (31%), Computer 0.32 Wh (27%)."
}

test "two shortages in one slot are both explained, on either screen" {
  var plan = with_row(example_plan(), 1, "2")
  plan.satellite = Satellite {
    ..plan.satellite,
    solar_watts: 0,
    start_watt_hours: 0,
    start_megabytes: 4,
  }

  var driver = Driver.new(plan)
  expect driver.press(each("", "e")).lines()[18..23].map(line => "{line.trim()}") == [
    "Not repeatable: power first runs short in slot 1 (0:00:00), by 0.19 Wh.",
    "Largest users since slot 1: Camera 0.15 Wh (79%), Computer 0.04 Wh (21%).",
    "Not repeatable: memory first runs short in slot 1 (0:00:00), by 1.458 MB.",
    "Largest users since slot 1: data at start 4 MB (73%), Camera 1.44 MB (26%),",
    "Computer 18 kB (1%).",
  ]
}

test "all that's lost is added up" {
  var plan = with_row(example_plan(), 1, "0022200000000000")
  plan.satellite = Satellite { ..plan.satellite, battery_watt_hours: 0.5, start_watt_hours: 0.5 }
  var driver = Driver.new(plan)
  screen = driver.press("")
  expect line_of(screen, "Whole") == "Whole orbit 0 Wh 1.35 Wh 0.4 Wh 706 kB 3.456 MB 946 kB"
  expect line_of(screen, "Not")
    == "Not repeatable: memory first runs short in slot 5 (0:24:00), by 910 kB."
}

test "the screen explains the model's first shortage, and no other" (sample: Sample) {
  first = model.shortages(sample).first_where(found => not found.is_empty()) else []
  var driver = Driver.new(sample.plan())
  screen = driver.press("").words().list().join(" ")
  expect screen.count("runs short in slot") == first.size
  if not first.is_empty() { expect screen.count("runs short") == first.size }

  for shortage in first {
    resource = shortage.resource
    total = shortage.contributors.sum(one => one.amount)
    users = shortage.contributors.first_items(3).map(one => {
      "{one.name} {resource.amount_text(one.amount)} ({gauge(one.amount, total, 100)}%)"
    })

    expect screen.contains(
      "Not repeatable: {resource.name} first runs short in slot {shortage.slot + 1} "
        + "({clock_text(shortage.slot * sample.seconds)}), "
        + "by {resource.amount_text(shortage.amount)}. "
        + "Largest users since slot {shortage.since + 1}: {users.join(", ")}."
    )
  }
}

test "the screen calls a plan repeatable just when the model does" (sample: Sample) {
  outcomes = model.fly(sample)
  end = outcomes[outcomes.size - 1].after
  is_short = outcomes.any(outcome => outcome.energy_missing > 0 or outcome.data_lost > 0)
  is_drained = end.charge < sample.milliwatt_hours(sample.charge) * 3600
  is_filled = end.stored > sample.bytes(sample.stored)

  var driver = Driver.new(sample.plan(), (120, 24))
  screen = driver.press("")
  expect screen.contains("Repeatable.") == not (is_short or is_drained or is_filled)
  if not is_short and (is_drained or is_filled) {
    reason = line_of(screen, "Not repeatable: the orbit ends")
    expect reason.contains("less charge") == is_drained
    expect reason.contains("less free memory") == is_filled
  }
}

// Returns the verdict and any outlook as one line.
fn verdict_on(screen: Str) -> Text {
  lines = screen.lines()
  table_end = lines.find_where(line => line.starts_with("Whole")) else panic("no table")
  lines[table_end + 1..lines.size - 1].join(" ").words().list().join(" ")
}

fn verdict_for(plan: Plan) -> Text {
  var driver = Driver.new(plan)
  verdict_on(driver.press(""))
}

test "a plan that ends worse off may settle, and still isn't repeatable" {
  (start, orbit) = each((3, 4), (5, 2))
  var plan = example_with(solar_watts: 3, start_watt_hours: WattHours.units(start * 1000))
  plan.satellite = Satellite { ..plan.satellite, start_megabytes: 0 }
  drained = if start == 5 { "0.9 Wh less charge and " } else { "" }
  expect verdict_for(plan)
    == "Not repeatable: the orbit ends with {drained}126 kB less free memory. "
      + "It never runs short. From orbit {orbit} on, each starts with 4.1 Wh and 126 kB. "
      + "Press s to start the plan there."
}

test "a plan has only settled once both its charge and its data have" {
  expect verdict_for(example_with(solar_watts: 3, start_watt_hours: 5))
    == "Not repeatable: the orbit ends with 0.9 Wh less charge. "
      + "It never runs short. From orbit 3 on, each starts with 4.1 Wh and 126 kB. "
      + "Press s to start the plan there."
}

test "the outlook has a later shortage of power" {
  expect verdict_for(example_with(solar_watts: 2))
    == "Not repeatable: the orbit ends with 0.46 Wh less charge. "
      + "Power first runs short in orbit 7, slot 15 (1:24:00), by 0.1 Wh. "
      + "Largest users since orbit 1, slot 1: "
      + "Radio 5.74 Wh (34%), Computer 4.44 Wh (26%), Heater 4.4 Wh (26%)."
}

test "the outlook's contributors are counted from when the battery was last full" {
  expect verdict_for(example_with(solar_watts: 2.4, start_watt_hours: 5))
    == "Not repeatable: the orbit ends with 1.08 Wh less charge. "
      + "Power first runs short in orbit 67, slot 16 (1:30:00), by 0.04 Wh. "
      + "Largest users since orbit 1, slot 8: "
      + "Radio 54.92 Wh (33%), Heater 42.88 Wh (26%), Computer 42.6 Wh (26%)."
}

test "the outlook has a later shortage of memory" {
  var plan = example_plan()
  plan.change_equipment(3, (edit radio) => {
    radio.replace_mode(2, Mode { ..radio.modes[2], kilobytes_per_second: 4.3 })
  })

  expect verdict_for(plan)
    == "Not repeatable: the orbit ends with 72 kB less free memory. "
      + "Memory first runs short in orbit 8, slot 7 (0:36:00), by 10 kB. "
      + "Largest users since orbit 1, slot 1: "
      + "Camera 23.04 MB (90%), Computer 2.142 MB (8%), data at start 500 kB (2%)."
}

const three_hours = Satellite {
  solar_watts: 0,
  battery_watt_hours: 3,
  start_watt_hours: 3,
  memory_megabytes: 12,
  start_megabytes: 1.2,
}

test "reaching a limit exactly is no shortage, and two in one slot are both in the outlook" {
  var driver = Driver.new(lone_computer(three_hours, 3600, 1, 1))
  screen = driver.press("]]")
  expect line_of(screen, "Whole") == "Whole orbit 0 Wh 0 Wh 0 Wh 12 MB 0 B 0 B"
  expect verdict_on(screen)
    == "Not repeatable: the orbit ends with 1 Wh less charge and 3.6 MB less free memory. "
      + "Power first runs short in orbit 4, slot 1 (0:00:00), by 1 Wh. "
      + "Largest users since orbit 1, slot 1: Computer 4 Wh (100%). "
      + "Memory first runs short in orbit 4, slot 1 (0:00:00), by 3.6 MB. "
      + "Largest users since orbit 1, slot 1: Computer 14.4 MB (92%), data at start 1.2 MB (8%)."
}

test "a shortage that's trillions of orbits off is exact" {
  satellite = Satellite {
    ..three_hours,
    solar_watts: 9999.999,
    battery_watt_hours: 1_000_000,
    start_watt_hours: 1_000_000,
  }

  var driver = Driver.new(lone_computer(satellite, 1, 10_000, 0))
  screen = driver.press("g1800000000001\r")
  expect line_of(screen, "Orbit start").starts_with("Orbit start 500000 Wh ")
  expect verdict_on(screen)
    == "Not repeatable: the orbit ends with <0.001 Wh less charge. "
      + "Power first runs short in orbit 3600000000001, slot 1 (0:00:00), by <0.001 Wh. "
      + "Largest users since orbit 1, slot 1: Computer 10000000000002.778 Wh (100%)."
}

test "only a plan that ends worse off has an outlook, and it has the model's shortages" (
  drawn: Sample,
) {
  sample = each(drawn, drawn.lasting())
  shown = verdict_for(sample.plan())
  expect (shown.contains("runs short in orbit") or shown.contains("never runs short"))
    == shown.starts_with("Not repeatable: the orbit ends")

  later = model.first_shortages(sample, 15).filter(shortage => shortage.orbit > 1)
  for shortage in later {
    expect shown.count("runs short") == later.size
    expect shown.contains(
      "{capitalized(shortage.resource)} first runs short in orbit {shortage.orbit}, "
        + "slot {shortage.slot + 1} ({clock_text(shortage.slot * sample.seconds)}), "
        + "by {shortage.resource.amount_text(shortage.amount)}. "
        + "Largest users since orbit 1, slot {shortage.since + 1}: {shortage.contributors[0].name} "
    )
  }
}

test "looking at an orbit changes neither the plan nor the verdict" (drawn: Sample, orbit: Orbit) {
  plan = each(drawn, drawn.lasting()).plan()
  var driver = Driver.new(plan)
  first = verdict_on(driver.press(""))
  pressed: List<Text> = ["]", "g{orbit}\r", "[", "f"]
  for keys in pressed { expect verdict_on(driver.press(keys)) == first }
  expect driver.app.plan.value == plan and driver.app.revision == 0
}

fn with_full_battery(size: WattHours) -> Plan {
  var plan = example_plan()
  plan.satellite = Satellite { ..plan.satellite, battery_watt_hours: size, start_watt_hours: size }
  plan
}

// Adds a piece of equipment that's in this mode in every slot.
fn add_running(edit plan: Plan, is_radio: Bool, mode: Mode) {
  var item = Equipment.new(mode.name, is_radio, plan.slots.size)
  item.add_mode(mode)
  for slot in 0..plan.slots.size { item.set_mode_in(slot, 1) }
  plan.add_equipment(item)
}

test "a figure that doesn't fit gives up decimals, and keeps its unit" {
  var driver = Driver.new(with_full_battery(1234.567))
  screen = driver.press("")
  expect screen.contains("of 1234.6 Wh")
  expect line_of(screen, "Orbit start") == "Orbit start 1234.57 Wh 500 kB"
  expect line_of(screen, "Whole").starts_with("Whole orbit 1233.67 Wh ")
  expect line_of(screen, "Not") == "Not repeatable: the orbit ends with 0.9 Wh less charge."
}

test "a figure that can't fit is ###, until the screen is wider" {
  var plan = Plan.new(Satellite { ..example_plan().satellite, start_watt_hours: 0 }, 3600, 10_000)
  add_running(edit plan, false, Mode { name: "heat", watts: 10_000, kilobytes_per_second: 0 })
  var driver = Driver.new(plan)
  screen = driver.press("")
  expect line_of(screen, "Slot 1 ") == "Slot 1 0 Wh 0 Wh 10000 Wh 500 kB 0 B 0 B"
  expect line_of(screen, "Whole") == "Whole orbit 0 Wh 0 Wh ### 500 kB 0 B 0 B"

  driver.session.resize((160, 24))
  expect line_of(driver.press(""), "Whole") == "Whole orbit 0 Wh 0 Wh 100000000 Wh 500 kB 0 B 0 B"
}

test "the verdict keeps every decimal" {
  var plan = Plan.new(Satellite { ..example_plan().satellite, start_watt_hours: 0 }, 3600, 1)
  add_running(edit plan, false, Mode { name: "heat", watts: 9999.999, kilobytes_per_second: 0 })
  var driver = Driver.new(plan)
  screen = driver.press("")
  expect screen.contains("by 9999.999 Wh.") and screen.contains("heat 9999.999 Wh (100%)")
}

test "under 80 columns, a figure that doesn't fit ends in an ellipsis" {
  var driver = Driver.new(with_full_battery(1234.567), (79, 24))
  screen = driver.press("")
  expect screen.contains("of 1234.567…")
  expect line_of(screen, "Orbit start") == "Orbit start 1234.567 … 500 kB"
}

test "a short screen still has the whole table" {
  var driver = Driver.new(size: (80, 8))
  expect line_of(driver.press(""), "Whole") == "Whole orbit 3.54 Wh 0 Wh 0 Wh 212 kB 3.456 MB 0 B"
}

// What this many columns should show of an amount, worked out from the rule.
fn expected_figure(resource: Resource, amount: Int, width: Int) -> Text {
  (unit, size) = match resource {
    :power => ("Wh", 3_600_000)
    :memory if amount < 1000 => ("B", 1)
    :memory if amount < 1_000_000 => ("kB", 1000)
    :memory if amount < 1_000_000_000 => ("MB", 1_000_000)
    :memory => ("GB", 1_000_000_000)
  }

  if resource is :power and 0 < amount < 1800 { return "<0.001 Wh" }
  for scale in [1000, 100, 10, 1] {
    steps = amount / size * scale + (amount % size * scale * 2 + size) / (size * 2)
    var number = "{steps / scale}.{(steps % scale * 1000 / scale).zero_pad(3)}"
    while number.ends_with("0") { _ = number.pop() }
    text = "{number.trim_suffix(".")} {unit}"
    if text.size <= width { return text }
  }

  "###"
}

test "from 80 columns up, each figure is whole, and as exact as its room allows" (
  satellite: Satellite,
  seconds: SlotSeconds,
  more_slots: u8,
  items: List<(Bool, Watts, KilobytesPerSecond)>,
) {
  var plan = Plan.new(satellite, seconds, 1 + Int(more_slots))
  for at in 0..plan.slots.size / 2 { plan.set_slot(at, Slot { is_sunlit: true, is_pass: true }) }
  for at, (is_radio, watts, kilobytes_per_second) in items.first_items(4) {
    add_running(edit plan, is_radio, Mode { name: "unit {at}", watts, kilobytes_per_second })
  }

  columns = each(80, 81, 83, 90, 100, 160)
  var driver = Driver.new(plan, (columns, 24))
  lines = driver.press("").lines().map(one => one.pad_end(columns + 1))
  forecast = driver.app.results.first.value
  expect lines.filter(one => one.starts_with("of ")).map(one => "{one.first_bytes(13).trim()}") == [
    "of {expected_figure(:power, forecast.capacity.charge, 9)}",
    "of {expected_figure(:memory, forecast.capacity.stored, 9)}",
  ]

  top = lines.find_where(one => one.contains("Sun lost")) else panic("no table")
  headings = ["Charge", "Sun lost", "Missing", "Stored", "Sent", "Data lost"]
  edges = headings.filter_map(heading => lines[top].find_bytes(heading)) + [columns + 1]
  for row, count in [0, 1, plan.slots.size] {
    flown = forecast.outcomes[..count]
    end = flown.last()?.after else forecast.start
    amounts = [
      end.charge,
      flown.sum(one => one.energy_lost),
      flown.sum(one => one.energy_missing),
      end.stored,
      flown.sum(one => one.sent),
      flown.sum(one => one.data_lost),
    ]
    for at, amount in amounts {
      if count == 0 and at % 3 != 0 { continue }  // The start has no totals.
      cell = lines[top + 1 + row].char_list()[edges[at]..edges[at + 1] - 1].map(char => "{char}")
      expect cell.join("").trim() == expected_figure(Resource.all[at / 3], amount, cell.size)
    }
  }
}
