// Follows the charge and the stored data through one orbit of a plan.
import ./budget { Amount, Flow, Level, Outcome, accounts_for_data, accounts_for_energy, run_slot }
import ./equipment { Equipment, off }
import ./plan { Plan }
import ./units { SlotSeconds, millijoules_per_milliwatt_hour }

// `flows` and `outcomes` have an entry for each slot.
pub type Forecast {
  pub readonly capacity: Level,
  pub readonly start: Level,
  pub readonly flows: List<Flow>,
  pub readonly outcomes: List<Outcome>,
}
  claim @outcomes.size == @flows.size
  claim @start.charge <= @capacity.charge and @start.stored <= @capacity.stored
  claim every outcome in @outcomes {
    outcome.after.charge <= @capacity.charge and outcome.after.stored <= @capacity.stored
  }
  claim every slot in 0..@flows.size { follows(@capacity, @start, @flows, @outcomes, slot) }

// This slot starts where the one before it ended, and nothing vanishes in it.
spec fn follows(
  capacity: Level,
  start: Level,
  flows: [Flow],
  outcomes: [Outcome],
  slot: Int,
) -> Bool {
  if not (0 <= slot < outcomes.size and slot < flows.size) { return false }
  before = if slot == 0 { start } else { outcomes[slot - 1].after }
  accounts_for_energy(capacity, before, flows[slot], outcomes[slot])
    and accounts_for_data(capacity, before, flows[slot], outcomes[slot])
}

pub fn Forecast.of(plan: Plan) -> Forecast {
  claim result.capacity.charge == plan.satellite.battery_watt_hours.units * 3600
  claim result.start.charge == plan.satellite.start_watt_hours.units * 3600
  claim result.capacity.stored == plan.satellite.memory_megabytes.units
  claim result.start.stored == plan.satellite.start_megabytes.units
  claim result.flows.size == plan.slots.size
  claim every slot, flow in result.flows { flow == flow_in(plan, slot) }

  // Data leaves only while a radio is on during a pass.
  claim every slot, outcome in result.outcomes {
    if outcome.sent > 0 { plan.slots[slot].is_pass and has_radio_on(plan, slot) }
  }

  satellite = plan.satellite
  capacity = Level {
    charge: satellite.battery_watt_hours.units * millijoules_per_milliwatt_hour,
    stored: satellite.memory_megabytes.units,
  }

  start = Level {
    charge: satellite.start_watt_hours.units * millijoules_per_milliwatt_hour,
    stored: satellite.start_megabytes.units,
  }

  Forecast.fly(capacity, start, List.filled_by(plan.slots.size, slot => flow_in(plan, slot)))
}

pub fn Forecast.fly(capacity: Level, start: Level, take flows: List<Flow>) -> Forecast {
  proved require start.fits_in(capacity)
  claim result.capacity == capacity and result.start == start and result.flows == old flows

  var outcomes = List<Outcome>(), level = start
  for slot, flow in flows {
    invariant level == if slot == 0 { start } else { outcomes[slot - 1].after }

    outcome = run_slot(capacity, level, flow)
    outcomes.push(outcome)
    level = outcome.after
  }

  Forecast { capacity, start, flows, outcomes }
}

spec fn has_radio_on(plan: Plan, slot: Int) -> Bool {
  any item in plan.equipment { item.is_radio and (item.schedule.get(slot) else off) != off }
}

pub spec fn milliwatts(item: Equipment, slot: Int) -> Int {
  mode = item.schedule.get(slot) else return 0
  item.modes[mode].watts.units
}

pub spec fn bytes_per_second(item: Equipment, slot: Int) -> Int {
  mode = item.schedule.get(slot) else return 0
  item.modes[mode].kilobytes_per_second.units
}

// Returns the millijoules that this equipment uses in a slot.
pub fn energy_used(item: Equipment, slot: Size, seconds: SlotSeconds) -> Amount {
  require slot < item.schedule.size

  item.mode_in(slot).watts.units * seconds
}

// Returns the bytes that this equipment records in a slot, or that it could send if it's a radio.
pub fn data_moved(item: Equipment, slot: Size, seconds: SlotSeconds) -> Amount {
  require slot < item.schedule.size

  item.mode_in(slot).kilobytes_per_second.units * seconds
}

fn flow_in(plan: Plan, slot: Size) -> Flow {
  require slot < plan.slots.size
  claim result.harvested
    == if plan.slots[slot].is_sunlit {
      plan.satellite.solar_watts.units * plan.slot_seconds
    } else {
      0
    }

  claim result.used == plan.equipment.sum(item => milliwatts(item.value, slot) * plan.slot_seconds)
  claim result.recorded == plan.equipment.sum(item => if item.is_radio {
    0
  } else {
    bytes_per_second(item.value, slot) * plan.slot_seconds
  })

  claim result.downlink
    == plan.equipment.sum(item => if item.is_radio and plan.slots[slot].is_pass {
      bytes_per_second(item.value, slot) * plan.slot_seconds
    } else {
      0
    })

  claim if result.downlink > 0 { plan.slots[slot].is_pass and has_radio_on(plan, slot) }

  seconds = plan.slot_seconds
  var used = 0, recorded = 0, downlink = 0
  for item in plan.equipment {
    invariant if downlink > 0 { plan.slots[slot].is_pass and has_radio_on(plan, slot) }

    used += energy_used(item.value, slot, seconds)
    if not item.is_radio {
      recorded += data_moved(item.value, slot, seconds)
    } else if plan.slots[slot].is_pass {
      downlink += data_moved(item.value, slot, seconds)
    }
  }

  harvested = if plan.slots[slot].is_sunlit {
    plan.satellite.solar_watts.units * seconds
  } else {
    0
  }

  Flow { harvested, used, recorded, downlink }
}

// Returns the level at the start of a slot, or with the number of slots, at the end of the orbit.
pub fn Forecast.level_before(self, slot: Size) -> Level {
  require slot <= @outcomes.size

  if slot == 0 { @start } else { @outcomes[slot - 1].after }
}

pub fn Forecast.end(self) -> Level {
  // The verdict's claims rely on this.
  claim if @outcomes.last() is some(last) { result == last.after }

  @level_before(@outcomes.size)
}
