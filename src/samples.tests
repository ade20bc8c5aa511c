// Small plans for tests. Their numbers are close enough that the battery and the memory often fill
// and empty.
import ./equipment { Equipment, Mode, Name }
import ./example { example_plan }
import ./plan { Plan, Satellite, Slot }
import ./units { KilobytesPerSecond, Megabytes, SlotSeconds, WattHours, Watts }

pub type Small = Int where 0 <= it <= 6
pub type Choice = Int where 0 <= it <= 2

// The size of a step, in milliwatts or in bytes a second. With `large`, a battery holds an exact
// number of steps however long a slot is.
pub table Scale | step: Int {
  large         | 3600
  whole         | 1000
  uneven        | 1237
  tiny          | 1
}

// A few steps, and a little more in the last decimal place, so that there are ties and near ties.
pub data Rate { steps: Choice, extra: Choice }

// The same for a level, where a step is what a rate of one step comes to in a slot.
pub data Reserve { steps: Small, extra: Choice }

// Each piece of equipment has two modes besides off.
pub data SampleItem { is_radio: Bool, watts: [Rate; 2], rates: [Rate; 2] }
pub data SampleSlot { is_sunlit: Bool, is_pass: Bool, modes: [Choice; 6] }

pub data Sample {
  seconds: SlotSeconds,
  scale: Scale,
  solar: Small,
  charge: Reserve,
  spare_charge: Reserve,
  stored: Reserve,
  spare_memory: Reserve,
  items: [SampleItem; 6],
  items_left_out: Small,
  first: SampleSlot,
  rest: List<SampleSlot>,
}

// These aren't in the alphabet's order, so that it can't be taken for the grid's.
pub const names: List<Name> = ["Payload", "UHF", "Camera", "S band", "Antenna", "Heater"]

pub fn Sample.slots(self) -> List<SampleSlot> { [@first] + copy @rest.first_items(11) }

pub fn Sample.equipment(self) -> [SampleItem] { @items[..@items.size - @items_left_out] }

// Most samples run short in orbit 1. With fewer slots, less equipment and a level that's well
// inside its bounds, many last for several.
pub fn Sample.lasting(self) -> Sample {
  Sample {
    ..self,
    charge: Reserve { ..@charge, steps: max(@charge.steps, 4) },
    spare_memory: Reserve { ..@spare_memory, steps: max(@spare_memory.steps, 4) },
    spare_charge: Reserve { ..@spare_charge, steps: @spare_charge.steps / 3 },
    stored: Reserve { ..@stored, steps: @stored.steps / 3 },
    items_left_out: 4,
    rest: @rest.first_items(3),
  }
}

// Returns milliwatts, or bytes a second.
pub fn Sample.per_second(self, rate: Rate) -> Int { rate.steps * @scale.step + rate.extra }

pub fn Sample.solar_milliwatts(self) -> Int { @solar * @scale.step }

pub fn Sample.milliwatt_hours(self, reserve: Reserve) -> Int {
  reserve.steps * @scale.step * @seconds / 3600 + reserve.extra
}

pub fn Sample.bytes(self, reserve: Reserve) -> Int {
  reserve.steps * @scale.step * @seconds + reserve.extra
}

pub fn Sample.plan(self) -> Plan {
  satellite = Satellite {
    solar_watts: Watts.units(@solar_milliwatts()),
    battery_watt_hours: WattHours.units(
      @milliwatt_hours(@charge) + @milliwatt_hours(@spare_charge)
    ),
    start_watt_hours: WattHours.units(@milliwatt_hours(@charge)),
    memory_megabytes: Megabytes.units(@bytes(@stored) + @bytes(@spare_memory)),
    start_megabytes: Megabytes.units(@bytes(@stored)),
  }

  slots = @slots()
  var made = Plan.new(satellite, @seconds, slots.size)
  for at, slot in slots {
    made.set_slot(at, Slot { is_sunlit: slot.is_sunlit, is_pass: slot.is_pass })
  }

  for row, drawn in @equipment() {
    var item = Equipment.new(names[row], drawn.is_radio, slots.size)
    for mode in 0..2 {
      item.add_mode(Mode {
        name: "mode {mode + 1}",
        watts: Watts.units(@per_second(drawn.watts[mode])),
        kilobytes_per_second: KilobytesPerSecond.units(@per_second(drawn.rates[mode])),
      }) catch _ {
        panic("the names differ")
      }
    }

    for at, slot in slots { item.set_mode_in(at, slot.modes[row]) }
    made.add_equipment(item) catch _ { panic("the names differ") }
  }

  made
}

// Returns the plan with one row of its grid replaced. `modes` has a digit for each slot.
pub fn with_row(take plan: Plan, row: Size, modes: Str) -> Plan {
  plan.change_equipment(row, (edit item) => {
    for slot, digit in modes.bytes { item.set_mode_in(slot, digit - '0') }
  }) catch _ {
    panic("no name has changed")
  }

  plan
}

pub fn example_with(solar_watts: Watts, start_watt_hours: WattHours = 3) -> Plan {
  var plan = example_plan()
  plan.satellite = Satellite { ..plan.satellite, solar_watts, start_watt_hours }
  plan
}

// Returns a plan of one sunlit slot, in which a computer runs and there's nothing else.
pub fn lone_computer(
  satellite: Satellite,
  seconds: SlotSeconds,
  watts: Watts,
  kilobytes_per_second: KilobytesPerSecond,
) -> Plan {
  var plan = Plan.new(satellite, seconds, 1), computer = Equipment.new("Computer", false, 1)
  plan.set_slot(0, Slot { is_sunlit: true })
  computer.add_mode(Mode { name: "run", watts, kilobytes_per_second })
  computer.set_mode_in(0, 1)
  plan.add_equipment(computer)
  plan
}

// Returns a plan of three six-minute slots that starts with a full battery. A computer runs in all
// three, and the sun fills the battery again in the second. So it settles at the battery's capacity
// less one slot's energy, and needs one slot's energy to start with.
pub fn sun_between_shadows(battery: WattHours, watts: Watts) -> Plan {
  satellite = Satellite {
    solar_watts: 20,
    battery_watt_hours: battery,
    start_watt_hours: battery,
    memory_megabytes: 0,
    start_megabytes: 0,
  }

  var plan = lone_computer(satellite, 360, watts, 0)
  plan.resize(3)
  for at in 0..3 { plan.set_slot(at, Slot { is_sunlit: at == 1 }) }
  with_row(plan, 0, "111")
}
