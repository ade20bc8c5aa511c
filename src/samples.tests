// Small plans for tests. Their numbers are close enough that the battery and the memory often fill
// and empty.
import ./equipment { Equipment, Mode }
import ./plan { Plan, Satellite, Slot }
import ./units { KilobytesPerSecond, Megabytes, WattHours, Watts }

pub type Small = Int where 0 <= it <= 6
pub type Choice = Int where 0 <= it <= 2
pub data SampleSlot { is_sunlit: Bool, is_pass: Bool, modes: [Choice; 3] }

// The equipment is a camera and two radios, each with two modes besides off. A unit is a watt for
// an hour, or a kilobyte a second for an hour, and each slot is an hour long.
pub data Sample {
  solar: Small,
  charge: Small,
  spare_charge: Small,
  stored: Small,
  spare_memory: Small,
  watts: [[Choice; 2]; 3],
  rates: [[Choice; 2]; 3],
  first: SampleSlot,
  rest: List<SampleSlot>,
}

pub fn Sample.slots(self) -> List<SampleSlot> { [@first] + copy @rest.first_items(11) }

pub fn Sample.plan(self) -> Plan {
  satellite = Satellite {
    solar_watts: Watts(@solar),
    battery_watt_hours: WattHours(@charge + @spare_charge),
    start_watt_hours: WattHours(@charge),
    memory_megabytes: Megabytes.units((@stored + @spare_memory) * 3_600_000),
    start_megabytes: Megabytes.units(@stored * 3_600_000),
  }

  slots = @slots()
  var made = Plan.new(satellite, 3600, slots.size)
  for at, slot in slots {
    made.set_slot(at, Slot { is_sunlit: slot.is_sunlit, is_pass: slot.is_pass })
  }

  for row in 0..3 {
    var item = Equipment.new(["Camera", "UHF", "S band"][row], row > 0, slots.size)
    for mode in 0..2 {
      item.add_mode(Mode {
        name: "mode {mode + 1}",
        watts: Watts(@watts[row][mode]),
        kilobytes_per_second: KilobytesPerSecond(@rates[row][mode]),
      }) catch _ {
        panic("the names differ")
      }
    }

    for at, slot in slots { item.set_mode_in(at, slot.modes[row]) }
    made.add_equipment(item) catch _ { panic("the names differ") }
  }

  made
}

// Returns the plan with one row of its grid replaced. `modes` has a digit for each slot.
pub fn with_row(take plan: Plan, row: Size, modes: Str) -> Plan {
  plan.change_equipment(row, (edit item) => {
    for slot, digit in modes.bytes { item.set_mode_in(slot, digit - '0') }
  }) catch _ {
    panic("no name has changed")
  }

  plan
}
