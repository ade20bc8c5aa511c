// The plan that a new file starts with: a one-unit CubeSat in a 96-minute orbit.
import ./equipment { Equipment, Mode }
import ./plan { Plan, Satellite, Slot }

const slot_count = 16

pub fn example_plan() -> Plan {
  build() catch _ { panic("the example breaks no rule") }
}

fn build() -> Plan {
  satellite = Satellite {
    solar_watts: 3,
    battery_watt_hours: 5,
    start_watt_hours: 3,
    memory_megabytes: 4,
    start_megabytes: 0.5,
  }

  var cubesat = Plan.new(satellite, 360, slot_count)
  for at in 0..slot_count {
    cubesat.set_slot(at, Slot { is_sunlit: at < 10, is_pass: at is 7 | 8 })
  }

  cubesat.add_equipment(item("Computer", false, "1111111111111111", [
    Mode { name: "run", watts: 0.4, kilobytes_per_second: 0.05 },
  ]))
  cubesat.add_equipment(item("Camera", false, "0012210000000000", [
    Mode { name: "standby", watts: 0.3, kilobytes_per_second: 0 },
    Mode { name: "photo", watts: 1.5, kilobytes_per_second: 4 },
  ]))
  cubesat.add_equipment(item("Heater", false, "0000000000011221", [
    Mode { name: "low", watts: 0.8, kilobytes_per_second: 0 },
    Mode { name: "high", watts: 2, kilobytes_per_second: 0 },
  ]))
  cubesat.add_equipment(item("Radio", true, "0000001220000000", [
    Mode { name: "listen", watts: 0.2, kilobytes_per_second: 0 },
    Mode { name: "send", watts: 4, kilobytes_per_second: 4.8 },
  ]))
  cubesat
}

// `schedule` has a digit for each slot: 0 for off, 1 for the first of `modes`, and so on.
fn item(take name: equipment.Name, is_radio: Bool, schedule: Str, modes: [Mode]) -> Equipment {
  var made = Equipment.new(name, is_radio, slot_count)
  for mode in modes { made.add_mode(mode) }
  for slot, digit in schedule.bytes { made.set_mode_in(slot, digit - '0') }
  made
}
