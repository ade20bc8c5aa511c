// The forms in which a user enters numbers and names, and what each does to the plan.
import unicode
import ./plan { Plan, Satellite, SlotCount, max_slots }
import ./units { Megabytes, SlotSeconds, WattHours, Watts, plain }

pub type Subject = satellite

pub data Field { label: Text, typed: Text }

// `problem` says why the form was last refused.
pub data Form { subject: Subject, title: Text, fields: List<Field>, problem: Text = "" }

pub data Refusal { message: Text }

pub fn satellite_form(plan: Plan) -> Form {
  satellite = plan.satellite
  Form {
    subject: :satellite,
    title: "Orbit and satellite",
    fields: [
      Field { label: "Slots in the orbit", typed: "{plan.slots.size}" },
      Field { label: "Slot length (s)", typed: "{plan.slot_seconds}" },
      Field { label: "Power in sunlight (W)", typed: plain(satellite.solar_watts) },
      Field { label: "Battery capacity (Wh)", typed: plain(satellite.battery_watt_hours) },
      Field { label: "Charge at start (Wh)", typed: plain(satellite.start_watt_hours) },
      Field { label: "Memory capacity (MB)", typed: plain(satellite.memory_megabytes) },
      Field { label: "Stored at start (MB)", typed: plain(satellite.start_megabytes) },
    ],
  }
}

// Makes the change that the form describes, or fails with a Refusal.
pub fn Form.apply(self, edit plan: Plan) {
  match @subject {
    :satellite => apply_satellite(@fields, edit plan)
  }
}

fn apply_satellite(fields: [Field], edit plan: Plan) {
  [count, length, solar, battery, charge, memory, stored] = fields else panic("it has seven fields")
  slot_count = count.slot_count()
  slot_seconds = length.slot_seconds()
  solar_watts = solar.watts()
  battery_watt_hours = battery.watt_hours()
  start_watt_hours = charge.watt_hours()
  memory_megabytes = memory.megabytes()
  start_megabytes = stored.megabytes()
  if start_watt_hours > battery_watt_hours { fail charge.needs("no more than the capacity") }
  if start_megabytes > memory_megabytes { fail stored.needs("no more than the capacity") }

  plan.resize(slot_count)
  plan.slot_seconds = slot_seconds
  plan.satellite = Satellite {
    solar_watts,
    battery_watt_hours,
    start_watt_hours,
    memory_megabytes,
    start_megabytes,
  }
}

fn Field.needs(self, what: Str) -> Refusal { Refusal { message: "{@label} must be {what}." } }

fn Field.text(self) -> Str { unicode.trim(@typed) }

fn Field.slot_count(self) -> SlotCount {
  if @text().to_int() is some(number) and SlotCount.of(number) is some(count) { return count }
  fail @needs("a whole number from 1 to {max_slots}")
}

fn Field.slot_seconds(self) -> SlotSeconds {
  if @text().to_int() is some(number) and SlotSeconds.of(number) is some(seconds) { return seconds }
  fail @needs("a whole number from 1 to 3600")
}

fn Field.watts(self) -> Watts {
  units.read_watts(@text()) else fail @needs("from 0 to 10000, with up to 3 decimals")
}

fn Field.watt_hours(self) -> WattHours {
  units.read_watt_hours(@text()) else fail @needs("from 0 to 1000000, with up to 3 decimals")
}

fn Field.megabytes(self) -> Megabytes {
  units.read_megabytes(@text()) else fail @needs("from 0 to 100000000, with up to 6 decimals")
}
