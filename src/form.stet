// The forms in which a user enters numbers and names, and what each does to the plan.
import ./equipment { Equipment, Mode, NameTaken }
import ./field { Field, Refusal }
import ./inventory { Entry }
import ./plan { Plan, Satellite, TooMuchEquipment, max_equipment, max_slots }
import ./units { max_slot_seconds, plain }

pub type Subject = satellite | new_equipment | new_mode(item: Size) | existing(Entry)

// `is_radio` is a checkbox, which only a form for equipment has. `problem` says why the form was
// last refused.
pub data Form {
  subject: Subject,
  title: Text,
  fields: List<Field>,
  is_radio: Bool? = none,
  problem: Text = "",
}

pub fn satellite_form(plan: Plan) -> Form {
  satellite = plan.satellite
  Form {
    subject: :satellite,
    title: "Orbit and satellite",
    fields: [
      Field { label: "Slots in the orbit", typed: "{plan.slots.size}" },
      Field { label: "Slot length (s)", typed: "{plan.slot_seconds}" },
      Field { label: "Power in sunlight (W)", typed: plain(satellite.solar_watts) },
      Field { label: "Battery capacity (Wh)", typed: plain(satellite.battery_watt_hours) },
      Field { label: "Charge at start (Wh)", typed: plain(satellite.start_watt_hours) },
      Field { label: "Memory capacity (MB)", typed: plain(satellite.memory_megabytes) },
      Field { label: "Stored at start (MB)", typed: plain(satellite.start_megabytes) },
    ],
  }
}

pub fn new_equipment_form() -> Form {
  Form {
    subject: :new_equipment,
    title: "New equipment",
    fields: [Field { label: "Name", typed: "" }],
    is_radio: false,
  }
}

pub fn new_mode_form(plan: Plan, item: Size) -> Form {
  owner = plan.equipment[item].value
  Form {
    subject: :new_mode(item),
    title: "New mode for {owner.name}",
    fields: mode_fields(owner, "", "", "0"),
  }
}

pub fn form_for(plan: Plan, entry: Entry) -> Form {
  owner = plan.equipment[entry.owner()].value
  match entry {
    :equipment(_) => Form {
      subject: :existing(entry),
      title: "Equipment",
      fields: [Field { label: "Name", typed: owner.name }],
      is_radio: owner.is_radio,
    }
    :mode(_, at) => {
      mode = owner.modes[at]
      Form {
        subject: :existing(entry),
        title: "Mode of {owner.name}",
        fields: mode_fields(owner, mode.name, plain(mode.watts), plain(mode.kilobytes_per_second)),
      }
    }
  }
}

fn mode_fields(owner: Equipment, name: Str, watts: Str, rate: Str) -> List<Field> {
  [
    Field { label: "Name", typed: name },
    Field { label: "Power (W)", typed: watts },
    Field {
      label: if owner.is_radio { "Data sent (kB/s)" } else { "Data recorded (kB/s)" },
      typed: rate,
    },
  ]
}

// Nothing has changed but what a form with this subject shows.
pub spec fn Subject.leaves_the_rest(self, before: Plan, after: Plan) -> Bool {
  keeps_orbit = after.has_settings_of(before) and after.slots == before.slots
  row = match self {
    :satellite => return after.keeps_grid_of(before)
    :new_equipment => return keeps_orbit and before.equipment.is_prefix_of(after.equipment)
    :new_mode(item) => item
    :existing(entry) => entry.owner()
  }

  was = before.equipment.get(row) else return false
  now = after.equipment.get(row) else return false
  keeps_kind = now.name == was.name and now.is_radio == was.is_radio
  keeps_orbit
    and after.equipment == before.equipment.with_item_at(row, now)
    and now.schedule == was.schedule
    and match self {
      :new_mode(_) => keeps_kind and was.modes.is_prefix_of(now.modes)
      :existing(:mode(_, at)) => keeps_kind
        and at < was.modes.size == now.modes.size
        and now.modes == was.modes.with_item_at(at, now.modes[at])
      else => now.modes == was.modes
    }
}

// Makes the change that the form describes, or fails with a Refusal.
pub fn Form.apply(self, edit plan: Plan) {
  claim if succeeds { @subject.leaves_the_rest(old plan, plan) }

  @change(edit plan) catch e {
    fail match e {
      Refusal(refusal) => refusal
      NameTaken(taken) => Refusal { message: "The name {taken.name} is already in use." }
      TooMuchEquipment(_) => Refusal {
        message: "A plan has room for {max_equipment} pieces of equipment.",
      }
    }
  }
}

fn Form.change(self, edit plan: Plan) {
  is_radio = @is_radio == true
  match @subject {
    :satellite => apply_satellite(@fields, edit plan)
    :new_equipment =>
      plan.add_equipment(Equipment.new(@fields[0].name(), is_radio, plan.slots.size))
    :existing(:equipment(item)) => {
      name = @fields[0].name()
      plan.change_equipment(item, (edit owner) => (owner.name, owner.is_radio) = (name, is_radio))
    }
    :new_mode(item) => {
      mode = read_mode(@fields)
      plan.change_equipment(item, (edit owner) => owner.add_mode(mode))
    }
    :existing(:mode(item, at)) => {
      mode = read_mode(@fields)
      plan.change_equipment(item, (edit owner) => owner.replace_mode(at, mode))
    }
  }
}

fn read_mode(fields: [Field]) -> Mode {
  [name, power, rate] = fields else panic("it has three fields")
  Mode { name: name.name(), watts: power.watts(), kilobytes_per_second: rate.data_rate() }
}

fn apply_satellite(fields: [Field], edit plan: Plan) {
  [count, length, solar, battery, charge, memory, stored] = fields else panic("it has seven fields")
  slot_count = count.whole_number(max_slots)
  slot_seconds = length.whole_number(max_slot_seconds)
  solar_watts = solar.watts()
  battery_watt_hours = battery.watt_hours()
  start_watt_hours = charge.watt_hours()
  memory_megabytes = memory.megabytes()
  start_megabytes = stored.megabytes()
  if start_watt_hours > battery_watt_hours { fail charge.needs("no more than the capacity") }
  if start_megabytes > memory_megabytes { fail stored.needs("no more than the capacity") }

  plan.resize(slot_count)
  plan.slot_seconds = slot_seconds
  plan.satellite = Satellite {
    solar_watts,
    battery_watt_hours,
    start_watt_hours,
    memory_megabytes,
    start_megabytes,
  }
}
