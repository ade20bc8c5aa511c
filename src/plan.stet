// A plan for one orbit: the satellite, the time slots, and what each piece of equipment does.
import json { Json }
import ./equipment { Equipment, NameTaken, off }
import ./units { Megabytes, SlotSeconds, WattHours, Watts }

// Like the ranges in units.stet, these keep an orbit's totals inside an Int.
pub const max_slots = 10_000
pub const max_equipment = 100

pub type SlotCount = Int where 1 <= it <= max_slots

pub data Satellite {
  solar_watts: Watts,
  battery_watt_hours: WattHours,
  start_watt_hours: WattHours,
  memory_megabytes: Megabytes,
  start_megabytes: Megabytes,
}
  where start_watt_hours <= battery_watt_hours, "the battery can't start with more than it holds",
    start_megabytes <= memory_megabytes, "the memory can't start with more than it holds"

pub data Slot { is_sunlit: Bool = false, is_pass: Bool = false }

// The equipment is frozen so that the versions kept for undo share the rows that didn't change.
pub type Plan {
  pub satellite: Satellite,
  pub slot_seconds: SlotSeconds,
  pub readonly slots: List<Slot>,
  pub readonly equipment: List<Frozen<Equipment>>,
}
  claim 1 <= @slots.size <= max_slots and @equipment.size <= max_equipment
  claim every item in @equipment { item.schedule.size == @slots.size }
  // The timeline goes by names, so two pieces of equipment can't share one.
  // allow(slow-guard): there are at most `max_equipment`.
  claim every i in 0..@equipment.size {
    every j in 0..i { @equipment[i].name != @equipment[j].name }
  }

pub Plan is Json { is_saved = true }

pub data TooMuchEquipment {}

// Returns a plan with no equipment, no sunlight and no passes.
pub fn Plan.new(satellite: Satellite, slot_seconds: SlotSeconds, slot_count: SlotCount) -> Plan {
  Plan { satellite, slot_seconds, slots: List.filled(slot_count, Slot {}), equipment: [] }
}

// Returns the seconds from the start of the orbit to the start of this slot.
pub fn Plan.start_of(self, slot: Size) -> Int { slot * @slot_seconds }

pub spec fn Plan.has_settings_of(self, other: Plan) -> Bool {
  @satellite == other.satellite and @slot_seconds == other.slot_seconds
}

pub fn Plan.set_slot(edit self, at: Size, slot: Slot) {
  require at < @slots.size
  claim @slots == (old @slots).with_item_at(at, slot)
  claim @has_settings_of(old self) and @equipment == old @equipment

  @slots[at] = slot
}

// The slots that both have are the same, in every row. Any others are dark, with everything off.
pub spec fn Plan.keeps_grid_of(self, before: Plan) -> Bool {
  (every at, slot in @slots {
    slot == (before.slots.get(at) else Slot { is_sunlit: false, is_pass: false })
  })
    and @equipment.size == before.equipment.size
    and every row, item in @equipment {
      item.value.is_like(before.equipment[row].value) and every at, mode in item.schedule {
        mode == (before.equipment[row].schedule.get(at) else off)
      }
    }
}

// Drops slots from the end, or adds dark ones in which everything is off.
pub fn Plan.resize(edit self, slot_count: SlotCount) {
  claim @slots.size == slot_count and @keeps_grid_of(old self) and @has_settings_of(old self)

  @slots.truncate(slot_count)
  @slots.grow_to(slot_count, Slot {})
  @equipment = @equipment.map(item => Frozen.of(item.value.resized(slot_count)))
}

pub fn Plan.add_equipment(edit self, take item: Equipment) {
  require item.schedule.size == @slots.size
  claim fails
    == (old @equipment.size == max_equipment
      or any other in old @equipment { other.name == (old item).name })
  claim @equipment == if fails { old @equipment } else { old @equipment + [Frozen.of(old item)] }
  claim @has_settings_of(old self) and @slots == old @slots

  if @equipment.size == max_equipment { fail TooMuchEquipment {} }
  if @equipment.any(other => other.name == item.name) { fail NameTaken { name: item.name } }
  @equipment.push(Frozen.of(item))
}

// Changes one piece of equipment. If that fails, the plan stays as it was.
pub fn Plan.change_equipment(edit self, at: Size, change: fn(edit Equipment) fails NameTaken) {
  require at < @equipment.size
  claim if fails { self == old self }
  claim @equipment == (old @equipment).with_item_at(at, @equipment[at])
  claim @has_settings_of(old self) and @slots == old @slots

  var item = copy @equipment[at].value
  change(edit item)
  if item.schedule.size != @slots.size { panic("only `resize` may change the number of slots") }
  for index, other in @equipment {
    if index != at and other.name == item.name { fail NameTaken { name: item.name } }
  }

  @equipment[at] = Frozen.of(item)
}

pub fn Plan.remove_equipment(edit self, at: Size) {
  require at < @equipment.size
  claim @equipment == (old @equipment).without(at)
  claim @has_settings_of(old self) and @slots == old @slots

  _ = @equipment.remove(at)
}
