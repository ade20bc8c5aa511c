// A piece of equipment: its modes, and its row of the grid.
import json { Json }
import unicode
import ./units { KilobytesPerSecond, Watts }

pub type Name = Text where is_name(it), "must be one line of text, with no space around it"

fn is_name(text: Str) -> Bool {
  not text.is_empty()
    and unicode.trim(text) == text
    and not text.chars.any(char => char < ' ' or char.is_unsafe_to_print())
}

// A radio's data rate is how fast it sends. Any other equipment's is how fast it records.
pub data Mode { name: Name, watts: Watts, kilobytes_per_second: KilobytesPerSecond }

// Every piece of equipment has the mode "off", at this position.
pub const off = 0

// `schedule` has, for each slot, the position of its mode in `modes`.
pub type Equipment {
  pub name: Name,
  pub is_radio: Bool,
  pub readonly modes: List<Mode>,
  pub readonly schedule: List<Size>,
}
  claim @modes.size > 0
    and @modes[off].name == "off"
    and @modes[off].watts == 0
    and @modes[off].kilobytes_per_second == 0
  claim every mode in @schedule { mode < @modes.size }
  // The timeline goes by names, so two modes can't share one.
  // allow(slow-guard): modes are typed in by hand, so there are few.
  claim every i in 0..@modes.size {
    every j in 0..i { @modes[i].name != @modes[j].name }
  }

pub Equipment is Json

pub data NameTaken { name: Text }

// Returns equipment that's off in every slot, and has no other mode yet.
pub fn Equipment.new(take name: Name, is_radio: Bool, slot_count: Size) -> Equipment {
  claim result.schedule.size == slot_count
  claim result.name == old name and result.is_radio == is_radio and result.modes.size == 1

  Equipment {
    name,
    is_radio,
    modes: [Mode { name: "off", watts: 0, kilobytes_per_second: 0 }],
    schedule: List.filled(slot_count, off),
  }
}

pub fn Equipment.mode_in(self, slot: Size) -> read Mode {
  require slot < @schedule.size

  @modes[@schedule[slot]]
}

// The two differ in nothing but their schedules.
pub spec fn Equipment.is_like(self, other: Equipment) -> Bool {
  @name == other.name and @is_radio == other.is_radio and @modes == other.modes
}

pub fn Equipment.set_mode_in(edit self, slot: Size, mode: Size) {
  require slot < @schedule.size, mode < @modes.size
  claim @is_like(old self) and @schedule == (old @schedule).with_item_at(slot, mode)

  @schedule[slot] = mode
}

// Drops slots from the end, or adds ones in which it's off.
pub fn Equipment.resized(self, slot_count: Size) -> Equipment {
  claim result.schedule.size == slot_count and result.is_like(self)
  claim every slot, mode in result.schedule { mode == (@schedule.get(slot) else off) }

  var schedule = copy @schedule.first_items(slot_count)
  schedule.grow_to(slot_count, off)
  Equipment { ..self, schedule }
}

pub fn Equipment.add_mode(edit self, take mode: Mode) {
  claim fails == any other in old @modes { other.name == (old mode).name }
  claim @modes == if fails { old @modes } else { old @modes + [old mode] }
  claim @schedule == old @schedule

  if @modes.any(other => other.name == mode.name) { fail NameTaken { name: mode.name } }
  @modes.push(mode)
}

pub fn Equipment.replace_mode(edit self, at: Size, take mode: Mode) {
  require off < at < @modes.size
  claim fails == any index, other in old @modes { index != at and other.name == (old mode).name }
  claim @modes == if fails { old @modes } else { (old @modes).with_item_at(at, old mode) }
  claim @schedule == old @schedule

  for index, other in @modes {
    if index != at and other.name == mode.name { fail NameTaken { name: mode.name } }
  }

  @modes[at] = mode
}

// The slots that had this mode are turned off, and every other slot keeps the mode that it had.
pub spec fn Equipment.is_without_mode(self, before: Equipment, at: Int) -> Bool {
  off < at < before.modes.size
    and @name == before.name
    and @is_radio == before.is_radio
    and @modes == before.modes.without(at)
    and @schedule.size == before.schedule.size
    and every slot, was in before.schedule {
      @modes[@schedule[slot]] == before.modes[if was == at { off } else { was }]
    }
}

pub fn Equipment.remove_mode(edit self, at: Size) {
  require off < at < @modes.size
  claim @is_without_mode(old self, at)

  @schedule =
    @schedule.map(mode => if mode == at { off } else if mode > at { mode - 1 } else { mode })
  _ = @modes.remove(at)
}
