// What one time slot does to the battery and the memory.
//
// Energy is in millijoules and data is in bytes. A milliwatt for a second is a millijoule, so
// nothing here is ever rounded.

// Millijoules or bytes. The limit is what the largest plan can use in one slot.
pub type Amount = Int where 0 <= it <= 400_000_000_000_000

// How much the battery and the memory hold, or how much they can hold.
pub data Level { charge: Amount, stored: Amount }

// What the plan supplies and asks for in one slot. `downlink` is how much the radios could send.
pub data Flow { harvested: Amount, used: Amount, recorded: Amount, downlink: Amount }

pub data Outcome {
  after: Level,
  energy_lost: Amount,     // sunlight that didn't fit in the battery
  energy_missing: Amount,  // what the equipment needed and couldn't have
  sent: Amount,
  data_lost: Amount,  // what didn't fit in the memory
}

pub fn Level.fits_in(self, capacity: Level) -> Bool {
  @charge <= capacity.charge and @stored <= capacity.stored
}

pub fn Outcome.has_shortage(self) -> Bool { @energy_missing > 0 or @data_lost > 0 }

// All energy is kept, used or reported. It's lost only from a full battery, and missing only from
// an empty one.
pub spec fn accounts_for_energy(
  capacity: Level,
  before: Level,
  flow: Flow,
  outcome: Outcome,
) -> Bool {
  before.charge + flow.harvested + outcome.energy_missing
      == outcome.after.charge + flow.used + outcome.energy_lost
    and (outcome.energy_lost == 0 or outcome.after.charge == capacity.charge)
    and (outcome.energy_missing == 0 or outcome.after.charge == 0)
    and (outcome.energy_lost == 0 or outcome.energy_missing == 0)
}

// All data is kept, sent or reported. It's lost only from a full memory, and the radios send all
// that they can.
pub spec fn accounts_for_data(
  capacity: Level,
  before: Level,
  flow: Flow,
  outcome: Outcome,
) -> Bool {
  before.stored + flow.recorded == outcome.after.stored + outcome.sent + outcome.data_lost
    and (outcome.data_lost == 0 or outcome.after.stored == capacity.stored)
    and outcome.sent == min(flow.downlink, before.stored + flow.recorded)
}

// Everything in a slot runs at once and at a steady rate. So sunlight powers the equipment even if
// the battery is empty, and a radio can pass on what's being recorded even if the memory is full.
pub fn run_slot(capacity: Level, before: Level, flow: Flow) -> Outcome {
  proved require before.fits_in(capacity)
  claim result.after.charge <= capacity.charge and result.after.stored <= capacity.stored
  claim accounts_for_energy(capacity, before, flow, result)
  claim accounts_for_data(capacity, before, flow, result)

  energy = before.charge + flow.harvested - flow.used
  sent = min(flow.downlink, before.stored + flow.recorded)
  unsent = before.stored + flow.recorded - sent
  Outcome {
    after: Level { charge: energy.clamp(0, capacity.charge), stored: min(unsent, capacity.stored) },
    energy_lost: max(energy - capacity.charge, 0),
    energy_missing: max(-energy, 0),
    sent,
    data_lost: max(unsent - capacity.stored, 0),
  }
}
