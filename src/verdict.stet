// Whether a plan can be flown again and again.
import ./forecast { Forecast }

pub type Verdict =
  | repeatable
  // The first slot in which the battery runs out or the memory overflows.
  | short(slot: Size)
  // There's no shortage, but the orbit ends with less charge or less free memory than it began.
  | ends_worse

pub fn judge(forecast: Forecast) -> Verdict {
  claim (result is :repeatable)
    == ((every outcome in forecast.outcomes {
      outcome.energy_missing == 0 and outcome.data_lost == 0
    })
      and forecast.end().charge >= forecast.start.charge
      and forecast.capacity.stored - forecast.end().stored
        >= forecast.capacity.stored - forecast.start.stored)
  claim (result is :short(_))
    == any outcome in forecast.outcomes { outcome.energy_missing > 0 or outcome.data_lost > 0 }
  claim if result is :short(slot) {
    slot < forecast.outcomes.size
      and (forecast.outcomes[slot].energy_missing > 0 or forecast.outcomes[slot].data_lost > 0)
      and every earlier in forecast.outcomes[..slot] {
        earlier.energy_missing == 0 and earlier.data_lost == 0
      }
  }

  if forecast.outcomes.find_where(outcome => outcome.has_shortage()) is some(slot) {
    return :short(slot)
  }

  end = forecast.end()
  if end.charge >= forecast.start.charge and end.stored <= forecast.start.stored {
    :repeatable
  } else {
    :ends_worse
  }
}

// The charge after flying the plan for so many whole orbits and then so many slots. Nothing stops
// it from going below zero.
spec fn charge_after(forecast: Forecast, orbits: Int, slots: Int) -> Int {
  decreases (max(orbits, 0), max(slots, 0))

  if not (0 < slots <= forecast.flows.size) {
    if orbits <= 0 { return forecast.start.charge }
    return charge_after(forecast, orbits - 1, forecast.flows.size)
  }

  flow = forecast.flows[slots - 1]
  min(
    charge_after(forecast, orbits, slots - 1) + flow.harvested - flow.used,
    forecast.capacity.charge,
  )
}

// The same for the stored bytes. Nothing stops them from going above the capacity.
spec fn stored_after(forecast: Forecast, orbits: Int, slots: Int) -> Int {
  decreases (max(orbits, 0), max(slots, 0))

  if not (0 < slots <= forecast.flows.size) {
    if orbits <= 0 { return forecast.start.stored }
    return stored_after(forecast, orbits - 1, forecast.flows.size)
  }

  flow = forecast.flows[slots - 1]
  max(stored_after(forecast, orbits, slots - 1) + flow.recorded - flow.downlink, 0)
}

// The harm to rule out: a plan that's called repeatable fails in some later orbit.
pub proof fn repeatable_plan_never_runs_short(forecast: Forecast, orbits: Int, slots: Int) {
  require judge(forecast) is :repeatable, orbits >= 0, 0 <= slots <= forecast.flows.size
  claim charge_after(forecast, orbits, slots) >= 0
  claim stored_after(forecast, orbits, slots) <= forecast.capacity.stored

  no_worse_than_first_orbit(forecast, orbits, slots)
}

proof fn no_worse_than_first_orbit(forecast: Forecast, orbits: Int, slots: Int) {
  require judge(forecast) is :repeatable, orbits >= 0, 0 <= slots <= forecast.flows.size
  decreases (orbits, slots)
  claim charge_after(forecast, orbits, slots) >= forecast.level_before(slots).charge
  claim stored_after(forecast, orbits, slots) <= forecast.level_before(slots).stored

  if slots > 0 {
    no_worse_than_first_orbit(forecast, orbits, slots - 1)
  } else if orbits > 0 {
    no_worse_than_first_orbit(forecast, orbits - 1, forecast.flows.size)
  }
}
