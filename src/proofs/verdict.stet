// Proves that a plan which is called repeatable can be flown for ever.
part of verdict

// The charge after flying the plan for so many whole orbits and then so many slots. Nothing stops
// it from going below zero, so a shortage shows in the level itself. `orbits.spare_from` stops at
// zero, and so a claim that it's never below zero would be true of any plan.
spec fn charge_after(forecast: Forecast, orbits: Int, slots: Int) -> Int {
  decreases (max(orbits, 0), max(slots, 0))

  if not (0 < slots <= forecast.flows.size) {
    if orbits <= 0 { return forecast.start.charge }
    return charge_after(forecast, orbits - 1, forecast.flows.size)
  }

  flow = forecast.flows[slots - 1]
  min(
    charge_after(forecast, orbits, slots - 1) + flow.harvested - flow.used,
    forecast.capacity.charge,
  )
}

// The same for the stored bytes. Nothing stops them from going above the capacity.
spec fn stored_after(forecast: Forecast, orbits: Int, slots: Int) -> Int {
  decreases (max(orbits, 0), max(slots, 0))

  if not (0 < slots <= forecast.flows.size) {
    if orbits <= 0 { return forecast.start.stored }
    return stored_after(forecast, orbits - 1, forecast.flows.size)
  }

  flow = forecast.flows[slots - 1]
  max(stored_after(forecast, orbits, slots - 1) + flow.recorded - flow.downlink, 0)
}

// The harm to rule out: a plan that's called repeatable fails in some later orbit.
pub proof fn repeatable_plan_never_runs_short(forecast: Forecast, orbits: Int, slots: Int) {
  require judge(forecast) is :repeatable, orbits >= 0, 0 <= slots <= forecast.flows.size
  claim charge_after(forecast, orbits, slots) >= 0
  claim stored_after(forecast, orbits, slots) <= forecast.capacity.stored

  no_worse_than_first_orbit(forecast, orbits, slots)
}

proof fn no_worse_than_first_orbit(forecast: Forecast, orbits: Int, slots: Int) {
  require judge(forecast) is :repeatable, orbits >= 0, 0 <= slots <= forecast.flows.size
  decreases (orbits, slots)
  claim charge_after(forecast, orbits, slots) >= forecast.level_before(slots).charge
  claim stored_after(forecast, orbits, slots) <= forecast.level_before(slots).stored

  if slots > 0 {
    no_worse_than_first_orbit(forecast, orbits, slots - 1)
  } else if orbits > 0 {
    no_worse_than_first_orbit(forecast, orbits - 1, forecast.flows.size)
  }
}
