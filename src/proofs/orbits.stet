// Proves that skipping to an orbit gives what flying there would.
part of orbits

// The harm to rule out: an orbit is shown that the satellite would never fly. A Forecast's own
// claims say that each of its slots follows from the one before.
pub proof fn each_orbit_starts_where_the_last_ended(first: Forecast, orbit: Orbit) {
  claim forecast_for(first, orbit).start
    == if orbit == 1 { first.start } else { forecast_for(first, orbit - 1).end() }

  if orbit > 1 {
    levels_match(first, forecast_for(first, orbit - 1), :power, first.flows.size)
    levels_match(first, forecast_for(first, orbit - 1), :memory, first.flows.size)
  }
}

proof fn levels_match(first: Forecast, flown: Forecast, resource: Resource, slots: Int) {
  require flown.capacity == first.capacity, flown.flows == first.flows
  require 0 <= slots <= first.flows.size
  decreases slots
  claim resource.spare(flown.level_before(slots), first.capacity)
    == spare_from(first, resource, resource.spare(flown.start, first.capacity), slots)

  if slots > 0 { levels_match(first, flown, resource, slots - 1) }
}

spec fn bounded(amount: Int, least: Int, most: Int) -> Int { min(max(amount, least), most) }

proof fn slots_make_one_step(first: Forecast, resource: Resource, start: Int, slots: Int) {
  require 0 <= start <= resource.held(first.capacity), 0 <= slots <= first.flows.size
  decreases slots

  spec least = spare_from(first, resource, 0, slots)
  spec most = spare_from(first, resource, resource.held(first.capacity), slots)
  claim least <= most
  claim spare_from(first, resource, start, slots)
    == bounded(start + first.flows[..slots].sum(flow => resource.gain(flow)), least, most)

  if slots > 0 { slots_make_one_step(first, resource, start, slots - 1) }
}

proof fn orbits_take_even_steps(first: Forecast, resource: Resource, drift: Drift, orbit: Int) {
  require drift.describes(first, resource), orbit >= 1
  decreases orbit

  spec second = bounded(drift.start + drift.gain, drift.least, drift.most)
  claim if orbit > 1 {
    spare_before(first, resource, orbit)
      == bounded(second + (orbit - 2) * drift.gain, drift.least, drift.most)
  }

  if orbit > 1 {
    orbits_take_even_steps(first, resource, drift, orbit - 1)
    slots_make_one_step(first, resource, spare_before(first, resource, orbit - 1), first.flows.size)
  }
}
