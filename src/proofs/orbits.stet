// Proves that skipping to an orbit gives what flying there would.
part of orbits

// The harm to rule out: an orbit is shown that the satellite would never fly. A Forecast's own
// claims say that each of its slots follows from the one before.
pub proof fn each_orbit_starts_where_the_last_ended(first: Forecast, orbit: Orbit) {
  claim forecast_for(first, orbit).start
    == if orbit == 1 { first.start } else { forecast_for(first, orbit - 1).end() }

  if orbit > 1 {
    levels_match(first, forecast_for(first, orbit - 1), :power, first.flows.size)
    levels_match(first, forecast_for(first, orbit - 1), :memory, first.flows.size)
  }
}

pub proof fn levels_match(first: Forecast, flown: Forecast, resource: Resource, slots: Int) {
  require flown.capacity == first.capacity, flown.flows == first.flows
  require 0 <= slots <= first.flows.size
  decreases slots
  claim resource.spare(flown.level_before(slots), first.capacity)
    == spare_from(first, resource, resource.spare(flown.start, first.capacity), slots)

  if slots > 0 { levels_match(first, flown, resource, slots - 1) }
}

spec fn bounded(amount: Int, least: Int, most: Int) -> Int { min(max(amount, least), most) }

pub proof fn slots_make_one_step(first: Forecast, resource: Resource, start: Int, slots: Int) {
  require 0 <= start <= resource.held(first.capacity), 0 <= slots <= first.flows.size
  decreases slots

  spec least = spare_from(first, resource, 0, slots)
  spec most = spare_from(first, resource, resource.held(first.capacity), slots)
  claim least <= most
  claim spare_from(first, resource, start, slots)
    == bounded(start + first.flows[..slots].sum(flow => resource.gain(flow)), least, most)

  if slots > 0 { slots_make_one_step(first, resource, start, slots - 1) }
}

proof fn orbits_take_even_steps(first: Forecast, resource: Resource, drift: Drift, orbit: Int) {
  require drift.describes(first, resource), orbit >= 1
  decreases orbit

  spec second = bounded(drift.start + drift.gain, drift.least, drift.most)
  claim if orbit > 1 {
    spare_before(first, resource, orbit)
      == bounded(second + (orbit - 2) * drift.gain, drift.least, drift.most)
  }

  if orbit > 1 {
    orbits_take_even_steps(first, resource, drift, orbit - 1)
    slots_make_one_step(first, resource, spare_before(first, resource, orbit - 1), first.flows.size)
  }
}

proof fn rest_is_steady(first: Forecast, power: Drift, memory: Drift, orbit: Orbit) {
  require power.describes(first, :power), memory.describes(first, :memory)
  require orbit == last_orbit or (power.rests_in(orbit) and memory.rests_in(orbit))
  require orbit == 1 or not (power.rests_in(orbit - 1) and memory.rests_in(orbit - 1))
  claim is_steady(first, orbit) and every earlier in 1..orbit { not is_steady(first, earlier) }

  // Both levels rest in this orbit. Had both rested earlier, they would in the one before it too.
  rest_is_no_change(first, :power, power, orbit)
  rest_is_no_change(first, :memory, memory, orbit)
  if orbit > 1 {
    rest_is_no_change(first, :power, power, orbit - 1)
    rest_is_no_change(first, :memory, memory, orbit - 1)
    prove every earlier in 1..orbit { not is_steady(first, earlier) } by {
      no_change_lasts(first, :power, earlier, orbit - 1)
      no_change_lasts(first, :memory, earlier, orbit - 1)
    }
  }
}

proof fn rest_is_no_change(first: Forecast, resource: Resource, drift: Drift, orbit: Orbit) {
  require drift.describes(first, resource)

  spec rests = spare_before(first, resource, orbit + 1) == spare_before(first, resource, orbit)
  claim drift.rests_in(orbit) == rests
  claim if orbit == last_orbit { rests }

  orbits_take_even_steps(first, resource, drift, orbit)
  slots_make_one_step(first, resource, spare_before(first, resource, orbit), first.flows.size)
}

pub proof fn no_change_lasts(first: Forecast, resource: Resource, orbit: Int, later: Int) {
  require 1 <= orbit <= later
  require spare_before(first, resource, orbit + 1) == spare_before(first, resource, orbit)
  decreases later
  claim spare_before(first, resource, later) == spare_before(first, resource, orbit)
  claim spare_before(first, resource, later + 1) == spare_before(first, resource, orbit)

  if orbit < later { no_change_lasts(first, resource, orbit, later - 1) }
}

pub proof fn more_is_never_worse(
  first: Forecast,
  resource: Resource,
  less: Int,
  more: Int,
  slots: Int,
) {
  require less <= more, slots >= 0
  decreases slots
  claim spare_from(first, resource, less, slots) <= spare_from(first, resource, more, slots)

  if slots > 0 { more_is_never_worse(first, resource, less, more, slots - 1) }
}

pub proof fn equal_levels_stay_equal(
  first: Forecast,
  resource: Resource,
  one: Int,
  other: Int,
  slot: Int,
  later: Int,
) {
  require 0 <= slot <= later <= first.flows.size
  require spare_from(first, resource, one, slot) == spare_from(first, resource, other, slot)
  decreases later
  claim spare_from(first, resource, one, later) == spare_from(first, resource, other, later)

  if slot < later {
    equal_levels_stay_equal(first, resource, one, other, slot, later - 1)
  }
}

// From orbit to orbit, a level only rises or only falls.
pub proof fn drift_is_one_way(first: Forecast, resource: Resource, orbit: Int, later: Int) {
  require 1 <= orbit <= later
  decreases later
  claim if spare_before(first, resource, 2) >= spare_before(first, resource, 1) {
    spare_before(first, resource, later) >= spare_before(first, resource, orbit)
  } else {
    spare_before(first, resource, later) <= spare_before(first, resource, orbit)
  }

  if orbit < later and later > 2 {
    drift_is_one_way(first, resource, orbit, later - 1)
    drift_is_one_way(first, resource, later - 2, later - 1)
    a = spare_before(first, resource, later - 2)
    b = spare_before(first, resource, later - 1)
    more_is_never_worse(first, resource, min(a, b), max(a, b), first.flows.size)
  }
}

// `flown` has this orbit's start, and so it has its shortages.
pub proof fn shortfalls_match(first: Forecast, orbit: Int, flown: Forecast) {
  require is_forecast_for(first, orbit, flown)
  claim every slot, outcome in flown.outcomes {
    outcome.energy_missing == shortfall_at(first, :power, orbit, slot)
      and outcome.data_lost == shortfall_at(first, :memory, orbit, slot)
  } by {
    levels_match(first, flown, :power, slot)
    levels_match(first, flown, :memory, slot)
  }
}
