// Proves that rounding the settled charge down never passes over a start that would have worked.
part of settled

// The harm to rule out: a student gets no offer, though some start would make the plan repeatable.
pub proof fn offered_if_any_start_would_do(first: Forecast, outlook: Outlook, other: Level) {
  require outlook == Outlook.of(first), outlook is :settles(_, _), judge(first) is :ends_worse
  require first.start.charge % 3600 == 0, other.charge % 3600 == 0, other.fits_in(first.capacity)
  require judge(Forecast.fly(first.capacity, other, first.flows)) is :repeatable
  claim start_for(first, outlook) is not none

  if outlook is :settles(orbit, level) {
    rounded = Level { ..level, charge: level.charge / 3600 * 3600 }
    verdict_is_per_resource(first, Forecast.fly(first.capacity, other, first.flows))
    verdict_is_per_resource(first, Forecast.fly(first.capacity, rounded, first.flows))
    clear_orbit_lasts(first, 1)
    clear_orbit_lasts(first, orbit)
    rounded_charge_repeats(first, orbit, other.charge)
  }
}

// An orbit that begins with this much charge or free memory doesn't run out of it.
spec fn lasts(first: Forecast, resource: Resource, start: Int) -> Bool {
  every slot in 0..first.flows.size {
    spare_from(first, resource, start, slot) + resource.gain(first.flows[slot]) >= 0
  }
}

spec fn repeats(first: Forecast, resource: Resource, start: Int) -> Bool {
  lasts(first, resource, start) and spare_from(first, resource, start, first.flows.size) >= start
}

proof fn clear_orbit_lasts(first: Forecast, orbit: Int) {
  require is_clear(first, orbit)
  claim lasts(first, :power, spare_before(first, :power, orbit))
  claim lasts(first, :memory, spare_before(first, :memory, orbit))
}

proof fn verdict_is_per_resource(first: Forecast, flown: Forecast) {
  require flown.capacity == first.capacity, flown.flows == first.flows

  spec free = first.capacity.stored - flown.start.stored
  claim (judge(flown) is :repeatable)
    == (repeats(first, :power, flown.start.charge) and repeats(first, :memory, free))

  prove every slot in 0..first.flows.size {
    (flown.outcomes[slot].energy_missing == 0)
        == (spare_from(first, :power, flown.start.charge, slot)
            + Resource.power.gain(first.flows[slot])
          >= 0)
      and (flown.outcomes[slot].data_lost == 0)
        == (spare_from(first, :memory, free, slot) + Resource.memory.gain(first.flows[slot]) >= 0)
  } by {
    orbits.levels_match(first, flown, :power, slot)
    orbits.levels_match(first, flown, :memory, slot)
  }

  orbits.levels_match(first, flown, :power, first.flows.size)
  orbits.levels_match(first, flown, :memory, first.flows.size)
}

// A charge that settles between two steps is the most that any orbit can end with. So `other` is no
// higher than the step below, which therefore lasts too.
proof fn rounded_charge_repeats(first: Forecast, orbit: Int, other: Int) {
  require orbit >= 1, is_steady(first, orbit), first.start.charge % 3600 == 0
  require lasts(first, :power, first.start.charge)
  require lasts(first, :power, spare_before(first, :power, orbit))
  require 0 <= other <= first.capacity.charge, other % 3600 == 0, repeats(first, :power, other)

  spec charge = spare_before(first, :power, orbit)
  spec rounded = charge / 3600 * 3600
  claim repeats(first, :power, rounded)

  if rounded < charge {
    gains_no_more_than_its_flows(first, other, first.flows.size)
    orbits.slots_make_one_step(first, :power, other, first.flows.size)
    orbits.slots_make_one_step(first, :power, charge, first.flows.size)
    orbits.slots_make_one_step(first, :power, rounded, first.flows.size)
    if first.flows.sum(flow => Resource.power.gain(flow)) == 0 {
      no_gain_keeps_the_start(first, orbit)
    }

    // So in every slot, the rounded start has at least the charge that `other` has.
    prove other <= rounded
    prove every slot in 0..first.flows.size {
      spare_from(first, :power, other, slot) <= spare_from(first, :power, rounded, slot)
    }
  }
}

proof fn gains_no_more_than_its_flows(first: Forecast, start: Int, slots: Int) {
  require lasts(first, :power, start), 0 <= slots <= first.flows.size
  decreases slots
  claim spare_from(first, :power, start, slots)
    <= start + first.flows[..slots].sum(flow => Resource.power.gain(flow))

  if slots > 0 { gains_no_more_than_its_flows(first, start, slots - 1) }
}

proof fn no_gain_keeps_the_start(first: Forecast, orbit: Int) {
  require first.flows.sum(flow => Resource.power.gain(flow)) == 0
  require orbit >= 1, lasts(first, :power, first.start.charge)
  decreases orbit

  spec most = spare_from(first, :power, first.capacity.charge, first.flows.size)
  claim if orbit > 1 {
    spare_before(first, :power, orbit) == min(first.start.charge, most)
  }

  if orbit > 1 {
    no_gain_keeps_the_start(first, orbit - 1)
    gains_no_more_than_its_flows(first, first.start.charge, first.flows.size)
    orbits.slots_make_one_step(
      first,
      :power,
      spare_before(first, :power, orbit - 1),
      first.flows.size,
    )
  }
}
