// Follows a plan into any later orbit, without flying those in between. Throughout, `first` is the
// forecast for orbit 1.
part proofs/orbits

import ./budget { Level }
import ./forecast { Forecast }
import ./resource { Resource }

pub const last_orbit = 999_999_999_999_999

pub type Orbit = Int where 1 <= it <= last_orbit

// The charge or the free memory after so many slots of an orbit that began with `start`.
//
// There are three accounts of flying slots, since each proof needs something else of a shortage:
// - Here the level stops at nothing and the orbit carries on, as on the screen.
// - In `charge_after` and `stored_after`, in proofs/verdict, it doesn't stop. That's how a plan is
//   shown never to run short.
// - In `spare_after`, in proofs/shortage, it stops in every slot but the last. That's how a
//   shortage's size is compared with what it might have been.
pub spec fn spare_from(first: Forecast, resource: Resource, start: Int, slots: Int) -> Int {
  decreases max(slots, 0)
  claim if 0 <= start <= resource.held(first.capacity) {
    0 <= result <= resource.held(first.capacity)
  }

  if not (0 < slots <= first.flows.size) { return start }
  wanted = spare_from(first, resource, start, slots - 1) + resource.gain(first.flows[slots - 1])
  min(max(wanted, 0), resource.held(first.capacity))
}

// The same at the start of an orbit, by flying every slot of every orbit before it.
pub spec fn spare_before(first: Forecast, resource: Resource, orbit: Int) -> Int {
  decreases max(orbit, 0)
  claim 0 <= result <= resource.held(first.capacity)

  if orbit <= 1 { return resource.spare(first.start, first.capacity) }
  spare_from(first, resource, spare_before(first, resource, orbit - 1), first.flows.size)
}

// The same at the start of a slot.
pub spec fn spare_at(first: Forecast, resource: Resource, orbit: Int, slot: Int) -> Int {
  spare_from(first, resource, spare_before(first, resource, orbit), slot)
}

// The energy that's missing in that slot, or the data that's lost.
pub spec fn shortfall_at(first: Forecast, resource: Resource, orbit: Int, slot: Int) -> Int {
  flow = first.flows.get(slot) else return 0
  max(-(spare_at(first, resource, orbit, slot) + resource.gain(flow)), 0)
}

pub spec fn is_short_at(first: Forecast, orbit: Int, slot: Int) -> Bool {
  shortfall_at(first, :power, orbit, slot) > 0 or shortfall_at(first, :memory, orbit, slot) > 0
}

// No slot of any orbit runs short before this one.
pub spec fn is_clear_before(first: Forecast, orbit: Int, slot: Int) -> Bool {
  (every earlier in 1..orbit { is_clear(first, earlier) })
    and every earlier in 0..slot { not is_short_at(first, orbit, earlier) }
}

pub spec fn is_clear(first: Forecast, orbit: Int) -> Bool {
  every slot in 0..first.flows.size { not is_short_at(first, orbit, slot) }
}

// This orbit ends exactly as it began.
pub spec fn is_steady(first: Forecast, orbit: Int) -> Bool {
  spare_before(first, :power, orbit + 1) == spare_before(first, :power, orbit)
    and spare_before(first, :memory, orbit + 1) == spare_before(first, :memory, orbit)
}

// How the charge or the free memory moves from orbit to orbit. Orbit 1 begins with `start`.
//
// A slot adds its gain and keeps the sum between two bounds, and two such steps in a row are again
// such a step. So a whole orbit adds `gain`, and keeps the sum between `least` and `most`, which
// are what it would end with if it began with nothing or with the whole capacity.
data Drift { start: Int, gain: Int, least: Int, most: Int }

spec fn Drift.describes(self, first: Forecast, resource: Resource) -> Bool {
  @start == spare_before(first, resource, 1)
    and @gain == first.flows.sum(flow => resource.gain(flow))
    and @least == spare_from(first, resource, 0, first.flows.size)
    and @most == spare_from(first, resource, resource.held(first.capacity), first.flows.size)
}

fn Drift.of(first: Forecast, resource: Resource) -> Drift {
  claim result.describes(first, resource)

  capacity = Int(resource.held(first.capacity))
  var gain = 0, least = 0, most = capacity
  for flow in first.flows {
    step = resource.gain(flow)
    gain += step
    least = (least + step).clamp(0, capacity)
    most = (most + step).clamp(0, capacity)
  }

  Drift { start: resource.spare(first.start, first.capacity), gain, least, most }
}

fn Drift.end_from(self, start: Int) -> Int { (start + @gain).clamp(@least, @most) }

// Orbit 1 may start outside the bounds, so the even steps are counted from orbit 2.
fn Drift.start_of(self, orbit: Orbit) -> Int {
  if orbit == 1 { return @start }
  Int((@end_from(@start) + i128(orbit - 2) * @gain).clamp(@least, @most))
}

pub spec fn is_forecast_for(first: Forecast, orbit: Int, flown: Forecast) -> Bool {
  flown.capacity == first.capacity
    and flown.flows == first.flows
    and flown.start.charge == spare_before(first, :power, orbit)
    and flown.start.stored == first.capacity.stored - spare_before(first, :memory, orbit)
}

// Returns the forecast for any orbit, given that for orbit 1.
pub fn forecast_for(first: Forecast, orbit: Orbit) -> Forecast {
  claim is_forecast_for(first, orbit, result)

  power = Drift.of(first, :power)
  memory = Drift.of(first, :memory)

  // Skipping ahead gives what flying there would, for both.
  proof orbits_take_even_steps(first, :power, power, orbit)
  proof orbits_take_even_steps(first, :memory, memory, orbit)
  start = Level {
    charge: power.start_of(orbit),
    stored: first.capacity.stored - memory.start_of(orbit),
  }

  Forecast.fly(first.capacity, start, first.flows)
}

// Every plan has one: a level that moves does so by at least a millijoule or a byte an orbit, and
// no battery or memory holds as many of those as there are orbits.
pub fn first_steady_orbit(first: Forecast) -> Orbit {
  claim is_steady(first, result) and every earlier in 1..result { not is_steady(first, earlier) }

  power = Drift.of(first, :power)
  memory = Drift.of(first, :memory)
  steady = first_orbit_where(last_orbit, orbit => power.rests_in(orbit) and memory.rests_in(orbit))
  proof rest_is_steady(first, power, memory, steady)
  steady
}

fn Drift.rests_in(self, orbit: Orbit) -> Bool { @end_from(@start_of(orbit)) == @start_of(orbit) }

// Searches by halves. `holds` has to be true of `last`, and to stay true once it is.
pub fn first_orbit_where(last: Orbit, holds: fn(Orbit) -> Bool) -> Orbit {
  claim result == last or (result < last and holds(result))
  claim result == 1 or not holds(result - 1)

  var low: Orbit = 1, high = last
  while low < high {
    // It turns true somewhere from `low` to `high`.
    invariant (low == 1 or not holds(low - 1)) and (high == last or holds(high))

    middle = (low + high) / 2
    if holds(middle) { high = middle } else { low = middle + 1 }
  }

  low
}
