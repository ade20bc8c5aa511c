// Follows a plan into any later orbit, without flying those in between.
part proofs/orbits

import ./budget { Level }
import ./forecast { Forecast }
import ./resource { Resource }

pub const last_orbit = 999_999_999_999_999

pub type Orbit = Int where 1 <= it <= last_orbit

// The charge or the free memory after so many slots of an orbit that began with `start`.
pub spec fn spare_from(first: Forecast, resource: Resource, start: Int, slots: Int) -> Int {
  decreases max(slots, 0)
  claim if 0 <= start <= resource.held(first.capacity) {
    0 <= result <= resource.held(first.capacity)
  }

  if not (0 < slots <= first.flows.size) { return start }
  wanted = spare_from(first, resource, start, slots - 1) + resource.gain(first.flows[slots - 1])
  min(max(wanted, 0), resource.held(first.capacity))
}

// The same at the start of an orbit, by flying every slot of every orbit before it.
pub spec fn spare_before(first: Forecast, resource: Resource, orbit: Int) -> Int {
  decreases max(orbit, 0)
  claim 0 <= result <= resource.held(first.capacity)

  if orbit <= 1 { return resource.spare(first.start, first.capacity) }
  spare_from(first, resource, spare_before(first, resource, orbit - 1), first.flows.size)
}

// How the charge or the free memory moves from orbit to orbit. Orbit 1 begins with `start`.
//
// A slot adds its gain and keeps the sum between two bounds, and two such steps in a row are again
// such a step. So a whole orbit adds `gain`, and keeps the sum between `least` and `most`, which
// are what it would end with if it began with nothing or with the whole capacity.
data Drift { start: Int, gain: Int, least: Int, most: Int }

spec fn Drift.describes(self, first: Forecast, resource: Resource) -> Bool {
  @start == spare_before(first, resource, 1)
    and @gain == first.flows.sum(flow => resource.gain(flow))
    and @least == spare_from(first, resource, 0, first.flows.size)
    and @most == spare_from(first, resource, resource.held(first.capacity), first.flows.size)
}

fn Drift.of(first: Forecast, resource: Resource) -> Drift {
  claim result.describes(first, resource)

  capacity = Int(resource.held(first.capacity))
  var gain = 0, least = 0, most = capacity
  for slot, flow in first.flows {
    invariant gain == first.flows[..slot].sum(one => resource.gain(one))
    invariant least == spare_from(first, resource, 0, slot)
    invariant most == spare_from(first, resource, capacity, slot)

    step = resource.gain(flow)
    gain += step
    least = (least + step).clamp(0, capacity)
    most = (most + step).clamp(0, capacity)
  }

  Drift { start: resource.spare(first.start, first.capacity), gain, least, most }
}

// Orbit 1 may start outside the bounds, so the even steps are counted from orbit 2.
fn Drift.start_of(self, orbit: Orbit) -> Int {
  if orbit == 1 { return @start }
  second = (@start + @gain).clamp(@least, @most)
  Int((second + i128(orbit - 2) * @gain).clamp(@least, @most))
}

// Returns the forecast for any orbit, given that for orbit 1.
pub fn forecast_for(first: Forecast, orbit: Orbit) -> Forecast {
  claim result.capacity == first.capacity and result.flows == first.flows
  claim result.start.charge == spare_before(first, :power, orbit)
  claim result.start.stored == first.capacity.stored - spare_before(first, :memory, orbit)

  power = Drift.of(first, :power)
  memory = Drift.of(first, :memory)
  proof orbits_take_even_steps(first, :power, power, orbit)
  proof orbits_take_even_steps(first, :memory, memory, orbit)
  start = Level {
    charge: power.start_of(orbit),
    stored: first.capacity.stored - memory.start_of(orbit),
  }

  Forecast.fly(first.capacity, start, first.flows)
}
