// What becomes of a plan that's flown for ever.
part proofs/outlook

import ./budget { Level }
import ./forecast { Forecast }
import ./orbits {
  Orbit, first_orbit_where, first_steady_orbit, forecast_for, is_clear, is_clear_before,
  is_short_at, is_steady, shortfall_at, spare_before,
}
import ./resource { Resource }

pub type Outlook =
  // The first slot of any orbit in which the battery runs out or the memory overflows.
  | short(orbit: Orbit, slot: Size)
  // There's never a shortage. This is the first orbit that ends as it began, with `start`.
  | settles(orbit: Orbit, start: Level)

// `first` is the forecast for orbit 1.
pub fn Outlook.of(first: Forecast) -> Outlook {
  claim if result is :short(orbit, slot) {
    slot < first.flows.size
      and is_short_at(first, orbit, slot)
      and is_clear_before(first, orbit, slot)
  }

  // The harm to rule out: a student is told that it never runs short, and it does, however late.
  claim if result is :settles(_, _) {
    every orbit: Int {
      if orbit >= 1 { is_clear(first, orbit) }
    }
  }

  claim if result is :settles(orbit, start) {
    is_steady(first, orbit)
      and (every earlier in 1..orbit { not is_steady(first, earlier) })
      and start == forecast_for(first, orbit).start
  }

  if short_slot(first, 1) is some(slot) { return :short(1, slot) }

  // Each level only rises or only falls, until it's steady. So if neither orbit 1 nor a later one
  // runs short, none between them does.
  steady = first_steady_orbit(first)
  if short_slot(first, steady) is none {
    proof clear_for_ever(first, steady)
    return :settles(steady, forecast_for(first, steady).start)
  }

  orbit = first_orbit_where(steady, later => short_slot(first, later) is not none)
  proof clear_in_between(first, orbit - 1)
  :short(orbit, short_slot(first, orbit) else panic("the search ends at an orbit that runs short"))
}

// Returns the first slot of this orbit that runs short.
fn short_slot(first: Forecast, orbit: Orbit) -> Size? {
  claim (result is none) == is_clear(first, orbit)
  claim if result is some(slot) {
    is_short_at(first, orbit, slot)
      and every earlier in 0..slot { not is_short_at(first, orbit, earlier) }
  }

  flown = forecast_for(first, orbit)
  proof orbits.shortfalls_match(first, orbit, flown)
  flown.outcomes.find_where(outcome => outcome.has_shortage())
}
