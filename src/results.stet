// All that's worked out from a plan for the screen.
import ./budget { Level }
import ./forecast { Forecast }
import ./orbits { Orbit, forecast_for, is_clear_before }
import ./outlook { Outlook }
import ./plan { Plan }
import ./settled
import ./shortage { Shortage, shortages_in }

pub type Results {
  pub readonly first: Frozen<Forecast>,  // for orbit 1, which the verdict is about
  pub readonly outlook: Outlook,
  pub readonly shortages: List<Shortage>,  // in the slot that the outlook names
  pub readonly settled_start: Level?,
  pub readonly shown: Frozen<Forecast>,  // for the orbit that's up
}
  claim @outlook == Outlook.of(@first.value)
  claim if @outlook is :short(orbit, slot) {
    slot < @first.flows.size and is_clear_before(@first.value, orbit, slot)
  }
  claim if @outlook is :settles(_, level) { level.fits_in(@first.capacity) }
  claim @settled_start == settled.start_for(@first.value, @outlook)

// These are the results of this plan, with this orbit up.
pub spec fn Results.are_for(self, plan: Plan, orbit: Orbit) -> Bool {
  @first.value == Forecast.of(plan)
    and @first.flows.size == plan.slots.size
    and @shortages == first_shortages(plan, @first.value, @outlook)
    and @shown.value == forecast_for(@first.value, orbit)
}

pub fn Results.of(plan: Plan, orbit: Orbit) -> Results {
  claim result.are_for(plan, orbit)

  first = Frozen.of(Forecast.of(plan))
  outlook = Outlook.of(first.value)
  Results {
    shortages: first_shortages(plan, first.value, outlook),
    settled_start: settled.start_for(first.value, outlook),
    shown: Frozen.of(forecast_for(first.value, orbit)),
    first,
    outlook,
  }
}

fn first_shortages(plan: Plan, first: Forecast, outlook: Outlook) -> List<Shortage> {
  proved require if outlook is :short(orbit, slot) { is_clear_before(first, orbit, slot) }

  :short(orbit, slot) = outlook else return []
  shortages_in(plan, first, orbit, slot)
}

// Nothing else depends on the orbit that's up, so nothing else is worked out again.
pub fn Results.show_orbit(edit self, orbit: Orbit) {
  claim self == Results { ..old self, shown: @shown }
  claim @shown.value == forecast_for(@first.value, orbit)

  @shown = Frozen.of(forecast_for(@first.value, orbit))
}
