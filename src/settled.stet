// Starts a plan where it settles, which makes it repeatable.
part proofs/settled

import ./budget { Level }
import ./forecast { Forecast }
import ./orbits { is_clear, is_steady, spare_before, spare_from }
import ./outlook { Outlook }
import ./plan { Plan, Satellite }
import ./resource { Resource }
import ./units { Megabytes, WattHours, millijoules_per_milliwatt_hour }
import ./verdict { judge }

// Returns the start to offer for a plan that ends worse off but never runs short. `first` is the
// forecast for orbit 1.
//
// A plan starts with whole milliwatt-hours, but may settle between two. The higher would end worse
// off, so this takes the lower. If that runs short, no start that a plan can hold is repeatable.
pub fn start_for(first: Forecast, outlook: Outlook) -> Level? {
  proved require if outlook is :settles(_, level) { level.fits_in(first.capacity) }
  claim if result is some(start) {
    judge(first) is :ends_worse
      and outlook is :settles(_, level)
      and start.stored == level.stored
      and start.charge == level.charge / 3600 * 3600
  }

  :settles(_, level) = outlook else return none
  if judge(first) is not :ends_worse { return none }

  start = Level { ..level, charge: level.charge - level.charge % millijoules_per_milliwatt_hour }
  if judge(Forecast.fly(first.capacity, start, first.flows)) is :repeatable { start } else { none }
}

pub spec fn only_start_differs(before: Plan, after: Plan) -> Bool {
  after.slot_seconds == before.slot_seconds
    and after.slots == before.slots
    and after.equipment == before.equipment
    and after.satellite.solar_watts == before.satellite.solar_watts
    and after.satellite.battery_watt_hours == before.satellite.battery_watt_hours
    and after.satellite.memory_megabytes == before.satellite.memory_megabytes
}

pub fn set_start(edit plan: Plan, start: Level) {
  require start.charge % millijoules_per_milliwatt_hour == 0
  claim plan.satellite.start_watt_hours.units * 3600 == start.charge
  claim plan.satellite.start_megabytes.units == start.stored
  claim only_start_differs(old plan, plan)

  plan.satellite = Satellite {
    ..plan.satellite,
    start_watt_hours: WattHours.units(start.charge / millijoules_per_milliwatt_hour),
    start_megabytes: Megabytes.units(start.stored),
  }
}
