// Starts a plan where it settles, which makes it repeatable.
import ./budget { Level }
import ./forecast { Forecast }
import ./outlook { Outlook }
import ./plan { Plan, Satellite }
import ./units { Megabytes, WattHours, millijoules_per_milliwatt_hour }
import ./verdict { judge }

// Returns the start to offer for a plan that ends worse off but never runs short. `first` is the
// forecast for orbit 1.
//
// A plan starts with whole milliwatt-hours, but may settle between two. The higher would end worse
// off, so this takes the lower. If that runs short, no start that a plan can hold is repeatable.
pub fn start_for(first: Forecast, outlook: Outlook) -> Level? {
  :settles(_, level) = outlook else return none
  if judge(first) is not :ends_worse { return none }

  start = Level { ..level, charge: level.charge - level.charge % millijoules_per_milliwatt_hour }
  if judge(Forecast.fly(first.capacity, start, first.flows)) is :repeatable { start } else { none }
}

pub fn set_start(edit plan: Plan, start: Level) {
  require start.charge % millijoules_per_milliwatt_hour == 0

  plan.satellite = Satellite {
    ..plan.satellite,
    start_watt_hours: WattHours.units(start.charge / millijoules_per_milliwatt_hour),
    start_megabytes: Megabytes.units(start.stored),
  }
}
