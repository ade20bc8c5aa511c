// The program's state, and what each command does to it. This module knows nothing of the screen.
import ./forecast { Forecast }
import ./grid
import ./plan { Plan }
import ./verdict { judge }

// `row` and `slot` are the cursor's place in the grid.
pub type App {
  pub readonly plan: Frozen<Plan>,
  pub readonly forecast: Frozen<Forecast>,
  pub readonly row: Size = 0,
  pub readonly slot: Size = 0,
}
  // What's shown is never out of date.
  claim @forecast.value == Forecast.of(@plan.value)
  claim @row < grid.row_count(@plan.value) and @slot < @plan.slots.size

pub fn App.new(take plan: Plan) -> App {
  forecast = Forecast.of(plan)
  App { plan: Frozen.of(plan), forecast: Frozen.of(forecast) }
}

// The cursor stops at the edges of the grid.
pub fn App.move_to(edit self, row: Int, slot: Int) {
  @row = row.clamp(0, grid.row_count(@plan.value) - 1)
  @slot = slot.clamp(0, @plan.slots.size - 1)
}

pub fn App.move_by(edit self, rows: Int, slots: Int) { @move_to(@row + rows, @slot + slots) }

pub fn App.move_to_shortage(edit self) {
  if judge(@forecast.value) is :short(slot) { @move_to(@row, slot) }
}
