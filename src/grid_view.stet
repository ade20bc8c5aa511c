// The screen with the grid, and its keys.
import extra/term_ui as ui
import extra/tui { Run, Style }
import ./app { App }
import ./chart
import ./orbit_prompt { OrbitPrompt }
import ./summary
import ./units { clock_text }

pub const keys = "0-9 set  Space next  e equipment  o orbit  x export  u undo"

const slots_per_page = 10

pub fn show(edit app: App) {
  ui.canvas((edit frame) => chart.draw(edit frame, app))
  legend(app)
  summary.show_figures(app)
  movement_keys(edit app)
  orbit_keys(edit app)
  editing_keys(edit app)
  if ui.is_pressed(:char('z')) { app.is_zoomed_out = not app.is_zoomed_out }
  if ui.is_pressed(:char('e')) { app.screen = :inventory }
}

// Lists the choices for the cursor's row, with the digit that sets each.
fn legend(app: App) {
  row = app.current_row()
  chosen = row.choice_in(app.plan.value, app.slot)
  time = clock_text(app.plan.start_of(app.slot))
  choices = row.choices(app.plan.value)
  var runs: List<Run> = [
    Run { text: "{row.title(app.plan.value)} at {time}: " },
    Run { text: "{choices[chosen]}  ", style: Style { bold: true } },
  ]
  for digit, name in choices.first_items(10) {
    runs.push(Run { text: "  {digit}", style: Style { color: :cyan } })
    runs.push(Run { text: " {name}", style: Style { dim: true } })
  }

  ui.styled_text(runs, wraps: false)
}

fn editing_keys(edit app: App) {
  for digit, char in "0123456789".char_list() {
    if ui.is_pressed(:char(char)) { app.type_choice(digit) }
  }

  if ui.is_pressed(:char(' ')) { app.next_choice() }
}

fn movement_keys(edit app: App) {
  if ui.is_pressed(:left) or ui.is_pressed(:char('h')) { app.move_by(0, -1) }
  if ui.is_pressed(:right) or ui.is_pressed(:char('l')) { app.move_by(0, 1) }
  if ui.is_pressed(:up) or ui.is_pressed(:char('k')) { app.move_by(-1, 0) }
  if ui.is_pressed(:down) or ui.is_pressed(:char('j')) { app.move_by(1, 0) }
  if ui.is_pressed(:page_up) { app.move_by(0, -slots_per_page) }
  if ui.is_pressed(:page_down) { app.move_by(0, slots_per_page) }
  if ui.is_pressed(:home) { app.move_to(app.row, 0) }
  if ui.is_pressed(:end) { app.move_to(app.row, app.plan.slots.size - 1) }
}

fn orbit_keys(edit app: App) {
  if ui.is_pressed(:char('[')) { app.step_orbit(-1) }
  if ui.is_pressed(:char(']')) { app.step_orbit(1) }
  if ui.is_pressed(:char('g')) { app.orbit_prompt = OrbitPrompt {} }
  if ui.is_pressed(:char('f')) { app.move_to_shortage() }
}
