// What the screen shows, and what each key does.
import extra/term_ui as ui
import extra/tui { Style }
import ./app { App }
import ./chart
import ./summary
import ./units { clock_text }

const slots_per_page = 10

// This runs again after every key or timer, so change the state only inside a handler, such as
// `if ui.is_pressed(…)` or `if ui.every(…)`.
pub fn show(edit app: App) {
  heading(app)
  ui.canvas((edit frame) => chart.draw(edit frame, app))
  summary.show_figures(app)
  summary.show_verdict(app)
  movement_keys(edit app)
  if ui.is_pressed(:char('q'), help: "quit") { ui.quit() }
  ui.key_help()
}

fn heading(app: App) {
  count = app.plan.slots.size
  slots = "{count.with_noun("slot", "slots")} of {clock_text(app.plan.slot_seconds)}"
  ui.row(() => {
    ui.label("Orbit Power Table", style: Style { bold: true })
    ui.spacer()
    ui.label("Orbit {clock_text(app.plan.start_of(count))}, in {slots}")
  })
}

fn movement_keys(edit app: App) {
  if ui.is_pressed(:left) or ui.is_pressed(:char('h')) { app.move_by(0, -1) }
  if ui.is_pressed(:right) or ui.is_pressed(:char('l')) { app.move_by(0, 1) }
  if ui.is_pressed(:up) or ui.is_pressed(:char('k')) { app.move_by(-1, 0) }
  if ui.is_pressed(:down) or ui.is_pressed(:char('j')) { app.move_by(1, 0) }
  if ui.is_pressed(:page_up) { app.move_by(0, -slots_per_page) }
  if ui.is_pressed(:page_down) { app.move_by(0, slots_per_page) }
  if ui.is_pressed(:home) { app.move_to(app.row, 0) }
  if ui.is_pressed(:end) { app.move_to(app.row, app.plan.slots.size - 1) }
  if ui.is_pressed(:char('f')) { app.move_to_shortage() }
}
