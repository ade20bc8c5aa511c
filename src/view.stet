// What's on every screen, and the keys that work on all of them.
import extra/term_ui as ui
import extra/tui { Style }
import ./app { App }
import ./form
import ./form_view
import ./grid_view
import ./help
import ./inventory_view
import ./saving
import ./summary
import ./units { clock_text }

// A command that writes a file, which the view leaves to its caller.
pub type Request = export | overwrite

// This runs again after every key or timer, so change the state only inside a handler, such as
// `if ui.is_pressed(…)` or `if ui.every(…)`.
pub fn show(edit app: App, save_problem: saving.Problem?) -> Request? {
  ui.intercept_keys(_ => {
    app.notice.clear()
    false
  })

  heading(app)
  match app.screen {
    :grid => grid_view.show(edit app)
    :inventory => inventory_view.show(edit app)
  }

  summary.show_verdict(app)
  if save_problem is some(problem) { warning(problem) }
  footer(app)
  common_keys(edit app)
  request = file_keys(save_problem)
  form_view.show(edit app)
  help.show(edit app.shows_help)
  request
}

fn heading(app: App) {
  count = app.plan.slots.size
  slots = "{count.with_noun("slot", "slots")} of {clock_text(app.plan.slot_seconds)}"
  title = if app.orbit == 1 { "Orbit Power Table" } else { "Showing orbit {app.orbit}" }
  ui.row(() => {
    ui.label(title, style: Style { bold: true })
    ui.spacer()
    ui.label("Orbit {clock_text(app.plan.start_of(count))}, in {slots}")
  })
}

fn warning(problem: saving.Problem) {
  text: Text = match problem {
    :conflict => "Not saved: something else has changed the file. Press w to overwrite it."
    :failed(reason) => "Not saved: {reason}"
  }

  ui.text(text, style: Style { color: :red, reverse: true })
}

fn footer(app: App) {
  if not app.notice.is_empty() {
    return ui.text(app.notice, style: Style { color: :yellow, bold: true })
  }

  keys = match app.screen {
    :grid => grid_view.keys
    :inventory => inventory_view.keys
  }

  ui.label("{keys}  ? help  q quit", style: Style { dim: true })
}

fn common_keys(edit app: App) {
  if ui.is_pressed(:char('o')) { app.form = form.satellite_form(app.plan.value) }
  if ui.is_pressed(:char('s')) { app.use_settled_start() }
  if ui.is_pressed(:char('u')) { app.undo() }
  if ui.is_pressed(:char('r')) { app.redo() }
  if ui.is_pressed(:char('?')) { app.shows_help = true }
  if ui.is_pressed(:char('q')) { ui.quit() }
}

fn file_keys(save_problem: saving.Problem?) -> Request? {
  var request: Request? = none
  if ui.is_pressed(:char('x')) { request = :export }
  if save_problem is some(:conflict) and ui.is_pressed(:char('w')) { request = :overwrite }
  request
}
