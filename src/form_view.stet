// Shows the open form as a dialog.
import extra/term_ui as ui
import extra/tui { Style }
import ./app { App }
import ./form { Form }

const checkbox = "radio"

pub fn show(edit app: App) {
  edit form = app.form else return
  var is_accepted = false, is_canceled = false
  ui.dialog("form", copy form.title, width: :fixed(60), () => {
    is_accepted = show_fields(edit form)
    arrow_keys(form)
    is_canceled = ui.is_pressed(:escape)
    if not form.problem.is_empty() { ui.text(form.problem, style: Style { color: :red }) }
    ui.label("↑↓ field  Ctrl-U clear  Enter accept  Esc cancel", style: Style { dim: true })
  })

  if is_accepted { app.accept_form() }
  if is_canceled { app.form = none }
}

// Returns true when Enter is pressed.
fn show_fields(edit form: Form) -> Bool {
  var is_accepted = false
  for at in 0..form.fields.size {
    label = form.fields[at].label
    ui.row(() => {
      ui.label(label, style: Style { bold: ui.has_focus(label) }, width: :fixed(24))
      if ui.text_input(label, edit form.fields[at].typed) { is_accepted = true }
    })
  }

  if edit form.is_radio is some(is_radio) {
    ui.checkbox(checkbox, "A radio, which sends data (Space)", edit is_radio)
  }

  ui.is_pressed(:enter) or is_accepted
}

fn arrow_keys(form: Form) {
  var controls = form.fields.map(field => field.label)
  if form.is_radio is not none { controls.push(checkbox) }
  focused = controls.find_where(name => ui.has_focus(name)) else 0
  if ui.is_pressed(:down) { ui.focus(controls[(focused + 1) % controls.size]) }
  if ui.is_pressed(:up) { ui.focus(controls[(focused - 1).floor_mod(controls.size)]) }
}
