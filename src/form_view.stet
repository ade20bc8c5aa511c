// Shows the open form as a dialog.
import extra/term_ui as ui
import extra/tui { Style }
import ./app { App }
import ./form { Field }

pub fn show(edit app: App) {
  edit form = app.form else return
  var is_accepted = false, is_canceled = false
  ui.dialog("form", form.title, width: :fixed(60), () => {
    is_accepted = show_fields(edit form.fields)
    is_canceled = ui.is_pressed(:escape)
    if not form.problem.is_empty() { ui.text(form.problem, style: Style { color: :red }) }
    ui.label("↑↓ field  Ctrl-U clear  Enter accept  Esc cancel", style: Style { dim: true })
  })

  if is_accepted { app.accept_form() }
  if is_canceled { app.form = none }
}

// Returns true when Enter is pressed.
fn show_fields(edit fields: List<Field>) -> Bool {
  var is_accepted = false, focused = 0
  for at in 0..fields.size {
    label = fields[at].label
    has_focus = ui.has_focus(label)
    if has_focus { focused = at }
    ui.row(() => {
      ui.label(label, style: Style { bold: has_focus }, width: :fixed(24))
      if ui.text_input(label, edit fields[at].typed) { is_accepted = true }
    })
  }

  if ui.is_pressed(:down) { ui.focus(fields[(focused + 1) % fields.size].label) }
  if ui.is_pressed(:up) { ui.focus(fields[(focused - 1).floor_mod(fields.size)].label) }
  is_accepted
}
