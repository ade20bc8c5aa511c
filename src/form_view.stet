// Shows the open form, or the prompt for an orbit, as a dialog.
import extra/term_ui as ui
import extra/tui { Style }
import ./app { App }
import ./field { Field }
import ./form { Form }

const checkbox = "radio"

type Answer = accepted | canceled

pub fn show(edit app: App) {
  show_form(edit app)
  show_orbit_prompt(edit app)
}

fn show_form(edit app: App) {
  edit form = app.form else return
  match dialog(copy form.title, copy form.problem, () => show_fields(edit form)) {
    some(:accepted) => app.accept_form()
    some(:canceled) => app.form = none
    none => {}
  }
}

fn show_orbit_prompt(edit app: App) {
  edit prompt = app.orbit_prompt else return
  match dialog("Go to an orbit", copy prompt.problem, () => show_field(edit prompt.number)) {
    some(:accepted) => app.accept_orbit_prompt()
    some(:canceled) => app.orbit_prompt = none
    none => {}
  }
}

// `show_controls` returns true when Enter is pressed, as `show_field` and `show_fields` do.
fn dialog(title: Str, problem: Str, show_controls: fn() -> Bool) -> Answer? {
  var answer: Answer? = none
  ui.dialog("form", title, width: :fixed(60), () => {
    if show_controls() { answer = :accepted }
    if ui.is_pressed(:escape) { answer = :canceled }
    if not problem.is_empty() { ui.text(problem, style: Style { color: :red }) }
    ui.label("↑↓ field  Ctrl-U clear  Enter accept  Esc cancel", style: Style { dim: true })
  })

  answer
}

fn show_field(edit field: Field) -> Bool {
  var is_accepted = false
  ui.row(() => {
    ui.label(field.label, style: Style { bold: ui.has_focus(field.label) }, width: :fixed(24))
    is_accepted = ui.text_input(field.label, edit field.typed)
  })

  is_accepted
}

fn show_fields(edit form: Form) -> Bool {
  var is_accepted = false
  for edit field in form.fields {
    if show_field(edit field) { is_accepted = true }
  }

  if edit form.is_radio is some(is_radio) {
    ui.checkbox(checkbox, "A radio, which sends data (Space)", edit is_radio)
  }

  arrow_keys(form)
  ui.is_pressed(:enter) or is_accepted
}

fn arrow_keys(form: Form) {
  var controls = form.fields.map(field => field.label)
  if form.is_radio is not none { controls.push(checkbox) }
  focused = controls.find_where(name => ui.has_focus(name)) else 0
  if ui.is_pressed(:down) { ui.focus(controls[(focused + 1) % controls.size]) }
  if ui.is_pressed(:up) { ui.focus(controls[(focused - 1).floor_mod(controls.size)]) }
}
