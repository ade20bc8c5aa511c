// The screen that lists the equipment and its modes, and its keys.
import extra/term_ui as ui
import extra/tui { Style }
import ./app { App }
import ./form
import ./inventory { Entry }
import ./plan { Plan }
import ./units { plain }

pub const keys = "Enter edit  a add equipment  m add mode  d delete  Esc grid"

const columns = [
  ui.TableColumn { title: "Equipment and modes" },
  ui.TableColumn { title: "Power", width: :fixed(12), align: :right },
  ui.TableColumn { title: "Data rate", width: :fixed(24), align: :right },
  ui.TableColumn { title: "Slots", width: :fixed(7), align: :right },
]

pub fn show(edit app: App) {
  entries = inventory.entries(app.plan.value)
  app.entry = ui.table_list("inventory", columns, entries.size, app.entry, (row, column) => {
    style = Style { bold: entries[row] is :equipment(_) }
    text = cells(app.plan.value, entries[row])[column]
    ui.label(text, style: style, align: columns[column].align)
  })

  if ui.is_pressed(:char('k')) { app.entry = max(app.entry - 1, 0) }
  if ui.is_pressed(:char('j')) and app.entry + 1 < entries.size { app.entry += 1 }
  if ui.is_pressed(:escape) or ui.is_pressed(:char('e')) { app.screen = :grid }
  if ui.is_pressed(:char('a')) { app.form = form.new_equipment_form() }

  selected = entries.get(app.entry) else return
  if ui.is_pressed(:enter) { app.form = form.form_for(app.plan.value, selected) }
  if ui.is_pressed(:char('m')) {
    app.form = form.new_mode_form(app.plan.value, selected.owner())
  }

  if ui.is_pressed(:char('d')) { app.remove(selected) }
}

fn cells(plan: Plan, entry: Entry) -> [Text; 4] {
  item = plan.equipment[entry.owner()]
  match entry {
    :equipment(_) => [if item.is_radio { "{item.name} (radio)" } else { item.name }, "", "", ""]
    :mode(_, at) => {
      mode = item.modes[at]
      verb = if item.is_radio { "sends" } else { "records" }
      [
        "  {at} {mode.name}",
        "{plain(mode.watts)} W",
        if mode.kilobytes_per_second == 0 {
          "none"
        } else {
          "{verb} {plain(mode.kilobytes_per_second)} kB/s"
        },
        "{item.schedule.count(chosen => chosen == at)}",
      ]
    }
  }
}
