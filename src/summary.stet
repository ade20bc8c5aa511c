// The figures and the verdict that are shown beneath the grid.
import extra/term_ui as ui
import extra/tui { Style }
import ./app { App }
import ./budget { Level, Outcome }
import ./forecast { Forecast }
import ./resource { Resource, level_text }
import ./shortage { Shortage }
import ./units { clock_text, data_text, energy_text, figure_room, gauge }
import ./verdict { judge }

const contributors_shown = 3

const good = Style { color: :green, bold: true }
const bad = Style { color: :red, bold: true }

const headings: [Str] = ["Charge", "Sun lost", "Missing", "Stored", "Sent", "Data lost"]

data Figure { resource: Resource, amount: Int }

fn of_energy(amount: Int) -> Figure { Figure { resource: :power, amount } }
fn of_data(amount: Int) -> Figure { Figure { resource: :memory, amount } }

pub fn show_figures(app: App) {
  shown = app.results.shown.value
  start = shown.start
  outcome = shown.outcomes[app.slot]
  rows: List<(Text, List<Figure?>)> = [
    ("Orbit start", [of_energy(start.charge), none, none, of_data(start.stored), none, none]),
    ("Slot {app.slot + 1}", figures(outcome.after, [outcome])),
    ("Whole orbit", figures(shown.end(), shown.outcomes)),
  ]

  line("", Style { dim: true }, (column, _) => headings[column])
  for (title, cells) in rows {
    line(title, Style {}, (column, room) => {
      figure = cells[column] else return ""
      figure.resource.amount_text(figure.amount, room)
    })
  }
}

// Returns the levels at the end of these slots, and the totals over them.
fn figures(end: Level, outcomes: [Outcome]) -> List<Figure?> {
  [
    of_energy(end.charge),
    of_energy(outcomes.sum(outcome => outcome.energy_lost)),
    of_energy(outcomes.sum(outcome => outcome.energy_missing)),
    of_data(end.stored),
    of_data(outcomes.sum(outcome => outcome.sent)),
    of_data(outcomes.sum(outcome => outcome.data_lost)),
  ]
}

// `cell` returns a column's text, given its position and the room that it has for a figure.
fn line(title: Str, style: Style, cell: fn(Size, Size?) -> Text) {
  ui.with_size(height: :fixed(1), (screen_columns, _) => ui.row(gap: 1, style: style, () => {
    ui.label(title, width: :fixed(12))
    for column in 0..headings.size {
      ui.with_size(height: :fixed(1), (width, _) => {
        ui.label(cell(column, figure_room(screen_columns, width)))
      })
    }
  }))
}

pub fn show_verdict(app: App) {
  first = app.results.first.value
  match judge(first) {
    :repeatable => {
      ui.text("Repeatable.", style: good)
      ui.text("There's no shortage, and the orbit ends with no less charge or free memory.")
    }
    :ends_worse => {
      ui.text("Not repeatable: the orbit ends with {losses(first)}.", style: bad)
      show_outlook(app)
    }
    :short(_) => for shortage in app.results.shortages { show_shortage(app, shortage) }
  }
}

fn show_outlook(app: App) {
  match app.results.outlook {
    :short(_, _) => for shortage in app.results.shortages { show_shortage(app, shortage) }
    :settles(orbit, start) => {
      ui.text("It never runs short. From orbit {orbit} on, each starts with {level_text(start)}.")
      if app.results.settled_start is not none { ui.text("Press s to start the plan there.") }
    }
  }
}

fn losses(first: Forecast) -> Text {
  drained = first.start.charge - first.end().charge
  filled = first.end().stored - first.start.stored
  var parts = List<Text>()
  if drained > 0 { parts.push("{energy_text(drained)} less charge") }
  if filled > 0 { parts.push("{data_text(filled)} less free memory") }
  parts.join(" and ")
}

table capitalized(resource: Resource) -> Str {
  :power  => "Power"
  :memory => "Memory"
}

// A shortage in orbit 1 is the verdict. A later one is the outlook, which names its orbits.
fn show_shortage(app: App, shortage: Shortage) {
  resource = shortage.resource
  (opening, since) = if shortage.orbit == 1 {
    ("Not repeatable: {resource.name} first runs short in", "since")
  } else {
    ("{capitalized(resource)} first runs short in orbit {shortage.orbit},", "since orbit 1,")
  }

  place = "slot {shortage.slot + 1} ({clock_text(app.plan.start_of(shortage.slot))})"
  ui.text("{opening} {place}, by {resource.amount_text(shortage.amount)}.", style: bad)

  total = shortage.contributors.sum(contributor => contributor.amount)
  largest = shortage.contributors.first_items(contributors_shown).map(contributor => {
    percent = gauge(contributor.amount, total, 100)
    "{contributor.name} {resource.amount_text(contributor.amount)} ({percent}%)"
  })

  ui.text("Largest users {since} slot {shortage.since + 1}: {largest.join(", ")}.")
}
