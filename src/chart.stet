// Draws the grid of equipment against time slots, and beneath it the charge and the memory in use.
import extra/tui { Color, Frame, Style }
import ./app { App }
import ./budget { Level, Outcome }
import ./grid { Row }
import ./resource { Resource }
import ./units { clock_text, figure_room, gauge }

const title_width = 13

// Three characters and a gap, which is enough for a percentage.
const min_cell_width = 4
const max_cell_width = 9
const ruler_spacing = 12

const max_bar_height = 6
const eighths: [Str] = [" ", "▁", "▂", "▃", "▄", "▅", "▆", "▇", "█"]

const mode_colors: [Color] = [:cyan, :green, :magenta, :yellow, :blue, :white]
const muted = Style { dim: true }

// The rows or the slots that are in view.
data Span { first: Size, end: Size }

// Keeps the cursor in the middle, unless that would leave part of the room empty.
fn span_around(cursor: Size, count: Size, room: Int) -> Span {
  size = min(count, max(room, 1))
  first = (cursor - size / 2).clamp(0, count - size)
  Span { first, end: first + size }
}

data Columns { slots: Span, width: Size }

fn Columns.left_of(self, slot: Size) -> Int { title_width + (slot - @slots.first) * @width }

// A narrow cell has no room for a word or a percentage.
fn Columns.is_narrow(self) -> Bool { @width < min_cell_width }

// This leaves a gap before the next cell, if there's room.
fn Columns.text_width(self) -> Size { max(@width - 1, 1) }

// Fills a slot's cell with the text.
fn Columns.put(self, edit frame: Frame, slot: Size, line: Int, text: Str, style: Style) {
  frame.put(@left_of(slot), line, fitted(text, @text_width()), style)
}

// Cuts or pads the text to this many columns. A cell is too narrow to spend one on an ellipsis.
fn fitted(text: Str, width: Size) -> Text {
  var kept = ""
  for char in text.chars {
    if tui.display_width("{kept}{char}") > width { break }
    kept.push_char(char)
  }

  kept + " ".repeat(width - tui.display_width(kept))
}

pub fn draw(edit frame: Frame, app: App) {
  slot_count = app.plan.slots.size
  room = frame.columns - title_width
  width =
    (room / slot_count).clamp(if app.is_zoomed_out { 1 } else { min_cell_width }, max_cell_width)
  columns = Columns { slots: span_around(app.slot, slot_count, room / width), width }
  row_count = grid.row_count(app.plan.value)

  // Besides the rows and the bars, there's the ruler, and a line of numbers for each gauge.
  spare_lines = frame.rows - 3
  bar_height = ((spare_lines - row_count) / 2).clamp(1, max_bar_height)
  rows = span_around(app.row, row_count, spare_lines - 2 * bar_height)

  draw_ruler(edit frame, app, columns)
  for position in rows.first..rows.end {
    line = 1 + position - rows.first
    draw_row(edit frame, app, columns, position, line)
  }

  top = 1 + rows.end - rows.first
  draw_gauge(edit frame, app, columns, :power, top, bar_height)
  draw_gauge(edit frame, app, columns, :memory, top + 1 + bar_height, bar_height)

  // Arrows show where there's more of the grid.
  if rows.first > 0 { frame.put(title_width - 1, 1, "↑", muted) }
  if rows.end < row_count {
    frame.put(title_width - 1, rows.end - rows.first, "↓", muted)
  }

  if columns.slots.first > 0 { frame.put(title_width - 1, 0, "←", muted) }
  if columns.slots.end < slot_count { frame.put(frame.columns - 1, 0, "→", muted) }
}

fn draw_ruler(edit frame: Frame, app: App, columns: Columns) {
  frame.put(0, 0, "Time", muted)
  step = ruler_spacing.ceil_div(columns.width)
  for slot in columns.slots.first..columns.slots.end {
    mark = "▏{clock_text(app.plan.start_of(slot))}"
    left = columns.left_of(slot)
    if slot % step == 0 and left + tui.display_width(mark) < frame.columns {
      frame.put(left, 0, mark, muted)
    }
  }
}

fn draw_row(edit frame: Frame, app: App, columns: Columns, position: Size, line: Int) {
  row = grid.row_at(position)
  is_current = position == app.row
  title = tui.truncate(row.title(app.plan.value), title_width - 1)
  frame.put(0, line, title, Style { bold: is_current })

  texts = cell_texts(row.choices(app.plan.value), columns)
  for slot in columns.slots.first..columns.slots.end {
    choice = row.choice_in(app.plan.value, slot)
    style = if is_current and slot == app.slot {
      Style { reverse: true, bold: true }
    } else {
      cell_style(row, choice)
    }

    columns.put(edit frame, slot, line, texts[choice], style)
  }
}

// Returns what a cell shows for each of a row's choices. That's its name, unless there's no room
// for names, or two would look the same.
fn cell_texts(names: [Text], columns: Columns) -> List<Text> {
  width = columns.text_width()
  var texts = copy names
  texts[0] = "·"
  if not columns.is_narrow() and all_look_different(texts, width) { return texts }

  for choice in 1..names.size {
    texts[choice] = if columns.is_narrow() {
      if choice <= 9 { "{choice}" } else { "+" }  // There's only room for one digit.
    } else if "{choice}".size <= width {
      "{choice}:{names[choice]}"
    } else {
      "+"
    }
  }

  texts
}

// Compares the texts as they're drawn, since a frame leaves out characters that have no width.
fn all_look_different(texts: [Text], width: Size) -> Bool {
  drawn = texts.map(text => {
    var cell = Frame.new((width, 1))
    cell.put(0, 0, fitted(text, width), Style {})
    cell.text()
  })

  Set.of(drawn).size == texts.size
}

fn cell_style(row: Row, choice: Size) -> Style {
  if choice == 0 { return muted }
  match row {
    :sunlight => Style { color: :yellow, bold: true }
    :pass => Style { color: :green, bold: true }
    :equipment(_) => Style { color: mode_colors[(choice - 1) % mode_colors.size] }
  }
}

table gauge_title(resource: Resource) -> Str {
  :power  => "Charge %"
  :memory => "Memory %"
}

table gauge_color(resource: Resource) -> Color {
  :power  => :green
  :memory => :cyan
}

// Draws how full the battery or the memory is at the end of each slot, as a number and as a bar.
fn draw_gauge(
  edit frame: Frame,
  app: App,
  columns: Columns,
  resource: Resource,
  top: Int,
  bar_height: Size,
) {
  capacity = resource.held(app.results.shown.capacity)
  frame.put(0, top, gauge_title(resource), Style { color: gauge_color(resource), bold: true })
  size = resource.amount_text(capacity, figure_room(frame.columns, title_width - 1 - "of ".size))
  frame.put(0, top + 1, tui.truncate("of {size}", title_width - 1), muted)

  for slot in columns.slots.first..columns.slots.end {
    outcome = app.results.shown.outcomes[slot]
    amount = resource.held(outcome.after)
    is_short = resource.shortfall(outcome) > 0
    style = Style { color: if is_short { :red } else { gauge_color(resource) } }
    percent = if columns.is_narrow() { "" } else { "{gauge(amount, capacity, 100)}" }
    columns.put(edit frame, slot, top, percent, Style { ..style, underline: slot == app.slot })

    filled = gauge(amount, capacity, 8 * bar_height)
    for level in 0..bar_height {
      block = eighths[(filled - 8 * level).clamp(0, 8)]
      line = top + bar_height - level
      frame.put(columns.left_of(slot), line, block.repeat(columns.width), style)
    }

    draw_loss(edit frame, resource, outcome, columns, slot, top + 1, top + bar_height)
  }
}

// Marks the top of a bar that overflowed, and the bottom of one that ran out.
fn draw_loss(
  edit frame: Frame,
  resource: Resource,
  outcome: Outcome,
  columns: Columns,
  slot: Size,
  top: Int,
  bottom: Int,
) {
  alarm = Style { color: :red, bold: true, reverse: true }
  spare = Style { color: :yellow, reverse: true }
  (word, mark, line, style) = match resource {
    :power if outcome.energy_missing > 0 => ("FLAT", "!", bottom, alarm)
    :power if outcome.energy_lost > 0 => ("lost", "~", top, spare)
    :memory if outcome.data_lost > 0 => ("LOST", "!", top, alarm)
    else => return
  }

  frame.put(
    columns.left_of(slot),
    line,
    fitted(if columns.is_narrow() { mark } else { word }, columns.width),
    style,
  )
}
