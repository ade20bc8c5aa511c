import ./equipment { Mode }
import ./example { example_plan }
import ./model
import ./plan { Plan }
import ./samples { Sample }

const slots_in_view = 3

// Draws the chart scrolled to this slot, and returns the slot's cell on each line below the ruler.
fn column_of(take app: App, slot: Size, width: Size) -> List<Text> {
  app.move_to(0, slot)
  app.is_zoomed_out = width < min_cell_width
  can_scroll = width == 1 or width == min_cell_width  // Cells only widen once the orbit fits.
  in_view = if can_scroll { min(slots_in_view, app.plan.slots.size) } else { app.plan.slots.size }
  first = (slot - 1).clamp(0, app.plan.slots.size - in_view)
  left = title_width + (slot - first) * width

  // Each gauge has room for its number, and a bar that's two lines high.
  var frame = Frame.new((title_width + in_view * width, 1 + grid.row_count(app.plan.value) + 6))
  draw(edit frame, app)
  frame.runs()[1..].map(runs => {
    chars = runs.map(run => run.text).join("").pad_end(frame.columns).char_list()
    cell = chars[left..left + width].map(char => "{char}").join("")
    "{cell.trim()}"
  })
}

// Returns how many eighths of a line a bar fills.
fn height(bar: [Text]) -> Int {
  bar.sum(cell => if cell.char_list().first() is some(block) { Int(block) - 0x2580 } else { 0 })
}

test "each slot's column has its own modes and marks, however it's scrolled" (sample: Sample) {
  app = App.new(sample.plan())
  width = each(1..min_cell_width)
  for at, outcome in model.fly(sample) {
    slot = sample.slots()[at]
    column = column_of(app, at, width)
    expect (column[0] == "1") == slot.is_sunlit and (column[1] == "1") == slot.is_pass
    for row in 0..sample.equipment().size {
      expect column[2 + row] == ["·", "1", "2"][slot.modes[row]]
    }

    [_, battery_top, battery_bottom, _, memory_top, _] = column.last_items(6) else panic("six")
    expect (battery_top == "~") == (outcome.energy_lost > 0)
    expect (battery_bottom == "!") == (outcome.energy_missing > 0)
    expect (memory_top == "!") == (outcome.data_lost > 0)
  }
}

test "each slot's gauges show the model's levels" (sample: Sample) {
  app = App.new(sample.plan())
  capacity = app.results.first.capacity
  for at, outcome in model.fly(sample) {
    column = column_of(app, at, 4)
    cells = column.last_items(6)
    expect cells[0] == "{gauge(outcome.after.charge, capacity.charge, 100)}"
    expect cells[3] == "{gauge(outcome.after.stored, capacity.stored, 100)}"

    // A mark covers part of its bar.
    if outcome.energy_lost == 0 and outcome.energy_missing == 0 {
      expect height(cells[1..3]) == gauge(outcome.after.charge, capacity.charge, 16)
    }

    if outcome.data_lost == 0 {
      expect height(cells[4..6]) == gauge(outcome.after.stored, capacity.stored, 16)
    }
  }
}

test "a number in a zoomed-out cell is its mode, however many modes there are" (chosen: u8) {
  var plan = example_plan()
  plan.resize(slots_in_view)
  plan.change_equipment(0, (edit item) => {
    for number in 2..=Int(chosen) {
      item.add_mode(Mode { name: "level {number}", watts: 0, kilobytes_per_second: 0 })
    }

    item.set_mode_in(0, chosen)
  })

  cell = column_of(App.new(plan), 0, each(1..min_cell_width))[2]
  expect (cell == "·") == (chosen == 0) and not cell.is_empty()
  if cell.to_int() is some(number) { expect number == chosen }
  if 1 <= chosen <= 9 { expect cell == "{chosen}" }
}

// Returns a plan of one slot, whose first piece of equipment has these modes after off and run.
fn plan_with_modes(names: [Text]) -> Plan {
  var plan = example_plan()
  plan.resize(1)
  plan.change_equipment(
    0,
    (edit item) => for name in names {
      item.add_mode(Mode { name, watts: 0, kilobytes_per_second: 0 })
    },
  )

  plan
}

// Returns what that equipment's cell shows in this mode.
fn mode_cell(plan: Plan, mode: Size, width: Size) -> Text {
  var app = App.new(plan)
  app.move_to(2, 0)
  app.type_choice(mode)
  var frame = Frame.new((title_width + width, 20))
  draw(edit frame, app)
  frame.text().lines()[3].trim_prefix("Computer").trim()
}

// Any two of these make a name, so that many are alike, or look like off or like a number.
const name_starts: [Str] = ["photo", "pho", "a", "off", "run", "·", "望遠", "望", "2:p", "+"]
const name_ends: [Str] = ["", "s", " low", " high", "  x", "鏡", "\u{200b}"]

test "no two modes look the same, and only a row that needs numbers has them" (
  picks: List<(u8, u8)>,
) {
  var names: List<Text> = ["off", "run"]
  for (start, end) in picks.first_items(11) {
    names.push_unique(name_starts[start % name_starts.size] + name_ends[end % name_ends.size])
  }

  width = each(min_cell_width..=max_cell_width)
  plan = plan_with_modes(names[2..])
  cells = List.filled_by(names.size, mode => mode_cell(plan, mode, width))
  expect Set.of(cells).size == names.size

  var named: List<Text> = ["·"], numbered: List<Text> = ["·"]
  for mode in 1..names.size {
    visible = names[mode].replace("\u{200b}", "")
    named.push(fitted(visible, width - 1).trim())
    numbered.push(fitted("{mode}:{visible}", width - 1).trim())
  }

  expect cells == if Set.of(named).size == names.size { named } else { numbered }
}

test "an invisible character doesn't tell two modes apart" {
  expect mode_cell(plan_with_modes(["\u{200b}run"]), 2, 4) == "2:r"
}

test "a mode's number is never cut short" {
  plan = plan_with_modes(List.filled_by(999, at => "level {at}"))
  expect [9, 10, 999, 1000].map(mode => mode_cell(plan, mode, 4)) == ["9:l", "10:", "999", "+"]
  expect mode_cell(plan, 1000, 5) == "1000"
}

// With a bar that's one line high, their places don't tell the two apart.
test "only a shortage is marked !, in red, and spare sunlight is a yellow ~" (sample: Sample) {
  var app = App.new(sample.plan())
  app.is_zoomed_out = true
  var frame = Frame.new((title_width + app.plan.slots.size, 1 + grid.row_count(app.plan.value) + 4))
  draw(edit frame, app)

  var red = 0, yellow = 0
  for run in frame.runs().join([]) {
    if run.style.color == :red { red += run.text.count("!") }
    if run.style.color == :yellow { yellow += run.text.count("~") }
  }

  outcomes = model.fly(sample)
  expect frame.text().count("!") == red
  expect yellow == outcomes.count(outcome => outcome.energy_lost > 0)
  expect red
    == outcomes.count(outcome => outcome.energy_missing > 0)
      + outcomes.count(outcome => outcome.data_lost > 0)
}
