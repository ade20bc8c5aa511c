import ./driver { Driver, line_of }
import ./equipment { Equipment, Mode }
import ./example { example_plan }
import ./plan { Satellite, Slot }
import ./samples { example_with, with_row }

const down = "\x1b[B"
const right = "\x1b[C"
const end = "\x1b[F"

test "the grid has a row for the sun, the passes and each piece of equipment" {
  var driver = Driver.new()
  screen = driver.press("")
  expect screen.contains("Orbit 1:36:00, in 16 slots of 0:06:00")
  expect line_of(screen, "Sunlight") == "Sunlight{" sun".repeat(10)}{" ·".repeat(6)}"
  expect line_of(screen, "Ground") == "Ground pass{" ·".repeat(7)} pas pas{" ·".repeat(7)}"
  expect line_of(screen, "Camera") == "Camera · · sta pho pho sta{" ·".repeat(10)}"
}

test "the cursor moves, and stops at the edges" {
  var driver = Driver.new()
  _ = driver.press("hk{down}jj{right}ll")
  expect (driver.app.row, driver.app.slot) == (3, 3)
  _ = driver.press("jjjjj{end}l")
  expect (driver.app.row, driver.app.slot) == (5, 15)
}

test "Page Down and Page Up move by ten slots, and Home goes to the first" {
  var driver = Driver.new()
  moves: List<(Text, Int)> = [("\x1b[6~", 10), ("{end}\x1b[5~", 5), ("\x1b[H", 0)]
  for (pressed, slot) in moves {
    _ = driver.press(pressed)
    expect driver.app.slot == slot
  }
}

test "a grid that doesn't fit scrolls to the cursor" {
  var plan = example_plan()
  plan.resize(100)
  for number in 1..=40 {
    plan.add_equipment(Equipment.new("Sensor {number}", false, 100))
  }

  var driver = Driver.new(plan)
  first = driver.press("")
  expect first.contains("Sunlight") and first.contains("↓") and not first.contains("Sensor 40")

  last = driver.press("j".repeat(50) + end)
  expect last.contains("Sensor 40") and last.contains("9:36:00") and not last.contains("Sunlight")
}

test "any size of screen can be drawn" {
  var driver = Driver.new(size: (each(1, 13, 14, 20, 300), each(1, 2, 12, 100)))
  _ = driver.press("jjl")
  expect (driver.app.row, driver.app.slot) == (2, 1)
}

test "rows beneath follow the charge and the memory" {
  var driver = Driver.new()
  screen = driver.press("")
  expect line_of(screen, "Charge %") == "Charge % 65 70 75 77 79 84 89 86 83 88 88 85 83 78 73 71"
  expect line_of(screen, "Memory %") == "Memory % 13 13 14 50 87 87 88 45 2 3 3 4 4 4 5 5"
  expect not screen.contains("LOST") and not screen.contains("FLAT")
}

test "slots that lose energy or data, or run out, are marked" {
  var plan = with_row(example_plan(), 1, "0022200000000000")
  plan.satellite = Satellite { ..plan.satellite, battery_watt_hours: 0.5, start_watt_hours: 0.5 }
  var driver = Driver.new(plan)
  screen = driver.press("")
  expect line_of(screen, "of 0.5 Wh").starts_with("of 0.5 Wh {"lost".repeat(7)}")
  expect screen.count("lost") == 7 + 2  // Two are in the table's headings.
  expect line_of(screen, "of 4 MB").contains("LOST".repeat(3))
  expect screen.count("FLAT") == 3
}

test "digits fill a row, and the verdict follows" {
  var driver = Driver.new()
  screen = driver.press("jjj00222")
  expect driver.app.plan.value == with_row(example_plan(), 1, "0022210000000000")
  expect screen.contains("memory first runs short in slot 5")
  expect line_of(screen, "Camera at") == "Camera at 0:30:00: standby 0 off 1 standby 2 photo"
}

test "sunlight and passes are marked in the same way" {
  var driver = Driver.new()
  _ = driver.press("0j1")
  expect driver.app.plan.slots[0] == Slot { is_sunlit: false, is_pass: false }
  expect driver.app.plan.slots[1] == Slot { is_sunlit: true, is_pass: true }
}

test "Space goes round a row's choices" {
  var driver = Driver.new()
  expect driver.press("jjj ").contains("0:00:00: standby")
  expect driver.press(" ").contains("0:00:00: photo")
  expect driver.press(" ").contains("0:00:00: off")
}

test "each digit sets its mode, and Space reaches the tenth" {
  var plan = example_plan()
  for number in 2..=10 {
    mode = Mode { name: "level {number}", watts: 0, kilobytes_per_second: 0 }
    plan.change_equipment(0, (edit item) => item.add_mode(mode))
  }

  var driver = Driver.new(plan)
  _ = driver.press("jj01234567899h ")
  expect driver.app.plan.equipment[0].schedule[..11] == [0, 1, 2, 3, 4, 5, 6, 7, 8, 9, 10]
}

test "a digit that isn't a choice changes nothing, and says so until the next key" {
  var driver = Driver.new()
  expect driver.press("jjj3").contains("Camera has no choice 3.")
  expect driver.app.plan.value == example_plan() and driver.app.slot == 0
  expect not driver.press("l").contains("no choice")
}

test "undo and redo go back to the cell that changed" {
  var driver = Driver.new()
  _ = driver.press("jjjl2jjllu")
  expect driver.app.plan.value == example_plan() and (driver.app.row, driver.app.slot) == (3, 1)
  expect driver.press("u").contains("nothing to undo")
  _ = driver.press("r")
  expect driver.app.plan.value == with_row(example_plan(), 1, "02")
  expect driver.press("u1r").contains("nothing to redo")
}

test "z squeezes a long orbit onto the screen, with a digit for each mode" {
  var plan = example_plan()
  plan.resize(60)
  var driver = Driver.new(plan)
  expect driver.press("").contains("→")
  screen = driver.press("z")
  expect line_of(screen, "Camera") == "Camera ··1221{"·".repeat(54)}" and not screen.contains("→")
  expect driver.press("z").contains("pho pho")
}

test "zoomed out, the tenth mode doesn't pass for the first" {
  var plan = example_plan()
  plan.resize(60)
  for number in 2..=10 {
    mode = Mode { name: "level {number}", watts: 0, kilobytes_per_second: 0 }
    plan.change_equipment(0, (edit item) => item.add_mode(mode))
  }

  var driver = Driver.new(plan)
  expect line_of(driver.press("zjj199h "), "Computer").starts_with("Computer 19+1")
}

test "a row whose modes would look the same shows their numbers" {
  var plan = example_plan()
  plan.change_equipment(1, (edit item) => {
    item.replace_mode(1, Mode { ..item.modes[1], name: "photo low" })
    item.replace_mode(2, Mode { ..item.modes[2], name: "photo high" })
  })

  var driver = Driver.new(plan)
  screen = driver.press("")
  expect line_of(screen, "Camera") == "Camera · · 1:p 2:p 2:p 1:p{" ·".repeat(10)}"
  expect line_of(screen, "Heater") == "Heater{" ·".repeat(11)} low low hig hig low"

  driver.session.resize((160, 24))
  expect line_of(driver.press(""), "Camera").starts_with("Camera · · photo lo photo hi photo hi")
}

// Returns the numbers of the slots that have this mark, when each is one column wide.
fn marked_slots(screen: Str, mark: Char) -> List<Int> {
  var slots = List<Int>()
  for line in screen.lines() {
    for column, char in line.char_list() {
      if char == mark { slots.push(column - 12) }
    }
  }

  slots
}

test "spare sunlight doesn't look like a shortage, zoomed out or in the table" {
  coarse = example_plan()
  var plan = copy coarse
  plan.satellite = Satellite { ..plan.satellite, battery_watt_hours: 0.5, start_watt_hours: 0.5 }
  plan.slot_seconds = 90
  plan.resize(64)
  for slot in 0..64 { plan.set_slot(slot, coarse.slots[slot / 4]) }
  for row, item in coarse.equipment {
    plan = with_row(plan, row, item.schedule.map(mode => "{mode}".repeat(4)).join(""))
  }

  var driver = Driver.new(plan)
  screen = driver.press("z")
  expect marked_slots(screen, '~') == List.filled_by(28, at => 1 + at)
  expect marked_slots(screen, '!') == List.filled_by(9, at => 56 + at)
  expect line_of(screen, " ".repeat(13) + "Charge")
    == "Charge Sun lost Missing Stored Sent Data lost"
  expect line_of(screen, "Whole") == "Whole orbit 0 Wh 1.44 Wh 0.4 Wh 212 kB 3.456 MB 0 B"
}

test "] and [ step through the orbits, and the verdict stays" {
  var driver = Driver.new()
  first = driver.press("")
  expect driver.press("[") == first
  screen = driver.press("]]")
  expect screen.starts_with("Showing orbit 3 ") and not screen.contains("Orbit Power Table")
  expect line_of(screen, "Orbit start") == "Orbit start 4.08 Wh 126 kB"
  expect line_of(screen, "Charge %").starts_with("Charge % 87 92 97 99 100 100 100 97 ")
  expect line_of(screen, "Whole") == "Whole orbit 4.1 Wh 0.52 Wh 0 Wh 126 kB 3.168 MB 0 B"
  expect screen.lines().last_items(3) == first.lines().last_items(3)

  // Each slot is four columns wide here.
  marks =
    screen.lines().filter(line => line.starts_with("of 5 Wh")).join("").replace("lost", "~   ")
  expect marked_slots(marks, '~').map(column => column.ceil_div(4)) == [5, 6, 7]
  expect driver.press("[[") == first
}

test "an edit, an undo or a redo keeps the orbit up, with fresh figures" {
  var driver = Driver.new()
  steps: List<(Text, Text)> = [("[]]jjjj2", "3.68"), ("u", "4.08"), ("r", "3.68"), ("u", "4.08")]
  for (pressed, charge) in steps {
    screen = driver.press(pressed)
    expect screen.starts_with("Showing orbit 3 ")
    expect line_of(screen, "Orbit start") == "Orbit start {charge} Wh 126 kB"
  }

  expect driver.press("u").contains("nothing to undo")
}

test "the keys for orbits only work on the grid" {
  var driver = Driver.new()
  screen = driver.press("]e")
  expect screen.starts_with("Showing orbit 2 ") and driver.press(each("[", "]", "g")) == screen
}

test "f goes to a shortage in a later orbit, and the next starts from what's left" {
  var driver = Driver.new(example_with(solar_watts: 2))
  short = driver.press("jf")
  expect short.starts_with("Showing orbit 7 ") and (driver.app.row, driver.app.slot) == (1, 14)
  expect line_of(short, "Orbit start").starts_with("Orbit start 0.24 Wh ")
  expect line_of(short, "Whole").starts_with("Whole orbit 0 Wh 0 Wh 0.22 Wh ")

  next = driver.press("]")
  expect next.starts_with("Showing orbit 8 ") and driver.app.slot == 14
  expect line_of(next, "Orbit start").starts_with("Orbit start 0 Wh ")
  expect line_of(next, "Whole").starts_with("Whole orbit 0 Wh 0 Wh 0.46 Wh ")
  flat = marked_slots(next.replace("FLAT", "!   "), '!')
  expect flat.map(column => column.ceil_div(4)) == [14, 15, 16]
}

test "f goes back to a shortage in orbit 1" {
  var driver = Driver.new()
  screen = driver.press("jjjl22ll]")
  expect line_of(screen, "Orbit start") == "Orbit start 3.27 Wh 706 kB"
  expect line_of(screen, "Whole").ends_with(" 2.592 MB")
  expect line_of(screen, "Not")
    == "Not repeatable: memory first runs short in slot 4 (0:18:00), by 892 kB."
  expect driver.press("f").starts_with("Orbit Power Table ") and driver.app.slot == 3
}

test "f changes nothing if there's never a shortage" {
  var driver = Driver.new()
  screen = driver.press("jl]]")
  expect driver.press("f") == screen
}
