import ./driver { Driver, line_of }
import ./example { example_plan }
import ./samples { Sample }

const clear = "\x15"
const down = "\x1b[B"
const up = "\x1b[A"
const escape = "\x1b"

// Returns why the example's satellite form is refused with this text in one field.
fn refusal(field: Size, typed: Str) -> Text? {
  var form = satellite_form(example_plan()), plan = example_plan()
  form.fields[field].typed = typed
  form.apply(edit plan) catch refused { return refused.message }
  none
}

test "the satellite form changes the plan, in one step of undo" {
  var driver = Driver.new()
  screen = driver.press("o{clear}32{down}{clear}180\t{clear} 2.5 \r")
  expect screen.contains("Orbit 1:36:00, in 32 slots of 0:03:00") and driver.app.form is none
  expect driver.app.plan.satellite == Satellite { ..example_plan().satellite, solar_watts: 2.5 }
  _ = driver.press("u")
  expect driver.app.plan.value == example_plan()
}

test "a form that's accepted as it is changes nothing" {
  var driver = Driver.new()
  expect driver.press("o\ru").contains("nothing to undo")
}

test "any form shows just what's in the plan" (sample: Sample) {
  var plan = sample.plan()
  forms = inventory.entries(plan).map(entry => form_for(plan, entry)) + [satellite_form(plan)]
  for form in forms {
    form.apply(edit plan)
    expect plan == sample.plan()
  }
}

test "each number goes into the plan to its last decimal" {
  var driver = Driver.new()
  typed: List<Text> = ["17", "359", "3.001", "5.002", "2.003", "4.000004", "0.000005"]
  _ = driver.press("o{clear}{typed.join("\t{clear}")}\r")
  expect driver.app.plan.slots.size == 17 and driver.app.plan.slot_seconds == 359
  expect driver.app.plan.satellite == Satellite {
    solar_watts: 3.001,
    battery_watt_hours: 5.002,
    start_watt_hours: 2.003,
    memory_megabytes: 4.000004,
    start_megabytes: 0.000005,
  }

  // The cursor is on one of the camera's modes, so the new mode is the camera's.
  _ = driver.press("ejjjmvideo\t1.006\t{clear}2.007\r")
  expect driver.app.plan.equipment[1].modes.last()
    == Mode { name: "video", watts: 1.006, kilobytes_per_second: 2.007 }
}

test "a refused form stays open, and Escape leaves the plan alone" {
  var driver = Driver.new()
  screen = driver.press("o{clear}8{up}q\r")
  expect screen.contains("Stored at start (MB) must be from 0") and not driver.session.has_quit()
  expect not driver.press(escape).contains("must be")
  expect driver.app.plan.value == example_plan()
}

test "the cursor stays in the grid when the orbit gets shorter" {
  var driver = Driver.new()
  expect line_of(driver.press("llllo{clear}2\r"), "Slot ").starts_with("Slot 2 ")
}

test "numbers are checked as they come in" {
  expect refusal(each(0..7), each("", "x", "-1", "1,5", "0.0000001", "9".repeat(30))) is not none
}

test "each range ends where its message says" {
  limits: List<(Size, Int)> = [
    (0, 10_000),
    (1, 3600),
    (2, 10_000),
    (3, 1_000_000),
    (5, 100_000_000),
  ]
  (field, limit) = limits[each(0..limits.size)]
  expect refusal(field, "{limit}") is none
  expect refusal(field, "{limit + 1}") is some(message) and message.contains("to {limit}")
}

test "the start can't be above the capacity" {
  expect refusal(3, "2.999") == "Charge at start (Wh) must be no more than the capacity."
  expect refusal(6, "4.1") == "Stored at start (MB) must be no more than the capacity."
  expect refusal(3, "3") is none and refusal(6, "4") is none
}

test "there's at least one slot, of at least a second" {
  expect refusal(each(0, 1), "0") is not none
}

test "new equipment gets a mode, which can then be put in the grid" {
  var driver = Driver.new()
  _ = driver.press("eaGPS\rmfix\t0.25\t{clear}0.1\r{escape}jjjjjj1")
  gps = driver.app.plan.equipment[4]
  expect gps.name == "GPS" and not gps.is_radio
  expect gps.mode_in(0) == Mode { name: "fix", watts: 0.25, kilobytes_per_second: 0.1 }
}

test "the form says when there's no room for more equipment" {
  var plan = example_plan()
  for number in 5..=100 {
    plan.add_equipment(Equipment.new("Sensor {number}", false, 16))
  }

  var driver = Driver.new(plan)
  expect driver.press("eaGPS\r").contains("A plan has room for 100 pieces of equipment.")
  expect driver.app.plan.value == plan
}

test "the checkbox makes equipment a radio" {
  var driver = Driver.new()
  expect driver.press("eaS band{down} \rm").contains("Data sent (kB/s)")
  expect driver.app.plan.equipment[4].is_radio
}

test "equipment can be renamed, and stop being a radio" {
  var driver = Driver.new()
  screen = driver.press("ejjjjjjjj\r 2{down} \r")
  expect driver.app.plan.equipment[3].name == "Radio 2" and screen.contains("records 4.8 kB/s")
}

test "changing a mode changes the verdict" {
  var driver = Driver.new()
  expect driver.press("ej\r\t{clear}9\r").contains("power first runs short in slot 5")
}

test "a name has to be there, and be new" {
  var driver = Driver.new()
  expect driver.press("ea \r").contains("Name must be a line of printable text.")
  expect driver.press("Camera \r").contains("The name Camera is already in use.")
  expect driver.press("{escape}moff\t1\r").contains("The name off is already in use.")
  expect driver.app.plan.value == example_plan()
}

test "g goes to any orbit, and leaves the cursor where it is" {
  var driver = Driver.new()
  screen = driver.press("jllg999999999999999\r")
  expect screen.starts_with("Showing orbit 999999999999999 ")
  expect line_of(screen, "Orbit start") == "Orbit start 4.1 Wh 126 kB"
  expect line_of(screen, "Whole").starts_with("Whole orbit 4.1 Wh 0.54 Wh ")
  expect driver.press("]") == screen and driver.press("g7{escape}") == screen
  expect driver.press("g2\r").starts_with("Showing orbit 2 ")  // The form opens empty again.
  expect (driver.app.row, driver.app.slot) == (1, 2)
  expect driver.press("u").contains("nothing to undo")
}

test "g refuses anything but an orbit's number" {
  var driver = Driver.new()
  typed = each("", "0", "-1", "2.5", "x", "1000000000000000", "9".repeat(30))
  expect driver.press("]g{typed}\r").contains("Orbit number must be a whole number from 1 to")
  expect driver.app.orbit_prompt is not none and driver.app.orbit == 2
}

test "the satellite form has the start of orbit 1, whichever is shown" {
  var driver = Driver.new()
  screen = driver.press("g999999999999999\ro").words().list().join(" ")
  expect screen.contains("Charge at start (Wh) 3 ") and screen.contains("Stored at start (MB) 0.5 ")
}

test "g takes spaces and leading zeros, and leaves an undone edit to be redone" {
  var driver = Driver.new()
  screen = driver.press("jjj2ug 007 \r")
  expect screen.starts_with("Showing orbit 7 ")
  expect line_of(screen, "Orbit start") == "Orbit start 4.1 Wh 126 kB"

  redone = driver.press("r")
  expect redone.starts_with("Showing orbit 7 ")
  expect line_of(redone, "Orbit start") == "Orbit start 4.1 Wh 706 kB"
  expect line_of(redone, "Whole") == "Whole orbit 4.1 Wh 0.39 Wh 0 Wh 706 kB 3.456 MB 1.152 MB"
  expect line_of(redone, "Not")
    == "Not repeatable: memory first runs short in slot 5 (0:24:00), by 910 kB."
}

test "fewer slots leave the same orbit up, and undo puts the cursor back" {
  var driver = Driver.new()
  at_shortage = driver.press("o\t\t{clear}2\rf")
  expect at_shortage.starts_with("Showing orbit 7 ") and driver.app.slot == 14

  screen = driver.press("o{clear}8\r")
  expect screen.starts_with("Showing orbit 7 ") and driver.app.slot == 7
  expect line_of(screen, "Orbit start") == "Orbit start 4.76 Wh 2.29 MB"
  expect line_of(screen, "Not") == "Not repeatable: the orbit ends with 1.296 MB less free memory."
  expect line_of(screen, "Memory first")
    == "Memory first runs short in orbit 2, slot 5 (0:24:00), by 766 kB."
  expect driver.press("u") == at_shortage and driver.app.slot == 14
}

test "only the first field that's wrong is reported, and a refused form is no edit" {
  var driver = Driver.new()
  both = driver.press("o{clear}0\t{clear}0\r")
  expect both.contains("Slots in the orbit must be a whole number from 1 to")
  expect driver.app.form?.problem == "Slots in the orbit must be a whole number from 1 to 10000."
  expect both.count("must be") == 1

  _ = driver.press(escape)
  expect driver.press("o\t{clear}3601\r").contains("Slot length (s) must be a whole number")
  expect driver.app.form?.problem == "Slot length (s) must be a whole number from 1 to 3600."
  expect driver.press("{escape}u").contains("There's nothing to undo.")
}
