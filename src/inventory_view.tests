import ./driver { Driver, line_of }
import ./example { example_plan }

const escape = "\x1b"

test "each mode is listed with its power, its data rate and how many slots have it" {
  var driver = Driver.new()
  screen = driver.press("e")
  expect line_of(screen, "  2 photo") == "2 photo 1.5 W records 4 kB/s 2"
  expect line_of(screen, "  1 low") == "1 low 0.8 W none 3"
  expect line_of(screen, "  2 send") == "2 send 4 W sends 4.8 kB/s 2"
  expect driver.press(escape).contains("Sunlight")
}

test "deleting a mode turns its slots off, and can be undone" {
  var driver = Driver.new()
  expect driver.press("ejjjd").contains("Deleted standby")
  expect driver.app.plan.equipment[1].schedule[..7] == [0, 0, 0, 1, 1, 0, 0]
  _ = driver.press("u")
  expect driver.app.plan.value == example_plan()
}

test "all of the equipment can be deleted" {
  var driver = Driver.new()
  _ = driver.press("jjjjjeddddd")
  expect driver.app.plan.equipment.is_empty()
  expect driver.press(escape).contains("Ground pass at")
}
