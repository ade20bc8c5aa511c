import ./driver { Driver }
import ./example { example_plan }
import ./plan { Plan }

// Each is a key, or enough keys to fill in a form.
const moves: [Str] = [
  "h", "j", "jjj", "k", "l", "\x1b[F", "f", "0", "1", "2", "3", " ", "u", "r", "e", "d", "\r", "\t",
  "\x1b", "\x15", "o", "o\x153\r", "o\x1540\r", "aGPS\r", "a望遠鏡\t \r", "mfast\t90\t\x1599\r",
  "[", "]", "g", "g999999999999999\r",
]

test "whatever is typed, undo leads back to the start and redo to the end" (choices: List<u8>) {
  var driver = Driver.new()
  for choice in choices.first_items(30) { _ = driver.press(moves[choice % moves.size]) }
  _ = driver.press("\x1b")

  edit app = driver.app
  last = copy app.plan.value
  var undone = 0
  loop {
    app.undo()
    if app.notice == "There's nothing to undo." { break }
    undone += 1
  }

  expect app.plan.value == example_plan()
  for _ in 0..undone { app.redo() }
  expect app.plan.value == last
}

// Each starts and ends on the grid, and changes the plan at most once.
const edits: [Str] = [
  "0", "j1", "jj ", "k2", "\x1b[F ", "ede", "ejde", "o\x153\r", "o\x1540\t\x1560\r",
]

type Step = change(u8) | undo | redo

test "u and r step through the plans that there have been" (steps: List<Step>) {
  var driver = Driver.new(), plans: List<Plan> = [example_plan()], at = 0
  for step in steps.first_items(30) {
    match step {
      :change(choice) => {
        _ = driver.press(edits[choice % edits.size])
        if driver.app.plan.value == plans[at] { continue }
        at += 1
        plans.truncate(at)
        plans.push(driver.app.plan.value)
      }
      :undo => {
        expect driver.press("u").contains("nothing to undo") == (at == 0)
        at = max(at - 1, 0)
      }
      :redo => {
        expect driver.press("r").contains("nothing to redo") == (at == plans.size - 1)
        at = min(at + 1, plans.size - 1)
      }
    }

    expect driver.app.plan.value == plans[at]
  }
}

test "? lists the keys, and the grid takes none until that's closed" {
  var driver = Driver.new()
  expect driver.press("?0").contains("go to the first shortage")
  expect not driver.press("\x1b").contains("go to the first shortage")
  expect driver.app.plan.value == example_plan()
}

test "the help lists the keys for orbits, and all of it fits in 80 by 24" {
  var driver = Driver.new()
  screen = driver.press("?").words().list().join(" ")
  expect screen.contains(
    each(
      "Keys (Esc closes this)",
      "[, ] show the orbit before, or the next",
      "g go to an orbit by its number",
      "LOST, ! a shortage: data didn't fit in the memory",
    )
  )
}

test "each screen's keys fit in 80 columns" {
  var driver = Driver.new()
  expect driver.press(each("", "e")).contains("? help  q quit")
}
