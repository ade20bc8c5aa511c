import ./driver { Driver, line_of }
import ./equipment { Equipment, Mode }
import ./example { example_plan }
import ./plan { Plan, Satellite, Slot }
import ./samples { Sample, example_with, lone_computer, sun_between_shadows, with_row }

// Each is a key, or enough keys to fill in a form.
const moves: [Str] = [
  "h", "j", "jjj", "k", "l", "\x1b[F", "f", "0", "1", "2", "3", " ", "u", "r", "e", "d", "\r", "\t",
  "\x1b", "\x15", "o", "o\x153\r", "o\x1540\r", "aGPS\r", "a望遠鏡\t \r", "mfast\t90\t\x1599\r",
  "[", "]", "g", "g999999999999999\r", "s", "o\t\t\t\t\x155\r",
]

test "whatever is typed, undo leads back to the start and redo to the end" (choices: List<u8>) {
  var driver = Driver.new()
  for choice in choices.first_items(30) { _ = driver.press(moves[choice % moves.size]) }
  _ = driver.press("\x1b")

  edit app = driver.app
  last = copy app.plan.value
  var undone = 0
  loop {
    app.undo()
    if app.notice == "There's nothing to undo." { break }
    undone += 1
  }

  expect app.plan.value == example_plan()
  for _ in 0..undone { app.redo() }
  expect app.plan.value == last
}

// Each starts and ends on the grid, and changes the plan at most once.
const edits: [Str] = [
  "0", "j1", "jj ", "k2", "\x1b[F ", "ede", "ejde", "o\x153\r", "o\x1540\t\x1560\r", "s",
  "o\t\t\t\t\x155\r",
]

type Step = change(u8) | undo | redo

test "u and r step through the plans that there have been" (steps: List<Step>) {
  var driver = Driver.new(), plans: List<Plan> = [example_plan()], at = 0
  for step in steps.first_items(30) {
    match step {
      :change(choice) => {
        _ = driver.press(edits[choice % edits.size])
        if driver.app.plan.value == plans[at] { continue }
        at += 1
        plans.truncate(at)
        plans.push(driver.app.plan.value)
      }
      :undo => {
        expect driver.press("u").contains("nothing to undo") == (at == 0)
        at = max(at - 1, 0)
      }
      :redo => {
        expect driver.press("r").contains("nothing to redo") == (at == plans.size - 1)
        at = min(at + 1, plans.size - 1)
      }
    }

    expect driver.app.plan.value == plans[at]
  }
}

test "? lists the keys, and the grid takes none until that's closed" {
  var driver = Driver.new()
  expect driver.press("?0").contains("go to the first shortage")
  expect not driver.press("\x1b").contains("go to the first shortage")
  expect driver.app.plan.value == example_plan()
}

test "the help lists the keys for orbits, and all of it fits in 80 by 24" {
  var driver = Driver.new()
  screen = driver.press("?").words().list().join(" ")
  expect screen.contains(
    each(
      "Keys (Esc closes this)",
      "[, ] show the orbit before, or the next",
      "g go to an orbit by its number",
      "LOST, ! a shortage: data didn't fit in the memory",
    )
  )
}

test "each screen's keys fit in 80 columns" {
  var driver = Driver.new()
  expect driver.press(each("", "e")).contains("? help  q quit")
}

const offer = "Press s to start the plan there."
const no_start = "There's no settled start to use."

fn full_battery() -> Plan { example_with(solar_watts: 3, start_watt_hours: 5) }

test "s starts the plan where it settles" {
  var driver = Driver.new(full_battery())
  expect driver.press("").lines()[21..23].map(line => "{line.trim()}")
    == ["It never runs short. From orbit 3 on, each starts with 4.1 Wh and 126 kB.", offer]

  screen = driver.press("s")
  expect line_of(screen, "The plan")
    == "The plan now starts with 4.1 Wh and 126 kB. Press u to undo that."
  expect line_of(screen, "Repeatable") == "Repeatable." and not screen.contains("Press s")
  expect line_of(screen, "Whole") == "Whole orbit 4.1 Wh 0.54 Wh 0 Wh 126 kB 3.168 MB 0 B"

  _ = driver.press("o")
  opened = driver.app.form else panic("o opens a form")
  expect opened.fields.map(field => field.typed) == ["16", "360", "3", "5", "4.1", "4", "0.126"]
}

test "s is one step of undo for both amounts, and a second s is no edit" {
  var driver = Driver.new(full_battery())
  expect driver.press("ss").contains(no_start)

  undone = driver.press("u")
  expect line_of(undone, "Orbit start") == "Orbit start 5 Wh 500 kB"
  expect undone.contains("From orbit 3 on") and undone.contains(offer)
  expect driver.press("u").contains("There's nothing to undo.")
  expect line_of(driver.press("r"), "Orbit start") == "Orbit start 4.1 Wh 126 kB"
}

test "s leaves the cursor and the orbit that's up, and doesn't go by that orbit" {
  var plan = example_plan()
  plan.satellite = Satellite { ..plan.satellite, start_megabytes: 0 }
  var driver = Driver.new(plan)
  expect line_of(driver.press("]jjl"), "Orbit start") == "Orbit start 3.54 Wh 126 kB"

  screen = driver.press("s")
  expect screen.contains("Showing orbit 2") and screen.contains("Computer at 0:06:00")
  expect line_of(screen, "Slot 2 ") == "Slot 2 4.62 Wh 0 Wh 0 Wh 162 kB 0 B 0 B"
  expect line_of(driver.press("["), "Orbit start") == "Orbit start 4.1 Wh 126 kB"
}

test "s works in the equipment list, which stays up" {
  var driver = Driver.new(full_battery())
  expect driver.press("ej").contains(offer)
  screen = driver.press("s")
  expect screen.contains("Equipment and modes") and driver.app.entry == 1
  expect line_of(screen, "Repeatable") == "Repeatable."
}

test "the help lists s and still fits, and s is no command there or in a form" {
  var driver = Driver.new(full_battery())
  help = driver.press("?")
  expect help.words().list().join(" ").contains("s start the plan where it settles")
  expect help.contains("Keys (Esc closes this)") and help.contains("didn't fit in the memory")

  _ = driver.press("s\x1beasensor\r")
  expect driver.app.plan.equipment[4].name == "sensor"
  expect driver.app.plan.satellite == full_battery().satellite
}

test "s goes straight to a start that's nearly a million orbits off" {
  satellite = Satellite {
    solar_watts: 2.001,
    battery_watt_hours: 1000,
    start_watt_hours: 1,
    memory_megabytes: 12,
    start_megabytes: 0,
  }

  var plan = lone_computer(satellite, 3600, 1, 1), radio = Equipment.new("Radio", true, 2)
  plan.resize(2)
  plan.set_slot(0, Slot { is_sunlit: true, is_pass: true })
  radio.add_mode(Mode { name: "send", watts: 0, kilobytes_per_second: 3 })
  radio.set_mode_in(0, 1)
  plan.add_equipment(radio)

  var driver = Driver.new(with_row(plan, 0, "11"))
  expect line_of(driver.press(""), "It never")
    == "It never runs short. From orbit 998001 on, each starts with 999 Wh and 3.6 MB."
  screen = driver.press("s")
  expect line_of(screen, "Orbit start") == "Orbit start 999 Wh 3.6 MB"
  expect line_of(screen, "Repeatable") == "Repeatable."
  expect line_of(screen, "Whole") == "Whole orbit 999 Wh 0.001 Wh 0 Wh 3.6 MB 7.2 MB 0 B"
}

test "the notice has the start that the plan got, where the outlook rounds up" {
  var driver = Driver.new(sun_between_shadows(1, 4.002))
  expect driver.press("").contains("each starts with 0.6 Wh and 0 B.")
  screen = driver.press("s")
  expect screen.contains("now starts with 0.599 Wh and 0 B.") and screen.contains("Repeatable.")
}

test "s isn't offered if the rounded start would run short" {
  var driver = Driver.new(sun_between_shadows(1.001, 5.005))
  screen = driver.press("")
  expect screen.contains("It never runs short.") and not screen.contains("Press s")
  expect driver.press("s").contains(no_start) and driver.app.revision == 0
}

test "s edits just when it's offered, and then only the start, to a repeatable one" (
  drawn: Sample,
) {
  plan = each(drawn, drawn.lasting()).plan()
  var driver = Driver.new(plan)
  before = driver.press(each("", "]", "e"))
  after = driver.press("s")
  if not before.contains(offer) {
    expect after.contains(no_start) and driver.app.revision == 0
    return
  }

  expect before.contains("It never runs short.") and after.contains("Repeatable.")
  var changed = copy driver.app.plan.value
  changed.satellite = Satellite {
    ..changed.satellite,
    start_watt_hours: plan.satellite.start_watt_hours,
    start_megabytes: plan.satellite.start_megabytes,
  }

  expect changed == plan
}
