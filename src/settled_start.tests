// The key s, from the plan's file to the next run.
import json
import server/scenarios { read_file, write_file }
import ./driver { line_of }
import ./example { example_plan }
import ./plan { Satellite }
import ./samples { example_with, sun_between_shadows, with_row }
import ./scene { press, quit, saved_plan, screen, start, with_machine }

test "the settled start is saved, and the next run opens as repeatable" with scenarios {
  with_machine(() => {
    first = start()
    press(first, "o\t\t\t\t\x155\r", "Press s to start the plan there.")
    press(first, "s", "The plan now starts with 4.1 Wh and 126 kB.")
    expect quit(first) == 0

    var expected = example_with(solar_watts: 3, start_watt_hours: 4.1)
    expected.satellite = Satellite { ..expected.satellite, start_megabytes: 0.126 }
    expect saved_plan() == expected
    second = start()
    press(second, "", "Repeatable.")
    expect line_of(screen(second), "Orbit start") == "Orbit start 4.1 Wh 126 kB"
  })
}

test "a start that was rounded down is still repeatable in the next run" with scenarios {
  with_machine(() => {
    write_file("plan.json", json.encode(sun_between_shadows(1, 4.002)))
    first = start()
    press(first, "s", "now starts with 0.599 Wh")
    expect quit(first) == 0
    press(start(), "", "Repeatable.")
  })
}

test "with no settled start, s is no edit and the file is untouched" with scenarios {
  with_machine(() => {
    (plan, verdict) = each(
      (example_plan(), "Repeatable."),
      (example_with(solar_watts: 2), "runs short in orbit 7"),
      (with_row(example_plan(), 1, "022"), "runs short in slot 4"),
      (sun_between_shadows(1.001, 5.005), "It never runs short."),
    )

    contents = json.encode(plan) + "  "  // A save would drop the spaces.
    write_file("plan.json", contents)
    program = start()
    press(program, "", verdict)
    expect not screen(program).contains("Press s")
    press(program, "s", "There's no settled start to use.")
    press(program, "u", "There's nothing to undo.")
    expect quit(program) == 0 and read_file("plan.json") == contents
  })
}

test "after s the timeline is the same, and its notice has no warning" with scenarios {
  with_machine(() => {
    write_file("plan.json", json.encode(example_with(solar_watts: 3, start_watt_hours: 5)))
    program = start()
    press(program, "x", "This plan isn't repeatable.")
    exported = read_file("timeline.csv")
    write_file("timeline.csv", "")

    press(program, "es", "Repeatable.")
    expect screen(program).contains("Equipment and modes")
    press(program, "ex", "Exported")
    expect not screen(program).contains("isn't repeatable")
    expect read_file("timeline.csv") == exported
  })
}
