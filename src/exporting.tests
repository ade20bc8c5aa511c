// The key x, and the files that it may replace.
import json
import server/scenarios { read_file, wait, write_file }
import ./driver { line_of }
import ./example { example_plan }
import ./scene { file_names, press, quit, saved_plan, screen, start, with_machine }

test "x exports the timeline, and again after an edit" with scenarios {
  with_machine(() => {
    program = start()
    press(program, "x", "Exported the timeline to timeline.csv.")
    expect scenarios.holds(read_file("timeline.csv"), "0,0:00:00,Camera,off,0,0")
    press(program, "jjj2x", "This plan isn't repeatable.")
    expect scenarios.holds(read_file("timeline.csv"), "0,0:00:00,Camera,photo,1.5,4")
  })
}

test "the timeline can go in another file, or say why it can't" with scenarios {
  with_machine(() => {
    press(start("plan.json --timeline modes.csv"), "x", "Exported the timeline to modes.csv.")
    expect read_file("modes.csv") is not none and read_file("timeline.csv") is none
    press(start("plan.json --timeline missing/modes.csv"), "x", "Not exported: missing/modes.csv")
  })
}

test "an export or a save to a folder says that it's a folder" with scenarios {
  with_machine(() => {
    scenarios.main_host().edit_disk((edit disk) => disk.folders["out"] = true)
    program = start("plan.json --timeline out")
    press(program, "x", "Not exported")
    expect line_of(screen(program), "Not exported") == "Not exported: out: it's a folder"
    expect file_names() == ["plan.json"]

    scenarios.remove_file("plan.json")
    write_file("plan.json/notes", "")
    press(program, "0", "Not saved: plan.json: it's a folder")
  })
}

test "the notice says when an exported plan isn't repeatable, and only then" with scenarios {
  with_machine(() => {
    program = start()
    press(program, "x", "Exported")
    expect not screen(program).contains("isn't repeatable")
    press(program, "jjjjj22", "less charge")
    press(program, "x", "This plan isn't repeatable.")
  })
}

test "an export replaces an empty file, but not another table" with scenarios {
  with_machine(() => {
    program = start()
    readings = "seconds,time,temperature\n0,0:00:00,21\n"
    write_file("timeline.csv", readings)
    press(program, "x", "holds something other than a timeline")
    expect read_file("timeline.csv") == readings

    write_file("timeline.csv", "")
    press(program, "x", "Exported")
    expect scenarios.holds(read_file("timeline.csv"), "0,0:00:00,Camera,off,0,0")
  })
}

test "an export doesn't replace a timeline that someone has added a column to" with scenarios {
  with_machine(() => {
    notes = "seconds,time,equipment,mode,watts,kilobytes_per_second,measured\n"
      + "0,0:00:00,Computer,run,0.4,0.05,0.43\n"
    write_file("timeline.csv", notes)
    press(start(), "x", "holds something other than a timeline")
    expect read_file("timeline.csv") == notes
  })
}

test "the timeline never replaces the plan" with scenarios {
  with_machine(() => {
    press(start("plan.json --timeline plan.json"), "x", "holds something other than a timeline")
    expect saved_plan() == example_plan()
  })
}

test "looking at an orbit changes neither the plan's file nor the export" with scenarios {
  with_machine(() => {
    contents = json.encode(example_plan()) + "  "  // A save would drop the spaces.
    write_file("plan.json", contents)
    program = start()
    press(program, "x", "Exported")
    exported = read_file("timeline.csv")
    write_file("timeline.csv", "")

    press(program, "]][fg999999999999999\r", "Showing orbit 999999999999999")
    press(program, "x", "Exported")
    wait(1s)
    expect quit(program) == 0
    expect read_file("plan.json") == contents and read_file("timeline.csv") == exported
    press(start(), "", "Orbit Power Table")
  })
}
