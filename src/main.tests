// Starting the program, and the keys that reach it on any screen.
import server/scenarios { read_file, run_command, wait, write_file }
import ./scene { file_names, press, quit, screen, start, with_machine }

test "README.md's first plan runs as shown" with scenarios {
  with_machine(() => {
    program = start()
    press(program, "", "Repeatable.")
    press(program, "jjjl22", "memory first runs short in slot 4 (0:18:00), by 892 kB.")
    expect screen(program).contains("Camera 4.32 MB (88%), data at start 500 kB (10%),")
    press(program, "00", "Repeatable.")
    press(program, "x", "Exported the timeline to timeline.csv.")
    expect quit(program) == 0

    exported = read_file("timeline.csv") else panic("it was exported")
    expect exported.lines()[..7] == [
      "seconds,time,equipment,mode,watts,kilobytes_per_second",
      "0,0:00:00,Computer,run,0.4,0.05",
      "0,0:00:00,Camera,off,0,0",
      "0,0:00:00,Heater,off,0,0",
      "0,0:00:00,Radio,off,0,0",
      "360,0:06:00,Camera,photo,1.5,4",
      "1080,0:18:00,Camera,off,0,0",
    ]
  })
}

test "README.md's later orbits run as shown" with scenarios {
  with_machine(() => {
    program = start("later.json")
    press(program, "o\t\t\t\t\x155\r", "From orbit 3 on, each starts with 4.1 Wh and 126 kB.")
    press(program, "o\t\t\x152.4\r", "runs short in orbit 67, slot 16 (1:30:00), by 0.04 Wh.")
    press(program, "f", "Showing orbit 67")
  })
}

test "with no plan or with --help, it says how to run it, and makes no file" with scenarios {
  with_machine(() => {
    bare = run_command("")
    expect bare.exit_code == 2 and bare.stderr.contains("too few arguments for PLAN")

    help = run_command("--help")
    expect help.exit_code == 0 and help.stdout.contains("usage: orbit [options] PLAN")
    expect help.stdout.lines().any(line => line.trim().starts_with("--timeline FILE"))
    expect file_names().is_empty()
  })
}

test "it says so if there's no terminal, or no folder for the plan" with scenarios {
  with_machine(() => {
    expect run_command("plan.json").stderr.contains("can't use the terminal")
    expect run_command("missing/plan.json").stderr.contains("can't create the plan")
  })
}

test "q, ? and Enter close the help, and only the next q quits" with scenarios {
  with_machine(() => {
    program = start()
    before = screen(program)
    press(program, "?", "Keys (Esc closes this)")
    program.type_text(each("q", "?", "\r"))
    wait(1s)
    expect program.exit_code() is none and screen(program) == before
    expect quit(program) == 0
  })
}

test "typing w or x in a form neither overwrites nor exports" with scenarios {
  with_machine(() => {
    program = start()
    write_file("plan.json", "someone else's")
    press(program, "jjj2", "Press w")
    press(program, "eawax", "wax")
    wait(1s)
    expect read_file("plan.json") == "someone else's" and read_file("timeline.csv") is none
  })
}

test "x and w work in the equipment list, but not while the help is open" with scenarios {
  with_machine(() => {
    program = start()
    write_file("plan.json", "notes")
    press(program, "jjj2e", "Press w to overwrite it.")
    press(program, "?wx", "Keys (Esc closes this)")
    wait(1s)
    expect file_names() == ["plan.json"] and read_file("plan.json") == "notes"

    press(program, "?x", "Exported the timeline to timeline.csv. This plan isn't repeatable.")
    expect screen(program).contains("Press w to overwrite it.")
    expect scenarios.holds(read_file("timeline.csv"), "0,0:00:00,Camera,photo,1.5,4")

    press(program, "w", "The other version is in replaced-plan-1.json.")
    expect screen(program).contains("Equipment and modes")
    expect not screen(program).contains("Not saved")
    expect read_file("replaced-plan-1.json") == "notes" and quit(program) == 0
  })
}
