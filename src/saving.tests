// Opening the plan's file, and saving it while the program runs.
import json
import sim
import server/scenarios { read_file, run_command, set_disk_fault, wait, write_file }
import ./example { example_plan }
import ./samples { with_row }
import ./scene {
  press, quit, saved_plan, screen, start, while_denied, with_first_mode, with_machine,
}

test "a new file starts as the example, and edits are there the next time" with scenarios {
  with_machine(() => {
    first = start()
    expect saved_plan() == example_plan()
    first.type_text("jjj2")
    expect quit(first) == 0 and saved_plan() == with_first_mode(2)
    press(start(), "jjj", "Camera at 0:00:00: photo")
  })
}

test "a file that isn't a plan is left alone" with scenarios {
  with_machine(() => {
    write_file("plan.json", "shopping list")
    ended = run_command("plan.json", has_terminal: true)
    expect ended.exit_code == 1 and read_file("plan.json") == "shopping list"
  })
}

test "a plan that's cut short, or from a later version, is left alone" with scenarios {
  with_machine(() => {
    whole = json.encode(with_first_mode(2))
    contents: Text = each("", whole[..whole.size - 1], `{"version":2,` + whole[1..])
    write_file("plan.json", contents)
    ended = run_command("plan.json")
    expect ended.exit_code == 1 and ended.stderr.contains("doesn't hold a valid plan")
    expect read_file("plan.json") == contents
  })
}

test "a plan that may not be read is left alone" with scenarios {
  with_machine(() => {
    write_file("plan.json", json.encode(with_first_mode(2)))
    while_denied("plan.json", () => {
      ended = run_command("plan.json")
      expect ended.exit_code == 1 and ended.stderr.contains("can't read the plan")
    })

    expect saved_plan() == with_first_mode(2)
  })
}

test "an edit is saved within a second, with no need to quit" with scenarios {
  with_machine(() => {
    program = start()
    program.type_text("jjj2")
    wait(1s)
    scenarios.power_loss()
    expect saved_plan() == with_first_mode(2)
  })
}

test "an undo or a redo is saved like any edit" with scenarios {
  with_machine(() => {
    program = start()
    for keys in ["jjj2", "u", "r"] {
      program.type_text(keys)
      wait(1s)
      expect saved_plan() == if keys == "u" { example_plan() } else { with_first_mode(2) }
    }
  })
}

test "a save that fails is reported, and tried again" with scenarios {
  with_machine(() => {
    program = start()
    set_disk_fault(:full)
    press(program, "jjj2", "Not saved")
    expect saved_plan() == example_plan() and not screen(program).contains("Press w")
    set_disk_fault(:ok)
    wait(1s)
    expect saved_plan() == with_first_mode(2) and not screen(program).contains("Not saved")
  })
}

test "a crash or a failing disk leaves the old plan or the new one" with scenarios {
  with_machine(() => {
    expect quit(start()) == 0
    program = start()
    simulate(() => {
      program.type_text("jjj2")
      wait(1s)
    })

    expect saved_plan() == example_plan() or saved_plan() == with_first_mode(2)
  })
}

test "wherever a save fails, the plan is saved once the disk works again" with scenarios {
  with_machine(() => {
    // Otherwise the scheduler may hold a retry for seconds after the faults are over.
    sim.set_max_delay(100ms)
    program = start()
    simulate(() => {
      program.type_text("jjj2")
      wait(1s)
    })

    if program.exit_code() is not none { return }  // It was killed, or the power failed.
    wait(1s)
    expect not screen(program).contains("Not saved")

    // The simulation may have sent a SIGTERM, which the program was still busy saving for.
    if program.wait_for_exit(5s) is some(code) {
      expect code == 143 and saved_plan() == with_first_mode(2)
      return
    }

    program.type_text("1")
    expect quit(program) == 0
    scenarios.power_loss()
    expect saved_plan() == with_row(example_plan(), 1, "21")
  })
}

test "a save that fails after replacing the file isn't taken for someone else's" with scenarios {
  with_machine(() => {
    program = start()
    set_disk_fault(:error_after(1))  // The new file is synced, but its folder isn't.
    press(program, "jjj2", "Not saved")
    expect saved_plan() == with_first_mode(2)
    program.type_text("1")
    wait(2s)
    set_disk_fault(:ok)
    expect quit(program) == 0 and saved_plan() == with_row(example_plan(), 1, "21")
  })
}

test "a slow disk isn't taken for another run" with scenarios {
  with_machine(() => {
    program = start()
    set_disk_fault(:slow(7s))
    program.type_text("jjj2")
    wait(each(0s, 20s))
    program.type_text("q")
    expect program.wait_for_exit(20s) == 0 and saved_plan() == with_first_mode(2)
    expect not program.terminal_output().contains("busy")
  })
}
