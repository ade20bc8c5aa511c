// Saving when someone else changes the plan's file, or another run is busy with it.
import json
import server/scenarios {
  HostProcess, becomes_true, read_file, set_disk_fault, start_command, wait, write_file,
}
import ./example { example_plan }
import ./samples { with_row }
import ./scene {
  Exit, at_each_file_operation, file_names, leave, plans_on_disk, press, quit, saved_plan, screen,
  start, while_denied, with_first_mode, with_machine,
}

// Two runs edit the plan, and the first leaves. Returns the second, and what the first left.
fn start_conflict(path: Str) -> (HostProcess, Text) {
  (first, second) = (start(path), start(path))
  first.type_text("0")
  expect quit(first) == 0
  press(second, "jjj2", "Press w")
  (second, read_file(path) else panic("the first run saved it"))
}

fn is_in_some_file(bytes: [u8]) -> Bool {
  file_names().any(name => scenarios.read_file_bytes(name) == bytes)
}

// Returns a run that's suspended in its save, before it has replaced or created the file.
fn suspended_in_save(keys: Str) -> HostProcess {
  set_disk_fault(:slow(1s))
  program = start_command("plan.json", has_terminal: true)
  program.type_text(keys)
  wait(100ms)
  program.signal(:stop)
  set_disk_fault(:ok)
  program
}

// Each way that a run writes a file, and the key that starts it once there's an edit.
table Writing  | key: Str | needs_conflict: Bool {
  save         | "q"      | false
  copy_at_exit | "q"      | true
  overwrite    | "w"      | true
  export       | "x"      | false
}

test "of two people who edit one plan at once, neither loses work unasked" with scenarios {
  with_machine(() => {
    programs = [start(), start()]
    plans = [with_first_mode(2), with_first_mode(1)]
    programs[0].type_text("jjj2")
    programs[1].type_text("jjj1")
    wait(2s)
    loser = if saved_plan() == plans[0] { 1 } else { 0 }
    expect saved_plan() == plans[1 - loser]
    press(programs[loser], "", "something else has changed the file")

    if each(true, false) {
      programs[loser].type_text("w")
      expect quit(programs[loser]) == 0 and saved_plan() == plans[loser]
    } else {
      expect quit(programs[loser]) == 1 and saved_plan() == plans[1 - loser]
      expect programs[loser].terminal_output().contains(json.encode(plans[loser]))
    }
  })
}

test "after a failed save, someone else's change is still noticed" with scenarios {
  with_machine(() => {
    program = start()
    set_disk_fault(:error_after(each(0, 1)))
    press(program, "jjj2", "Not saved")
    set_disk_fault(:ok)
    write_file("plan.json", "someone else's")
    press(program, "", "something else has changed the file")
    expect quit(program) == 1 and read_file("plan.json") == "someone else's"
  })
}

test "w overwrites nothing until the conflict has been shown" with scenarios {
  with_machine(() => {
    program = start()
    write_file("plan.json", "someone else's")
    press(program, "jjj2w", "something else has changed the file")
    expect read_file("plan.json") == "someone else's"
  })
}

test "w first copies what it overwrites, unless the file is missing" with scenarios {
  with_machine(() => {
    (program, theirs) = start_conflict("plan.json")
    press(program, "w", "The other version is in replaced-plan-1.json.")
    expect read_file("replaced-plan-1.json") == theirs and saved_plan() == with_first_mode(2)

    write_file("plan.json", "not a plan")
    press(program, "2", "Press w")
    press(program, "w", "The other version is in replaced-plan-2.json.")
    expect read_file("replaced-plan-2.json") == "not a plan"
    expect read_file("replaced-plan-1.json") == theirs

    scenarios.remove_file("plan.json")
    press(program, "0", "Press w")
    program.type_text("w")
    expect becomes_true(1s, () => saved_plan() == with_row(example_plan(), 1, "220"))
    expect read_file("replaced-plan-3.json") is none and not screen(program).contains("version")
    expect quit(program) == 0
  })
}

test "w says why it can't make its copy, and overwrites nothing until it can" with scenarios {
  with_machine(() => {
    write_file("team/plan.json", json.encode(example_plan()))
    (program, theirs) = start_conflict("team/plan.json")
    while_denied("replaced-plan-1.json", () => press(program, "w", "Can't copy the other version"))
    wait(2s)
    expect screen(program).contains("access is denied") and screen(program).contains("Press w")
    expect read_file("team/plan.json") == theirs

    press(program, "w", "The other version is in replaced-plan-1.json.")
    expect read_file("replaced-plan-1.json") == theirs
    expect saved_plan("team/plan.json") == with_first_mode(2)
  })
}

test "whatever fails during w, nothing that was in a file is lost" (theirs: List<u8>)
    with scenarios {
  with_machine(() => {
    program = start()
    write_file("plan.json", theirs)
    write_file("replaced-plan-1.json", "an earlier one")
    press(program, "jjj2", "Press w")
    simulate(() => {
      program.type_text("w")
      wait(1s)
    })

    scenarios.power_loss()
    expect is_in_some_file(theirs) and read_file("replaced-plan-1.json") == "an earlier one"
  })
}

test "a version that's written at any point of w's copying isn't lost either" with scenarios {
  with_machine(() => {
    program = start()
    write_file("plan.json", "their first")
    press(program, "jjj2", "Press w")
    has_written = at_each_file_operation(
      60,
      () => {
        program.type_text("w")
        wait(100ms)
      },
      () => {
        // No save can notice a write in the instant before its rename.
        is_saving = file_names().any(name => name.starts_with(".plan.json"))
        write_file(if is_saving { "elsewhere" } else { "plan.json" }, "their second")
      },
    )

    wait(1s)
    if has_written { expect is_in_some_file("their second") }
  })
}

test "wherever one run is suspended, another answers its keys and keeps its edits" with scenarios {
  set_time_limit(120s)
  with_machine(() => {
    (writing, exit) = (each(Writing.all), each(Exit.quits, Exit.hangs_up))
    first = start()
    if writing.needs_conflict { write_file("plan.json", json.encode(example_plan())) }
    press(first, "jjj1", if writing.needs_conflict { "Press w" } else { "Camera at 0:06:00" })
    _ = at_each_file_operation(
      60,
      () => {
        first.type_text(writing.key)
        wait(10s)  // The first run is only held for as long as this lasts.
      },
      () => {
        second = start()
        if writing.needs_conflict { write_file("plan.json", "someone else's") }
        second.type_text("jjj2")
        for at, key in ["l", "w", "x"] {
          second.type_text("{key}]")
          wait(1s)
          expect screen(second).contains("Showing orbit {at + 2}")
        }

        expect saved_plan() == with_first_mode(2) or screen(second).contains("Not saved")
        leave(second, exit)
        expect plans_on_disk().has(with_first_mode(2))
      },
    )
  })
}

test "a save that another run holds up is reported, and tried again" with scenarios {
  with_machine(() => {
    second = start()
    first = suspended_in_save("jjj1q")
    press(second, "jjj2", "Not saved: another run is busy with the file.")
    press(second, "l", "Camera at 0:12:00")
    if each(true, false) {
      first.signal(:cont)
      expect first.wait_for_exit(5s) == 0
      press(second, "", "Press w")
      expect saved_plan() == with_first_mode(1)
    } else {
      first.signal(:kill)
      wait(1s)
      expect saved_plan() == with_first_mode(2) and not screen(second).contains("Not saved")
    }
  })
}

test "a run doesn't wait for one that was suspended while creating the plan" with scenarios {
  with_machine(() => {
    _ = suspended_in_save("")
    second = start_command("plan.json", has_terminal: true)
    expect second.wait_for_exit(1s) == 1 and second.stderr().contains("can't create the plan")
  })
}
