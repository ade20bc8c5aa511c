// These tests run the real main on a simulated machine, where waiting takes no time.
import sim
import unix
import server/scenarios {
  HostProcess, becomes_true, read_file, run_command, set_disk_fault, start_command, wait,
  write_file,
}
import ./driver { line_of }
import ./plan { Satellite }
import ./samples { example_with, sun_between_shadows, with_row }
import ./scene {
  Exit, Step, at_each_file_operation, file_names, leave, plans_on_disk, press, quit, saved_plan,
  screen, start, while_denied, with_first_mode, with_machine,
}

test "a new file starts as the example, and edits are there the next time" with scenarios {
  with_machine(() => {
    first = start()
    expect saved_plan() == example_plan()
    first.type_text("jjj2")
    expect quit(first) == 0 and saved_plan() == with_first_mode(2)
    press(start(), "jjj", "Camera at 0:00:00: photo")
  })
}

test "an edit is saved within a second, with no need to quit" with scenarios {
  with_machine(() => {
    program = start()
    program.type_text("jjj2")
    wait(1s)
    scenarios.power_loss()
    expect saved_plan() == with_first_mode(2)
  })
}

test "the last edit is saved after Ctrl-C" with scenarios {
  with_machine(() => {
    program = start()
    program.type_text("jjj2\x03")
    expect program.wait_for_exit(5s) == 130 and saved_plan() == with_first_mode(2)
  })
}

test "the last edit is saved after a signal, and the terminal is put back" with scenarios {
  with_machine(() => {
    program = start()
    press(program, "jjj2", "Camera at 0:06:00")
    program.signal(each(:term, :hup))
    expect program.wait_for_exit(5s) is not none and saved_plan() == with_first_mode(2)
    expect not screen(program).contains("Sunlight")
  })
}

test "a signal in the middle of a save doesn't lose it" with scenarios {
  with_machine(() => {
    program = start()
    set_disk_fault(:slow(200ms))
    program.type_text("jjj2")
    wait(100ms * each(4..11))
    program.signal(:term)
    expect program.wait_for_exit(5s) is not none and saved_plan() == with_first_mode(2)
    expect not (program.terminal_output() + program.stderr()).contains("can't save")
  })
}

test "a file that isn't a plan is left alone" with scenarios {
  with_machine(() => {
    write_file("plan.json", "shopping list")
    ended = run_command("plan.json", has_terminal: true)
    expect ended.exit_code == 1 and read_file("plan.json") == "shopping list"
  })
}

test "a plan that's cut short, or from a later version, is left alone" with scenarios {
  with_machine(() => {
    whole = json.encode(with_first_mode(2))
    contents: Text = each("", whole[..whole.size - 1], `{"version":2,` + whole[1..])
    write_file("plan.json", contents)
    ended = run_command("plan.json")
    expect ended.exit_code == 1 and ended.stderr.contains("doesn't hold a valid plan")
    expect read_file("plan.json") == contents
  })
}

test "a plan that may not be read is left alone" with scenarios {
  with_machine(() => {
    write_file("plan.json", json.encode(with_first_mode(2)))
    while_denied("plan.json", () => {
      ended = run_command("plan.json")
      expect ended.exit_code == 1 and ended.stderr.contains("can't read the plan")
    })

    expect saved_plan() == with_first_mode(2)
  })
}

test "an undo or a redo is saved like any edit" with scenarios {
  with_machine(() => {
    program = start()
    for keys in ["jjj2", "u", "r"] {
      program.type_text(keys)
      wait(1s)
      expect saved_plan() == if keys == "u" { example_plan() } else { with_first_mode(2) }
    }
  })
}

test "it says so if there's no terminal, or no folder for the plan" with scenarios {
  with_machine(() => {
    expect run_command("plan.json").stderr.contains("can't use the terminal")
    expect run_command("missing/plan.json").stderr.contains("can't create the plan")
  })
}

test "a save that fails is reported, and tried again" with scenarios {
  with_machine(() => {
    program = start()
    set_disk_fault(:full)
    press(program, "jjj2", "Not saved")
    expect saved_plan() == example_plan() and not screen(program).contains("Press w")
    set_disk_fault(:ok)
    wait(1s)
    expect saved_plan() == with_first_mode(2) and not screen(program).contains("Not saved")
  })
}

test "of two people who edit one plan at once, neither loses work unasked" with scenarios {
  with_machine(() => {
    programs = [start(), start()]
    plans = [with_first_mode(2), with_first_mode(1)]
    programs[0].type_text("jjj2")
    programs[1].type_text("jjj1")
    wait(2s)
    loser = if saved_plan() == plans[0] { 1 } else { 0 }
    expect saved_plan() == plans[1 - loser]
    press(programs[loser], "", "something else has changed the file")

    if each(true, false) {
      programs[loser].type_text("w")
      expect quit(programs[loser]) == 0 and saved_plan() == plans[loser]
    } else {
      expect quit(programs[loser]) == 1 and saved_plan() == plans[1 - loser]
      expect programs[loser].terminal_output().contains(json.encode(plans[loser]))
    }
  })
}

// Two runs edit the plan, and the first leaves. Returns the second, and what the first left.
fn start_conflict(path: Str) -> (HostProcess, Text) {
  (first, second) = (start(path), start(path))
  first.type_text("0")
  expect quit(first) == 0
  press(second, "jjj2", "Press w")
  (second, read_file(path) else panic("the first run saved it"))
}

test "w first copies what it overwrites, unless the file is missing" with scenarios {
  with_machine(() => {
    (program, theirs) = start_conflict("plan.json")
    press(program, "w", "The other version is in replaced-plan-1.json.")
    expect read_file("replaced-plan-1.json") == theirs and saved_plan() == with_first_mode(2)

    write_file("plan.json", "not a plan")
    press(program, "2", "Press w")
    press(program, "w", "The other version is in replaced-plan-2.json.")
    expect read_file("replaced-plan-2.json") == "not a plan"
    expect read_file("replaced-plan-1.json") == theirs

    scenarios.remove_file("plan.json")
    press(program, "0", "Press w")
    program.type_text("w")
    expect becomes_true(1s, () => saved_plan() == with_row(example_plan(), 1, "220"))
    expect read_file("replaced-plan-3.json") is none and not screen(program).contains("version")
    expect quit(program) == 0
  })
}

test "w says why it can't make its copy, and overwrites nothing until it can" with scenarios {
  with_machine(() => {
    write_file("team/plan.json", json.encode(example_plan()))
    (program, theirs) = start_conflict("team/plan.json")
    while_denied("replaced-plan-1.json", () => press(program, "w", "Can't copy the other version"))
    wait(2s)
    expect screen(program).contains("access is denied") and screen(program).contains("Press w")
    expect read_file("team/plan.json") == theirs

    press(program, "w", "The other version is in replaced-plan-1.json.")
    expect read_file("replaced-plan-1.json") == theirs
    expect saved_plan("team/plan.json") == with_first_mode(2)
  })
}

test "w overwrites nothing until the conflict has been shown" with scenarios {
  with_machine(() => {
    program = start()
    write_file("plan.json", "someone else's")
    press(program, "jjj2w", "something else has changed the file")
    expect read_file("plan.json") == "someone else's"
  })
}

test "typing w or x in a form neither overwrites nor exports" with scenarios {
  with_machine(() => {
    program = start()
    write_file("plan.json", "someone else's")
    press(program, "jjj2", "Press w")
    press(program, "eawax", "wax")
    wait(1s)
    expect read_file("plan.json") == "someone else's" and read_file("timeline.csv") is none
  })
}

test "a crash or a failing disk leaves the old plan or the new one" with scenarios {
  with_machine(() => {
    expect quit(start()) == 0
    program = start()
    simulate(() => {
      program.type_text("jjj2")
      wait(1s)
    })

    expect saved_plan() == example_plan() or saved_plan() == with_first_mode(2)
  })
}

test "wherever a save fails, the plan is saved once the disk works again" with scenarios {
  with_machine(() => {
    // Otherwise the scheduler may hold a retry for seconds after the faults are over.
    sim.set_max_delay(100ms)
    program = start()
    simulate(() => {
      program.type_text("jjj2")
      wait(1s)
    })

    if program.exit_code() is not none { return }  // It was killed, or the power failed.
    wait(1s)
    expect not screen(program).contains("Not saved")

    // The simulation may have sent a SIGTERM, which the program was still busy saving for.
    if program.wait_for_exit(time_to_stop) is some(code) {
      expect code == 143 and saved_plan() == with_first_mode(2)
      return
    }

    program.type_text("1")
    expect quit(program) == 0
    scenarios.power_loss()
    expect saved_plan() == with_row(example_plan(), 1, "21")
  })
}

test "a save that fails after replacing the file isn't taken for someone else's" with scenarios {
  with_machine(() => {
    program = start()
    set_disk_fault(:error_after(1))  // The new file is synced, but its folder isn't.
    press(program, "jjj2", "Not saved")
    expect saved_plan() == with_first_mode(2)
    program.type_text("1")
    wait(2s)
    set_disk_fault(:ok)
    expect quit(program) == 0 and saved_plan() == with_row(example_plan(), 1, "21")
  })
}

test "after a failed save, someone else's change is still noticed" with scenarios {
  with_machine(() => {
    program = start()
    set_disk_fault(:error_after(each(0, 1)))
    press(program, "jjj2", "Not saved")
    set_disk_fault(:ok)
    write_file("plan.json", "someone else's")
    press(program, "", "something else has changed the file")
    expect quit(program) == 1 and read_file("plan.json") == "someone else's"
  })
}

// Nothing that was printed counts, since the terminal may have gone.
test "however a run ends, its last edit is in a file" (steps: List<Step>, exit: Exit)
    with scenarios {
  with_machine(() => {
    program = start()
    press(program, "jjj", "Camera at")
    for step in steps.first_items(8) { step.happen(program) }

    // No step gives this plan, so the last key is always an edit.
    set_disk_fault(:ok)
    press(program, "02", "Camera at 0:12:00")
    leave(program, exit)
    scenarios.power_loss()
    expect plans_on_disk().has(with_row(example_plan(), 1, "02"))
  })
}

test "once it's leaving, no signal at any point cuts short the save or the copy" with scenarios {
  set_time_limit(120s)
  with_machine(() => {
    (exit, is_replaced) = (each(Exit.all), each(false, true))
    signal: unix.SignalKind = each(:int, :term, :hup)
    program = start()
    if is_replaced { write_file("plan.json", "someone else's") }
    press(program, "jjj2", "Camera at 0:06:00")
    _ = at_each_file_operation(
      30,
      () => leave(program, exit),
      () => {
        wait(300ms)  // Any sooner, and a second signal passes for an echo of the first.
        program.signal(signal)
      },
    )

    expect plans_on_disk() == [with_first_mode(2)]
    if is_replaced {
      expect file_names() == ["plan.json", "unsaved-plan-1.json"]
      expect read_file("plan.json") == "someone else's" and program.exit_code() != 0
      expect_rescued(program, with_first_mode(2), "unsaved-plan-1.json")
    } else {
      expect file_names() == ["plan.json"]
    }
  })
}

fn is_in_some_file(bytes: [u8]) -> Bool {
  file_names().any(name => scenarios.read_file_bytes(name) == bytes)
}

test "whatever fails during w, nothing that was in a file is lost" (theirs: List<u8>)
    with scenarios {
  with_machine(() => {
    program = start()
    write_file("plan.json", theirs)
    write_file("replaced-plan-1.json", "an earlier one")
    press(program, "jjj2", "Press w")
    simulate(() => {
      program.type_text("w")
      wait(1s)
    })

    scenarios.power_loss()
    expect is_in_some_file(theirs) and read_file("replaced-plan-1.json") == "an earlier one"
  })
}

test "a version that's written at any point of w's copying isn't lost either" with scenarios {
  with_machine(() => {
    program = start()
    write_file("plan.json", "their first")
    press(program, "jjj2", "Press w")
    has_written = at_each_file_operation(
      60,
      () => {
        program.type_text("w")
        wait(100ms)
      },
      () => {
        // No save can notice a write in the instant before its rename.
        is_saving = file_names().any(name => name.starts_with(".plan.json"))
        write_file(if is_saving { "elsewhere" } else { "plan.json" }, "their second")
      },
    )

    wait(1s)
    if has_written { expect is_in_some_file("their second") }
  })
}

// Each way that a run writes a file, and the key that starts it once there's an edit.
table Writing  | key: Str | needs_conflict: Bool {
  save         | "q"      | false
  copy_at_exit | "q"      | true
  overwrite    | "w"      | true
  export       | "x"      | false
}

test "wherever one run is suspended, another answers its keys and keeps its edits" with scenarios {
  set_time_limit(120s)
  with_machine(() => {
    (writing, exit) = (each(Writing.all), each(Exit.quits, Exit.hangs_up))
    first = start()
    if writing.needs_conflict { write_file("plan.json", json.encode(example_plan())) }
    press(first, "jjj1", if writing.needs_conflict { "Press w" } else { "Camera at 0:06:00" })
    _ = at_each_file_operation(
      60,
      () => {
        first.type_text(writing.key)
        wait(10s)  // The first run is only held for as long as this lasts.
      },
      () => {
        second = start()
        if writing.needs_conflict { write_file("plan.json", "someone else's") }
        second.type_text("jjj2")
        for at, key in ["l", "w", "x"] {
          second.type_text("{key}]")
          wait(1s)
          expect screen(second).contains("Showing orbit {at + 2}")
        }

        expect saved_plan() == with_first_mode(2) or screen(second).contains("Not saved")
        leave(second, exit)
        expect plans_on_disk().has(with_first_mode(2))
      },
    )
  })
}

// Returns a run that's suspended in its save, before it has replaced or created the file.
fn suspended_in_save(keys: Str) -> HostProcess {
  set_disk_fault(:slow(1s))
  program = start_command("plan.json", has_terminal: true)
  program.type_text(keys)
  wait(100ms)
  program.signal(:stop)
  set_disk_fault(:ok)
  program
}

test "a save that another run holds up is reported, and tried again" with scenarios {
  with_machine(() => {
    second = start()
    first = suspended_in_save("jjj1q")
    press(second, "jjj2", "Not saved: another run is busy with the file.")
    press(second, "l", "Camera at 0:12:00")
    if each(true, false) {
      first.signal(:cont)
      expect first.wait_for_exit(5s) == 0
      press(second, "", "Press w")
      expect saved_plan() == with_first_mode(1)
    } else {
      first.signal(:kill)
      wait(1s)
      expect saved_plan() == with_first_mode(2) and not screen(second).contains("Not saved")
    }
  })
}

test "a run doesn't wait for one that was suspended while creating the plan" with scenarios {
  with_machine(() => {
    _ = suspended_in_save("")
    second = start_command("plan.json", has_terminal: true)
    expect second.wait_for_exit(1s) == 1 and second.stderr().contains("can't create the plan")
  })
}

test "a slow disk isn't taken for another run" with scenarios {
  with_machine(() => {
    program = start()
    set_disk_fault(:slow(7s))
    program.type_text("jjj2")
    wait(each(0s, 20s))
    program.type_text("q")
    expect program.wait_for_exit(20s) == 0 and saved_plan() == with_first_mode(2)
    expect not program.terminal_output().contains("busy")
  })
}

test "a copy of an unsaved plan replaces no file, and can be opened" with scenarios {
  with_machine(() => {
    program = start()
    write_file("plan.json", "someone else's")
    write_file("unsaved-plan-1.json", "an earlier one")
    program.type_text("jjj2")
    expect quit(program) == 1 and read_file("unsaved-plan-1.json") == "an earlier one"
    expect program.stderr().contains("copied to ./unsaved-plan-2.json")
    press(start("unsaved-plan-2.json"), "jjj", "Camera at 0:00:00: photo")
  })
}

test "a plan that can't be copied either is still printed" with scenarios {
  with_machine(() => {
    program = start()
    set_disk_fault(:full)
    program.type_text("jjj2")
    expect quit(program) == 1
      and program.terminal_output().contains(json.encode(with_first_mode(2)))
    expect program.stderr().contains("it couldn't be copied")
  })
}

test "a plan that's saved at the exit leaves no copy" with scenarios {
  with_machine(() => {
    program = start()
    program.type_text("jjj2")
    expect quit(program) == 0 and plans_on_disk() == [with_first_mode(2)]
  })
}

// Makes an edit, waits until it's saved, and returns the plan that's on the screen.
fn edit_and_save(program: HostProcess) -> Plan {
  shown = with_row(example_plan(), 1, "022221")
  program.type_text("jjjl22")
  wait(1s)
  expect saved_plan() == shown
  shown
}

// The plan was printed and is in this file, which the message names.
fn expect_rescued(program: HostProcess, plan: Plan, name: Str) {
  expect saved_plan(name) == plan
  expect program.terminal_output().contains(json.encode(plan))
  expect program.stderr().contains("copied to ./{name}")
}

test "a plan whose file was replaced after its last save is kept" with scenarios {
  with_machine(() => {
    program = start()
    older = read_file("plan.json") else panic("it was created at the start")
    shown = edit_and_save(program)
    write_file("plan.json", older)
    if each(true, false) {
      expect quit(program) == 1
    } else {
      program.signal(:term)
      expect program.wait_for_exit(5s) == 143
    }

    expect read_file("plan.json") == older and program.stderr().contains("changed")
    expect_rescued(program, shown, "unsaved-plan-1.json")
  })
}

test "a plan whose file was deleted is kept, and the file isn't brought back" with scenarios {
  with_machine(() => {
    program = start()
    shown = edit_and_save(program)
    scenarios.remove_file("plan.json")
    write_file("unsaved-plan-1.json", "notes")
    expect quit(program) == 1 and program.stderr().contains("no such file")
    expect read_file("plan.json") is none and read_file("unsaved-plan-1.json") == "notes"
    expect_rescued(program, shown, "unsaved-plan-2.json")
  })
}

test "a copy doesn't bring back a deleted plan that had a copy's name" with scenarios {
  with_machine(() => {
    program = start(each("", "./", "/here/") + "unsaved-plan-1.json")
    program.type_text("jjj2")
    wait(1s)
    scenarios.remove_file("unsaved-plan-1.json")
    expect quit(program) == 1 and read_file("unsaved-plan-1.json") is none
    expect_rescued(program, with_first_mode(2), "unsaved-plan-2.json")
  })
}

test "a run with no edit makes no copy, whatever became of the file" with scenarios {
  with_machine(() => {
    program = start()
    press(program, "jjl", "Computer at 0:06:00")
    write_file("plan.json", "notes")
    expect quit(program) == 0 and read_file("plan.json") == "notes" and plans_on_disk().is_empty()
  })
}

test "an edit that was undone still counts as one" with scenarios {
  with_machine(() => {
    program = start()
    program.type_text("jjj2u")
    wait(1s)
    write_file("plan.json", "notes")
    expect quit(program) == 1 and read_file("plan.json") == "notes"
    expect_rescued(program, example_plan(), "unsaved-plan-1.json")
  })
}

test "a file that holds the same plan with other spacing needs no copy" with scenarios {
  with_machine(() => {
    program = start()
    shown = edit_and_save(program)
    write_file("plan.json", json.encode(shown))
    program.type_text(each("", "ur"))
    expect quit(program) == 0 and plans_on_disk() == [shown]
    expect read_file("plan.json") == json.encode(shown)
  })
}

test "an edit that couldn't be saved needs no copy once it's undone" with scenarios {
  with_machine(() => {
    program = start()
    shown = if each(true, false) { edit_and_save(program) } else { example_plan() }
    set_disk_fault(:full)
    press(program, "0", "Not saved")
    program.type_text("u")
    expect quit(program) == 0 and saved_plan() == shown
  })
}

test "a plan that's in its file but couldn't be synced is unsaved" with scenarios {
  with_machine(() => {
    program = start()
    set_disk_fault(:error_after(1))
    press(program, "jjj2", "Not saved")
    expect quit(program) == 1 and saved_plan() == with_first_mode(2)
    expect program.terminal_output().contains(json.encode(with_first_mode(2)))
  })
}

// The steps after which it's plain what the file holds.
type PlainStep = Step where it is not :overwrites | :disk_fills | :disk_recovers

test "an exit copies an edited plan just when its file doesn't hold it" (
  steps: List<PlainStep>,
  is_readable: Bool,
  exit: Exit,
) with scenarios {
  with_machine(() => {
    program = start()
    press(program, "jjj", "Camera at")
    var edits = 0, has_edited = false, is_touched = false, left: Text? = none
    for step in steps.first_items(8) {
      step.happen(program)
      match step {
        :edits => (edits, has_edited) = (edits + 1, true)
        :undoes => edits = max(edits - 1, 0)
        :other_saves(_) | :other_writes | :other_deletes =>
          (is_touched, left) = (true, read_file("plan.json"))
        else => {}
      }

      wait(10ms)
    }

    if is_readable {
      leave(program, exit)
    } else {
      while_denied("plan.json", () => leave(program, exit))
    }

    code = program.exit_code()
    shown = with_first_mode(edits % 3)
    if is_touched { expect read_file("plan.json") == left }
    if is_readable and not is_touched { expect saved_plan() == shown }
    if has_edited and not (is_readable and saved_plan() == shown) {
      expect code == exit.unsaved_code
      expect_rescued(program, shown, "unsaved-plan-1.json")
    } else {
      expect code == exit.code and read_file("unsaved-plan-1.json") is none
    }
  })
}

test "x exports the timeline, and again after an edit" with scenarios {
  with_machine(() => {
    program = start()
    press(program, "x", "Exported the timeline to timeline.csv.")
    expect scenarios.holds(read_file("timeline.csv"), "0,0:00:00,Camera,off,0,0")
    press(program, "jjj2x", "This plan isn't repeatable.")
    expect scenarios.holds(read_file("timeline.csv"), "0,0:00:00,Camera,photo,1.5,4")
  })
}

test "the timeline can go in another file, or say why it can't" with scenarios {
  with_machine(() => {
    press(start("plan.json --timeline modes.csv"), "x", "Exported the timeline to modes.csv.")
    expect read_file("modes.csv") is not none and read_file("timeline.csv") is none
    press(start("plan.json --timeline missing/modes.csv"), "x", "Not exported: missing/modes.csv")
  })
}

test "an export or a save to a folder says that it's a folder" with scenarios {
  with_machine(() => {
    scenarios.main_host().edit_disk((edit disk) => disk.folders["out"] = true)
    program = start("plan.json --timeline out")
    press(program, "x", "Not exported")
    expect line_of(screen(program), "Not exported") == "Not exported: out: it's a folder"
    expect file_names() == ["plan.json"]

    scenarios.remove_file("plan.json")
    write_file("plan.json/notes", "")
    press(program, "0", "Not saved: plan.json: it's a folder")
  })
}

test "the notice says when an exported plan isn't repeatable, and only then" with scenarios {
  with_machine(() => {
    program = start()
    press(program, "x", "Exported")
    expect not screen(program).contains("isn't repeatable")
    press(program, "jjjjj22", "less charge")
    press(program, "x", "This plan isn't repeatable.")
  })
}

test "an export replaces an empty file, but not another table" with scenarios {
  with_machine(() => {
    program = start()
    readings = "seconds,time,temperature\n0,0:00:00,21\n"
    write_file("timeline.csv", readings)
    press(program, "x", "holds something other than a timeline")
    expect read_file("timeline.csv") == readings

    write_file("timeline.csv", "")
    press(program, "x", "Exported")
    expect scenarios.holds(read_file("timeline.csv"), "0,0:00:00,Camera,off,0,0")
  })
}

test "an export doesn't replace a timeline that someone has added a column to" with scenarios {
  with_machine(() => {
    notes = "seconds,time,equipment,mode,watts,kilobytes_per_second,measured\n"
      + "0,0:00:00,Computer,run,0.4,0.05,0.43\n"
    write_file("timeline.csv", notes)
    press(start(), "x", "holds something other than a timeline")
    expect read_file("timeline.csv") == notes
  })
}

test "the timeline never replaces the plan" with scenarios {
  with_machine(() => {
    press(start("plan.json --timeline plan.json"), "x", "holds something other than a timeline")
    expect saved_plan() == example_plan()
  })
}

test "Alt-D in a form deletes a word, and not the equipment behind the form" with scenarios {
  with_machine(() => {
    program = start()
    press(program, "e\rs old", "Computers old")
    program.type_text("\x02\x02\x02\x1bd\r")  // Ctrl-B goes back a letter.
    wait(1s)
    saved = saved_plan() else panic("it was created at the start")
    expect saved.equipment.map(item => "{item.name}") == ["Computers", "Camera", "Heater", "Radio"]
  })
}

test "no key with Alt runs a command, but Esc and then that key does" with scenarios {
  with_machine(() => {
    program = start()
    press(program, each("jjj", "e", "em"), "Camera")
    for key in "2 dxq".chars { program.type_text("\x1b{key}") }
    wait(1s)
    expect saved_plan() == example_plan() and read_file("timeline.csv") is none

    program.type_text("\x1b")
    wait(100ms)
    press(program, "x", "Exported")
  })
}

fn type_apart(program: HostProcess, first: Str, gap: Duration, second: Str) {
  program.type_text(first)
  wait(gap)
  program.type_text(second)
}

test "the late part of a key isn't taken for keys of its own" with scenarios {
  with_machine(() => {
    program = start()
    press(program, "]]jjj", "Showing orbit 3")
    (first, second) = each(("\x1b", "[1~"), ("\x1b[", "1~"), ("\x1b", "[1;2C"), ("\x1b", "[B"))
    type_apart(program, first, each(80ms, 400ms), second)
    press(program, "u", "There's nothing to undo.")
    expect screen(program).contains("Showing orbit 3")

    type_apart(program, "\x1b", 1s, "[")
    press(program, "", "Showing orbit 2")
  })
}

// What follows Esc in various terminals' movement keys, some with Shift, Ctrl or Alt.
const movement_keys: [Str] = [
  "[A", "[D", "[H", "[F", "[1~", "[4~", "[5~", "[6~", "[7~", "[1;2C", "[1;5A", "[5;2~", "[a", "[d",
  "[7$", "OA", "OH", "Od", "O5C", "\x1b[B", "\x1b[1~",
]

type KeyIndex = Size where it < movement_keys.size

table Place | keys: Str {
  grid      | "jjj"
  inventory | "e"
  form      | "e\r"
  help      | "?"
}

test "a movement key never edits the plan, however it's split within half a second" (
  index: KeyIndex,
  delays: [u8; 5],
  place: Place,
  time_to_save: u8,
  sync_time: u8,
) with scenarios {
  with_machine(() => {
    program = start()

    // No key is read during this edit's save, which may begin between two parts and outlast them.
    set_disk_fault(:slow(5ms * sync_time))
    program.type_text("]]jjj2kkk{place.keys}")
    wait(510ms - 2ms * time_to_save)

    key = movement_keys[index]
    program.type_text("\x1b")
    var time_left = 499ms
    for at, byte in key.bytes {
      delay = min(2ms * delays[at], time_left)
      time_left -= delay
      wait(delay)
      program.type_bytes([byte])
    }

    wait(5s)
    expect screen(program).contains("Showing orbit 3")
    program.type_text("\r\x03")  // Enter accepts anything that was typed in a form.
    expect program.wait_for_exit(5s) == 130 and saved_plan() == with_first_mode(2)
  })
}

test "a slow save between the two parts of a key doesn't use up its half second" with scenarios {
  with_machine(() => {
    program = start()
    set_disk_fault(:slow(each(220ms, 2s)))
    program.type_text("]]jjj2")
    wait(each(410ms, 480ms))
    key: Str = each("\x1b[1;2C", "\x1b\x1b[1~", "\x1bO1;2C")
    at = each(1..key.size)
    type_apart(program, key[..at], 150ms, key[at..])
    wait(5s)
    expect screen(program).contains("Showing orbit 3")
    expect quit(program) == 0 and saved_plan() == with_first_mode(2)
  })
}

test "a key is its own once the late one has ended, or the half second has" with scenarios {
  with_machine(() => {
    program = start()
    (late, gap) = each(("[1~", 0s), ("[", 200ms), ("[1;", 200ms), ("[2", 200ms), ("[1 ", 0s))
    type_apart(program, "jjj\x1b", 400ms, late)
    wait(gap)
    program.type_text("2")
    expect quit(program) == 0 and saved_plan() == with_first_mode(2)
  })
}

test "a key whose parts come close together works, and takes no later key with it" with scenarios {
  with_machine(() => {
    program = start()
    type_apart(program, "jj\x1b", 10ms, "[B")
    type_apart(program, "\x1b", 10ms, "[299~")  // This is no key that term_ui knows.
    wait(10ms)
    program.type_text("2")
    expect quit(program) == 0 and saved_plan() == with_first_mode(2)
  })
}

test "a digit just after Esc is a key of its own" with scenarios {
  with_machine(() => {
    program = start()
    type_apart(program, "jjj\x1b", 80ms, "2")
    expect quit(program) == 0 and saved_plan() == with_first_mode(2)
  })
}

test "looking at an orbit changes neither the plan's file nor the export" with scenarios {
  with_machine(() => {
    contents = json.encode(example_plan()) + "  "  // A save would drop the spaces.
    write_file("plan.json", contents)
    program = start()
    press(program, "x", "Exported")
    exported = read_file("timeline.csv")
    write_file("timeline.csv", "")

    press(program, "]][fg999999999999999\r", "Showing orbit 999999999999999")
    press(program, "x", "Exported")
    wait(1s)
    expect quit(program) == 0
    expect read_file("plan.json") == contents and read_file("timeline.csv") == exported
    press(start(), "", "Orbit Power Table")
  })
}

test "the settled start is saved, and the next run opens as repeatable" with scenarios {
  with_machine(() => {
    first = start()
    press(first, "o\t\t\t\t\x155\r", "Press s to start the plan there.")
    press(first, "s", "The plan now starts with 4.1 Wh and 126 kB.")
    expect quit(first) == 0

    var expected = example_with(solar_watts: 3, start_watt_hours: 4.1)
    expected.satellite = Satellite { ..expected.satellite, start_megabytes: 0.126 }
    expect saved_plan() == expected
    second = start()
    press(second, "", "Repeatable.")
    expect line_of(screen(second), "Orbit start") == "Orbit start 4.1 Wh 126 kB"
  })
}

test "a start that was rounded down is still repeatable in the next run" with scenarios {
  with_machine(() => {
    write_file("plan.json", json.encode(sun_between_shadows(1, 4.002)))
    first = start()
    press(first, "s", "now starts with 0.599 Wh")
    expect quit(first) == 0
    press(start(), "", "Repeatable.")
  })
}

test "with no settled start, s is no edit and the file is untouched" with scenarios {
  with_machine(() => {
    (plan, verdict) = each(
      (example_plan(), "Repeatable."),
      (example_with(solar_watts: 2), "runs short in orbit 7"),
      (with_row(example_plan(), 1, "022"), "runs short in slot 4"),
      (sun_between_shadows(1.001, 5.005), "It never runs short."),
    )

    contents = json.encode(plan) + "  "  // A save would drop the spaces.
    write_file("plan.json", contents)
    program = start()
    press(program, "", verdict)
    expect not screen(program).contains("Press s")
    press(program, "s", "There's no settled start to use.")
    press(program, "u", "There's nothing to undo.")
    expect quit(program) == 0 and read_file("plan.json") == contents
  })
}

test "after s the timeline is the same, and its notice has no warning" with scenarios {
  with_machine(() => {
    write_file("plan.json", json.encode(example_with(solar_watts: 3, start_watt_hours: 5)))
    program = start()
    press(program, "x", "This plan isn't repeatable.")
    exported = read_file("timeline.csv")
    write_file("timeline.csv", "")

    press(program, "es", "Repeatable.")
    expect screen(program).contains("Equipment and modes")
    press(program, "ex", "Exported")
    expect not screen(program).contains("isn't repeatable")
    expect read_file("timeline.csv") == exported
  })
}

test "x and w work in the equipment list, but not while the help is open" with scenarios {
  with_machine(() => {
    program = start()
    write_file("plan.json", "notes")
    press(program, "jjj2e", "Press w to overwrite it.")
    press(program, "?wx", "Keys (Esc closes this)")
    wait(1s)
    expect file_names() == ["plan.json"] and read_file("plan.json") == "notes"

    press(program, "?x", "Exported the timeline to timeline.csv. This plan isn't repeatable.")
    expect screen(program).contains("Press w to overwrite it.")
    expect scenarios.holds(read_file("timeline.csv"), "0,0:00:00,Camera,photo,1.5,4")

    press(program, "w", "The other version is in replaced-plan-1.json.")
    expect screen(program).contains("Equipment and modes")
    expect not screen(program).contains("Not saved")
    expect read_file("replaced-plan-1.json") == "notes" and quit(program) == 0
  })
}

test "q, ? and Enter close the help, and only the next q quits" with scenarios {
  with_machine(() => {
    program = start()
    before = screen(program)
    press(program, "?", "Keys (Esc closes this)")
    program.type_text(each("q", "?", "\r"))
    wait(1s)
    expect program.exit_code() is none and screen(program) == before
    expect quit(program) == 0
  })
}

test "with no plan or with --help, it says how to run it, and makes no file" with scenarios {
  with_machine(() => {
    bare = run_command("")
    expect bare.exit_code == 2 and bare.stderr.contains("too few arguments for PLAN")

    help = run_command("--help")
    expect help.exit_code == 0 and help.stdout.contains("usage: orbit [options] PLAN")
    expect help.stdout.lines().any(line => line.trim().starts_with("--timeline FILE"))
    expect file_names().is_empty()
  })
}
