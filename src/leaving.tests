// What becomes of an edited plan when the program ends.
import json
import unix
import server/scenarios { HostProcess, read_file, set_disk_fault, wait, write_file }
import ./example { example_plan }
import ./plan { Plan }
import ./samples { with_row }
import ./scene {
  Exit, Step, at_each_file_operation, file_names, leave, plans_on_disk, press, quit, saved_plan,
  screen, start, while_denied, with_first_mode, with_machine,
}

// Makes an edit, waits until it's saved, and returns the plan that's on the screen.
fn edit_and_save(program: HostProcess) -> Plan {
  shown = with_row(example_plan(), 1, "022221")
  program.type_text("jjjl22")
  wait(1s)
  expect saved_plan() == shown
  shown
}

// The plan was printed and is in this file, which the message names.
fn expect_rescued(program: HostProcess, plan: Plan, name: Str) {
  expect saved_plan(name) == plan
  expect program.terminal_output().contains(json.encode(plan))
  expect program.stderr().contains("copied to ./{name}")
}

// The steps after which it's plain what the file holds.
type PlainStep = Step where it is not :overwrites | :disk_fills | :disk_recovers

test "the last edit is saved after Ctrl-C" with scenarios {
  with_machine(() => {
    program = start()
    program.type_text("jjj2\x03")
    expect program.wait_for_exit(5s) == 130 and saved_plan() == with_first_mode(2)
  })
}

test "the last edit is saved after a signal, and the terminal is put back" with scenarios {
  with_machine(() => {
    program = start()
    press(program, "jjj2", "Camera at 0:06:00")
    program.signal(each(:term, :hup))
    expect program.wait_for_exit(5s) is not none and saved_plan() == with_first_mode(2)
    expect not screen(program).contains("Sunlight")
  })
}

test "a signal in the middle of a save doesn't lose it" with scenarios {
  with_machine(() => {
    program = start()
    set_disk_fault(:slow(200ms))
    program.type_text("jjj2")
    wait(100ms * each(4..11))
    program.signal(:term)
    expect program.wait_for_exit(5s) is not none and saved_plan() == with_first_mode(2)
    expect not (program.terminal_output() + program.stderr()).contains("can't save")
  })
}

test "a plan that's saved at the exit leaves no copy" with scenarios {
  with_machine(() => {
    program = start()
    program.type_text("jjj2")
    expect quit(program) == 0 and plans_on_disk() == [with_first_mode(2)]
  })
}

// Nothing that was printed counts, since the terminal may have gone.
test "however a run ends, its last edit is in a file" (steps: List<Step>, exit: Exit)
    with scenarios {
  with_machine(() => {
    program = start()
    press(program, "jjj", "Camera at")
    for step in steps.first_items(8) { step.happen(program) }

    // No step gives this plan, so the last key is always an edit.
    set_disk_fault(:ok)
    press(program, "02", "Camera at 0:12:00")
    leave(program, exit)
    scenarios.power_loss()
    expect plans_on_disk().has(with_row(example_plan(), 1, "02"))
  })
}

test "once it's leaving, no signal at any point cuts short the save or the copy" with scenarios {
  set_time_limit(120s)
  with_machine(() => {
    (exit, is_replaced) = (each(Exit.all), each(false, true))
    signal: unix.SignalKind = each(:int, :term, :hup)
    program = start()
    if is_replaced { write_file("plan.json", "someone else's") }
    press(program, "jjj2", "Camera at 0:06:00")
    _ = at_each_file_operation(
      30,
      () => leave(program, exit),
      () => {
        wait(300ms)  // Any sooner, and a second signal passes for an echo of the first.
        program.signal(signal)
      },
    )

    expect plans_on_disk() == [with_first_mode(2)]
    if is_replaced {
      expect file_names() == ["plan.json", "unsaved-plan-1.json"]
      expect read_file("plan.json") == "someone else's" and program.exit_code() != 0
      expect_rescued(program, with_first_mode(2), "unsaved-plan-1.json")
    } else {
      expect file_names() == ["plan.json"]
    }
  })
}

test "a copy of an unsaved plan replaces no file, and can be opened" with scenarios {
  with_machine(() => {
    program = start()
    write_file("plan.json", "someone else's")
    write_file("unsaved-plan-1.json", "an earlier one")
    program.type_text("jjj2")
    expect quit(program) == 1 and read_file("unsaved-plan-1.json") == "an earlier one"
    expect program.stderr().contains("copied to ./unsaved-plan-2.json")
    press(start("unsaved-plan-2.json"), "jjj", "Camera at 0:00:00: photo")
  })
}

test "a plan that can't be copied either is still printed" with scenarios {
  with_machine(() => {
    program = start()
    set_disk_fault(:full)
    program.type_text("jjj2")
    expect quit(program) == 1
      and program.terminal_output().contains(json.encode(with_first_mode(2)))
    expect program.stderr().contains("it couldn't be copied")
  })
}

test "a plan whose file was replaced after its last save is kept" with scenarios {
  with_machine(() => {
    program = start()
    older = read_file("plan.json") else panic("it was created at the start")
    shown = edit_and_save(program)
    write_file("plan.json", older)
    if each(true, false) {
      expect quit(program) == 1
    } else {
      program.signal(:term)
      expect program.wait_for_exit(5s) == 143
    }

    expect read_file("plan.json") == older and program.stderr().contains("changed")
    expect_rescued(program, shown, "unsaved-plan-1.json")
  })
}

test "a plan whose file was deleted is kept, and the file isn't brought back" with scenarios {
  with_machine(() => {
    program = start()
    shown = edit_and_save(program)
    scenarios.remove_file("plan.json")
    write_file("unsaved-plan-1.json", "notes")
    expect quit(program) == 1 and program.stderr().contains("no such file")
    expect read_file("plan.json") is none and read_file("unsaved-plan-1.json") == "notes"
    expect_rescued(program, shown, "unsaved-plan-2.json")
  })
}

test "a copy doesn't bring back a deleted plan that had a copy's name" with scenarios {
  with_machine(() => {
    program = start(each("", "./", "/here/") + "unsaved-plan-1.json")
    program.type_text("jjj2")
    wait(1s)
    scenarios.remove_file("unsaved-plan-1.json")
    expect quit(program) == 1 and read_file("unsaved-plan-1.json") is none
    expect_rescued(program, with_first_mode(2), "unsaved-plan-2.json")
  })
}

test "a run with no edit makes no copy, whatever became of the file" with scenarios {
  with_machine(() => {
    program = start()
    press(program, "jjl", "Computer at 0:06:00")
    write_file("plan.json", "notes")
    expect quit(program) == 0 and read_file("plan.json") == "notes" and plans_on_disk().is_empty()
  })
}

test "an edit that was undone still counts as one" with scenarios {
  with_machine(() => {
    program = start()
    program.type_text("jjj2u")
    wait(1s)
    write_file("plan.json", "notes")
    expect quit(program) == 1 and read_file("plan.json") == "notes"
    expect_rescued(program, example_plan(), "unsaved-plan-1.json")
  })
}

test "a file that holds the same plan with other spacing needs no copy" with scenarios {
  with_machine(() => {
    program = start()
    shown = edit_and_save(program)
    write_file("plan.json", json.encode(shown))
    program.type_text(each("", "ur"))
    expect quit(program) == 0 and plans_on_disk() == [shown]
    expect read_file("plan.json") == json.encode(shown)
  })
}

test "an edit that couldn't be saved needs no copy once it's undone" with scenarios {
  with_machine(() => {
    program = start()
    shown = if each(true, false) { edit_and_save(program) } else { example_plan() }
    set_disk_fault(:full)
    press(program, "0", "Not saved")
    program.type_text("u")
    expect quit(program) == 0 and saved_plan() == shown
  })
}

test "a plan that's in its file but couldn't be synced is unsaved" with scenarios {
  with_machine(() => {
    program = start()
    set_disk_fault(:error_after(1))
    press(program, "jjj2", "Not saved")
    expect quit(program) == 1 and saved_plan() == with_first_mode(2)
    expect program.terminal_output().contains(json.encode(with_first_mode(2)))
  })
}

test "an exit copies an edited plan just when its file doesn't hold it" (
  steps: List<PlainStep>,
  is_readable: Bool,
  exit: Exit,
) with scenarios {
  with_machine(() => {
    program = start()
    press(program, "jjj", "Camera at")
    var edits = 0, has_edited = false, is_touched = false, left: Text? = none
    for step in steps.first_items(8) {
      step.happen(program)
      match step {
        :edits => (edits, has_edited) = (edits + 1, true)
        :undoes => edits = max(edits - 1, 0)
        :other_saves(_) | :other_writes | :other_deletes =>
          (is_touched, left) = (true, read_file("plan.json"))
        else => {}
      }

      wait(10ms)
    }

    if is_readable {
      leave(program, exit)
    } else {
      while_denied("plan.json", () => leave(program, exit))
    }

    code = program.exit_code()
    shown = with_first_mode(edits % 3)
    if is_touched { expect read_file("plan.json") == left }
    if is_readable and not is_touched { expect saved_plan() == shown }
    if has_edited and not (is_readable and saved_plan() == shown) {
      expect code == exit.unsaved_code
      expect_rescued(program, shown, "unsaved-plan-1.json")
    } else {
      expect code == exit.code and read_file("unsaved-plan-1.json") is none
    }
  })
}
