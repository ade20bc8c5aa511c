// Keys that begin with Esc, whether they arrive whole or in parts.
import server/scenarios { HostProcess, read_file, set_disk_fault, wait }
import ./example { example_plan }
import ./scene { press, quit, saved_plan, screen, start, with_first_mode, with_machine }

fn type_apart(program: HostProcess, first: Str, gap: Duration, second: Str) {
  program.type_text(first)
  wait(gap)
  program.type_text(second)
}

// What follows Esc in various terminals' movement keys, some with Shift, Ctrl or Alt.
const movement_keys: [Str] = [
  "[A", "[D", "[H", "[F", "[1~", "[4~", "[5~", "[6~", "[7~", "[1;2C", "[1;5A", "[5;2~", "[a", "[d",
  "[7$", "OA", "OH", "Od", "O5C", "\x1b[B", "\x1b[1~",
]

type KeyIndex = Size where it < movement_keys.size

table Place | keys: Str {
  grid      | "jjj"
  inventory | "e"
  form      | "e\r"
  help      | "?"
}

test "Alt-D in a form deletes a word, and not the equipment behind the form" with scenarios {
  with_machine(() => {
    program = start()
    press(program, "e\rs old", "Computers old")
    program.type_text("\x02\x02\x02\x1bd\r")  // Ctrl-B goes back a letter.
    wait(1s)
    saved = saved_plan() else panic("it was created at the start")
    expect saved.equipment.map(item => "{item.name}") == ["Computers", "Camera", "Heater", "Radio"]
  })
}

test "no key with Alt runs a command, but Esc and then that key does" with scenarios {
  with_machine(() => {
    program = start()
    press(program, each("jjj", "e", "em"), "Camera")
    for key in "2 dxq".chars { program.type_text("\x1b{key}") }
    wait(1s)
    expect saved_plan() == example_plan() and read_file("timeline.csv") is none

    program.type_text("\x1b")
    wait(100ms)
    press(program, "x", "Exported")
  })
}

test "the late part of a key isn't taken for keys of its own" with scenarios {
  with_machine(() => {
    program = start()
    press(program, "]]jjj", "Showing orbit 3")
    (first, second) = each(("\x1b", "[1~"), ("\x1b[", "1~"), ("\x1b", "[1;2C"), ("\x1b", "[B"))
    type_apart(program, first, each(80ms, 400ms), second)
    press(program, "u", "There's nothing to undo.")
    expect screen(program).contains("Showing orbit 3")

    type_apart(program, "\x1b", 1s, "[")
    press(program, "", "Showing orbit 2")
  })
}

test "a movement key never edits the plan, however it's split within half a second" (
  index: KeyIndex,
  delays: [u8; 5],
  place: Place,
  time_to_save: u8,
  sync_time: u8,
) with scenarios {
  with_machine(() => {
    program = start()

    // No key is read during this edit's save, which may begin between two parts and outlast them.
    set_disk_fault(:slow(5ms * sync_time))
    program.type_text("]]jjj2kkk{place.keys}")
    wait(510ms - 2ms * time_to_save)

    key = movement_keys[index]
    program.type_text("\x1b")
    var time_left = 499ms
    for at, byte in key.bytes {
      delay = min(2ms * delays[at], time_left)
      time_left -= delay
      wait(delay)
      program.type_bytes([byte])
    }

    wait(5s)
    expect screen(program).contains("Showing orbit 3")
    program.type_text("\r\x03")  // Enter accepts anything that was typed in a form.
    expect program.wait_for_exit(5s) == 130 and saved_plan() == with_first_mode(2)
  })
}

test "a slow save between the two parts of a key doesn't use up its half second" with scenarios {
  with_machine(() => {
    program = start()
    set_disk_fault(:slow(each(220ms, 2s)))
    program.type_text("]]jjj2")
    wait(each(410ms, 480ms))
    key: Str = each("\x1b[1;2C", "\x1b\x1b[1~", "\x1bO1;2C")
    at = each(1..key.size)
    type_apart(program, key[..at], 150ms, key[at..])
    wait(5s)
    expect screen(program).contains("Showing orbit 3")
    expect quit(program) == 0 and saved_plan() == with_first_mode(2)
  })
}

test "a key is its own once the late one has ended, or the half second has" with scenarios {
  with_machine(() => {
    program = start()
    (late, gap) = each(("[1~", 0s), ("[", 200ms), ("[1;", 200ms), ("[2", 200ms), ("[1 ", 0s))
    type_apart(program, "jjj\x1b", 400ms, late)
    wait(gap)
    program.type_text("2")
    expect quit(program) == 0 and saved_plan() == with_first_mode(2)
  })
}

test "a key whose parts come close together works, and takes no later key with it" with scenarios {
  with_machine(() => {
    program = start()
    type_apart(program, "jj\x1b", 10ms, "[B")
    type_apart(program, "\x1b", 10ms, "[299~")  // This is no key that term_ui knows.
    wait(10ms)
    program.type_text("2")
    expect quit(program) == 0 and saved_plan() == with_first_mode(2)
  })
}

test "a digit just after Esc is a key of its own" with scenarios {
  with_machine(() => {
    program = start()
    type_apart(program, "jjj\x1b", 80ms, "2")
    expect quit(program) == 0 and saved_plan() == with_first_mode(2)
  })
}
