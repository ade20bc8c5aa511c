// Helpers for tests that run the real main on a simulated machine, where waiting takes no time.
import json
import sim
import extra/tui
import server/scenarios {
  HostProcess, becomes_true, read_file, set_disk_fault, start_command, wait, write_file,
}
import ./example { example_plan }
import ./main
import ./plan { Plan }
import ./samples { Choice, with_row }

// Runs `scene` on a machine that has the program, and an empty disk.
pub fn with_machine(scene: fn()) { scenarios.run(main.main, autostart: false, scene) }

pub fn screen(program: HostProcess) -> Text {
  var pane = tui.Pane.new(80, 24, 0)
  _ = pane.push(program.terminal_output().bytes)
  pane.frame(0).text()
}

// Types the keys, and waits for the screen to show the text.
pub fn press(program: HostProcess, keys: Str, expected: Str) {
  program.type_text(keys)
  expect becomes_true(2s, () => screen(program).contains(expected))
}

pub fn start(arguments: Str = "plan.json") -> HostProcess {
  program = start_command(arguments, has_terminal: true)
  press(program, "", "Sunlight")
  program
}

pub fn quit(program: HostProcess) -> Int? {
  program.type_text("q")
  program.wait_for_exit(5s)
}

// What the user, a teammate or the disk does while the program runs.
pub type Step =
  | edits
  | undoes
  | waits
  | overwrites
  | other_saves(first_mode: Choice)
  | other_writes
  | other_deletes
  | disk_fills
  | disk_recovers

// An edit gives the cursor's cell its next choice. A teammate's plan is on one line, unlike any
// that the program saves.
pub fn Step.happen(self, program: HostProcess) {
  match self {
    :edits => program.type_text(" ")
    :undoes => program.type_text("u")
    :waits => wait(1s)
    :overwrites => program.type_text("w")
    :other_saves(mode) => write_file("plan.json", json.encode(with_first_mode(mode)))
    :other_writes => write_file("plan.json", "notes")
    :other_deletes => scenarios.remove_file("plan.json")
    :disk_fills => set_disk_fault(:full, optional: true)
    :disk_recovers => set_disk_fault(:ok)
  }
}

pub table Exit  | code: Int | unsaved_code: Int {
  quits         | 0         | 1
  interrupts    | 130       | 1
  is_terminated | 143       | 143
  hangs_up      | 129       | 129
}

// Returns once the program has ended.
pub fn leave(program: HostProcess, exit: Exit) {
  match exit {
    :quits => program.type_text("q")
    :interrupts => program.type_text("\x03")
    :is_terminated => program.signal(:term)
    :hangs_up => program.signal(:hup)
  }

  expect program.wait_for_exit(5s) is not none
}

// The example, after the keys "jjj" and this digit.
pub fn with_first_mode(mode: Int) -> Plan { with_row(example_plan(), 1, "{mode}") }

pub fn saved_plan(name: Str = "plan.json") -> Plan? { json.try_decode<Plan>(try read_file(name)) }

pub fn file_names() -> List<Text> {
  var names = List<Text>()
  scenarios.main_host().edit_disk((edit disk) => names = disk.files.keys().sorted())
  names
}

pub fn plans_on_disk() -> List<Plan> { file_names().filter_map(name => saved_plan(name)) }

// Nothing may read or write this file during `act`.
pub fn while_denied(name: Str, act: fn()) {
  scenarios.main_host().edit_disk((edit disk) => disk.denied = [name])
  act()
  scenarios.main_host().edit_disk((edit disk) => disk.denied.clear())
}

// Calls `interfere` just before one of the file operations that `act` leads to, and the test runs
// once for each of those. There have to be fewer than `limit`. Returns false after the last.
pub fn at_each_file_operation(
  limit: Int,
  act: concurrent fn(),
  interfere: concurrent fn(),
) -> Bool {
  operation = each(1..=limit)
  (_, interfered) = sim.pause_at_file_operation(operation, 1m, () => act(), _ => interfere())
  if operation == limit { expect interfered is none }
  interfered is not none
}
