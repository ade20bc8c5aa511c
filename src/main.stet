// orbit PLAN [--timeline FILE]
//
// Shows whether a small satellite can repeat a plan for its orbit. The plan is saved in the file
// PLAN as it changes.
import cli
import file_changes
import io
import json
import screen_io { ScreenIo }
import sockets
import terminal
import extra/term_ui as ui
import ./app { App }
import ./example { example_plan }
import ./late_key { LateKey }
import ./plan { Plan }
import ./plan_file { PlanFile }
import ./timeline
import ./verdict { judge }
import ./view

// Plans a small satellite's power and data over one orbit.
data Options {
  plan: cli.File,       // where the plan is kept. A new one starts as an example
  timeline: cli.File?,  // where the key x exports the timeline (default: timeline.csv)
}

Options is cli.Cli { plan as "PLAN", timeline as "--timeline FILE" }

// How long the program has to finish after a signal such as SIGTERM.
const time_to_stop = 5s
const save_interval = 500ms

type Failure { message: LogLine }

type State {
  app: App,
  file: Frozen<PlanFile>,
  saved_plan: Frozen<Plan>,  // as it was last opened or saved. The file may have changed since
  saved_revision: Int = 0,   // the app's revision at that time
  has_conflict: Bool = false,
}

// Only a save, a copy or an export changes a file.
claim never uses files except [
  files.read,
  PlanFile.save,
  PlanFile.back_up,
  plan_file.save_copy,
  timeline.export,
]

// Creates the file if it's missing, so that a mistake in its path shows before any work is done.
fn open(path: Path) -> State {
  // A file that's there is never replaced by the example, even if it can't be read.
  claim before PlanFile.save(_, _, _) {
    last file_changes.snapshot returned found and found.bytes is none
  }

  var (file, saved) = PlanFile.open(path) catch e {
    fail match e {
      io.Error(reason) => Failure { message: "can't read the plan: {reason}" }
      json.Error(reason) => Failure { message: "that file doesn't hold a valid plan: {reason}" }
    }
  }

  app = App.new(saved else example_plan())
  if saved is none {
    file.save(path, app.plan.value) catch e {
      fail Failure { message: "can't create the plan: {e}" }
    }
  }

  State { saved_plan: app.plan, app, file: Frozen.of(file) }
}

fn State.is_saved(self) -> Bool { @saved_revision == @app.revision }

fn State.save(edit self, path: Path) {
  // A revision only counts as saved once its plan has been.
  claim before PlanFile.save(_, _, plan) { plan == old @app.plan.value }
  claim @saved_revision == old @saved_revision or PlanFile.save returned _

  var file = copy @file.value
  file.save(path, @app.plan.value) catch e {
    @file = Frozen.of(file)  // It remembers what it may have written.
    fail e
  }

  @file = Frozen.of(file)
  @saved_plan = @app.plan
  @saved_revision = @app.revision
}

// If there's no copy, the next save still finds the file changed, and so `w` is offered again.
fn allow_overwrite(path: Path, edit state: State) {
  claim state.file == old state.file
    or any PlanFile.back_up returned backed_up { state.file.value == backed_up.0 }

  (file, copy_path) = PlanFile.back_up(path) catch e {
    state.app.notice = "Can't copy the other version: {e.unquoted()}"
    return
  }

  state.file = Frozen.of(file)
  if copy_path is some(kept) {
    state.app.notice = "The other version is in {kept.display().trim_prefix("./")}."
  }
}

// After a failure, the warning stays up and the save is tried again.
fn autosave(path: Path, edit state: State) {
  if state.is_saved() { return }
  overwrites = state.has_conflict and ui.is_pressed(:char('w'))
  if not (ui.every("save", save_interval) or overwrites) { return }
  if overwrites { allow_overwrite(path, edit state) }

  (state.has_conflict, state.app.warning) = (false, "")
  state.save(path) catch e {
    state.has_conflict = e.reason is :changed
    state.app.warning = match e.reason {
      :changed => "Not saved: something else has changed the file. Press w to overwrite it."
      :busy => "Not saved: another run is busy with the file."
      else => "Not saved: {e.unquoted()}"
    }
  }
}

fn export_timeline(path: Path, edit app: App) {
  timeline.export(app.plan.value, path) catch e {
    app.notice = match e {
      io.Error { reason: :busy, .. } => "Not exported: another run is busy with the file."
      io.Error(reason) => "Not exported: {reason.unquoted()}"
      timeline.NotATimeline(_) =>
        "Not exported: {path.display()} holds something other than a timeline."
    }

    return
  }

  app.notice = "Exported the timeline to {path.display()}."
  if judge(app.forecast.value) is not :repeatable { app.notice.add(" This plan isn't repeatable.") }
}

// Runs after every key or timer.
fn run_pass(path: Path, timeline_path: Path, edit state: State) {
  // No key is read while a file is, so it never reads a pipe or a terminal, which may have no end.
  claim before file_changes.snapshot(target, _) {
    last io.stat(path: target) returned found and (found?.kind else :file) is :file
  }

  late_key.intercept()
  view.show(edit state.app)
  if ui.is_pressed(:char('x')) { export_timeline(timeline_path, edit state.app) }
  autosave(path, edit state)
}

// Takes over the terminal, runs the view until it ends, and then puts the terminal back.
fn run_on_screen(path: Path, timeline_path: Path, edit state: State) -> ui.Ending {
  options = ui.Options { uses_mouse: false }
  (ending, received) = terminal.full_screen(time_to_stop, screen => with ScreenIo = screen.io() {
    with late_key.Input = LateKey.new(), ScreenIo = late_key.Watcher {} {
      ui.run(edit state, options, (edit draft, edit provider) => with ui.View = edit provider {
        run_pass(path, timeline_path, edit draft)
      })
    }
  }) catch e {
    fail Failure { message: "can't use the terminal: {e}" }
  }

  // If a signal stopped the program, it exits by that signal once main has returned.
  if received is some(signal) { Signals.exit_with_signal(signal) }
  ending
}

// However the program ends, an edited plan is either in its file, or copied and printed.
fn save_at_exit(path: Path, edit state: State) {
  claim if fails {
    old state.app.revision != 0 and rescue(plan: old state.app.plan.value) called
  }

  // Reading back an edit doesn't make up for a save that the disk failed.
  claim if succeeds and old state.app.revision != 0 and not state.is_saved() {
    old state.app.plan == old state.saved_plan
      or any PlanFile.save failed e { e.reason is :changed }
  }

  // After an edit, all is well only if the file has been read and found to hold the plan.
  claim if succeeds and old state.app.revision != 0 {
    last file_changes.snapshot(path: path) returned found
      and found.bytes is some(bytes)
      and json.decode_saved<Plan>(bytes) == old state.app.plan.value
  }

  if state.app.revision == 0 { return }
  {
    save_last_edit(path, edit state)
    plan_file.confirm(path, state.app.plan.value)
  } catch e {
    whereabouts = rescue(state.app.plan.value, path)
    fail Failure { message: "can't save the plan: {e}. {whereabouts}" }
  }
}

// Lets a failure pass if the save may not have been needed: someone else may have written the same
// plan, or the edits were undone. Otherwise, even a file that reads as the plan may not be synced.
fn save_last_edit(path: Path, edit state: State) {
  if state.is_saved() { return }
  state.save(path) catch e {
    if e.reason is not :changed and state.app.plan != state.saved_plan { fail e }
  }
}

// Returns where the plan can now be found. The disk may be full or the terminal gone, so it tries
// both. The copy comes first, since printing on a closed terminal may end the program.
fn rescue(plan: Plan, path: Path) -> LogLine {
  claim Console.print called
  claim before Console.print(text) {
    json.means_as_saved(text.bytes, plan) and plan_file.save_copy(plan: plan) called
  }

  whereabouts: LogLine = {
    copy_path = plan_file.save_copy(plan, path)
    "It's printed above, and copied to {copy_path.display()}."
  } catch e {
    "It's printed above, but it couldn't be copied: {e}"
  }

  Console.print(json.encode(plan))
  whereabouts
}

fn run(path: Path, timeline_path: Path) -> ui.Ending {
  claim after run_on_screen(_, _, _) returned _ { save_at_exit called }
  claim after run_on_screen(_, _, _) failed _ { save_at_exit called }

  var state = open(path)

  // The screen catches these itself while it's up. They're ignored from before then, so that
  // there's no moment after it when one could kill the program with the plan unsaved.
  sockets.ignore_signals([:int, :term, :hup], () => {
    ending = run_on_screen(path, timeline_path, edit state) catch failure {
      save_at_exit(path, edit state)
      fail failure
    }

    save_at_exit(path, edit state)
    ending
  })
}

fn main() -> u8 {
  options = cli.read<Options>("orbit") catch e { return cli.report(e) }
  timeline_path: Path = if options.timeline is some(file) { file.path() } else { "timeline.csv" }
  ending = run(options.plan.path(), timeline_path) catch failure {
    return io.report(1, "orbit: {failure.message}")
  }

  match ending {
    :quit => 0
    :interrupted => 130  // as a shell reports Ctrl-C
  }
}
