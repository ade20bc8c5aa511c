// orbit PLAN [--timeline FILE]
//
// Shows whether a small satellite can repeat a plan for its orbit. The plan is saved in the file
// PLAN as it changes.
import cli
import file_changes
import io
import screen_io { ScreenIo }
import sockets
import terminal
import extra/term_ui as ui
import ./app { App }
import ./failure { Failure, reason_text }
import ./late_key { LateKey }
import ./plan_file { PlanFile }
import ./saving { Saver }
import ./timeline
import ./verdict { judge }
import ./view

// Plans a small satellite's power and data over one orbit.
data Options {
  plan: cli.File,       // where the plan is kept. A new one starts as an example
  timeline: cli.File?,  // where the key x exports the timeline (default: timeline.csv)
}

Options is cli.Cli { plan as "PLAN", timeline as "--timeline FILE" }

// How long the program has to finish after a signal such as SIGTERM.
const time_to_stop = 5s

type State { app: App, saver: Saver }

// Only a save, a copy or an export changes a file.
claim never uses files except [
  files.read,
  PlanFile.save,
  PlanFile.back_up,
  plan_file.save_copy,
  timeline.export,
]

fn export_timeline(path: Path, edit app: App) {
  timeline.export(app.plan.value, path) catch e {
    app.notice = match e {
      io.Error(error) => "Not exported: {reason_text(error)}"
      timeline.NotATimeline(_) =>
        "Not exported: {path.display()} holds something other than a timeline."
    }

    return
  }

  app.notice = "Exported the timeline to {path.display()}."
  if judge(app.forecast.value) is not :repeatable { app.notice.add(" This plan isn't repeatable.") }
}

// Runs after every key or timer.
fn run_pass(timeline_path: Path, edit state: State) {
  // No key is read while a file is, so it never reads a pipe or a terminal, which may have no end.
  claim before file_changes.snapshot(target, _) {
    last io.stat(path: target) returned found and (found?.kind else :file) is :file
  }

  late_key.intercept()
  match view.show(edit state.app, state.saver.problem) {
    some(:export) => export_timeline(timeline_path, edit state.app)
    some(:overwrite) => state.saver.overwrite(edit state.app)
    none => {}
  }

  state.saver.autosave(state.app)
}

// Takes over the terminal, runs the view until it ends, and then puts the terminal back.
fn run_on_screen(timeline_path: Path, edit state: State) -> ui.Ending {
  options = ui.Options { uses_mouse: false }
  (ending, received) = terminal.full_screen(time_to_stop, screen => with ScreenIo = screen.io() {
    with late_key.Input = LateKey.new(), ScreenIo = late_key.Watcher {} {
      ui.run(edit state, options, (edit draft, edit provider) => with ui.View = edit provider {
        run_pass(timeline_path, edit draft)
      })
    }
  }) catch e {
    fail Failure { message: "can't use the terminal: {e}" }
  }

  // If a signal stopped the program, it exits by that signal once main has returned.
  if received is some(signal) { Signals.exit_with_signal(signal) }
  ending
}

fn run(path: Path, timeline_path: Path) -> ui.Ending {
  claim after run_on_screen(_, _) returned _ { Saver.save_at_exit called }
  claim after run_on_screen(_, _) failed _ { Saver.save_at_exit called }

  (app, saver) = saving.open(path)
  var state = State { app, saver }

  // The screen catches these itself while it's up. They're ignored from before then, so that
  // there's no moment after it when one could kill the program with the plan unsaved.
  sockets.ignore_signals([:int, :term, :hup], () => {
    ending = run_on_screen(timeline_path, edit state) catch failure {
      state.saver.save_at_exit(state.app)
      fail failure
    }

    state.saver.save_at_exit(state.app)
    ending
  })
}

fn main() -> u8 {
  options = cli.read<Options>("orbit") catch e { return cli.report(e) }
  timeline_path: Path = if options.timeline is some(file) { file.path() } else { "timeline.csv" }
  ending = run(options.plan.path(), timeline_path) catch failure {
    return io.report(1, "orbit: {failure.message}")
  }

  match ending {
    :quit => 0
    :interrupted => 130  // as a shell reports Ctrl-C
  }
}
