// Runs the view on the terminal, and does the work on files that follows a key or a timer.
import file_changes
import io
import screen_io { ScreenIo }
import terminal
import extra/term_ui as ui
import ./app { App }
import ./exporting { export_timeline }
import ./failure { Failure }
import ./late_key { LateKey }
import ./saving { Saver }
import ./view

// How long the program has to finish after a signal such as SIGTERM.
const time_to_stop = 5s

pub data State { app: App, saver: Saver }

// Takes over the terminal, runs the view until it ends, and then puts the terminal back.
pub fn run_on_screen(timeline_path: Path, edit state: State) -> ui.Ending {
  options = ui.Options { uses_mouse: false }
  (ending, received) = terminal.full_screen(time_to_stop, screen => with ScreenIo = screen.io() {
    with late_key.Input = LateKey.new(), ScreenIo = late_key.Watcher {} {
      ui.run(edit state, options, (edit draft, edit provider) => with ui.View = edit provider {
        run_pass(timeline_path, edit draft)
      })
    }
  }) catch e {
    fail Failure { message: "can't use the terminal: {e}" }
  }

  // If a signal stopped the program, it exits by that signal once main has returned.
  if received is some(signal) { Signals.exit_with_signal(signal) }
  ending
}

// Runs after every key or timer.
fn run_pass(timeline_path: Path, edit state: State) {
  // No key is read while a file is, so it never reads a pipe or a terminal, which may have no end.
  claim before file_changes.snapshot(target, _) {
    last io.stat(path: target) returned found and (found?.kind else :file) is :file
  }

  late_key.intercept()
  match view.show(edit state.app, state.saver.problem) {
    some(:export) => export_timeline(timeline_path, edit state.app)
    some(:overwrite) => state.saver.overwrite(edit state.app)
    none => {}
  }

  state.saver.autosave(state.app)
}
