// orbit PLAN [--timeline FILE]
//
// Shows whether a small satellite can repeat a plan for its orbit. The plan is saved in the file
// PLAN as it changes.
import cli
import io
import sockets
import extra/term_ui as ui
import ./event_loop { State, run_on_screen }
import ./plan_file { PlanFile }
import ./saving { Saver }
import ./timeline

// Plans a small satellite's power and data over one orbit.
data Options {
  plan: cli.File,       // where the plan is kept. A new one starts as an example
  timeline: cli.File?,  // where the key x exports the timeline (default: timeline.csv)
}

Options is cli.Cli { plan as "PLAN", timeline as "--timeline FILE" }

// Only a save, a copy or an export changes a file.
claim never uses files except [
  files.read,
  PlanFile.save,
  PlanFile.back_up,
  plan_file.save_copy,
  timeline.export,
]

fn run(path: Path, timeline_path: Path) -> ui.Ending {
  claim after run_on_screen(_, _) returned _ { Saver.save_at_exit called }
  claim after run_on_screen(_, _) failed _ { Saver.save_at_exit called }

  (app, saver) = saving.open(path)
  var state = State { app, saver }

  // The screen catches these itself while it's up. They're ignored from before then, so that
  // there's no moment after it when one could kill the program with the plan unsaved.
  sockets.ignore_signals([:int, :term, :hup], () => {
    ending = run_on_screen(timeline_path, edit state) catch failure {
      state.saver.save_at_exit(state.app)
      fail failure
    }

    state.saver.save_at_exit(state.app)
    ending
  })
}

fn main() -> u8 {
  options = cli.read<Options>("orbit") catch e { return cli.report(e) }
  timeline_path: Path = if options.timeline is some(file) { file.path() } else { "timeline.csv" }
  ending = run(options.plan.path(), timeline_path) catch failure {
    return io.report(1, "orbit: {failure.message}")
  }

  match ending {
    :quit => 0
    :interrupted => 130  // as a shell reports Ctrl-C
  }
}
