// Exports the timeline, and tells the user how that went.
import io
import ./app { App }
import ./failure { reason_text }
import ./timeline
import ./verdict { judge }

pub fn export_timeline(path: Path, edit app: App) {
  timeline.export(app.plan.value, path) catch e {
    app.notice = match e {
      io.Error(error) => "Not exported: {reason_text(error)}"
      timeline.NotATimeline(_) =>
        "Not exported: {path.display()} holds something other than a timeline."
    }

    return
  }

  app.notice = "Exported the timeline to {path.display()}."
  if judge(app.results.first.value) is not :repeatable {
    app.notice.add(" This plan isn't repeatable.")
  }
}
