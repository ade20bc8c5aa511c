// When the plan is saved, and what's done if it can't be: at the start, as the user works, and at
// the exit. plan_file has the operations on the file itself.
import file_changes
import io
import json
import extra/term_ui as ui
import ./app { App }
import ./example { example_plan }
import ./failure { Failure, reason_text }
import ./plan { Plan }
import ./plan_file { PlanFile }

const save_interval = 500ms

// Why the last save failed. In a conflict, something else has changed the file.
pub type Problem = conflict | failed(reason: Text)

// Keeps an app's plan in its file.
pub type Saver {
  path: Path,
  file: Frozen<PlanFile>,
  saved_plan: Frozen<Plan>,  // as it was last opened or saved. The file may have changed since
  saved_revision: Int = 0,   // the app's revision at that time
  pub readonly problem: Problem? = none,
}

// Creates the file if it's missing, so that a mistake in its path shows before any work is done.
pub fn open(path: Path) -> (App, Saver) {
  // A file that's there is never replaced by the example, even if it can't be read.
  claim before PlanFile.save(_, _, _) {
    last file_changes.snapshot returned found and found.bytes is none
  }

  var (file, saved) = PlanFile.open(path) catch e {
    fail match e {
      io.Error(reason) => Failure { message: "can't read the plan: {reason}" }
      json.Error(reason) => Failure { message: "that file doesn't hold a valid plan: {reason}" }
    }
  }

  app = App.new(saved else example_plan())
  if saved is none {
    file.save(path, app.plan.value) catch e {
      fail Failure { message: "can't create the plan: {e}" }
    }
  }

  saver = Saver { path, file: Frozen.of(file), saved_plan: app.plan }
  (app, saver)
}

fn Saver.has_saved(self, app: App) -> Bool { @saved_revision == app.revision }

fn Saver.save(edit self, app: App) {
  // A revision only counts as saved once its plan has been.
  claim before PlanFile.save(_, _, plan) { plan == app.plan.value }
  claim @saved_revision == old @saved_revision or PlanFile.save returned _

  var file = copy @file.value
  file.save(@path, app.plan.value) catch e {
    @file = Frozen.of(file)  // It remembers what it may have written.
    fail e
  }

  @file = Frozen.of(file)
  @saved_plan = app.plan
  @saved_revision = app.revision
}

fn Saver.try_to_save(edit self, app: App) {
  @problem = none
  @save(app) catch e {
    @problem = if e.reason is :changed { :conflict } else { :failed(reason_text(e)) }
  }
}

// Call this in every pass of the view. A save that fails is tried again at the next interval.
pub fn Saver.autosave(edit self, app: App) {
  if not @has_saved(app) and ui.every("save", save_interval) { @try_to_save(app) }
}

// Ends a conflict, by copying the other version and then saving over it.
pub fn Saver.overwrite(edit self, edit app: App) {
  @allow_overwrite(edit app.notice)
  @try_to_save(app)
}

// If there's no copy, the next save still finds the file changed, and so the conflict stays.
fn Saver.allow_overwrite(edit self, edit notice: Text) {
  claim @file == old @file or any PlanFile.back_up returned backed_up { @file.value == backed_up.0 }

  (file, copy_path) = PlanFile.back_up(@path) catch e {
    notice = "Can't copy the other version: {e.unquoted()}"
    return
  }

  @file = Frozen.of(file)
  if copy_path is some(kept) {
    notice = "The other version is in {kept.display().trim_prefix("./")}."
  }
}

// However the program ends, an edited plan is either in its file, or copied and printed.
pub fn Saver.save_at_exit(edit self, app: App) {
  claim if fails { app.revision != 0 and rescue(plan: app.plan.value) called }

  // Reading back an edit doesn't make up for a save that the disk failed.
  claim if succeeds and app.revision != 0 and not @has_saved(app) {
    app.plan == old @saved_plan or any PlanFile.save failed e { e.reason is :changed }
  }

  // After an edit, all is well only if the file has been read and found to hold the plan.
  claim if succeeds and app.revision != 0 {
    last file_changes.snapshot(path: old @path) returned found
      and found.bytes is some(bytes)
      and json.decode_saved<Plan>(bytes) == app.plan.value
  }

  if app.revision == 0 { return }
  {
    @save_last_edit(app)
    plan_file.confirm(@path, app.plan.value)
  } catch e {
    whereabouts = rescue(app.plan.value, @path)
    fail Failure { message: "can't save the plan: {e}. {whereabouts}" }
  }
}

// Lets a failure pass if the save may not have been needed: someone else may have written the same
// plan, or the edits were undone. Otherwise, even a file that reads as the plan may not be synced.
fn Saver.save_last_edit(edit self, app: App) {
  if @has_saved(app) { return }
  @save(app) catch e {
    if e.reason is not :changed and app.plan != @saved_plan { fail e }
  }
}

// Returns where the plan can now be found. The disk may be full or the terminal gone, so it tries
// both. The copy comes first, since printing on a closed terminal may end the program.
fn rescue(plan: Plan, path: Path) -> LogLine {
  claim Console.print called
  claim before Console.print(text) {
    json.means_as_saved(text.bytes, plan) and plan_file.save_copy(plan: plan) called
  }

  whereabouts: LogLine = {
    copy_path = plan_file.save_copy(plan, path)
    "It's printed above, and copied to {copy_path.display()}."
  } catch e {
    "It's printed above, but it couldn't be copied: {e}"
  }

  Console.print(json.encode(plan))
  whereabouts
}
