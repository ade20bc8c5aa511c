// The file that holds the plan.
import file_changes { Snapshot }
import json
import ./plan { Plan }

// `known` is what this run last read or wrote, so that it never replaces someone else's work.
pub type PlanFile { known: Snapshot }

// Returns none for the plan if there's no such file yet.
pub fn PlanFile.open(path: Path) -> (PlanFile, Plan?) {
  known = file_changes.snapshot(path)
  bytes = known.bytes else return (PlanFile { known }, none)
  (PlanFile { known }, json.decode_saved<Plan>(bytes))
}

// Fails with `changed`, and writes nothing, if something else has changed the file.
pub fn PlanFile.save(edit self, path: Path, plan: Plan) {
  bytes = "{json.pretty(json.encode(plan))}\n".into_bytes()
  @known.replace_if_unchanged(path, bytes, mode: 0o666)
  @known.bytes = bytes
}

// Returns a PlanFile whose next save may replace whatever the file holds now.
pub fn PlanFile.as_it_is(path: Path) -> PlanFile { PlanFile { known: file_changes.snapshot(path) } }
