// The file that holds the plan.
import file_changes { Snapshot }
import io
import json
import ./plan { Plan }
import ./regular_file

// `known` is what this run last read or wrote, so that it never replaces someone else's work.
// `unconfirmed` is what a failed save was writing. A save can fail after it has replaced the file,
// so the file may hold that instead.
pub type PlanFile { known: Snapshot, unconfirmed: List<u8>? = none }

// Returns none for the plan if there's no such file yet.
pub fn PlanFile.open(path: Path) -> (PlanFile, Plan?) {
  known = file_changes.snapshot(path)
  bytes = known.bytes else return (PlanFile { known }, none)
  (PlanFile { known }, json.decode_saved<Plan>(bytes))
}

fn file_bytes(plan: Plan) -> List<u8> {
  claim json.means_as_saved(result, plan)

  "{json.pretty(json.encode(plan))}\n".into_bytes()
}

// Fails with `changed`, and writes nothing, if something else has changed the file.
pub fn PlanFile.save(edit self, path: Path, plan: Plan) {
  // What's written reads back as this plan.
  claim before regular_file.replace_if_unchanged(_, target, written) {
    target == path and json.means_as_saved(written, plan)
  }

  claim if succeeds { regular_file.replace_if_unchanged returned _ }

  bytes = file_bytes(plan)
  @recognize_own_work(path, bytes)
  regular_file.replace_if_unchanged(@known, path, bytes) catch e {
    if e.reason is not :changed { @unconfirmed = bytes }
    fail e
  }

  @known.bytes = bytes
}

// A save that was cut off leaves no `unconfirmed`, but the next try has the same bytes, and
// replacing those loses nothing.
fn PlanFile.recognize_own_work(edit self, path: Path, bytes: [u8]) {
  current = regular_file.snapshot(path)
  if current.bytes is some(held) and (held == bytes or held == @unconfirmed) { @known = current }
  @unconfirmed = none
}

// Copies whatever the file holds now. Returns a PlanFile whose next save may replace just that, and
// the copy's name, which is none if the file is missing.
pub fn PlanFile.back_up(path: Path) -> (PlanFile, Path?) {
  claim if succeeds and result.0.known.bytes is some(held) { io.save_new(data: held) returned _ }

  file = PlanFile { known: regular_file.snapshot(path) }
  bytes = file.known.bytes else return (file, none)
  copy_path = save_numbered(:replaced, bytes, path)
  (file, copy_path)
}

// Fails, with the reason, unless opening the file would give this plan.
pub fn confirm(path: Path, plan: Plan) {
  bytes = regular_file.snapshot(path).bytes else fail io.error(path, :missing)
  held = json.decode_saved<Plan>(bytes) catch _ { fail io.error(path, :changed) }
  if held != plan { fail io.error(path, :changed) }
}

// Copies a plan that couldn't be saved in `original`, and returns the copy's name.
pub fn save_copy(plan: Plan, original: Path) -> Path {
  claim before io.save_new(_, written, _) { json.means_as_saved(written, plan) }
  claim if succeeds { io.save_new returned _ }
  claim never uses files except [io.is_within, io.save_new]

  save_numbered(:unsaved, file_bytes(plan), original)
}

type CopyKind = unsaved | replaced

// Saves a copy in the working folder, under the first name that's free, and returns that name.
// The name of the plan's file, `original`, is never free, since a deleted file has to stay deleted.
fn save_numbered(kind: CopyKind, bytes: [u8], original: Path) -> Path {
  claim before io.save_new(_, written, _) { written == bytes }
  claim if succeeds { io.save_new(data: bytes) returned _ }
  claim never uses files except [io.is_within, io.save_new]

  var number = 0
  loop {
    number += 1
    path: Path = match kind {
      :unsaved => "unsaved-plan-{number}.json"
      :replaced => "replaced-plan-{number}.json"
    }

    // Unlike `is_same_file`, this works for a missing file. A path that can't be followed mustn't
    // stop the copy.
    is_original = io.is_within(original, path) catch _ { false }
    if is_original { continue }

    // A name is busy while another run is writing it, and that run may be suspended.
    io.save_new(path, bytes, wait: 0s) catch io.Error { reason: :exists | :busy, .. } { continue }
    return path
  }
}
