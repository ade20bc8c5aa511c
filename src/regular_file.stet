// Reads and replaces a file, without any wait that may have no end.
import file_changes { Snapshot }
import io

// Runs take turns to write a file, and one that's suspended keeps its turn. No key is answered
// during this wait.
const max_wait_for_turn = 100ms

// Fails with `not_file` for a pipe or a terminal, since reading one could wait for ever.
pub fn snapshot(path: Path) -> Snapshot {
  if io.stat(path) is some(found) and found.kind is not :file {
    fail io.error(path, if found.kind is :folder { :is_folder } else { :not_file })
  }

  file_changes.snapshot(path)
}

// Fails with `changed` unless the file is as `known` has it, and with `busy` if another run is
// writing it. `Snapshot.replace_if_unchanged` can't limit its wait without limiting a slow disk
// too.
pub fn replace_if_unchanged(known: Snapshot, path: Path, bytes: [u8]) {
  claim if succeeds { io.update(path: path) returned _ }

  io.update(path, wait: max_wait_for_turn, held => {
    claim if succeeds { held == known.bytes and result == bytes }

    if held != known.bytes { fail io.error(path, :changed) }
    copy bytes
  })
}
