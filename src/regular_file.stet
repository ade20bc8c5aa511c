// Reads a file that's about to be replaced.
import file_changes { Snapshot }
import io

// Fails with `not_file` for a pipe or a terminal, since reading one could wait for ever.
pub fn snapshot(path: Path) -> Snapshot {
  if io.stat(path) is some(found) and found.kind is not :file { fail io.error(path, :not_file) }
  file_changes.snapshot(path)
}
