// An open file stays open when it's renamed, but a command's answer is about the name that it got.
import io
import ./refusal { Refusal }

// Looks at an open file by its name, and fails if that has come to mean another file, or none.
pub fn stat_unless_moved(path: Path, opened: io.Stat) -> io.Stat {
  named = io.stat(path) else fail Refusal.moved
  if not named.is_same_file(opened) { fail Refusal.moved }
  named
}
