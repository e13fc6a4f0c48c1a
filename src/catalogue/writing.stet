import io
import ./naming

// A file that's written in place. It keeps track of its own changes, so as to notice anyone else's.
pub type Target { pub readonly file: io.File, path: Path, last_seen: io.Stat }

// Waits until no other command is writing or indexing the file, and keeps them out until it's
// dropped. Read the manifest afterwards, since the command before this one may replace it.
pub fn Target.open_in_turn(path: Path) -> Target {
  file = io.open_to_write(path, create: false)
  file.lock()
  target = Target { last_seen: file.stat(), file, path }
  target.fail_if_changed()
  target
}

// Also fails if the file has lost its name.
pub fn Target.fail_if_changed(self) {
  now = naming.stat_unless_moved(@path, @last_seen)
  if now.size != @last_seen.size or now.modified != @last_seen.modified {
    fail @file.error(:changed)
  }
}

pub fn Target.write_at(edit self, at: Size, bytes: [u8]) {
  @fail_if_changed()
  @file.write_at(at, bytes)
  @last_seen = @file.stat()
}

pub fn Target.cut_to(edit self, size: Size) {
  @fail_if_changed()
  @file.resize(size)
  @last_seen = @file.stat()
}
