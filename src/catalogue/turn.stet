// `index`, `repair` and `set-star` take turns on a catalogue. While a command has its Turn:
//
// - Any other run of the three waits, except that runs of `index` may share a turn. So read the
//   manifest once the turn has begun, since the command before may replace it.
// - The manifest's path didn't lead to the catalogue when the turn began.
// - Each write first checks that no other program has moved or changed the file.
//
// Other programs don't wait for a turn, so they can only be noticed. An open file stays open when
// it's renamed, but a command's answer is about the name that it got. So a command has to look at
// that name before it saves a manifest, and again as the last thing before it answers.
import io
import ./refusal { Refusal }

pub type Access = read | write

pub type Turn {
  pub readonly file: io.File,
  path: Path,
  // The file as it was when the turn began, or after the turn's own latest write.
  last_seen: io.Stat,
}

// Waits for the catalogue's turn, which lasts until the result is dropped.
pub fn Turn.wait_to(access: Access, path: Path, manifest_path: Path) -> Turn {
  file = match access {
    :read => io.open(path)
    :write => io.open_to_write(path, create: false)
  }

  // A file that's only open for reading can't have an exclusive lock.
  file.lock(shared: access is :read)
  turn = Turn { last_seen: file.stat(), file, path }

  // `index` leaves this until later, since its other refusals come first.
  if access is :write { turn.fail_if_moved_or_changed() }
  if io.is_same_file(path, manifest_path) { fail Refusal.same_file }
  turn
}

// Returns what `reading` does, and fails if the file's size or time changes meanwhile. This doesn't
// look at the name.
pub fn Turn.read_unchanged<T: Owned, E>(self, reading: fn(io.File) -> T fails E | io.Error) -> T {
  @file.fail_if_changed(() => reading(@file))
}

// Fails if the name has come to mean another file, or none. That's enough for a reader, whose
// manifest is of the bytes that it read, whatever has happened to them since.
pub fn Turn.fail_if_moved(self) {
  opened = @file.stat()
  if not @stat_by_name().is_same_file(opened) { fail Refusal.moved }
}

// Also fails if anything but this turn has changed the file.
pub fn Turn.fail_if_moved_or_changed(self) {
  now = @stat_by_name()
  if not now.is_same_file(@last_seen) { fail Refusal.moved }
  if now.size != @last_seen.size or now.modified != @last_seen.modified {
    fail @file.error(:changed)
  }
}

fn Turn.stat_by_name(self) -> io.Stat { io.stat(@path) else fail Refusal.moved }

pub fn Turn.write_at(edit self, at: Size, bytes: [u8]) {
  @fail_if_moved_or_changed()
  @file.write_at(at, bytes)
  @last_seen = @file.stat()
}

pub fn Turn.cut_to(edit self, size: Size) {
  @fail_if_moved_or_changed()
  @file.resize(size)
  @last_seen = @file.stat()
}
