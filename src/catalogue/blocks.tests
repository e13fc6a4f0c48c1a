import file_details
import system { FakeDisk }

with Fs, Disk, FileInfo, FileControl = FakeDisk.new()

test "a manifest isn't saved to a link to the catalogue" {
  _ = stars.make("sky", 2, 0)
  file_details.make_symlink("sky", "soft")
  file_details.make_hard_link("sky", "hard")
  expect index("sky", "soft", 8) fails :same_file
  expect index("soft", "sky", 8) fails :same_file
  expect index("sky", "hard", 8) fails :same_file
}

// The next look at the catalogue finds it as it was, and later ones find it longer.
fn grow_after_first_look() {
  earlier = io.open("sky").stat()
  _ = stars.make("sky", 3, 0)
  Disk.stat_file.answer_next(:ok(earlier))
}

test "a catalogue that changes while it's read isn't indexed" {
  _ = stars.make("sky", 2, 0)
  grow_after_first_look()
  expect index("sky", "list", 8) fails io.Error { reason: :changed, .. }
  expect not io.exists("list")
}
