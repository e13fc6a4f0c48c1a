import file_details
import system { FakeDisk }

with Fs, Disk, FileInfo, FileControl = FakeDisk.new()

test "a manifest isn't saved to a link to the catalogue" {
  _ = stars.make("sky", 2, 0)
  file_details.make_symlink("sky", "soft")
  file_details.make_hard_link("sky", "hard")
  expect index("sky", "soft", 8) fails :same_file
  expect index("soft", "sky", 8) fails :same_file
  expect index("sky", "hard", 8) fails :same_file
}

// The next look at the catalogue finds it as it was, and later ones find it longer.
fn grow_after_first_look() {
  earlier = io.open("sky").stat()
  _ = stars.make("sky", 3, 0)
  Disk.stat_file.answer_next(:ok(earlier))
}

test "a catalogue that changes while it's read isn't indexed" {
  _ = stars.make("sky", 2, 0)
  grow_after_first_look()
  expect index("sky", "list", 8) fails io.Error { reason: :changed, .. }
  expect not io.exists("list")
}

test "a file that changes while it's compared gets no report" {
  _ = stars.make("sky", 2, 0)
  _ = index("sky", "list", 8)
  manifest = read_manifest("list")
  grow_after_first_look()
  expect compare(io.open("sky"), manifest) fails io.Error { reason: :changed, .. }
}

test "a failing disk never brings the wrong report" {
  _ = stars.make("sky", 2, 0)
  _ = index("sky", "list", 16)
  io.open_to_write("sky").write_at(20, "wrong")
  expected = Report { damaged: [any_crc.ByteRange { start: 16, end: 32 }], surplus: 0 }
  expect locate("sky", "list") == expected
  simulate(() => {
    report = some(locate("sky", "list")) catch io.Error(_) { none }
    expect report is none or report == expected
  })
}
