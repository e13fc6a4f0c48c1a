import system { FakeDisk }
import /tests/models { report_of }
import ./index { index }
import ./samples { grow_after_first_look }
import ./stars

with Fs, Disk, FileInfo, FileControl = FakeDisk.new()

test "a file that changes while it's compared gets no report" {
  _ = stars.make("sky", 2, 0)
  _ = index("sky", "list", 8)
  manifest = manifests.load("list")
  grow_after_first_look()
  expect manifests.compare(io.open("sky"), manifest) fails io.Error { reason: :changed, .. }
}

test "a failing disk never brings the wrong report" {
  _ = stars.make("sky", 2, 0)
  _ = index("sky", "list", 16)
  io.open_to_write("sky").write_at(20, "wrong")
  expected = report_of([(16, 32)])
  expect locate("sky", "list") == expected
  simulate(() => {
    report = some(locate("sky", "list")) catch io.Error(_) { none }
    expect report is none or report == expected
  })
}
