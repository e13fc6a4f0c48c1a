import system { FakeDisk }

with Fs, Disk, FileInfo, FileControl = FakeDisk.new()

test "a file that changes while it's read gets no verdict" {
  checksum = make("sky", 2, 0)
  expect verify("sky") == :intact(2, checksum)
  earlier = Disk.stat_file.calls.last()?.result else panic("the file wasn't looked at")

  // The first look finds the file as it was, and the last finds it longer.
  _ = make("sky", 3, 0)
  Disk.stat_file.answer_next(earlier)
  expect verify("sky") fails io.Error { reason: :changed, .. }
}

test "a failing disk never brings the wrong verdict" {
  checksum = make("sky", 5, 0)
  var damaged = copy io.read("sky")
  damaged[20] ^= 1
  io.save("damaged", damaged)
  simulate(() => {
    intact = some(verify("sky")) catch _ { none }
    expect intact is none or intact == :intact(5, checksum)
    broken = some(verify("damaged")) catch _ { none }
    expect broken is none or broken is some(:damaged(:wrong_checksum(_, _)))
  })
}
