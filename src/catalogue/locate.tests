// Tests of `locate`.
import any_crc { Crc, Manifest }
import system { FakeDisk }
import server/scenarios { CommandResult, run_command, write_file }
import /tests/models { report_of }
import ./index { index }
import ./samples { grow_after_looks }
import ./scenes { contents, flip_bits, large_catalogue, not_intact, play }
import ./stars

test "locate lists the damaged ranges, and index then keeps the manifest" with scenarios {
  play(() => {
    _ = large_catalogue()
    expect run_command("locate sky list") == CommandResult { stdout: "intact\n" }
    flip_bits("sky", [0, 70_000, 1_600_063])
    expect run_command("locate sky list")
      == not_intact("damaged 0..131072\ndamaged 1572864..1600064\n")

    (list, verdict) = (contents("list"), run_command("verify sky"))
    expect verdict.exit_code == 1 and run_command("index sky list") == verdict
    expect contents("list") == list
  })
}

test "locate reports what's missing, and then any surplus" with scenarios {
  play(() => {
    sky = large_catalogue()
    write_file("sky", sky[..1_000_000])
    expect run_command("locate sky list") == not_intact("damaged 983040..1600064\n")
    write_file("sky", [])
    expect run_command("locate sky list") == not_intact("damaged 0..1600064\n")
    write_file("sky", sky + "12345".bytes)
    expect run_command("locate sky list") == not_intact("surplus 5\n")
    flip_bits("sky", [1])
    expect run_command("locate sky list") == not_intact("damaged 0..65536\nsurplus 5\n")
  })
}

test "locate takes any file, and a manifest of any CRC" with scenarios {
  play(() => {
    write_file("list", Manifest.of(Crc.new(any_crc.crc_32), 4, "123456789").save())
    write_file("digits", "X2345678X")
    expect run_command("locate digits list") == not_intact("damaged 0..4\ndamaged 8..9\n")
  })
}

test "a file that changes while it's compared gets no report"
    with Fs, Disk, FileInfo, FileControl = FakeDisk.new() {
  _ = stars.make("sky", 2, 0)
  _ = index("sky", "list", 8)
  manifest = manifests.load("list")
  grow_after_looks(1)
  expect manifests.compare(io.open("sky"), manifest) fails io.Error { reason: :changed, .. }
}

test "a failing disk never brings the wrong report"
    with Fs, Disk, FileInfo, FileControl = FakeDisk.new() {
  _ = stars.make("sky", 2, 0)
  _ = index("sky", "list", 16)
  io.open_to_write("sky").write_at(20, "wrong")
  expected = report_of([(16, 32)])
  expect locate("sky", "list") == expected
  simulate(() => {
    report = some(locate("sky", "list")) catch io.Error(_) { none }
    expect report is none or report == expected
  })
}
