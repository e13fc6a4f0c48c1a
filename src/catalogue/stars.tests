// Tests of `make` and `verify`.
import crc
import system { FakeDisk }
import server/scenarios { CommandResult, check_all_or_nothing, read_file_bytes, run_command }
import ./scenes { contents, play, run_verify_on, saved_catalogue }

// Making a catalogue

test "a catalogue ends with the CRC-64 of all that comes before it" with scenarios {
  count = each(0, 1, 1000)
  play(() => {
    made = run_command("make sky --stars {count}")
    bytes = read_file_bytes("sky") else panic("nothing was saved")
    checksum = crc.crc64(0, bytes[..bytes.size - 8])
    expect made.exit_code == 0 and made.stdout.ends_with("checksum {checksum.hex(16)}\n")
    expect bytes.size == 16 * count + 16 and bytes.starts_with("STARCAT1")
    expect bytes.load_le64(bytes.size - 8) == checksum
  })
}

test "a seed always gives the same stars, and a bad count changes nothing" with scenarios {
  play(() => {
    expect run_command("make one --stars 1 --seed 1")
      == CommandResult { stdout: "saved 1 star, checksum 5ba5374c7fb3085e\n" }
    expect run_command("make three --stars 3 --seed 1")
      == CommandResult { stdout: "saved 3 stars, checksum 64cbda202149338d\n" }
    three = contents("three")
    expect run_command("make three --stars -1").exit_code == 2 and contents("three") == three
  })
}

test "a catalogue is replaced all at once or not at all" with scenarios {
  play(() => {
    _ = saved_catalogue(2)
    check_all_or_nothing("make sky --stars 3 --seed 1")
  })
}

// Verifying one

test "an untouched catalogue is intact" with scenarios {
  // With no stars, most shares are empty. With 1,001, they're uneven.
  (count, stars) = each((0, "0 stars"), (1, "1 star"), (1001, "1,001 stars"))
  play(() => {
    bytes = saved_catalogue(count)
    checksum = bytes.load_le64(bytes.size - 8).hex(16)
    expect run_verify_on(bytes)
      == CommandResult { stdout: "intact: {stars}, checksum {checksum}\n" }
  })
}

test "a flipped bit is found in any byte" with scenarios {
  play(() => {
    bytes = saved_catalogue(3)
    for at in 0..bytes.size {
      var damaged = copy bytes
      damaged[at] ^= u8(1) << (at % 8)
      stored = damaged.load_le64(56).hex(16)
      computed = crc.crc64(0, damaged[..56]).hex(16)
      reason = if at < 8 {
        "it doesn't begin as a catalogue does"
      } else {
        "its checksum is {computed}, but should be {stored}"
      }

      expect run_verify_on(damaged) == CommandResult { exit_code: 1, stdout: "DAMAGED: {reason}\n" }
    }
  })
}

test "a catalogue that's cut short, extended or zeroed is damaged" with scenarios {
  play(() => {
    bytes = saved_catalogue(2)
    for size in 0..bytes.size { expect run_verify_on(bytes[..size]).exit_code == 1 }
    expect run_verify_on(bytes + [0]).stdout
      == "DAMAGED: its size doesn't fit a whole number of stars\n"
    expect run_verify_on(bytes + bytes).exit_code == 1
    expect run_verify_on(List<u8>.filled(bytes.size, 0)).exit_code == 1
  })
}

test "a file that can't be read gets no verdict" with scenarios {
  play(() => {
    expect run_command("verify sky")
      == CommandResult { exit_code: 2, stderr: "catalogue: \"sky\": no such file or folder\n" }
  })
}

test "a file that changes while it's read gets no verdict"
    with Fs, Disk, FileInfo, FileControl = FakeDisk.new() {
  checksum = make("sky", 2, 0)
  expect verify("sky") == :intact(2, checksum)
  earlier = Disk.stat_file.calls.last()?.result else panic("the file wasn't looked at")

  // The first look finds the file as it was, and the last finds it longer.
  _ = make("sky", 3, 0)
  Disk.stat_file.answer_next(earlier)
  expect verify("sky") fails io.Error { reason: :changed, .. }
}

test "a failing disk never brings the wrong verdict"
    with Fs, Disk, FileInfo, FileControl = FakeDisk.new() {
  checksum = make("sky", 5, 0)
  var damaged = copy io.read("sky")
  damaged[20] ^= 1
  io.save("damaged", damaged)
  simulate(() => {
    intact = some(verify("sky")) catch _ { none }
    expect intact is none or intact == :intact(5, checksum)
    broken = some(verify("damaged")) catch _ { none }
    expect broken is none or broken is some(:damaged(:wrong_checksum(_, _)))
  })
}
