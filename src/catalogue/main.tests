import crc
import server/scenarios {
  CommandResult, check_all_or_nothing, read_file_bytes, run_command, write_file,
}

test "a catalogue ends with the CRC-64 of all that comes before it" with scenarios {
  count = each(0, 1, 1000)
  scenarios.run(main, autostart: false, () => {
    made = run_command("make sky --stars {count}")
    bytes = read_file_bytes("sky") else panic("nothing was saved")
    checksum = crc.crc64(0, bytes[..bytes.size - 8])
    expect made.exit_code == 0 and made.stdout.ends_with("checksum {checksum.hex(16)}\n")
    expect bytes.size == 16 * count + 16 and bytes.starts_with("STARCAT1")
    expect bytes.load_le64(bytes.size - 8) == checksum
  })
}

fn saved_catalogue(star_count: Size) -> List<u8> {
  expect run_command("make sky --stars {star_count}").exit_code == 0
  read_file_bytes("sky") else panic("nothing was saved")
}

fn verify(bytes: [u8]) -> CommandResult {
  write_file("sky", bytes)
  run_command("verify sky")
}

test "an untouched catalogue is intact" with scenarios {
  // With no stars, most shares are empty. With 1,001, they're uneven.
  (count, stars) = each((0, "0 stars"), (1, "1 star"), (1001, "1,001 stars"))
  scenarios.run(main, autostart: false, () => {
    bytes = saved_catalogue(count)
    checksum = bytes.load_le64(bytes.size - 8).hex(16)
    expect verify(bytes) == CommandResult { stdout: "intact: {stars}, checksum {checksum}\n" }
  })
}

test "a flipped bit is found in any byte" with scenarios {
  scenarios.run(main, autostart: false, () => {
    bytes = saved_catalogue(3)
    for at in 0..bytes.size {
      var damaged = copy bytes
      damaged[at] ^= u8(1) << (at % 8)
      stored = damaged.load_le64(56).hex(16)
      computed = crc.crc64(0, damaged[..56]).hex(16)
      reason = if at < 8 {
        "it doesn't begin as a catalogue does"
      } else {
        "its checksum is {computed}, but should be {stored}"
      }

      expect verify(damaged) == CommandResult { exit_code: 1, stdout: "DAMAGED: {reason}\n" }
    }
  })
}

test "a catalogue that's cut short, extended or zeroed is damaged" with scenarios {
  scenarios.run(main, autostart: false, () => {
    bytes = saved_catalogue(2)
    for size in 0..bytes.size { expect verify(bytes[..size]).exit_code == 1 }
    expect verify(bytes + [0]).stdout == "DAMAGED: its size doesn't fit a whole number of stars\n"
    expect verify(bytes + bytes).exit_code == 1
    expect verify(List<u8>.filled(bytes.size, 0)).exit_code == 1
  })
}

test "a file that can't be read gets no verdict" with scenarios {
  scenarios.run(main, autostart: false, () => {
    expect run_command("verify sky")
      == CommandResult { exit_code: 2, stderr: "catalogue: \"sky\": no such file or folder\n" }
  })
}

test "a catalogue is replaced all at once or not at all" with scenarios {
  scenarios.run(main, autostart: false, () => {
    _ = saved_catalogue(2)
    check_all_or_nothing("make sky --stars 3 --seed 1")
  })
}
