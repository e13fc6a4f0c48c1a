import crc
import server/scenarios { read_file_bytes, run_command }

test "a catalogue ends with the CRC-64 of all that comes before it" with scenarios {
  count = each(0, 1, 1000)
  scenarios.run(main, autostart: false, () => {
    made = run_command("make sky --stars {count}")
    bytes = read_file_bytes("sky") else panic("nothing was saved")
    checksum = crc.crc64(0, bytes[..bytes.size - 8])
    expect made.exit_code == 0 and made.stdout.ends_with("checksum {checksum.hex(16)}\n")
    expect bytes.size == 16 * count + 16 and bytes.starts_with("STARCAT1")
    expect bytes.load_le64(bytes.size - 8) == checksum
  })
}
