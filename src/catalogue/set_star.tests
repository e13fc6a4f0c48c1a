// Tests of `set-star`. Those of its turn and its stand-in are in turn.tests and stand_in.tests.
import any_crc { Crc }
import codec
import file_details
import system { FakeDisk }
import server/scenarios { CommandResult, power_loss, read_file_bytes, run_command, write_file }
import /tests/models { AnyModel }
import ./locate { locate }
import ./repair { repair }
import ./samples { AnyBlockSize, StarNumber, corrected, crc_64_nvme, new_star, new_star_bytes }
import ./scenes {
  at_each_operation, contents, flip_bits, large_catalogue, not_intact, play, refused, run_repair,
  run_set_star, saved_catalogue, set_first_star, set_star_refuses, small_catalogue, was_set,
}

const sample_star: Star = Star { bytes: "a brand new star".bytes }

// Saves a catalogue as sky, with its manifest as list and a copy as spare.
fn set_up(star_count: Size, crc: any_crc.Crc, block_size: Int) {
  _ = stars.make("sky", star_count, 0)
  io.save("spare", io.read("sky"))
  io.save("list", Manifest.of(crc, block_size, io.read("sky")).save())
}

// What it writes and reads

test "set-star updates the star, the checksum and the manifest, and can be undone" with scenarios {
  play(() => {
    (sky, list) = (large_catalogue(), contents("list"))
    expect run_set_star(0) == was_set(0, "9fb4aae43c0f0b41")
    expect contents("sky") == corrected(sky, 0, new_star_bytes)
      and codec.hex(contents("sky")[8..24]) == new_star
    expect run_command("verify sky").stdout == "intact: 100,003 stars, checksum 9fb4aae43c0f0b41\n"
    expect run_command("locate sky list").stdout == "intact\n"
    expect run_command("index sky fresh").exit_code == 0 and contents("list") == contents("fresh")

    expect run_set_star(0, new_star.upper_ascii()) == was_set(0, "9fb4aae43c0f0b41")
    expect contents("sky") == corrected(sky, 0, new_star_bytes)
      and contents("list") == contents("fresh")

    expect run_set_star(0, "8abf5449d8cd5f2026b00000fb21bd4f") == was_set(0, "3eaaa5ee09a5a96f")
    expect contents("sky") == sky and contents("list") == list
  })
}

test "a star may lie across two blocks" with scenarios {
  play(() => {
    _ = large_catalogue()
    expect run_set_star(4095) == was_set(4095, "f913520a0dcfeec4")
    expect run_command("locate sky list").stdout == "intact\n"
    expect run_command("locate spare list")
      == not_intact("damaged 0..131072\ndamaged 1572864..1600064\n")
  })
}

test "a star may share its block with the checksum" with scenarios {
  play(() => {
    _ = large_catalogue()
    expect run_set_star(100_002) == was_set(100_002, "ec075e4555a17f36")
    expect run_command("verify sky").stdout == "intact: 100,003 stars, checksum ec075e4555a17f36\n"
    expect run_command("locate sky list").stdout == "intact\n"
  })
}

test "set-star keeps a manifest's CRC and block size" with scenarios {
  play(() => {
    expect run_command("make sky --stars 3 --seed 1").exit_code == 0
    write_file("list", Manifest.of(Crc.new(any_crc.crc_32), 20, contents("sky")).save())
    expect run_set_star(1) == was_set(1, "efcf7fe714bdc51c")
    manifest = Manifest.load(contents("list"))
    expect manifest.model == any_crc.crc_32 and manifest.block_size == 20
    expect manifest.checksums == [0x366a_3ce5, 0xd6e5_38f5, 0x9b0d_479c, 0x4996_bd98]
  })
}

fn bytes_read() -> Int {
  Disk.read_at.calls.sum(call => if call.result is :ok(size) { size } else { 0 })
    + Disk.read_at_yielding.calls.sum(call => if call.result is :ok(size) { size } else { 0 })
}

test "little more is read than the blocks that change"
    with Fs, Disk, FileInfo, FileControl = FakeDisk.new() {
  set_up(100_003, stars.crc, 65536)
  earlier = bytes_read()
  _ = set_star("sky", "list", 4095, sample_star)
  read = bytes_read() - earlier
  changed = locate("spare", "list").damaged.sum(range => range.end - range.start)
  expect changed == 158_272 and changed <= read < changed + 1000
}

// What it refuses

test "set-star changes nothing if an operand is wrong" with scenarios {
  play(() => {
    _ = large_catalogue()
    set_star_refuses("sky list 100003 {new_star}", "there's no star 100003")
    set_star_refuses("sky list {1 << 56} {new_star}", "there's no star {1 << 56}")
    for number in ["-1", "1.5", "1,000", "9223372036854775808"] {
      set_star_refuses("sky list {number} {new_star}", "NUMBER")
    }

    for ending in ["", "f", "fff", "ffff", "fg", "+f", "é"] {
      set_star_refuses("sky list 0 {new_star[..30]}{ending}", "must be 32 hex digits")
    }

    set_star_refuses("sky lost 0 {new_star}", "\"lost\": no such file or folder")
    set_star_refuses("lost list 0 {new_star}", "\"lost\": no such file or folder")
    expect read_file_bytes("lost") is none
    set_star_refuses("sky sky 0 {new_star}", "can't be the same file")
    set_star_refuses("sky ./sky 0 {new_star}", "can't be the same file")
    flip_bits("list", [100])
    set_star_refuses("sky list 0 {new_star}", "the manifest is refused: its own checksum is wrong")

    _ = saved_catalogue(0)
    expect run_command("index sky list").exit_code == 0
    set_star_refuses("sky list 0 {new_star}", "there's no star 0")
  })
}

test "a manifest that's a link to the catalogue is refused"
    with Fs, Disk, FileInfo, FileControl = FakeDisk.new() {
  set_up(2, stars.crc, 8)
  file_details.make_symlink("sky", "soft")
  file_details.make_hard_link("sky", "hard")
  expect set_star("sky", "soft", 0, sample_star) fails :same_file
  expect set_star("sky", "hard", 0, sample_star) fails :same_file
}

test "set-star refuses a file that isn't the manifest's catalogue" with scenarios {
  play(() => {
    sky = small_catalogue()
    write_file("sky", sky[..63])
    set_star_refuses("sky list 1 {new_star}", "its size doesn't fit a whole number of stars")
    _ = saved_catalogue(4)
    set_star_refuses("sky list 1 {new_star}", "doesn't have the size that its manifest records")
    expect run_command("make sky --stars 3 --seed 1").exit_code == 0
    set_star_refuses("sky list 1 {new_star}", "differs from its manifest in 20..30")
  })
}

test "set-star refuses damage in its own blocks, and leaves other damage to repair" with scenarios {
  at = each(0..64)
  play(() => {
    sky = small_catalogue()
    flip_bits("sky", [at])
    if at < 8 {
      set_star_refuses("sky list 1 {new_star}", "it doesn't begin as a catalogue does")
    } else if 20 <= at < 40 or at >= 50 {
      set_star_refuses("sky list 1 {new_star}", "differs from its manifest in {at / 10 * 10}..")
    } else {
      expect run_set_star(1).exit_code == 0 and run_command("verify sky").exit_code == 1
      expect run_repair() == CommandResult { stdout: "copied 10 bytes\nintact\n" }
      expect contents("sky") == corrected(sky, 1, new_star_bytes)
    }
  })
}

// When it's stopped, or a write fails

test "the catalogue doesn't change if there's no room for the new manifest"
    with Fs, Disk, FileInfo, FileControl = FakeDisk.new() {
  set_up(2, stars.crc, 8)
  Fs.free_bytes = 100
  expect set_star("sky", "list", 0, sample_star) fails io.Error { reason: :full, .. }
  expect io.read("sky") == io.read("spare") and locate("sky", "list").is_intact()
}

test "the catalogue doesn't change if it's over the limit on a file's size"
    with Fs, Disk, FileInfo, FileControl = FakeDisk.new() {
  set_up(70, stars.crc, 65536)
  Fs.max_file_size = each(504, 513, 520, 1128)  // Star 31 is at 504, and the checksum at 1128.
  expect set_star("sky", "list", 31, sample_star) fails io.Error { reason: :too_large, .. }
  expect io.read("sky") == io.read("spare") and locate("sky", "list").is_intact()
}

test "a set-star that's stopped can be repaired, and one that has answered lasts" with scenarios {
  // Star 31 lies across two of the disk's sectors, so its write can be torn.
  (block_size, model) = (each(100, 512, 65536), each(crc_64_nvme, any_crc.crc_64_xz))
  play(() => {
    sky = saved_catalogue(70)
    write_file("spare", sky)
    write_file("list", Manifest.of(Crc.new(model), block_size, sky).save())

    if simulate(() => run_set_star(31)).stdout != "" {
      power_loss()
      expect contents("sky") == corrected(sky, 31, new_star_bytes)
      expect run_command("locate sky list").stdout == "intact\n"
    }

    expect run_repair().stdout.ends_with("\nintact\n")
    expect contents("sky") == sky or contents("sky") == corrected(sky, 31, new_star_bytes)
    expect Manifest.load(contents("list")).block_size == block_size
  })
}

test "with any manifest, a failure at any change to the disk can be repaired" (
  model: AnyModel,
  block_size: AnyBlockSize,
  number: StarNumber,
  bytes: [u8; 16],
) with Fs, Disk, FileInfo, FileControl = FakeDisk.new() {
  crc = model.crc()
  set_up(3, crc, block_size)
  original = io.read("sky")
  expected = corrected(original, number, bytes)

  for changes_made in 0..100 {
    set_up(3, crc, block_size)
    Fs.failing_changes = [changes_made]
    checksum = some(set_star("sky", "list", number, Star { bytes })) catch io.Error(_) { none }
    Fs.failing_changes = []
    if checksum is not none {
      expect checksum == expected.load_le64(56) and io.read("sky") == expected
      expect io.read("list") == Manifest.of(crc, block_size, expected).save()
      return
    }

    expect repair("sky", "list", "spare").report.is_intact()
    expect io.read("sky") == original or io.read("sky") == expected
  }

  panic("the star was never set")
}

// When something else changes the catalogue

test "nothing is written to a catalogue that something else has changed meanwhile"
    with Fs, Disk, FileInfo, FileControl = FakeDisk.new() {
  set_up(2, stars.crc, 8)
  var earlier = io.open("sky").stat()
  earlier.size -= 16
  Disk.stat_file.answer_next(:ok(earlier))
  expect set_star("sky", "list", 0, sample_star) fails io.Error { reason: :changed, .. }
  expect io.read("sky") == io.read("spare") and locate("sky", "list").is_intact()
}

test "set-star doesn't start to write once something else has changed the catalogue"
    with scenarios {
  play(() => {
    sky = small_catalogue()
    outcomes = at_each_operation(
      set_first_star,
      meanwhile: _ => {
        now = contents("sky")
        write_file("sky", now)
        now == sky
      },
      check: (_, was_unwritten) => (was_unwritten == true, contents("sky") != sky),
    )

    // A change only passes before set-star first looks at the file, or just before its first write.
    is_written = outcomes.filter(((was_unwritten, _)) => was_unwritten).map(outcome => outcome.1)
    runs = is_written.chunks_by(flag => flag).filter(run => run[0]).map(run => run.size)
    expect runs[1..] == [1] and is_written.last() == true
  })
}
