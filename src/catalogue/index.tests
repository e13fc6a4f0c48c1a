// Tests of `index`. Those of its turn are in turn.tests.
import file_details
import sim
import system { FakeDisk }
import server/scenarios {
  CommandResult, check_all_or_nothing, read_file_bytes, run_command, write_file,
}
import /tests/reference
import ./locate { locate }
import ./manifests
import ./samples {
  AnyBlockSize, StarNumber, corrected, crc_64_nvme, grow_after_looks, new_star, sealed,
}
import ./scenes {
  contents, flip_bits, large_catalogue, not_intact, play, refused, run_around, run_repair,
  run_set_star, run_verify_on, saved_catalogue, set_star_refuses, small_catalogue, was_set,
}

// What it saves

test "index saves a CRC-64/NVME manifest with blocks of 64 KiB" with scenarios {
  play(() => {
    sky = large_catalogue()
    expect sky.size == 1_600_064 and contents("list").size == 280
    expect Manifest.load(contents("list")).checksums
      == sky.chunks(65536).map(block => reference.bit_at_a_time(crc_64_nvme, block))
  })
}

test "index covers every byte, however the blocks fall among shares and reads" with scenarios {
  block_size = each(7, 1000, 10_001, 262_144, 262_145, 320_016, Int.max_value())
  play(() => {
    expected = Manifest.of(Crc.new(crc_64_nvme), block_size, saved_catalogue(20_000))
    expect run_command("index sky list --block-size {block_size}")
      == CommandResult { stdout: "indexed {expected.checksums.size} blocks\n" }
    expect contents("list") == expected.save()
  })
}

test "index refuses a bad block size" with scenarios {
  play(() => {
    _ = saved_catalogue(1)
    for size in ["0", "-1", "4k", "1,000", "1.5", "9223372036854775808"] {
      answer = run_command("index sky list --block-size {size}")
      expect answer.exit_code == 2 and answer.stderr.contains("--block-size")
      expect answer.stdout == "" and read_file_bytes("list") is none
    }
  })
}

test "a catalogue that may only be read can be indexed"
    with Fs, Disk, FileInfo, FileControl = FakeDisk.new() {
  _ = stars.make("sky", 2, 0)
  file_details.chmod("sky", 0o444)
  expect io.open_to_write("sky") fails io.Error { reason: :denied, .. }
  expect index("sky", "list", 8) is :indexed(_) and locate("sky", "list").is_intact()
}

test "index answers as verify does for a damaged catalogue, and saves nothing" with scenarios {
  play(() => {
    sky = small_catalogue()
    list = contents("list")
    for damaged in [sky[1..], sky[..63], sky[..48]] {
      verdict = run_verify_on(damaged)
      expect verdict.exit_code == 1 and run_command("index sky list") == verdict
      expect contents("list") == list
    }
  })
}

test "a catalogue that changes while it's read isn't indexed"
    with Fs, Disk, FileInfo, FileControl = FakeDisk.new() {
  _ = stars.make("sky", 2, 0)
  grow_after_looks(2)  // One comes as the turn begins, and one just before the reading.
  expect index("sky", "list", 8) fails io.Error { reason: :changed, .. }
  expect not io.exists("list")
}

test "a manifest is replaced all at once or not at all" with scenarios {
  play(() => {
    _ = small_catalogue()
    check_all_or_nothing("index sky list --block-size 32")
  })
}

// Its manifest tells any two catalogues apart

test "another catalogue fails the manifest in just the blocks where its bytes differ" (
  star_bytes: [u8; 48],
  changes: List<(StarNumber, [u8; 16])>,
  block_size: AnyBlockSize,
) with Fs, Disk, FileInfo, FileControl = FakeDisk.new() {
  sky = sealed(star_bytes)
  var other = copy sky
  for (number, star) in changes { other = corrected(other, number, star) }
  io.save("sky", sky)
  io.save("other", other)

  _ = index("sky", "list", block_size)
  damaged = locate("other", "list").damaged
  for start in 0..sky.size by block_size {
    end = min(start + block_size, sky.size)
    expect damaged.any(range => range.start <= start < range.end)
      == (sky[start..end] != other[start..end])
  }
}

// Returns the checksum that `index` records for a catalogue of one star, which is one block.
fn indexed_checksum(star: [u8]) -> u64 {
  io.save("sky", sealed(star))
  _ = index("sky", "list", 65536)
  manifests.load("list").checksums[0]
}

// Drawn catalogues would never show a check that's only worth 47 bits, say. But a CRC is linear, so
// its worth is how many of its changes, from flipping each bit of a star, are independent.
test "all 64 bits of a block's check count, even beside the catalogue's own checksum"
    with Fs, Disk, FileInfo, FileControl = FakeDisk.new() {
  unchanged = indexed_checksum([0; 16])
  var independent = List<u64>()
  for bit in 0..128 {
    var star = [u8(0); 16]
    star[bit / 8] = u8(1) << (bit % 8)
    var change = indexed_checksum(star) ^ unchanged
    for earlier in independent { change = min(change, change ^ earlier) }
    if change != 0 { independent.push(change) }
  }

  expect independent.size == 64
}

test "an old spare doesn't undo a correction in the last block" with scenarios {
  play(() => {
    _ = large_catalogue()
    expect run_set_star(100_002) == was_set(100_002, "ec075e4555a17f36")
    write_file("fresh", contents("sky"))
    expect run_command("locate spare list") == not_intact("damaged 1572864..1600064\n")

    flip_bits("sky", [1_580_000])
    damaged = contents("sky")
    expect run_repair() == not_intact("copied 0 bytes\ndamaged 1572864..1600064\n")
    expect contents("sky") == damaged

    expect run_command("repair sky list fresh")
      == CommandResult { stdout: "copied 27200 bytes\nintact\n" }
    expect run_command("verify sky").stdout == "intact: 100,003 stars, checksum ec075e4555a17f36\n"
  })
}

test "a catalogue of one block doesn't pass another's manifest" with scenarios {
  play(() => {
    expect run_command("make sky --stars 4095 --seed 2").exit_code == 0
    expect run_command("make other --stars 4095 --seed 1").exit_code == 0
    expect run_command("index other list").exit_code == 0
    expect run_command("locate sky list") == not_intact("damaged 0..65536\n")
    set_star_refuses("sky list 0 {new_star}", "differs from its manifest in 0..65536")

    flip_bits("other", [100])
    expect run_command("repair other list sky") == not_intact("copied 0 bytes\ndamaged 0..65536\n")
  })
}

// It never saves over a catalogue

test "index doesn't save over the catalogue" with scenarios {
  name = each("sky", "./sky")
  play(() => {
    sky = large_catalogue()
    expect run_command("index sky {name}")
      == refused("the catalogue and its manifest can't be the same file")
    expect contents("sky") == sky
  })
}

test "a manifest isn't saved to a link to the catalogue"
    with Fs, Disk, FileInfo, FileControl = FakeDisk.new() {
  _ = stars.make("sky", 2, 0)
  file_details.make_symlink("sky", "soft")
  file_details.make_hard_link("sky", "hard")
  expect index("sky", "soft", 8) fails :same_file
  expect index("soft", "sky", 8) fails :same_file
  expect index("sky", "hard", 8) fails :same_file
}

fn would_replace_catalogue() -> CommandResult {
  refused("the manifest can't be saved over a catalogue")
}

test "index doesn't save over another catalogue, even if either is damaged" with scenarios {
  (spare_size, is_damaged) = (each(1_600_064, 100), each(false, true))
  play(() => {
    spare = copy large_catalogue()[..spare_size]
    write_file("spare", spare)
    if is_damaged { flip_bits("sky", [70_000]) }
    expect run_command("index sky spare") == would_replace_catalogue()
    expect contents("spare") == spare
  })
}

test "index doesn't save over a catalogue that arrives while it reads" with scenarios {
  play(() => {
    sky = small_catalogue()
    flip_bits("sky", [20])
    start = sim.file_operations()
    expect run_command("index sky list").exit_code == 1
    verifying = sim.file_operations() - start

    // This pause comes as the catalogue has been verified, and before its blocks are read.
    write_file("sky", sky)
    (answer, _) = run_around("index sky list", verifying, _ => write_file("list", sky))
    expect answer == would_replace_catalogue() and contents("list") == sky
  })
}

type Naming = own_name | symbolic_link | hard_link
type SignatureSize = Int where 0 <= it <= 8

test "index replaces any file, by any name, unless it begins as a catalogue does" (
  signature_size: SignatureSize,
  rest: List<u8>,
) with Fs, Disk, FileInfo, FileControl = FakeDisk.new() {
  (sky, is_sound) = (sealed([0; 16]), each(true, false))
  io.save("sky", if is_sound { sky[..] } else { sky[..31] })

  other = concat(["STARCAT1".bytes[..signature_size], rest])
  io.save("other", other)
  match each(Naming.all) {
    :own_name => io.rename("other", "list")
    :symbolic_link => file_details.make_symlink("other", "list")
    :hard_link => file_details.make_hard_link("other", "list")
  }

  indexing = some(index("sky", "list", 8)) catch :over_catalogue { none }
  expect (indexing is none) == other.starts_with("STARCAT1")
  if is_sound and indexing is not none {
    expect locate("sky", "list").is_intact()
  } else {
    expect io.read("list") == other
  }
}

test "index saves over a manifest, a damaged one or an empty file" with scenarios {
  play(() => {
    _ = large_catalogue()
    list = contents("list")
    write_file("damaged", list)
    flip_bits("damaged", [100])
    write_file("empty", [])
    for name in ["list", "damaged", "empty"] {
      expect run_command("index sky {name}") == CommandResult { stdout: "indexed 25 blocks\n" }
      expect contents(name) == list
    }
  })
}

test "a manifest can be saved to a device, which isn't read"
    with Fs, Disk, FileInfo, FileControl = FakeDisk.new() {
  io.save("sky", sealed([0; 16]))
  Fs.files["/dev/tape"] = sealed([0; 16])
  expect index("sky", "/dev/tape", 8) is :indexed(_)
}
