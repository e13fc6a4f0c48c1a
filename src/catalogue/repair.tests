// Tests of `repair`. Those of its turn are in turn.tests.
import system { FakeDisk }
import server/scenarios {
  CommandResult, main_host, power_loss, read_file_bytes, run_command, write_file,
}
import /tests/models { report_of }
import ./locate { locate }
import ./scenes {
  at_each_operation, contents, damage_small_catalogue, flip_bits, large_catalogue, not_intact, play,
  refused, run_around, run_repair, small_catalogue,
}

fn set_up(original: [u8], block_size: Int, now: [u8], spare: [u8]) {
  io.save("list", Manifest.of(Crc.new(any_crc.crc_32), block_size, original).save())
  io.save("sky", now)
  io.save("spare", spare)
}

// What it copies

test "repair copies just the damaged blocks" with scenarios {
  play(() => {
    _ = large_catalogue()
    flip_bits("sky", [0, 70_000, 1_600_063])
    flip_bits("spare", [500_000])
    spare = contents("spare")
    expect run_repair() == CommandResult { stdout: "copied 158272 bytes\nintact\n" }
    expect run_command("verify sky").stdout == "intact: 100,003 stars, checksum 3eaaa5ee09a5a96f\n"
    expect contents("spare") == spare
  })
}

test "a block may be a single byte" with scenarios {
  play(() => {
    expect run_command("make sky --stars 3 --seed 1").exit_code == 0
    write_file("spare", contents("sky"))
    expect run_command("index sky list --block-size 1").stdout == "indexed 64 blocks\n"
    flip_bits("sky", [20])
    expect run_repair() == CommandResult { stdout: "copied 1 bytes\nintact\n" }
  })
}

test "repair leaves a block alone if it's damaged in the spare too" with scenarios {
  play(() => {
    var expected = large_catalogue()
    flip_bits("sky", [0, 70_000, 1_600_063])
    flip_bits("spare", [65_536])
    expect run_repair() == not_intact("copied 92736 bytes\ndamaged 65536..131072\n")
    expected[70_000] ^= 1
    expect contents("sky") == expected
  })
}

test "repair changes nothing if a file is missing, or is its own manifest" with scenarios {
  play(() => {
    sky = small_catalogue() + [0]
    write_file("sky", sky)
    list = contents("list")
    for operands in ["lost list spare", "sky lost spare", "sky list lost"] {
      expect run_command("repair {operands}") == refused("\"lost\": no such file or folder")
    }

    expect run_command("repair list list spare")
      == refused("the catalogue and its manifest can't be the same file")
    expect contents("sky") == sky and contents("list") == list and read_file_bytes("lost") is none
  })
}

test "a gap before a copied block holds zeros, which may be right"
    with Fs, Disk, FileInfo, FileControl = FakeDisk.new() {
  set_up("1234\0\0\0\09", 4, now: "12", spare: "XXXXXXXX9")
  expect repair("sky", "list", "spare") == Repair { copied: 1, report: report_of([(0, 4)]) }
  expect io.read("sky") == "12\0\0\0\0\0\09".bytes
}

test "a block that's cut short in the spare isn't copied, even if its checksum is right"
    with Fs, Disk, FileInfo, FileControl = FakeDisk.new() {
  set_up([], 4, now: "XXXXXXXXXX", spare: [0; 7])
  zeros_give_zero = Crc.new(any_crc.Model { ..any_crc.crc_32, initial: 0, final_mask: 0 })
  io.save("list", Manifest.of(zeros_give_zero, 4, [0; 10]).save())
  expect repair("sky", "list", "spare") == Repair { copied: 4, report: report_of([(4, 10)]) }
  expect io.read("sky") == "\0\0\0\0XXXXXX".bytes
}

test "a block may be larger than a batch, or than the file"
    with Fs, Disk, FileInfo, FileControl = FakeDisk.new() {
  original = List.filled_by(2 * batch_size + 5, at => u8(at % 251))
  set_up(original, each(batch_size - 1, batch_size + 1, Int.max_value()), now: [], spare: original)
  expect repair("sky", "list", "spare") == Repair { copied: original.size, report: report_of([]) }
  expect io.read("sky") == original
}

test "only the damaged blocks are read from the spare"
    with Fs, Disk, FileInfo, FileControl = FakeDisk.new() {
  set_up("0123456789", 2, now: "01X3X56789", spare: "0123456789")
  manifest = manifests.load("list")
  var turn = Turn.wait_to(:write, "sky", "list")
  damaged = manifests.compare(turn.file, manifest).damaged
  earlier = Disk.read_at.calls.size
  expect copy_blocks(edit turn, io.open("spare"), manifest, damaged).is_empty()
  [call] = Disk.read_at.calls[earlier..] else panic("there should be one read")
  expect call.args.at == 2 and call.result == :ok(4)
}

// How a copy differs from the original.
data Wear { lost: u8, added: List<u8>, flipped: List<u8> }

fn Wear.apply(self, original: [u8]) -> List<u8> {
  var bytes = original[..original.size - @lost % (original.size + 1)] + @added
  for at in @flipped {
    if not bytes.is_empty() { bytes[at % bytes.size] ^= 1 }
  }

  bytes
}

// CRC-32 notices any change to four bytes, so this can compare the blocks themselves.
test "a repair equals one that knows the original" (
  original: List<u8>,
  wear: Wear,
  spare_wear: Wear,
) with Fs, Disk, FileInfo, FileControl = FakeDisk.new() {
  (now, spare) = (wear.apply(original), spare_wear.apply(original))
  var expected = copy now, copied = 0
  for start in 0..original.size by 4 {
    end = min(start + 4, original.size)
    if now.slice(start, end) != original[start..end]
        and spare.slice(start, end) == original[start..end] {
      expected.grow_to(end, 0)
      expected[start..end].copy_from(original[start..end])
      copied += end - start
    }
  }

  if expected.starts_with(original) { expected.truncate(original.size) }

  set_up(original, 4, now, spare)
  done = repair("sky", "list", "spare")
  expect done == Repair { copied, report: locate("sky", "list") }
  expect io.read("sky") == expected and io.read("spare") == spare
}

// It only cuts off surplus if no block is left damaged

test "repair restores a lost end and cuts off surplus, but only with a true manifest"
    with scenarios {
  play(() => {
    sky = large_catalogue()
    write_file("sky", sky[..1_000_000])
    expect run_repair() == CommandResult { stdout: "copied 617024 bytes\nintact\n" }

    write_file("sky", contents("sky") + "12345".bytes)
    flip_bits("list", [100])
    expect run_repair() == refused("the manifest is refused: its own checksum is wrong")
    expect contents("sky") == sky + "12345".bytes

    flip_bits("list", [100])
    expect run_repair() == CommandResult { stdout: "copied 0 bytes\nintact\n" }
    expect contents("sky") == sky
  })
}

test "surplus stays until no block is left damaged" with scenarios {
  play(() => {
    sky = large_catalogue()
    write_file("sky", sky + "12345".bytes)
    flip_bits("sky", [70_000])
    flip_bits("spare", [65_536])
    expect run_repair() == not_intact("copied 0 bytes\ndamaged 65536..131072\nsurplus 5\n")
    expect contents("sky").size == 1_600_069

    write_file("spare", sky)
    expect run_repair() == CommandResult { stdout: "copied 65536 bytes\nintact\n" }
    expect contents("sky") == sky
  })
}

test "a file that's its own spare only loses its surplus, and only if it's otherwise sound"
    with Fs, Disk, FileInfo, FileControl = FakeDisk.new() {
  set_up("123456789", 4, now: "1234X6789AB", spare: "")
  expect repair("sky", "list", "sky")
    == Repair { copied: 0, report: report_of([(4, 8)], surplus: 2) }
  expect io.read("sky") == "1234X6789AB".bytes

  io.save("sky", "123456789AB")
  expect repair("sky", "list", "sky") == Repair { copied: 0, report: report_of([]) }
  expect io.read("sky") == "123456789".bytes
}

test "another catalogue's manifest doesn't get a catalogue cut down" with scenarios {
  (options, report) = each(
    ("--stars 3 --seed 1", "damaged 0..64\nsurplus 1600000\n"),
    ("--stars 50000 --seed -7", "damaged 786432..800016\nsurplus 800048\n"),
  )
  play(() => {
    sky = large_catalogue()
    expect run_command("make other {options}").exit_code == 0
    expect run_command("index other list").exit_code == 0
    expect run_repair() == not_intact("copied 0 bytes\n{report}") and contents("sky") == sky
  })
}

test "another catalogue's manifest doesn't get a damaged one cut down either" with scenarios {
  play(() => {
    _ = large_catalogue()
    expect run_command("make tiny --stars 3 --seed 1").exit_code == 0
    expect run_command("index tiny list").exit_code == 0
    flip_bits("sky", [70_000])
    damaged = contents("sky")
    expect run_repair() == not_intact("copied 0 bytes\ndamaged 0..64\nsurplus 1600000\n")
    expect contents("sky") == damaged
  })
}

test "however a repair is stopped, the file is only shorter if no block is damaged" with scenarios {
  is_spare_sound = each(true, false)
  play(() => {
    sky = small_catalogue()
    damage_small_catalogue(is_cut: false)
    if not is_spare_sound { flip_bits("spare", [41]) }

    _ = simulate(run_repair)
    expect contents("sky").size == sky.size + 2 or contents("sky") == sky
    power_loss()
    expect contents("sky").size == sky.size + 2 or contents("sky") == sky
  })
}

// When it's stopped

test "a repair that's stopped harms no sound block, and the next finishes the job" with scenarios {
  is_cut = each(false, true)
  play(() => {
    sky = small_catalogue()
    damage_small_catalogue(is_cut)
    flip_bits("spare", [5, 25, 41])

    first = simulate(run_repair)
    now = contents("sky")
    expect now[..10] == sky[..10] and now[20..30] == sky[20..30]
    report = if is_cut { "damaged 40..50\n" } else { "damaged 40..50\nsurplus 2\n" }
    expect first.stdout == "" or first.stdout == "copied 34 bytes\n{report}"
    expect run_repair().stdout.ends_with(" bytes\n{report}")
  })
}

test "once a repair has answered, a power cut undoes nothing, even of an earlier run"
    with scenarios {
  is_cut = each(false, true)
  play(() => {
    sky = small_catalogue()
    damage_small_catalogue(is_cut)
    if simulate(run_repair).exit_code != 0 {
      // After a failed sync, the next run can't tell the lost bytes from saved ones (see
      // README.md).
      if main_host().edit_disk(disk => disk.has_lost_writes()) { return }
      expect run_repair().exit_code == 0
    }

    power_loss()
    expect contents("sky") == sky
  })
}

// When something else changes its files

test "repair gives no verdict on a file that something else changes" with scenarios {
  does_damage = each(false, true)
  play(() => {
    _ = small_catalogue()
    damage_small_catalogue(is_cut: false)
    positions: List<Int> = if does_damage { [5] } else { [] }
    exit_codes = at_each_operation(
      "repair sky list spare",
      meanwhile: _ => flip_bits("sky", positions),
      check: (answer, _) => {
        expect answer.exit_code == 0
          or answer == refused("\"sky\": it has changed since it was read")
        answer.exit_code
      },
    )

    // A change only passes before the repair first looks at the file, or once it has ended. But one
    // that does no damage is also hidden by the repair's two writes and its cut, if it comes just
    // before or after one.
    runs = exit_codes.chunks_by(code => code).filter(run => run[0] == 0).map(run => run.size)
    expected: List<Int> = if does_damage { [1] } else { [2, 2, 2, 1] }
    expect runs[1..] == expected
  })
}

test "repair gives no verdict if the spare changes before its write, but keeps what it copied"
    with scenarios {
  set_time_limit(120s)  // It repairs the large catalogue once for each file operation.
  play(() => {
    sky = large_catalogue()
    flip_bits("sky", [100])

    // Operations are numbered from 1, so this is the one before the first that finds it written.
    is_written = at_each_operation(
      "repair sky list spare",
      meanwhile: _ => contents("sky") == sky,
      check: (_, seen) => seen,
    )
    write = is_written.find(true) else panic("the repair never wrote")

    (answer, _) = run_around("repair sky list spare", write, _ => write_file("spare", sky + [0]))
    expect answer == refused("\"spare\": it has changed since it was read")
    expect run_command("locate sky list") == CommandResult { stdout: "intact\n" }
  })
}

test "damage is new unless it's within a range that was left unmended" {
  unmended = report_of([(4, 12), (16, 20)])
  expect not has_new_damage(report_of([each((4, 8), (8, 12), (4, 12)), (16, 20)]), unmended)
  expect has_new_damage(report_of([each((0, 8), (8, 16), (4, 20), (20, 24))]), unmended)
  expect has_new_damage(report_of([], surplus: 1), unmended)
  expect not has_new_damage(report_of([], surplus: 1), Report { ..unmended, surplus: 1 })
}
