import any_crc { Crc, Manifest }
import codec
import sim
import server/scenarios {
  CommandResult, check_concurrent, main_host, power_loss, read_file_bytes, run_command,
  start_command, write_file,
}
import ./samples { corrected, crc_64_nvme, new_star, new_star_bytes }
import ./scenes {
  at_each_operation, contents, damage_small_catalogue, flip_bits, large_catalogue, not_intact, play,
  refused, run_around, run_repair, run_set_star, saved_catalogue, set_first_star, set_star_refuses,
  small_catalogue, was_set,
}

test "two repairs at once leave the file mended, and only one of them copies" with scenarios {
  is_cut = each(false, true)
  play(() => {
    sky = small_catalogue()
    damage_small_catalogue(is_cut)
    _ = at_each_operation(
      "repair sky list spare",
      meanwhile: _ => run_repair(),
      check: (first, second) => {
        answers = [first, second else run_repair()]
        expect answers.has(CommandResult { stdout: "copied 44 bytes\nintact\n" })
        expect answers.has(CommandResult { stdout: "copied 0 bytes\nintact\n" })
        expect contents("sky") == sky
      },
    )
  })
}

test "set-star updates the star, the checksum and the manifest, and can be undone" with scenarios {
  play(() => {
    (sky, list) = (large_catalogue(), contents("list"))
    expect run_set_star(0) == was_set(0, "9fb4aae43c0f0b41")
    expect contents("sky") == corrected(sky, 0, new_star_bytes)
      and codec.hex(contents("sky")[8..24]) == new_star
    expect run_command("verify sky").stdout == "intact: 100,003 stars, checksum 9fb4aae43c0f0b41\n"
    expect run_command("locate sky list").stdout == "intact\n"
    expect run_command("index sky fresh").exit_code == 0 and contents("list") == contents("fresh")

    expect run_set_star(0, new_star.upper_ascii()) == was_set(0, "9fb4aae43c0f0b41")
    expect contents("sky") == corrected(sky, 0, new_star_bytes)
      and contents("list") == contents("fresh")

    expect run_set_star(0, "8abf5449d8cd5f2026b00000fb21bd4f") == was_set(0, "3eaaa5ee09a5a96f")
    expect contents("sky") == sky and contents("list") == list
  })
}

test "a star may lie across two blocks" with scenarios {
  play(() => {
    _ = large_catalogue()
    expect run_set_star(4095) == was_set(4095, "f913520a0dcfeec4")
    expect run_command("locate sky list").stdout == "intact\n"
    expect run_command("locate spare list")
      == not_intact("damaged 0..131072\ndamaged 1572864..1600064\n")
  })
}

test "a star may share its block with the checksum" with scenarios {
  play(() => {
    _ = large_catalogue()
    expect run_set_star(100_002) == was_set(100_002, "ec075e4555a17f36")
    expect run_command("verify sky").stdout == "intact: 100,003 stars, checksum ec075e4555a17f36\n"
    expect run_command("locate sky list").stdout == "intact\n"
  })
}

test "set-star keeps a manifest's CRC and block size" with scenarios {
  play(() => {
    expect run_command("make sky --stars 3 --seed 1").exit_code == 0
    write_file("list", Manifest.of(Crc.new(any_crc.crc_32), 20, contents("sky")).save())
    expect run_set_star(1) == was_set(1, "efcf7fe714bdc51c")
    manifest = Manifest.load(contents("list"))
    expect manifest.model == any_crc.crc_32 and manifest.block_size == 20
    expect manifest.checksums == [0x366a_3ce5, 0xd6e5_38f5, 0x9b0d_479c, 0x4996_bd98]
  })
}

test "set-star changes nothing if an operand is wrong" with scenarios {
  play(() => {
    _ = large_catalogue()
    set_star_refuses("sky list 100003 {new_star}", "there's no star 100003")
    set_star_refuses("sky list {1 << 56} {new_star}", "there's no star {1 << 56}")
    for number in ["-1", "1.5", "1,000", "9223372036854775808"] {
      set_star_refuses("sky list {number} {new_star}", "NUMBER")
    }

    for ending in ["", "f", "fff", "ffff", "fg", "+f", "é"] {
      set_star_refuses("sky list 0 {new_star[..30]}{ending}", "must be 32 hex digits")
    }

    set_star_refuses("sky lost 0 {new_star}", "\"lost\": no such file or folder")
    set_star_refuses("lost list 0 {new_star}", "\"lost\": no such file or folder")
    expect read_file_bytes("lost") is none
    set_star_refuses("sky sky 0 {new_star}", "can't be the same file")
    set_star_refuses("sky ./sky 0 {new_star}", "can't be the same file")
    flip_bits("list", [100])
    set_star_refuses("sky list 0 {new_star}", "the manifest is refused: its own checksum is wrong")

    _ = saved_catalogue(0)
    expect run_command("index sky list").exit_code == 0
    set_star_refuses("sky list 0 {new_star}", "there's no star 0")
  })
}

test "set-star refuses a file that isn't the manifest's catalogue" with scenarios {
  play(() => {
    sky = small_catalogue()
    write_file("sky", sky[..63])
    set_star_refuses("sky list 1 {new_star}", "its size doesn't fit a whole number of stars")
    _ = saved_catalogue(4)
    set_star_refuses("sky list 1 {new_star}", "doesn't have the size that its manifest records")
    expect run_command("make sky --stars 3 --seed 1").exit_code == 0
    set_star_refuses("sky list 1 {new_star}", "differs from its manifest in 20..30")
  })
}

test "set-star refuses damage in its own blocks, and leaves other damage to repair" with scenarios {
  at = each(0..64)
  play(() => {
    sky = small_catalogue()
    flip_bits("sky", [at])
    if at < 8 {
      set_star_refuses("sky list 1 {new_star}", "it doesn't begin as a catalogue does")
    } else if 20 <= at < 40 or at >= 50 {
      set_star_refuses("sky list 1 {new_star}", "differs from its manifest in {at / 10 * 10}..")
    } else {
      expect run_set_star(1).exit_code == 0 and run_command("verify sky").exit_code == 1
      expect run_repair() == CommandResult { stdout: "copied 10 bytes\nintact\n" }
      expect contents("sky") == corrected(sky, 1, new_star_bytes)
    }
  })
}

test "a set-star that's stopped can be repaired, and one that has answered lasts" with scenarios {
  // Star 31 lies across two of the disk's sectors, so its write can be torn.
  (block_size, model) = (each(100, 512, 65536), each(crc_64_nvme, any_crc.crc_64_xz))
  play(() => {
    sky = saved_catalogue(70)
    write_file("spare", sky)
    write_file("list", Manifest.of(Crc.new(model), block_size, sky).save())

    if simulate(() => run_set_star(31)).stdout != "" {
      power_loss()
      expect contents("sky") == corrected(sky, 31, new_star_bytes)
      expect run_command("locate sky list").stdout == "intact\n"
    }

    expect run_repair().stdout.ends_with("\nintact\n")
    expect contents("sky") == sky or contents("sky") == corrected(sky, 31, new_star_bytes)
    expect Manifest.load(contents("list")).block_size == block_size
  })
}

test "a stopped set-star can be repaired even if the manifest's CRC misses the new star"
    with scenarios {
  // Adding CRC-32's polynomial leaves its checksum as it was. So the manifest misses either the
  // whole star, or just the half on one side of a sector's end.
  (missed, noticed) = ("410671db01000000", "0100000000000000")
  difference = each(missed + missed, missed + noticed, noticed + missed)
  play(() => {
    sky = saved_catalogue(70)
    write_file("spare", sky)
    write_file("list", Manifest.of(Crc.new(any_crc.crc_32), 100, sky).save())
    var star = codec.from_hex(difference) else panic("that isn't hex")
    for k in 0..16 { star[k] ^= sky[504 + k] }
    expected = corrected(sky, 31, star)

    if simulate(() => run_set_star(31, codec.hex(star))).stdout != "" {
      power_loss()
      expect contents("sky") == expected
      expect contents("list") == Manifest.of(Crc.new(any_crc.crc_32), 100, expected).save()
    }

    expect run_repair().stdout.ends_with("\nintact\n")
    expect contents("sky") == sky or contents("sky") == expected
  })
}

test "set-star doesn't start to write once something else has changed the catalogue"
    with scenarios {
  play(() => {
    sky = small_catalogue()
    outcomes = at_each_operation(
      set_first_star,
      meanwhile: _ => {
        now = contents("sky")
        write_file("sky", now)
        now == sky
      },
      check: (_, was_unwritten) => (was_unwritten == true, contents("sky") != sky),
    )

    // A change only passes before set-star first looks at the file, or just before its first write.
    is_written = outcomes.filter(((was_unwritten, _)) => was_unwritten).map(outcome => outcome.1)
    runs = is_written.chunks_by(flag => flag).filter(run => run[0]).map(run => run.size)
    expect runs[1..] == [1] and is_written.last() == true
  })
}

fn manifest_inode() -> Int? { main_host().run_function(() => io.stat("list")?.inode) }

// Finds which of a command's file operations replaces the manifest.
fn replacing_operation(command: Str) -> Int {
  is_replaced = at_each_operation(
    command,
    meanwhile: _ => manifest_inode(),
    check: (_, seen) => seen == some(manifest_inode()),
  )

  // Operations are numbered from 1, so this is the one before the first that finds it replaced.
  is_replaced.find(true) else panic("the manifest is never replaced")
}

test "a correction isn't lost to a command that overlaps it" with scenarios {
  set_time_limit(120s)  // It indexes the large catalogue once for each file operation.
  (held, other, output) = each(
    (set_first_star, "repair sky list spare", "copied 0 bytes\nintact\n"),
    ("index sky list", set_first_star, "set star 0, checksum 9fb4aae43c0f0b41\n"),
  )
  play(() => {
    _ = large_catalogue()
    (first, second) = run_around(held, replacing_operation(held), _ => run_command(other))
    expect first.exit_code == 0 and second == CommandResult { stdout: output }
    expect run_command("verify sky").stdout == "intact: 100,003 stars, checksum 9fb4aae43c0f0b41\n"
    expect run_command("locate sky list").stdout == "intact\n"
  })
}

// These are the commands that take turns.
const writers: List<Text> = [
  "index sky list --block-size 16",
  "repair sky list spare",
  set_first_star,
]

// Leaves a small catalogue sound, or with work for a repair in a block that no set-star here needs.
fn catalogue_for_writers(is_damaged: Bool) {
  _ = small_catalogue()
  if is_damaged { flip_bits("sky", [35]) }
}

test "any two commands that write end as if they had run one after the other" with scenarios {
  others = [0, 2].map(number => "set-star sky list {number} {"5a".repeat(16)}")
  (first, second, is_damaged) = (each(writers), each(writers + others), each(false, true))
  play(() => {
    catalogue_for_writers(is_damaged)
    check_concurrent(first, second)
  })
}

// Starts a command while something else has the catalogue's turn, and acts during that time.
fn while_waiting(command: Str, meanwhile: fn()) -> CommandResult {
  holder = main_host().run_function(() => io.lock("sky"))
  waiter = start_command(command)
  expect waiter.wait_for_exit(1s) is none
  meanwhile()
  _ = take holder
  exit_code = waiter.wait_for_exit(5s) else panic("its turn never came")
  CommandResult { exit_code, stdout: waiter.stdout(), stderr: waiter.stderr() }
}

test "a repair uses the manifest and the spare that are there when its turn comes" with scenarios {
  play(() => {
    _ = small_catalogue()
    answer = while_waiting("repair sky list spare", () => {
      expect run_command("make spare --stars 4 --seed 1").exit_code == 0
      expect run_command("index spare list").exit_code == 0
    })

    expect answer == CommandResult { stdout: "copied 80 bytes\nintact\n" }
    expect contents("sky") == contents("spare")
  })
}

test "verify, locate and make don't wait for a turn" with scenarios {
  command = each("verify sky", "locate sky list", "make sky --stars 1")
  play(() => {
    _ = small_catalogue()
    _holder = main_host().run_function(() => io.lock("sky"))
    expect start_command(command).wait_for_exit(1s) == 0
  })
}

test "a command that's killed holds up no other" with scenarios {
  command = each(writers)
  play(() => {
    catalogue_for_writers(is_damaged: command.starts_with("repair"))
    _ = at_each_operation(command, meanwhile: sim.kill, check: (_, _) => {
      expect start_command("repair sky list spare").wait_for_exit(1s) == 0
    })
  })
}

// Renames the catalogue to sky.bak, and puts these bytes under its name, if there are any.
fn move_aside(replacement: List<u8>?) {
  main_host().run_function(() => io.rename("sky", "sky.bak"))
  if replacement is some(bytes) { write_file("sky", bytes) }
}

fn was_moved() -> CommandResult {
  refused("the catalogue was moved, removed or replaced meanwhile")
}

test "repair doesn't say intact if a damaged file takes the name after its write" with scenarios {
  set_time_limit(120s)  // It repairs the large catalogue once for each file operation.
  play(() => {
    sky = large_catalogue()
    flip_bits("sky", [100])
    damaged = contents("sky")
    moves = at_each_operation(
      "repair sky list spare",
      meanwhile: _ => {
        is_written = contents("sky") == sky
        if is_written { move_aside(damaged) }
        is_written
      },
      check: (answer, is_moved) => {
        if is_moved == true { expect answer == was_moved() and contents("sky") == damaged }
        is_moved
      },
    )

    expect moves.has(true)
  })
}

test "no command answers for a catalogue whose name has come to mean another file, or none"
    with scenarios {
  (command, is_damaged, is_replaced) = (each(writers), each(false, true), each(true, false))
  play(() => {
    catalogue_for_writers(is_damaged)
    replacement = if is_replaced { some(contents("sky")) } else { none }
    _ = at_each_operation(
      command,
      first: 2,  // The first operation opens the catalogue.
      meanwhile: _ => move_aside(replacement),
      check: (answer, move) => {
        if move is not none {
          expect answer == was_moved() and read_file_bytes("sky") == replacement
        }
      },
    )
  })
}

test "a command changes nothing if the catalogue is moved aside while it waits or reads"
    with scenarios {
  (command, is_waiting, is_replaced) = (each(writers), each(true, false), each(true, false))
  play(() => {
    _ = large_catalogue()
    if command.starts_with("repair") { flip_bits("sky", [100]) }
    (sky, list) = (contents("sky"), contents("list"))
    replacement = if is_replaced { some(sky) } else { none }

    // Each command reads this catalogue in at least 25 pieces before it writes.
    answer = if is_waiting {
      while_waiting(command, () => move_aside(replacement))
    } else {
      run_around(command, 25, _ => move_aside(replacement)).0
    }

    expect answer == was_moved() and read_file_bytes("sky") == replacement
    expect contents("sky.bak") == sky and contents("list") == list
  })
}
