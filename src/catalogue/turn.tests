// Tests of how `index`, `repair` and `set-star` take turns.
import file_details
import io
import sim
import server/scenarios {
  CommandResult, check_concurrent, main_host, read_file_bytes, run_command, start_command,
  write_file,
}
import ./samples { new_star }
import ./scenes {
  at_each_operation, contents, damage_small_catalogue, flip_bits, large_catalogue, play, refused,
  run_around, run_repair, set_first_star, small_catalogue, was_set,
}

// These are the commands that take turns.
const writers: List<Text> = [
  "index sky list --block-size 16",
  "repair sky list spare",
  set_first_star,
]

// Leaves a small catalogue sound, or with work for a repair in a block that no set-star here needs.
fn catalogue_for_writers(is_damaged: Bool) {
  _ = small_catalogue()
  if is_damaged { flip_bits("sky", [35]) }
}

// Starts a command while something else has the catalogue's turn, and acts during that time.
fn while_waiting(command: Str, meanwhile: fn()) -> CommandResult {
  holder = main_host().run_function(() => io.lock("sky"))
  waiter = start_command(command)
  expect waiter.wait_for_exit(1s) is none
  meanwhile()
  _ = take holder
  exit_code = waiter.wait_for_exit(5s) else panic("its turn never came")
  CommandResult { exit_code, stdout: waiter.stdout(), stderr: waiter.stderr() }
}

// Commands that overlap

test "any two commands that write end as if they had run one after the other" with scenarios {
  others = [0, 2].map(number => "set-star sky list {number} {"5a".repeat(16)}")
  (first, second, is_damaged) = (each(writers), each(writers + others), each(false, true))
  play(() => {
    catalogue_for_writers(is_damaged)
    check_concurrent(first, second)
  })
}

test "two repairs at once leave the file mended, and only one of them copies" with scenarios {
  is_cut = each(false, true)
  play(() => {
    sky = small_catalogue()
    damage_small_catalogue(is_cut)
    _ = at_each_operation(
      "repair sky list spare",
      meanwhile: _ => run_repair(),
      check: (first, second) => {
        answers = [first, second else run_repair()]
        expect answers.has(CommandResult { stdout: "copied 44 bytes\nintact\n" })
        expect answers.has(CommandResult { stdout: "copied 0 bytes\nintact\n" })
        expect contents("sky") == sky
      },
    )
  })
}

fn manifest_inode() -> Int? { main_host().run_function(() => io.stat("list")?.inode) }

// Finds which of a command's file operations replaces the manifest.
fn replacing_operation(command: Str) -> Int {
  is_replaced = at_each_operation(
    command,
    meanwhile: _ => manifest_inode(),
    check: (_, seen) => seen == some(manifest_inode()),
  )

  // Operations are numbered from 1, so this is the one before the first that finds it replaced.
  is_replaced.find(true) else panic("the manifest is never replaced")
}

test "a correction isn't lost to a command that overlaps it" with scenarios {
  set_time_limit(120s)  // It indexes the large catalogue once for each file operation.
  (held, other, output) = each(
    (set_first_star, "repair sky list spare", "copied 0 bytes\nintact\n"),
    ("index sky list", set_first_star, "set star 0, checksum 9fb4aae43c0f0b41\n"),
  )
  play(() => {
    _ = large_catalogue()
    (first, second) = run_around(held, replacing_operation(held), _ => run_command(other))
    expect first.exit_code == 0 and second == CommandResult { stdout: output }
    expect run_command("verify sky").stdout == "intact: 100,003 stars, checksum 9fb4aae43c0f0b41\n"
    expect run_command("locate sky list").stdout == "intact\n"
  })
}

test "a repair uses the manifest and the spare that are there when its turn comes" with scenarios {
  play(() => {
    _ = small_catalogue()
    answer = while_waiting("repair sky list spare", () => {
      expect run_command("make spare --stars 4 --seed 1").exit_code == 0
      expect run_command("index spare list").exit_code == 0
    })

    expect answer == CommandResult { stdout: "copied 80 bytes\nintact\n" }
    expect contents("sky") == contents("spare")
  })
}

test "verify, locate and make don't wait for a turn" with scenarios {
  command = each("verify sky", "locate sky list", "make sky --stars 1")
  play(() => {
    _ = small_catalogue()
    _holder = main_host().run_function(() => io.lock("sky"))
    expect start_command(command).wait_for_exit(1s) == 0
  })
}

test "only another index may share an index's turn" with scenarios {
  play(() => {
    _ = large_catalogue()
    holder = main_host().run_function(() => io.lock("sky", shared: true))
    indexing = start_command("index sky other")
    expect indexing.wait_for_exit(1s) == 0 and indexing.stdout() == "indexed 25 blocks\n"

    waiters = [start_command("repair sky list spare"), start_command(set_first_star)]
    for waiter in waiters { expect waiter.wait_for_exit(1s) is none }
    _ = take holder
    for waiter in waiters { expect waiter.wait_for_exit(5s) == 0 }
  })
}

test "a command that's killed holds up no other" with scenarios {
  command = each(writers)
  play(() => {
    catalogue_for_writers(is_damaged: command.starts_with("repair"))
    _ = at_each_operation(command, meanwhile: sim.kill, check: (_, _) => {
      expect start_command("repair sky list spare").wait_for_exit(1s) == 0
    })
  })
}

// A catalogue that loses its name

// Renames the catalogue to sky.bak, and puts these bytes under its name, if there are any.
fn move_aside(replacement: List<u8>?) {
  main_host().run_function(() => io.rename("sky", "sky.bak"))
  if replacement is some(bytes) { write_file("sky", bytes) }
}

fn was_moved() -> CommandResult {
  refused("the catalogue was moved, removed or replaced meanwhile")
}

test "no command answers for a catalogue whose name has come to mean another file, or none"
    with scenarios {
  (command, is_damaged, is_replaced) = (each(writers), each(false, true), each(true, false))
  play(() => {
    catalogue_for_writers(is_damaged)
    replacement = if is_replaced { some(contents("sky")) } else { none }
    _ = at_each_operation(
      command,
      first: 2,  // The first operation opens the catalogue.
      meanwhile: _ => move_aside(replacement),
      check: (answer, move) => {
        if move is not none {
          expect answer == was_moved() and read_file_bytes("sky") == replacement
        }
      },
    )
  })
}

test "a command changes nothing if the catalogue is moved aside while it waits or reads"
    with scenarios {
  (command, is_waiting, is_replaced) = (each(writers), each(true, false), each(true, false))
  play(() => {
    _ = large_catalogue()
    if command.starts_with("repair") { flip_bits("sky", [100]) }
    (sky, list) = (contents("sky"), contents("list"))
    replacement = if is_replaced { some(sky) } else { none }

    // Each command reads this catalogue in at least 25 pieces before it writes.
    answer = if is_waiting {
      while_waiting(command, () => move_aside(replacement))
    } else {
      run_around(command, 25, _ => move_aside(replacement)).0
    }

    expect answer == was_moved() and read_file_bytes("sky") == replacement
    expect contents("sky.bak") == sky and contents("list") == list
  })
}

test "repair doesn't say intact if a damaged file takes the name after its write" with scenarios {
  set_time_limit(120s)  // It repairs the large catalogue once for each file operation.
  play(() => {
    sky = large_catalogue()
    flip_bits("sky", [100])
    damaged = contents("sky")
    moves = at_each_operation(
      "repair sky list spare",
      meanwhile: _ => {
        is_written = contents("sky") == sky
        if is_written { move_aside(damaged) }
        is_written
      },
      check: (answer, is_moved) => {
        if is_moved == true { expect answer == was_moved() and contents("sky") == damaged }
        is_moved
      },
    )

    expect moves.has(true)
  })
}

test "index's refusal to save over a catalogue comes before its look at the name" with scenarios {
  play(() => {
    sky = small_catalogue()
    expect while_waiting("index sky sky.bak", () => move_aside(sky))
      == refused("the manifest can't be saved over a catalogue")
    for command in ["repair sky sky.bak spare", "set-star sky sky.bak 0 {new_star}"] {
      expect while_waiting(command, () => move_aside(sky)) == was_moved()
    }
  })
}

// Symbolic links

fn point(link: Path, target: Path) {
  main_host().run_function(() => {
    if io.exists(link) { io.remove(link) }
    file_details.make_symlink(target, link)
  })
}

fn target_of(link: Path) -> List<u8> {
  main_host().run_function(() => file_details.link_target(link))
}

test "a link that's pointed elsewhere during the wait counts as a move" with scenarios {
  command = each("index link list", "repair link list spare", "set-star link list 0 {new_star}")
  play(() => {
    (sky, list) = (large_catalogue(), contents("list"))
    point("link", "sky")
    expect while_waiting(command, () => point("link", "spare")) == was_moved()
    expect contents("sky") == sky and contents("spare") == sky and contents("list") == list
  })
}

test "set-star works through links, and leaves them as links" with scenarios {
  play(() => {
    _ = large_catalogue()
    point("link", "sky")
    point("list-link", "list")
    expect run_command("set-star link list-link 0 {new_star}") == was_set(0, "9fb4aae43c0f0b41")
    expect target_of("link") == "sky".bytes and target_of("list-link") == "list".bytes
    expect run_command("locate sky list") == CommandResult { stdout: "intact\n" }
  })
}
