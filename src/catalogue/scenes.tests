// Helpers for *scenes*, which are tests that run the demo's commands on a simulated machine. Their
// catalogue is named sky, its manifest list, and its copy spare.
import sim
import server/scenarios { CommandResult, read_file_bytes, run_command, wait, write_file }
import ./main
import ./samples { new_star }

pub fn play(scene: fn()) { scenarios.run(main.main, autostart: false, scene) }

// Files

pub fn contents(name: Str) -> List<u8> { read_file_bytes(name) else panic("{name} is missing") }

pub fn flip_bits(name: Str, positions: [Int]) {
  var bytes = contents(name)
  for at in positions { bytes[at] ^= 1 }
  write_file(name, bytes)
}

pub fn saved_catalogue(star_count: Size) -> List<u8> {
  expect run_command("make sky --stars {star_count}").exit_code == 0
  contents("sky")
}

// Saves a catalogue of 25 blocks as sky, with its manifest as list and a copy as spare.
pub fn large_catalogue() -> List<u8> {
  expect run_command("make sky --stars 100003 --seed -7").exit_code == 0
  expect run_command("index sky list") == CommandResult { stdout: "indexed 25 blocks\n" }
  write_file("spare", contents("sky"))
  contents("sky")
}

// Does the same with 64 bytes, in blocks of 10.
pub fn small_catalogue() -> List<u8> {
  write_file("spare", saved_catalogue(3))
  expect run_command("index sky list --block-size 10").stdout == "indexed 7 blocks\n"
  contents("sky")
}

// Leaves only the blocks at 0 and 20 sound, and the file either cut short or too long.
pub fn damage_small_catalogue(is_cut: Bool) {
  flip_bits("sky", [15, 35, 45, 55, 63])
  write_file("sky", if is_cut { copy contents("sky")[..37] } else { contents("sky") + [1, 2] })
}

// Commands

pub fn run_verify_on(bytes: [u8]) -> CommandResult {
  write_file("sky", bytes)
  run_command("verify sky")
}

pub fn run_repair() -> CommandResult { run_command("repair sky list spare") }

pub const set_first_star = "set-star sky list 0 {new_star}"

pub fn run_set_star(number: Int, hex: Str = new_star) -> CommandResult {
  run_command("set-star sky list {number} {hex}")
}

// Runs set-star, and expects it to exit with 2 and leave both files alone.
pub fn set_star_refuses(operands: Str, reason: Str) {
  (sky, list) = (contents("sky"), contents("list"))
  answer = run_command("set-star {operands}")
  expect answer.exit_code == 2 and answer.stdout == "" and answer.stderr.contains(reason)
  expect contents("sky") == sky and contents("list") == list
}

// Answers

pub fn refused(message: Str) -> CommandResult {
  CommandResult { exit_code: 2, stderr: "catalogue: {message}\n" }
}

pub fn not_intact(lines: Str) -> CommandResult { CommandResult { exit_code: 1, stdout: lines } }

pub fn was_set(number: Int, checksum: Str) -> CommandResult {
  CommandResult { stdout: "set star {number}, checksum {checksum}\n" }
}

// Acting in the middle of a command

// Runs a command, and does something else just before its nth file operation, if it has that many.
// `meanwhile` is given the command's process, in the form that `sim.kill` takes.
pub fn run_around<T: Owned>(
  command: Str,
  operation: Int,
  meanwhile: concurrent fn(Int) -> T,
) -> (CommandResult, T?) {
  sim.pause_at_file_operation(
    operation,
    5s,
    () => run_command(command),
    process => {
      wait(1s)  // This gives any change a modification time of its own.
      meanwhile(process)
    },
  )
}

// Does that at each of the command's file operations in turn, and then runs it once undisturbed.
// After each run, it calls `check` with both results and puts the three files back. Returns what
// each check returned.
pub fn at_each_operation<T: Owned, R: Owned>(
  command: Str,
  first: Int = 1,
  meanwhile: concurrent fn(Int) -> T,
  check: fn(CommandResult, T?) -> R,
) -> List<R> {
  files = ["sky", "list", "spare"].map(name => (name, contents(name)))
  var results = List<R>()
  loop {
    (answer, outcome) = run_around(command, first + results.size, meanwhile)
    results.push(check(answer, outcome))
    for (name, bytes) in files { write_file(name, bytes) }
    if outcome is none { break }
  }

  expect results.size > 1
  results
}
