import cli
import io
import ./stars

// Makes star catalogues, and checks that they have survived on disk.
type Command =
  | make(file: cli.File, Make)  // save a catalogue of made-up stars
  | verify(file: cli.File)      // exit with 0 if it's intact, or 1 if it's damaged

data Make {
  stars: Size = 67_108_864,  // how many, at 16 bytes each
  seed: Int = 0,             // chooses the stars
}

Command is cli.Cli
Make is cli.Cli

fn main() -> u8 {
  command = cli.read<Command>("catalogue") catch e { return cli.report(e) }
  run(command) catch e { io.report(2, "catalogue: {e}") }
}

fn run(command: Command) -> u8 {
  match command {
    :make(file, options) => {
      checksum = stars.make(file.path(), options.stars, options.seed)
      Console.print("saved {options.stars.with_noun("star", "stars")}, checksum {checksum.hex(16)}")
      0
    }
    :verify(file) => match stars.verify(file.path()) {
      :intact(star_count, checksum) => {
        Console.print(
          "intact: {star_count.with_noun("star", "stars")}, checksum {checksum.hex(16)}"
        )
        0
      }
      :damaged(damage) => {
        Console.print("DAMAGED: {damage}")
        1
      }
    }
  }
}
