// The demo's command line. `make` and `verify` are in stars.stet, with the catalogue's format, and
// each other command is in the module of its own name. Its tests are beside it, and are helped by
// scenes.tests and samples.tests. refusal.stet has the reasons for exiting with 2, and turn.stet
// says how commands keep out of each other's way.
import any_crc { BlockSize, Report }
import cli
import io
import ./index { Indexing, index }
import ./locate { locate }
import ./repair { repair }
import ./set_star { set_star }
import ./stars

// Makes star catalogues, and checks that they have survived on disk.
type Command =
  | make(file: cli.File, Make)  // save a catalogue of made-up stars
  | verify(file: cli.File)  // exit with 0 if it's intact, or 1 if it's damaged
  | index(file: cli.File, manifest: cli.File, Index)  // save each block's checksum
  | locate(file: cli.File, manifest: cli.File)  // list the damaged ranges of bytes
  | repair(file: cli.File, manifest: cli.File, spare: cli.File)  // copy those from a spare
  | set_star(file: cli.File, manifest: cli.File, number: Size, hex: stars.Star)  // correct a star

data Make {
  stars: Size = 67_108_864,  // how many, at 16 bytes each
  seed: Int = 0,             // chooses the stars
}

data Index {
  block_size: BlockSize = 65536,  // in bytes
}

Command is cli.Cli
Make is cli.Cli
Index is cli.Cli

fn main() -> u8 {
  command = cli.read<Command>("catalogue") catch e { return cli.report(e) }
  run(command) catch e { io.report(2, "catalogue: {e}") }
}

fn run(command: Command) -> u8 {
  match command {
    :make(file, options) => {
      checksum = stars.make(file.path(), options.stars, options.seed)
      Console.print("saved {options.stars.with_noun("star", "stars")}, checksum {checksum.hex(16)}")
      0
    }
    :verify(file) => match stars.verify(file.path()) {
      :intact(star_count, checksum) => {
        Console.print(
          "intact: {star_count.with_noun("star", "stars")}, checksum {checksum.hex(16)}"
        )
        0
      }
      :damaged(damage) => print_damage(damage)
    }
    :index(file, manifest, options) =>
      print_indexing(index(file.path(), manifest.path(), options.block_size))
    :locate(file, manifest) => print_report(locate(file.path(), manifest.path()))
    :repair(file, manifest, spare) => {
      done = repair(file.path(), manifest.path(), spare.path())
      Console.print("copied {done.copied} bytes")
      print_report(done.report)
    }
    :set_star(file, manifest, number, star) => {
      checksum = set_star(file.path(), manifest.path(), number, star)

      // Unlike a print, this fails if the line is lost, so that the exit code is 2.
      io.write_stdout("set star {number}, checksum {checksum.hex(16)}\n")
      0
    }
  }
}

fn print_indexing(indexing: Indexing) -> u8 {
  match indexing {
    :indexed(manifest) => {
      Console.print("indexed {manifest.checksums.size} blocks")
      0
    }
    :damaged(damage) => print_damage(damage)
  }
}

fn print_damage(damage: stars.Damage) -> u8 {
  Console.print("DAMAGED: {damage}")
  1
}

fn print_report(report: Report) -> u8 {
  if report.is_intact() {
    Console.print("intact")
    return 0
  }

  for range in report.damaged { Console.print("damaged {range.start}..{range.end}") }
  if report.surplus > 0 { Console.print("surplus {report.surplus}") }
  1
}
