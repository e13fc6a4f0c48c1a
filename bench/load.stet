// The load that the package is tuned on. It prints the best time of each part, over a few rounds:
//
//     tmp/catalogue make tmp/sky
//     stet build bench/load.stet -o tmp/load && tmp/load tmp/sky
import any_crc { Crc, Model }
import io
import random
import /src/catalogue/stars

const rounds = 3
const verifications = 10
const piece_size = 64 << 10
const star_size = 16
const max_run = 512

type Way = one_core | all_cores | stream | runs

fn main() {
  [argument] = Env.args() else panic("give the path of a catalogue")
  path: Path = "{argument}"
  catalogue = io.read(path)

  var best = Map<Text, Duration>()
  for _ in 0..rounds {
    for (name, model) in models() {
      crc = Crc.new(model)
      checksums =
        Way.all.map(way => time(edit best, "{name} {way.name}", () => check(crc, catalogue, way)))
      if checksums.any(checksum => checksum != checksums[0]) { panic("{name}: the ways disagree") }
    }

    time(edit best, "verify the file {verifications} times", () => {
      for _ in 0..verifications {
        if stars.verify(path) is not :intact(_, _) { panic("the catalogue is damaged") }
      }
    })
  }

  var total = 0s
  for name, took in best {
    Console.print("{name.pad_end(28)} {took.ms()} ms")
    total += took
  }

  Console.print("{"a whole round".pad_end(28)} {total.ms()} ms")
}

fn models() -> List<(Text, Model)> {
  [
    ("CRC-64/XZ", any_crc.crc_64_xz),
    ("CRC-32", any_crc.crc_32),
    ("CRC-21/CAN-FD", highest_bit_first(21, 0x10_2899)),
    ("CRC-7/MMC", highest_bit_first(7, 0x09)),
  ]
}

fn highest_bit_first(width: Int, polynomial: u64) -> Model {
  Model {
    width,
    polynomial,
    initial: 0,
    reflect_input: false,
    reflect_output: false,
    final_mask: 0,
  }
}

fn check(crc: Crc, catalogue: [u8], way: Way) -> u64 {
  match way {
    :one_core => crc.checksum(catalogue)
    :all_cores => crc.parallel_checksum(catalogue)
    :stream => {
      var checksum = crc.checksum([])
      for piece in catalogue.chunks(piece_size) { checksum = crc.update(checksum, piece) }
      checksum
    }
    :runs => {
      var rng = random.new(1), checksum = crc.checksum([]), at: Size = 0
      while at < catalogue.size {
        run = catalogue[at..].first_items(star_size * (1 + rng.below(max_run)))
        checksum = crc.combine(checksum, crc.checksum(run), run.size)
        at += run.size
      }

      checksum
    }
  }
}

fn time<T: Owned, E>(edit best: Map<Text, Duration>, name: Str, f: fn() -> T fails E) -> T {
  start = Clock.monotonic()
  result = f()
  took = Clock.monotonic() - start
  best[name] = min(best.get(name) else took, took)
  result
}
