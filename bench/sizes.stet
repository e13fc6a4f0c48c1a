// Times what bench/load.stet leaves out: building the tables, combining, and input that's small,
// cached or scattered. Build it with `stet build bench/sizes.stet -o tmp/sizes`.
import any_crc { Crc, Model }
import random

fn main() {
  var rng = random.new(1)
  bytes = rng.bytes(1 << 30)
  odd = Model {
    width: 12,
    polynomial: 0x80f,
    initial: 0,
    reflect_input: false,
    reflect_output: true,
    final_mask: 0,
  }

  for model in [any_crc.crc_64_xz, any_crc.crc_32, odd] {
    Console.print("{model.width} bits")
    crc = Crc.new(model)
    time("new", 200, (last, _) => Crc.new(Model { ..model, initial: last }).checksum("1"))
    time("combine 5,000", 100_000, (last, _) => crc.combine(last, 1, 5000))
    time("combine 2^56 - 1", 10_000, (last, _) => crc.combine(last, 1, (1 << 56) - 1))
    for size in [1, 8, 31, 64, 128, 200, 300, 400, 511, 512, 600, 1500, 4096, 65_536] {
      time("update {size}", 10_000_000 / (size + 50), (last, _) => crc.update(last, bytes[..size]))
    }

    for size in [1500, 4096, 65_536] {
      time("scattered {size}", 100_000_000 / size, (last, _) => {
        crc.update(last, bytes[rng.below(bytes.size - size)..][..size])
      })
    }

    for size in [200_000, 500_000, 2_000_000] {
      time("parallel {size}", 200, (last, k) => last ^ crc.parallel_checksum(bytes[k..k + size]))
    }
  }
}

// Prints the best time for a call of `f`, which is given its last result and the call's number.
fn time<E>(name: Str, calls: Int, f: fn(u64, Size) -> u64 fails E) {
  var best = 1h, last: u64 = 0
  for _ in 0..5 {
    start = Clock.monotonic()
    for k in 0..calls { last = f(last, k) }
    best = min(best, Clock.monotonic() - start)
  }

  nanoseconds = F64(best.micros()) * 1000.0 / F64(calls)
  Console.print("  {name.pad_end(18)} {nanoseconds.to_fixed(1).pad_start(9)} ns  {last.hex(16)}")
}
