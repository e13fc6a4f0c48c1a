// Checks every width against the standard library's CRCs. Those go up to 64 bits with the lowest
// bit first, and 32 with the highest.
import any_crc { Crc, Model }
import crc as standard
import random

fn main() {
  var rng = random.new(1)
  bytes = rng.bytes(100_000)
  for width in 1..=64 {
    padding = 64 - width
    model = Model {
      width,
      polynomial: rng.next() >> padding,
      initial: rng.next() >> padding,
      reflect_input: true,
      reflect_output: true,
      final_mask: 0,
    }

    low = standard.Crc64.of(model.polynomial.reverse_bits() >> padding)
    compare(model, bytes, piece => low.update_raw(model.initial.reverse_bits() >> padding, piece))
    if width > 32 { continue }

    high = standard.HighCrc.of(u32(model.polynomial), width)
    unreflected = Model { ..model, reflect_input: false, reflect_output: false }
    compare(unreflected, bytes, piece => u64(high.update_raw(u32(model.initial), piece)))
  }
}

// Tries every size up to four of the scanner's blocks, from starts of every alignment, and a long
// one.
fn compare(model: Model, bytes: [u8], expected: fn([u8]) -> u64) {
  crc = Crc.new(model)
  for size in 0..=2048 {
    piece = bytes[size % 67..][..size]
    if crc.checksum(piece) != expected(piece) { panic("{model} differs on {size} bytes") }
  }

  if crc.checksum(bytes) != expected(bytes) { panic("{model} differs on the whole") }
}
