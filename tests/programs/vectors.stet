// Checks every width and bit order against the standard library's CRCs. With the highest bit first,
// those stop at 32 bits, so wider ones are checked against the bit-at-a-time calculation. So are
// the published models, such as CRC-64/ECMA-182.
import any_crc { Crc, Model }
import crc as standard
import random
import /tests/reference { bit_at_a_time, published }

fn main() {
  var rng = random.new(1)
  bytes = rng.bytes(100_000)
  for width in 1..=64 {
    padding = 64 - width
    model = Model {
      width,
      polynomial: rng.next() >> padding,
      initial: rng.next() >> padding,
      reflect_input: true,
      reflect_output: true,
      final_mask: 0,
    }

    low = standard.Crc64.of(model.polynomial.reverse_bits() >> padding)
    compare(model, bytes, piece => low.update_raw(model.initial.reverse_bits() >> padding, piece))

    unreflected = Model { ..model, reflect_input: false, reflect_output: false }
    if width <= 32 {
      high = standard.HighCrc.of(u32(model.polynomial), width)
      compare(unreflected, bytes, piece => u64(high.update_raw(u32(model.initial), piece)))
    } else {
      compare(unreflected, bytes, piece => bit_at_a_time(unreflected, piece))
    }
  }

  for (model, _) in published() { compare(model, bytes, piece => bit_at_a_time(model, piece)) }
}

// Tries every size up to four of the scanner's tiles, from starts of every alignment, and a long
// one.
fn compare(model: Model, bytes: [u8], expected: fn([u8]) -> u64) {
  crc = Crc.new(model, always_use_vectors: true)
  for size in 0..=2048 {
    piece = bytes[size % 67..][..size]
    if crc.checksum(piece) != expected(piece) { panic("{model} differs on {size} bytes") }
  }

  if crc.checksum(bytes) != expected(bytes) { panic("{model} differs on the whole") }
}
