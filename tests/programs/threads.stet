// A test runs a parallel loop in order, so this program checks a gigabyte on real threads, against
// the standard library's CRCs.
import any_crc { Crc, Model }
import crc as standard
import random

fn main() {
  var rng = random.new(1)
  bytes = rng.bytes((1 << 30) + 12_345)

  xz = Crc.new(any_crc.crc_64_xz)
  if xz.parallel_checksum(bytes) != standard.crc64(0, bytes) { panic("CRC-64/XZ differs") }

  odd = Crc.new(Model {
    width: 21,
    polynomial: 0x10_2899,
    initial: 0x1_2345,
    reflect_input: false,
    reflect_output: false,
    final_mask: 0,
  })

  expected = standard.HighCrc.of(0x10_2899, 21).update_raw(0x1_2345, bytes)
  if odd.parallel_checksum(bytes) != u64(expected) { panic("the 21-bit CRC differs") }
}
