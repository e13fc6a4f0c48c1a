// Uses the package as a caller would, and compares it with someone else's CRCs.
import any_crc { Crc }
import crc as standard
import random

const gzip = Crc.new(any_crc.crc_32)
const iscsi = Crc.new(any_crc.crc_32c)
const xz = Crc.new(any_crc.crc_64_xz)

test "the named models agree with the standard library" (seed: u64, size: u16) {
  var rng = random.new(seed)
  bytes = rng.bytes(size)
  expect gzip.checksum(bytes) == u64(standard.crc32(0, bytes))
  expect iscsi.checksum(bytes) == u64(standard.crc32c(0, bytes))
  expect xz.checksum(bytes) == standard.crc64(0, bytes)
}

test "no flipped bit or short burst of damage goes unnoticed" {
  var rng = random.new(1)
  bytes = rng.bytes(200)
  for at in 0..=bytes.size - 4 {
    for burst in [u32(1) << (at % 32), u32.wrap(rng.next()) | 1, 0xffff_ffff] {
      var damaged = copy bytes
      damaged.store_le32(at, bytes.load_le32(at) ^ burst)
      expect gzip.checksum(damaged) != gzip.checksum(bytes)
      expect xz.checksum(damaged) != xz.checksum(bytes)
    }
  }
}
