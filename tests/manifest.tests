import any_crc { ByteRange, Crc, Manifest, Model }
import random
import sim
import ./models { AnyModel, SmallBlockSize, digits_manifest, each_shape_of_crc, panics, xmodem }
import ./reference { bit_at_a_time, block_checksums }

test "a manifest has each block's checksum, and gives that of the whole" {
  manifest = digits_manifest()
  expect manifest.model == any_crc.crc_32 and manifest.block_size == 4 and manifest.data_size == 9
  expect manifest.checksums == [0x9be3_e0a3, 0x7e52_5607, 0x8d07_6785]
  expect manifest.block(1) == ByteRange { start: 4, end: 8 }
  expect manifest.block(2) == ByteRange { start: 8, end: 9 }
  expect manifest.whole_checksum() == 0xcbf4_3926
}

test "asking for a block that isn't there panics" {
  manifest = digits_manifest()
  sim.allow_panics(1)
  expect panics(() => manifest.block(3))
}

test "a block size under 1 is refused" {
  block_size = each(0, -1, Int.min_value())
  expect Manifest.of(Crc.new(xmodem), block_size, each("", "1")) fails :block_size_out_of_range
}

test "a block may be far larger than the data" {
  manifest = Manifest.of(Crc.new(any_crc.crc_32), each(9, 10, Int.max_value()), "123456789")
  expect manifest.checksums == [0xcbf4_3926] and manifest.whole_checksum() == 0xcbf4_3926
}

test "empty data has no blocks, but has a checksum" {
  manifest = Manifest.of(Crc.new(Model { ..xmodem, initial: 0xffff }), 4, [])
  expect manifest.checksums.is_empty() and manifest.whole_checksum() == 0xffff
}

test "a manifest's checksums equal the bit-at-a-time ones" (
  model: AnyModel,
  block_size: SmallBlockSize,
  bytes: List<u8>,
) {
  crc = model.crc()
  manifest = Manifest.of(crc, block_size, bytes)
  expect manifest.checksums == block_checksums(crc.model, block_size, bytes)
  expect manifest.whole_checksum() == bit_at_a_time(crc.model, bytes)
}

test "blocks that are long enough for lanes or shares have the bit-at-a-time checksums" {
  var rng = random.new(1)
  (crc, bytes) = (Crc.new(any_crc.crc_64_xz), rng.bytes(300_000))
  block_size = each(513, 65_536, 200_001)
  manifest = Manifest.of(crc, block_size, bytes)
  expect manifest.checksums == block_checksums(crc.model, block_size, bytes)
  expect manifest.whole_checksum() == bit_at_a_time(crc.model, bytes)
}

test "a block's checksum is accepted exactly if some data of its size has it" {
  set_time_limit(120s)  // Most of its cases try 65,536 blocks.
  var rng = random.new(2)
  (width, size) = each((1, 1), (5, 1), (8, 1), (9, 1), (10, 2), (10, 7), (10, 8), (10, 9))
  (reflect_input, reflect_output) = each((false, false), (true, true), (true, false))
  crc = AnyModel {
    width,
    polynomial: each(0, 0x233, 0x2ac),
    initial: rng.next() | 1,
    reflect_input,
    reflect_output,
    final_mask: rng.next(),
  }.crc()

  // For these widths, varying the last two bytes gives every checksum that there is.
  var block = List<u8>.filled(size, 0), possible = Set<u64>()
  for number in 0..1 << (8 * min(size, 2)) {
    if size > 1 { block[size - 2] = u8(number >> 8) }
    block[size - 1] = u8.wrap(number)
    possible.add(crc.checksum(block))
  }

  for number in 0..=1 << width {
    if possible.has(u64(number)) {
      expect Manifest.from_checksums(crc.model, size, size, [u64(number)]) succeeds
    } else {
      expect Manifest.from_checksums(crc.model, size, size, [
        u64(number),
      ]) fails :impossible_checksum
    }
  }
}

test "the true checksums of short blocks are accepted, for every width and bit order" {
  var rng = random.new(3)
  crc = each_shape_of_crc(edit rng)
  for block_size in 1..=9 {
    manifest = Manifest.of(crc, block_size, rng.bytes(50))
    expect Manifest.from_checksums(crc.model, block_size, 50, manifest.checksums) == manifest
  }
}
