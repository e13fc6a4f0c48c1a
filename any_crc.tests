import random
import sim
import ./tests/models { AnyModel, each_shape_of_crc, panics }
import ./tests/reference { bit_at_a_time, published }

const narrow = Model {
  width: 5,
  polynomial: 0x1f,
  initial: 0x1f,
  reflect_input: false,
  reflect_output: false,
  final_mask: 0x1f,
}

test "a model is refused if its width is out of range" {
  width = each(Int.min_value(), -1, 0, 65, 82, Int.max_value())
  expect Crc.new(Model { ..narrow, width }) fails :width_out_of_range
}

test "a model is refused if one of its numbers is too wide" {
  expect Crc.new(narrow) succeeds
  expect Crc.new(Model { ..narrow, polynomial: 0x20 }) fails :polynomial_too_wide
  expect Crc.new(Model { ..narrow, initial: 0x20 }) fails :initial_too_wide
  expect Crc.new(Model { ..narrow, final_mask: 0x20 }) fails :final_mask_too_wide
}

test "standard CRCs give their published checksums" {
  for (model, checksum) in published() { expect Crc.new(model).checksum("123456789") == checksum }
}

test "a checksum equals the bit-at-a-time one" (model: AnyModel, bytes: List<u8>) {
  crc = model.crc()
  expect crc.checksum(bytes) == bit_at_a_time(crc.model, bytes)
}

test "every width and bit order equals the bit-at-a-time checksum at every short length" {
  var rng = random.new(1)
  crc = each_shape_of_crc(edit rng)
  bytes = rng.bytes(264)  // This is past four rows, so rows, words and bytes meet in every way.
  for size in 0..=bytes.size {
    expect crc.checksum(bytes[..size]) == bit_at_a_time(crc.model, bytes[..size])
  }
}

test "every width and bit order equals the bit-at-a-time checksum around the ends of tiles" {
  var rng = random.new(8)
  crc = each_shape_of_crc(edit rng)
  bytes = rng.bytes(1600)
  for size in [511, 512, 513, 519, 575, 576, 577, 1023, 1024, 1025, 1100, 1536, 1600] {
    expect crc.checksum(bytes[..size]) == bit_at_a_time(crc.model, bytes[..size])
  }
}

test "long input equals the bit-at-a-time checksum" (model: AnyModel, seed: u64, size: u16) {
  var rng = random.new(seed)
  crc = model.crc()
  bytes = rng.bytes(size)
  expect crc.checksum(bytes) == bit_at_a_time(crc.model, bytes)
}

test "polynomials with no terms, one term or all terms work like any other" {
  var rng = random.new(2)
  width = each(1, 2, 7, 8, 9, 63, 64)
  ones = u64.max_value()
  reflect = each(false, true)
  crc = AnyModel {
    width,
    polynomial: each(0, 1, u64(1) << (width - 1), ones),
    initial: ones,
    reflect_input: reflect,
    reflect_output: reflect,
    final_mask: 0,
  }.crc()

  bytes = rng.bytes(each(150, 1300))
  whole = bit_at_a_time(crc.model, bytes)
  expect crc.checksum(bytes) == whole
  expect crc.combine(crc.checksum(bytes[..39]), crc.checksum(bytes[39..]), bytes.size - 39) == whole
}

test "updating piece by piece gives the checksum of the whole" (
  model: AnyModel,
  pieces: List<List<u8>>,
) {
  crc = model.crc()
  var checksum = crc.checksum([])
  for piece in pieces { checksum = crc.update(checksum, piece) }
  expect checksum == bit_at_a_time(crc.model, pieces.flatten())
}

test "combining the pieces' checksums gives that of the whole" (
  model: AnyModel,
  pieces: List<List<u8>>,
) {
  crc = model.crc()
  whole = bit_at_a_time(crc.model, pieces.flatten())

  var from_left = crc.checksum([])
  for piece in pieces {
    from_left = crc.combine(from_left, crc.checksum(piece), piece.size)
  }

  expect from_left == whole

  var from_right = crc.checksum([]), size = 0
  for piece in reverse pieces {
    from_right = crc.combine(crc.checksum(piece), from_right, size)
    size += piece.size
  }

  expect from_right == whole
}

test "every width and bit order can be resumed or combined at every cut, even at either end" {
  var rng = random.new(3)
  crc = each_shape_of_crc(edit rng)
  bytes = rng.bytes(100)
  whole = bit_at_a_time(crc.model, bytes)
  for cut in 0..=bytes.size {
    (first, rest) = (crc.checksum(bytes[..cut]), bytes[cut..])
    expect crc.update(first, rest) == whole
    expect crc.combine(first, crc.checksum(rest), rest.size) == whole
  }
}

fn three_checksums(crc: Crc, edit rng: random.Rng) -> (u64, u64, u64) {
  (crc.checksum(rng.bytes(8)), crc.checksum(rng.bytes(8)), crc.checksum(rng.bytes(8)))
}

// No such data could be scanned. But if combining is right for one length, and joining two pieces
// of that length first makes no difference, then it's right for twice the length. This also
// wouldn't finish if combining took time in proportion to the length.
test "combining is right for every power of two up to the largest size" {
  var rng = random.new(4)
  crc = each_shape_of_crc(edit rng)
  for k in 0..56 {
    (a, b, c) = three_checksums(crc, edit rng)
    size = 1 << k
    expect crc.combine(crc.combine(a, b, size), c, size)
      == crc.combine(a, crc.combine(b, c, size), 2 * size)
  }
}

// Each of these sizes has a power of its own, so this ties each to the one before it.
test "combining is right for every digit in every place of a size, in base 32" {
  var rng = random.new(7)
  crc = each_shape_of_crc(edit rng)
  (a, b, c) = three_checksums(crc, edit rng)
  for place in 0..11 {
    unit = 1 << (5 * place)
    for digit in 1..32 {
      expect crc.combine(crc.combine(a, b, digit * unit), c, unit)
        == crc.combine(a, crc.combine(b, c, unit), (digit + 1) * unit)
    }
  }
}

test "huge uneven pieces combine the same in either grouping" (model: AnyModel, seed: u64) {
  var rng = random.new(seed)
  crc = model.crc()
  (a, b, c) = three_checksums(crc, edit rng)
  (b_size, c_size) = (rng.below(1 << 55), rng.below(1 << 55))
  expect crc.combine(crc.combine(a, b, b_size), c, c_size)
    == crc.combine(a, crc.combine(b, c, c_size), b_size + c_size)
}

test "shares of any size and number give the checksum of the whole" {
  var rng = random.new(5)
  crc = each_shape_of_crc(edit rng)
  bytes = rng.bytes(max_shares)
  for size in [0, 1, 100, max_shares] {
    whole = bit_at_a_time(crc.model, bytes[..size])
    for share_size in [1, 7, 64, 99, 100, 1000] {
      expect crc.checksum_in_shares(bytes[..size], share_size) == whole
    }
  }
}

test "a parallel checksum equals a serial one on either side of each threshold" {
  set_time_limit(120s)  // It runs 128 MiB through emulated vectors.
  var rng = random.new(6)
  crc = Crc.new(Model { ..narrow, width: 61, polynomial: rng.next() >> 3 })
  most = max_shares * min_share_size
  bytes = rng.bytes(most + 1)
  for size in [0, 1, min_share_size, min_share_size + 1, 3 * min_share_size - 1, most, most + 1] {
    expect crc.parallel_checksum(bytes[..size]) == crc.checksum(bytes[..size])
  }
}

test "a number is in range only if it fits the width" {
  expect Crc.new(narrow).is_in_range(0x1f)
  expect not Crc.new(narrow).is_in_range(0x20)
  expect Crc.new(Model { ..narrow, width: 64 }).is_in_range(u64.max_value())
}

test "a checksum with a bit beyond the width is refused, and not cut down" {
  width = each(1, 5, 8, 32, 63)
  crc = AnyModel {
    width,
    polynomial: 1,
    initial: 0,
    reflect_input: each(false, true),
    reflect_output: false,
    final_mask: 0,
  }.crc()

  too_wide = u64(1) << each(width, 63)
  sim.allow_panics(3)
  expect panics(() => crc.update(too_wide, "1"))
  expect panics(() => crc.combine(too_wide, 0, 1))
  expect panics(() => crc.combine(0, too_wide, 1))
}

// No such stream could be scanned, so this starts near its end.
test "an indexer refuses a piece that takes it past the largest size" {
  crc = Crc.new(crc_32)
  var indexer = Indexer { crc, block_size: 1 << 60, size: (1 << 56) - 1, checksums: [0] }
  expect indexer.add("12") fails :data_too_large
  indexer.add("1")
  expect indexer.finish().data_size == 1 << 56
}
