// Why `is_possible` never refuses a checksum that some data really has.
part of any_crc

spec fn are_possible(
  checksums: [u64],
  model: Model,
  block_size: BlockSize,
  data_size: Int,
) -> Bool {
  require 1 <= model.width <= 64

  every k in 0..checksums.size {
    could_be(
      model,
      checksums[k],
      block_start(block_size, data_size, k + 1) - block_start(block_size, data_size, k),
    )
  }
}

spec fn could_be(model: Model, checksum: u64, size: Int) -> Bool {
  opaque

  require 1 <= model.width <= 64

  rest = additions(model, remainder_behind(model, checksum), 8 * size)
  fits(checksum, model.width)
    and ((8 * size >= model.width and model.polynomial & 1 == 1)
      or reduced(rest, aligned(model, model.polynomial), 8 * size) == 0)
}

// Returns what `count` bits of data must have added, if they left this remainder.
spec fn additions(model: Model, remainder: u64, count: Int) -> u64 {
  require 1 <= model.width <= 64

  aligned(model, remainder) ^ moved_up(aligned(model, model.initial), count)
}

spec fn moved_up(bits: u64, count: Int) -> u64 {
  if 0 <= count < 64 { bits <<% count } else { 0 }
}

// Returns what's left once `count` additions have been taken away, of which `added` is the latest.
spec fn reduced(rest: u64, added: u64, count: Int) -> u64 {
  if count <= 0 { rest } else { reduced(without_latest(rest, added), added <<% 1, count - 1) }
}

spec fn without_latest(rest: u64, added: u64) -> u64 {
  if rest & lowest_one(added) != 0 { rest ^ added } else { rest }
}

spec fn is_clear_below(rest: u64, added: u64) -> Bool { rest & (lowest_one(added) -% 1) == 0 }

spec fn is_reachable(model: Model, remainder: u64, count: Int) -> Bool {
  require 1 <= model.width <= 64

  (rest, added) = (additions(model, remainder, count), aligned(model, model.polynomial))
  reduced(rest, added, count) == 0 and is_clear_below(rest, added)
}

proof fn nothing_is_taken(rest: u64, count: Int) {
  claim reduced(rest, 0, count) == rest

  if count > 0 { nothing_is_taken(rest, count - 1) }
}

proof fn reducing_commutes(rest: u64, added: u64, count: Int) {
  claim reduced(rest <<% 1, added <<% 1, count) == reduced(rest, added, count) <<% 1

  if count > 0 {
    prove without_latest(rest <<% 1, added <<% 1) == without_latest(rest, added) <<% 1 by bits
    reducing_commutes(without_latest(rest, added), added <<% 1, count - 1)
  }
}

proof fn latest_is_found(rest: u64, added: u64, next: u64) {
  require is_clear_below(rest, added), next == rest <<% 1 or next == (rest <<% 1) ^ added

  claim without_latest(next, added) == rest <<% 1 and is_clear_below(next, added) by bits
}

proof fn initial_moves_too(remainder: u64, initial: u64, added: u64, count: Int) {
  require count >= 0

  spec doubled = (remainder ^ moved_up(initial, count)) <<% 1
  claim (remainder <<% 1) ^ moved_up(initial, count + 1) == doubled
  claim ((remainder <<% 1) ^ added) ^ moved_up(initial, count + 1) == doubled ^ added
}

proof fn bit_stays_reachable(model: Model, remainder: u64, count: Int, incoming: Bool) {
  require is_valid(model), count >= 0, is_reachable(model, remainder, count)

  spec next = after_bit(model, remainder, incoming)
  claim is_reachable(model, next, count + 1)

  (rest, added) = (additions(model, remainder, count), aligned(model, model.polynomial))
  aligning_commutes(remainder, model.polynomial, model.width)
  initial_moves_too(aligned(model, remainder), aligned(model, model.initial), added, count)
  latest_is_found(rest, added, additions(model, next, count + 1))
  reducing_commutes(rest, added, count)
}

proof fn bits_stay_reachable(model: Model, remainder: u64, count: Int, byte: u8, more: Int) {
  require is_valid(model), count >= 0, 0 <= more <= 8, is_reachable(model, remainder, count)

  claim is_reachable(model, after_bits(model, remainder, byte, more), count + more)

  if more > 0 {
    bits_stay_reachable(model, remainder, count, byte, more - 1)
    incoming = has_bit(byte, if model.reflect_input { more - 1 } else { 8 - more })
    bit_stays_reachable(
      model,
      after_bits(model, remainder, byte, more - 1),
      count + more - 1,
      incoming,
    )
  }
}

proof fn remainder_is_reachable(model: Model, bytes: [u8]) {
  require is_valid(model)

  claim is_reachable(model, remainder_of(model, bytes), 8 * bytes.size)

  if bytes.last() is some(last) {
    earlier = bytes[..bytes.size - 1]
    remainder_is_reachable(model, earlier)
    bits_stay_reachable(model, remainder_of(model, earlier), 8 * earlier.size, last, 8)
  }
}

proof fn crc_is_possible(model: Model, bytes: [u8]) {
  require is_valid(model)

  claim could_be(model, crc_of(model, bytes), bytes.size)

  crc_fits(model, bytes)
  register_has_remainder(model, bytes)
  conversions_are_undone(model, remainder_of(model, bytes))
  remainder_is_reachable(model, bytes)
}

proof fn block_checksums_are_possible(
  checksums: [u64],
  model: Model,
  block_size: BlockSize,
  bytes: [u8],
) {
  require is_valid(model), are_block_checksums(checksums, model, block_size, bytes)

  claim are_possible(checksums, model, block_size, bytes.size)

  prove every k in 0..checksums.size {
    could_be(model, checksums[k], block_of(bytes, block_size, k).size)
  } by {
    crc_is_possible(model, block_of(bytes, block_size, k))
  }
}
