// Why a register that has been scanned gives the CRC that definition.stet describes.
part of any_crc

import ../division {
  low_bits, layout_is_linear, layout_switches_back, pieces_follow, scan_goes_on, start_separates,
  zeros_are_linear, shifted, switched, times_x,
}

spec fn aligned(model: Model, number: u64) -> u64 {
  require 1 <= model.width <= 64

  number <<% (64 - model.width)
}

spec fn divisor_of(model: Model) -> Divisor {
  require 1 <= model.width <= 64

  Divisor { polynomial: aligned(model, model.polynomial), is_reflected: model.reflect_input }
}

spec fn register_of(model: Model, remainder: u64) -> u64 {
  require 1 <= model.width <= 64

  switched(aligned(model, remainder), model.reflect_input)
}

// Undoes `register_of`.
spec fn remainder_in(model: Model, register: u64) -> u64 {
  require 1 <= model.width <= 64

  switched(register, model.reflect_input) >> (64 - model.width)
}

// Undoes `output_of`.
spec fn remainder_behind(model: Model, checksum: u64) -> u64 {
  require 1 <= model.width <= 64

  bits = checksum ^ model.final_mask
  if model.reflect_output { mirrored(bits, model.width) } else { bits }
}

spec fn mirrored(bits: u64, width: Width) -> u64 {
  opaque

  bits.reverse_bits() >> (64 - width)
}

spec fn reordered(model: Model, bits: u64) -> u64 {
  require 1 <= model.width <= 64

  if model.reflect_input == model.reflect_output { bits } else { mirrored(bits, model.width) }
}

proof fn xor_fits(a: u64, b: u64, width: Width) {
  require fits(a, width), fits(b, width)

  claim fits(a ^ b, width) by bits
}

proof fn mirror_swaps_ends(word: u64, width: Width) {
  claim mirrored(word & all_ones(width), width) == word.reverse_bits() >> (64 - width) by bits
  claim mirrored(mirrored(word, width), width) == word & all_ones(width) by bits
  claim (mirrored(word, width) <<% (64 - width)).reverse_bits() == word & all_ones(width) by bits
  claim (word <<% (64 - width)).reverse_bits() == mirrored(word, width) by bits
  claim (word <<% (64 - width)) >> (64 - width) == word & all_ones(width) by bits
  claim fits(word, width) == (word & all_ones(width) == word) by bits
}

proof fn output_is_in_order(model: Model, register: u64) {
  require 1 <= model.width <= 64

  spec remainder = remainder_in(model, register)
  spec low = register & all_ones(model.width)
  spec bits = if model.reflect_input { low } else { register.swap_bytes() >> (64 - model.width) }
  claim output_of(model, remainder) == reordered(model, bits) ^ model.final_mask
}

proof fn register_is_mirrored(model: Model, remainder: u64) {
  require 1 <= model.width <= 64

  claim register_of(model, remainder)
    == if model.reflect_input {
      mirrored(remainder, model.width)
    } else {
      aligned(model, remainder).swap_bytes()
    } by bits
}

proof fn input_is_in_order(model: Model, checksum: u64) {
  require is_valid(model), fits(checksum, model.width)

  spec bits = checksum ^ model.final_mask
  spec ordered = reordered(model, bits)
  claim register_of(model, remainder_behind(model, checksum))
    == if model.reflect_input { ordered } else { aligned(model, ordered).swap_bytes() }

  xor_fits(checksum, model.final_mask, model.width)
  mirror_swaps_ends(bits, model.width)
  remainder = remainder_behind(model, checksum)
  prove ordered == if model.reflect_input { mirrored(remainder, model.width) } else { remainder }
  register_is_mirrored(model, remainder)
}

proof fn conversions_are_undone(model: Model, remainder: u64) {
  require 1 <= model.width <= 64, fits(remainder, model.width)

  claim remainder_in(model, register_of(model, remainder)) == remainder
  claim remainder_behind(model, output_of(model, remainder)) == remainder

  layout_switches_back(aligned(model, remainder), model.reflect_input)
  mirror_swaps_ends(remainder, model.width)
  ordered = if model.reflect_output { mirrored(remainder, model.width) } else { remainder }
  prove ordered ^ model.final_mask ^ model.final_mask == ordered by bits
}

// Returns the bits of a byte that are left once `count` have gone in, with the next one on top.
spec fn waiting(byte: u8, is_reflected: Bool, count: Int) -> u64 {
  require 0 <= count <= 8

  switched(u64(byte), is_reflected) <<% count
}

proof fn next_bit_is_on_top(byte: u8, is_reflected: Bool, count: Int) {
  require 0 <= count < 8

  spec bits = waiting(byte, is_reflected, count)
  claim (bits >> 63 == 1) == has_bit(byte, if is_reflected { count } else { 7 - count }) by bits
  claim bits <<% 1 == waiting(byte, is_reflected, count + 1) by bits
}

proof fn aligning_commutes(remainder: u64, polynomial: u64, width: Width) {
  spec padding = 64 - width
  spec doubled = (remainder <<% 1) & all_ones(width)
  claim ((remainder <<% padding) >> 63 == 1) == has_bit(remainder, width - 1) by bits
  claim doubled <<% padding == (remainder <<% padding) <<% 1 and fits(doubled, width) by bits
  claim (doubled ^ polynomial) <<% padding
    == (doubled <<% padding) ^ (polynomial <<% padding) by bits
}

proof fn top_bits_decide(polynomial: u64, a: u64, b: u64) {
  spec is_odd = (a >> 63 == 1) != (b >> 63 == 1)
  claim times_x(polynomial, a ^ b)
    == (if is_odd { (a <<% 1) ^ polynomial } else { a <<% 1 }) ^ (b <<% 1) by bits
}

proof fn bit_goes_in(model: Model, remainder: u64, rest: u64) {
  require is_valid(model)

  spec next = after_bit(model, remainder, rest >> 63 == 1)
  claim times_x(aligned(model, model.polynomial), aligned(model, remainder) ^ rest)
    == aligned(model, next) ^ (rest <<% 1)
  claim fits(next, model.width)

  aligning_commutes(remainder, model.polynomial, model.width)
  top_bits_decide(aligned(model, model.polynomial), aligned(model, remainder), rest)
  xor_fits((remainder <<% 1) & all_ones(model.width), model.polynomial, model.width)
}

// XORing a whole byte in, and then shifting, is the same as taking its bits in turn.
proof fn bits_go_in(model: Model, remainder: u64, byte: u8, count: Int) {
  require is_valid(model), 0 <= count <= 8

  spec next = after_bits(model, remainder, byte, count)
  spec start = aligned(model, remainder) ^ switched(u64(byte), model.reflect_input)
  claim shifted(aligned(model, model.polynomial), start, count)
    == aligned(model, next) ^ waiting(byte, model.reflect_input, count)
  claim count == 0 or fits(next, model.width)

  if count > 0 {
    k = count - 1
    bits_go_in(model, remainder, byte, k)
    next_bit_is_on_top(byte, model.reflect_input, k)
    bit_goes_in(model, after_bits(model, remainder, byte, k), waiting(byte, model.reflect_input, k))
  }
}

proof fn byte_goes_in(model: Model, remainder: u64, byte: u8) {
  require is_valid(model)

  spec next = after_bits(model, remainder, byte, 8)
  spec register = register_of(model, remainder) ^ u64(byte)
  claim divisor_of(model).after_zeros(register, 1) == register_of(model, next)
  claim fits(next, model.width)

  bits_go_in(model, remainder, byte, 8)
  prove waiting(byte, model.reflect_input, 8) == 0 by bits
  layout_is_linear(register_of(model, remainder), u64(byte), model.reflect_input)
  layout_switches_back(aligned(model, remainder), model.reflect_input)
  prove switched(register, model.reflect_input)
    == aligned(model, remainder) ^ switched(u64(byte), model.reflect_input)
  unfold divisor_of(model).after_zeros(register, 1)
}

spec fn register_after(model: Model, bytes: [u8]) -> u64 {
  require 1 <= model.width <= 64

  divisor_of(model).after(register_of(model, model.initial), bytes)
}

proof fn register_has_remainder(model: Model, bytes: [u8]) {
  require is_valid(model)

  claim register_after(model, bytes) == register_of(model, remainder_of(model, bytes))
  claim fits(remainder_of(model, bytes), model.width)

  if bytes.last() is some(last) {
    earlier = bytes[..bytes.size - 1]
    register_has_remainder(model, earlier)
    byte_goes_in(model, remainder_of(model, earlier), last)
  }
}

// A register and a CRC can each be worked out from the other.
proof fn register_gives_crc(model: Model, bytes: [u8]) {
  require is_valid(model)

  claim output_of(model, remainder_in(model, register_after(model, bytes))) == crc_of(model, bytes)
  claim register_of(model, remainder_behind(model, crc_of(model, bytes)))
    == register_after(model, bytes)

  register_has_remainder(model, bytes)
  conversions_are_undone(model, remainder_of(model, bytes))
}

// Returns the checksum that comes of scanning more bytes from the register behind an earlier one.
spec fn resumed(model: Model, earlier: u64, bytes: [u8]) -> u64 {
  opaque

  require 1 <= model.width <= 64

  register = register_of(model, remainder_behind(model, earlier))
  output_of(model, remainder_in(model, divisor_of(model).after(register, bytes)))
}

proof fn updating_goes_on(model: Model, first: [u8], second: [u8]) {
  require is_valid(model)

  claim resumed(model, crc_of(model, first), second) == crc_of(model, first + second)

  register_gives_crc(model, first)
  register_gives_crc(model, first + second)
  pieces_follow(divisor_of(model), register_of(model, model.initial), first, second)
}

proof fn combining_joins(model: Model, left: [u8], right: [u8]) {
  require is_valid(model)

  spec first = register_of(model, remainder_behind(model, crc_of(model, left)))
  spec second = register_of(model, remainder_behind(model, crc_of(model, right)))
  spec initial = register_of(model, model.initial)
  spec divisor = divisor_of(model)
  claim output_of(
    model,
    remainder_in(model, divisor.after_zeros(first ^ initial, right.size) ^ second),
  ) == crc_of(model, left + right)

  register_gives_crc(model, right)
  updating_goes_on(model, left, right)
  start_separates(divisor, first, right)
  start_separates(divisor, initial, right)
  zeros_are_linear(divisor, first, initial, right.size)
  xor_cancels(
    divisor.after_zeros(first, right.size),
    divisor.after_zeros(initial, right.size),
    divisor.after(0, right),
  )
}

proof fn xor_cancels(a: u64, b: u64, c: u64) { claim (a ^ b) ^ (b ^ c) == a ^ c by bits }

// Returns the register behind `combine(checksum, 0, size)`.
spec fn carried(model: Model, checksum: u64, size: Int) -> u64 {
  require 1 <= model.width <= 64

  register = register_of(model, remainder_behind(model, checksum))
  divisor_of(model).after_zeros(register ^ register_of(model, model.initial), size)
    ^ register_of(model, remainder_behind(model, 0))
}

// Returns what the last register owes to everything but the values of some bytes in the middle.
spec fn surroundings(model: Model, earlier: [u8], middle_size: Int, later: [u8]) -> u64 {
  require 1 <= model.width <= 64

  (divisor, initial) = (divisor_of(model), register_of(model, model.initial))
  start = divisor.after_zeros(register_after(model, earlier), middle_size)
  divisor.after_zeros(start ^ divisor.after_zeros(initial, middle_size) ^ initial, later.size)
    ^ divisor.after(0, later)
    ^ register_of(model, remainder_behind(model, 0))
}

proof fn middle_is_carried(model: Model, earlier: [u8], middle: [u8], later: [u8]) {
  require is_valid(model)

  claim register_after(model, earlier + middle + later)
    == surroundings(model, earlier, middle.size, later)
      ^ carried(model, crc_of(model, middle), later.size)

  (divisor, initial) = (divisor_of(model), register_of(model, model.initial))
  register_gives_crc(model, middle)
  pieces_follow(divisor, initial, earlier + middle, later)
  pieces_follow(divisor, initial, earlier, middle)
  start_separates(divisor, register_after(model, earlier + middle), later)
  start_separates(divisor, register_after(model, earlier), middle)
  start_separates(divisor, initial, middle)
  start = divisor.after_zeros(register_after(model, earlier), middle.size)
  (moved, added) = (divisor.after_zeros(initial, middle.size), divisor.after(0, middle))
  (outer, inner) = (start ^ moved ^ initial, moved ^ added ^ initial)
  prove start ^ added == outer ^ inner by bits
  zeros_are_linear(divisor, outer, inner, later.size)
  (a, b) = (divisor.after_zeros(outer, later.size), divisor.after_zeros(inner, later.size))
  (rest, zero) = (divisor.after(0, later), register_of(model, remainder_behind(model, 0)))
  prove a ^ b ^ rest == (a ^ rest ^ zero) ^ (b ^ zero) by bits
}

spec fn output_from(model: Model, register: u64) -> u64 {
  require 1 <= model.width <= 64

  output_of(model, remainder_in(model, register))
}

proof fn outputs_add(model: Model, a: u64, b: u64, c: u64) {
  require 1 <= model.width <= 64

  claim output_from(model, a ^ c)
    == output_from(model, a ^ b) ^ output_from(model, b) ^ output_from(model, c) by bits
}

proof fn middles_are_swapped(model: Model, earlier: [u8], middle: [u8], other: [u8], later: [u8]) {
  require is_valid(model), middle.size == other.size

  spec removed = carried(model, crc_of(model, middle), later.size)
  spec added = carried(model, crc_of(model, other), later.size)
  claim crc_of(model, earlier + other + later)
    == crc_of(model, earlier + middle + later)
      ^ output_from(model, removed)
      ^ output_from(model, added)

  middle_is_carried(model, earlier, middle, later)
  middle_is_carried(model, earlier, other, later)
  outputs_add(model, surroundings(model, earlier, middle.size, later), removed, added)
  register_gives_crc(model, earlier + middle + later)
  register_gives_crc(model, earlier + other + later)
}

spec fn share_start(bytes: [u8], share_size: Size, k: Int) -> Int {
  require k >= 0

  min(k * share_size, bytes.size)
}

spec fn share_of(bytes: [u8], share_size: Size, k: Int) -> [u8] {
  require k >= 0

  bytes[share_start(bytes, share_size, k)..share_start(bytes, share_size, k + 1)]
}

proof fn share_joins(model: Model, bytes: [u8], share_size: Size, k: Int) {
  require is_valid(model), k >= 0

  spec start = share_start(bytes, share_size, k)
  spec end = share_start(bytes, share_size, k + 1)
  spec share = share_of(bytes, share_size, k)
  spec divisor = divisor_of(model)
  claim register_after(model, bytes[..end])
    == divisor.after_zeros(register_after(model, bytes[..start]), share.size)
      ^ divisor.after(0, share)

  scan_goes_on(divisor, register_of(model, model.initial), bytes, start, end)
  start_separates(divisor, register_after(model, bytes[..start]), share)
}
