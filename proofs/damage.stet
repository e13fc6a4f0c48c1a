// Why short damage is always noticed. It leaves a difference in the register, and shifting by an
// odd polynomial never turns that into zero.
part of any_crc

import ../division { bytes_go_in_together, mask_keeps_zeros, zeros_add }

// Says whether this is an aligned remainder other than zero.
spec fn is_difference(number: u64, width: Width) -> Bool {
  number != 0 and number & low_bits(64 - width) == 0
}

proof fn shift_keeps_a_difference(model: Model, number: u64) {
  require is_valid(model), model.polynomial & 1 == 1, is_difference(number, model.width)

  claim is_difference(times_x(aligned(model, model.polynomial), number), model.width)

  (polynomial, padding) = (aligned(model, model.polynomial), 64 - model.width)
  mask_keeps_zeros(number <<% 1, polynomial, low_bits(padding))
  prove (number <<% 1) ^ polynomial != 0 by { differ_in_a_bit(number <<% 1, polynomial, padding) }
  prove number >> 63 == 1 or number <<% 1 != 0 by bits
}

proof fn differ_in_a_bit(a: u64, b: u64, k: Int) {
  require has_bit(a, k) != has_bit(b, k)

  claim a ^ b != 0 by bits
}

proof fn shifts_keep_a_difference(model: Model, number: u64, count: Int) {
  require is_valid(model), model.polynomial & 1 == 1, is_difference(number, model.width)

  spec polynomial = aligned(model, model.polynomial)
  claim is_difference(shifted(polynomial, number, count), model.width)

  if count > 0 {
    shifts_keep_a_difference(model, number, count - 1)
    shift_keeps_a_difference(model, shifted(polynomial, number, count - 1))
  }
}

proof fn zeros_keep_a_difference(model: Model, word: u64, size: Int, count: Int) {
  require is_valid(model), model.polynomial & 1 == 1
  require 0 <= size <= 8, 8 * size <= model.width, word != 0, word & low_bits(8 * size) == word

  claim divisor_of(model).after_zeros(word, count) != 0

  start = switched(word, model.reflect_input)
  shifts_keep_a_difference(model, start, 8 * count)
  layout_switches_back(
    shifted(aligned(model, model.polynomial), start, 8 * count),
    model.reflect_input,
  )
  prove switched(0, model.reflect_input) == 0 by bits
}

// Returns a word whose low bytes are these.
spec fn word_of(bytes: [u8]) -> u64 {
  opaque

  require bytes.size <= 8

  claim every k in 0..bytes.size { byte_of(result, k) == bytes[k] }

  (bytes + repeated_byte(0, 8)).load_le64(0)
}

// Returns what some bytes in the middle add to the last register.
spec fn share_in_register(divisor: Divisor, middle: [u8], later_size: Int) -> u64 {
  require middle.size <= 8

  divisor.after_zeros(word_of(middle) & low_bits(8 * middle.size), middle.size + later_size)
}

proof fn middle_separates(divisor: Divisor, start: u64, earlier: [u8], middle: [u8], later: [u8]) {
  require middle.size <= 8

  spec register = divisor.after(start, earlier)
  claim divisor.after(start, earlier + middle + later)
    == divisor.after_zeros(register, middle.size + later.size)
      ^ share_in_register(divisor, middle, later.size)
      ^ divisor.after(0, later)

  word = word_of(middle) & low_bits(8 * middle.size)
  pieces_follow(divisor, start, earlier + middle, later)
  bytes_go_in_together(divisor, register, middle, word_of(middle))
  start_separates(divisor, divisor.after(register, middle), later)
  zeros_add(divisor, register ^ word, middle.size, later.size)
  zeros_are_linear(divisor, register, word, middle.size + later.size)
}

proof fn low_bytes_agree(a: u64, b: u64, size: Int, k: Int) {
  require 0 <= k < size <= 8, (a & low_bits(8 * size)) ^ (b & low_bits(8 * size)) == 0

  claim byte_of(a, k) == byte_of(b, k) by bits
}

proof fn sums_differ(before: u64, a: u64, b: u64, after: u64) {
  require a ^ b != 0

  claim before ^ a ^ after != before ^ b ^ after by bits
}

proof fn middles_matter(model: Model, earlier: [u8], middle: [u8], other: [u8], later: [u8]) {
  require is_valid(model), model.polynomial & 1 == 1
  require middle != other, middle.size == other.size, 8 * middle.size <= model.width

  claim crc_of(model, earlier + middle + later) != crc_of(model, earlier + other + later)

  (divisor, start, size) = (divisor_of(model), register_of(model, model.initial), middle.size)
  (a, b) = (word_of(middle) & low_bits(8 * size), word_of(other) & low_bits(8 * size))
  prove a ^ b != 0 by {
    if a ^ b == 0 {
      prove every k in 0..size { middle[k] == other[k] } by {
        low_bytes_agree(word_of(middle), word_of(other), size, k)
      }
    }
  }

  zeros_keep_a_difference(model, a ^ b, size, size + later.size)
  zeros_are_linear(divisor, a, b, size + later.size)
  middle_separates(divisor, start, earlier, middle, later)
  middle_separates(divisor, start, earlier, other, later)
  sums_differ(
    divisor.after_zeros(divisor.after(start, earlier), size + later.size),
    share_in_register(divisor, middle, later.size),
    share_in_register(divisor, other, later.size),
    divisor.after(0, later),
  )
  register_gives_crc(model, earlier + middle + later)
  register_gives_crc(model, earlier + other + later)
}
