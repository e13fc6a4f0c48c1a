// Says what dividing does to a register, for the scanners' claims, and proves the laws that they
// rely on. None of this runs.
//
// The remainder is kept in a *register*, whose bits are laid out as those of the next eight bytes
// of input are when they're loaded as a little-endian word. So input is simply XORed in, and only
// the tables' contents depend on the width and the bit order.
//
// A register is made from an *aligned* number, which has its highest term in bit 63 and zeros below
// x^0. That way the same code serves every width, even one of under a byte.

// The polynomial is aligned, and has no top term.
pub data Divisor { polynomial: u64, is_reflected: Bool }

// Turns an aligned number into a register, or a register back into an aligned number.
pub spec fn switched(bits: u64, is_reflected: Bool) -> u64 {
  opaque

  if is_reflected { bits.reverse_bits() } else { bits.swap_bytes() }
}

// Multiplies an aligned number by x, modulo the polynomial.
pub spec fn times_x(polynomial: u64, aligned: u64) -> u64 {
  opaque

  (aligned <<% 1) ^ (if aligned >> 63 == 1 { polynomial } else { 0 })
}

// Multiplies an aligned number by x^count, modulo the polynomial.
pub spec fn shifted(polynomial: u64, aligned: u64, count: Int) -> u64 {
  if count <= 0 { aligned } else { times_x(polynomial, shifted(polynomial, aligned, count - 1)) }
}

// Returns what a register becomes after `count` bytes of zeros.
pub spec fn Divisor.after_zeros(self, register: u64, count: Int) -> u64 {
  opaque

  aligned = switched(register, @is_reflected)
  switched(shifted(@polynomial, aligned, 8 * count), @is_reflected)
}

// Returns what a register becomes after these bytes.
pub spec fn Divisor.after(self, register: u64, bytes: [u8]) -> u64 {
  last = bytes.last() else return register
  @after_zeros(@after(register, bytes[..bytes.size - 1]) ^ u64(last), 1)
}

// Has ones in its low `count` bits.
pub spec fn low_bits(count: Int) -> u64 {
  require 0 <= count <= 64

  if count == 64 { u64.max_value() } else { ~(u64.max_value() <<% count) }
}

pub proof fn xor_associates(a: u64, b: u64, c: u64) { claim (a ^ b) ^ c == a ^ (b ^ c) by bits }

pub proof fn xor_regroups(a: u64, b: u64, c: u64, d: u64) {
  claim (a ^ b) ^ (c ^ d) == (a ^ c) ^ (b ^ d) by bits
}

pub proof fn layout_is_linear(a: u64, b: u64, is_reflected: Bool) {
  claim switched(a ^ b, is_reflected)
    == switched(a, is_reflected) ^ switched(b, is_reflected) by bits
}

pub proof fn layout_switches_back(bits: u64, is_reflected: Bool) {
  claim switched(switched(bits, is_reflected), is_reflected) == bits by bits
}

proof fn times_x_is_linear(polynomial: u64, a: u64, b: u64) {
  claim times_x(polynomial, a ^ b) == times_x(polynomial, a) ^ times_x(polynomial, b) by bits
}

pub proof fn shifts_are_linear(polynomial: u64, a: u64, b: u64, count: Int) {
  claim shifted(polynomial, a ^ b, count)
    == shifted(polynomial, a, count) ^ shifted(polynomial, b, count)

  if count > 0 {
    shifts_are_linear(polynomial, a, b, count - 1)
    times_x_is_linear(
      polynomial,
      shifted(polynomial, a, count - 1),
      shifted(polynomial, b, count - 1),
    )
  }
}

pub proof fn shifts_add(polynomial: u64, aligned: u64, first: Int, second: Int) {
  require first >= 0, second >= 0

  claim shifted(polynomial, shifted(polynomial, aligned, first), second)
    == shifted(polynomial, aligned, first + second)

  if second > 0 { shifts_add(polynomial, aligned, first, second - 1) }
}

// Until a bit reaches the top, the polynomial plays no part.
pub proof fn short_shift(polynomial: u64, aligned: u64, count: Int) {
  require 0 <= count < 64, (aligned <<% count) >> count == aligned

  claim shifted(polynomial, aligned, count) == aligned <<% count

  if count > 0 { short_shift(polynomial, aligned, count - 1) }
}

pub proof fn zeros_are_linear(divisor: Divisor, a: u64, b: u64, count: Int) {
  claim divisor.after_zeros(a ^ b, count)
    == divisor.after_zeros(a, count) ^ divisor.after_zeros(b, count)

  Divisor { polynomial, is_reflected } = divisor
  (x, y) = (switched(a, is_reflected), switched(b, is_reflected))
  layout_is_linear(a, b, is_reflected)
  shifts_are_linear(polynomial, x, y, 8 * count)
  layout_is_linear(
    shifted(polynomial, x, 8 * count),
    shifted(polynomial, y, 8 * count),
    is_reflected,
  )
}

pub proof fn zeros_keep_zero(divisor: Divisor, count: Int) {
  claim divisor.after_zeros(0, count) == 0

  zeros_are_linear(divisor, 0, 0, count)
}

pub proof fn no_zeros(divisor: Divisor, register: u64) {
  claim divisor.after_zeros(register, 0) == register
}

pub proof fn zeros_add(divisor: Divisor, register: u64, first: Int, second: Int) {
  require first >= 0, second >= 0

  claim divisor.after_zeros(divisor.after_zeros(register, first), second)
    == divisor.after_zeros(register, first + second)

  aligned = switched(register, divisor.is_reflected)
  layout_switches_back(shifted(divisor.polynomial, aligned, 8 * first), divisor.is_reflected)
  shifts_add(divisor.polynomial, aligned, 8 * first, 8 * second)
}

// A register's bytes just move down, until one that isn't zero leaves it.
pub proof fn zeros_move_bytes_down(divisor: Divisor, register: u64, count: Int) {
  require 0 <= count < 8, register & low_bits(8 * count) == 0

  claim divisor.after_zeros(register, count) == register >> (8 * count)

  aligned = switched(register, divisor.is_reflected)
  short_shift(divisor.polynomial, aligned, 8 * count)
  prove switched(aligned <<% (8 * count), divisor.is_reflected) == register >> (8 * count) by bits
}

pub proof fn pieces_follow(divisor: Divisor, register: u64, first: [u8], second: [u8]) {
  claim divisor.after(register, first + second)
    == divisor.after(divisor.after(register, first), second)

  if second.size > 0 {
    pieces_follow(divisor, register, first, second[..second.size - 1])
  }
}

// The same, for the bytes up to `end`, cut at `cut`.
pub proof fn scan_goes_on(divisor: Divisor, register: u64, bytes: [u8], cut: Int, end: Int) {
  require 0 <= cut <= end <= bytes.size

  claim divisor.after(register, bytes[..end])
    == divisor.after(divisor.after(register, bytes[..cut]), bytes[cut..end])

  pieces_follow(divisor, register, bytes[..cut], bytes[cut..end])
}

// What a register held at the start can be carried across the bytes separately.
pub proof fn start_separates(divisor: Divisor, register: u64, bytes: [u8]) {
  claim divisor.after(register, bytes)
    == divisor.after_zeros(register, bytes.size) ^ divisor.after(0, bytes)

  if bytes.last() is some(last) {
    earlier = bytes[..bytes.size - 1]
    start_separates(divisor, register, earlier)
    (carried, rest) = (divisor.after_zeros(register, earlier.size), divisor.after(0, earlier))
    prove (carried ^ rest) ^ u64(last) == carried ^ (rest ^ u64(last)) by bits
    zeros_are_linear(divisor, carried, rest ^ u64(last), 1)
    zeros_add(divisor, register, earlier.size, 1)
  }
}

// Up to a word of input can be XORed into the register all at once.
pub proof fn bytes_go_in_together(divisor: Divisor, register: u64, bytes: [u8], word: u64) {
  require bytes.size <= 8, every k in 0..bytes.size { byte_of(word, k) == bytes[k] }

  claim divisor.after(register, bytes)
    == divisor.after_zeros(register ^ (word & low_bits(8 * bytes.size)), bytes.size)

  if bytes.size == 0 {
    no_zeros(divisor, register)
  } else {
    k = bytes.size - 1
    bytes_go_in_together(divisor, register, bytes[..k], word)
    byte_joins(divisor, register, word, k)
    unfold divisor.after(register, bytes)
    prove byte_of(word, k) == bytes[k] and low_bits(8 * k + 8) == low_bits(8 * bytes.size)
  }
}

proof fn byte_joins(divisor: Divisor, register: u64, word: u64, k: Int) {
  require 0 <= k < 8

  spec before = register ^ (word & low_bits(8 * k))
  claim divisor.after_zeros(divisor.after_zeros(before, k) ^ u64(byte_of(word, k)), 1)
    == divisor.after_zeros(register ^ (word & low_bits(8 * k + 8)), k + 1)

  byte = u64(byte_of(word, k)) <<% (8 * k)
  zeros_move_bytes_down(divisor, byte, k)
  zeros_are_linear(divisor, before, byte, k)
  zeros_add(divisor, before ^ byte, k, 1)
}

// Extends a scan of `bytes[from..at]` by a word.
pub proof fn word_goes_in(divisor: Divisor, register: u64, bytes: [u8], from: Int, at: Int) {
  require 0 <= from <= at, at + 8 <= bytes.size

  spec earlier = divisor.after(register, bytes[from..at])
  claim divisor.after(register, bytes[from..at + 8])
    == divisor.after_zeros(earlier ^ bytes.load_le64(at), 8)

  prove bytes[from..at + 8] == bytes[from..at] + bytes[at..at + 8]
  pieces_follow(divisor, register, bytes[from..at], bytes[at..at + 8])
  bytes_go_in_together(divisor, earlier, bytes[at..at + 8], bytes.load_le64(at))
}

// Says whether the polynomial is no more than `width` bits wide.
pub spec fn Divisor.fits(self, width: Int) -> Bool {
  0 <= width <= 64 and @polynomial & low_bits(64 - width) == 0
}

// Says whether a register has nothing past its low `count` bytes.
pub spec fn fits_bytes(register: u64, count: Int) -> Bool {
  0 <= count <= 8 and register & low_bits(8 * count) == register
}

proof fn shifts_clear_padding(polynomial: u64, aligned: u64, count: Int, padding: Int) {
  require 0 <= padding <= 64, padding <= count, polynomial & low_bits(padding) == 0

  claim shifted(polynomial, aligned, count) & low_bits(padding) == 0

  if padding > 0 {
    shifts_clear_padding(polynomial, aligned, count - 1, padding - 1)
    shift_clears_a_bit(polynomial, shifted(polynomial, aligned, count - 1), padding)
  }
}

proof fn shift_clears_a_bit(polynomial: u64, aligned: u64, padding: Int) {
  require 1 <= padding <= 64,
    polynomial & low_bits(padding) == 0,
    aligned & low_bits(padding - 1) == 0

  claim times_x(polynomial, aligned) & low_bits(padding) == 0

  prove (aligned <<% 1) & low_bits(padding) == 0 by bits
}

pub proof fn mask_keeps_zeros(a: u64, b: u64, mask: u64) {
  require a & mask == 0, b & mask == 0

  claim (a ^ b) & mask == 0 by bits
}

// Whatever a register held, a word later it's no wider than the polynomial.
pub proof fn zeros_leave_it_narrow(divisor: Divisor, register: u64, count: Int, byte_count: Int) {
  require count >= 8, divisor.fits(8 * byte_count)

  claim fits_bytes(divisor.after_zeros(register, count), byte_count)

  (aligned, padding) = (switched(register, divisor.is_reflected), 64 - 8 * byte_count)
  shifts_clear_padding(divisor.polynomial, aligned, 8 * count, padding)
  padding_is_high_bytes(
    shifted(divisor.polynomial, aligned, 8 * count),
    divisor.is_reflected,
    byte_count,
  )
}

proof fn padding_is_high_bytes(aligned: u64, is_reflected: Bool, byte_count: Int) {
  require 0 <= byte_count <= 8, aligned & low_bits(64 - 8 * byte_count) == 0

  claim fits_bytes(switched(aligned, is_reflected), byte_count) by bits
}
