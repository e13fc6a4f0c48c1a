// Why the tables are right, and why the lanes and the tail give what a byte at a time would.
part of scanner

import ../division {
  no_zeros, shifts_add, short_shift, start_separates, times_x, xor_associates, zeros_add,
  zeros_are_linear, zeros_keep_zero, zeros_move_bytes_down,
}

// XORs the entries for a register's low `count` bytes.
spec fn looked_up(table: WordTable, register: u64, count: Int) -> u64 {
  require 0 <= count <= 8

  if count == 0 { return 0 }
  looked_up(table, register, count - 1) ^ table[count - 1][byte_of(register, count - 1)]
}

proof fn first_power(polynomial: u64) { claim shifted(polynomial, 1, 64) == polynomial }

proof fn next_power(polynomial: u64, power: u64) {
  claim times_x(polynomial, power) == (power <<% 1) ^ (polynomial * (power >> 63))
}

proof fn power_is_image(divisor: Divisor, k: Position) {
  spec bit = switch_position(k, divisor.is_reflected)
  claim image_of(divisor, 8, bit)
    == switched(shifted(divisor.polynomial, 1, 64 + k), divisor.is_reflected)
  claim every other in 0..64 {
    (switch_position(other, divisor.is_reflected) == k) == (other == bit)
  }

  prove switched(u64(1) <<% bit, divisor.is_reflected) == u64(1) <<% k by bits
  short_shift(divisor.polynomial, 1, k)
  shifts_add(divisor.polynomial, 1, k, 64)
  unfold image_of(divisor, 8, bit)
}

proof fn first_image(divisor: Divisor, bit: Position) {
  claim image_of(divisor, 0, bit) == u64(1) << bit
}

proof fn next_image(table: WordTable, divisor: Divisor, so_far: Int, distance: Int, bit: Position) {
  require so_far >= 0, distance >= 0, is_table(table, divisor, distance)

  claim looked_up(table, image_of(divisor, so_far, bit), 8)
    == image_of(divisor, so_far + distance, bit)

  lookups_move(table, divisor, distance, image_of(divisor, so_far, bit), 8)
  zeros_add(divisor, u64(1) <<% bit, so_far, distance)
}

proof fn first_entry(divisor: Divisor, distance: Int, k: Int) {
  require 0 <= k < 8

  claim entry(divisor, distance, k, 0) == 0

  zeros_keep_zero(divisor, distance)
}

proof fn next_entry(divisor: Divisor, distance: Int, k: Int, bit: Int, lower: Int) {
  require 0 <= k < 8, 0 <= bit < 8, 0 <= lower < 1 << bit

  claim entry(divisor, distance, k, (1 << bit) + lower)
    == entry(divisor, distance, k, lower) ^ image_of(divisor, distance, 8 * k + bit)

  prove u64((1 << bit) + lower) <<% (8 * k)
    == (u64(lower) <<% (8 * k)) ^ (u64(1) <<% (8 * k + bit)) by bits

  zeros_are_linear(divisor, u64(lower) <<% (8 * k), u64(1) <<% (8 * k + bit), distance)
}

proof fn lookups_move(
  table: WordTable,
  divisor: Divisor,
  distance: Int,
  register: u64,
  count: Int,
) {
  require is_table(table, divisor, distance), 0 <= count <= 8

  claim looked_up(table, register, count)
    == divisor.after_zeros(register & low_bits(8 * count), distance)

  if count == 0 {
    zeros_keep_zero(divisor, distance)
  } else {
    k = count - 1
    (lower, byte) = (register & low_bits(8 * k), u64(byte_of(register, k)) <<% (8 * k))
    lookups_move(table, divisor, distance, register, k)
    prove register & low_bits(8 * count) == lower ^ byte by bits
    zeros_are_linear(divisor, lower, byte, distance)
    unfold entry(divisor, distance, k, byte_of(register, k))
  }
}

// Returns the register that the first `count` lanes stand for, which is what they'd leave if they
// were words of input.
pub spec fn merged(divisor: Divisor, lanes: [u64], count: Int) -> u64 {
  require 0 <= count <= lanes.size

  if count == 0 { return 0 }
  divisor.after_zeros(merged(divisor, lanes, count - 1) ^ lanes[count - 1], 8)
}

// The same, if each lane is first XORed with its word of the bytes from `at` on.
spec fn picked_up(divisor: Divisor, lanes: [u64], bytes: [u8], at: Int, count: Int) -> u64 {
  require 0 <= count <= lanes.size, 0 <= at, at + 8 * count <= bytes.size

  if count == 0 { return 0 }
  k = count - 1
  divisor.after_zeros(
    picked_up(divisor, lanes, bytes, at, k) ^ lanes[k] ^ bytes.load_le64(at + 8 * k),
    8,
  )
}

proof fn first_lane_leads(divisor: Divisor, lanes: [u64], count: Int) {
  require 1 <= count <= lanes.size, every k in 1..count { lanes[k] == 0 }

  claim merged(divisor, lanes, count) == divisor.after_zeros(lanes[0], 8 * count)

  if count > 1 {
    first_lane_leads(divisor, lanes, count - 1)
    zeros_add(divisor, lanes[0], 8 * (count - 1), 8)
  }
}

proof fn picking_up_separates(divisor: Divisor, lanes: [u64], bytes: [u8], at: Int, count: Int) {
  require 0 <= count <= lanes.size, 0 <= at, at + 8 * count <= bytes.size

  claim picked_up(divisor, lanes, bytes, at, count)
    == merged(divisor, lanes, count) ^ divisor.after(0, bytes[at..at + 8 * count])

  if count > 0 {
    k = count - 1
    picking_up_separates(divisor, lanes, bytes, at, k)
    (a, b, word) = (
      merged(divisor, lanes, k),
      divisor.after(0, bytes[at..at + 8 * k]),
      bytes.load_le64(at + 8 * k),
    )
    prove a ^ b ^ lanes[k] ^ word == (a ^ lanes[k]) ^ (b ^ word) by bits
    zeros_are_linear(divisor, a ^ lanes[k], b ^ word, 8)
    word_goes_in(divisor, 0, bytes, at, at + 8 * k)
  }
}

proof fn lanes_are_picked_up(divisor: Divisor, start: u64, bytes: [u8], at: Int, lanes: [u64]) {
  require lanes.size == lane_count, 0 <= at, at + row_size <= bytes.size
  require merged(divisor, lanes, lane_count)
    == divisor.after_zeros(divisor.after(start, bytes[..at]), row_size)

  claim picked_up(divisor, lanes, bytes, at, lane_count)
    == divisor.after(start, bytes[..at + row_size])

  picking_up_separates(divisor, lanes, bytes, at, lane_count)
  scan_goes_on(divisor, start, bytes, at, at + row_size)
  start_separates(divisor, divisor.after(start, bytes[..at]), bytes[at..at + row_size])
}

proof fn lanes_move_together(
  divisor: Divisor,
  bytes: [u8],
  at: Int,
  before: [u64],
  lanes: [u64],
  count: Int,
) {
  require 0 <= count <= lanes.size, before.size == lanes.size, 0 <= at, at + 8 * count <= bytes.size
  require every k in 0..count {
    lanes[k] == divisor.after_zeros(before[k] ^ bytes.load_le64(at + 8 * k), row_size)
  }

  claim merged(divisor, lanes, count)
    == divisor.after_zeros(picked_up(divisor, before, bytes, at, count), row_size)

  if count == 0 {
    zeros_keep_zero(divisor, row_size)
  } else {
    k = count - 1
    lanes_move_together(divisor, bytes, at, before, lanes, k)
    (earlier, word) = (picked_up(divisor, before, bytes, at, k), bytes.load_le64(at + 8 * k))
    sum = earlier ^ before[k] ^ word
    prove sum == earlier ^ (before[k] ^ word) by bits
    zeros_are_linear(divisor, earlier, before[k] ^ word, row_size)
    zeros_add(divisor, sum, row_size, 8)
    zeros_add(divisor, sum, 8, row_size)
  }
}

proof fn row_goes_in(
  divisor: Divisor,
  start: u64,
  bytes: [u8],
  at: Int,
  before: [u64],
  lanes: [u64],
) {
  require before.size == lane_count, lanes.size == lane_count, 0 <= at, at + row_size <= bytes.size
  require merged(divisor, before, lane_count)
    == divisor.after_zeros(divisor.after(start, bytes[..at]), row_size)
  require every k in 0..lane_count {
    lanes[k] == divisor.after_zeros(before[k] ^ bytes.load_le64(at + 8 * k), row_size)
  }

  claim merged(divisor, lanes, lane_count)
    == divisor.after_zeros(divisor.after(start, bytes[..at + row_size]), row_size)

  lanes_are_picked_up(divisor, start, bytes, at, before)
  lanes_move_together(divisor, bytes, at, before, lanes, lane_count)
}

// Returns the sum so far, for a tail of `size` bytes of which `done` have been looked up. It has
// the register's bytes that those have met, and the ones that outlast the tail.
spec fn tail_so_far(divisor: Divisor, register: u64, done: [u8], size: Int) -> u64 {
  opaque

  require done.size <= size < 8

  met = divisor.after(register & low_bits(8 * done.size), done)
  (register >> (8 * size)) ^ divisor.after_zeros(met, size - done.size)
}

proof fn tail_starts(divisor: Divisor, register: u64, size: Int) {
  require 0 <= size < 8

  claim tail_so_far(divisor, register, [], size) == register >> (8 * size)

  zeros_keep_zero(divisor, size)
}

proof fn next_low_byte(register: u64, k: Int) {
  require 0 <= k < 8

  spec byte = u64(byte_of(register, k)) <<% (8 * k)
  claim register & low_bits(8 * (k + 1)) == (register & low_bits(8 * k)) ^ byte by bits
  claim byte & low_bits(8 * k) == 0 and byte >> (8 * k) == u64(byte_of(register, k)) by bits
}

proof fn byte_is_met(divisor: Divisor, register: u64, tail: [u8], k: Int) {
  require 0 <= k < tail.size < 8

  spec met = divisor.after(register & low_bits(8 * k), tail[..k])
  claim divisor.after(register & low_bits(8 * (k + 1)), tail[..k + 1])
    == divisor.after_zeros(met ^ u64(byte_of(register, k) ^ tail[k]), 1)

  (byte, input) = (byte_of(register, k), tail[k])
  next_low_byte(register, k)
  high_bytes_wait(divisor, register & low_bits(8 * k), u64(byte) <<% (8 * k), tail[..k])
  xor_associates(met, u64(byte), u64(input))
}

proof fn tail_goes_on(divisor: Divisor, register: u64, tail: [u8], k: Int) {
  require 0 <= k < tail.size < 8

  claim tail_so_far(divisor, register, tail[..k + 1], tail.size)
    == tail_so_far(divisor, register, tail[..k], tail.size)
      ^ entry(divisor, 8, 8 - tail.size + k, byte_of(register, k) ^ tail[k])

  left = tail.size - k
  met = divisor.after(register & low_bits(8 * k), tail[..k])
  value = u64(byte_of(register, k) ^ tail[k])
  byte_is_met(divisor, register, tail, k)
  zeros_add(divisor, met ^ value, 1, left - 1)
  zeros_are_linear(divisor, met, value, left)
  entry_is_late_byte(divisor, 8 - left, byte_of(register, k) ^ tail[k])
}

proof fn entry_is_late_byte(divisor: Divisor, k: Int, value: u8) {
  require 0 <= k < 8

  claim entry(divisor, 8, k, value) == divisor.after_zeros(u64(value), 8 - k)

  placed = u64(value) <<% (8 * k)
  zeros_move_bytes_down(divisor, placed, k)
  zeros_add(divisor, placed, k, 8 - k)
}

// The bytes of a register that no input meets just move down.
proof fn high_bytes_wait(divisor: Divisor, low: u64, high: u64, bytes: [u8]) {
  require bytes.size < 8, high & low_bits(8 * bytes.size) == 0

  claim divisor.after(low ^ high, bytes) == divisor.after(low, bytes) ^ (high >> (8 * bytes.size))

  start_separates(divisor, low ^ high, bytes)
  zeros_are_linear(divisor, low, high, bytes.size)
  zeros_move_bytes_down(divisor, high, bytes.size)
  (a, b, c) =
    (divisor.after_zeros(low, bytes.size), high >> (8 * bytes.size), divisor.after(0, bytes))
  prove a ^ b ^ c == a ^ c ^ b by bits
}

proof fn tail_ends(divisor: Divisor, register: u64, tail: [u8]) {
  require tail.size < 8

  claim tail_so_far(divisor, register, tail, tail.size) == divisor.after(register, tail)

  (low, high) = (register & low_bits(8 * tail.size), register & ~low_bits(8 * tail.size))
  prove low ^ high == register
    and high & low_bits(8 * tail.size) == 0
    and high >> (8 * tail.size) == register >> (8 * tail.size) by bits
  high_bytes_wait(divisor, low, high, tail)
  no_zeros(divisor, divisor.after(low, tail))
}
