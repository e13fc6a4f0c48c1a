// The lookup tables, and the loops that run bytes through them. division.stet says what a register
// and an aligned number are.
part proofs/scanner

import ./division { Divisor, low_bits, scan_goes_on, shifted, switched, word_goes_in }

// Each step has to wait for the last one's lookups, so longer input is dealt out a word at a time
// to several registers, whose steps the processor overlaps. Four would be enough for that, but
// wide_scanner.stet needs the table for a row of eight.
const lane_count = 8
pub const row_size = 8 * lane_count

// Item [k][v] says what a register turns into some words later, if its byte k is v and the others
// are zero. A CRC is linear, so the entries for a register's eight bytes can be XORed.
type WordTable = [[u64; 256]; 8]

// Says the same of each of a register's bits, which is enough to make any such table.
pub type Images = [u64; 64]

// Says whether the table moves a register across `distance` bytes of zeros.
spec fn is_table(table: WordTable, divisor: Divisor, distance: Int) -> Bool {
  opaque

  every k in 0..8 {
    every value in 0..256 { table[k][value] == entry(divisor, distance, k, value) }
  }
}

pub spec fn are_images(images: Images, divisor: Divisor, distance: Int) -> Bool {
  every bit in 0..64 { images[bit] == image_of(divisor, distance, bit) }
}

pub spec fn image_of(divisor: Divisor, distance: Int, bit: Int) -> u64 {
  opaque

  require 0 <= bit < 64

  divisor.after_zeros(u64(1) <<% bit, distance)
}

spec fn entry(divisor: Divisor, distance: Int, k: Int, value: Int) -> u64 {
  opaque

  require 0 <= k < 8, 0 <= value < 256

  divisor.after_zeros(u64(value) <<% (8 * k), distance)
}

pub type Scanner {
  // Keep this ProofOnly. Otherwise the prover checks a caller's `const` Crc by working out every
  // entry a bit at a time, and gives up.
  pub readonly divisor: ProofOnly<Divisor>,
  pub readonly is_reflected: Bool,
  one_word: WordTable,
  one_row: WordTable,
}
  claim @is_reflected == @divisor.is_reflected
  claim is_table(@one_word, @divisor, 8) and is_table(@one_row, @divisor, row_size)

pub fn Scanner.new(divisor: Divisor) -> Scanner {
  claim result.divisor == divisor

  var images = word_images(divisor)
  one_word = word_table(images, proof_only(divisor), proof_only(8))
  for words in 1..lane_count {
    advance_all(edit images, one_word, proof_only(divisor), proof_only(8 * words), proof_only(8))
  }

  one_row = word_table(images, proof_only(divisor), proof_only(row_size))
  Scanner { divisor: proof_only(divisor), is_reflected: divisor.is_reflected, one_word, one_row }
}

// A word of zeros turns x^k into x^(k + 64), modulo the polynomial. For x^0, that's the polynomial
// without its top term.
fn word_images(divisor: Divisor) -> Images {
  claim are_images(result, divisor, 8)

  var images: Images = [0; 64], power = divisor.polynomial
  proof first_power(divisor.polynomial)
  for k in 0..64 {
    invariant power == shifted(divisor.polynomial, 1, 64 + k)
    invariant every bit in 0..64 {
      if switch_position(bit, divisor.is_reflected) < k { images[bit] == image_of(divisor, 8, bit) }
    }

    proof power_is_image(divisor, k)
    images[switch_position(k, divisor.is_reflected)] = switch_layout(power, divisor.is_reflected)
    proof next_power(divisor.polynomial, power)
    power = (power <<% 1) ^ (divisor.polynomial * (power >> 63))
  }

  images
}

fn word_table(images: Images, divisor: ProofOnly<Divisor>, distance: ProofOnly<Int>) -> WordTable {
  proved require are_images(images, divisor, distance)
  claim is_table(result, divisor, distance)

  var table: WordTable = [[0; 256]; 8]
  for k in 0..8 { fill_entries(edit table[k], images, k, divisor, distance) }

  table
}

inline fn fill_entries(
  edit entries: [u64; 256],
  images: Images,
  k: Size,
  divisor: ProofOnly<Divisor>,
  distance: ProofOnly<Int>,
) {
  require k < 8

  proved require are_images(images, divisor, distance), entries[0] == 0
  claim every value in 0..256 { entries[value] == entry(divisor, distance, k, value) }

  proof first_entry(divisor, distance, k)
  for bit in 0..8 {
    for lower in 0..1 << bit {
      invariant every value in 0..(1 << bit) + lower {
        entries[value] == entry(divisor, distance, k, value)
      }

      proof next_entry(divisor, distance, k, bit, lower)
      entries[(1 << bit) + lower] = entries[lower] ^ images[8 * k + bit]
    }
  }
}

// Returns what each of a register's bits turns into after some words of zeros.
pub fn Scanner.images_after(self, word_count: Size) -> Images {
  claim are_images(result, @divisor, 8 * word_count)

  var images: Images = [0; 64]
  for bit in 0..64 {
    proof first_image(@divisor, bit)
    images[bit] = u64(1) << bit
  }

  row_count = word_count / lane_count
  for rows in 0..row_count {
    advance_all(edit images, @one_row, @divisor, proof_only(row_size * rows), proof_only(row_size))
  }

  for words in lane_count * row_count..word_count {
    advance_all(edit images, @one_word, @divisor, proof_only(8 * words), proof_only(8))
  }

  images
}

inline fn advance_all(
  edit images: Images,
  table: WordTable,
  divisor: ProofOnly<Divisor>,
  so_far: ProofOnly<Int>,
  distance: ProofOnly<Int>,
) {
  proved require so_far >= 0, distance >= 0
  proved require are_images(images, divisor, so_far), is_table(table, divisor, distance)
  claim are_images(images, divisor, so_far + distance)

  for bit in 0..64 {
    proof next_image(table, divisor, so_far, distance, bit)
    images[bit] = advance(table, images[bit])
  }
}

// Turns an aligned number into a register, or a register back into an aligned number.
pub fn switch_layout(bits: u64, is_reflected: Bool) -> u64 {
  claim result == switched(bits, is_reflected)

  if is_reflected { bits.reverse_bits() } else { bits.swap_bytes() }
}

// Says where `switch_layout` puts bit k.
fn switch_position(k: Position, is_reflected: Bool) -> Position {
  if is_reflected { 63 - k } else { k ^ 56 }
}

type Position = Int where 0 <= it < 64

inline fn advance(table: WordTable, register: u64, byte_count: Size = 8) -> u64 {
  require byte_count <= 8

  claim result == looked_up(table, register, byte_count)

  var advanced: u64 = 0
  for k in 0..byte_count { advanced ^= table[k][u8.wrap(register >> (8 * k))] }

  advanced
}

// Returns what a register becomes after eight bytes of zeros.
pub inline fn Scanner.skip_word(self, register: u64) -> u64 {
  claim result == @divisor.after_zeros(register, 8)

  proof lookups_move(@one_word, @divisor, 8, register, 8)
  advance(@one_word, register)
}

// Returns what a register's low `byte_count` bytes become after a row of zeros.
pub inline fn Scanner.skip_row(self, register: u64, byte_count: Size = 8) -> u64 {
  require byte_count <= 8

  claim result == @divisor.after_zeros(register & low_bits(8 * byte_count), row_size)

  proof lookups_move(@one_row, @divisor, row_size, register, byte_count)
  advance(@one_row, register, byte_count)
}

// Returns what a register becomes once these bytes have been divided too.
pub fn Scanner.scan(self, start: u64, bytes: [u8]) -> u64 {
  claim result == @divisor.after(start, bytes)
  claim never allocates

  var register = start, at: Size = 0
  if bytes.size >= 2 * row_size {
    at = bytes.size - bytes.size % row_size
    register = @scan_rows(register, bytes[..at])
  }

  while at + 8 <= bytes.size {
    invariant at <= bytes.size and register == @divisor.after(start, bytes[..at])

    proof word_goes_in(@divisor, start, bytes, 0, at)
    register = @skip_word(register ^ bytes.load_le64(at))
    at += 8
  }

  proof scan_goes_on(@divisor, start, bytes, at, bytes.size)
  @scan_tail(register, bytes[at..])
}

// Scans whole rows. Each lane sees one word of every row, as if the other words were zeros.
fn Scanner.scan_rows(self, start: u64, bytes: [u8]) -> u64 {
  require bytes.size >= row_size, bytes.size % row_size == 0

  claim result == @divisor.after(start, bytes)

  last_row = bytes.size - row_size
  var lanes = [u64(0); lane_count]
  lanes[0] = start
  proof first_lane_leads(@divisor, lanes, lane_count)
  var row: Size = 0
  while row < last_row {
    invariant row <= last_row and row % row_size == 0

    // The lanes stand for the remainder so far, as if the next row were zeros.
    invariant merged(@divisor, lanes, lane_count)
      == @divisor.after_zeros(@divisor.after(start, bytes[..row]), row_size)

    spec before = lanes
    for k in 0..lane_count {
      invariant every i in 0..k {
        lanes[i] == @divisor.after_zeros(before[i] ^ bytes.load_le64(row + 8 * i), row_size)
      }

      invariant every i in k..lane_count { lanes[i] == before[i] }

      lanes[k] = @skip_row(lanes[k] ^ bytes.load_le64(row + 8 * k))
    }

    proof row_goes_in(@divisor, start, bytes, row, before, lanes)
    row += row_size
  }

  // Each lane has now reached its word of the last row, so one register picks them up in passing.
  var register: u64 = 0
  for k in 0..lane_count {
    invariant register == picked_up(@divisor, lanes, bytes, last_row, k)

    register = @skip_word(register ^ lanes[k] ^ bytes.load_le64(last_row + 8 * k))
  }

  proof lanes_are_picked_up(@divisor, start, bytes, last_row, lanes)
  register
}

// Scans less than a word in one step, by looking its bytes up as the last ones of a word.
fn Scanner.scan_tail(self, register: u64, tail: [u8]) -> u64 {
  require tail.size < 8

  claim result == @divisor.after(register, tail)

  var advanced = register >> (8 * tail.size)
  proof tail_starts(@divisor, register, tail.size)
  for k, byte in tail {
    invariant advanced == tail_so_far(@divisor, register, tail[..k], tail.size)

    proof tail_goes_on(@divisor, register, tail, k)
    advanced ^= @one_word[8 - tail.size + k][u8.wrap(register >> (8 * k)) ^ byte]
  }

  proof tail_ends(@divisor, register, tail)
  advanced
}
