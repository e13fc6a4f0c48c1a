// The lookup tables, and the loops that run bytes through them.
//
// The remainder is kept in a *register*, whose bits are laid out as those of the next eight bytes
// of input are when they're loaded as a little-endian word. So input is simply XORed in, and only
// the tables' contents depend on the width and the bit order.
//
// A register is made from an *aligned* number, which has its highest term in bit 63 and zeros below
// x^0. That way the same code serves every width, even one of under a byte.

// Each step has to wait for the last one's lookups, so long input is dealt out a word at a time to
// several registers, whose steps the processor overlaps. Four are over twice as fast as one, and
// more gain next to nothing.
const lane_count = 4
const row_size = 8 * lane_count

// Says what each value of one of a register's bytes turns into, some number of bytes later.
type ByteTable = [u64; 256]

// Has a table for each of a register's bytes. A CRC is linear, so their entries can be XORed.
type WordTable = [ByteTable; 8]

pub type Scanner { pub readonly is_reflected: Bool, one_word: WordTable, one_row: WordTable }

pub fn Scanner.new(aligned_polynomial: u64, is_reflected: Bool) -> Scanner {
  var one_byte: ByteTable = [0; 256]
  for byte in 0..256 {
    var remainder = switch_layout(u64(byte), is_reflected)
    for _ in 0..8 {
      remainder = (remainder <<% 1) ^ (aligned_polynomial * (remainder >> 63))
    }

    one_byte[byte] = switch_layout(remainder, is_reflected)
  }

  Scanner {
    is_reflected,
    one_word: word_table(one_byte, 8),
    one_row: word_table(one_byte, row_size),
  }
}

// Builds the table that moves a register `distance` bytes ahead.
fn word_table(one_byte: ByteTable, distance: Size) -> WordTable {
  require distance >= 8

  var tables: WordTable = [[0; 256]; 8]
  for byte in 0..256 {
    // The register's byte k takes k steps to become the lowest, which leaves it `distance - k`.
    var register = u64(byte)
    for k in reverse 0..distance {
      register = one_byte[u8.wrap(register)] ^ (register >> 8)
      if k < 8 { tables[k][byte] = register }
    }
  }

  tables
}

// Turns an aligned number into a register, or a register back into an aligned number.
pub fn switch_layout(bits: u64, is_reflected: Bool) -> u64 {
  if is_reflected { bits.reverse_bits() } else { bits.swap_bytes() }
}

inline fn advance(tables: WordTable, register: u64) -> u64 {
  var advanced: u64 = 0
  for k in 0..8 { advanced ^= tables[k][u8.wrap(register >> (8 * k))] }
  advanced
}

// Returns what a register becomes after eight bytes of zeros.
pub inline fn Scanner.skip_word(self, register: u64) -> u64 { advance(@one_word, register) }

// Returns what a register becomes once these bytes have been divided too.
pub fn Scanner.scan(self, start: u64, bytes: [u8]) -> u64 {
  claim never allocates

  var register = start, at: Size = 0
  if bytes.size >= 2 * row_size {
    at = bytes.size - bytes.size % row_size
    register = @scan_rows(register, bytes[..at])
  }

  while at + 8 <= bytes.size {
    register = @skip_word(register ^ bytes.load_le64(at))
    at += 8
  }

  @scan_tail(register, bytes[at..])
}

// Scans whole rows. Each lane sees one word of every row, as if the other words were zeros.
fn Scanner.scan_rows(self, start: u64, bytes: [u8]) -> u64 {
  require bytes.size >= row_size, bytes.size % row_size == 0

  last_row = bytes.size - row_size
  var lanes = [u64(0); lane_count]
  lanes[0] = start
  for row in 0..last_row by row_size {
    for k in 0..lane_count {
      lanes[k] = advance(@one_row, lanes[k] ^ bytes.load_le64(row + 8 * k))
    }
  }

  // Each lane has now reached its word of the last row, so one register picks them up in passing.
  var register: u64 = 0
  for k in 0..lane_count {
    register = @skip_word(register ^ lanes[k] ^ bytes.load_le64(last_row + 8 * k))
  }

  register
}

// Scans less than a word in one step, by looking its bytes up as the last ones of a word.
fn Scanner.scan_tail(self, register: u64, tail: [u8]) -> u64 {
  require tail.size < 8

  var advanced = register >> (8 * tail.size)
  for k, byte in tail {
    advanced ^= @one_word[8 - tail.size + k][u8.wrap(register >> (8 * k)) ^ byte]
  }

  advanced
}
