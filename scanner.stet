// The lookup tables, and the loops that run bytes through them.
//
// The remainder is kept in a *register*, whose bits are laid out as those of the next eight bytes
// of input are when they're loaded as a little-endian word. So input is simply XORed in, and only
// the tables' contents depend on the width and the bit order.
//
// A register is made from an *aligned* number, which has its highest term in bit 63 and zeros below
// x^0. That way the same code serves every width, even one of under a byte.

// Each step has to wait for the last one's lookups, so longer input is dealt out a word at a time
// to several registers, whose steps the processor overlaps. Four would be enough for that, but
// wide_scanner.stet needs the table for a row of eight.
const lane_count = 8
pub const row_size = 8 * lane_count

// Item [k][v] says what a register turns into some words later, if its byte k is v and the others
// are zero. A CRC is linear, so the entries for a register's eight bytes can be XORed.
type WordTable = [[u64; 256]; 8]

// Says the same of each of a register's bits, which is enough to make any such table.
pub type Images = [u64; 64]

pub type Scanner { pub readonly is_reflected: Bool, one_word: WordTable, one_row: WordTable }

pub fn Scanner.new(aligned_polynomial: u64, is_reflected: Bool) -> Scanner {
  // A word of zeros turns x^k into x^(k + 64), modulo the polynomial. For x^0, that's the
  // polynomial without its top term.
  var images: Images = [0; 64], power = aligned_polynomial
  for k in 0..64 {
    bit = if is_reflected { 63 - k } else { k ^ 56 }  // This is where `switch_layout` puts bit k.
    images[bit] = switch_layout(power, is_reflected)
    power = (power <<% 1) ^ (aligned_polynomial * (power >> 63))
  }

  one_word = word_table(images)
  for _ in 1..lane_count {
    for edit image in images { image = advance(one_word, image) }
  }

  Scanner { is_reflected, one_word, one_row: word_table(images) }
}

fn word_table(images: Images) -> WordTable {
  var table: WordTable = [[0; 256]; 8]
  for k in 0..8 {
    for bit in 0..8 {
      for lower in 0..1 << bit {
        table[k][(1 << bit) + lower] = table[k][lower] ^ images[8 * k + bit]
      }
    }
  }

  table
}

// Returns what each of a register's bits turns into after some words of zeros.
pub fn Scanner.images_after(self, word_count: Size) -> Images {
  var images: Images = [0; 64]
  for bit in 0..64 { images[bit] = u64(1) << bit }
  for _ in 0..word_count / lane_count {
    for edit image in images { image = @skip_row(image) }
  }

  for _ in 0..word_count % lane_count {
    for edit image in images { image = @skip_word(image) }
  }

  images
}

// Turns an aligned number into a register, or a register back into an aligned number.
pub fn switch_layout(bits: u64, is_reflected: Bool) -> u64 {
  if is_reflected { bits.reverse_bits() } else { bits.swap_bytes() }
}

inline fn advance(table: WordTable, register: u64, byte_count: Size = 8) -> u64 {
  require byte_count <= 8

  var advanced: u64 = 0
  for k in 0..byte_count { advanced ^= table[k][u8.wrap(register >> (8 * k))] }
  advanced
}

// Returns what a register becomes after eight bytes of zeros.
pub inline fn Scanner.skip_word(self, register: u64) -> u64 { advance(@one_word, register) }

// Returns what a register becomes after a row of zeros, if only its low `byte_count` bytes are set.
pub inline fn Scanner.skip_row(self, register: u64, byte_count: Size = 8) -> u64 {
  require byte_count <= 8

  advance(@one_row, register, byte_count)
}

// Returns what a register becomes once these bytes have been divided too.
pub fn Scanner.scan(self, start: u64, bytes: [u8]) -> u64 {
  claim never allocates

  var register = start, at: Size = 0
  if bytes.size >= 2 * row_size {
    at = bytes.size - bytes.size % row_size
    register = @scan_rows(register, bytes[..at])
  }

  while at + 8 <= bytes.size {
    register = @skip_word(register ^ bytes.load_le64(at))
    at += 8
  }

  @scan_tail(register, bytes[at..])
}

// Scans whole rows. Each lane sees one word of every row, as if the other words were zeros.
fn Scanner.scan_rows(self, start: u64, bytes: [u8]) -> u64 {
  require bytes.size >= row_size, bytes.size % row_size == 0

  last_row = bytes.size - row_size
  var lanes = [u64(0); lane_count]
  lanes[0] = start
  for row in 0..last_row by row_size {
    for k in 0..lane_count {
      lanes[k] = advance(@one_row, lanes[k] ^ bytes.load_le64(row + 8 * k))
    }
  }

  // Each lane has now reached its word of the last row, so one register picks them up in passing.
  var register: u64 = 0
  for k in 0..lane_count {
    register = @skip_word(register ^ lanes[k] ^ bytes.load_le64(last_row + 8 * k))
  }

  register
}

// Scans less than a word in one step, by looking its bytes up as the last ones of a word.
fn Scanner.scan_tail(self, register: u64, tail: [u8]) -> u64 {
  require tail.size < 8

  var advanced = register >> (8 * tail.size)
  for k, byte in tail {
    advanced ^= @one_word[8 - tail.size + k][u8.wrap(register >> (8 * k)) ^ byte]
  }

  advanced
}
