// Turns eight rows of words into eight *planes*, and back. Byte r of word k in plane j is byte j of
// word k in row r. So each column of words is a square of bytes, which gets transposed.
//
// That takes three *exchanges*, in any order. The one with a gap of g pairs each row with the one g
// further on. It cuts their words into pieces of g bytes, and swaps the first row's odd pieces with
// the second's even ones.
import ./scanner { row_size }

pub const block_size = 8 * row_size

// It's one vector with AVX-512, and two with AVX2.
pub type Row = [u8; row_size]

pub type Planes = [Row; 8]

type Gap = Int where it == 1 or it == 2 or it == 4

// Turns rows of `n` words into planes, or planes into rows.
pub inline fn transpose<n>(rows: [[u64; n]; 8]) -> [[u64; n]; 8] {
  exchange(exchange(exchange(rows, 1), 2), 4)
}

// Transposes a block of input. It has quicker ways to do two of the exchanges.
pub inline fn planes_of(block: [u8]) -> Planes {
  require block.size == block_size

  words = exchange(exchange_halves(load_and_exchange_bytes(block)), 2)
  var planes: Planes = [[0; row_size]; 8]
  for j in 0..8 { planes[j] = row_of(words[j]) }
  planes
}

inline fn row_of(words: [u64; 8]) -> Row {
  var row = [u8(0); row_size]
  for k in 0..8 { row.store_le64(8 * k, words[k]) }
  row
}

inline fn exchange<n>(rows: [[u64; n]; 8], gap: Gap) -> [[u64; n]; 8] {
  var out = [[u64(0); n]; 8]
  for r in 0..8 {
    if r & gap == 0 {
      for k in 0..n {
        out[r][k] = blend(rows[r][k], rows[r ^ gap][k] <<% (8 * gap), gap)
      }
    } else {
      for k in 0..n {
        out[r][k] = blend(rows[r ^ gap][k] >> (8 * gap), rows[r][k], gap)
      }
    }
  }

  out
}

// Takes the even pieces of one word, and the odd pieces of another.
inline fn blend(even: u64, odd: u64, gap: Gap) -> u64 {
  mask: u64 = match gap {
    1 => 0x00ff_00ff_00ff_00ff
    2 => 0x0000_ffff_0000_ffff
    else => 0x0000_0000_ffff_ffff
  }

  (even & mask) | (odd & ~mask)
}

// The exchange with a gap of 1. Loading a word from one byte earlier or later saves shifting it.
inline fn load_and_exchange_bytes(block: [u8]) -> [[u64; 8]; 8] {
  require block.size == block_size

  var out = [[u64(0); 8]; 8]
  for r in 0..8 {
    first = row_size * (r - r % 2) + r % 2
    second = first + row_size - 1
    for k in 0..8 {
      out[r][k] = blend(block.load_le64(first + 8 * k), block.load_le64(second + 8 * k), 1)
    }
  }

  out
}

// The exchange with a gap of 4. Moving whole halves of words takes one shuffle for each row.
inline fn exchange_halves(rows: [[u64; 8]; 8]) -> [[u64; 8]; 8] {
  var out = [[u64(0); 8]; 8]
  for r in 0..8 {
    (first, second) = (row_of(rows[r % 4]), row_of(rows[r % 4 + 4]))
    var row = [u8(0); row_size]
    for half in 0..16 {
      at = 8 * (half / 2) + (r & 4)
      row.store_le32(
        4 * half,
        if half % 2 == 0 { first.load_le32(at) } else { second.load_le32(at) },
      )
    }

    for k in 0..8 { out[r][k] = row.load_le64(8 * k) }
  }

  out
}
