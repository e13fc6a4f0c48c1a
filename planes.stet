// Turns eight rows of words into eight *planes*, and back. Byte r of word k in plane j is byte j of
// word k in row r. So each column of words is a square of bytes, which gets transposed.
//
// That takes three *exchanges*, in any order. The one with a gap of g pairs each row with the one g
// further on. It cuts their words into pieces of g bytes, and swaps the first row's odd pieces with
// the second's even ones.
part proofs/planes

import ./scanner { row_size }

// A *tile* is the eight rows of input that the wide scanner takes in one step.
pub const tile_size = 8 * row_size

// It's one vector with AVX-512, and two with AVX2.
pub type Row = [u8; row_size]

pub type Planes = [Row; 8]

type Gap = Int where it == 1 or it == 2 or it == 4

// Turns rows of `n` words into planes, or planes into rows.
pub inline fn transpose<n>(rows: [[u64; n]; 8]) -> [[u64; n]; 8] {
  claim every k in 0..n {
    every j in 0..8 {
      every r in 0..8 { byte_of(result[j][k], r) == byte_of(rows[r][k], j) }
    }
  }

  bytes = exchange(rows, 1)
  pairs = exchange(bytes, 2)
  halves = exchange(pairs, 4)
  prove every k in 0..n {
    every j in 0..8 {
      every r in 0..8 { byte_of(halves[j][k], r) == byte_of(rows[r][k], j) }
    }
  } by {
    exchanges_transpose(rows, bytes, pairs, halves, k, j, r)
  }

  halves
}

// Says where in a tile a lane's word is. A lane is the same place in each of the planes.
pub spec fn word_at(lane: Int) -> Int { row_size * (lane % 8) + 8 * (lane / 8) }

// Transposes a tile of input. It has quicker ways to do two of the exchanges.
pub inline fn planes_of(tile: [u8]) -> Planes {
  require tile.size == tile_size

  claim every j in 0..8 {
    every lane in 0..row_size { result[j][lane] == tile[word_at(lane) + j] }
  }

  bytes = load_and_exchange_bytes(tile)
  halves = exchange_halves(bytes)
  words = exchange(halves, 2)
  var planes: Planes = [[0; row_size]; 8]
  for j in 0..8 {
    prove every lane in 0..row_size {
      byte_of(words[j][lane / 8], lane % 8) == tile[word_at(lane) + j]
    } by {
      tile_is_transposed(tile, bytes, halves, words, lane / 8, j, lane % 8)
    }

    planes[j] = row_of(words[j])
  }

  planes
}

inline fn row_of(words: [u64; 8]) -> Row {
  claim every at in 0..row_size { result[at] == byte_of(words[at / 8], at % 8) }

  var row = [u8(0); row_size]
  for k in 0..8 { row.store_le64(8 * k, words[k]) }

  row
}

inline fn exchange<n>(rows: [[u64; n]; 8], gap: Gap) -> [[u64; n]; 8] {
  claim every r in 0..8 {
    every k in 0..n { is_exchanged(result[r][k], rows, r, k, gap) }
  }

  var out = [[u64(0); n]; 8]
  for r in 0..8 {
    if r & gap == 0 {
      for k in 0..n {
        invariant every c in 0..k { is_exchanged(out[r][c], rows, r, c, gap) }

        proof blending_exchanges(rows, r, k, gap)
        out[r][k] = blend(rows[r][k], rows[r ^ gap][k] <<% (8 * gap), gap)
      }
    } else {
      for k in 0..n {
        invariant every c in 0..k { is_exchanged(out[r][c], rows, r, c, gap) }

        proof blending_exchanges(rows, r, k, gap)
        out[r][k] = blend(rows[r ^ gap][k] >> (8 * gap), rows[r][k], gap)
      }
    }
  }

  out
}

// Takes the even pieces of one word, and the odd pieces of another.
inline fn blend(even: u64, odd: u64, gap: Gap) -> u64 {
  mask: u64 = match gap {
    1 => 0x00ff_00ff_00ff_00ff
    2 => 0x0000_ffff_0000_ffff
    else => 0x0000_0000_ffff_ffff
  }

  (even & mask) | (odd & ~mask)
}

// The exchange with a gap of 1. Loading a word from one byte earlier or later saves shifting it.
inline fn load_and_exchange_bytes(tile: [u8]) -> [[u64; 8]; 8] {
  require tile.size == tile_size

  claim every r in 0..8 {
    every k in 0..8 { is_loaded(result[r][k], tile, r, k) }
  }

  var out = [[u64(0); 8]; 8]
  for r in 0..8 {
    first = row_size * (r - r % 2) + r % 2
    second = first + row_size - 1
    for k in 0..8 {
      invariant every c in 0..k { is_loaded(out[r][c], tile, r, c) }

      proof loading_exchanges(tile, r, k, first + 8 * k, second + 8 * k)
      out[r][k] = blend(tile.load_le64(first + 8 * k), tile.load_le64(second + 8 * k), 1)
    }
  }

  out
}

// The exchange with a gap of 4. Moving whole halves of words takes one shuffle for each row.
inline fn exchange_halves(rows: [[u64; 8]; 8]) -> [[u64; 8]; 8] {
  claim every r in 0..8 {
    every k in 0..8 { is_exchanged(result[r][k], rows, r, k, 4) }
  }

  var out = [[u64(0); 8]; 8]
  for r in 0..8 {
    row = interleave_halves(row_of(rows[r % 4]), row_of(rows[r % 4 + 4]), r & 4)
    for k in 0..8 {
      proof interleaving_exchanges(rows, r, k, row)
      out[r][k] = row.load_le64(8 * k)
    }
  }

  out
}

// Makes each word from half of the first row's and half of the second's, starting at byte `from`.
inline fn interleave_halves(first: Row, second: Row, from: Size) -> Row {
  require from <= 4

  claim every at in 0..row_size { result[at] == interleaved(first, second, from, at) }

  var row = [u8(0); row_size]
  for half in 0..16 {
    at = 8 * (half / 2) + from
    row.store_le32(4 * half, if half % 2 == 0 { first.load_le32(at) } else { second.load_le32(at) })
  }

  row
}
