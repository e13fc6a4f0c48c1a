// Why three exchanges transpose a square of bytes.
part of planes

// An exchange makes a byte's row and its place in the word trade one bit, which is the gap.
spec fn traded(mine: Int, other: Int, gap: Gap) -> Int {
  opaque

  require 0 <= mine < 8, 0 <= other < 8

  claim 0 <= result < 8

  mine ^ ((mine ^ other) & gap)
}

// Says whether this is word k of row r, after an exchange of those rows.
spec fn is_exchanged<n>(word: u64, rows: [[u64; n]; 8], r: Int, k: Int, gap: Gap) -> Bool {
  opaque

  require 0 <= r < 8, 0 <= k < n

  every j in 0..8 {
    byte_of(word, j) == byte_of(rows[traded(r, j, gap)][k], traded(j, r, gap))
  }
}

// The same, for a gap of 1 and the rows of a tile.
spec fn is_loaded(word: u64, tile: [u8], r: Int, k: Int) -> Bool {
  opaque

  require tile.size == tile_size, 0 <= r < 8, 0 <= k < 8

  every j in 0..8 {
    byte_of(word, j) == tile[row_size * traded(r, j, 1) + 8 * k + traded(j, r, 1)]
  }
}

spec fn interleaved(first: Row, second: Row, from: Int, at: Int) -> u8 {
  require 0 <= from <= 4, 0 <= at < row_size

  if at % 8 < 4 { first[at + from] } else { second[at - 4 + from] }
}

proof fn blended_byte(even: u64, odd: u64, gap: Gap, j: Int) {
  require 0 <= j < 8

  claim byte_of(blend(even, odd, gap), j)
    == byte_of(if j & gap == 0 { even } else { odd }, j) by bits
}

proof fn blending_exchanges<n>(rows: [[u64; n]; 8], r: Int, k: Int, gap: Gap) {
  require 0 <= r < 8, 0 <= k < n

  spec word = if r & gap == 0 {
    blend(rows[r][k], rows[r ^ gap][k] <<% (8 * gap), gap)
  } else {
    blend(rows[r ^ gap][k] >> (8 * gap), rows[r][k], gap)
  }

  claim is_exchanged(word, rows, r, k, gap)

  prove every j in 0..8 {
    byte_of(word, j) == byte_of(rows[traded(r, j, gap)][k], traded(j, r, gap))
  } by {
    pair_trades(rows[r][k], rows[r ^ gap][k], r, j, gap)
  }
}

proof fn pair_trades(mine: u64, other: u64, r: Int, j: Int, gap: Gap) {
  require 0 <= r < 8, 0 <= j < 8

  spec word = if r & gap == 0 {
    blend(mine, other <<% (8 * gap), gap)
  } else {
    blend(other >> (8 * gap), mine, gap)
  }

  spec stays = r & gap == j & gap
  claim traded(r, j, gap) == if stays { r } else { r ^ gap } by bits
  claim byte_of(word, j) == byte_of(if stays { mine } else { other }, traded(j, r, gap)) by bits
}

proof fn loading_exchanges(tile: [u8], r: Int, k: Int, first: Int, second: Int) {
  require tile.size == tile_size, 0 <= r < 8, 0 <= k < 8
  require first == row_size * (r - r % 2) + r % 2 + 8 * k, second == first + row_size - 1

  spec word = blend(tile.load_le64(first), tile.load_le64(second), 1)
  claim is_loaded(word, tile, r, k)

  prove every j in 0..8 {
    byte_of(word, j) == tile[row_size * traded(r, j, 1) + 8 * k + traded(j, r, 1)]
  } by {
    blended_byte(tile.load_le64(first), tile.load_le64(second), 1, j)
  }
}

proof fn interleaving_exchanges(rows: [[u64; 8]; 8], r: Int, k: Int, row: Row) {
  require 0 <= r < 8, 0 <= k < 8
  require every at in 0..row_size {
    row[at] == interleaved(row_of(rows[r % 4]), row_of(rows[r % 4 + 4]), r & 4, at)
  }

  claim is_exchanged(row.load_le64(8 * k), rows, r, k, 4)

  prove every j in 0..8 {
    row[8 * k + j] == byte_of(rows[traded(r, j, 4)][k], traded(j, r, 4))
  } by {
    prove traded(r, j, 4) == r % 4 + 4 * (j / 4) and traded(j, r, 4) == j % 4 + (r & 4) by bits
  }
}

// Follows one byte back through the exchanges.
proof fn exchanges_transpose<n>(
  rows: [[u64; n]; 8],
  bytes: [[u64; n]; 8],
  pairs: [[u64; n]; 8],
  halves: [[u64; n]; 8],
  k: Int,
  j: Int,
  r: Int,
) {
  require 0 <= k < n, 0 <= j < 8, 0 <= r < 8
  require every i in 0..8 { is_exchanged(bytes[i][k], rows, i, k, 1) }
  require every i in 0..8 { is_exchanged(pairs[i][k], bytes, i, k, 2) }
  require is_exchanged(halves[j][k], pairs, j, k, 4)

  claim byte_of(halves[j][k], r) == byte_of(rows[r][k], j)

  (row_1, place_1) = (traded(j, r, 4), traded(r, j, 4))
  (row_2, place_2) = (traded(row_1, place_1, 2), traded(place_1, row_1, 2))
  prove traded(row_2, place_2, 1) == r and traded(place_2, row_2, 1) == j by bits
  unfold is_exchanged(halves[j][k], pairs, j, k, 4)
  unfold is_exchanged(bytes[row_2][k], rows, row_2, k, 1)
}

proof fn tile_is_transposed(
  tile: [u8],
  bytes: [[u64; 8]; 8],
  halves: [[u64; 8]; 8],
  pairs: [[u64; 8]; 8],
  k: Int,
  j: Int,
  r: Int,
) {
  require tile.size == tile_size, 0 <= k < 8, 0 <= j < 8, 0 <= r < 8
  require every i in 0..8 { is_loaded(bytes[i][k], tile, i, k) }
  require every i in 0..8 { is_exchanged(halves[i][k], bytes, i, k, 4) }
  require is_exchanged(pairs[j][k], halves, j, k, 2)

  claim byte_of(pairs[j][k], r) == tile[row_size * r + 8 * k + j]

  (row_1, place_1) = (traded(j, r, 2), traded(r, j, 2))
  (row_2, place_2) = (traded(row_1, place_1, 4), traded(place_1, row_1, 4))
  prove traded(row_2, place_2, 1) == r and traded(place_2, row_2, 1) == j by bits
  unfold is_loaded(bytes[row_2][k], tile, row_2, k)
}
