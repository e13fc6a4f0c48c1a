// Scans long input in 64 lanes at once, with vector instructions.
//
// Input comes in *tiles* of 64 words, and in one step each lane takes its own word of a tile,
// just as the lanes of scanner.stet do. But the quick way for a vector to look things up is by
// nibbles, in a table of 16 bytes. So a tile is turned into eight *planes*, where plane j has byte
// j of every lane. Each nibble of a word then has a table for each plane of the register, and a
// narrow CRC has fewer planes to work out.
part proofs/wide_scanner

import ./division { Divisor, fits_bytes }
import ./planes { Planes, Row, tile_size, planes_of, transpose, word_at }
import ./scanner { Images, Scanner, are_images, row_size }

// A row's lanes are looked up in *groups*, and each group reads its own part of a table.
const group_size = 16
const group_count = row_size / group_size

// The processor fetches memory ahead of the reads in each page, but not past that page's end.
const page_size = 4096
const window_size = 8 * page_size

const no_input = [u8(0); tile_size]

// Item [j][i] says what each value of a word's nibble i adds to byte j of a later register.
type TileTable = [[Row; 16]; 8]

// Says how many words a table moves each group's registers ahead.
type Distances = [Size; group_count]

const onward_distances: Distances = [tile_size / 8; group_count]
const gathering_distances: Distances = [7, 5, 3, 1]

spec fn is_tile_table(table: [[Row; 16]], divisor: Divisor, distances: Distances) -> Bool {
  opaque

  table.size == 8 and has_groups(table, divisor, distances, group_count)
}

pub type WideScanner {
  pub readonly divisor: ProofOnly<Divisor>,
  // How many of a register's low bytes the CRC's width takes. The others are always zero.
  plane_count: Int,
  // Moves each lane on to its word of the next tile.
  onward: TileTable,
  // Is for the last tile. It moves each group's two words of a row to just before and just after
  // that row's end, so that the groups can be added together.
  gathering: TileTable,
}
  claim @divisor.fits(8 * @plane_count)
  claim is_tile_table(@onward, @divisor, onward_distances)
  claim is_tile_table(@gathering, @divisor, gathering_distances)

pub fn WideScanner.new(scanner: Scanner, width: Int) -> WideScanner {
  proved require scanner.divisor.fits(width)
  claim result.divisor == scanner.divisor

  WideScanner {
    divisor: scanner.divisor,
    plane_count: width.ceil_div(8),
    onward: tile_table(scanner, onward_distances),
    gathering: tile_table(scanner, gathering_distances),
  }
}

fn tile_table(scanner: Scanner, distances: Distances) -> TileTable {
  claim is_tile_table(result, scanner.divisor, distances)

  spec divisor = scanner.divisor
  var table: TileTable = [[[0; row_size]; 16]; 8]
  for group, distance in distances {
    images = scanner.images_after(distance)
    for nibble in 0..16 {
      invariant every j in 0..8 {
        every i in 0..nibble {
          has_entries(table[j][i], divisor, distances, j, i, group + 1)
        }
      }

      entries = nibble_entries(images, nibble, scanner.divisor, proof_only(distance))
      planes = transpose(entries)
      for j in 0..8 {
        // The earlier groups keep the entries that they were given.
        invariant has_groups(table, divisor, distances, group)

        // So do this group's earlier nibbles, and this nibble's earlier planes.
        invariant every p in 0..8 {
          every i in 0..nibble {
            has_entries(table[p][i], divisor, distances, p, i, group + 1)
          }
        }

        invariant every p in 0..j {
          has_entries(table[p][nibble], divisor, distances, p, nibble, group + 1)
        }

        spec before = table[j][nibble]
        store_group(edit table[j][nibble], group, planes[j])
        proof group_is_added(
          before,
          table[j][nibble],
          divisor,
          distances,
          j,
          nibble,
          group,
          entries,
          planes[j],
        )
      }
    }
  }

  table
}

// Returns what each value of a nibble turns into, in two columns of eight.
inline fn nibble_entries(
  images: Images,
  nibble: Size,
  divisor: ProofOnly<Divisor>,
  distance: ProofOnly<Int>,
) -> [[u64; 2]; 8] {
  require nibble < 16

  proved require are_images(images, divisor, 8 * distance)
  claim every value in 0..16 {
    result[value % 8][value / 8] == nibble_entry(divisor, distance, nibble, value)
  }

  var entries = [[u64(0); 2]; 8]
  for value in 0..16 {
    var entry: u64 = 0
    for bit in 0..4 {
      invariant entry == image_sum(images, nibble, value, bit)

      if (value >> bit) & 1 == 1 { entry ^= images[4 * nibble + bit] }
    }

    proof images_add_up(images, divisor, distance, nibble, value)
    entries[value % 8][value / 8] = entry
  }

  entries
}

inline fn store_group(edit row: Row, group: Size, words: [u64; 2]) {
  require group < group_count

  claim every at in 0..group_size * group { row[at] == (old row)[at] }
  claim every value in 0..16 {
    row[group_size * group + value] == byte_of(words[value / 8], value % 8)
  }

  row.store_le64(group_size * group, words[0])
  row.store_le64(group_size * group + 8, words[1])
}

// Returns the same as `scanner.scan`.
pub fn WideScanner.scan(self, scanner: Scanner, start: u64, bytes: [u8]) -> u64 {
  proved require scanner.divisor == @divisor
  claim result == @divisor.after(start, bytes)
  claim never allocates

  if bytes.size < tile_size { return scanner.scan(start, bytes) }

  // A few odd bytes aren't worth a tile of their own.
  odd_size = bytes.size % tile_size
  lead = if odd_size < row_size { odd_size } else { 0 }
  register = if lead > 0 { scanner.scan(start, bytes[..lead]) } else { start }
  proof scan_goes_on(@divisor, start, bytes, lead, bytes.size)
  match @plane_count {
    1 => scan_tiles<1>(self, scanner, register, bytes[lead..])
    2 => scan_tiles<2>(self, scanner, register, bytes[lead..])
    3 => scan_tiles<3>(self, scanner, register, bytes[lead..])
    4 => scan_tiles<4>(self, scanner, register, bytes[lead..])
    else => scan_tiles<8>(self, scanner, register, bytes[lead..])
  }
}

// Scans with registers of `n` planes. The first tile may be short, but needs a word for `start`.
simd fn scan_tiles<n>(wide: WideScanner, scanner: Scanner, start: u64, bytes: [u8]) -> u64 {
  require n <= 8, bytes.size >= tile_size, (bytes.size - 1) % tile_size + 1 >= 8

  proved require scanner.divisor == wide.divisor, wide.divisor.fits(8 * n)
  claim result == wide.divisor.after(start, bytes)

  // Leading zeros leave a register of zero as it is, so they can fill up the first tile. Copying a
  // whole tile's worth of bytes after them is quicker than copying a number that varies.
  first_size = (bytes.size - 1) % tile_size + 1
  padding = tile_size - first_size
  var padded = [u8(0); 2 * tile_size]
  padded[padding..padding + tile_size].copy_from(bytes[..tile_size])
  padded.store_le64(padding, start ^ bytes.load_le64(0))

  // The last step is in the loop too, so that the machine code has just one copy of a step.
  var registers = planes_of(padded[..tile_size])
  proof first_tile_goes_in(wide.divisor, start, bytes[..first_size], padded[..tile_size], registers)
  for at in first_size..=bytes.size by tile_size {
    invariant (bytes.size - at) % tile_size == 0

    // The lanes stand for the remainder so far. After the last step, they do so in gathered form.
    invariant if at <= bytes.size {
      merged(wide.divisor, registers, 64) == wide.divisor.after(start, bytes[..at])
    } else {
      gathered(wide.divisor, registers, 8) == wide.divisor.after(start, bytes)
        and are_narrow(registers, n)
    }

    spec before = registers
    fetch_ahead(bytes, at - first_size)
    has_more = at + tile_size <= bytes.size
    table = if has_more { wide.onward[..] } else { wide.gathering[..] }
    tile = if has_more { bytes[at..at + tile_size] } else { no_input[..] }
    registers = step<n>(table, registers, tile)
    proof {
      if has_more {
        tile_goes_in(wide.divisor, table, n, start, bytes, at, before, registers)
      } else {
        lanes_are_gathered(wide.divisor, table, n, tile, before, registers)
      }
    }
  }

  merge_lanes<n>(scanner, registers)
}

// Asks for the bytes that come after those at `at`. That goes on past the end of the input,
// which is harmless, since a caller's next piece is often there.
inline fn fetch_ahead(bytes: [u8], at: Size) {
  for r in 0..8 { bytes.prefetch(at + page_size + row_size * r) }

  // Memory is nearly half again as fast when several pages are read side by side. So each tile
  // also asks for a row from every page of the next window. For short input, that's too much of a
  // guess.
  if bytes.size >= window_size {
    next_window = at - at % window_size + window_size
    for page in 0..8 {
      bytes.prefetch(next_window + page_size * page + at % window_size / 8)
    }
  }
}

// Moves each lane's register ahead as the table says, and XORs in its word of the tile.
inline fn step<n>(table: [[Row; 16]], registers: Planes, tile: [u8]) -> Planes {
  require n <= 8, table.size == 8, tile.size == tile_size

  claim has_sums(result, table, n, registers, tile, 8)

  var advanced = planes_of(tile)
  for i in 0..8 {
    var low = [u8(0); row_size], high = [u8(0); row_size]
    for k in 0..row_size { low[k] = registers[i][k] & 15 }
    for k in 0..row_size { high[k] = registers[i][k] >> 4 }
    for j in 0..n {
      invariant every p in 0..8 {
        every lane in 0..row_size {
          advanced[p][lane] == lane_sum(
            table,
            registers,
            tile,
            p,
            lane,
            if p < j { i + 1 } else if p < n { i } else { 0 },
          )
        }
      }

      for k in 0..row_size {
        invariant every lane in 0..row_size {
          advanced[j][lane]
            == lane_sum(table, registers, tile, j, lane, if lane < k { i + 1 } else { i })
        }

        advanced[j][k] ^= look_up(table[j][2 * i], k, low[k])
          ^ look_up(table[j][2 * i + 1], k, high[k])
      }
    }
  }

  advanced
}

// A nibble is never 128 or more. But written in just this way, a lookup is exactly x86's byte
// shuffle, and simpler ways cost a second instruction.
inline fn look_up(table: Row, lane: Size, nibble: u8) -> u8 {
  require lane < row_size

  if nibble < 128 { table[(lane & 48) + Int(nibble & 15)] } else { 0 }
}

// Adds up the lanes that the gathering table has left, as one register at the end of the tile.
inline fn merge_lanes<n>(scanner: Scanner, registers: Planes) -> u64 {
  require n <= 8

  proved require scanner.divisor.fits(8 * n), are_narrow(registers, n)
  claim result == gathered(scanner.divisor, registers, 8)

  // Each row now has one register for its last word, and one for the word after that.
  rows = add_groups<n>(registers)
  var last = rows[0][0], after = rows[0][1]
  proof zeros_keep_zero(scanner.divisor, row_size)
  for r in 1..8 {
    invariant scanner.divisor.after_zeros(last, 8) ^ after
      == gathered(scanner.divisor, registers, r)
    invariant fits_bytes(last, n) and fits_bytes(after, n)

    proof row_is_gathered(scanner.divisor, n, last, after, rows[r][0], rows[r][1])
    last = scanner.skip_row(last, n) ^ rows[r][0]
    after = scanner.skip_row(after, n) ^ rows[r][1]
  }

  scanner.skip_word(last) ^ after
}

// Adds the four groups together, and turns their planes back into two registers for each row.
inline fn add_groups<n>(registers: Planes) -> [[u64; 2]; 8] {
  require n <= 8

  proved require are_narrow(registers, n)
  claim every r in 0..8 {
    every k in 0..2 {
      result[r][k] == group_sum(registers, 8 * k + r, group_count) and fits_bytes(result[r][k], n)
    }
  }

  var sums = [[u64(0); 2]; 8]
  for j in 0..n {
    invariant every p in 0..8 {
      every k in 0..2 {
        sums[p][k] == plane_sum(registers[p], k, if p < j { group_count } else { 0 })
      }
    }

    for group in 0..group_count {
      for k in 0..2 {
        invariant every p in 0..8 {
          every c in 0..2 {
            sums[p][c] == plane_sum(
              registers[p],
              c,
              if p < j {
                group_count
              } else if p > j {
                0
              } else if c < k {
                group + 1
              } else {
                group
              },
            )
          }
        }

        sums[j][k] ^= registers[j].load_le64(group_size * group + 8 * k)
      }
    }
  }

  rows = transpose(sums)
  prove every r in 0..8 {
    every k in 0..2 {
      rows[r][k] == group_sum(registers, 8 * k + r, group_count) and fits_bytes(rows[r][k], n)
    }
  } by {
    groups_add_up(registers, n, r, k, rows[r][k])
  }

  rows
}
