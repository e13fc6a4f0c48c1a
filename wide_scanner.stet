// Scans long input in 64 lanes at once, with vector instructions.
//
// Input comes in *blocks* of 64 words, and in one step each lane takes its own word of a block,
// just as the lanes of scanner.stet do. But the quick way for a vector to look things up is by
// nibbles, in a table of 16 bytes. So a block is turned into eight *planes*, where plane j has byte
// j of every lane. Each nibble of a word then has a table for each plane of the register, and a
// narrow CRC has fewer planes to work out.
import ./planes { Planes, Row, block_size, planes_of, transpose }
import ./scanner { Scanner, row_size }

// A row's lanes are looked up in *groups*, and each group reads its own part of a table.
const group_size = 16
const group_count = row_size / group_size

// The processor fetches memory ahead of the reads in each page, but not past that page's end.
const page_size = 4096
const window_size = 8 * page_size

const no_input = [u8(0); block_size]

// Item [j][i] says what each value of a word's nibble i adds to byte j of a later register.
type BlockTable = [[Row; 16]; 8]

pub type WideScanner {
  // How many of a register's low bytes the CRC's width takes. The others are always zero.
  plane_count: Int,
  // Moves each lane on to its word of the next block.
  onward: BlockTable,
  // Is for the last block. It moves each group's two words of a row to just before and just after
  // that row's end, so that the groups can be added together.
  gathering: BlockTable,
}

pub fn WideScanner.new(scanner: Scanner, width: Int) -> WideScanner {
  WideScanner {
    plane_count: width.ceil_div(8),
    onward: block_table(scanner, [block_size / 8; group_count]),
    gathering: block_table(scanner, [7, 5, 3, 1]),
  }
}

// Builds the table that moves each group's registers ahead by its own distance, in words.
fn block_table(scanner: Scanner, distances: [Size; group_count]) -> BlockTable {
  var table: BlockTable = [[[0; row_size]; 16]; 8]
  for group, distance in distances {
    images = scanner.images_after(distance)
    for nibble in 0..16 {
      var entries = [[u64(0); 2]; 8]
      for value in 0..16 {
        for bit in 0..4 {
          if (value >> bit) & 1 == 1 { entries[value % 8][value / 8] ^= images[4 * nibble + bit] }
        }
      }

      for j, plane in transpose(entries) {
        for k in 0..2 {
          table[j][nibble].store_le64(group_size * group + 8 * k, plane[k])
        }
      }
    }
  }

  table
}

// Returns the same as `scanner.scan`, where that's the scanner that this was made from.
pub fn WideScanner.scan(self, scanner: Scanner, start: u64, bytes: [u8]) -> u64 {
  claim never allocates

  if bytes.size < block_size { return scanner.scan(start, bytes) }

  // A few odd bytes aren't worth a block of their own.
  odd_size = bytes.size % block_size
  lead = if odd_size < row_size { odd_size } else { 0 }
  register = if lead > 0 { scanner.scan(start, bytes[..lead]) } else { start }
  match @plane_count {
    1 => scan_blocks<1>(self, scanner, register, bytes[lead..])
    2 => scan_blocks<2>(self, scanner, register, bytes[lead..])
    3 => scan_blocks<3>(self, scanner, register, bytes[lead..])
    4 => scan_blocks<4>(self, scanner, register, bytes[lead..])
    else => scan_blocks<8>(self, scanner, register, bytes[lead..])
  }
}

// Scans with registers of `n` planes. The first block may be short, but needs a word for `start`.
simd fn scan_blocks<n>(wide: WideScanner, scanner: Scanner, start: u64, bytes: [u8]) -> u64 {
  require n <= 8, bytes.size >= block_size, (bytes.size - 1) % block_size + 1 >= 8

  // Leading zeros leave a register of zero as it is, so they can fill up the first block. Copying a
  // whole block's worth of bytes after them is quicker than copying a number that varies.
  first_size = (bytes.size - 1) % block_size + 1
  padding = block_size - first_size
  var padded = [u8(0); 2 * block_size]
  padded[padding..padding + block_size].copy_from(bytes[..block_size])
  padded.store_le64(padding, start ^ bytes.load_le64(0))

  // The last step is in the loop too, so that the machine code has just one copy of a step.
  var registers = planes_of(padded[..block_size])
  for at in first_size..=bytes.size by block_size {
    fetch_ahead(bytes, at - first_size)
    has_more = at + block_size <= bytes.size
    table = if has_more { wide.onward[..] } else { wide.gathering[..] }
    block = if has_more { bytes[at..at + block_size] } else { no_input[..] }
    registers = step<n>(table, registers, block)
  }

  merge_lanes<n>(scanner, registers)
}

// Asks for the bytes that come after those at `at`. That goes on past the end of the input,
// which is harmless, since a caller's next piece is often there.
inline fn fetch_ahead(bytes: [u8], at: Size) {
  for r in 0..8 { bytes.prefetch(at + page_size + row_size * r) }

  // Memory is nearly half again as fast when several pages are read side by side. So each block
  // also asks for a row from every page of the next window. For short input, that's too much of a
  // guess.
  if bytes.size >= window_size {
    next_window = at - at % window_size + window_size
    for page in 0..8 {
      bytes.prefetch(next_window + page_size * page + at % window_size / 8)
    }
  }
}

// Moves each lane's register ahead as the table says, and XORs in its word of the block.
inline fn step<n>(table: [[Row; 16]], registers: Planes, block: [u8]) -> Planes {
  require n <= 8, table.size == 8, block.size == block_size

  var advanced = planes_of(block)
  for i in 0..8 {
    var low = [u8(0); row_size], high = [u8(0); row_size]
    for k in 0..row_size { low[k] = registers[i][k] & 15 }
    for k in 0..row_size { high[k] = registers[i][k] >> 4 }
    for j in 0..n {
      for k in 0..row_size {
        advanced[j][k] ^= look_up(table[j][2 * i], k, low[k])
          ^ look_up(table[j][2 * i + 1], k, high[k])
      }
    }
  }

  advanced
}

// A nibble is never 128 or more. But written in just this way, a lookup is exactly x86's byte
// shuffle, and simpler ways cost a second instruction.
inline fn look_up(table: Row, lane: Size, nibble: u8) -> u8 {
  require lane < row_size

  if nibble < 128 { table[(lane & 48) + Int(nibble & 15)] } else { 0 }
}

// Adds up the lanes that the gathering table has left, as one register at the end of the block.
inline fn merge_lanes<n>(scanner: Scanner, registers: Planes) -> u64 {
  require n <= 8

  var sums = [[u64(0); 2]; 8]
  for j in 0..n {
    for group in 0..group_count {
      for k in 0..2 {
        sums[j][k] ^= registers[j].load_le64(group_size * group + 8 * k)
      }
    }
  }

  // Each row now has one register for its last word, and one for the word after that.
  rows = transpose(sums)
  var last = rows[0][0], after = rows[0][1]
  for r in 1..8 {
    last = scanner.skip_row(last, n) ^ rows[r][0]
    after = scanner.skip_row(after, n) ^ rows[r][1]
  }

  scanner.skip_word(last) ^ after
}
