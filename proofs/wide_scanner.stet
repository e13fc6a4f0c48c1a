// Why the 64 lanes give what a byte at a time would.
part of wide_scanner

import ../division {
  low_bits, no_zeros, pieces_follow, scan_goes_on, start_separates, word_goes_in, xor_associates,
  xor_regroups, zeros_add, zeros_are_linear, zeros_keep_zero, zeros_leave_it_narrow,
}
import ../scanner { image_of }

// The tables

// Returns what one nibble of a register turns into, `distance` words later.
spec fn nibble_entry(divisor: Divisor, distance: Int, nibble: Int, value: Int) -> u64 {
  opaque

  require 0 <= nibble < 16, 0 <= value < 16

  divisor.after_zeros(u64(value) <<% (4 * nibble), 8 * distance)
}

// Says whether this is item [j][nibble] of a tile table, as far as its first `count` groups.
spec fn has_entries(
  row: Row,
  divisor: Divisor,
  distances: Distances,
  j: Int,
  nibble: Int,
  count: Int,
) -> Bool {
  opaque

  require 0 <= j < 8, 0 <= nibble < 16, 0 <= count <= group_count

  every at in 0..group_size * count {
    row[at]
      == byte_of(nibble_entry(divisor, distances[at / group_size], nibble, at % group_size), j)
  }
}

spec fn has_groups(table: [[Row; 16]], divisor: Divisor, distances: Distances, count: Int) -> Bool {
  require table.size == 8, 0 <= count <= group_count

  every j in 0..8 {
    every nibble in 0..16 {
      has_entries(table[j][nibble], divisor, distances, j, nibble, count)
    }
  }
}

spec fn image_sum(images: Images, nibble: Int, value: Int, count: Int) -> u64 {
  require 0 <= nibble < 16, 0 <= value < 16, 0 <= count <= 4

  if count == 0 { return 0 }
  earlier = image_sum(images, nibble, value, count - 1)
  if (value >> (count - 1)) & 1 == 1 { earlier ^ images[4 * nibble + count - 1] } else { earlier }
}

proof fn images_add_up(images: Images, divisor: Divisor, distance: Int, nibble: Int, value: Int) {
  require are_images(images, divisor, 8 * distance), 0 <= nibble < 16, 0 <= value < 16

  claim image_sum(images, nibble, value, 4) == nibble_entry(divisor, distance, nibble, value)

  low_images_add_up(images, divisor, 8 * distance, nibble, value, 4)
}

proof fn low_images_add_up(
  images: Images,
  divisor: Divisor,
  distance: Int,
  nibble: Int,
  value: Int,
  count: Int,
) {
  require are_images(images, divisor, distance), 0 <= nibble < 16, 0 <= value < 16, 0 <= count <= 4

  spec bits = (u64(value) & low_bits(count)) <<% (4 * nibble)
  claim image_sum(images, nibble, value, count) == divisor.after_zeros(bits, distance)

  if count == 0 {
    zeros_keep_zero(divisor, distance)
  } else {
    low_images_add_up(images, divisor, distance, nibble, value, count - 1)
    (lower, top) =
      ((u64(value) & low_bits(count - 1)) <<% (4 * nibble), u64(1) <<% (4 * nibble + count - 1))
    prove bits == if (value >> (count - 1)) & 1 == 1 { lower ^ top } else { lower } by bits
    zeros_are_linear(divisor, lower, top, distance)
    unfold image_of(divisor, distance, 4 * nibble + count - 1)
  }
}

proof fn group_is_added(
  before: Row,
  row: Row,
  divisor: Divisor,
  distances: Distances,
  j: Int,
  nibble: Int,
  group: Int,
  entries: [[u64; 2]; 8],
  words: [u64; 2],
) {
  require 0 <= j < 8, 0 <= nibble < 16, 0 <= group < group_count
  require has_entries(before, divisor, distances, j, nibble, group)
  require every value in 0..16 {
    entries[value % 8][value / 8] == nibble_entry(divisor, distances[group], nibble, value)
  }

  require every k in 0..2 {
    every r in 0..8 { byte_of(words[k], r) == byte_of(entries[r][k], j) }
  }

  require every at in 0..group_size * group { row[at] == before[at] }
  require every value in 0..16 {
    row[group_size * group + value] == byte_of(words[value / 8], value % 8)
  }

  claim has_entries(row, divisor, distances, j, nibble, group)
  claim has_entries(row, divisor, distances, j, nibble, group + 1)
}

// One lane's step

// Returns the register that a lane has.
spec fn lane_word(planes: Planes, lane: Int) -> u64 {
  opaque

  require 0 <= lane < row_size

  claim every j in 0..8 { byte_of(result, j) == planes[j][lane] }

  [
    planes[0][lane],
    planes[1][lane],
    planes[2][lane],
    planes[3][lane],
    planes[4][lane],
    planes[5][lane],
    planes[6][lane],
    planes[7][lane],
  ].load_le64(0)
}

// Returns byte j of a lane's next register, with the lookups for just its first `count` bytes.
spec fn lane_sum(
  table: [[Row; 16]],
  registers: Planes,
  tile: [u8],
  j: Int,
  lane: Int,
  count: Int,
) -> u8 {
  require table.size == 8, tile.size == tile_size, 0 <= j < 8, 0 <= lane < row_size, 0 <= count <= 8

  if count == 0 { return tile[word_at(lane) + j] }
  (i, byte) = (count - 1, registers[count - 1][lane])
  lane_sum(table, registers, tile, j, lane, i)
    ^ (look_up(table[j][2 * i], lane, byte & 15) ^ look_up(table[j][2 * i + 1], lane, byte >> 4))
}

spec fn has_sums(
  sums: Planes,
  table: [[Row; 16]],
  n: Int,
  registers: Planes,
  tile: [u8],
  count: Int,
) -> Bool {
  opaque

  require table.size == 8, tile.size == tile_size, 0 <= count <= 8

  every j in 0..8 {
    every lane in 0..row_size {
      sums[j][lane] == lane_sum(table, registers, tile, j, lane, if j < n { count } else { 0 })
    }
  }
}

proof fn byte_of_sum(a: u64, b: u64, j: Int) {
  require 0 <= j < 8

  claim byte_of(a ^ b, j) == byte_of(a, j) ^ byte_of(b, j) by bits
}

proof fn nibble_is_looked_up(
  table: [[Row; 16]],
  divisor: Divisor,
  distances: Distances,
  j: Int,
  lane: Int,
  nibble: Int,
  value: u8,
) {
  require is_tile_table(table, divisor, distances), table.size == 8
  require 0 <= j < 8, 0 <= lane < row_size, 0 <= nibble < 16, value < 16

  claim look_up(table[j][nibble], lane, value) == byte_of(
    divisor.after_zeros(u64(value) <<% (4 * nibble), 8 * distances[lane / group_size]),
    j,
  )

  at = group_size * (lane / group_size) + value
  prove at / group_size == lane / group_size and at % group_size == value
  unfold is_tile_table(table, divisor, distances)
  prove table[j][nibble][at]
    == byte_of(nibble_entry(divisor, distances[lane / group_size], nibble, value), j)
}

proof fn lookups_add_up(
  table: [[Row; 16]],
  divisor: Divisor,
  distances: Distances,
  registers: Planes,
  tile: [u8],
  j: Int,
  lane: Int,
  count: Int,
) {
  require is_tile_table(table, divisor, distances), table.size == 8, tile.size == tile_size
  require 0 <= j < 8, 0 <= lane < row_size, 0 <= count <= 8

  spec word = lane_word(registers, lane)
  spec distance = 8 * distances[lane / group_size]
  claim lane_sum(table, registers, tile, j, lane, count)
    == byte_of(divisor.after_zeros(word & low_bits(8 * count), distance), j)
      ^ tile[word_at(lane) + j]

  if count == 0 {
    zeros_keep_zero(divisor, distance)
  } else {
    (i, byte) = (count - 1, byte_of(word, count - 1))
    lookups_add_up(table, divisor, distances, registers, tile, j, lane, i)
    nibble_is_looked_up(table, divisor, distances, j, lane, 2 * i, byte & 15)
    nibble_is_looked_up(table, divisor, distances, j, lane, 2 * i + 1, byte >> 4)
    nibbles_join(divisor, distance, word, i, j, tile[word_at(lane) + j])
  }
}

proof fn nibbles_join(divisor: Divisor, distance: Int, word: u64, i: Int, j: Int, input: u8) {
  require 0 <= i < 8, 0 <= j < 8

  spec lower = word & low_bits(8 * i)
  spec low = u64(byte_of(word, i) & 15) <<% (4 * (2 * i))
  spec high = u64(byte_of(word, i) >> 4) <<% (4 * (2 * i + 1))
  spec a = divisor.after_zeros(lower, distance)
  spec b = divisor.after_zeros(low, distance)
  spec c = divisor.after_zeros(high, distance)
  claim byte_of(divisor.after_zeros(word & low_bits(8 * (i + 1)), distance), j) ^ input
    == (byte_of(a, j) ^ input) ^ (byte_of(b, j) ^ byte_of(c, j))

  prove word & low_bits(8 * (i + 1)) == lower ^ (low ^ high) by bits
  zeros_are_linear(divisor, low, high, distance)
  zeros_are_linear(divisor, lower, low ^ high, distance)
}

proof fn high_byte_is_zero(register: u64, n: Int, j: Int) {
  require fits_bytes(register, n), n <= j < 8

  claim byte_of(register, j) == 0 by bits
}

proof fn lane_steps(
  table: [[Row; 16]],
  divisor: Divisor,
  distances: Distances,
  n: Int,
  before: Planes,
  tile: [u8],
  registers: Planes,
  lane: Int,
) {
  require is_tile_table(table, divisor, distances), table.size == 8, tile.size == tile_size
  require divisor.fits(8 * n), has_sums(registers, table, n, before, tile, 8)
  require 0 <= lane < row_size, distances[lane / group_size] > 0

  spec moved = divisor.after_zeros(lane_word(before, lane), 8 * distances[lane / group_size])
  spec input = tile.load_le64(word_at(lane))
  claim lane_word(registers, lane) == moved ^ input

  loaded_word_has_bytes(tile, word_at(lane))
  zeros_leave_it_narrow(divisor, lane_word(before, lane), 8 * distances[lane / group_size], n)
  prove lane_word(before, lane) & low_bits(64) == lane_word(before, lane) by bits
  prove every j in 0..8 { registers[j][lane] == byte_of(moved ^ input, j) } by {
    byte_of_sum(moved, input, j)
    if j < n {
      lookups_add_up(table, divisor, distances, before, tile, j, lane, 8)
    } else {
      high_byte_is_zero(moved, n, j)
    }
  }
}

// A whole tile

// Says which lane takes word k of a tile.
spec fn lane_of(k: Int) -> Int {
  opaque

  require 0 <= k < 64

  claim 0 <= result < row_size and word_at(result) == 8 * k

  8 * (k % 8) + k / 8
}

// Returns the register that the lanes of a tile's first `count` words stand for, which is what
// they'd leave if they were words of input.
spec fn merged(divisor: Divisor, registers: Planes, count: Int) -> u64 {
  require 0 <= count <= 64

  if count == 0 { return 0 }
  divisor.after_zeros(
    merged(divisor, registers, count - 1) ^ lane_word(registers, lane_of(count - 1)),
    8,
  )
}

proof fn planes_are_input(divisor: Divisor, tile: [u8], registers: Planes, count: Int) {
  require tile.size == tile_size, 0 <= count <= 64
  require every j in 0..8 {
    every lane in 0..row_size { registers[j][lane] == tile[word_at(lane) + j] }
  }

  claim merged(divisor, registers, count) == divisor.after(0, tile[..8 * count])

  if count > 0 {
    k = count - 1
    planes_are_input(divisor, tile, registers, k)
    word_goes_in(divisor, 0, tile, 0, 8 * k)
  }
}

proof fn padding_is_ignored(divisor: Divisor, tile: [u8], padding: Int) {
  require 0 <= padding <= tile.size, every at in 0..padding { tile[at] == 0 }

  claim divisor.after(0, tile[..padding]) == 0

  if padding > 0 {
    padding_is_ignored(divisor, tile, padding - 1)
    zeros_keep_zero(divisor, 1)
  }
}

proof fn scan_splits(divisor: Divisor, start: u64, bytes: [u8], cut: Int) {
  require 0 <= cut <= bytes.size

  claim divisor.after(start, bytes)
    == divisor.after(divisor.after(start, bytes[..cut]), bytes[cut..])
}

proof fn first_tile_goes_in(
  divisor: Divisor,
  start: u64,
  bytes: [u8],
  tile: [u8],
  registers: Planes,
) {
  spec padding = tile_size - bytes.size

  require tile.size == tile_size, 8 <= bytes.size <= tile_size
  require every at in 0..padding { tile[at] == 0 }
  require tile.load_le64(padding) == start ^ bytes.load_le64(0), tile[padding + 8..] == bytes[8..]
  require every j in 0..8 {
    every lane in 0..row_size { registers[j][lane] == tile[word_at(lane) + j] }
  }

  claim merged(divisor, registers, 64) == divisor.after(start, bytes)

  planes_are_input(divisor, tile, registers, 64)
  padding_is_ignored(divisor, tile, padding)
  word_goes_in(divisor, 0, tile, 0, padding)
  word_goes_in(divisor, start, bytes, 0, 0)
  prove divisor.after(0, tile[..padding + 8]) == divisor.after(start, bytes[..8])
  scan_splits(divisor, 0, tile, padding + 8)
}

proof fn lanes_move_together(
  divisor: Divisor,
  table: [[Row; 16]],
  n: Int,
  tile: [u8],
  before: Planes,
  registers: Planes,
  count: Int,
) {
  require is_tile_table(table, divisor, onward_distances), table.size == 8, tile.size == tile_size
  require divisor.fits(8 * n), has_sums(registers, table, n, before, tile, 8), 0 <= count <= 64

  claim merged(divisor, registers, count)
    == divisor.after_zeros(merged(divisor, before, count), tile_size)
      ^ divisor.after(0, tile[..8 * count])

  if count == 0 {
    zeros_keep_zero(divisor, tile_size)
  } else {
    k = count - 1
    lanes_move_together(divisor, table, n, tile, before, registers, k)
    lane_steps(table, divisor, onward_distances, n, before, tile, registers, lane_of(k))
    word_goes_in(divisor, 0, tile, 0, 8 * k)
    moves_commute(
      divisor,
      tile_size,
      merged(divisor, before, k),
      divisor.after(0, tile[..8 * k]),
      lane_word(before, lane_of(k)),
      tile.load_le64(8 * k),
    )
  }
}

// Moving `a` and `c` ahead can be done before they're added and moved by a word, or afterward.
proof fn moves_commute(divisor: Divisor, distance: Int, a: u64, b: u64, c: u64, d: u64) {
  require distance >= 0

  spec moved_a = divisor.after_zeros(a, distance)
  spec moved_c = divisor.after_zeros(c, distance)
  claim divisor.after_zeros((moved_a ^ b) ^ (moved_c ^ d), 8)
    == divisor.after_zeros(divisor.after_zeros(a ^ c, 8), distance) ^ divisor.after_zeros(b ^ d, 8)

  xor_regroups(moved_a, b, moved_c, d)
  zeros_are_linear(divisor, a, c, distance)
  zeros_are_linear(divisor, moved_a ^ moved_c, b ^ d, 8)
  zeros_add(divisor, a ^ c, distance, 8)
}

proof fn tile_goes_in(
  divisor: Divisor,
  table: [[Row; 16]],
  n: Int,
  start: u64,
  bytes: [u8],
  at: Int,
  before: Planes,
  registers: Planes,
) {
  require is_tile_table(table, divisor, onward_distances), table.size == 8, divisor.fits(8 * n)
  require 0 <= at, at + tile_size <= bytes.size
  require has_sums(registers, table, n, before, bytes[at..at + tile_size], 8)
  require merged(divisor, before, 64) == divisor.after(start, bytes[..at])

  claim merged(divisor, registers, 64) == divisor.after(start, bytes[..at + tile_size])

  tile = bytes[at..at + tile_size]
  lanes_move_together(divisor, table, n, tile, before, registers, 64)
  scan_goes_on(divisor, start, bytes, at, at + tile_size)
  start_separates(divisor, divisor.after(start, bytes[..at]), tile)
}

// Gathering the lanes

spec fn are_narrow(registers: Planes, n: Int) -> Bool {
  opaque

  every j in 0..8 {
    every lane in 0..row_size { j < n or registers[j][lane] == 0 }
  }
}

// Adds up the registers in one place of the first `count` groups.
spec fn group_sum(registers: Planes, place: Int, count: Int) -> u64 {
  require 0 <= place < group_size, 0 <= count <= group_count

  if count == 0 { return 0 }
  group_sum(registers, place, count - 1) ^ lane_word(registers, group_size * (count - 1) + place)
}

// Does the same for one byte of eight places at once.
spec fn plane_sum(plane: Row, k: Int, count: Int) -> u64 {
  require 0 <= k < 2, 0 <= count <= group_count

  if count == 0 { return 0 }
  plane_sum(plane, k, count - 1) ^ plane.load_le64(group_size * (count - 1) + 8 * k)
}

// Returns the register that the gathered lanes of a tile's first `count` rows stand for.
spec fn gathered(divisor: Divisor, registers: Planes, count: Int) -> u64 {
  require 0 <= count <= 8

  if count == 0 { return 0 }
  divisor.after_zeros(gathered(divisor, registers, count - 1), row_size)
    ^ row_sum(divisor, registers, count - 1, group_count)
}

spec fn row_sum(divisor: Divisor, registers: Planes, r: Int, count: Int) -> u64 {
  require 0 <= r < 8, 0 <= count <= group_count

  divisor.after_zeros(group_sum(registers, r, count), 8) ^ group_sum(registers, 8 + r, count)
}

proof fn sums_agree(registers: Planes, n: Int, j: Int, r: Int, k: Int, count: Int) {
  require are_narrow(registers, n), 0 <= j < 8, 0 <= r < 8, 0 <= k < 2, 0 <= count <= group_count

  spec byte = byte_of(group_sum(registers, 8 * k + r, count), j)
  claim byte == byte_of(plane_sum(registers[j], k, count), r) and (j < n or byte == 0)

  if count > 0 {
    at = group_size * (count - 1) + 8 * k
    sums_agree(registers, n, j, r, k, count - 1)
    loaded_word_has_bytes(registers[j], at)
    byte_of_sum(group_sum(registers, 8 * k + r, count - 1), lane_word(registers, at + r), j)
    byte_of_sum(plane_sum(registers[j], k, count - 1), registers[j].load_le64(at), r)
  }
}

proof fn groups_add_up(registers: Planes, n: Int, r: Int, k: Int, word: u64) {
  require 0 <= n <= 8, are_narrow(registers, n), 0 <= r < 8, 0 <= k < 2
  require every j in 0..8 {
    byte_of(word, j) == if j < n { byte_of(plane_sum(registers[j], k, group_count), r) } else { 0 }
  }

  spec sum = group_sum(registers, 8 * k + r, group_count)
  claim word == sum and fits_bytes(word, n)

  prove every j in 0..8 { byte_of(word, j) == byte_of(sum, j) } by {
    sums_agree(registers, n, j, r, k, group_count)
  }

  high_bytes_are_zero(word, n)
}

proof fn high_bytes_are_zero(word: u64, n: Int) {
  require 0 <= n <= 8, every j in 0..8 { j < n or byte_of(word, j) == 0 }

  claim fits_bytes(word, n) by bits
}

proof fn row_is_gathered(divisor: Divisor, n: Int, last: u64, after: u64, first: u64, second: u64) {
  require divisor.fits(8 * n), fits_bytes(first, n), fits_bytes(second, n)

  spec next_last = divisor.after_zeros(last, row_size) ^ first
  spec next_after = divisor.after_zeros(after, row_size) ^ second
  claim divisor.after_zeros(next_last, 8) ^ next_after
    == divisor.after_zeros(divisor.after_zeros(last, 8) ^ after, row_size)
      ^ (divisor.after_zeros(first, 8) ^ second)
  claim fits_bytes(next_last, n) and fits_bytes(next_after, n)

  zeros_leave_it_narrow(divisor, last, row_size, n)
  zeros_leave_it_narrow(divisor, after, row_size, n)
  prove fits_bytes(next_last, n) and fits_bytes(next_after, n) by bits
  zeros_are_linear(divisor, divisor.after_zeros(last, row_size), first, 8)
  zeros_are_linear(divisor, divisor.after_zeros(last, 8), after, row_size)
  zeros_add(divisor, last, row_size, 8)
  zeros_add(divisor, last, 8, row_size)
}

// Says whether each lane has been moved as the gathering table does.
spec fn are_gathered(divisor: Divisor, before: Planes, registers: Planes) -> Bool {
  every lane in 0..row_size {
    lane_word(registers, lane)
      == divisor.after_zeros(lane_word(before, lane), 56 - 16 * (lane / group_size))
  }
}

// Takes in a group's two words of a row, when `left` bytes of that row follow them.
proof fn pair_is_gathered(
  divisor: Divisor,
  left: Int,
  register: u64,
  first: u64,
  second: u64,
  earlier: u64,
  last: u64,
  after: u64,
) {
  require left >= 0
  require divisor.after_zeros(register, left + 16)
    == earlier ^ (divisor.after_zeros(last, 8) ^ after)

  spec moved_first = divisor.after_zeros(first, left + 8)
  spec moved_second = divisor.after_zeros(second, left + 8)
  spec halfway = divisor.after_zeros(register ^ first, 8)
  claim divisor.after_zeros(divisor.after_zeros(halfway ^ second, 8), left)
    == earlier ^ (divisor.after_zeros(last ^ moved_first, 8) ^ (after ^ moved_second))

  zeros_add(divisor, halfway ^ second, 8, left)
  zeros_are_linear(divisor, halfway, second, left + 8)
  zeros_add(divisor, register ^ first, 8, left + 8)
  zeros_are_linear(divisor, register, first, left + 16)
  zeros_are_linear(divisor, last, moved_first, 8)
  zeros_add(divisor, first, left + 8, 8)
}

proof fn groups_are_gathered(
  divisor: Divisor,
  before: Planes,
  registers: Planes,
  r: Int,
  count: Int,
) {
  require are_gathered(divisor, before, registers), 0 <= r < 8, 0 <= count <= group_count

  spec earlier = divisor.after_zeros(merged(divisor, before, 8 * r), row_size)
  claim divisor.after_zeros(merged(divisor, before, 8 * r + 2 * count), row_size - 16 * count)
    == earlier ^ row_sum(divisor, registers, r, count)

  if count == 0 {
    zeros_keep_zero(divisor, 8)
  } else {
    group = count - 1
    (k, lane) = (8 * r + 2 * group, group_size * group + r)
    groups_are_gathered(divisor, before, registers, r, group)
    prove lane / group_size == group and (lane + 8) / group_size == group
    pair_is_gathered(
      divisor,
      row_size - 16 * count,
      merged(divisor, before, k),
      lane_word(before, lane),
      lane_word(before, lane + 8),
      earlier,
      group_sum(registers, r, group),
      group_sum(registers, 8 + r, group),
    )
  }
}

proof fn rows_are_gathered(divisor: Divisor, before: Planes, registers: Planes, count: Int) {
  require are_gathered(divisor, before, registers), 0 <= count <= 8

  claim gathered(divisor, registers, count) == merged(divisor, before, 8 * count)

  if count > 0 {
    rows_are_gathered(divisor, before, registers, count - 1)
    groups_are_gathered(divisor, before, registers, count - 1, group_count)
    no_zeros(divisor, merged(divisor, before, 8 * count))
  }
}

proof fn high_planes_stay_empty(
  table: [[Row; 16]],
  n: Int,
  tile: [u8],
  before: Planes,
  registers: Planes,
) {
  require table.size == 8, tile.size == tile_size, every at in 0..tile_size { tile[at] == 0 }
  require has_sums(registers, table, n, before, tile, 8)

  claim are_narrow(registers, n)
}

proof fn lanes_are_gathered(
  divisor: Divisor,
  table: [[Row; 16]],
  n: Int,
  tile: [u8],
  before: Planes,
  registers: Planes,
) {
  require is_tile_table(table, divisor, gathering_distances), table.size == 8, divisor.fits(8 * n)
  require tile.size == tile_size, every at in 0..tile_size { tile[at] == 0 }
  require has_sums(registers, table, n, before, tile, 8)

  claim gathered(divisor, registers, 8) == merged(divisor, before, 64) and are_narrow(registers, n)

  prove every lane in 0..row_size {
    lane_word(registers, lane)
      == divisor.after_zeros(lane_word(before, lane), 56 - 16 * (lane / group_size))
  } by {
    prove gathering_distances[lane / group_size] == 7 - 2 * (lane / group_size)
    lane_steps(table, divisor, gathering_distances, n, before, tile, registers, lane)
    prove tile.load_le64(word_at(lane)) == 0
  }

  rows_are_gathered(divisor, before, registers, 8)
  high_planes_stay_empty(table, n, tile, before, registers)
}
