test "a plane has one byte of every word in a tile" (rows: [[u64; 8]; 8]) {
  var tile = List<u8>()
  for row in rows { tile.extend(row_of(row)) }
  planes = planes_of(tile)
  for j in 0..8 {
    for r in 0..8 {
      for k in 0..8 { expect planes[j][8 * k + r] == rows[r][k].le_bytes()[j] }
    }

    expect row_of(transpose(rows)[j]) == planes[j]
  }

  expect transpose(transpose(rows)) == rows
}
