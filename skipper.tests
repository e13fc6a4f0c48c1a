fn plain_product(a: u64, b: u64) -> (u64, u64) {
  var high: u64 = 0, low: u64 = 0
  for k in 0..64 {
    if (b >> k) & 1 == 0 { continue }
    low ^= a <<% k
    if k > 0 { high ^= a >> (64 - k) }
  }

  (high, low)
}

test "a carryless product equals the one by shifts" (a: u64, b: u64) {
  expect carryless_product(a, b) == plain_product(a, b)
}

test "a carryless product loses no bit of the largest factors" {
  ones = u64.max_value()
  expect carryless_product(ones, ones) == plain_product(ones, ones)
}
