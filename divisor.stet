// Arithmetic modulo a CRC's polynomial, where adding is XOR.
//
// Every remainder here is aligned to the top of a u64: bit 63 is the term x^(width - 1), and the
// bits below x^0 are zero. That way the same code serves every width, even one of under a byte.

pub type Width = Int where 1 <= it <= 64

pub type Divisor { pub readonly width: Width, aligned_polynomial: u64 }

pub fn Divisor.new(width: Width, polynomial: u64) -> Divisor {
  Divisor { width, aligned_polynomial: polynomial <<% (64 - width) }
}

// How many bits of a u64 lie below an aligned remainder.
pub fn Divisor.padding(self) -> Int { 64 - @width }

pub fn Divisor.times_x(self, remainder: u64) -> u64 {
  (remainder <<% 1) ^ (@aligned_polynomial * (remainder >> 63))
}

// Returns what the remainder becomes after one more byte of zeros.
pub fn Divisor.times_x8(self, remainder: u64) -> u64 {
  var product = remainder
  for _ in 0..8 { product = @times_x(product) }
  product
}
