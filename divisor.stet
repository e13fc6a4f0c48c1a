// Arithmetic modulo a CRC's polynomial, where adding is XOR.
//
// Every remainder here is aligned to the top of a u64: bit 63 is the term x^(width - 1), and the
// bits below x^0 are zero. That way the same code serves every width, even one of under a byte.

pub type Width = Int where 1 <= it <= 64

// A Size goes up to 2^56 inclusive.
const size_bits = 57

pub type Divisor {
  pub readonly width: Width,
  aligned_polynomial: u64,
  // Item k is x^(8 * 2^k), which is what 2^k bytes of zeros multiply a remainder by.
  powers: [u64; size_bits],
}

pub fn Divisor.new(width: Width, polynomial: u64) -> Divisor {
  var divisor = Divisor {
    width,
    aligned_polynomial: polynomial <<% (64 - width),
    powers: [0; size_bits],
  }

  one = u64(1) << divisor.padding()
  var power = divisor.times_x8(one)
  for k in 0..size_bits {
    divisor.powers[k] = power
    power = divisor.multiply(power, power)
  }

  divisor
}

// How many bits of a u64 lie below an aligned remainder.
pub fn Divisor.padding(self) -> Int { 64 - @width }

fn Divisor.times_x(self, remainder: u64) -> u64 {
  (remainder <<% 1) ^ (@aligned_polynomial * (remainder >> 63))
}

// Returns what the remainder becomes after one more byte of zeros.
pub fn Divisor.times_x8(self, remainder: u64) -> u64 {
  var product = remainder
  for _ in 0..8 { product = @times_x(product) }
  product
}

// Returns what the remainder becomes after `count` bytes of zeros, with at most one multiplication
// for each bit of the count.
pub fn Divisor.skip_zeros(self, remainder: u64, count: Size) -> u64 {
  var product = remainder
  for k in 0..count.bit_width() {
    if (count >> k) & 1 == 1 { product = @multiply(product, @powers[k]) }
  }

  product
}

// Multiplies by Horner's rule, from the highest term of `b` down.
fn Divisor.multiply(self, a: u64, b: u64) -> u64 {
  var product: u64 = 0
  for k in 0..@width { product = @times_x(product) ^ (a * ((b >> (63 - k)) & 1)) }
  product
}
