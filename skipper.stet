// Moves a register across any number of zero bytes, in time logarithmic in that number.
//
// A byte of zeros multiplies the remainder by x^8, modulo the polynomial. So this keeps powers of
// x^8, and multiplies by one of them for each digit of the number, in base 32.
import ./scanner { Scanner, switch_layout }

const digit_bits = 5
const base = 1 << digit_bits

// A Size goes up to 2^56 inclusive.
const size_digits = 56 / digit_bits + 1

pub type Skipper {
  // Item [k][d] is what d * base^k bytes of zeros multiply a register by, laid out as a register.
  powers: [[u64; base]; size_digits],
}

pub fn Skipper.new(scanner: Scanner) -> Skipper {
  var powers = [[u64(0); base]; size_digits]
  var unit = switch_layout(1 << 8, scanner.is_reflected)
  for edit place in powers {
    var power = switch_layout(1, scanner.is_reflected)
    for edit entry in place {
      entry = power
      power = multiply(scanner, power, unit)
    }

    unit = power
  }

  Skipper { powers }
}

// Returns what a register becomes after `count` bytes of zeros. The scanner has to be the one that
// this was made from.
pub fn Skipper.skip_zeros(self, scanner: Scanner, register: u64, count: Size) -> u64 {
  var product = register
  for k in 0..count.bit_width().ceil_div(digit_bits) {
    digit = (count >> (digit_bits * k)) & (base - 1)
    if digit != 0 { product = multiply(scanner, product, @powers[k][digit]) }
  }

  product
}

// Multiplies two registers modulo the aligned polynomial. Their full product has two words, and a
// step of the scanner moves the one with the higher terms onto the other.
fn multiply(scanner: Scanner, a: u64, b: u64) -> u64 {
  if scanner.is_reflected {
    // Reversed factors give a reversed product, whose 127 bits are one short of filling the words.
    (high, low) = carryless_product(a, b)
    scanner.skip_word(low <<% 1) ^ (high <<% 1) ^ (low >> 63)
  } else {
    (high, low) = carryless_product(a.swap_bytes(), b.swap_bytes())
    scanner.skip_word(high.swap_bytes()) ^ low.swap_bytes()
  }
}

// Returns the high and low words of a product in which adding is XOR.
inline fn carryless_product(a: u64, b: u64) -> (u64, u64) {
  // The product of `a` and a nibble fits in a word, if the top three bits of `a` are left for
  // later.
  short = a & (u64.max_value() >> 3)
  var multiples = [u64(0); 16]
  for nibble in 1..16 {
    multiples[nibble] = multiples[nibble & (nibble - 1)] ^ (short <<% nibble.trailing_zeros())
  }

  var high: u64 = 0, low = multiples[b & 15]
  for k in 1..16 {
    term = multiples[(b >> (4 * k)) & 15]
    high ^= term >> (64 - 4 * k)
    low ^= term <<% (4 * k)
  }

  for k in 61..64 {
    term = b * ((a >> k) & 1)
    high ^= term >> (64 - k)
    low ^= term <<% k
  }

  (high, low)
}
