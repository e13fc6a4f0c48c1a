// Moves a register across any number of zero bytes, in time logarithmic in that number.
//
// A byte of zeros multiplies the remainder by x^8, modulo the polynomial. So this keeps powers of
// x^8, and multiplies by one of them for each digit of the number, in base 32.
part proofs/skipper

import ./division { Divisor, low_bits, no_zeros, switched, zeros_add }
import ./scanner { Scanner, switch_layout }

const digit_bits = 5
const base = 1 << digit_bits

// A Size goes up to 2^56 inclusive.
const size_digits = 56 / digit_bits + 1

// Returns what `count` bytes of zeros multiply a register by, laid out as a register.
spec fn power_for(divisor: Divisor, count: Int) -> u64 {
  divisor.after_zeros(switched(1, divisor.is_reflected), count)
}

spec fn are_powers(powers: [u64; base], divisor: Divisor, k: Int) -> Bool {
  opaque

  require k >= 0

  every digit in 0..base { powers[digit] == power_for(divisor, digit * place_value(k)) }
}

spec fn place_value(k: Int) -> Int {
  claim result > 0

  if k <= 0 { 1 } else { base * place_value(k - 1) }
}

pub type Skipper {
  pub readonly divisor: ProofOnly<Divisor>,
  // Item [k][d] is what d * base^k bytes of zeros multiply a register by, laid out as a register.
  powers: [[u64; base]; size_digits],
}
  claim every k in 0..size_digits { are_powers(@powers[k], @divisor, k) }

pub fn Skipper.new(scanner: Scanner) -> Skipper {
  claim result.divisor == scanner.divisor

  spec divisor = scanner.divisor
  var powers = [[u64(0); base]; size_digits]
  var unit = switch_layout(1 << 8, scanner.is_reflected)
  proof first_powers(divisor)
  for k in 0..size_digits {
    invariant unit == power_for(divisor, place_value(k))
    invariant every i in 0..k { are_powers(powers[i], divisor, i) }

    var power = switch_layout(1, scanner.is_reflected)
    for digit in 0..base {
      invariant power == power_for(divisor, digit * place_value(k))
      invariant every d in 0..digit { powers[k][d] == power_for(divisor, d * place_value(k)) }

      powers[k][digit] = power
      proof power_skips(divisor, place_value(k), power)
      proof zeros_add(
        divisor,
        switched(1, divisor.is_reflected),
        digit * place_value(k),
        place_value(k),
      )
      power = multiply(scanner, power, unit)
    }

    unit = power
  }

  Skipper { divisor: scanner.divisor, powers }
}

// Returns what a register becomes after `count` bytes of zeros.
pub fn Skipper.skip_zeros(self, scanner: Scanner, register: u64, count: Size) -> u64 {
  proved require scanner.divisor == @divisor
  claim result == @divisor.after_zeros(register, count)

  var product = register
  digit_count = count.bit_width().ceil_div(digit_bits)
  proof no_zeros(@divisor, register)  // Before the first digit, nothing has been skipped.
  for k in 0..digit_count {
    invariant product == @divisor.after_zeros(register, low_digits(count, k))

    digit = (count >> (digit_bits * k)) & (base - 1)
    proof digit_is_skipped(@divisor, @powers[k], register, count, k, digit)
    if digit != 0 { product = multiply(scanner, product, @powers[k][digit]) }
  }

  proof all_digits_are_skipped(count, digit_count)
  product
}

// Multiplies two registers modulo the aligned polynomial. Their full product has two words, and a
// step of the scanner moves the one with the higher terms onto the other.
fn multiply(scanner: Scanner, a: u64, b: u64) -> u64 {
  claim result == product_of(scanner.divisor, a, b)

  if scanner.is_reflected {
    // Reversed factors give a reversed product, whose 127 bits are one short of filling the words.
    (high, low) = carryless_product(a, b)
    scanner.skip_word(low <<% 1) ^ ((high <<% 1) ^ (low >> 63))
  } else {
    (high, low) = carryless_product(a.swap_bytes(), b.swap_bytes())
    scanner.skip_word(high.swap_bytes()) ^ low.swap_bytes()
  }
}

// Returns the high and low words of a product in which adding is XOR.
inline fn carryless_product(a: u64, b: u64) -> (u64, u64) {
  claim result == (product_word(a, b, 64, :high), product_word(a, b, 64, :low))

  // The product of `a` and a nibble fits in a word, if the top three bits of `a` are left for
  // later.
  short = a & (u64.max_value() >> 3)
  var multiples = [u64(0); 16]
  for nibble in 1..16 {
    invariant every i in 0..nibble { multiples[i] == multiple(short, u64(i), 4) }

    proof next_multiple(short, nibble)
    multiples[nibble] = multiples[nibble & (nibble - 1)] ^ (short <<% nibble.trailing_zeros())
  }

  var high: u64 = 0, low = multiples[b & 15]
  for k in 1..16 {
    invariant high == product_word(short, b, 4 * k, :high)
      and low == product_word(short, b, 4 * k, :low)

    proof nibble_joins(short, b, 4 * k)
    term = multiples[(b >> (4 * k)) & 15]
    high ^= term >> (64 - 4 * k)
    low ^= term <<% (4 * k)
  }

  for k in 61..64 {
    invariant high == product_word(a & low_bits(k), b, 64, :high)
    invariant low == product_word(a & low_bits(k), b, 64, :low)

    proof top_bit_joins(a, b, k, :high)
    proof top_bit_joins(a, b, k, :low)
    term = b * ((a >> k) & 1)
    high ^= term >> (64 - k)
    low ^= term <<% k
  }

  (high, low)
}
