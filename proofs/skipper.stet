// Why multiplying by a power of x moves a register across that many zeros.
part of skipper

import ../division {
  layout_is_linear, layout_switches_back, shifted, shifts_add, shifts_are_linear, short_shift,
  xor_regroups, zeros_are_linear, zeros_keep_zero,
}

// The carryless product

spec type Word = high | low

// Returns one word of a * x^k.
spec fn term_word(a: u64, k: Int, word: Word) -> u64 {
  require 0 <= k < 64

  if word is :low { a <<% k } else if k == 0 { 0 } else { a >> (64 - k) }
}

// Returns one word of the product of `a` and the low `count` bits of `b`.
spec fn product_word(a: u64, b: u64, count: Int, word: Word) -> u64 {
  require 0 <= count <= 64

  if count == 0 { return 0 }
  earlier = product_word(a, b, count - 1, word)
  if has_bit(b, count - 1) { earlier ^ term_word(a, count - 1, word) } else { earlier }
}

spec fn multiple(short: u64, nibble: u64, count: Int) -> u64 {
  require 0 <= count <= 4

  product_word(short, nibble, count, :low)
}

proof fn terms_are_linear(a: u64, b: u64, k: Int, word: Word) {
  require 0 <= k < 64

  claim term_word(a ^ b, k, word) == term_word(a, k, word) ^ term_word(b, k, word)
}

proof fn products_are_linear_in_b(a: u64, b: u64, c: u64, count: Int) {
  require 0 <= count <= 4

  claim multiple(a, b ^ c, count) == multiple(a, b, count) ^ multiple(a, c, count)

  if count > 0 {
    k = count - 1
    products_are_linear_in_b(a, b, c, k)
    prove has_bit(b ^ c, k) == (has_bit(b, k) != has_bit(c, k)) by bits
    terms_cancel(multiple(a, b, k), multiple(a, c, k), a <<% k)
  }
}

proof fn terms_cancel(a: u64, b: u64, term: u64) {
  claim (a ^ term) ^ (b ^ term) == a ^ b by bits
  claim (a ^ term) ^ b == (a ^ b) ^ term and a ^ (b ^ term) == (a ^ b) ^ term by bits
}

proof fn next_multiple(short: u64, nibble: Int) {
  require 1 <= nibble < 16

  claim multiple(short, u64(nibble), 4)
    == multiple(short, u64(nibble & (nibble - 1)), 4) ^ (short <<% nibble.trailing_zeros())

  k = nibble.trailing_zeros()
  prove k < 4 and u64(nibble) == u64(nibble & (nibble - 1)) ^ (u64(1) <<% k)
  products_are_linear_in_b(short, u64(nibble & (nibble - 1)), u64(1) <<% k, 4)
  prove multiple(short, u64(1) <<% k, 4) == short <<% k
}

proof fn short_term_fits(short: u64, at: Int, k: Int) {
  require short >> 61 == 0, 0 <= at <= 60, 0 <= k < 4

  claim term_word(short <<% k, at, :low) == term_word(short, at + k, :low) by bits
  claim term_word(short <<% k, at, :high) == term_word(short, at + k, :high) by bits
}

proof fn bits_join(short: u64, b: u64, at: Int, count: Int, word: Word) {
  require short >> 61 == 0, 0 <= at <= 60, 0 <= count <= 4

  spec nibble = (b >> at) & 15
  claim product_word(short, b, at + count, word)
    == product_word(short, b, at, word) ^ term_word(multiple(short, nibble, count), at, word)

  if count > 0 {
    k = count - 1
    bits_join(short, b, at, k, word)
    prove has_bit(nibble, k) == has_bit(b, at + k) by bits
    short_term_fits(short, at, k)
    terms_are_linear(multiple(short, nibble, k), short <<% k, at, word)
    terms_cancel(
      product_word(short, b, at, word),
      term_word(multiple(short, nibble, k), at, word),
      term_word(short, at + k, word),
    )
  }
}

proof fn nibble_joins(short: u64, b: u64, at: Int) {
  require short >> 61 == 0, 0 <= at <= 60

  spec term = multiple(short, (b >> at) & 15, 4)
  claim product_word(short, b, at + 4, :high)
    == product_word(short, b, at, :high) ^ term_word(term, at, :high)
  claim product_word(short, b, at + 4, :low)
    == product_word(short, b, at, :low) ^ term_word(term, at, :low)

  bits_join(short, b, at, 4, :high)
}

proof fn products_are_linear_in_a(a: u64, c: u64, b: u64, count: Int, word: Word) {
  require 0 <= count <= 64

  claim product_word(a ^ c, b, count, word)
    == product_word(a, b, count, word) ^ product_word(c, b, count, word)

  if count > 0 {
    k = count - 1
    products_are_linear_in_a(a, c, b, k, word)
    terms_are_linear(a, c, k, word)
    xor_regroups(
      product_word(a, b, k, word),
      product_word(c, b, k, word),
      term_word(a, k, word),
      term_word(c, k, word),
    )
  }
}

proof fn next_low_bit(b: u64, k: Int) {
  require 0 <= k < 64

  spec lower = b & low_bits(k)
  claim b & low_bits(k + 1) == if has_bit(b, k) { lower ^ (u64(1) <<% k) } else { lower } by bits
}

proof fn product_of_one_bit(k: Int, b: u64, count: Int, word: Word) {
  require 0 <= k < 64, 0 <= count <= 64

  claim product_word(u64(1) <<% k, b, count, word) == term_word(b & low_bits(count), k, word)

  if count > 0 {
    i = count - 1
    product_of_one_bit(k, b, i, word)
    next_low_bit(b, i)
    terms_are_linear(b & low_bits(i), u64(1) <<% i, k, word)
    prove term_word(u64(1) <<% k, i, :low) == term_word(u64(1) <<% i, k, :low) by bits
    prove term_word(u64(1) <<% k, i, :high) == term_word(u64(1) <<% i, k, :high) by bits
  }
}

proof fn top_bit_joins(a: u64, b: u64, k: Int, word: Word) {
  require 0 <= k < 64

  claim product_word(a & low_bits(k + 1), b, 64, word)
    == product_word(a & low_bits(k), b, 64, word) ^ term_word(b * ((a >> k) & 1), k, word)

  next_low_bit(a, k)
  if has_bit(a, k) {
    products_are_linear_in_a(a & low_bits(k), u64(1) <<% k, b, 64, word)
    product_of_one_bit(k, b, 64, word)
    prove b * ((a >> k) & 1) == b & low_bits(64)
  } else {
    prove b * ((a >> k) & 1) == 0
  }
}

proof fn products_commute(a: u64, b: u64, count: Int, word: Word) {
  require 0 <= count <= 64

  claim product_word(a & low_bits(count), b, 64, word) == product_word(b, a, count, word)

  if count > 0 {
    products_commute(a, b, count - 1, word)
    top_bit_joins(a, b, count - 1, word)
    prove b * ((a >> (count - 1)) & 1) == if has_bit(a, count - 1) { b } else { 0 }
  }
}

// Reducing it by the polynomial

// Lays a register out for the carryless product, or back again.
spec fn factor(register: u64, is_reflected: Bool) -> u64 {
  if is_reflected { register } else { register.swap_bytes() }
}

// These are a product's terms from x^64 up, and those below, each laid out as a register.
spec fn upper_terms(high: u64, low: u64, is_reflected: Bool) -> u64 {
  if is_reflected { low <<% 1 } else { high.swap_bytes() }
}

spec fn lower_terms(high: u64, low: u64, is_reflected: Bool) -> u64 {
  if is_reflected { (high <<% 1) ^ (low >> 63) } else { low.swap_bytes() }
}

spec fn reduced(divisor: Divisor, high: u64, low: u64) -> u64 {
  opaque

  divisor.after_zeros(upper_terms(high, low, divisor.is_reflected), 8)
    ^ lower_terms(high, low, divisor.is_reflected)
}

spec fn product_of(divisor: Divisor, a: u64, b: u64) -> u64 {
  (x, y) = (factor(a, divisor.is_reflected), factor(b, divisor.is_reflected))
  reduced(divisor, product_word(x, y, 64, :high), product_word(x, y, 64, :low))
}

proof fn terms_split(high: u64, low: u64, more_high: u64, more_low: u64, is_reflected: Bool) {
  claim upper_terms(high ^ more_high, low ^ more_low, is_reflected)
    == upper_terms(high, low, is_reflected) ^ upper_terms(more_high, more_low, is_reflected) by bits
  claim lower_terms(high ^ more_high, low ^ more_low, is_reflected)
    == lower_terms(high, low, is_reflected) ^ lower_terms(more_high, more_low, is_reflected) by bits
}

proof fn reducing_is_linear(divisor: Divisor, high: u64, low: u64, more_high: u64, more_low: u64) {
  claim reduced(divisor, high ^ more_high, low ^ more_low)
    == reduced(divisor, high, low) ^ reduced(divisor, more_high, more_low)

  is_reflected = divisor.is_reflected
  (upper, more_upper) =
    (upper_terms(high, low, is_reflected), upper_terms(more_high, more_low, is_reflected))
  terms_split(high, low, more_high, more_low, is_reflected)
  zeros_are_linear(divisor, upper, more_upper, 8)
  xor_regroups(
    divisor.after_zeros(upper, 8),
    divisor.after_zeros(more_upper, 8),
    lower_terms(high, low, is_reflected),
    lower_terms(more_high, more_low, is_reflected),
  )
}

proof fn cut_at_overflow(aligned: u64, k: Int) {
  require 0 < k < 64

  spec over = aligned >> (64 - k)
  spec rest = aligned & low_bits(64 - k)
  claim (over <<% (64 - k)) >> (64 - k) == over by bits
  claim (rest <<% k) >> k == rest and rest <<% k == aligned <<% k by bits
  claim aligned == (over <<% (64 - k)) ^ rest by bits
}

// The bits that a shift pushes out come back as they would a word later.
proof fn overflow_comes_back(polynomial: u64, aligned: u64, k: Int) {
  require 0 <= k < 64

  claim shifted(polynomial, aligned, k)
    == shifted(polynomial, term_word(aligned, k, :high), 64) ^ (aligned <<% k)

  if k > 0 {
    (over, rest) = (aligned >> (64 - k), aligned & low_bits(64 - k))
    cut_at_overflow(aligned, k)
    short_shift(polynomial, over, 64 - k)
    shifts_add(polynomial, over, 64 - k, k)
    shifts_are_linear(polynomial, over <<% (64 - k), rest, k)
  }
}

// Says which power of x a factor's bit k stands for.
spec fn exponent(k: Int, is_reflected: Bool) -> Int {
  if is_reflected { 63 - k } else { k }
}

proof fn term_is_laid_out(aligned: u64, k: Int, is_reflected: Bool) {
  require 0 <= k < 64

  spec a = factor(switched(aligned, is_reflected), is_reflected)
  spec e = exponent(k, is_reflected)
  claim upper_terms(term_word(a, k, :high), term_word(a, k, :low), is_reflected)
    == switched(term_word(aligned, e, :high), is_reflected) by bits
  claim lower_terms(term_word(a, k, :high), term_word(a, k, :low), is_reflected)
    == switched(aligned <<% e, is_reflected) by bits
  claim switched(factor(u64(1) <<% k, is_reflected), is_reflected) == u64(1) <<% e by bits
  claim (u64(1) <<% e) >> e == 1 by bits
}

proof fn term_is_shift(divisor: Divisor, aligned: u64, k: Int) {
  require 0 <= k < 64

  spec a = factor(switched(aligned, divisor.is_reflected), divisor.is_reflected)
  spec e = exponent(k, divisor.is_reflected)
  claim reduced(divisor, term_word(a, k, :high), term_word(a, k, :low))
    == switched(shifted(divisor.polynomial, aligned, e), divisor.is_reflected)

  over = term_word(aligned, e, :high)
  term_is_laid_out(aligned, k, divisor.is_reflected)
  overflow_comes_back(divisor.polynomial, aligned, e)
  layout_switches_back(over, divisor.is_reflected)
  layout_is_linear(shifted(divisor.polynomial, over, 64), aligned <<% e, divisor.is_reflected)
  unfold reduced(divisor, term_word(a, k, :high), term_word(a, k, :low))
  unfold divisor.after_zeros(switched(over, divisor.is_reflected), 8)
}

proof fn power_skips_one_bit(divisor: Divisor, count: Int, k: Int) {
  require count >= 0, 0 <= k < 64

  spec a = factor(power_for(divisor, count), divisor.is_reflected)
  spec bit = factor(u64(1) <<% k, divisor.is_reflected)
  claim reduced(divisor, term_word(a, k, :high), term_word(a, k, :low))
    == divisor.after_zeros(bit, count)

  (aligned, e) = (shifted(divisor.polynomial, 1, 8 * count), exponent(k, divisor.is_reflected))
  layout_switches_back(1, divisor.is_reflected)
  term_is_shift(divisor, aligned, k)
  term_is_laid_out(aligned, k, divisor.is_reflected)
  short_shift(divisor.polynomial, 1, e)
  shifts_add(divisor.polynomial, 1, e, 8 * count)
  shifts_add(divisor.polynomial, 1, 8 * count, e)
}

proof fn factors_are_linear(a: u64, b: u64, is_reflected: Bool) {
  claim factor(a ^ b, is_reflected) == factor(a, is_reflected) ^ factor(b, is_reflected) by bits
}

proof fn power_skips_low_bits(divisor: Divisor, count: Int, b: u64, bit_count: Int) {
  require count >= 0, 0 <= bit_count <= 64

  spec a = factor(power_for(divisor, count), divisor.is_reflected)
  claim reduced(divisor, product_word(a, b, bit_count, :high), product_word(a, b, bit_count, :low))
    == divisor.after_zeros(factor(b & low_bits(bit_count), divisor.is_reflected), count)

  if bit_count == 0 {
    reducing_is_linear(divisor, 0, 0, 0, 0)
    zeros_keep_zero(divisor, count)
  } else {
    k = bit_count - 1
    power_skips_low_bits(divisor, count, b, k)
    next_low_bit(b, k)
    if has_bit(b, k) {
      (lower, bit) = (b & low_bits(k), u64(1) <<% k)
      reducing_is_linear(
        divisor,
        product_word(a, b, k, :high),
        product_word(a, b, k, :low),
        term_word(a, k, :high),
        term_word(a, k, :low),
      )
      power_skips_one_bit(divisor, count, k)
      factors_are_linear(lower, bit, divisor.is_reflected)
      zeros_are_linear(
        divisor,
        factor(lower, divisor.is_reflected),
        factor(bit, divisor.is_reflected),
        count,
      )
    }
  }
}

proof fn power_skips(divisor: Divisor, count: Int, register: u64) {
  require count >= 0

  claim product_of(divisor, register, power_for(divisor, count))
    == divisor.after_zeros(register, count)

  b = factor(register, divisor.is_reflected)
  power = factor(power_for(divisor, count), divisor.is_reflected)
  prove b & low_bits(64) == b by bits
  products_commute(b, power, 64, :high)
  power_skips_low_bits(divisor, count, b, 64)
  prove factor(b & low_bits(64), divisor.is_reflected) == register by bits
}

// The table of powers

// Returns the number that a count's lowest k digits make.
spec fn low_digits(count: Size, k: Int) -> Int {
  require 0 <= k <= size_digits

  count & ((1 << (digit_bits * k)) - 1)
}

proof fn first_powers(divisor: Divisor) {
  claim power_for(divisor, 0) == switched(1, divisor.is_reflected)
  claim power_for(divisor, 1) == switched(1 << 8, divisor.is_reflected)
}

proof fn place_is_a_shift(k: Int) {
  require 0 <= k <= size_digits

  claim place_value(k) == 1 << (digit_bits * k)

  if k > 0 { place_is_a_shift(k - 1) }
}

proof fn next_digit(count: Size, k: Int, digit: Int) {
  require 0 <= k < size_digits, digit == (count >> (digit_bits * k)) & (base - 1)

  claim low_digits(count, k + 1) == low_digits(count, k) + digit * place_value(k)

  place_is_a_shift(k)
}

proof fn digit_is_skipped(
  divisor: Divisor,
  powers: [u64; base],
  register: u64,
  count: Size,
  k: Int,
  digit: Int,
) {
  require 0 <= k < size_digits, are_powers(powers, divisor, k)
  require digit == (count >> (digit_bits * k)) & (base - 1)

  spec so_far = divisor.after_zeros(register, low_digits(count, k))
  claim divisor.after_zeros(register, low_digits(count, k + 1))
    == if digit == 0 { so_far } else { product_of(divisor, so_far, powers[digit]) }

  next_digit(count, k, digit)
  unfold are_powers(powers, divisor, k)
  power_skips(divisor, digit * place_value(k), so_far)
  zeros_add(divisor, register, low_digits(count, k), digit * place_value(k))
}

proof fn all_digits_are_skipped(count: Size, digit_count: Int) {
  require count.bit_width() <= digit_bits * digit_count, 0 <= digit_count <= size_digits

  claim low_digits(count, digit_count) == count
}
