// What a CRC is, for the package's claims to refer to. It's a shift register that takes one bit at
// a time. None of this runs, and it shares nothing with the code that does.
part of any_crc

// Returns the CRC of the bytes, as the slow, bit-at-a-time calculation gives it.
pub spec fn crc_of(model: Model, bytes: [u8]) -> u64 {
  require 1 <= model.width <= 64

  output_of(model, remainder_of(model, bytes))
}

// Returns what the shift register holds once the bytes have gone in.
spec fn remainder_of(model: Model, bytes: [u8]) -> u64 {
  require 1 <= model.width <= 64

  last = bytes.last() else return model.initial
  after_bits(model, remainder_of(model, bytes[..bytes.size - 1]), last, 8)
}

// Returns what a remainder becomes once a byte's first `count` bits have gone in.
spec fn after_bits(model: Model, remainder: u64, byte: u8, count: Int) -> u64 {
  require 1 <= model.width <= 64, 0 <= count <= 8

  if count == 0 { return remainder }
  incoming = has_bit(byte, if model.reflect_input { count - 1 } else { 8 - count })
  after_bit(model, after_bits(model, remainder, byte, count - 1), incoming)
}

spec fn after_bit(model: Model, remainder: u64, incoming: Bool) -> u64 {
  require 1 <= model.width <= 64

  outgoing = has_bit(remainder, model.width - 1)
  shifted = (remainder <<% 1) & (u64.max_value() >> (64 - model.width))
  if incoming != outgoing { shifted ^ model.polynomial } else { shifted }
}

// Returns the checksum that a last remainder gives.
spec fn output_of(model: Model, remainder: u64) -> u64 {
  require 1 <= model.width <= 64

  reflected = remainder.reverse_bits() >> (64 - model.width)
  (if model.reflect_output { reflected } else { remainder }) ^ model.final_mask
}
