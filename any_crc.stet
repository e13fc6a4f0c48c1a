// A cyclic redundancy check (CRC) of any width from 1 to 64 bits, with any polynomial.

pub module

must not panic

// Describes a CRC by the six parameters that standards and published lists give. Their usual names
// for these are width, poly, init, refin, refout and xorout.
pub data Model {
  // How many bits a checksum has, from 1 to 64.
  width: Int,
  // The divisor, with x^0 as bit 0 and without its x^width term, whatever the bit order. For
  // x^16 + x^12 + x^5 + 1, that's 0x1021.
  polynomial: u64,
  // The remainder before the first byte. Like the polynomial, it's never written reflected.
  initial: u64,
  // Whether each byte goes in with its lowest bit first.
  reflect_input: Bool,
  // Whether the last remainder's bits are reversed, before the final mask is applied.
  reflect_output: Bool,
  // Is XORed into the result.
  final_mask: u64,
}

// Why a Model was refused. Dropping the extra bits would silently compute some other CRC.
pub type InvalidModel =
  | width_out_of_range
  | polynomial_too_wide
  | initial_too_wide
  | final_mask_too_wide

InvalidModel is Shown {
  fn text(self) -> Text {
    match self {
      :width_out_of_range => "a CRC's width must be from 1 to 64 bits"
      :polynomial_too_wide => "the polynomial is wider than the CRC (leave out its top term)"
      :initial_too_wide => "the initial value is wider than the CRC"
      :final_mask_too_wide => "the final mask is wider than the CRC"
    }
  }
}

fn Model.validate(self) fails InvalidModel {
  claim succeeds
    == (1 <= @width <= 64 and max(@polynomial, max(@initial, @final_mask)) < 1 << @width)

  if not (1 <= @width <= 64) { fail :width_out_of_range }

  largest = u64.max_value() >> (64 - @width)
  if @polynomial > largest { fail :polynomial_too_wide }
  if @initial > largest { fail :initial_too_wide }
  if @final_mask > largest { fail :final_mask_too_wide }
}
