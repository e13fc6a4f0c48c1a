// A cyclic redundancy check (CRC) of any width from 1 to 64 bits, with any polynomial.

pub module

part definition, proofs/any_crc, proofs/damage
part manifest, indexer, comparing, saving
part proofs/manifest, proofs/comparing, proofs/possible, proofs/saving

import parallel
import ./division { Divisor }
import ./scanner { Scanner, switch_layout }
import ./skipper { Skipper }
import ./wide_scanner { WideScanner }

must not panic

// The shares' checksums are kept on the stack, so their number is fixed. Larger input gets larger
// shares.
const max_shares = 256

// This takes 5 to 15 microseconds to scan, which still repays the cost of handing it to a thread.
const min_share_size = 128 << 10

type Width = Int where 1 <= it <= 64

// Describes a CRC by the six parameters that standards and published lists give. Their usual names
// for these are width, poly, init, refin, refout and xorout.
pub data Model {
  // How many bits a checksum has, from 1 to 64.
  width: Int,
  // The divisor, with x^0 as bit 0 and without its x^width term, whatever the bit order. For
  // x^16 + x^12 + x^5 + 1, that's 0x1021.
  polynomial: u64,
  // The remainder before the first byte. Like the polynomial, it's never written reflected.
  initial: u64,
  // Whether each byte goes in with its lowest bit first.
  reflect_input: Bool,
  // Whether the last remainder's bits are reversed, before the final mask is applied.
  reflect_output: Bool,
  // Is XORed into the result.
  final_mask: u64,
}

// The CRC of gzip, zip, PNG and Ethernet.
pub const crc_32: Model = Model {
  width: 32,
  polynomial: 0x04c1_1db7,
  initial: 0xffff_ffff,
  reflect_input: true,
  reflect_output: true,
  final_mask: 0xffff_ffff,
}

// Castagnoli's CRC, which iSCSI uses.
pub const crc_32c: Model = Model { ..crc_32, polynomial: 0x1edc_6f41 }

// The CRC of xz.
pub const crc_64_xz: Model = Model {
  width: 64,
  polynomial: 0x42f0_e1eb_a9ea_3693,
  initial: 0xffff_ffff_ffff_ffff,
  reflect_input: true,
  reflect_output: true,
  final_mask: 0xffff_ffff_ffff_ffff,
}

// Why a Model was refused. Dropping the extra bits would silently compute some other CRC.
pub type InvalidModel =
  | width_out_of_range
  | polynomial_too_wide
  | initial_too_wide
  | final_mask_too_wide

InvalidModel is Shown {
  fn text(self) -> Text {
    match self {
      :width_out_of_range => "a CRC's width must be from 1 to 64 bits"
      :polynomial_too_wide => "the polynomial is wider than the CRC (leave out its top term)"
      :initial_too_wide => "the initial value is wider than the CRC"
      :final_mask_too_wide => "the final mask is wider than the CRC"
    }
  }
}

// One kind of CRC, with its lookup tables. It never changes, so threads can share it. Build it
// once, and as a `const` if the model is known, which puts the tables in the program.
pub type Crc {
  pub readonly model: Model,
  width: Width,
  always_uses_vectors: Bool,
  initial_register: u64,
  scanner: Scanner,
  wide_scanner: WideScanner,
  skipper: Skipper,
}
  // The claims imply this. But only as a `where` does it let a program that imports the package
  // prove that a checksum is in range and a manifest is valid, as one that mustn't panic has to.
  where is_valid(model) and fits(model.final_mask, width)
  claim @width == @model.width and is_valid(@model)
  claim @scanner.divisor == divisor_of(@model)
  claim @wide_scanner.divisor == @scanner.divisor and @skipper.divisor == @scanner.divisor
  claim @initial_register == register_of(@model, @model.initial)

// Builds the tables. Long input is scanned with vector instructions if the build offers them to
// this package, as a release does. A plain `stet build` has them but doesn't offer them, so to time
// one, pass `always_use_vectors: true`. That makes `stet run` and JavaScript far slower.
pub fn Crc.new(model: Model, always_use_vectors: Bool = false) -> Crc fails InvalidModel {
  claim succeeds
    == (1 <= model.width <= 64
      and [model.polynomial, model.initial, model.final_mask].all(
        number => number < 1 << model.width
      ))
  claim if succeeds { result.model == model }

  if not (1 <= model.width <= 64) { fail :width_out_of_range }
  if not fits(model.polynomial, model.width) { fail :polynomial_too_wide }
  if not fits(model.initial, model.width) { fail :initial_too_wide }
  if not fits(model.final_mask, model.width) { fail :final_mask_too_wide }

  padding = 64 - model.width
  scanner = Scanner.new(Divisor {
    polynomial: model.polynomial <<% padding,
    is_reflected: model.reflect_input,
  })

  Crc {
    model,
    width: model.width,
    always_uses_vectors: always_use_vectors,
    initial_register: switch_layout(model.initial <<% padding, model.reflect_input),
    wide_scanner: WideScanner.new(scanner, model.width),
    skipper: Skipper.new(scanner),
    scanner,
  }
}

// Returns the CRC of the bytes, in the low `width` bits.
pub fn Crc.checksum(self, bytes: [u8]) -> u64 {
  claim result == crc_of(@model, bytes)
  claim @is_in_range(result)
  claim never allocates
  claim terminates

  proof register_gives_crc(@model, bytes)
  @checksum_from(@scan(@initial_register, bytes))
}

// Damage is never missed if it's confined to neighbouring bytes that are no wider than the CRC,
// such as any four for CRC-32. The polynomial has to be odd, as every standard one is.
pub proof fn short_damage_is_noticed(crc: Crc, bytes: [u8], damaged: [u8], from: Size, to: Size) {
  require crc.model.polynomial & 1 == 1
  require from <= to <= bytes.size, 8 * (to - from) <= crc.model.width
  require damaged != bytes, damaged.size == bytes.size
  require damaged[..from] == bytes[..from], damaged[to..] == bytes[to..]

  claim crc.checksum(damaged) != crc.checksum(bytes)

  middles_matter(crc.model, bytes[..from], bytes[from..to], damaged[from..to], bytes[to..])
}

// Returns the checksum of some earlier bytes followed by these, given that of the earlier ones. To
// check a stream, start from `checksum([])`, which isn't 0 for every model.
pub fn Crc.update(self, earlier: u64, bytes: [u8]) -> u64 {
  require @is_in_range(earlier)

  claim every piece: List<u8> {
    if earlier == crc_of(@model, piece) { result == crc_of(@model, piece + bytes) }
  }

  claim @is_in_range(result)
  claim never allocates
  claim terminates

  checksum = @resume(earlier, bytes)
  prove every piece: List<u8> {
    if earlier == crc_of(@model, piece) { checksum == crc_of(@model, piece + bytes) }
  } by {
    updating_goes_on(@model, piece, bytes)
  }

  checksum
}

// This is `update` for a checksum that's known to be in range. Its claim also covers a stream
// that's too long for any list.
inline fn Crc.resume(self, earlier: u64, bytes: [u8]) -> u64 {
  proved require @is_in_range(earlier)
  claim result == resumed(@model, earlier, bytes)

  @checksum_from(@scan(@register_from(earlier), bytes))
}

// Returns the checksum of two neighbouring pieces together, given the checksum of each and the size
// of the second in bytes. Either piece may be empty. It takes time logarithmic in that size.
pub fn Crc.combine(self, first: u64, second: u64, second_size: Size) -> u64 {
  require @is_in_range(first), @is_in_range(second)

  claim every left: List<u8> {
    every right: List<u8> {
      if first == crc_of(@model, left)
          and second == crc_of(@model, right)
          and second_size == right.size {
        result == crc_of(@model, left + right)
      }
    }
  }

  // It multiplies at most once for every five bits of the size, and takes no more steps through the
  // tables than that. A multiplication's loops have fixed counts.
  claim skipper.multiply.calls.size <= second_size.bit_width().ceil_div(5)
  claim scanner.advance.calls.size <= second_size.bit_width().ceil_div(5)
  claim never uses Scanner.scan
  claim never uses WideScanner.scan

  claim @is_in_range(result)
  claim never allocates
  claim terminates

  @join(first, second, second_size)
}

// This is `combine` for checksums that are known to be in range.
inline fn Crc.join(self, first: u64, second: u64, second_size: Size) -> u64 {
  proved require @is_in_range(first), @is_in_range(second)

  // The second piece was scanned from the initial remainder, and should have been from the first
  // piece's. A CRC is linear, so it's enough to carry the difference across that piece's length.
  difference = @register_from(first) ^ @initial_register
  checksum = @checksum_from(@skip_zeros(difference, second_size) ^ @register_from(second))
  prove every left: List<u8> {
    every right: List<u8> {
      if first == crc_of(@model, left)
          and second == crc_of(@model, right)
          and second_size == right.size {
        checksum == crc_of(@model, left + right)
      }
    }
  } by {
    combining_joins(@model, left, right)
  }

  checksum
}

// Wherever data is cut in two, even at either end, updating and combining both give the checksum of
// the whole.
pub proof fn pieces_give_the_whole(crc: Crc, left: [u8], right: [u8], whole: [u8]) {
  require whole == left + right

  claim crc.update(crc.checksum(left), right) == crc.checksum(whole)
  claim crc.combine(crc.checksum(left), crc.checksum(right), right.size) == crc.checksum(whole)
}

// If some bytes are replaced by as many others, the new checksum follows from the old one, without
// the bytes on either side.
pub proof fn replacing_gives_the_whole(
  crc: Crc,
  earlier: [u8],
  middle: [u8],
  other: [u8],
  later: [u8],
) {
  require middle.size == other.size, middle.size <= Size.max_items(), later.size <= 1 << 56

  claim crc_of(crc.model, earlier + other + later)
    == crc_of(crc.model, earlier + middle + later)
      ^ crc.combine(crc.checksum(middle), 0, later.size)
      ^ crc.combine(crc.checksum(other), 0, later.size)

  middles_are_swapped(crc.model, earlier, middle, other, later)
}

// Returns the same as `checksum`, but divides large input among the machine's cores. The
// runtime may allocate to start its threads, but scanning a share doesn't.
pub fn Crc.parallel_checksum(self, bytes: [u8]) -> u64 {
  claim result == crc_of(@model, bytes)
  claim @is_in_range(result)
  claim terminates

  if bytes.size <= min_share_size { return @checksum(bytes) }
  @checksum_in_shares(bytes, max(min_share_size, bytes.size.ceil_div(max_shares)))
}

fn Crc.checksum_in_shares(self, bytes: [u8], share_size: Size) -> u64 {
  require share_size > 0, bytes.size <= max_shares * share_size

  claim result == crc_of(@model, bytes)
  claim @is_in_range(result)

  spec divisor = @scanner.divisor
  count = bytes.size.ceil_div(share_size)
  var registers = [u64(0); max_shares]
  parallel.each_index(count, k => {
    invariant every i in 0..k {
      registers[i] == divisor.after(0, share_of(bytes, share_size, i))
    }

    registers[k] = @scan_share(bytes, share_size, k)
  })

  // The shares were scanned from 0, so each just adds to what the earlier ones leave behind.
  var register = @initial_register
  for k in 0..count {
    invariant register == register_after(@model, bytes[..share_start(bytes, share_size, k)])

    proof share_joins(@model, bytes, share_size, k)
    register = @skip_zeros(register, bytes.chunk_up_to(k, share_size).size) ^ registers[k]
  }

  proof register_gives_crc(@model, bytes)
  @checksum_from(register)
}

// This is all of a thread's work on share k.
fn Crc.scan_share(self, bytes: [u8], share_size: Size, k: Size) -> u64 {
  require share_size > 0, k < bytes.size.ceil_div(share_size)

  claim result == @scanner.divisor.after(0, share_of(bytes, share_size, k))
  claim never allocates

  @scan(0, bytes.chunk_up_to(k, share_size))
}

// Says whether a number fits this CRC's width, as every checksum does. Ask this of a stored
// checksum before you pass it back in, since it may have been damaged too.
pub fn Crc.is_in_range(self, number: u64) -> Bool {
  claim result == (number < 1 << @model.width)

  fits(number, @width)
}

fn is_valid(model: Model) -> Bool {
  1 <= model.width <= 64
    and fits(model.polynomial, model.width)
    and fits(model.initial, model.width)
    and fits(model.final_mask, model.width)
}

fn fits(number: u64, width: Width) -> Bool { number <= all_ones(width) }

fn all_ones(width: Width) -> u64 { u64.max_value() >> (64 - width) }

fn top_bits(word: u64, width: Width) -> u64 {
  claim fits(result, width)

  word >> (64 - width)
}

fn Crc.scan(self, register: u64, bytes: [u8]) -> u64 {
  claim result == @scanner.divisor.after(register, bytes)
  claim never panics
  claim terminates

  // Where vectors have to be emulated, the wide scanner is over ten times slower than the plain
  // one. A release only takes its branch if it can prove the claims above.
  if has_vectors() or @always_uses_vectors {
    @wide_scanner.scan(@scanner, register, bytes)
  } else {
    @scanner.scan(register, bytes)
  }
}

fn Crc.skip_zeros(self, register: u64, count: Size) -> u64 {
  claim result == @scanner.divisor.after_zeros(register, count)

  @skipper.skip_zeros(@scanner, register, count)
}

fn Crc.checksum_from(self, register: u64) -> u64 {
  claim result == output_of(@model, remainder_in(@model, register))
  claim @is_in_range(result)

  // This takes the register's `width` bits, which are already reversed if the input's are.
  bits = if @model.reflect_input {
    register & all_ones(@width)
  } else {
    top_bits(register.swap_bytes(), @width)
  }

  output = @switch_bit_order(bits)
  proof output_is_in_order(@model, register)
  proof xor_fits(output, @model.final_mask, @width)
  output ^ @model.final_mask
}

fn Crc.register_from(self, checksum: u64) -> u64 {
  proved require @is_in_range(checksum)
  claim result == register_of(@model, remainder_behind(@model, checksum))

  proof input_is_in_order(@model, checksum)
  bits = @switch_bit_order(checksum ^ @model.final_mask)
  if @model.reflect_input { bits } else { (bits <<% (64 - @width)).swap_bytes() }
}

// Takes the low `width` bits from the input's order to the output's, or back. They seldom differ.
fn Crc.switch_bit_order(self, bits: u64) -> u64 {
  claim result == reordered(@model, bits)
  claim if fits(bits, @width) { fits(result, @width) }

  if @model.reflect_input == @model.reflect_output { return bits }
  top_bits(bits.reverse_bits(), @width)
}
