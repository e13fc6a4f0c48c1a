import any_crc { Crc, Manifest, ManifestError, Model }
import crc as standard
import ./models { AnyModel, SmallBlockSize, digits_manifest, xmodem }

// The numbers of a saved manifest, in order.
type Field =
  | width
  | polynomial
  | initial
  | reflect_input
  | reflect_output
  | final_mask
  | block_size
  | data_size
  | first_checksum

fn with_trailer(body: [u8]) -> List<u8> { body + standard.crc64(0, body).le_bytes() }

// Saves a manifest with one number changed, and its last number made right again.
fn saved_with(manifest: Manifest, field: Field, number: u64) -> List<u8> {
  var bytes = manifest.save()
  bytes.store_le64(8 + 8 * Int(field), number)
  with_trailer(bytes[..bytes.size - 8])
}

fn refusal_of(field: Field, number: u64) -> ManifestError? {
  saved = saved_with(digits_manifest(), field, number)
  _ = Manifest.load(saved) catch reason { return reason }
  none
}

test "a manifest saves as 80 bytes, and eight more for each block" {
  saved = digits_manifest().save()
  expect saved.size == 104 and saved.load_le64(96) == 0x9165_31b7_3563_11dc
  expect Manifest.load(saved) == digits_manifest()
  expect Manifest.of(Crc.new(Model { ..xmodem, initial: 0xffff }), 4, []).save().size == 80
}

test "each number is saved in its place" {
  crc = Crc.new(Model { ..xmodem, initial: 2, reflect_output: true, final_mask: 3 })
  var body = copy "CRCLIST1".bytes
  numbers: [u64] = [16, 0x1021, 2, 0, 1, 3, 4, 5, crc.checksum("1234"), crc.checksum("5")]
  for number in numbers { body.put_le64(number) }
  expect Manifest.of(crc, 4, "12345").save() == with_trailer(body)
}

test "a saved manifest loads back the same" (
  model: AnyModel,
  small_size: SmallBlockSize,
  bytes: List<u8>,
) {
  for block_size in [Int(small_size), Int.max_value()] {
    manifest = Manifest.of(model.crc(), block_size, bytes)
    expect Manifest.load(manifest.save()) == manifest
  }
}

test "a manifest is refused with any bit flipped" {
  for bit in 0..8 * 104 {
    var saved = digits_manifest().save()
    saved[bit / 8] ^= u8(1) << (bit % 8)
    if bit < 64 {
      expect Manifest.load(saved) fails :no_signature
    } else {
      expect Manifest.load(saved) fails :wrong_checksum
    }
  }
}

test "a manifest is refused if it's cut short or extended" {
  saved = digits_manifest().save()
  for size in 0..saved.size {
    match size {
      0..=7 => expect Manifest.load(saved[..size]) fails :no_signature
      80 | 88 | 96 => expect Manifest.load(saved[..size]) fails :wrong_checksum
      else => expect Manifest.load(saved[..size]) fails :wrong_size
    }
  }

  expect Manifest.load(saved + [0]) fails :wrong_size
  expect Manifest.load(with_trailer(saved[..each(8, 64, 97)])) fails :wrong_size
  expect Manifest.load(with_trailer(saved[..each(72, 88, 104)])) fails :wrong_block_count
}

test "a number that saving couldn't have given is refused, even if the last number is right" {
  expect refusal_of(:width, 32) is none
  for width in [0, 65, (1 << 32) + 32, u64.max_value()] {
    expect refusal_of(:width, width) == :invalid_model(:width_out_of_range)
  }

  expect refusal_of(:polynomial, 1 << 32) == :invalid_model(:polynomial_too_wide)
  expect refusal_of(:initial, 1 << 32) == :invalid_model(:initial_too_wide)
  expect refusal_of(:final_mask, 1 << 32) == :invalid_model(:final_mask_too_wide)
  expect refusal_of(:reflect_input, 2) == :invalid_reflection
  expect refusal_of(:reflect_output, 2) == :invalid_reflection
  expect refusal_of(:block_size, 0) == :block_size_out_of_range
  expect refusal_of(:block_size, 1 << 63) == :block_size_out_of_range
  expect refusal_of(:data_size, 8) == :wrong_block_count
  expect refusal_of(:data_size, 13) == :wrong_block_count
  expect refusal_of(:data_size, 1 << 56) == :wrong_block_count
  expect refusal_of(:data_size, 1 << 60) == :data_too_large
  expect refusal_of(:first_checksum, 1 << 32) == :impossible_checksum
}

test "whatever loads saves as the same bytes, and can be used" (
  model: AnyModel,
  block_size: SmallBlockSize,
  bytes: List<u8>,
  field: Field,
  number: u64,
) {
  saved = saved_with(Manifest.of(model.crc(), block_size, bytes), field, number)
  manifest = Manifest.load(saved) catch _ { return }
  expect manifest.save() == saved
  expect manifest.crc().is_in_range(manifest.whole_checksum())
  expect manifest.compare([]).is_intact() == (manifest.data_size == 0)
}

test "a checksum that no block of its size could have is refused" {
  expect refusal_of(:first_checksum, 0) is none              // Four bytes can have any CRC-32.
  expect refusal_of(:data_size, 10) == :impossible_checksum  // No two bytes have that of "9".
}
