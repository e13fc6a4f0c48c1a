// A saved manifest has a signature, eight numbers that describe it, each block's checksum, and last
// the CRC-64/XZ of all that came before. Each number takes eight bytes, and is little-endian.
part of any_crc

// Every saved manifest begins with this.
pub const manifest_signature: Str = "CRCLIST1"

const header_size = 72
const trailer_size = 8

// Returns the bytes that `Manifest.load` reads.
pub fn Manifest.save(self) -> List<u8> {
  var bytes = List<u8>()
  bytes.reserve(header_size + 8 * @checksums.size + trailer_size)
  bytes.extend(manifest_signature)
  bytes.put_le64(u64(@model.width))
  bytes.put_le64(@model.polynomial)
  bytes.put_le64(@model.initial)
  bytes.put_le64(if @model.reflect_input { 1 } else { 0 })
  bytes.put_le64(if @model.reflect_output { 1 } else { 0 })
  bytes.put_le64(@model.final_mask)
  bytes.put_le64(u64(@block_size))
  bytes.put_le64(u64(@data_size))
  for checksum in @checksums { bytes.put_le64(checksum) }
  bytes.put_le64(trailer_for(bytes))
  bytes
}

// Reads a saved manifest, and refuses any bytes that saving couldn't have given.
pub fn Manifest.load(bytes: [u8]) -> Manifest fails ManifestError {
  if not bytes.starts_with(manifest_signature) { fail :no_signature }
  if bytes.size < header_size + trailer_size or bytes.size % 8 != 0 { fail :wrong_size }
  end = bytes.size - trailer_size
  if bytes.load_le64(end) != trailer_for(bytes[..end]) { fail :wrong_checksum }

  model = Model {
    width: Int.of(bytes.load_le64(8)) else fail :invalid_model(:width_out_of_range),
    polynomial: bytes.load_le64(16),
    initial: bytes.load_le64(24),
    reflect_input: read_reflection(bytes.load_le64(32)),
    reflect_output: read_reflection(bytes.load_le64(40)),
    final_mask: bytes.load_le64(48),
  }

  block_size = Int.of(bytes.load_le64(56)) else fail :block_size_out_of_range
  data_size = Size.of(bytes.load_le64(64)) else fail :data_too_large

  // The count comes from the bytes that are really there, so no header can ask for more memory.
  checksums = List.filled_by((end - header_size) / 8, k => bytes.load_le64(header_size + 8 * k))
  Manifest.from_checksums(model, block_size, data_size, checksums)
}

fn read_reflection(number: u64) -> Bool fails ManifestError {
  if number > 1 { fail :invalid_reflection }
  number == 1
}

fn trailer_for(bytes: [u8]) -> u64 {
  crc = Crc.new(crc_64_xz) catch _ { never }
  crc.checksum(bytes)
}
