// A saved manifest has a signature, eight numbers that describe it, each block's checksum, and last
// the CRC-64/XZ of all that came before. Each number takes eight bytes, and is little-endian.
part of any_crc

// Every saved manifest begins with this.
pub const manifest_signature: Str = "CRCLIST1"

const header_size = 72
const trailer_size = 8

spec fn Manifest.is_saved_as(self, bytes: [u8]) -> Bool {
  end = 72 + 8 * @checksums.size
  bytes.size == end + 8
    and bytes[..8] == "CRCLIST1".bytes
    and bytes.load_le64(8) == @model.width
    and bytes.load_le64(16) == @model.polynomial
    and bytes.load_le64(24) == @model.initial
    and bytes.load_le64(32) == (if @model.reflect_input { 1 } else { 0 })
    and bytes.load_le64(40) == (if @model.reflect_output { 1 } else { 0 })
    and bytes.load_le64(48) == @model.final_mask
    and bytes.load_le64(56) == @block_size
    and bytes.load_le64(64) == @data_size
    and (every k in 0..@checksums.size { bytes.load_le64(72 + 8 * k) == @checksums[k] })
    and bytes.load_le64(end) == crc_of(crc_64_xz, bytes[..end])
}

// Returns the bytes that `Manifest.load` reads.
pub fn Manifest.save(self) -> List<u8> {
  claim @is_saved_as(result)

  var bytes = List<u8>()
  bytes.reserve(header_size + 8 * @checksums.size + trailer_size)
  bytes.extend(manifest_signature)
  bytes.put_le64(u64(@model.width))
  bytes.put_le64(@model.polynomial)
  bytes.put_le64(@model.initial)
  bytes.put_le64(if @model.reflect_input { 1 } else { 0 })
  bytes.put_le64(if @model.reflect_output { 1 } else { 0 })
  bytes.put_le64(@model.final_mask)
  bytes.put_le64(u64(@block_size))
  bytes.put_le64(u64(@data_size))
  spec header = bytes
  for k, checksum in @checksums {
    invariant bytes.size == header_size + 8 * k and bytes[..header_size] == header
    invariant every i in 0..k { bytes.load_le64(header_size + 8 * i) == @checksums[i] }

    bytes.put_le64(checksum)
  }

  bytes.put_le64(trailer_for(bytes))
  bytes
}

// Reads a saved manifest, and refuses any bytes that saving couldn't have given.
pub fn Manifest.load(bytes: [u8]) -> Manifest fails ManifestError {
  claim if succeeds { result.is_saved_as(bytes) }
  claim every saved: Manifest {
    if saved.is_saved_as(bytes) { succeeds and result == saved }
  }

  claim terminates

  if not bytes.starts_with(manifest_signature) { fail :no_signature }
  if bytes.size < header_size + trailer_size or bytes.size % 8 != 0 { fail :wrong_size }
  end = bytes.size - trailer_size
  if bytes.load_le64(end) != trailer_for(bytes[..end]) { fail :wrong_checksum }

  model = Model {
    width: Int.of(bytes.load_le64(8)) else fail :invalid_model(:width_out_of_range),
    polynomial: bytes.load_le64(16),
    initial: bytes.load_le64(24),
    reflect_input: read_reflection(bytes.load_le64(32)),
    reflect_output: read_reflection(bytes.load_le64(40)),
    final_mask: bytes.load_le64(48),
  }

  block_size = Int.of(bytes.load_le64(56)) else fail :block_size_out_of_range
  data_size = Size.of(bytes.load_le64(64)) else fail :data_too_large

  // The count comes from the bytes that are really there, so no header can ask for more memory.
  checksums = List.filled_by((end - header_size) / 8, k => bytes.load_le64(header_size + 8 * k))
  Manifest.from_checksums(model, block_size, data_size, checksums)
}

// Every manifest loads back the same.
pub proof fn saved_manifest_loads_back(manifest: Manifest) {
  claim Manifest.load(manifest.save()) == manifest
}

// Loading accepts no other bytes.
pub proof fn only_saved_bytes_load(bytes: [u8]) {
  claim if Manifest.load(bytes) returns manifest { manifest.save() == bytes }

  if Manifest.load(bytes) returns manifest { one_way_to_save(manifest, manifest.save(), bytes) }
}

fn read_reflection(number: u64) -> Bool fails ManifestError {
  if number > 1 { fail :invalid_reflection }
  number == 1
}

fn trailer_for(bytes: [u8]) -> u64 {
  claim result == crc_of(crc_64_xz, bytes)

  crc = Crc.new(crc_64_xz) catch _ { never }
  crc.checksum(bytes)
}
