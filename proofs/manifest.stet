// Why a manifest has the checksums of its data's blocks, however that data arrives.
part of any_crc

proof fn crc_fits(model: Model, bytes: [u8]) {
  require is_valid(model)

  claim fits(crc_of(model, bytes), model.width)

  register_has_remainder(model, bytes)
  remainder = remainder_of(model, bytes)
  xor_fits(remainder, model.final_mask, model.width)
  xor_fits(top_bits(remainder.reverse_bits(), model.width), model.final_mask, model.width)
}

proof fn block_checksums_fit(checksums: [u64], model: Model, block_size: BlockSize, bytes: [u8]) {
  require is_valid(model), are_block_checksums(checksums, model, block_size, bytes)

  claim every checksum in checksums { fits(checksum, model.width) }

  prove every k in 0..checksums.size { fits(checksums[k], model.width) } by {
    crc_fits(model, block_of(bytes, block_size, k))
  }
}

proof fn one_checksum_changes(
  model: Model,
  block_size: BlockSize,
  bytes: [u8],
  more: [u8],
  before: [u64],
  after: [u64],
) {
  require 1 <= model.width <= 64, are_block_checksums(before, model, block_size, bytes)
  require bytes.size % block_size + more.size <= block_size,
    bytes.size / block_size < before.size <= 1 << 56
  require after == before.with_item_at(
    bytes.size / block_size,
    crc_of(model, block_of(bytes, block_size, bytes.size / block_size) + more),
  )

  claim are_block_checksums(after, model, block_size, bytes + more)
}
