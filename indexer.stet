// Making a manifest of data that arrives in pieces.
part of any_crc

// Makes a manifest from successive pieces of any sizes, which it doesn't keep.
pub type Indexer {
  pub readonly crc: Crc,
  pub readonly block_size: BlockSize,
  size: Size,
  checksums: List<u64>,
}

pub fn Indexer.new(take crc: Crc, block_size: Int) -> Indexer fails ManifestError {
  if block_size < 1 { fail :block_size_out_of_range }
  Indexer { crc, block_size, size: 0, checksums: [] }
}

// Takes in the next piece. It only allocates to make room for more blocks' checksums.
pub fn Indexer.add(edit self, piece: [u8]) fails ManifestError {
  size = Size.of(@size + piece.size) else fail :data_too_large
  @checksums.grow_to(size.ceil_div(@block_size), @crc.checksum([]))
  @crc.update_blocks(edit @checksums, @block_size, @size, piece)
  @size = size
}

// Returns the manifest of all the pieces together.
pub fn Indexer.finish(take self) -> Manifest {
  Manifest {
    model: @crc.model,
    block_size: @block_size,
    data_size: @size,
    checksums: take @checksums,
  }
}

// Extends the checksums of the blocks that a piece falls in, given how many bytes came before it. A
// block that hasn't been reached yet has to hold the checksum of no bytes.
fn Crc.update_blocks(
  self,
  edit checksums: [u64],
  block_size: BlockSize,
  earlier_size: Size,
  piece: [u8],
) {
  var done: Size = 0
  while done < piece.size {
    at = earlier_size + done
    size = min(block_size - at % block_size, piece.size - done)
    checksums[at / block_size] = @update(checksums[at / block_size], piece[done..done + size])
    done += size
  }
}
