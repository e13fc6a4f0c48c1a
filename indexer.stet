// Making a manifest of data that arrives in pieces.
part of any_crc

// Makes a manifest from successive pieces of any sizes, which it doesn't keep.
pub type Indexer {
  pub readonly crc: Crc,
  pub readonly block_size: BlockSize,
  size: Size,
  checksums: List<u64>,
  // All of the pieces so far, for claims to refer to.
  pub readonly added: ProofOnly<List<u8>> = proof_only([]),
} where checksums.size == size.ceil_div(block_size)
  claim @size == @added.size
  claim are_block_checksums(@checksums, @crc.model, @block_size, @added)

pub fn Indexer.new(take crc: Crc, block_size: Int) -> Indexer fails ManifestError {
  claim succeeds == (block_size >= 1)
  claim if succeeds {
    result.crc.model == crc.model and result.block_size == block_size and result.added.is_empty()
  }

  if block_size < 1 { fail :block_size_out_of_range }
  Indexer { crc, block_size, size: 0, checksums: [] }
}

// Takes in the next piece. It only allocates to make room for more blocks' checksums.
pub fn Indexer.add(edit self, piece: [u8]) fails ManifestError {
  claim succeeds == (old @added.size + piece.size <= 1 << 56)
  claim @added == if succeeds { old @added + piece } else { old @added }
  claim @crc.model == old @crc.model and @block_size == old @block_size

  size = Size.of(@size + piece.size) else fail :data_too_large
  @checksums.grow_to(size.ceil_div(@block_size), @crc.checksum([]))
  @crc.update_blocks(edit @checksums, @block_size, @size, piece, @added)
  @size = size
  @added = proof_only(@added + piece)
}

// Returns the manifest of all the pieces together.
pub fn Indexer.finish(take self) -> Manifest {
  claim result.model == @crc.model and result.block_size == @block_size and result.describes(@added)

  proof block_checksums_are_possible(@checksums, @crc.model, @block_size, @added)
  Manifest {
    model: @crc.model,
    block_size: @block_size,
    data_size: @size,
    checksums: take @checksums,
  }
}

// However the data is cut into pieces, its manifest is the one for the whole.
pub proof fn pieces_give_the_same_manifest(indexer: Indexer, whole: [u8]) {
  require indexer.added == whole

  claim indexer.finish() == Manifest.of(indexer.crc, indexer.block_size, whole)
}

// Extends the checksums of the blocks that a piece falls in, given how many bytes came before it. A
// block that hasn't been reached yet has to hold the checksum of no bytes.
fn Crc.update_blocks(
  self,
  edit checksums: [u64],
  block_size: BlockSize,
  earlier_size: Size,
  piece: [u8],
  earlier: ProofOnly<List<u8>>,
) {
  require earlier_size + piece.size <= checksums.size * block_size

  proved require earlier.size == earlier_size
  proved require are_block_checksums(checksums, @model, block_size, earlier)
  claim are_block_checksums(checksums, @model, block_size, earlier + piece)
  claim never allocates
  claim terminates

  var done: Size = 0
  while done < piece.size {
    // Each checksum is that of its block's bytes so far.
    invariant are_block_checksums(checksums, @model, block_size, earlier + piece[..done])

    at = earlier_size + done
    size = min(block_size - at % block_size, piece.size - done)
    more = piece[done..done + size]
    spec so_far = earlier + piece[..done]
    spec before = checksums
    proof block_checksums_fit(checksums, @model, block_size, so_far)
    checksums[at / block_size] = @resume(checksums[at / block_size], more)
    proof updating_goes_on(@model, block_of(so_far, block_size, at / block_size), more)
    proof one_checksum_changes(@model, block_size, so_far, more, before, checksums)
    done += size
  }
}
