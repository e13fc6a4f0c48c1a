// Finding where data differs from its manifest.
part of any_crc

// A block is damaged if its checksum differs, or if any of it is missing.
pub data Report {
  // The damaged blocks, in order, with those that touch joined into one range.
  damaged: List<ByteRange>,
  // How many bytes the data has past its recorded size. They damage no block.
  surplus: Size,
}

pub fn Report.is_intact(self) -> Bool { @damaged.is_empty() and @surplus == 0 }

// Compares bytes in memory with the manifest, on all cores. `Crc.new` explains the option.
pub fn Manifest.compare(self, bytes: [u8], always_use_vectors: Bool = false) -> Report {
  found = @crc(always_use_vectors).block_checksums(@block_size, bytes.first_items(@data_size))
  @compare_checksums(found, bytes.size)
}

// Gives the report for a caller that divides the scanning itself. The data has `size` bytes in all,
// and `found` has the checksums of its blocks, leaving out any surplus. A block that has no
// checksum there counts as missing.
pub fn Manifest.compare_checksums(self, found: [u64], size: Size) -> Report {
  var damaged = List<ByteRange>()
  for k, checksum in @checksums {
    // A block that's cut short may still have the right checksum, as a run of zeros can.
    block = @block(k)
    if block.end > size or found.get(k) != checksum { push_joined(edit damaged, block) }
  }

  Report { damaged, surplus: max(size - @data_size, 0) }
}

fn push_joined(edit ranges: List<ByteRange>, next: ByteRange) {
  if ranges.last() is some(last) and last.end == next.start {
    ranges[ranges.size - 1].end = next.end
  } else {
    ranges.push(next)
  }
}

// Compares successive pieces of any sizes with a manifest, and doesn't keep them.
pub type Comparer {
  pub readonly manifest: Manifest,
  crc: Crc,
  size: Size,
  found: List<u64>,
  // All of the pieces so far, for claims to refer to.
  pub readonly added: ProofOnly<List<u8>> = proof_only([]),
}
  claim @crc.model == @manifest.model
  claim @size == @added.size and @found.size == @manifest.checksums.size
  claim are_block_checksums(
    @found,
    @crc.model,
    @manifest.block_size,
    @manifest.without_surplus(@added),
  )

spec fn Manifest.without_surplus(self, bytes: [u8]) -> [u8] { bytes[..min(bytes.size, @data_size)] }

// `Crc.new` explains the option.
pub fn Comparer.new(take manifest: Manifest, always_use_vectors: Bool = false) -> Comparer {
  claim result.manifest == manifest and result.added.is_empty()

  crc = manifest.crc(always_use_vectors)
  found = List.filled(manifest.checksums.size, crc.checksum([]))
  Comparer { manifest, crc, size: 0, found }
}

// Takes in the next piece.
pub fn Comparer.add(edit self, piece: [u8]) fails ManifestError {
  claim succeeds == (old @added.size + piece.size <= 1 << 56)
  claim @added == if succeeds { old @added + piece } else { old @added }
  claim @manifest == old @manifest
  claim never allocates

  size = Size.of(@size + piece.size) else fail :data_too_large
  if @size < @manifest.data_size {
    recorded = piece.first_items(@manifest.data_size - @size)
    @crc.update_blocks(edit @found, @manifest.block_size, @size, recorded, @added)
  }

  @size = size
  @added = proof_only(@added + piece)
}

// Returns the report on all the pieces so far.
pub fn Comparer.report(self) -> Report { @manifest.compare_checksums(@found, @size) }
