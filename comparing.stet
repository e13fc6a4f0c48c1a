// Finding where data differs from its manifest.
part of any_crc

// A block is damaged if its checksum differs, or if any of it is missing.
pub data Report {
  // The damaged blocks, in order, with those that touch joined into one range.
  damaged: List<ByteRange>,
  // How many bytes the data has past its recorded size. They damage no block.
  surplus: Size,
}

pub fn Report.is_intact(self) -> Bool { @damaged.is_empty() and @surplus == 0 }

// Says whether the report covers every byte of each damaged block and no others, in ranges that are
// in order and don't touch, and counts the surplus.
pub spec fn Report.is_right(self, manifest: Manifest, bytes: [u8]) -> Bool {
  @surplus == max(bytes.size - manifest.data_size, 0)
    and are_in_order(@damaged, manifest.data_size)
    and every k in 0..manifest.checksums.size {
      every at in manifest.start_of(k)..manifest.start_of(k + 1) {
        covers(@damaged, at) == manifest.is_damaged(bytes, k)
      }
    }
}

spec fn Manifest.is_damaged(self, bytes: [u8], k: Int) -> Bool {
  require 0 <= k < @checksums.size

  bytes.size < @start_of(k + 1)
    or crc_of(@model, bytes[@start_of(k)..@start_of(k + 1)]) != @checksums[k]
}

spec fn Manifest.start_of(self, k: Int) -> Int { block_start(@block_size, @data_size, k) }

spec fn covers(ranges: [ByteRange], at: Int) -> Bool {
  any range in ranges { range.start <= at < range.end }
}

spec fn are_in_order(ranges: [ByteRange], limit: Int) -> Bool {
  (every range in ranges { range.start < range.end <= limit }) and every j in 0..ranges.size {
    every i in 0..j { ranges[i].end < ranges[j].start }
  }
}

// Compares bytes in memory with the manifest, on all cores. `Crc.new` explains the option.
pub fn Manifest.compare(self, bytes: [u8], always_use_vectors: Bool = false) -> Report {
  claim result.is_right(self, bytes)

  found = @crc(always_use_vectors).block_checksums(@block_size, bytes.first_items(@data_size))
  @compare_checksums(found, bytes.size)
}

// Gives the report for a caller that divides the scanning itself. The data has `size` bytes in all,
// and `found` has the checksums of its blocks, leaving out any surplus. A block that has no
// checksum there counts as missing.
pub fn Manifest.compare_checksums(self, found: [u64], size: Size) -> Report {
  claim result.surplus == max(size - @data_size, 0) and are_in_order(result.damaged, @data_size)
  claim covers_failures(result.damaged, self, found, size, @checksums.size)

  var damaged = List<ByteRange>()
  for k, checksum in @checksums {
    invariant are_in_order(damaged, @start_of(k))
    invariant covers_failures(damaged, self, found, size, k)

    // A block that's cut short may still have the right checksum, as a run of zeros can.
    block = @block(k)
    if block.end > size or found.get(k) != checksum { push_joined(edit damaged, block) }
  }

  Report { damaged, surplus: max(size - @data_size, 0) }
}

fn push_joined(edit ranges: List<ByteRange>, next: ByteRange) {
  proved require are_in_order(ranges, next.start), next.start < next.end
  claim are_in_order(ranges, next.end)
  claim every at: Int {
    covers(ranges, at) == (covers(old ranges, at) or next.start <= at < next.end)
  }

  if ranges.last() is some(last) and last.end == next.start {
    ranges[ranges.size - 1].end = next.end
  } else {
    ranges.push(next)
  }
}

// Compares successive pieces of any sizes with a manifest, and doesn't keep them.
pub type Comparer {
  pub readonly manifest: Manifest,
  crc: Crc,
  size: Size,
  found: List<u64>,
  // All of the pieces so far, for claims to refer to.
  pub readonly added: ProofOnly<List<u8>> = proof_only([]),
} where found.size == manifest.checksums.size
  claim @crc.model == @manifest.model and @size == @added.size
  claim are_block_checksums(
    @found,
    @crc.model,
    @manifest.block_size,
    @manifest.without_surplus(@added),
  )

spec fn Manifest.without_surplus(self, bytes: [u8]) -> [u8] { bytes[..min(bytes.size, @data_size)] }

// `Crc.new` explains the option.
pub fn Comparer.new(take manifest: Manifest, always_use_vectors: Bool = false) -> Comparer {
  claim result.manifest == manifest and result.added.is_empty()

  crc = manifest.crc(always_use_vectors)
  found = List.filled(manifest.checksums.size, crc.checksum([]))
  Comparer { manifest, crc, size: 0, found }
}

// Takes in the next piece.
pub fn Comparer.add(edit self, piece: [u8]) fails ManifestError {
  claim succeeds == (old @added.size + piece.size <= 1 << 56)
  claim @added == if succeeds { old @added + piece } else { old @added }
  claim @manifest == old @manifest
  claim never allocates

  size = Size.of(@size + piece.size) else fail :data_too_large
  if @size < @manifest.data_size {
    recorded = piece.first_items(@manifest.data_size - @size)
    @crc.update_blocks(edit @found, @manifest.block_size, @size, recorded, @added)
  }

  @size = size
  @added = proof_only(@added + piece)
}

// Returns the report on all the pieces so far.
pub fn Comparer.report(self) -> Report {
  claim result.is_right(@manifest, @added)

  @manifest.compare_checksums(@found, @size)
}

// However the data is cut into pieces, its report is the one for the whole.
pub proof fn pieces_give_the_same_report(comparer: Comparer, whole: [u8]) {
  require comparer.added == whole

  claim comparer.report() == comparer.manifest.compare(whole)

  one_report_is_right(comparer.report(), comparer.manifest.compare(whole), comparer.manifest, whole)
}
