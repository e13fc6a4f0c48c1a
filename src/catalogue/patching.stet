// Works out what replacing a few bytes does to a checksum or a manifest, without the other bytes.
import any_crc { ByteRange, Crc, Manifest }

// The bytes from `at` on were `before`, and become `after`.
pub data Patch { at: Size, before: List<u8>, after: List<u8> } where before.size == after.size

pub fn Patch.end(self) -> Int { @at + @before.size }

// Returns the new checksum of `size` bytes, given their old one. If that was wrong, so is this.
pub fn Patch.new_checksum(self, crc: Crc, checksum: u64, size: Size) -> u64 {
  require @end() <= size

  claim every earlier: List<u8> {
    every later: List<u8> {
      if later.size == size - @end()
          and checksum == any_crc.crc_of(crc.model, earlier + @before + later) {
        result == any_crc.crc_of(crc.model, earlier + @after + later)
      }
    }
  } by {
    if later.size == size - @end() {
      any_crc.replacing_gives_the_whole(crc, earlier, @before, @after, later)
    }
  }

  // A CRC is linear, so this takes out what the old bytes added to it, and puts in the new ones'.
  later_size = size - @end()
  checksum
    ^ crc.combine(crc.checksum(@before), 0, later_size)
    ^ crc.combine(crc.checksum(@after), 0, later_size)
}

// Returns the part that's inside a block, as a patch of that block. It may be empty.
pub fn Patch.within(self, block: ByteRange) -> Patch {
  (start, end) = (max(@at, block.start), min(@end(), block.end))
  if start >= end { return Patch { at: 0, before: [], after: [] } }
  Patch {
    at: start - block.start,
    before: @before[start - @at..end - @at],
    after: @after[start - @at..end - @at],
  }
}

// Returns the number of each block that holds any of the patches' bytes, once.
pub fn touched_blocks(manifest: Manifest, patches: [Patch]) -> List<Size> {
  var touched = List<Size>()
  for patch in patches {
    for at in patch.at..patch.end() { _ = touched.push_unique(at / manifest.block_size) }
  }

  touched
}

// Returns the manifest of the patched data, with the same CRC and block size.
pub fn new_manifest(manifest: Manifest, patches: [Patch]) -> Manifest {
  crc = manifest.crc()
  var checksums = copy manifest.checksums
  for k in touched_blocks(manifest, patches) {
    checksums[k] = new_block_checksum(manifest, crc, k, patches)
  }

  Manifest.from_checksums(manifest.model, manifest.block_size, manifest.data_size, checksums)
}

// Returns the checksum of block k once it's patched. `crc` has to be the manifest's.
pub fn new_block_checksum(manifest: Manifest, crc: Crc, k: Size, patches: [Patch]) -> u64 {
  block = manifest.block(k)
  var checksum = manifest.checksums[k]
  for patch in patches {
    checksum = patch.within(block).new_checksum(crc, checksum, block.end - block.start)
  }

  checksum
}
