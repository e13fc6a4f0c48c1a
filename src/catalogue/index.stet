// `index` saves a catalogue's manifest, which has a checksum for each block.
import any_crc { BlockSize, Crc, Manifest, Model }
import io
import ./refusal { Refusal }
import ./shares
import ./stars { Damage }
import ./turn { Turn }

// This is CRC-64/NVME. Its polynomial has to share no factor with that of the catalogue's own
// checksum, which would otherwise cancel out some or all of a change to the stars in its block.
const index_crc = Crc.new(Model { ..any_crc.crc_64_xz, polynomial: 0xad93_d235_94c9_3659 })

pub type Indexing = indexed(Manifest) | damaged(Damage)

// Saves a manifest of all of a catalogue's bytes, unless it's damaged already.
pub fn index(path: Path, manifest_path: Path, block_size: BlockSize) -> Indexing {
  turn = Turn.wait_to(:read, path, manifest_path)
  fail_if_catalogue(manifest_path)

  // One check for changes covers both passes, so the manifest is of the bytes that were verified.
  indexing = turn.read_unchanged(file => verify_and_index(file, block_size))

  // The wait and the scan may have been long, so this looks again at what both names mean.
  fail_if_catalogue(manifest_path)
  turn.fail_if_moved()
  if indexing is :indexed(manifest) {
    io.save(manifest_path, manifest.save())
    turn.fail_if_moved()
  }

  indexing
}

fn fail_if_catalogue(path: Path) {
  // Only a regular file is read, since a pipe or a terminal would wait for input.
  if io.stat(path)?.kind == :file and stars.has_signature(io.open(path)) {
    fail Refusal.over_catalogue
  }
}

fn verify_and_index(file: io.File, block_size: BlockSize) -> Indexing {
  if stars.verdict_on(file) is :damaged(damage) { return :damaged(damage) }
  size = file.size()
  checksums = shares.block_checksums(file, index_crc, block_size, size)
  :indexed(Manifest.from_checksums(index_crc.model, block_size, size, checksums))
}
