// Checks a file block by block, with a manifest.
import any_crc { BlockSize, Manifest }
import io
import ./shares
import ./stars { Damage, crc }

pub type Refusal = same_file

pub Refusal is Shown {
  fn text(self) -> LogLine {
    match self {
      :same_file => "the catalogue and its manifest can't be the same file"
    }
  }
}

pub type Indexing = indexed(Manifest) | damaged(Damage)

// Saves a manifest of all of a catalogue's bytes, unless it's damaged already.
pub fn index(path: Path, manifest_path: Path, block_size: BlockSize) -> Indexing {
  if io.is_same_file(path, manifest_path) { fail Refusal.same_file }

  // One check for changes covers both passes, so the manifest is of the bytes that were verified.
  file = io.open(path)
  indexing = file.fail_if_changed(() => verify_and_index(file, block_size))
  if indexing is :indexed(manifest) { io.save(manifest_path, manifest.save()) }
  indexing
}

fn verify_and_index(file: io.File, block_size: BlockSize) -> Indexing {
  if stars.verdict_on(file) is :damaged(damage) { return :damaged(damage) }
  size = file.size()
  checksums = shares.block_checksums(file, crc, block_size, size)
  :indexed(Manifest.from_checksums(crc.model, block_size, size, checksums))
}
