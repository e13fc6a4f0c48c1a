// Reads a manifest from its file, and compares another file with it.
import any_crc { Manifest, Report, manifest_signature }
import io
import ./refusal { Refusal }
import ./shares

pub fn load(path: Path) -> Manifest {
  // If the operands were swapped, this is a whole catalogue, which shouldn't be read into memory.
  var reader = io.reader(path)
  _ = reader.fill(manifest_signature.size)
  if not reader.buffered().starts_with(manifest_signature) {
    fail Refusal.bad_manifest(:no_signature)
  }

  bytes = reader.read_all()
  Manifest.load(bytes) catch reason { fail Refusal.bad_manifest(reason) }
}

// Reads all of the file but its surplus, on all cores.
pub fn compare(file: io.File, manifest: Manifest) -> Report {
  file.fail_if_changed(() => {
    size = file.size()
    recorded_size = min(size, manifest.data_size)
    found = shares.block_checksums(file, manifest.crc(), manifest.block_size, recorded_size)
    manifest.compare_checksums(found, size)
  })
}
