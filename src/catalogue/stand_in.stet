// If `set-star` is stopped, `repair` undoes it by restoring the blocks that fail the old manifest.
// But a manifest may have any CRC, and a weak one can miss part of a change. Restoring the rest
// would then leave a mix of old bytes and new, which `repair` would call intact.
//
// So when that could happen, `set-star` saves a *stand-in* over the manifest before it writes. That
// describes the old catalogue too, with a 64-bit CRC. The new manifest, with the user's own CRC and
// block size, replaces it at the end. A `set-star` that fails or is stopped in between leaves the
// stand-in, since being able to repair matters more than keeping those.
import any_crc { Manifest }
import io
import ./patching { Patch }
import ./stars

// Call this before either patch is written. `trailer` is the patch of the catalogue's checksum.
pub fn save_if_needed(manifest_path: Path, manifest: Manifest, star: Patch, trailer: Patch) {
  if could_hide_a_mix(manifest, star, trailer) {
    io.save(manifest_path, of_old_catalogue(trailer).save())
  }
}

// One block has all that the catalogue's checksum covers, and the other has the checksum itself. So
// it's made without reading the catalogue, but has to use that checksum's CRC, which is CRC-64/XZ.
//
// `index` can't use that CRC, because in a block that holds both stars and the checksum, the change
// to one cancels the change to the other. Here no block holds both. And this CRC notices any change
// within eight bytes in a row, so it notices a new checksum, or the half of a star that a tear
// between sectors leaves. If it misses a whole star, then the checksum is right for that star too.
fn of_old_catalogue(trailer: Patch) -> Manifest {
  checksums: List<u64> = [trailer.before.load_le64(0), stars.crc.checksum(trailer.before)]
  Manifest.from_checksums(stars.crc.model, trailer.at, trailer.end(), checksums)
}

// Says whether writing two patches could stop at a point where the manifest misses part of the
// change. Restoring the blocks that fail its check would then leave a mix of old bytes and new.
fn could_hide_a_mix(manifest: Manifest, first: Patch, second: Patch) -> Bool {
  (crc, touched) = (manifest.crc(), patching.touched_blocks(manifest, [first, second]))
  for first_part in partial_writes(first) {
    for second_part in partial_writes(second) {
      written = [first_part, second_part]
      var missed = 0
      for k in touched {
        if patching.new_block_checksum(manifest, crc, k, written) == manifest.checksums[k] {
          missed += written.sum(part => changed_count(part.within(manifest.block(k))))
        }
      }

      // If it misses the whole change, then all of that was written, and it all stays.
      if 0 < missed < changed_count(first) + changed_count(second) { return true }
    }
  }

  false
}

// Returns what may be left of a write. A failure keeps its start, and a power cut either end.
fn partial_writes(patch: Patch) -> List<Patch> {
  var parts = List<Patch>()
  for cut in 0..patch.before.size {
    parts.push(Patch { ..patch, after: patch.after[..cut] + patch.before[cut..] })
    parts.push(Patch { ..patch, after: patch.before[..cut] + patch.after[cut..] })
  }

  parts
}

fn changed_count(patch: Patch) -> Int {
  var count = 0
  for k, byte in patch.before {
    if byte != patch.after[k] { count += 1 }
  }

  count
}
