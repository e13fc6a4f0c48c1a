// `set-star` corrects one star in place. The manifest is only replaced once the catalogue is on
// disk, so until then it describes the old catalogue, and `repair` can go back to that.
// stand_in.stet covers a manifest that's too weak for this.
import any_crc { Manifest }
import file_changes
import io
import ./manifests
import ./patching { Patch }
import ./refusal { Refusal }
import ./shares
import ./stand_in
import ./stars { Damage, Star }
import ./turn { Turn }

data Plan {
  star: Patch,
  trailer: Patch,
  checksum: u64,       // the catalogue's new one
  manifest: Manifest,  // of the new catalogue
}

// Returns the catalogue's new checksum, once both files are on disk.
pub fn set_star(path: Path, manifest_path: Path, number: Size, star: Star) -> u64 {
  // It only writes the star in its place, and the last eight bytes. So the file never grows.
  claim before io.File.write_at(_, at, bytes) {
    any io.File.size(_) returned size {
      (at == 8 + 16 * number and bytes == star.bytes and at + bytes.size <= size - 8)
        or (at == size - 8 and bytes.size == 8)
    }
  }

  claim never uses files except [
    files.read,
    io.open_to_write,
    io.File.lock,
    io.File.write_at,
    io.File.sync,
    io.save,
    file_changes.save_by_writer,
    file_changes.Writer.add,
    file_changes.Writer.flush,
  ]

  var turn = Turn.wait_to(:write, path, manifest_path)
  manifest = manifests.load(manifest_path)
  plan = turn.read_unchanged(file => make_plan(file, manifest, number, star))

  // The new manifest is written first, so that a full disk or a protected folder stops the command
  // before the catalogue changes. It takes the old one's place when this block ends.
  file_changes.save_by_writer(manifest_path, pending => {
    pending.add(plan.manifest.save())
    pending.flush()
    turn.fail_if_moved_or_changed()
    stand_in.save_if_needed(manifest_path, manifest, plan.star, plan.trailer)

    // The file's end goes first, so that a limit on its size stops the command before the star.
    // A limit can cut a write at any byte, and even a 64-bit CRC can miss nine changed bytes.
    turn.write_at(plan.trailer.at, plan.trailer.after)
    turn.write_at(plan.star.at, plan.star.after)
    turn.file.sync()
    turn.fail_if_moved_or_changed()
  })

  turn.fail_if_moved_or_changed()
  plan.checksum
}

fn make_plan(file: io.File, manifest: Manifest, number: Size, new_star: Star) -> Plan {
  size = file.size()
  star_count = stars.count_in(file, size) catch Damage(damage) { fail Refusal.bad_layout(damage) }
  if size != manifest.data_size { fail Refusal.other_size }
  if number >= star_count { fail Refusal.no_such_star(number, star_count) }

  star_at = stars.start_of(number)
  old_star = file.read_exact(star_at, stars.star_size) else fail file.error(:changed)
  star = Patch { at: star_at, before: old_star, after: new_star.bytes }

  checked_size = size - stars.checksum_size
  stored = stars.stored_checksum(file, size)
  checksum = star.new_checksum(stars.crc, stored, checked_size)
  trailer = Patch { at: checked_size, before: stored.le_bytes(), after: checksum.le_bytes() }

  fail_if_damaged(file, manifest, [star, trailer])
  Plan { star, trailer, checksum, manifest: patching.new_manifest(manifest, [star, trailer]) }
}

// The new checksums are worked out from the old bytes, so those have to be right. So does the rest
// of their blocks, since no spare will match one that has been patched.
fn fail_if_damaged(file: io.File, manifest: Manifest, patches: [Patch]) {
  crc = manifest.crc()
  for k in patching.touched_blocks(manifest, patches) {
    block = manifest.block(k)
    if shares.checksum(file, crc, block.start, block.end - block.start) != manifest.checksums[k] {
      fail Refusal.damaged_block(block)
    }
  }
}
