// `repair` mends a file in place from a spare copy. Only damaged blocks are ever written, so a
// crash can't harm a sound one, and the next run finds what's left to do by comparing again.
import any_crc { ByteRange, Crc, Manifest, Report }
import io
import ./manifests
import ./turn { Turn }

// Small blocks are read and written about this many bytes at a time.
const batch_size = 256 << 10

pub data Repair { copied: Size, report: Report }

// Returns once the changes are on disk.
pub fn repair(path: Path, manifest_path: Path, spare_path: Path) -> Repair {
  // It only writes where the comparison found damage, and only cuts the file to its recorded size.
  claim before io.File.write_at(_, at, bytes) {
    any manifests.compare(_, _) returned report { is_inside(at, at + bytes.size, report.damaged) }
  }

  claim before io.File.resize(_, size) {
    any manifests.load(_) returned manifest { size == manifest.data_size }
  }

  // It never cuts a file that's left with a damaged block, even by a power cut. So the latest
  // comparison found none, and no write has come since that or since the last sync.
  claim before io.File.resize(_, _) {
    last manifests.compare(_, _) returned report and report.damaged.is_empty()
  }

  claim before io.File.resize(_, _) {
    after io.File.write_at(_, _, _) returned _ {
      io.File.sync returned _ and manifests.compare returned _
    }
  }

  claim never uses files except [
    files.read,
    io.open_to_write,
    io.File.lock,
    io.File.write_at,
    io.File.resize,
    io.File.sync,
  ]

  var turn = Turn.wait_to(:write, path, manifest_path)
  manifest = manifests.load(manifest_path)
  spare = io.open(spare_path)

  before = manifests.compare(turn.file, manifest)
  unmended = spare.fail_if_changed(() => copy_blocks(edit turn, spare, manifest, before.damaged))
  var report = sync_and_check(turn, manifest, Report { ..before, damaged: unmended })

  // While a block is damaged, the manifest may be another file's, and the surplus good stars.
  if report.damaged.is_empty() and report.surplus > 0 {
    turn.cut_to(manifest.data_size)
    report = sync_and_check(turn, manifest, Report { damaged: [], surplus: 0 })
  }

  Repair { copied: total_size(before.damaged) - total_size(unmended), report }
}

// Returns the report on the file once it's on disk, and fails if that's worse than expected.
fn sync_and_check(turn: Turn, manifest: Manifest, expected: Report) -> Report {
  // Even if this run wrote nothing, an interrupted one may have left writes that aren't yet on
  // disk.
  turn.file.sync()

  // The report can't be worked out from what was copied, since a gap's zeros may be the right
  // bytes.
  report = manifests.compare(turn.file, manifest)
  turn.fail_if_moved_or_changed()
  if has_new_damage(report, expected) { fail turn.file.error(:changed) }
  report
}

spec fn is_inside(start: Int, end: Int, ranges: [ByteRange]) -> Bool {
  any range in ranges { range.start <= start and end <= range.end }
}

// Copies each damaged block that's sound in the spare, and returns the ranges that are left.
fn copy_blocks(
  edit turn: Turn,
  spare: io.File,
  manifest: Manifest,
  damaged: [ByteRange],
) -> List<ByteRange> {
  claim before io.File.write_at(_, at, bytes) { is_inside(at, at + bytes.size, damaged) }

  (crc, spare_size) = (manifest.crc(), spare.size())
  step = max(batch_size / manifest.block_size, 1) * manifest.block_size
  var unmended = List<ByteRange>()
  for range in damaged {
    var done = range.start
    end = min(range.end, spare_size)
    for start in range.start..end by step {
      // A whole block is held at once, so the bytes that are written are the ones that were
      // checked.
      batch = spare.read_exact(start, min(step, end - start)) else fail spare.error(:changed)
      for run in sound_runs(manifest, crc, start, batch) {
        turn.write_at(run.start, batch[run.start - start..run.end - start])
        if done < run.start { unmended.push(ByteRange { start: done, end: run.start }) }
        done = run.end
      }
    }

    if done < range.end { unmended.push(ByteRange { start: done, end: range.end }) }
  }

  unmended
}

// Returns the runs of blocks that are whole and match the manifest, in a batch that begins with the
// block at `start`.
fn sound_runs(manifest: Manifest, crc: Crc, start: Size, batch: [u8]) -> List<ByteRange> {
  var runs = List<ByteRange>()
  for k in start / manifest.block_size..manifest.checksums.size {
    block = manifest.block(k)
    if block.end > start + batch.size { break }
    if crc.checksum(batch[block.start - start..block.end - start]) != manifest.checksums[k] {
      continue
    }

    if runs.last() is some(last) and last.end == block.start {
      runs[runs.size - 1].end = block.end
    } else {
      runs.push(block)
    }
  }

  runs
}

// Says whether a report has anything that the repair didn't leave. That gives away a change that
// came during one of the repair's own writes, and so has no modification time of its own.
fn has_new_damage(report: Report, expected: Report) -> Bool {
  report.surplus > expected.surplus
    or report.damaged.any(range => not is_covered(range, expected.damaged))
}

// The ranges have to be in order, and apart.
fn is_covered(inner: ByteRange, ranges: [ByteRange]) -> Bool {
  outer = ranges.get(ranges.partition_point(range => range.end < inner.end)) else return false
  outer.start <= inner.start
}

fn total_size(ranges: [ByteRange]) -> Int { ranges.sum(range => range.end - range.start) }
