// A program that mustn't panic, and so has to prove that each checksum it passes back is in range.
// test/strict_caller.sh releases it from outside this project, where its proofs know less.
import any_crc { Comparer, Crc, Indexer, Manifest }

must not panic

fn main() -> u8 {
  crc = Crc.new(any_crc.crc_32) catch _ { never }
  pieces: [Str] = ["1234", "", "56789"]
  listed = through_manifest(crc, pieces, "123456789") catch _ { return 1 }
  if listed != 0xcbf4_3926 { return 1 }
  checksums = [streamed(crc, pieces), combined(crc, pieces), u64(narrowed("123456789"))]
  if checksums.all(checksum => checksum == 0xcbf4_3926) { 0 } else { 1 }
}

// This and `combined` take any Crc, and between them pass back the result of every kind of call.
fn streamed(crc: Crc, pieces: [Str]) -> u64 {
  var checksum = crc.checksum([])
  for piece in pieces { checksum = crc.update(checksum, piece) }
  checksum
}

fn combined(crc: Crc, pieces: [Str]) -> u64 {
  var checksum = crc.checksum([])
  for piece in pieces {
    checksum = crc.combine(checksum, crc.parallel_checksum(piece), piece.size)
  }

  checksum
}

// This makes every kind of call on a manifest, and returns none if they disagree.
fn through_manifest(crc: Crc, pieces: [Str], whole: [u8]) -> u64? {
  var indexer = Indexer.new(crc, 4)
  for piece in pieces { indexer.add(piece) }
  manifest = Manifest.load(indexer.finish().save())
  if manifest != Manifest.of(crc, 4, whole) { return none }

  var comparer = Comparer.new(manifest)
  for piece in pieces { comparer.add(piece) }
  if not (comparer.report().is_intact() and manifest.compare(whole).is_intact()) { return none }
  manifest.whole_checksum()
}

fn narrowed(bytes: [u8]) -> u32 {
  crc = Crc.new(any_crc.crc_32) catch _ { never }
  u32(crc.checksum(bytes))
}
