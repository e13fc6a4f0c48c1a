import any_crc { Comparer, Crc, Manifest, Report }
import ./models { AnyModel, SmallBlockSize, digits_manifest, report_of, xmodem }
import ./reference { byte_by_byte_report }

// Feeds in pieces of these sizes, and then the rest.
fn compare_pieces(manifest: Manifest, bytes: [u8], sizes: [Int]) -> Report {
  var comparer = Comparer.new(manifest), rest = bytes
  for size in sizes {
    piece = rest.first_items(size)
    comparer.add(piece)
    rest = rest[piece.size..]
  }

  comparer.add(rest)
  comparer.report()
}

fn expect_report(manifest: Manifest, bytes: [u8], expected: Report) {
  expect manifest.compare(bytes) == expected
  for cut in 0..=bytes.size {
    expect compare_pieces(manifest, bytes, [cut, 0, 1]) == expected
  }
}

test "damaged blocks are reported in order, and joined where they touch" {
  expect_report(digits_manifest(), "123456789", report_of([]))
  expect_report(digits_manifest(), "X2345678X", report_of([(0, 4), (8, 9)]))
  expect_report(digits_manifest(), "123XX6789", report_of([(0, 8)]))
}

test "a block is damaged if any of it is missing" {
  expect_report(digits_manifest(), "123456", report_of([(4, 9)]))
  expect_report(digits_manifest(), "", report_of([(0, 9)]))
}

test "surplus is counted, and damages no block" {
  expect_report(digits_manifest(), "123456789AB", report_of([], surplus: 2))
  expect_report(digits_manifest(), "1234X6789AB", report_of([(4, 8)], surplus: 2))
  expect_report(Manifest.of(Crc.new(xmodem), 4, []), "AB", report_of([], surplus: 2))
}

test "a comparer can be asked for its report after each piece" {
  var comparer = Comparer.new(digits_manifest())
  comparer.add("12345")
  expect comparer.report() == report_of([(4, 9)])
  comparer.add("6789")
  expect comparer.report().is_intact()
  comparer.add("AB")
  expect comparer.report() == report_of([], surplus: 2)
}

test "data is intact only with no range and no surplus" {
  expect digits_manifest().compare("123456789").is_intact()
  expect not digits_manifest().compare(each("12345678X", "123456789A")).is_intact()
}

test "a short block is damaged even if its checksum is right" {
  zeros = [u8(0); 11]
  manifest = Manifest.of(Crc.new(xmodem), 4, zeros[..10])
  expect manifest.checksums == [0, 0, 0]
  expect_report(manifest, zeros[..9], report_of([(8, 10)]))
  expect_report(manifest, zeros[..5], report_of([(4, 10)]))
  expect_report(manifest, zeros, report_of([], surplus: 1))
}

test "a block whose checksum isn't given counts as missing" {
  manifest = digits_manifest()
  expect manifest.compare_checksums(manifest.checksums[..1], 9) == report_of([(4, 9)])
}

test "a report equals the byte-by-byte one, however the data is fed in" (
  model: AnyModel,
  block_size: SmallBlockSize,
  original: List<u8>,
  changes: List<(u8, u8)>,
  kept: u8,
  added: List<u8>,
  piece_sizes: List<u8>,
) {
  var now = original.first_items(kept) + added
  for (at, byte) in changes {
    if at < now.size { now[at] = byte }
  }

  manifest = Manifest.of(model.crc(), block_size, original)
  expected = byte_by_byte_report(manifest.model, block_size, original, now)
  expect manifest.compare(now) == expected
  expect compare_pieces(manifest, now, piece_sizes.map(size => Int(size % 16))) == expected
}
