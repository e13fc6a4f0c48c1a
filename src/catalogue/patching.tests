import random
import /tests/models { AnyModel, SmallBlockSize, digits_manifest, each_shape_of_crc }

// Overwrites as many bytes as fit, and returns the patch for that.
fn overwrite(edit bytes: List<u8>, place: u8, new: [u8]) -> Patch {
  at = place % (bytes.size + 1)
  after = new.first_items(bytes.size - at)
  patch = Patch { at, before: bytes[at..at + after.size], after }
  bytes[at..at + after.size].copy_from(after)
  patch
}

test "a patch gives the new checksum, for every width and bit order" {
  var rng = random.new(1)
  crc = each_shape_of_crc(edit rng)
  var bytes = rng.bytes(100)
  checksum = crc.checksum(bytes)
  patch = overwrite(edit bytes, 24, rng.bytes(16))
  expect patch.new_checksum(crc, checksum, 100) == crc.checksum(bytes)
  expect patch.new_checksum(crc, checksum ^ 1, 100) != crc.checksum(bytes)
}

test "patches give the manifest of the new data" (
  model: AnyModel,
  block_size: SmallBlockSize,
  original: List<u8>,
  changes: List<(u8, List<u8>)>,
) {
  crc = model.crc()
  var bytes = copy original
  patches = changes.map(((place, new)) => overwrite(edit bytes, place, new))
  expect new_manifest(Manifest.of(crc, block_size, original), patches)
    == Manifest.of(crc, block_size, bytes)
}

test "a patch only touches the blocks that hold its bytes" {
  var digits = copy "123456789".bytes
  (inside, across) = (overwrite(edit digits, 4, "abcd"), overwrite(edit digits, 7, "ef"))
  expect touched_blocks(digits_manifest(), [inside]) == [1]
  expect touched_blocks(digits_manifest(), [inside, across]) == [1, 2]
}
