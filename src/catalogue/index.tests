import file_details
import system { FakeDisk }
import ./locate { locate }
import ./manifests
import ./samples { AnyBlockSize, StarNumber, corrected, grow_after_first_look, sealed }

with Fs, Disk, FileInfo, FileControl = FakeDisk.new()

test "a manifest isn't saved to a link to the catalogue" {
  _ = stars.make("sky", 2, 0)
  file_details.make_symlink("sky", "soft")
  file_details.make_hard_link("sky", "hard")
  expect index("sky", "soft", 8) fails :same_file
  expect index("soft", "sky", 8) fails :same_file
  expect index("sky", "hard", 8) fails :same_file
}

test "a catalogue that changes while it's read isn't indexed" {
  _ = stars.make("sky", 2, 0)
  grow_after_first_look()
  expect index("sky", "list", 8) fails io.Error { reason: :changed, .. }
  expect not io.exists("list")
}

test "another catalogue fails the manifest in just the blocks where its bytes differ" (
  star_bytes: [u8; 48],
  changes: List<(StarNumber, [u8; 16])>,
  block_size: AnyBlockSize,
) {
  sky = sealed(star_bytes)
  var other = copy sky
  for (number, star) in changes { other = corrected(other, number, star) }
  io.save("sky", sky)
  io.save("other", other)

  _ = index("sky", "list", block_size)
  damaged = locate("other", "list").damaged
  for start in 0..sky.size by block_size {
    end = min(start + block_size, sky.size)
    expect damaged.any(range => range.start <= start < range.end)
      == (sky[start..end] != other[start..end])
  }
}

// Returns the checksum that `index` records for a catalogue of one star, which is one block.
fn indexed_checksum(star: [u8]) -> u64 {
  io.save("sky", sealed(star))
  _ = index("sky", "list", 65536)
  manifests.load("list").checksums[0]
}

// Drawn catalogues would never show a check that's only worth 47 bits, say. But a CRC is linear, so
// its worth is how many of its changes, from flipping each bit of a star, are independent.
test "all 64 bits of a block's check count, even beside the catalogue's own checksum" {
  unchanged = indexed_checksum([0; 16])
  var independent = List<u64>()
  for bit in 0..128 {
    var star = [u8(0); 16]
    star[bit / 8] = u8(1) << (bit % 8)
    var change = indexed_checksum(star) ^ unchanged
    for earlier in independent { change = min(change, change ^ earlier) }
    if change != 0 { independent.push(change) }
  }

  expect independent.size == 64
}

type Naming = own_name | symbolic_link | hard_link
type SignatureSize = Int where 0 <= it <= 8

test "index replaces any file, by any name, unless it begins as a catalogue does" (
  signature_size: SignatureSize,
  rest: List<u8>,
) {
  (sky, is_sound) = (sealed([0; 16]), each(true, false))
  io.save("sky", if is_sound { sky[..] } else { sky[..31] })

  other = concat(["STARCAT1".bytes[..signature_size], rest])
  io.save("other", other)
  match each(Naming.all) {
    :own_name => io.rename("other", "list")
    :symbolic_link => file_details.make_symlink("other", "list")
    :hard_link => file_details.make_hard_link("other", "list")
  }

  indexing = some(index("sky", "list", 8)) catch Refusal(_) { none }
  expect (indexing is none) == other.starts_with("STARCAT1")
  if is_sound and indexing is not none {
    expect locate("sky", "list").is_intact()
  } else {
    expect io.read("list") == other
  }
}

test "a manifest can be saved to a device, which isn't read" {
  io.save("sky", sealed([0; 16]))
  Fs.files["/dev/tape"] = sealed([0; 16])
  expect index("sky", "/dev/tape", 8) is :indexed(_)
}

test "a catalogue that may only be read can be indexed" {
  _ = stars.make("sky", 2, 0)
  file_details.chmod("sky", 0o444)
  expect io.open_to_write("sky") fails io.Error { reason: :denied, .. }
  expect index("sky", "list", 8) is :indexed(_) and locate("sky", "list").is_intact()
}
