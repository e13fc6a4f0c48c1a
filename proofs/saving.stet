// Why the format leaves no byte of a saved manifest free.
part of any_crc

proof fn one_way_to_save(manifest: Manifest, a: [u8], b: [u8]) {
  require manifest.is_saved_as(a), manifest.is_saved_as(b)

  claim a == b

  count = 9 + manifest.checksums.size

  same_numbers_have_same_bytes(a, b, count)
  same_numbers_have_same_bytes(a, b, count + 1)
}

proof fn same_numbers_have_same_bytes(a: [u8], b: [u8], count: Int) {
  require 0 <= 8 * count <= a.size, a.size == b.size
  require every k in 0..count { a.load_le64(8 * k) == b.load_le64(8 * k) }

  claim a[..8 * count] == b[..8 * count]

  if count > 0 {
    at = 8 * (count - 1)
    same_numbers_have_same_bytes(a, b, count - 1)

    // Each side's eight bytes spell its number.
    loads_64(a, at)
    loads_64(b, at)  // So they spell the same one.

    // Eight bytes are decided by the number that they spell.
    little_endian_same(a[at..at + 8], b[at..at + 8])
  }
}
