// Why comparing checksums finds exactly the damaged blocks.
part of any_crc

spec fn fails_check(manifest: Manifest, found: [u64], size: Int, k: Int) -> Bool {
  require 0 <= k < manifest.checksums.size

  size < manifest.start_of(k + 1) or found.get(k) != manifest.checksums[k]
}

// Says whether, of the first `count` blocks, the ranges cover just those that fail.
spec fn covers_failures(
  ranges: [ByteRange],
  manifest: Manifest,
  found: [u64],
  size: Int,
  count: Int,
) -> Bool {
  require count <= manifest.checksums.size

  every k in 0..count {
    every at in manifest.start_of(k)..manifest.start_of(k + 1) {
      covers(ranges, at) == fails_check(manifest, found, size, k)
    }
  }
}

proof fn one_report_is_right(a: Report, b: Report, manifest: Manifest, bytes: [u8]) {
  require a.is_right(manifest, bytes), b.is_right(manifest, bytes)

  claim a == b

  prove every at in 0..manifest.data_size { covers(a.damaged, at) == covers(b.damaged, at) } by {
    k = at / manifest.block_size
    prove k < manifest.checksums.size and manifest.start_of(k) <= at < manifest.start_of(k + 1)
  }

  same_bytes_give_same_ranges(a.damaged, b.damaged, manifest.data_size)
}

proof fn same_bytes_give_same_ranges(a: [ByteRange], b: [ByteRange], limit: Int) {
  require are_in_order(a, limit), are_in_order(b, limit)
  require every at in 0..limit { covers(a, at) == covers(b, at) }

  claim a == b

  last_range_is_covered(a, b, limit)
  last_range_is_covered(b, a, limit)
  if a.last() is some(last) {
    last_range_starts_no_earlier(a, b, limit)
    last_range_starts_no_earlier(b, a, limit)
    (a_rest, b_rest) = (a[..a.size - 1], b[..b.size - 1])
    same_bytes_give_same_ranges(a_rest, b_rest, last.start)
  }
}

proof fn last_range_is_covered(a: [ByteRange], b: [ByteRange], limit: Int) {
  require are_in_order(a, limit), are_in_order(b, limit)
  require every at in 0..limit { covers(a, at) == covers(b, at) }

  claim if a.size > 0 { b.size > 0 and a[a.size - 1].end <= b[b.size - 1].end }

  if a.size > 0 {
    prove covers(a, a[a.size - 1].end - 1) and covers(b, a[a.size - 1].end - 1)
  }
}

proof fn last_range_starts_no_earlier(a: [ByteRange], b: [ByteRange], limit: Int) {
  require are_in_order(a, limit), are_in_order(b, limit)
  require every at in 0..limit { covers(a, at) == covers(b, at) }
  require a.size > 0, b.size > 0, a[a.size - 1].end == b[b.size - 1].end

  claim a[a.size - 1].start >= b[b.size - 1].start

  // Ranges don't touch, so the byte before b's last one is in neither list.
  prove not covers(b, b[b.size - 1].start - 1)
}
