// Scans a file with a share on each core. Each call fails with `changed` if the file ends too soon.
import any_crc { Crc, Indexer }
import cores
import io

// There are more shares than cores, so that one slow core doesn't hold up the rest.
const share_count = 32

// This is small enough that what's read is still in the core's cache when it's scanned.
const read_size = 256 << 10

data Share { start: Size, size: Size }

// Returns the checksum of the `size` bytes from `start` on.
pub fn checksum(file: io.File, crc: Crc, start: Size, size: Size) -> u64 {
  shares = divide(start, size, unit: 1)
  var whole = crc.checksum([])
  for k, part in cores.map(shares, share => checksum_of_share(file, crc, share)) {
    whole = crc.combine(whole, part, shares[k].size)
  }

  whole
}

// Returns the checksum of each block of the file's first `size` bytes.
pub fn block_checksums(file: io.File, crc: Crc, block_size: Int, size: Size) -> List<u64> {
  count = size.ceil_div(block_size)

  // With too few blocks to go round, the cores share each one.
  if count < share_count and block_size > read_size {
    return List.filled_by(count, k => {
      checksum(file, crc, k * block_size, min(block_size, size - k * block_size))
    })
  }

  shares = divide(0, size, unit: block_size)
  cores.map(shares, share => block_checksums_of_share(file, crc, block_size, share)).flatten()
}

// Divides some bytes as evenly as it can without cutting a unit in two. A share may be empty.
fn divide(start: Size, size: Size, unit: Int) -> List<Share> {
  count = size.ceil_div(unit)
  bounds = List.filled_by(share_count + 1, k => start + min(count * k / share_count * unit, size))
  List.filled_by(share_count, k => Share { start: bounds[k], size: bounds[k + 1] - bounds[k] })
}

fn checksum_of_share(file: io.File, crc: Crc, share: Share) -> u64 {
  var so_far = crc.checksum([])
  read_share(file, share, piece => { so_far = crc.update(so_far, piece) })
  so_far
}

fn block_checksums_of_share(file: io.File, crc: Crc, block_size: Int, share: Share) -> List<u64> {
  var indexer = Indexer.new(crc, block_size)
  read_share(file, share, piece => indexer.add(piece))
  indexer.finish().checksums
}

fn read_share<E>(file: io.File, share: Share, scan: fn([u8]) fails E) {
  var buffer = List<u8>.filled(min(share.size, read_size), 0)
  for done in 0..share.size by read_size {
    edit piece = buffer[..min(share.size - done, read_size)]
    if file.read_at(share.start + done, edit piece) < piece.size { fail file.error(:changed) }
    scan(piece)
  }
}
