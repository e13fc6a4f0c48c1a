// A catalogue file has a signature, then 16 bytes for each star, and last the CRC-64/XZ of all that
// came before it. Its numbers are little-endian.
import any_crc { Crc }
import cores
import io
import random

const crc = Crc.new(any_crc.crc_64_xz)

const signature = "STARCAT1"
const star_size = 16
const checksum_size = 8
const stars_per_batch = 1 << 20

// There are more shares than cores, so that one slow core doesn't hold up the rest.
const share_count = 32

// This is small enough that what's read is still in the core's cache when it's scanned.
const read_size = 256 << 10

pub type Verdict = intact(star_count: Size, checksum: u64) | damaged(Damage)

pub type Damage = no_signature | wrong_size | wrong_checksum(stored: u64, computed: u64)

pub Damage is Shown {
  fn text(self) -> Text {
    match self {
      :no_signature => "it doesn't begin as a catalogue does"
      :wrong_size => "its size doesn't fit a whole number of stars"
      :wrong_checksum(stored, computed) =>
        "its checksum is {computed.hex(16)}, but should be {stored.hex(16)}"
    }
  }
}

// Saves a catalogue of made-up stars, and returns its checksum. A seed always gives the same stars.
pub fn make(path: Path, star_count: Size, seed: Int) -> u64 {
  var rng = random.new(seed), checksum = crc.checksum(signature)
  var buffer = List<u8>.filled(min(star_count, stars_per_batch) * star_size, 0)
  io.save_with(path, add => {
    add(signature)
    for done in 0..star_count by stars_per_batch {
      edit batch = buffer[..min(star_count - done, stars_per_batch) * star_size]
      for at in 0..batch.size by star_size { make_star(edit rng, edit batch[at..at + star_size]) }
      checksum = crc.combine(checksum, crc.parallel_checksum(batch), batch.size)
      add(batch)
    }

    add(checksum.le_bytes())
  })

  checksum
}

fn make_star(edit rng: random.Rng, edit star: [u8]) {
  require star.size == star_size

  star.store_le32(0, u32(rng.below(360 * 3_600_000)))  // right ascension, in milliarcseconds
  star.store_le32(4, u32(rng.below(180 * 3_600_000)))  // angle from the north pole, likewise
  star.store_le32(8, u32(4 + rng.below(100_000)))      // distance, in light years
  star.store_le16(12, u16(rng.below(21_000)))          // magnitude, in thousandths
  star.store_le16(14, u16(2_400 + rng.below(40_000)))  // temperature, in kelvins
}

// Reads the whole file, on all cores. A file that can't be read is a failure, and not a verdict.
pub fn verify(path: Path) -> Verdict {
  file = io.open(path)
  file.fail_if_changed(() => {
    if not (file.read_exact(0, signature.size) is some(start) and start == signature.bytes) {
      return :damaged(:no_signature)
    }

    checked_size = file.size() - checksum_size
    star_bytes = checked_size - signature.size
    if star_bytes < 0 or star_bytes % star_size != 0 { return :damaged(:wrong_size) }

    trailer = file.read_exact(checked_size, checksum_size) else fail file.error(:changed)
    (stored, computed) = (trailer.load_le64(0), checksum_in_shares(file, checked_size))
    if stored != computed { return :damaged(:wrong_checksum(stored, computed)) }
    :intact(star_bytes / star_size, computed)
  })
}

data Share { start: Size, size: Size }

// Returns the checksum of the file's first `size` bytes.
fn checksum_in_shares(file: io.File, size: Size) -> u64 {
  shares = List.filled_by(share_count, k => {
    start = size * k / share_count
    Share { start, size: size * (k + 1) / share_count - start }
  })

  var whole = crc.checksum([])
  for k, checksum in cores.map(shares, share => checksum_of_share(file, share)) {
    whole = crc.combine(whole, checksum, shares[k].size)
  }

  whole
}

fn checksum_of_share(file: io.File, share: Share) -> u64 {
  var buffer = List<u8>.filled(min(share.size, read_size), 0), checksum = crc.checksum([])
  for done in 0..share.size by read_size {
    edit piece = buffer[..min(share.size - done, read_size)]
    if file.read_at(share.start + done, edit piece) < piece.size { fail file.error(:changed) }
    checksum = crc.update(checksum, piece)
  }

  checksum
}
