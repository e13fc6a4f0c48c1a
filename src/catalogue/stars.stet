// A catalogue file has a signature, then 16 bytes for each star, and last the CRC-64/XZ of all that
// came before it. Its numbers are little-endian.
import any_crc { Crc }
import codec
import io
import random
import ./shares

pub const crc: Crc = Crc.new(any_crc.crc_64_xz)

const signature = "STARCAT1"
pub const star_size = 16
pub const checksum_size = 8
const stars_per_batch = 1 << 20

// A star's bytes in the file's order. As text, they're in hex.
pub data Star { bytes: List<u8> } where bytes.size == star_size

pub Star is Shown {
  fn text(self) -> Text { codec.hex(@bytes) }
}

pub Star is FromText {
  misfit = "must be 32 hex digits"

  fn read(text: Str) -> Star? {
    bytes = try codec.from_hex(text)
    if bytes.size == star_size { Star { bytes } } else { none }
  }
}

pub type Verdict = intact(star_count: Size, checksum: u64) | damaged(Damage)

pub type Damage = no_signature | wrong_size | wrong_checksum(stored: u64, computed: u64)

pub Damage is Shown {
  fn text(self) -> Text {
    match self {
      :no_signature => "it doesn't begin as a catalogue does"
      :wrong_size => "its size doesn't fit a whole number of stars"
      :wrong_checksum(stored, computed) =>
        "its checksum is {computed.hex(16)}, but should be {stored.hex(16)}"
    }
  }
}

// Saves a catalogue of made-up stars, and returns its checksum. A seed always gives the same stars.
pub fn make(path: Path, star_count: Size, seed: Int) -> u64 {
  var rng = random.new(seed), checksum = crc.checksum(signature)
  var buffer = List<u8>.filled(min(star_count, stars_per_batch) * star_size, 0)
  io.save_with(path, add => {
    add(signature)
    for done in 0..star_count by stars_per_batch {
      edit batch = buffer[..min(star_count - done, stars_per_batch) * star_size]
      for at in 0..batch.size by star_size { make_star(edit rng, edit batch[at..at + star_size]) }
      checksum = crc.combine(checksum, crc.parallel_checksum(batch), batch.size)
      add(batch)
    }

    add(checksum.le_bytes())
  })

  checksum
}

fn make_star(edit rng: random.Rng, edit star: [u8]) {
  require star.size == star_size

  star.store_le32(0, u32(rng.below(360 * 3_600_000)))  // right ascension, in milliarcseconds
  star.store_le32(4, u32(rng.below(180 * 3_600_000)))  // angle from the north pole, likewise
  star.store_le32(8, u32(4 + rng.below(100_000)))      // distance, in light years
  star.store_le16(12, u16(rng.below(21_000)))          // magnitude, in thousandths
  star.store_le16(14, u16(2_400 + rng.below(40_000)))  // temperature, in kelvins
}

// Reads the whole file, on all cores. A file that can't be read is a failure, and not a verdict.
pub fn verify(path: Path) -> Verdict {
  file = io.open(path)
  file.fail_if_changed(() => verdict_on(file))
}

// The caller has to check that the file doesn't change meanwhile.
pub fn verdict_on(file: io.File) -> Verdict {
  size = file.size()
  star_count = count_in(file, size) catch Damage(damage) { return :damaged(damage) }
  stored = stored_checksum(file, size)
  computed = shares.checksum(file, crc, 0, size - checksum_size)
  if stored != computed { return :damaged(:wrong_checksum(stored, computed)) }
  :intact(star_count, computed)
}

// Returns how many stars a file of `size` bytes has, if it's laid out as a catalogue.
pub fn count_in(file: io.File, size: Size) -> Size {
  if not has_signature(file) { fail Damage.no_signature }

  star_bytes = size - signature.size - checksum_size
  if star_bytes < 0 or star_bytes % star_size != 0 { fail Damage.wrong_size }
  star_bytes / star_size
}

pub fn has_signature(file: io.File) -> Bool {
  file.read_exact(0, signature.size) is some(start) and start == signature.bytes
}

pub fn stored_checksum(file: io.File, size: Size) -> u64 {
  trailer = file.read_exact(size - checksum_size, checksum_size) else fail file.error(:changed)
  trailer.load_le64(0)
}

// Says where a star's bytes begin in the file.
pub fn start_of(number: Size) -> Size { signature.size + number * star_size }
