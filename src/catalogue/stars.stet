// A catalogue file has a signature, then 16 bytes for each star, and last the CRC-64/XZ of all that
// came before it. Its numbers are little-endian.
import any_crc { Crc }
import io
import random

const crc = Crc.new(any_crc.crc_64_xz)

const signature = "STARCAT1"
const star_size = 16
const stars_per_batch = 1 << 20

// Saves a catalogue of made-up stars, and returns its checksum. A seed always gives the same stars.
pub fn make(path: Path, star_count: Size, seed: Int) -> u64 {
  var rng = random.new(seed), checksum = crc.checksum(signature)
  var buffer = List<u8>.filled(min(star_count, stars_per_batch) * star_size, 0)
  io.save_with(path, add => {
    add(signature)
    for done in 0..star_count by stars_per_batch {
      edit batch = buffer[..min(star_count - done, stars_per_batch) * star_size]
      for at in 0..batch.size by star_size { make_star(edit rng, edit batch[at..at + star_size]) }
      checksum = crc.combine(checksum, crc.parallel_checksum(batch), batch.size)
      add(batch)
    }

    add(checksum.le_bytes())
  })

  checksum
}

fn make_star(edit rng: random.Rng, edit star: [u8]) {
  require star.size == star_size

  star.store_le32(0, u32(rng.below(360 * 3_600_000)))  // right ascension, in milliarcseconds
  star.store_le32(4, u32(rng.below(180 * 3_600_000)))  // angle from the north pole, likewise
  star.store_le32(8, u32(4 + rng.below(100_000)))      // distance, in light years
  star.store_le16(12, u16(rng.below(21_000)))          // magnitude, in thousandths
  star.store_le16(14, u16(2_400 + rng.below(40_000)))  // temperature, in kelvins
}
