// The catalogues that tests are run on. This states their format and CRCs afresh, and has to stay
// apart from stars.stet and the package's scanners, so that one slip can't change both.
import any_crc { Model }
import codec
import crc
import io
import /tests/reference

// Generated catalogues have three stars, which makes 64 bytes.
pub type StarNumber = Int where 0 <= it < 3
pub type AnyBlockSize = Int where 1 <= it <= 70

pub const new_star = "00112233445566778899aabbccddeeff"
pub const new_star_bytes: List<u8> = codec.from_hex(new_star) else panic("that isn't hex")

// Returns the bytes of the catalogue that has these stars.
pub fn sealed(star_bytes: [u8]) -> List<u8> {
  checked = concat(["STARCAT1", star_bytes])
  concat([checked, crc.crc64(0, checked).le_bytes()])
}

// Returns a catalogue with one star replaced, by going through all of it.
pub fn corrected(sky: [u8], number: Int, star: [u8]) -> List<u8> {
  sealed(concat([sky[8..8 + 16 * number], star, sky[24 + 16 * number..sky.size - 8]]))
}

// The CRC that `index` should use.
pub const crc_64_nvme = Model {
  width: 64,
  polynomial: 0xad93_d235_94c9_3659,
  initial: 0xffff_ffff_ffff_ffff,
  reflect_input: true,
  reflect_output: true,
  final_mask: 0xffff_ffff_ffff_ffff,
}

expect reference.bit_at_a_time(crc_64_nvme, "123456789") == 0xae8b_1486_0a79_9888

// The next few looks at a catalogue of two stars find it as it was, and later ones find it longer.
pub fn grow_after_looks(count: Size) {
  earlier = io.open("sky").stat()
  io.save("sky", sealed([0; 48]))
  for _ in 0..count { Disk.stat_file.answer_next(:ok(earlier)) }
}
