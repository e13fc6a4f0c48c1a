// A program that mustn't panic, and so has to prove that each checksum it passes back is in range.
// test/strict_caller.sh releases it from outside this project, where its proofs know less.
import any_crc { Crc }

must not panic

fn main() -> u8 {
  crc = Crc.new(any_crc.crc_32)
  if resumed(crc, "1234", "56789") == 0xcbf4_3926 { 0 } else { 1 }
}

fn resumed(crc: Crc, first: [u8], second: [u8]) -> u64 { crc.update(crc.checksum(first), second) }
