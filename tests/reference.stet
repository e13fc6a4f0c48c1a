// What the package is tested against. It shares no code with the package, and should stay slow and
// obvious.
import any_crc { ByteRange, Model, Report }

fn bit(number: u64, position: Int) -> Bool { (number >> position) & 1 == 1 }

// Computes a CRC as a shift register does, one bit at a time.
pub fn bit_at_a_time(model: Model, bytes: [u8]) -> u64 {
  top = model.width - 1
  var remainder = model.initial
  for byte in bytes {
    for i in 0..8 {
      incoming = bit(byte, if model.reflect_input { i } else { 7 - i })
      outgoing = bit(remainder, top)
      if outgoing { remainder -= u64(1) << top }
      remainder *= 2
      if incoming != outgoing { remainder ^= model.polynomial }
    }
  }

  var output: u64 = 0
  for i in 0..=top {
    if bit(remainder, if model.reflect_output { top - i } else { i }) { output += u64(1) << i }
  }

  output ^ model.final_mask
}

// Deals the bytes out to blocks, and returns the checksum of each.
pub fn block_checksums(model: Model, block_size: Int, bytes: [u8]) -> List<u64> {
  var blocks = List<List<u8>>()
  for at, byte in bytes {
    if at % block_size == 0 { blocks.push([]) }
    blocks[at / block_size].push(byte)
  }

  blocks.map(block => bit_at_a_time(model, block))
}

// Decides for each of the original's bytes whether its block is damaged, and lists the runs of
// those.
pub fn byte_by_byte_report(model: Model, block_size: Int, original: [u8], now: [u8]) -> Report {
  is_damaged = List.filled_by(original.size, at => {
    start = at - at % block_size
    end = min(start + block_size, original.size)
    now.size < end
      or bit_at_a_time(model, now[start..end]) != bit_at_a_time(model, original[start..end])
  })

  var damaged = List<ByteRange>(), at: Size = 0
  for run in is_damaged.chunks_by(flag => flag) {
    if run[0] { damaged.push(ByteRange { start: at, end: at + run.size }) }
    at += run.size
  }

  Report { damaged, surplus: if now.size > original.size { now.size - original.size } else { 0 } }
}

// Returns the CRCs that standards define, each with its published checksum of "123456789".
pub fn published() -> List<(Model, u64)> {
  ones = u64.max_value()
  [
    (model(3, 0x3, 0, :msb, 0x7), 0x4),  // CRC-3/GSM
    (model(3, 0x3, 0x7, :lsb, 0), 0x6),  // CRC-3/ROHC
    (model(4, 0x3, 0, :lsb, 0), 0x7),  // CRC-4/G-704
    (model(5, 0x09, 0x09, :msb, 0), 0),  // CRC-5/EPC-C1G2
    (model(5, 0x05, 0x1f, :lsb, 0x1f), 0x19),  // CRC-5/USB
    (model(6, 0x27, 0x3f, :msb, 0), 0x0d),  // CRC-6/CDMA2000-A
    (model(7, 0x09, 0, :msb, 0), 0x75),  // CRC-7/MMC
    (model(8, 0x07, 0, :msb, 0), 0xf4),  // CRC-8/SMBUS
    (model(8, 0x31, 0, :lsb, 0), 0xa1),  // CRC-8/MAXIM-DOW
    (model(10, 0x233, 0, :msb, 0), 0x199),  // CRC-10/ATM
    (model(11, 0x385, 0x01a, :msb, 0), 0x5a3),  // CRC-11/FLEXRAY
    (Model { ..model(12, 0x80f, 0, :msb, 0), reflect_output: true }, 0xdaf),  // CRC-12/UMTS
    (model(13, 0x1cf5, 0, :msb, 0), 0x04fa),  // CRC-13/BBC
    (model(14, 0x0805, 0, :lsb, 0), 0x082d),  // CRC-14/DARC
    (model(15, 0x4599, 0, :msb, 0), 0x059e),  // CRC-15/CAN
    (model(16, 0x1021, 0xffff, :msb, 0), 0x29b1),  // CRC-16/IBM-3740
    (model(16, 0x1021, 0xb2aa, :lsb, 0), 0x63d0),  // CRC-16/RIELLO
    (model(16, 0x0589, 0, :msb, 0x0001), 0x007e),  // CRC-16/DECT-R
    (model(16, 0x8005, 0xffff, :lsb, 0), 0x4b37),  // CRC-16/MODBUS
    (model(17, 0x1_685b, 0, :msb, 0), 0x0_4f03),  // CRC-17/CAN-FD
    (model(21, 0x10_2899, 0, :msb, 0), 0x0e_d841),  // CRC-21/CAN-FD
    (model(24, 0x00_065b, 0x55_5555, :lsb, 0), 0xc2_5a56),  // CRC-24/BLE
    (model(24, 0x86_4cfb, 0xb7_04ce, :msb, 0), 0x21_cf02),  // CRC-24/OPENPGP
    (model(31, 0x04c1_1db7, 0x7fff_ffff, :msb, 0x7fff_ffff), 0x0ce9_e46c),  // CRC-31/PHILIPS
    (model(32, 0x04c1_1db7, 0xffff_ffff, :lsb, 0xffff_ffff), 0xcbf4_3926),  // CRC-32/ISO-HDLC
    (model(32, 0x04c1_1db7, 0xffff_ffff, :msb, 0xffff_ffff), 0xfc89_1918),  // CRC-32/BZIP2
    (model(32, 0x1edc_6f41, 0xffff_ffff, :lsb, 0xffff_ffff), 0xe306_9283),  // CRC-32/ISCSI
    (model(40, 0x0482_0009, 0, :msb, 0xff_ffff_ffff), 0xd4_164f_c646),  // CRC-40/GSM
    (model(64, 0x42f0_e1eb_a9ea_3693, 0, :msb, 0), 0x6c40_df5f_0b49_7347),  // CRC-64/ECMA-182
    (model(64, 0x42f0_e1eb_a9ea_3693, ones, :lsb, ones), 0x995d_c9bb_df19_39fa),  // CRC-64/XZ
    (model(64, 0x1b, ones, :lsb, ones), 0xb909_56c7_75a4_1001),  // CRC-64/GO-ISO
  ]
}

type FirstBit = msb | lsb

fn model(width: Int, polynomial: u64, initial: u64, first: FirstBit, final_mask: u64) -> Model {
  reflect = first is :lsb
  Model { width, polynomial, initial, reflect_input: reflect, reflect_output: reflect, final_mask }
}
