// The CRCs and manifests that tests are run on, and helpers for what they expect.
import any_crc { ByteRange, Crc, Manifest, Model, Report }
import random
import tasks

pub type Width = Int where 1 <= it <= 64

// A model whose numbers are generated at full size, and then cut down to its width.
pub data AnyModel {
  width: Width,
  polynomial: u64,
  initial: u64,
  reflect_input: Bool,
  reflect_output: Bool,
  final_mask: u64,
}

pub fn AnyModel.crc(self) -> Crc {
  largest = u64.max_value() >> (64 - @width)
  Crc.new(Model {
    width: @width,
    polynomial: @polynomial & largest,
    initial: @initial & largest,
    reflect_input: @reflect_input,
    reflect_output: @reflect_output,
    final_mask: @final_mask & largest,
  })
}

// Generated numbers lean toward simple ones, so this makes a CRC whose numbers are all noise. Each
// choice of width and bit orders is a separate case of the test that calls it.
pub fn each_shape_of_crc(edit rng: random.Rng) -> Crc {
  AnyModel {
    width: each(1..=64),
    polynomial: rng.next(),
    initial: rng.next(),
    reflect_input: each(false, true),
    reflect_output: each(false, true),
    final_mask: rng.next(),
  }.crc()
}

// Under this CRC, any run of zeros has the checksum 0.
pub const xmodem: Model = Model {
  width: 16,
  polynomial: 0x1021,
  initial: 0,
  reflect_input: false,
  reflect_output: false,
  final_mask: 0,
}

// Generated data is short, so this gives it several blocks.
pub type SmallBlockSize = Int where 1 <= it <= 12

pub fn digits_manifest() -> Manifest { Manifest.of(Crc.new(any_crc.crc_32), 4, "123456789") }

// Each damaged range is given by its start and end.
pub fn report_of(damaged: [(Size, Size)], surplus: Size = 0) -> Report {
  Report { damaged: damaged.map(((start, end)) => ByteRange { start, end }), surplus }
}

pub fn panics<T: Owned + Copy>(call: concurrent fn() -> T) -> Bool {
  _ = tasks.isolated(call) catch stop { return stop.reason is :panic }
  false
}
