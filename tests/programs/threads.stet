// A test runs a parallel loop in order, so this program checks a gigabyte on real threads, against
// the standard library's CRCs. It also checks that those threads take some of the work.
import any_crc { ByteRange, Crc, Manifest, Model }
import cores
import crc as standard
import random
import unix

fn main() {
  var rng = random.new(1)
  bytes = rng.bytes((1 << 30) + 12_345)

  xz = Crc.new(any_crc.crc_64_xz)
  if xz.parallel_checksum(bytes) != standard.crc64(0, bytes) { panic("CRC-64/XZ differs") }

  odd = Crc.new(Model {
    width: 21,
    polynomial: 0x10_2899,
    initial: 0x1_2345,
    reflect_input: false,
    reflect_output: false,
    final_mask: 0,
  })

  expected = standard.HighCrc.of(0x10_2899, 21).update_raw(0x1_2345, bytes)
  if odd.parallel_checksum(bytes) != u64(expected) { panic("the 21-bit CRC differs") }
  expect_shared(xz, bytes, () => xz.parallel_checksum(bytes))

  // With one block, the threads have to share that.
  for block_size in [65_536, 1 << 31] { check_manifest(xz, block_size, bytes) }
}

fn check_manifest(xz: Crc, block_size: Size, bytes: [u8]) {
  manifest = Manifest.of(xz, block_size, bytes)
  if manifest.checksums != bytes.chunks(block_size).map(block => standard.crc64(0, block)) {
    panic("the manifest differs")
  }

  last_block = ByteRange { start: bytes.size - bytes.size % block_size, end: bytes.size }
  if manifest.compare(bytes[..bytes.size - 1]).damaged != [last_block] {
    panic("the report differs")
  }

  expect_shared(
    xz,
    bytes,
    () => (Manifest.of(xz, block_size, bytes) catch _ { never }).checksums[0],
  )
  expect_shared(xz, bytes, () => u64(manifest.compare(bytes).damaged.size))
}

fn expect_shared(crc: Crc, bytes: [u8], work: fn() -> u64) {
  if cores.count() > 1 and not shares_its_work(crc, bytes, work) {
    panic("one thread did all the work")
  }
}

// Goes by the calling thread's CPU time, which two cores would halve. A parallel loop may get no
// help while every CPU is busy, so this keeps trying.
fn shares_its_work(crc: Crc, bytes: [u8], work: fn() -> u64) -> Bool {
  var alone = 1h
  for _ in 0..5 { alone = min(alone, cpu_time(() => crc.checksum(bytes))) }

  deadline = Clock.monotonic() + 1m
  while Clock.monotonic() < deadline {
    shared = cpu_time(work)
    alone = min(alone, cpu_time(() => crc.checksum(bytes)))
    if shared < alone * 2 / 3 { return true }
  }

  false
}

fn cpu_time(check: fn() -> u64) -> Duration {
  start = unix.Process.read_clock(:thread)
  checksum = check()
  took = 1us * ((unix.Process.read_clock(:thread) - start) / 1000)
  Console.print("{checksum.hex(16)} took {took}")
  took
}
