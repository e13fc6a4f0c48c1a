import file_details
import system { FakeDisk }
import /tests/models { AnyModel }
import ./locate { locate }
import ./repair { repair }
import ./samples { AnyBlockSize, StarNumber, corrected }

with Fs, Disk, FileInfo, FileControl = FakeDisk.new()

const new_star: Star = Star { bytes: "a brand new star".bytes }

// Saves a catalogue as sky, with its manifest as list and a copy as spare.
fn set_up(star_count: Size, crc: any_crc.Crc, block_size: Int) {
  _ = stars.make("sky", star_count, 0)
  io.save("spare", io.read("sky"))
  io.save("list", Manifest.of(crc, block_size, io.read("sky")).save())
}

test "a manifest that's a link to the catalogue is refused" {
  set_up(2, stars.crc, 8)
  file_details.make_symlink("sky", "soft")
  file_details.make_hard_link("sky", "hard")
  expect set_star("sky", "soft", 0, new_star) fails :same_file
  expect set_star("sky", "hard", 0, new_star) fails :same_file
}

fn bytes_read() -> Int {
  Disk.read_at.calls.sum(call => if call.result is :ok(size) { size } else { 0 })
    + Disk.read_at_yielding.calls.sum(call => if call.result is :ok(size) { size } else { 0 })
}

test "little more is read than the blocks that change" {
  set_up(100_003, stars.crc, 65536)
  earlier = bytes_read()
  _ = set_star("sky", "list", 4095, new_star)
  read = bytes_read() - earlier
  changed = locate("spare", "list").damaged.sum(range => range.end - range.start)
  expect changed == 158_272 and changed <= read < changed + 1000
}

test "the catalogue doesn't change if there's no room for the new manifest" {
  set_up(2, stars.crc, 8)
  Fs.free_bytes = 100
  expect set_star("sky", "list", 0, new_star) fails io.Error { reason: :full, .. }
  expect io.read("sky") == io.read("spare") and locate("sky", "list").is_intact()
}

test "the catalogue doesn't change if it's over the limit on a file's size" {
  set_up(70, stars.crc, 65536)
  Fs.max_file_size = each(504, 513, 520, 1128)  // Star 31 is at 504, and the checksum at 1128.
  expect set_star("sky", "list", 31, new_star) fails io.Error { reason: :too_large, .. }
  expect io.read("sky") == io.read("spare") and locate("sky", "list").is_intact()
}

test "nothing is written to a catalogue that something else has changed meanwhile" {
  set_up(2, stars.crc, 8)
  var earlier = io.open("sky").stat()
  earlier.size -= 16
  Disk.stat_file.answer_next(:ok(earlier))
  expect set_star("sky", "list", 0, new_star) fails io.Error { reason: :changed, .. }
  expect io.read("sky") == io.read("spare") and locate("sky", "list").is_intact()
}

test "with any manifest, a failure at any change to the disk can be repaired" (
  model: AnyModel,
  block_size: AnyBlockSize,
  number: StarNumber,
  bytes: [u8; 16],
) {
  crc = model.crc()
  set_up(3, crc, block_size)
  original = io.read("sky")
  expected = corrected(original, number, bytes)

  for changes_made in 0..100 {
    set_up(3, crc, block_size)
    Fs.failing_changes = [changes_made]
    checksum = some(set_star("sky", "list", number, Star { bytes })) catch io.Error(_) { none }
    Fs.failing_changes = []
    if checksum is not none {
      expect checksum == expected.load_le64(56) and io.read("sky") == expected
      expect io.read("list") == Manifest.of(crc, block_size, expected).save()
      return
    }

    expect repair("sky", "list", "spare").report.is_intact()
    expect io.read("sky") == original or io.read("sky") == expected
  }

  panic("the star was never set")
}

test "only a weak manifest gets a stand-in, which describes the old catalogue" {
  parity = any_crc.Model { ..any_crc.crc_32, width: 1, polynomial: 1, initial: 0, final_mask: 0 }
  model = each(parity, any_crc.crc_32, any_crc.crc_64_xz)
  set_up(3, any_crc.Crc.new(model), each(1, 20, 65536))
  plan = make_plan(io.open("sky"), manifests.load("list"), 1, new_star)
  expect plan.stand_in
    == if model == parity { some(Manifest.of(stars.crc, 56, io.read("sky"))) } else { none }
}
