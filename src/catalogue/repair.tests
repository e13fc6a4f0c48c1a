import system { FakeDisk }
import /tests/models { report_of }
import ./locate { locate }

with Fs, Disk, FileInfo, FileControl = FakeDisk.new()

fn set_up(original: [u8], block_size: Int, now: [u8], spare: [u8]) {
  io.save("list", Manifest.of(Crc.new(any_crc.crc_32), block_size, original).save())
  io.save("sky", now)
  io.save("spare", spare)
}

test "a gap before a copied block holds zeros, which may be right" {
  set_up("1234\0\0\0\09", 4, now: "12", spare: "XXXXXXXX9")
  expect repair("sky", "list", "spare") == Repair { copied: 1, report: report_of([(0, 4)]) }
  expect io.read("sky") == "12\0\0\0\0\0\09".bytes
}

test "a block that's cut short in the spare isn't copied, even if its checksum is right" {
  set_up([], 4, now: "XXXXXXXXXX", spare: [0; 7])
  zeros_give_zero = Crc.new(any_crc.Model { ..any_crc.crc_32, initial: 0, final_mask: 0 })
  io.save("list", Manifest.of(zeros_give_zero, 4, [0; 10]).save())
  expect repair("sky", "list", "spare") == Repair { copied: 4, report: report_of([(4, 10)]) }
  expect io.read("sky") == "\0\0\0\0XXXXXX".bytes
}

test "a file that's its own spare only loses its surplus, and only if it's otherwise sound" {
  set_up("123456789", 4, now: "1234X6789AB", spare: "")
  expect repair("sky", "list", "sky")
    == Repair { copied: 0, report: report_of([(4, 8)], surplus: 2) }
  expect io.read("sky") == "1234X6789AB".bytes

  io.save("sky", "123456789AB")
  expect repair("sky", "list", "sky") == Repair { copied: 0, report: report_of([]) }
  expect io.read("sky") == "123456789".bytes
}

test "a block may be larger than a batch, or than the file" {
  original = List.filled_by(2 * batch_size + 5, at => u8(at % 251))
  set_up(original, each(batch_size - 1, batch_size + 1, Int.max_value()), now: [], spare: original)
  expect repair("sky", "list", "spare") == Repair { copied: original.size, report: report_of([]) }
  expect io.read("sky") == original
}

test "only the damaged blocks are read from the spare" {
  set_up("0123456789", 2, now: "01X3X56789", spare: "0123456789")
  manifest = manifests.load("list")
  var target = Target.open_in_turn("sky")
  damaged = manifests.compare(target.file, manifest).damaged
  earlier = Disk.read_at.calls.size
  expect copy_blocks(edit target, io.open("spare"), manifest, damaged).is_empty()
  [call] = Disk.read_at.calls[earlier..] else panic("there should be one read")
  expect call.args.at == 2 and call.result == :ok(4)
}

// How a copy differs from the original.
data Wear { lost: u8, added: List<u8>, flipped: List<u8> }

fn Wear.apply(self, original: [u8]) -> List<u8> {
  var bytes = original[..original.size - @lost % (original.size + 1)] + @added
  for at in @flipped {
    if not bytes.is_empty() { bytes[at % bytes.size] ^= 1 }
  }

  bytes
}

// CRC-32 notices any change to four bytes, so this can compare the blocks themselves.
test "a repair equals one that knows the original" (
  original: List<u8>,
  wear: Wear,
  spare_wear: Wear,
) {
  (now, spare) = (wear.apply(original), spare_wear.apply(original))
  var expected = copy now, copied = 0
  for start in 0..original.size by 4 {
    end = min(start + 4, original.size)
    if now.slice(start, end) != original[start..end]
        and spare.slice(start, end) == original[start..end] {
      expected.grow_to(end, 0)
      expected[start..end].copy_from(original[start..end])
      copied += end - start
    }
  }

  if expected.starts_with(original) { expected.truncate(original.size) }

  set_up(original, 4, now, spare)
  done = repair("sky", "list", "spare")
  expect done == Repair { copied, report: locate("sky", "list") }
  expect io.read("sky") == expected and io.read("spare") == spare
}

test "damage is new unless it's within a range that was left unmended" {
  unmended = report_of([(4, 12), (16, 20)])
  expect not has_new_damage(report_of([each((4, 8), (8, 12), (4, 12)), (16, 20)]), unmended)
  expect has_new_damage(report_of([each((0, 8), (8, 16), (4, 20), (20, 24))]), unmended)
  expect has_new_damage(report_of([], surplus: 1), unmended)
  expect not has_new_damage(report_of([], surplus: 1), Report { ..unmended, surplus: 1 })
}
