import any_crc { Crc, Model }
import codec
import system { FakeDisk }
import server/scenarios { CommandResult, main_host, power_loss, run_command, write_file }
import /tests/models { xmodem }
import ./samples { corrected }
import ./scenes {
  contents, large_catalogue, play, run_repair, run_set_star, saved_catalogue, was_set,
}

test "only a weak manifest gets a stand-in, which describes the old catalogue"
    with Fs, Disk, FileInfo, FileControl = FakeDisk.new() {
  parity = Model { ..any_crc.crc_32, width: 1, polynomial: 1, initial: 0, final_mask: 0 }
  model = each(parity, any_crc.crc_32, any_crc.crc_64_xz)
  _ = stars.make("sky", 3, 0)
  sky = io.read("sky")
  new = corrected(sky, 1, "a brand new star")
  star = Patch { at: 24, before: sky[24..40], after: new[24..40] }
  trailer = Patch { at: 56, before: sky[56..], after: new[56..] }

  save_if_needed("list", Manifest.of(Crc.new(model), each(1, 20, 65536), sky), star, trailer)
  expect io.exists("list") == (model == parity)
  if model == parity {
    expect io.read("list") == Manifest.of(stars.crc, 56, sky).save()
  }
}

test "a stopped set-star can be repaired even if the manifest's CRC misses the new star"
    with scenarios {
  // Adding CRC-32's polynomial leaves its checksum as it was. So the manifest misses either the
  // whole star, or just the half on one side of a sector's end.
  (missed, noticed) = ("410671db01000000", "0100000000000000")
  difference = each(missed + missed, missed + noticed, noticed + missed)
  play(() => {
    sky = saved_catalogue(70)
    write_file("spare", sky)
    write_file("list", Manifest.of(Crc.new(any_crc.crc_32), 100, sky).save())
    var star = codec.from_hex(difference) else panic("that isn't hex")
    for k in 0..16 { star[k] ^= sky[504 + k] }
    expected = corrected(sky, 31, star)

    if simulate(() => run_set_star(31, codec.hex(star))).stdout != "" {
      power_loss()
      expect contents("sky") == expected
      expect contents("list") == Manifest.of(Crc.new(any_crc.crc_32), 100, expected).save()
    }

    expect run_repair().stdout.ends_with("\nintact\n")
    expect contents("sky") == sky or contents("sky") == expected
  })
}

fn limit_file_size(size: Size) {
  main_host().edit_disk(disk => { disk.max_file_size = size })
}

test "a set-star that fails can leave the stand-in, and one that succeeds keeps the weak manifest"
    with scenarios {
  crc_8 = Model { ..xmodem, width: 8, polynomial: 7 }
  star = "{"0".repeat(31)}1"
  play(() => {
    sky = large_catalogue()
    weak = Manifest.of(Crc.new(crc_8), 65536, sky).save()
    write_file("list", weak)
    limit_file_size(100_000)
    expect run_set_star(0, star).exit_code == 2 and contents("sky") == sky
    expect contents("list").size == 96
    expect contents("list") == Manifest.of(Crc.new(any_crc.crc_64_xz), 1_600_056, sky).save()
    expect run_command("locate sky list") == CommandResult { stdout: "intact\n" }

    limit_file_size(1 << 30)
    write_file("list", weak)
    expect run_set_star(0, star) == was_set(0, "0f94021e6d5e6e15")
    expect contents("list") == Manifest.of(Crc.new(crc_8), 65536, contents("sky")).save()
  })
}
