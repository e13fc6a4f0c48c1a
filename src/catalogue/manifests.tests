// Tests of which manifests the commands take.
import any_crc { Crc }
import server/scenarios { CommandResult, run_command, write_file }
import ./samples { corrected, new_star_bytes }
import ./scenes {
  contents, flip_bits, large_catalogue, play, refused, run_repair, run_set_star, small_catalogue,
  was_set,
}

test "a missing file or a refused manifest gets no verdict" with scenarios {
  play(() => {
    _ = small_catalogue()
    for command in ["index lost list", "locate lost list", "locate sky lost"] {
      expect run_command(command) == refused("\"lost\": no such file or folder")
    }

    expect run_command("index sky lost/list").exit_code == 2
    expect run_command("locate list sky")
      == refused("the manifest is refused: it doesn't begin as a manifest does")
    flip_bits("list", [80])
    expect run_command("locate sky list")
      == refused("the manifest is refused: its own checksum is wrong")
  })
}

test "a manifest of CRC-64/XZ still serves, and keeps its CRC" with scenarios {
  play(() => {
    (sky, xz) = (large_catalogue(), Crc.new(any_crc.crc_64_xz))
    write_file("list", Manifest.of(xz, 65536, sky).save())
    expect run_command("locate sky list") == CommandResult { stdout: "intact\n" }
    flip_bits("sky", [70_000])
    expect run_repair() == CommandResult { stdout: "copied 65536 bytes\nintact\n" }
    expect run_set_star(0) == was_set(0, "9fb4aae43c0f0b41")
    expect contents("list") == Manifest.of(xz, 65536, corrected(sky, 0, new_star_bytes)).save()
  })
}
