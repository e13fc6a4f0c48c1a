// Tests of which manifests the commands take.
import any_crc { Crc }
import server/scenarios { CommandResult, run_command, write_file }
import ./samples { corrected, new_star_bytes }
import ./scenes { contents, flip_bits, large_catalogue, play, run_repair, run_set_star, was_set }

test "a manifest of CRC-64/XZ still serves, and keeps its CRC" with scenarios {
  play(() => {
    (sky, xz) = (large_catalogue(), Crc.new(any_crc.crc_64_xz))
    write_file("list", Manifest.of(xz, 65536, sky).save())
    expect run_command("locate sky list") == CommandResult { stdout: "intact\n" }
    flip_bits("sky", [70_000])
    expect run_repair() == CommandResult { stdout: "copied 65536 bytes\nintact\n" }
    expect run_set_star(0) == was_set(0, "9fb4aae43c0f0b41")
    expect contents("list") == Manifest.of(xz, 65536, corrected(sky, 0, new_star_bytes)).save()
  })
}
