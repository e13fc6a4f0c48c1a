// Tests of refusals that several commands share. Each command's own are among its other tests.
import file_details
import server/scenarios { CommandResult, main_host, run_command }
import ./samples { new_star }
import ./scenes {
  contents, flip_bits, large_catalogue, play, refused, run_repair, run_set_star, small_catalogue,
}

test "when several operands are wrong, a command names the first that it meets" with scenarios {
  play(() => {
    _ = large_catalogue()
    for command in ["index a b", "repair a b c", "set-star a b 0 {new_star}"] {
      expect run_command(command) == refused("\"a\": no such file or folder")
    }

    for command in ["locate a b", "repair sky b c"] {
      expect run_command(command) == refused("\"b\": no such file or folder")
    }

    expect run_command("repair sky sky c")
      == refused("the catalogue and its manifest can't be the same file")
    for command in ["repair sky spare c", "set-star sky spare 100003 {new_star}"] {
      expect run_command(command)
        == refused("the manifest is refused: it doesn't begin as a manifest does")
    }
  })
}

test "a missing file or a refused manifest gets no verdict" with scenarios {
  play(() => {
    _ = small_catalogue()
    for command in ["index lost list", "locate lost list", "locate sky lost"] {
      expect run_command(command) == refused("\"lost\": no such file or folder")
    }

    expect run_command("index sky lost/list").exit_code == 2
    expect run_command("locate list sky")
      == refused("the manifest is refused: it doesn't begin as a manifest does")
    flip_bits("list", [80])
    expect run_command("locate sky list")
      == refused("the manifest is refused: its own checksum is wrong")
  })
}

fn set_mode(path: Path, mode: Int) {
  main_host().run_function(() => file_details.chmod(path, mode))
}

test "index won't replace a file that it may not read, which could be a catalogue" with scenarios {
  play(() => {
    _ = large_catalogue()
    list = contents("list")
    set_mode("list", 0o200)
    expect run_command("index sky list --block-size 4096") == refused("\"list\": access is denied")
    set_mode("list", 0o644)
    expect contents("list") == list
  })
}

test "repair and set-star need a catalogue that they may write, even if it's sound" with scenarios {
  play(() => {
    _ = large_catalogue()
    set_mode("sky", 0o444)
    expect run_repair() == refused("\"sky\": access is denied")
    expect run_set_star(0) == refused("\"sky\": access is denied")
    expect run_command("locate sky list") == CommandResult { stdout: "intact\n" }
  })
}
