// Starting and stopping. The other tests of the whole program are in scenes/, by subject.
import server/scenarios { read_file, run_command, write_file }
import ./samples { sample_map }
import ./scenes/helpers { at_the_mine, ctrl_c, shows, start_board }

with scenarios

// Only this file can name main, so the tests in scenes/ run it through here too.
pub fn with_map(map: [u8], scene: fn()) {
  scenarios.run(main, autostart: false, files: [("pit/mine.json", map)], scene)
}

test "it shows the map's tunnels until it's told to stop" {
  (key, exit_code) = each(("q", 0), (ctrl_c, 130))
  at_the_mine(() => {
    board = start_board()
    expect shows(board, "stope")
    board.type_text(key)
    expect board.wait_for_exit(1s) == exit_code
  })
}

test "it says why it can't start" {
  at_the_mine(() => {
    expect run_command("pit").stderr.contains("can't use the terminal")
    expect run_command("elsewhere").stderr.contains("no such file or folder")

    write_file("pit/mine.json", sample_map.replace("portal", "adit"))
    refused = run_command("pit")
    expect refused.exit_code == 1
    expect refused.stderr == "mineboard: mine.json: the place adit is listed twice\n"
  })
}

test "a damaged board is refused and left alone" {
  at_the_mine(() => {
    write_file("pit/board.json", "[")
    expect run_command("pit", has_terminal: true).exit_code == 1
    expect run_command("pit").stderr.contains("board.json is damaged")
    expect read_file("pit/board.json") == "["
  })
}

test "two boards can't share a folder" {
  at_the_mine(() => {
    _ = start_board()
    expect run_command("pit").stderr == "mineboard: another board is using that folder\n"
  })
}
