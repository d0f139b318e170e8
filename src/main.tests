// These tests run the real main on a simulated machine, so waiting takes no time.
import extra/tui
import server/scenarios { HostProcess, becomes_true, run_command, start_command, write_file }
import ./samples { sample_map }

with scenarios

fn at_the_mine(scene: fn()) {
  scenarios.run(main, autostart: false, files: [("pit/mine.json", sample_map)], scene)
}

fn screen(board: HostProcess) -> Text {
  var pane = tui.Pane.new(80, 24, 0)
  _ = pane.push(board.terminal_output().bytes)
  pane.frame(0).text()
}

fn shows(board: HostProcess, text: Str) -> Bool {
  becomes_true(2s, () => screen(board).contains(text))
}

fn start_board() -> HostProcess {
  board = start_command("pit", has_terminal: true)
  expect shows(board, "Test mine")
  board
}

test "it shows the map's tunnels until it's told to stop" {
  (key, exit_code) = each(("q", 0), ("\x03", 130))
  at_the_mine(() => {
    board = start_board()
    expect shows(board, "stope")
    board.type_text(key)
    expect board.wait_for_exit(1s) == exit_code
  })
}

test "it says why it can't start" {
  at_the_mine(() => {
    expect run_command("pit").stderr.contains("can't use the terminal")
    expect run_command("elsewhere").stderr.contains("no such file or folder")

    write_file("pit/mine.json", sample_map.replace("portal", "adit"))
    refused = run_command("pit")
    expect refused.exit_code == 1
    expect refused.stderr == "mineboard: mine.json: the place adit is listed twice\n"
  })
}
