// These tests run the real main on a simulated machine, so waiting takes no time.
import extra/tui
import server/scenarios {
  HostProcess, becomes_true, checkpoint, read_file, run_command, start_command, wait, write_file,
}
import ./samples { sample_map }

with scenarios

fn at_the_mine(scene: fn()) {
  scenarios.run(main, autostart: false, files: [("pit/mine.json", sample_map)], scene)
}

// The words on the screen, with one space between them.
fn screen(board: HostProcess) -> Text {
  var pane = tui.Pane.new(80, 24, 0)
  _ = pane.push(board.terminal_output().bytes)
  pane.frame(0).text().words().list().join(" ")
}

fn shows(board: HostProcess, text: Str) -> Bool {
  becomes_true(2s, () => screen(board).contains(text))
}

fn start_board() -> HostProcess {
  board = start_command("pit", has_terminal: true)
  expect shows(board, "Test mine")
  board
}

// Adds reports to the file, dated now.
fn send(reports: [Str]) {
  now = Moment.from_ms(checkpoint().at)
  lines = reports.map(words => "{now} {words}\n").join("")
  write_file("pit/reports.log", concat([read_file("pit/reports.log") else "", lines]))
}

test "it shows the map's tunnels until it's told to stop" {
  (key, exit_code) = each(("q", 0), ("\x03", 130))
  at_the_mine(() => {
    board = start_board()
    expect shows(board, "stope")
    board.type_text(key)
    expect board.wait_for_exit(1s) == exit_code
  })
}

test "it says why it can't start" {
  at_the_mine(() => {
    expect run_command("pit").stderr.contains("can't use the terminal")
    expect run_command("elsewhere").stderr.contains("no such file or folder")

    write_file("pit/mine.json", sample_map.replace("portal", "adit"))
    refused = run_command("pit")
    expect refused.exit_code == 1
    expect refused.stderr == "mineboard: mine.json: the place adit is listed twice\n"
  })
}

test "it follows reports as they come, and closes a tunnel whose fan goes silent" {
  at_the_mine(() => {
    board = start_board()
    expect shows(board, "NO REPORTS: pit/reports.log: no such file")

    send(["fan east running", "tag 3 at east"])
    expect shows(board, "east CLEARING 1") and not screen(board).contains("NO REPORTS")
    wait(1m)
    expect shows(board, "east CLOSED 1 fan east silent")
  })
}

test "a refused report is shown until it's acknowledged" {
  at_the_mine(() => {
    board = start_board()
    send(["tag 3 at east", "nonsense", "tag 3 out window"])
    expect shows(board, "Warning 2: Report refused, as the map has no exit window")
    board.type_text("a")
    expect becomes_true(1s, () => not screen(board).contains("Warning"))
  })
}

test "a new reports file takes nobody off the list" {
  at_the_mine(() => {
    send(["tag 3 at east"])
    board = start_board()
    write_file("pit/reports.log", "")
    send(["tag 1 at adit", "tag 2 at adit"])
    expect shows(board, "3 below") and shows(board, "reports.log was cut or replaced")
  })
}
