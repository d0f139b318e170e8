// What the tests in this folder share. They run the real main on a simulated machine, so waiting
// takes no time.
import extra/tui
import server/scenarios {
  HostProcess, becomes_true, checkpoint, move_clock, read_file, start_command, wait, write_file,
}
import ../main { with_map }
import ../samples { at, sample_map }

with scenarios

pub const ctrl_c = "\x03"
pub const ctrl_z = "\x1a"
pub const down = "\x1b[B"
pub const home = "\x1b[H"
pub const end = "\x1b[F"

pub const demo_map: [u8] = embed "../../demo/mine.json"

// On the sample map.
pub fn at_the_mine(scene: fn()) { with_map(sample_map, scene) }

// On the demo's map, from this time of day on 2027-01-08.
pub fn at_the_demo(time_of_day: Duration, scene: fn()) {
  with_map(demo_map, () => {
    move_clock(at(time_of_day - 6h) - Moment.from_ms(checkpoint().at))
    scene()
  })
}

// On the demo's map, main-adit is selected and ready for its inspection.
pub fn start_ready_board() -> HostProcess {
  board = start_board()
  run_demo_fans(11)
  expect shows(board, "main-adit INSPECT")
  board
}

// On the demo's map, every tunnel is open, after 22 seconds.
pub fn start_open_board() -> HostProcess {
  board = start_board()
  run_demo_fans(22)
  press(board, "iEva\r!{down}".repeat(5))
  expect shows(board, "5 of 5 open")
  board
}

// Every tunnel is open, and it's just after 09:00. Since 08:00, Rosa has been at north-drive, and
// Juan and Pedro at deep-stope.
pub fn with_crew_below(scene: fn(HostProcess)) {
  at_the_demo(9h - 22s, () => {
    board = start_open_board()
    for words in ["101 at north-drive", "102 at deep-stope", "103 at deep-stope"] {
      send_line("2027-01-08T08:00:00Z tag {words}")
    }

    run_demo_fans(1)
    scene(board)
  })
}

pub fn screen_text(board: HostProcess) -> Text {
  var pane = tui.Pane.new(80, 24, 0)
  _ = pane.push(board.terminal_output().bytes)
  pane.frame(0).text()
}

// The words on the screen, with one space between them.
pub fn screen(board: HostProcess) -> Text { screen_text(board).words().list().join(" ") }

pub fn shows(board: HostProcess, text: Str) -> Bool {
  becomes_true(2s, () => screen(board).contains(text))
}

pub fn start_board() -> HostProcess {
  board = start_command("pit", has_terminal: true)
  expect shows(board, "Fans:")
  board
}

// Types the keys, and lets the board finish with them.
pub fn press(board: HostProcess, keys: Str) {
  board.type_text(keys)
  wait(100ms)
}

pub fn quit(board: HostProcess) {
  wait(300ms)
  board.type_text("q!")
  expect board.wait_for_exit(1s) == 0
}

// Whether it has given the terminal back to the shell, as it does to quit or to be suspended.
pub fn has_left_screen(board: HostProcess) -> Bool {
  board.terminal_output().contains("\x1b[?1049l")
}

pub fn rings(board: HostProcess) -> Int { board.terminal_output().count("\x07") }

pub fn rings_during(board: HostProcess, action: fn()) -> Int {
  before = rings(board)
  action()
  rings(board) - before
}

pub fn logbook() -> Text { read_file("pit/logbook.txt") else "" }

// The lines that the logbook gains, without their times.
pub fn logged_during(action: fn()) -> List<Text> {
  before = logbook().size
  action()
  logbook()[before..].lines().map(line => "{line.cut(' ').1 else line}")
}

// Saves a roll call, and returns what's in its file.
pub fn roll_call_page(board: HostProcess) -> Text {
  press(board, "r")
  name = screen(board).words().first_where(word => word.starts_with("roll-call-")) else ""
  read_file("pit/{name.trim_suffix(".")}") else panic("no roll call was saved")
}

// The same, as lines with one space between their words.
pub fn roll_call(board: HostProcess) -> List<Text> {
  roll_call_page(board).lines().map(line => line.words().list().join(" "))
}

pub fn is_ringing(board: HostProcess) -> Bool { rings_during(board, () => run_demo_fans(6)) > 0 }

pub fn send_line(line: Str) {
  write_file("pit/reports.log", concat([read_file("pit/reports.log") else "", line, "\n"]))
}

// Adds reports to the file, dated now.
pub fn send(reports: [Str]) {
  now = Moment.from_ms(checkpoint().at)
  send_line(reports.map(words => "{now} {words}").join("\n"))
}

// The east fan reports every half minute.
pub fn ventilate_east(minutes: Int) {
  for _ in 0..minutes * 2 {
    send(["fan east running"])
    wait(30s)
  }
}

pub fn run_demo_fans(seconds: Int) {
  for _ in 0..seconds {
    send(["fan main running", "fan booster running", "fan east running"])
    wait(1s)
  }
}

// Each fan reports on every second, up to this long after 09:00.
pub fn run_demo_fans_until(last: Duration) {
  while checkpoint().at < at(3h + last).ms() {
    wait(1ms * (1000 - checkpoint().at % 1000))
    send(["fan main running", "fan booster running", "fan east running"])
  }
}

pub fn run_with_booster_stopped(seconds: Int) {
  for _ in 0..seconds {
    send(["fan main running", "fan booster stopped", "fan east running"])
    wait(1s)
  }
}

// The fan is stopped for a second.
pub fn blip(fan: Str) {
  send(["fan {fan} stopped"])
  wait(1s)
  run_demo_fans(1)
}
