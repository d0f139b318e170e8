// Types into the built program, PROGRAM, on a terminal of its own, and checks what it draws.
import exec
import io
import net
import settings
import tasks
import extra/tui

const map = `
  {
    "name": "Wheal Test", "fan_silence": "10m", "shift": "8h",
    "fans": ["main"], "exits": ["portal"], "gases": [],
    "tunnels": [{"name": "adit", "clearing": "1s", "fans": ["main"]}],
    "crews": [{"name": "Condor", "members": [{"tag": "1", "name": "Rosa"}]}]
  }
  `

const demo_map: [u8] = embed "../demo/mine.json"

// Plays the program's output on `screen`, which is a terminal emulator, until that shows `text`.
fn wait_for(terminal: net.Conn, edit screen: tui.Pane, text: Str) {
  while not screen.frame(0).text().contains(text) {
    output = tasks.limit_waits(10s, () => terminal.next()) catch _ { none }
    _ = screen.push(output else panic("it didn't show {text}, but {screen.frame(0).text()}"))
  }
}

// Rosa went in a month ago, and the fan has reported every ten seconds since.
fn write_month_of_reports() {
  beats = 30 * 24 * 360
  start = Clock.now() - 10s * beats
  io.save_with("pit/reports.log", add => {
    add("{start} tag 1 at adit\n")
    for beat in 0..=beats { add("{start + 10s * beat} fan main running\n") }
  })
}

fn start(folder: Str) -> exec.Child {
  program = settings.program("PROGRAM") else panic("PROGRAM isn't set")
  options = exec.Start {
    input: :terminal,
    output: :terminal,
    rows: 24,
    columns: 80,
    input_permit: exec.any_input(),
  }

  :started(child) =
    exec.start("{program} {exec.any_argument(folder)}", options) else panic("it didn't start")
  child
}

fn wait_for_exit(child: exec.Child, terminal: net.Conn) {
  // Read to the end, since it can't end while the terminal's buffer is full.
  while tasks.limit_waits(10s, () => terminal.next()) is not none {}
  if not exec.wait_for_end(child) is :exited(0) { panic("it didn't end cleanly") }
}

fn play_a_muster() {
  io.make_folders("pit")
  io.save("pit/mine.json", map)
  write_month_of_reports()
  child = start("pit")
  terminal = Exec.stream(child, :input) else panic("it has no terminal")
  var screen = tui.Pane.new(80, 24, 0)
  wait_for(terminal, edit screen, "OVERDUE: Condor (1)")
  wait_for(terminal, edit screen, "INSPECT")
  terminal.add("iEva\r!".bytes)
  wait_for(terminal, edit screen, "1 of 1 open")
  io.append_lines("pit/reports.log", "{Clock.now()} fan main stopped\n")
  wait_for(terminal, edit screen, "fan main stopped")
  wait_for(terminal, edit screen, "MISSING (1): Rosa")
  terminal.add("h!".bytes)
  terminal.add("r".bytes)
  wait_for(terminal, edit screen, "Saved roll-call-")
  io.append_lines("pit/reports.log", "{Clock.now()} fan main running\n")
  wait_for(terminal, edit screen, "main running")
  terminal.add("wLuis\r!".bytes)
  wait_for(terminal, edit screen, "Accounted for 1 of the crew Condor")
  io.append_lines("pit/reports.log", "{Clock.now()} fan main stopped\n")
  wait_for(terminal, edit screen, "MISSING (1): Rosa")
  terminal.add("xLuis\r!".bytes)
  wait_for(terminal, edit screen, "0 below")
  terminal.add("m".bytes)
  wait_for(terminal, edit screen, "seen out by Luis")
  terminal.add("cEva\r!".bytes)
  wait_for(terminal, edit screen, "Muster: empty")
  terminal.add("q".bytes)
  wait_for_exit(child, terminal)
}

fn wait_at_most(limit: Duration, terminal: net.Conn, edit screen: tui.Pane, text: Str) {
  began = Clock.monotonic()
  wait_for(terminal, edit screen, text)
  taken = Clock.monotonic() - began
  if taken > limit { panic("it took {taken} to show {text}") }
}

fn send(words: Str) {
  io.append_lines("rotated/reports.log", "{Clock.now()} {words}\n")
}

fn sizes() -> List<Int> {
  [io.stat("rotated/logbook.txt")?.size else 0, io.stat("rotated/board.json")?.size else 0]
}

// Emptying the log in place can leave a hole of NUL bytes before the next report.
fn play_a_long_line() {
  io.make_folders("rotated")
  io.save("rotated/mine.json", demo_map.replace(`"6s"`, `"10m"`))
  for fan in ["main", "booster", "east"] { send("fan {fan} running") }
  for words in ["101 at north-drive", "102 at deep-stope", "103 at deep-stope"] {
    send("tag {words}")
  }

  child = start("rotated")
  terminal = Exec.stream(child, :input) else panic("it has no terminal")
  var screen = tui.Pane.new(80, 24, 0)
  wait_for(terminal, edit screen, "3 below")
  before = sizes()

  report = "{Clock.now()} air deep-stope co 400\n"
  io.append_lines("rotated/reports.log", concat([List.filled(50_000_000, u8(0)), report]))
  wait_at_most(2s, terminal, edit screen, "MISSING (2): Juan Quispe, Pedro Choque")
  for text in ["Warning 1:", "deep-stope      CLOSED", "return-way      CLOSED"] {
    wait_at_most(1s, terminal, edit screen, text)
  }

  send("fan east stopped")
  wait_at_most(1s, terminal, edit screen, "east stopped")
  terminal.add("m".bytes)
  wait_at_most(1s, terminal, edit screen, "Muster: 2 missing")
  for index, size in sizes() {
    if size - before[index] >= 10_000 { panic("a file grew from {before[index]} to {size} bytes") }
  }

  terminal.add("a!".bytes)
  wait_at_most(1s, terminal, edit screen, "r roll call  q quit")
  terminal.add("q!".bytes)
  wait_for_exit(child, terminal)
}

fn main() {
  play_a_muster()
  play_a_long_line()
}
