// Types into the built program, PROGRAM, on a terminal of its own, and checks what it draws.
import exec
import io
import net
import settings
import tasks
import extra/tui

const map = `
  {
    "name": "Wheal Test", "fan_silence": "10m", "shift": "8h",
    "fans": ["main"], "exits": ["portal"], "gases": [],
    "tunnels": [{"name": "adit", "clearing": "1s", "fans": ["main"]}],
    "crews": [{"name": "Condor", "members": [{"tag": "1", "name": "Rosa"}]}]
  }
  `

// Plays the program's output on `screen`, which is a terminal emulator, until that shows `text`.
fn wait_for(terminal: net.Conn, edit screen: tui.Pane, text: Str) {
  while not screen.frame(0).text().contains(text) {
    output = tasks.limit_waits(10s, () => terminal.next()) catch _ { none }
    _ = screen.push(output else panic("it didn't show {text}, but {screen.frame(0).text()}"))
  }
}

// Rosa went in a month ago, and the fan has reported every ten seconds since.
fn write_month_of_reports() {
  beats = 30 * 24 * 360
  start = Clock.now() - 10s * beats
  io.save_with("pit/reports.log", add => {
    add("{start} tag 1 at adit\n")
    for beat in 0..=beats { add("{start + 10s * beat} fan main running\n") }
  })
}

fn main() {
  program = settings.program("PROGRAM") else panic("PROGRAM isn't set")
  options = exec.Start {
    input: :terminal,
    output: :terminal,
    rows: 24,
    columns: 80,
    input_permit: exec.any_input(),
  }

  io.make_folders("pit")
  io.save("pit/mine.json", map)
  write_month_of_reports()
  :started(child) = exec.start("{program} pit", options) else panic("it didn't start")
  terminal = Exec.stream(child, :input) else panic("it has no terminal")
  var screen = tui.Pane.new(80, 24, 0)
  wait_for(terminal, edit screen, "OVERDUE: Condor (1)")
  wait_for(terminal, edit screen, "INSPECT")
  terminal.add("iEva\r!".bytes)
  wait_for(terminal, edit screen, "1 of 1 open")
  io.append_lines("pit/reports.log", "{Clock.now()} fan main stopped\n")
  wait_for(terminal, edit screen, "fan main stopped")
  wait_for(terminal, edit screen, "MISSING (1): Rosa")
  terminal.add("h!".bytes)
  terminal.add("r".bytes)
  wait_for(terminal, edit screen, "Saved roll-call-")
  io.append_lines("pit/reports.log", "{Clock.now()} fan main running\n")
  wait_for(terminal, edit screen, "main running")
  terminal.add("wLuis\r!".bytes)
  wait_for(terminal, edit screen, "Accounted for 1 of the crew Condor")
  io.append_lines("pit/reports.log", "{Clock.now()} fan main stopped\n")
  wait_for(terminal, edit screen, "MISSING (1): Rosa")
  terminal.add("xLuis\r!".bytes)
  wait_for(terminal, edit screen, "0 below")
  terminal.add("m".bytes)
  wait_for(terminal, edit screen, "seen out by Luis")
  terminal.add("cEva\r!".bytes)
  wait_for(terminal, edit screen, "Muster: empty")
  terminal.add("q".bytes)

  // Read to the end, since it can't end while the terminal's buffer is full.
  while tasks.limit_waits(10s, () => terminal.next()) is not none {}
  if not exec.wait_for_end(child) is :exited(0) { panic("it didn't end cleanly") }
}
