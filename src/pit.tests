// The folder "pit" on a fake disk, for the tests that drive a Station.
import clock { FakeClock }
import io
import tasks
import ./samples { sample_map }
import ./station { Station }

// This is for `advance_frozen_clock`. Each file of tests provides its own clock and disk.
with Clock = FakeClock { frozen: true }

// Makes the folder if it's missing, and puts this map in it.
pub fn save_map(map: Str = sample_map) {
  io.make_folders("pit")
  io.save("pit/mine.json", map)
}

// A station that has just been started, and has read the reports so far.
pub fn started() -> Station {
  var station = Station.open("pit")
  station.update()
  station
}

pub fn send_line(line: [u8]) { io.append_lines("pit/reports.log", concat([line, "\n"])) }

// Adds a report that's dated now.
pub fn send(words: Str) { send_line("{Clock.now()} {words}") }

pub fn send_fans_running() {
  for fan in ["main", "booster", "east"] { send("fan {fan} running") }
}

// The first start on the sample map, with these reports waiting.
pub fn started_after(reports: [Str]) -> Station {
  save_map()
  for words in reports { send(words) }
  started()
}

pub fn wait(time: Duration) { _ = tasks.sleep(time) }

// A frozen clock stands still through a wait and through the disk's work, so that dates are exact.
pub fn advance_frozen_clock(time: Duration) {
  Clock.ms += time.ms()
  Clock.passed += time.micros()
}

pub fn logbook_text() -> Text {
  io.read_text("pit/logbook.txt") catch io.Error { reason: :missing, .. } { "" }
}

// The logbook's lines, without their times.
pub fn logbook_words() -> List<Text> {
  logbook_text().lines().map(line => "{line.cut(' ').1 else line}")
}
