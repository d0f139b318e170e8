// Puts a long run of noise at any point of any report, and checks how much of it the board keeps.
import clock { FakeClock }
import io
import system { FakeDisk }
import zone { Zone }
import ./pit { logbook_text, save_map, send, send_line, started, started_after }
import ./samples { sample_map }
import ./station { Station }

with Clock = FakeClock { frozen: true }, Fs, Disk, FileInfo, FileControl = FakeDisk.new()

const reports = [
  "tag 1 at adit", "tag 3 at portal", "tag 3 out portal", "fan east stopped", "fan main running",
  "air east co 99", "air east co 1",
]

// `shown` is what a warning has for each repeat. It's in no date, report or message.
table Noise | unit: [u8] | shown: Str {
  nul       | [0]        | "\u{fffd}"
  not_text  | [0xff]     | "\u{fffd}"
  letter    | "X".bytes  | "X"
  wide      | "𝄞".bytes  | "𝄞"
  words     | "X ".bytes | "X"
}

// Inés is in the east tunnel, whose fan is running.
fn station_with_one_below() -> Station { started_after(["tag 3 at east", "fan east running"]) }

type ReportNumber = Int where 0 <= it < 7
type Point = Int where 0 <= it <= 40

test "wherever a line has a long run of noise, the board keeps little of it" (
  number: ReportNumber,
  point: Point,
  noise: Noise,
  is_late: Bool,
  has_waited: Bool,
) {
  var station = station_with_one_below()
  report = "{Clock.now() - if is_late { 1m } else { 0s }} {reports[number]}"
  cut = max(report.size - point, 0)
  run = List.filled(30_000, copy noise.unit).join([])
  send_line(concat([report.bytes[..cut], run, report.bytes[cut..]]))
  if has_waited { station = Station.open("pit") }
  station.update()

  expect io.read("pit/board.json").size < 10_000 and logbook_text().size < 10_000
  expect station.roll_call(Zone.new_utc()).size < 10_000
  if station.logbook.warnings is some(pending) and pending.latest.contains(noise.shown) {
    expect pending.latest.count(noise.shown) <= 500 and pending.latest.contains("…")
  }

  if station.logbook.warnings is some(pending) { expect logbook_text().contains(pending.latest) }
  for logged in logbook_text().lines() {
    if logged.contains("Report refused") or logged.contains("Garbled report") {
      expect logged.ends_with(report[cut..].trim_end())
    }
  }

  // The log hasn't been replaced, so the next start has nothing to add.
  expect started().logbook.warnings == station.logbook.warnings
}

test "bad news at the end of a long line counts" {
  (noise, words) = (each(Noise.all), each("fan east stopped", "air east co 99", "tag 3 at adit"))
  var station = station_with_one_below()
  send_line(concat([List.filled(30_000, copy noise.unit).join([]), "{Clock.now()} {words}"]))
  station.update()
  expect station.board.muster.missing.has("3") and station.logbook.warnings?.count == 1
}

test "a line of 500 characters is quoted whole, and one of 501 is cut" {
  (size, letter) = (each(500, 501), each("X", "𝄞"))
  var station = station_with_one_below()
  send_line(letter.repeat(size))
  station.update()
  warning = station.logbook.warnings?.latest else ""
  expect warning.ends_with(": {letter.repeat(size)}") == (size == 500)
  expect warning.contains("…") == (size == 501)
}

test "a tag and a tunnel that are on the map aren't cut, however long their names are" {
  long = "X".repeat(600)
  save_map(sample_map.replace("stope", long).replace(`"3"`, "\"{long}\""))
  send("tag {long} at {long}")
  expect started().board.muster.missing.get(long)?.tunnel == long
}
