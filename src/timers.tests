// Checks that a timer counts only time for which its tunnel is known to have had air.
import clock { FakeClock }
import io
import system { FakeDisk }
import tasks
import ./samples { pass, sample_map }
import ./station { Station }

with Clock = FakeClock.new(), Fs, Disk, FileInfo, FileControl = FakeDisk.new()

fn started_on(map: Str) -> Station {
  io.save("pit/mine.json", map)
  var station = Station.open("pit")
  station.update()
  station
}

fn report_fans() {
  for fan in ["main", "booster", "east"] {
    io.append_lines("pit/reports.log", "{Clock.now()} fan {fan} running\n")
  }
}

fn ventilated_station() -> Station {
  io.make_folders("pit")
  report_fans()
  started_on(sample_map)
}

// How long the tunnel's timer has run.
fn timed(station: Station, tunnel: Size) -> Duration {
  :clearing(since) = station.board.air.workings[tunnel].state else return 0s
  station.board.now() - since
}

type Beats = Int where 0 <= it <= 12

test "a shutdown counts toward a tunnel's period only if its plan is the same" (beats: Beats) {
  (from, to, edited) = each(
    ("Rosa", "Rosario", ""),
    ("3m", "1m", "north"),
    ("stope", "winze", "winze"),
    (`["booster"]`, `["booster", "main"]`, "stope"),
    (`["main"]`, `["east"]`, "adit north stope"),
    (`["adit"]`, `["adit", "east"]`, "north stope"),
  )
  _ = ventilated_station()
  for _ in 0..=beats {
    report_fans()
    _ = tasks.sleep(30s)
  }

  for _ in 0..2 {
    station = started_on(sample_map.replace(from, to))
    for tunnel, working in station.board.air.workings {
      expected = if edited.words().has(working.name) { 0 } else { 30 * (beats + 1) }
      expect working.state is :clearing(_) and timed(station, tunnel).seconds() == expected
    }
  }
}

test "setting the clock forward doesn't shorten a period" {
  var station = ventilated_station()
  for _ in 0..2 {
    _ = tasks.sleep(35s)
    report_fans()
    station.update()
  }

  Clock.jump_after(0s, 55s)
  expect station.enter(pass(station.board, "east")) fails _
  expect station.warnings is some(pending) and pending.latest.contains("clock jumped forward")

  _ = tasks.sleep(3s)
  station.update()
  expect timed(station, 3).seconds() == 3
}

test "a nudge of the clock restarts no timer" {
  var station = ventilated_station()
  _ = tasks.sleep(30s)
  nudge = each(-4, 4)
  Clock.jump_after(0s, 1s * nudge)
  station.update()
  expect timed(station, 0).seconds() == 30 + nudge and station.warnings is none
}

type Seconds = Int where 0 <= it <= 40
type Jump = Int where -70 <= it <= 70
type Waits = List<(Seconds, Jump?)> where it.size <= 12

test "however the clock is set, no timer runs ahead of the time that has really passed" (
  waits: Waits,
) {
  started = Clock.monotonic()
  var station = ventilated_station(), nudged = 0s
  for (seconds, jump) in waits {
    _ = tasks.sleep(1s * seconds)
    if jump is some(by) {
      Clock.jump_after(0s, 1s * by)
      if 0 < by <= 5 { nudged += 1s * by }
    }

    report_fans()
    station.update()
    expect timed(station, 0) <= Clock.monotonic() - started + nudged
  }
}
