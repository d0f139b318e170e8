// Checks that a timer counts only time for which its tunnel is known to have had air.
import clock { FakeClock }
import system { FakeDisk }
import ./pit { save_map, send_fans_running, started, wait }
import ./samples { pass, sample_map, state_of }
import ./station { Station }

with Clock = FakeClock.new(), Fs, Disk, FileInfo, FileControl = FakeDisk.new()

fn ventilated_station() -> Station {
  save_map()
  send_fans_running()
  started()
}

// How long the tunnel's timer has run.
fn timed(station: Station, tunnel: Str) -> Duration {
  :clearing(since) = state_of(station.board, tunnel) else return 0s
  station.board.now() - since
}

type Beats = Int where 0 <= it <= 12

test "a shutdown counts toward a tunnel's period only if its plan is the same" (beats: Beats) {
  (from, to, edited) = each(
    ("Rosa", "Rosario", ""),
    ("3m", "1m", "north"),
    ("stope", "winze", "winze"),
    (`["booster"]`, `["booster", "main"]`, "stope"),
    (`["main"]`, `["east"]`, "adit north stope"),
    (`["adit"]`, `["adit", "east"]`, "north stope"),
  )
  _ = ventilated_station()
  for _ in 0..=beats {
    send_fans_running()
    wait(30s)
  }

  for _ in 0..2 {
    save_map(sample_map.replace(from, to))
    station = started()
    for working in station.board.air.workings {
      expected = if edited.words().has(working.name) { 0 } else { 30 * (beats + 1) }
      expect working.state is :clearing(_) and timed(station, working.name).seconds() == expected
    }
  }
}

test "setting the clock forward doesn't shorten a period" {
  var station = ventilated_station()
  for _ in 0..2 {
    wait(35s)
    send_fans_running()
    station.update()
  }

  Clock.jump_after(0s, 55s)
  expect station.enter(pass(station.board, "east")) fails _
  expect station.logbook.warnings is some(pending)
    and pending.latest.contains("clock jumped forward")

  wait(3s)
  station.update()
  expect timed(station, "east").seconds() == 3
}

test "a nudge of the clock restarts no timer" {
  var station = ventilated_station()
  wait(30s)
  nudge = each(-4, 4)
  Clock.jump_after(0s, 1s * nudge)
  station.update()
  expect timed(station, "adit").seconds() == 30 + nudge and station.logbook.warnings is none
}

type Seconds = Int where 0 <= it <= 40
type Jump = Int where -70 <= it <= 70
type Waits = List<(Seconds, Jump?)> where it.size <= 12

test "however the clock is set, no timer runs ahead of the time that has really passed" (
  waits: Waits,
) {
  began = Clock.monotonic()
  var station = ventilated_station(), nudged = 0s
  for (seconds, jump) in waits {
    wait(1s * seconds)
    if jump is some(by) {
      Clock.jump_after(0s, 1s * by)
      if 0 < by <= 5 { nudged += 1s * by }
    }

    send_fans_running()
    station.update()
    expect timed(station, "adit") <= Clock.monotonic() - began + nudged
  }
}
