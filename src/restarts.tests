// Gives reports with wrong dates to a board that's off, and checks what it makes of them.
import clock { FakeClock }
import io
import system { FakeDisk }
import ./board { Board }
import ./pit {
  advance_frozen_clock, logbook_text, save_map, send, send_fans_running, send_line, started,
}
import ./report { Report }
import ./samples { pass, state_of }
import ./station { Station }

with Clock = FakeClock { frozen: true }, Fs, Disk, FileInfo, FileControl = FakeDisk.new()

const fans = ["main", "booster", "east"]
const places = ["portal", "adit", "north", "stope", "east"]

// Every tunnel is open. Rosa is in the north, Juan in the stope and Inés in the east.
fn open_station() -> Station {
  save_map()
  var station = started()
  for _ in 0..=10 {
    advance_frozen_clock(30s)
    send_fans_running()
  }

  for words in ["1 at north", "2 at stope", "3 at east"] { send("tag {words}") }
  station.update()
  for tunnel in places[1..] { _ = station.enter(pass(station.board, tunnel)) }
  station
}

// The board is restarted before it reads the lines, unless it's `running`.
type Reading = waiting | running | from_a_new_log | on_a_new_board

// Returns the board that has read the lines, and a twin that had no reason to doubt their order.
fn read_as(reading: Reading, take station: Station, lines: [Text]) -> (Station, Board) {
  var twin = copy station.board
  if reading is :from_a_new_log { io.save("pit/reports.log", "") }
  if reading is :on_a_new_board { io.remove("pit/board.json") }
  for line in lines {
    send_line(line)
    twin.apply(Report.parse(line), Clock.now()) catch _ {}
  }

  twin.tick(Clock.now())
  if reading is not :running { return (started(), twin) }
  station.update()
  (station, twin)
}

// How many warnings there are, apart from those for a refused report or a new log.
fn doubts(station: Station) -> Int {
  logbook = logbook_text()
  (station.logbook.warnings?.count else 0)
    - logbook.count("Report refused")
    - logbook.count("was cut")
}

type FanNumber = Int where 0 <= it < 3
type Skew = Int where -12 <= it <= 12
type Pause = Int where 0 <= it <= 3
type FanStep = report(FanNumber, Skew, is_running: Bool) | beat | wait(Pause) | set_back(u8)
type FanSteps = List<FanStep> where it.size <= 10

test "a fan is silent until the start just if its waiting reports go back" (steps: FanSteps) {
  first = open_station()
  var lines = List<Text>(), gone_back = Set<Text>()
  var latest = Map.of(fans, fan => ("{fan}", Clock.now()))
  for step in steps {
    reports: List<(Int, Int, Bool)> = match step {
      :report(number, skew, is_running) => [(number, skew, is_running)]
      :beat => List.filled_by(3, number => (number, 0, true))
      else => []
    }

    if step is :wait(seconds) { advance_frozen_clock(1s * seconds) }
    if step is :set_back(seconds) { Clock.ms -= Int(seconds) * 1000 }
    for (number, skew, is_running) in reports {
      (fan, date) = (fans[number], Clock.now() + 1s * skew)
      lines.push("{date} fan {fan} {if is_running { "running" } else { "stopped" }}")
      if latest[fan] - date > 5s { gone_back.add(fan) }
      latest[fan] = max(latest[fan], date)
    }
  }

  advance_frozen_clock(each(1s, 15s))
  reading = each(Reading.all)
  (restarted, twin) = read_as(reading, first, lines)
  if reading is not :waiting { gone_back.clear() }
  expect doubts(restarted) == gone_back.size
  if reading is :on_a_new_board { return }

  board = restarted.board
  for index, working in board.air.workings {
    if not working.upstream.fans.has_any(gone_back) {
      expect working.state == twin.air.workings[index].state
      continue
    }

    expect working.state is :closed or working.state == :clearing(board.now())
    for tag, presence in board.roll.below {
      expect presence.place != working.name or board.muster.missing.has(tag)
    }
  }

  // The doubt ends at the start, so the next reports give every tunnel its air.
  var station = restarted
  advance_frozen_clock(20s)
  send_fans_running()
  station.update()
  expect station.board.air.workings.all(working => working.state is not :closed)
}

test "a report from before the clock was set back doesn't keep a fan running after the start" {
  first = open_station()
  line = "{Clock.now() - 10m} fan east running"
  (station, _) = read_as(:waiting, first, [line])
  expect state_of(station.board, "east") is :closed
}

test "waiting reports that go back still count if the log couldn't be read at the start" {
  _ = open_station()
  for skew in [-6s, 0s] { send_line("{Clock.now() + skew} fan east running") }
  Fs.denied = ["pit/reports.log"]
  var station = started()
  advance_frozen_clock(1s)
  Fs.denied = []
  station.update()
  expect state_of(station.board, "east") == :clearing(Clock.now()) and doubts(station) == 1
}

test "a stop that goes back is still recorded as a stop" {
  first = open_station()
  (station, _) = read_as(:waiting, first, ["{Clock.now() - 6s} fan east stopped"])
  expect station.board.muster.missing["3"].causes[0].words == "fan east stopped"
  expect station.logbook.warnings?.latest
    == "Fan east counts as silent up to the restart, as its reports went back by 6s while the board was off."
}

type Tag = Int where 1 <= it <= 2
type Place = Int where 0 <= it < 5
type Sightings = List<(Pause, Tag, Place, Skew)> where it.size <= 8

test "a waiting sighting that's set aside for a much later one elsewhere names both places" (
  sightings: Sightings,
) {
  first = open_station()
  var lines = List<Text>(), expected = List<List<Text>>()
  var last = [(Clock.now(), "north"), (Clock.now(), "stope")]
  for (pause, tag, number, skew) in sightings {
    advance_frozen_clock(1s * pause)
    (date, place) = (Clock.now() + 1s * skew, places[number])
    lines.push("{date} tag {tag} at {place}")
    (last_date, last_place) = last[tag - 1]
    if date >= last_date { last[tag - 1] = (date, place) }
    if last_date - date > 5s and place != last_place {
      expected.push([["Rosa", "Juan"][tag - 1], place, last_place])
    }
  }

  advance_frozen_clock(15s)
  before = logbook_text().lines().size
  reading = each(Reading.all)
  (station, twin) = read_as(reading, first, lines)
  expect station.board.roll == twin.roll
  if reading is not :waiting { expected.clear() }
  expect doubts(station) == expected.size

  logged = logbook_text().lines()[before..].map(line => "{line}")
  for index, names in expected { expect names.all(name => logged[index].contains(name)) }
}
