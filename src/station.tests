import system { FakeDisk }
import time
import ./call { Call }
import ./entry { Entry }
import ./pit {
  logbook_text, logbook_words, save_map, send, send_line, started, started_after, wait,
}
import ./samples { pass, sample_map, state_of, word_for }

with Fs, Disk, FileInfo, FileControl = FakeDisk.new()

// A board.json as the first version wrote it.
const first_layout = `
  {
    "roll": {"below": {"3": {"entered": "NOW", "place": "east", "seen": "NOW"}}},
    "air": {
      "now": "NOW",
      "readings": {
        "fan_silence": 60000, "fans": {"east": {"at": "NOW", "is_running": true}}, "gases": []
      },
      "workings": [{
        "name": "east", "period": 120000, "upstream": {"fans": ["east"], "tunnels": ["east"]},
        "state": {"open": {"inspector": "Eva", "at": "NOW"}}
      }]
    },
    "position": {"offset": 0, "last_line": ""}
  }
  `

// Inés is below, and the east tunnel is ready for its inspection.
fn ready_station() -> Station {
  var station = started_after(["fan east running", "tag 3 at east"])
  for _ in 0..5 {
    wait(30s)
    send("fan east running")
    station.update()
  }

  station
}

fn closings() -> List<Text> {
  logbook_words().filter(line => line.contains(" is closed: "))
}

fn Station.is_east_open(self) -> Bool { state_of(@board, "east") is :open(_) }

fn Station.answer(edit self, entry: Entry) -> Text {
  @enter(entry) catch e { e.reason }
}

test "entries go in the logbook, and outlast a power cut" {
  var station = ready_station()
  _ = station.enter(pass(station.board, "east"))
  _ = station.enter(:sighting("99", "east"))
  _ = station.enter(:exit("3", "Luis"))
  Disk.restart(each(0..10))
  expect started().is_east_open() and started().board.roll.below.keys() == ["99"]
  expect logbook_words() == [
    "east passed inspection by Eva, and is open.",
    "Unknown tag 99 is below, at east.",
    "Inés (tag 3) is out, seen by Luis.",
  ]
}

test "an inspection is judged by reports that came after the last update" {
  var station = ready_station()
  send("fan east stopped")
  expect station.answer(pass(station.board, "east")) == "east doesn't have good air"

  wait(1s)
  send("fan east running")
  expect station.answer(pass(station.board, "east")) == "east needs another 2:00 of ventilation"
  expect logbook_words() == [
    "east is closed: fan east stopped.",
    "Inés (tag 3) is missing, caught at east by fan east stopped.",
  ]
}

test "nothing opens while the reports can't be read" {
  var station = ready_station()
  io.remove("pit/reports.log")
  expect station.answer(pass(station.board, "east")) == "the latest reports can't be read"
}

test "other entries still count while the reports can't be read, and a fan still falls silent" {
  var station = ready_station()
  _ = station.enter(pass(station.board, "east"))
  io.remove("pit/reports.log")
  _ = station.enter(:failed("east", "Eva"))
  _ = station.enter(:sighting("1", "adit"))
  _ = station.enter(:exit("3", "Luis"))
  expect station.board.roll.below.keys() == ["1"] and not station.is_east_open()

  wait(1m)
  station.update()
  expect state_of(station.board, "east") is :closed
}

test "a board or a map that can't be read is refused, and isn't taken for a new one" {
  _ = ready_station()
  name = each("pit/board.json", "pit/mine.json")
  Fs.denied = [name]
  expect Station.open("pit") fails e and e.reason.starts_with(name)
}

test "a logbook that another program has locked doesn't stop the board" {
  var station = ready_station()
  _lock = io.lock("pit/logbook.txt")
  _ = station.enter(:sighting("1", "adit"))
  expect station.enter(:exit("3", "Luis")) fails _
  expect station.problems().size == 1 and started().board.roll.below.keys() == ["3", "1"]
}

test "with a full disk, an exit or a pass is refused" {
  var station = ready_station()
  Fs.free_bytes = 0
  expect station.enter(:exit("3", "Luis")) fails _
  expect station.enter(pass(station.board, "east")) fails _
  expect station.board.roll.below.has("3") and not station.is_east_open()
}

test "with a full disk, a sighting or a failure counts at once, and is logged later" {
  var station = ready_station()
  _ = station.enter(pass(station.board, "east"))
  Fs.free_bytes = 0
  _ = station.enter(:sighting("1", "adit"))
  _ = station.enter(:failed("east", "Eva"))
  expect station.board.roll.below.has("1") and not station.is_east_open()

  Fs.free_bytes = 1 << 20
  station.update()
  expect station.problems().is_empty() and not started().is_east_open()
  expect logbook_words()[1..] == [
    "Rosa (tag 1) is below, at adit.",
    "Rosa (tag 1) is missing, caught at adit by fan main silent.",
    "east failed inspection by Eva, and must clear again.",
  ]
}

test "a refused report is logged once, and its warning outlasts a restart" {
  var station = ready_station()
  send("tag 3 out window")
  station.update()
  expect started().logbook.warnings?.count == 1
  expect logbook_words().size == 1 and logbook_words()[0].ends_with("tag 3 out window")
}

test "bad news in too many or too few words closes the tunnel, and is warned of" {
  words =
    each("air east co OVER RANGE", "air east co 85 ppm", "air east co", "fan east not running")
  var station = ready_station()
  _ = station.enter(pass(station.board, "east"))
  send(words)
  station.update()
  expect state_of(station.board, "east") is :closed
  expect station.logbook.warnings?.count == 1 and logbook_words()[1..2] == closings()
  expect logbook_words()[3].ends_with(words)
}

test "a report from the file is judged by its own date, however late or early it is" {
  var station = ready_station()
  date = Clock.now() + each(-1h, 1h)
  send_line("{date} tag 3 out portal\n{date} air east co 99")
  station.update()
  expect station.board.roll.below.has("3") and station.logbook.warnings?.count == 1
  expect state_of(station.board, "east") is :closed
}

test "a warning stays seen after a restart" {
  var station = ready_station()
  send("nonsense")
  station.update()
  station.acknowledge()
  station.update()
  expect started().logbook.warnings is none
}

test "the logbook says at once that the reports were emptied" {
  var station = ready_station()
  io.save("pit/reports.log", "")
  station.update()
  expect logbook_words().size == 1
    and logbook_words()[0].starts_with("reports.log was cut or replaced")
}

test "a line in the logbook is dated, and what it quotes can't start another" {
  var station = ready_station()
  send_line("noise\rRosa is out")
  station.update()
  (stamp, words) = logbook_text().cut(' ')
  expect time.parse(stamp) is some(logged) and 0s <= Clock.now() - logged < 1s
  expect words
    == "Report refused, as it doesn't begin with a date and time: noise\u{fffd}Rosa is out\n"
}

test "a power cut at any point loses nobody and reopens nothing" {
  var station = ready_station()
  _ = station.enter(pass(station.board, "east"))
  send("tag 1 at east")
  send("fan east stopped")
  wait(1s)
  send("fan east running")

  Disk.power_loss_after = each(0..20)
  _ = station.answer(:exit("3", "Luis"))
  Disk.restart(each(0..5))

  after = started()
  expect after.board.roll.below.has("1") and not after.is_east_open()
  expect after.board.roll.below.has("3")
    or logbook_words().has("Inés (tag 3) is out, seen by Luis.")
}

test "after a power cut at any point, the board and the logbook have the same bad news" {
  var station = ready_station()
  _ = station.enter(pass(station.board, "east"))
  send("tag 3 out window")

  Disk.power_loss_after = each(0..40)
  _ = station.answer(each(Entry.failed("east", "Luis"), Entry.sighting("1", "adit")))
  Disk.restart(each(0..3))

  after = started()
  logged = logbook_text()
  expect logged.contains("east failed inspection") == not after.is_east_open()
  expect logged.contains("Rosa (tag 1) is below") == after.board.roll.below.has("1")
  expect logged.contains("tag 3 out window") and after.logbook.warnings?.count == 1
}

test "a closing for a silent fan outlasts a power cut, even if the fan's reports turn up later" {
  var station = ready_station()
  if each(true, false) { _ = station.enter(pass(station.board, "east")) }
  wait(61s)
  station.update()
  Disk.restart(each(0..5))
  expect state_of(Station.open("pit").board, "east") is :closed

  send_line("{Clock.now() - 30s} fan east running")
  expect state_of(started().board, "east") == :clearing(station.board.now())
}

test "a tunnel that an edited map has shut doesn't reopen when the old map is put back" {
  var station = ready_station()
  _ = station.enter(pass(station.board, "east"))
  for map in [sample_map.replace("2m", "3m"), "{sample_map}"] {
    save_map(map)
    expect not started().is_east_open()
  }
}

test "a new airway gets no credit for the time before it was on the map" {
  _ = ready_station()
  send("fan east stopped")
  for _ in 0..10 {
    wait(30s)
    send("fan main running")
  }

  save_map(sample_map.replace(`"fans": ["east"]`, `"air_from": ["adit"]`))
  var station = started()
  expect station.answer(pass(station.board, "east")) == "east needs another 2:00 of ventilation"
}

test "a board that was saved without airways keeps its list, and its tunnels start again" {
  now = Clock.now()
  save_map()
  io.save("pit/board.json", first_layout.replace("NOW", "{now}"))
  board = copy Station.open("pit").board
  expect board.roll.below.keys() == ["3"] and board.roll.exits.is_empty()
  expect state_of(board, "east") == :clearing(now)
}

test "a roll call has the latest reports, and doesn't replace one from the same second" {
  var station = ready_station()
  first = station.save_roll_call(Zone.new_utc())
  send("tag 1 at adit")
  second = station.save_roll_call(Zone.new_utc())
  expect second == first.replace(".txt", "-2.txt")
  expect io.read_text("pit/{first}").contains("1 below")
  expect io.read_text("pit/{second}").contains("2 below")
}

test "a roll call says when it can't be fully trusted" {
  var station = ready_station()
  expect not station.roll_call(Zone.new_utc()).contains("MAY BE")

  send("tag 1 a")
  station.update()
  expect station.roll_call(Zone.new_utc()).contains("MAY BE INCOMPLETE: see 1 new warning in")

  io.remove("pit/reports.log")
  station.update()
  expect station.roll_call(Zone.new_utc()).contains("MAY BE OUT OF DATE")

  name = station.save_roll_call(Zone.new_utc())
  expect io.read_text("pit/{name}") == station.roll_call(Zone.new_utc())
}

test "an exit by hand still parts two shifts after a restart, when the reports are read again" {
  var station = ready_station()
  _ = station.enter(:exit("3", "Luis"))
  wait(12h)
  _ = station.enter(:sighting("3", "adit"))
  io.save("pit/reports.log", "\n" + io.read_text("pit/reports.log"))
  after = started()
  expect after.logbook.warnings?.count == 1 and after.board.roll == station.board.roll
}

test "each closing is logged once, with its time and cause, even if it was over by the restart" {
  _ = ready_station()
  stopped = Clock.now() + 1s
  for delay, status in ["stopped", "stopped", "running"] {
    send_line("{stopped + 1s * delay} fan east {status}")
  }

  wait(10s)
  var station = started()
  expect logbook_text().starts_with("{stopped} east is closed: fan east stopped.")

  wait(1m)
  station.update()
  _ = started()
  expect closings() == ["east is closed: fan east stopped.", "east is closed: fan east silent."]
}

test "a tunnel that an edited map closes is logged" {
  _ = ready_station()
  save_map(sample_map.replace(`"fans": ["east"]`, `"fans": ["east", "main"]`))
  _ = started()
  expect closings() == ["east is closed: fan main silent."]
}

test "a new board catches only those who are in a closed tunnel once it has read the reports" {
  save_map()

  // The board may have been started, and even saved, before the reports could be read.
  if each(false, true) {
    var early = started()
    early.acknowledge()
    early.save()
  }

  for words in ["tag 1 at adit", "tag 1 out portal", "tag 2 at adit", "tag 3 at east"] {
    send(words)
  }

  send("fan east running")
  muster = copy started().board.muster
  expect muster.missing.keys() == ["2"] and muster.accounted.is_empty()
  expect logbook_words() == ["Juan (tag 2) is missing, caught at adit by fan main silent."]
}

test "a tag that's entered in a closed tunnel is caught, even on a new board with no reports" {
  save_map()
  var station = started()
  _ = station.enter(:sighting("1", "adit"))
  expect station.board.muster.missing.has("1") and started().board.muster.missing.has("1")
}

test "a board that was saved without a muster catches from its first waiting report" {
  now = Clock.now()
  save_map()
  io.save("pit/board.json", first_layout.replace("NOW", "{now}"))
  expect Station.open("pit").board.muster.missing.is_empty()

  for status in ["stopped", "running"] {
    wait(1s)
    send("fan east {status}")
  }

  expect started().board.muster.missing.keys() == ["3"]
}

test "after a power cut at any point, a catch and its end are on the muster and in the logbook" {
  var station = ready_station()
  send("fan east stopped")
  wait(1s)
  send("tag 3 at portal")

  Disk.power_loss_after = each(0..30)
  station.update()
  Disk.restart(each(0..3))

  muster = copy started().board.muster
  expect muster.missing.is_empty() and muster.accounted.map(row => row.caught.tag) == ["3"]
  expect logbook_words().last_items(3) == [
    "east is closed: fan east stopped.",
    "Inés (tag 3) is missing, caught at east by fan east stopped.",
    "Inés (tag 3) is accounted for: seen at portal.",
  ]
}

// Inés is missing in the east tunnel, whose air is back.
fn mustering_station() -> Station {
  var station = ready_station()
  send("fan east stopped")
  wait(1s)
  send("fan east running")
  station.update()
  station
}

test "s and c are judged by reports that came after the last update" {
  var station = mustering_station()
  send("air east co 99")
  expect station.answer(word_for(station.board, "3"))
    == "Inés (tag 3) was last seen at east, which is CLOSED"

  send("tag 3 out portal")
  expect station.answer(word_for(station.board, "3")) == "Inés (tag 3) isn't missing"

  for tag in [1, 2] { send("tag {tag} at east") }
  expect station.answer(:close_muster("Eva")) == "Rosa, Juan are still missing"
}

test "s and c count only once they're in the logbook, whenever the disk or the power fails" {
  var station = mustering_station()
  is_closing = each(false, true)
  if is_closing { _ = station.enter(word_for(station.board, "3")) }
  (entry, line) = if is_closing {
    (Entry.close_muster("Eva"), "The muster is closed by Eva, with nobody missing.")
  } else {
    (word_for(station.board, "3"), "Inés (tag 3) is accounted for: safe, says Luis.")
  }

  before = copy station.board.muster
  Fs.free_bytes = 0
  expect station.enter(entry) fails _
  expect station.board.muster == before

  Fs.free_bytes = 1 << 20
  Disk.power_loss_after = each(0..30)
  _ = station.answer(entry)
  Disk.restart(each(0..3))
  expect started().board.muster == before or logbook_words().count(logged => logged == line) == 1
}

// Rosa and Juan are missing there too.
fn station_missing_a_crew() -> Station {
  var station = ready_station()
  for words in ["tag 1 at east", "tag 2 at east", "fan east stopped"] { send(words) }
  wait(1s)
  send("fan east running")
  station.update()
  station
}

fn words_of_luis() -> List<Text> { logbook_words().filter(line => line.contains("Luis")) }

const crew_lines: List<Text> = [
  "Rosa (tag 1) is accounted for: safe, says Luis.",
  "Juan (tag 2) is accounted for: safe, says Luis.",
]

test "w is judged by reports that came after the last update, and logs just whom it accounts for" {
  var station = station_missing_a_crew()
  call = Call.begin(station.board, "2")
  send(each("tag 2 out portal", "tag 2 at adit"))
  expect station.answer(:crew_safe(call, "Luis"))
    == "Accounted for 1 of the crew Condor, on the word of Luis."
  expect words_of_luis() == crew_lines[..1]
}

test "w accounts for the whole crew or for nobody, however little room the disk has" {
  var station = station_missing_a_crew()
  (room, fits) = each((0, false), (40, false), (100, false), (200, true))
  Fs.free_bytes = room
  _ = station.answer(:crew_safe(Call.begin(station.board, "1"), "Luis"))

  Fs.free_bytes = 1 << 20
  station.update()
  expect station.board.muster.accounted.size == if fits { 2 } else { 0 }
  expect words_of_luis() == if fits { crew_lines } else { [] }
}

test "after a power cut at any point, w has accounted for nobody who isn't in the logbook" {
  var station = station_missing_a_crew()
  before = copy station.board.muster
  Disk.power_loss_after = each(0..30)
  _ = station.answer(:crew_safe(Call.begin(station.board, "1"), "Luis"))
  Disk.restart(each(0..3))
  expect started().board.muster == before or words_of_luis() == crew_lines
}

test "a muster that was saved with one text for its causes opens, and gains just those that it lacks" {
  var station = ready_station()
  for words in ["air east co 99", "fan east stopped", "tag 1 at east"] { send(words) }
  station.update()
  now = station.board.now()
  first = `{"number": 0, "tag": "3", "tunnel": "east", "at": "NOW", "cause": "fan east silent"}`
  second = first.replace(`0, "tag": "3"`, `1, "tag": "1"`).replace("fan", "co 85 at east, fan")
  (start, some(rest)) = io.read_text("pit/board.json").cut_text(`"muster"`) else panic("no muster")
  end = rest.cut_text(`"position"`).1 else panic("no position")
  muster = `"muster": {"missing": {"3": FIRST, "1": SECOND}, "catches": 2}, "position"`
    .replace("FIRST", first)
    .replace("SECOND", second)
    .replace("NOW", "{now}")
  io.save("pit/board.json", "{start}{muster}{end}")
  io.save("pit/logbook.txt", "")

  // The old board had left the gas off Inés's row.
  _ = started()
  page = started().roll_call(Zone.new_utc())
  expect page.contains("fan east silent, co 99 at east  MISSING")
  expect page.contains("co 85 at east, fan east silent  MISSING")
  expect logbook_words() == ["Inés (tag 3) is missing, caught again at east by co 99 at east."]
}
