// Adds each kind of report onto a line that was cut short, and checks what the station makes of it.
import clock { FakeClock }
import system { FakeDisk }
import ./pit { advance_frozen_clock, send_line, started_after }
import ./report { Report }
import ./samples { state_of }
import ./station { Station }

with Clock = FakeClock { frozen: true }, Fs, Disk, FileInfo, FileControl = FakeDisk.new()

table News         | words: Str               | counts_at_end: Bool {
  sighting         | "tag 1 at galería"       | true
  stop             | "fan main stopped"       | true
  fault            | "fan main fault"         | true
  wordy_stop       | "fan main not running"   | true
  bad_air          | "air adit co 99"         | true
  no_number        | "air adit o2 ERR"        | true
  wordy_reading    | "air adit co OVER RANGE" | true
  exit             | "tag 3 out portal"       | false
  end_of_stop      | "fan east running"       | false
  end_of_silence   | "fan booster running"    | false
  safe_air         | "air north co 5"         | false
  unknown_fan      | "fan west stopped"       | false
  unknown_tunnel   | "air west co 99"         | false
  unknown_gas      | "air adit radon 99"      | false
  part_of_sighting | "tag 1 at"               | false
  part_of_fan      | "fan main"               | false
  part_of_reading  | "air adit co"            | false
}

// Inés is below, the east fan is stopped, the booster is silent, and the north tunnel's air is bad.
fn troubled_station() -> Station {
  station =
    started_after(["tag 3 at east", "fan main running", "fan east stopped", "air north co 99"])
  advance_frozen_clock(2s)
  station
}

type Kept = Int where 1 <= it <= 50
type Scraps = List<(News, Kept)> where 1 <= it.size <= 2
type Skew = Int where -10 <= it <= 10

test "a torn line does what it would alone, and then just the bad news at its end counts" (
  scraps: Scraps,
  has_noise: Bool,
  skew: Skew,
) {
  var station = troubled_station(), line = List<u8>()
  (now, ending) = (Clock.now(), each(News.all))
  whole = "{now + 1s * skew} {ending.words}"
  for (news, kept) in scraps { line.extend("{now} {news.words}".bytes.first_items(kept)) }
  if has_noise { line.extend([0, 0xff]) }
  line.extend(whole)

  var expected = copy station.board
  expected.apply(Report.parse(line), now) catch _ {}
  if ending.counts_at_end { expected.apply(Report.parse(whole), now) }
  expected.tick(now)

  send_line(line)
  station.update()
  expect station.board.roll == expected.roll and station.board.air == expected.air
  expect station.logbook.warnings?.count == 1

  // Whatever the rule says, nobody has left the list, and no tunnel has its air back.
  expect station.board.roll.below.has("3")
  expect ["north", "stope", "east"].all(tunnel => state_of(station.board, tunnel) is :closed)
}

test "a report is found at the end of a torn line however its date is written" {
  date =
    each("2027-03-01t09:00:01z", "2027-03-01T05:00:01.123456789-04:00", "2027-03-01T10:00:01+01")
  var station = troubled_station()
  send_line("2027-03-01T09:00:00.{date}\ttag 1  at cut-2027-02-01\r")
  station.update()
  expect station.board.roll.below.get("1")?.place == "cut-2027-02-01"
}
