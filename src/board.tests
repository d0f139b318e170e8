import ./entry { Entry }
import ./roll { Presence }
import ./samples { at, dated, hear, pass, state_of, ventilated_board }

fn Board.closed(self) -> Text {
  @air.workings.filter(working => working.state is :closed).map(working => working.name).join(" ")
}

// Why the line is refused at the start of the shift.
fn Board.answer(edit self, line: [u8]) -> Text {
  @apply(Report.parse(line), at(0s)) catch e { return e.reason }
  "accepted"
}

test "tags are followed in, through the mine and out" {
  var board = ventilated_board(0)
  hear(edit board, 1m, ["tag 1 at portal", "tag 2 at portal", "tag 99 at old-shaft"])
  hear(edit board, 9m, ["tag 1 at north", "tag 2 out portal"])
  expect Set.of(board.roll.below.keys()) == Set.of(["1", "99"])
  expect board.roll.below["1"].place == "north"
}

test "a stop, a fault or bad air closes what's downstream" {
  (words, closed) = each(
    ("fan main stopped", "adit north stope"),
    ("fan booster fault", "stope"),
    ("air north co 31", "north stope"),
    ("air east o2 ERR", "east"),
    ("air adit co 30", ""),
  )
  var board = ventilated_board(0)
  hear(edit board, 1s, [words])
  expect board.closed() == closed
}

test "a line that makes no sense is refused, with the reason" {
  var board = ventilated_board(0)
  hear(edit board, 0s, ["tag 1 at north"])
  expect board.answer([0xff]) == "it isn't text"
  expect board.answer("06:00 tag 1 out portal") == "it doesn't begin with a date and time"
  expect board.answer(dated(0s, "tag 1 out")) == "it isn't a tag, fan or air report"
  expect board.answer(dated(0s, "tag 1 out north")) == "the map has no exit north"
  expect board.answer(dated(0s, "tag 2 out portal")) == "that tag isn't on the underground list"
  expect board.answer(dated(-1s, "tag 1 out portal")) == "that tag was seen below after this exit"
  expect board.answer(dated(0s, "fan west running")) == "the map has no fan west"
  expect board.answer(dated(0s, "air west co 1")) == "the map has no tunnel west"
  expect board.answer(dated(0s, "air adit radon 1")) == "the map has no gas radon"
  expect board.roll.below.has("1")
}

test "good news from the future is refused, and bad news is taken as of now" {
  later = each(6s, 24h * 365)
  var board = ventilated_board(0)
  for words in ["tag 1 at north", "fan east stopped", "air stope co 99"] {
    expect board.answer(dated(later, words)) == "accepted"
  }

  for words in ["tag 1 out portal", "fan east running", "air stope co 1"] {
    expect board.answer(dated(later, words)) == "it's dated in the future"
  }

  expect board.now() == at(0s) and board.roll.below["1"].entered == at(0s)
  expect board.closed() == "stope east"
  expect board.answer(dated(5s, "tag 1 out portal")) == "accepted"
}

test "a nudge of the clock closes nothing, but setting it back does" {
  var board = ventilated_board(1)
  board.tick(at(55s))
  expect board.closed() == "" and board.now() == at(1m)
  hear(edit board, 54s, ["fan east running"])
  expect board.closed() == "adit north stope"
}

test "reports that turn up after a fan was found silent don't mend the break" {
  var board = ventilated_board(0)
  board.tick(at(70s))
  board.apply(Report.parse(dated(30s, "fan main running")), at(71s))
  expect state_of(board, "adit") == :clearing(at(70s))
}

test "a waiting report counts at its own time, so it shows a silence and starts no timer early" {
  (sent, since) = each((59s, 0s), (60s, 60s), (10m, 10m))
  var board = ventilated_board(0)
  board.apply(Report.parse(dated(sent, "fan main running")), at(1h))
  expect board.now() == at(sent) and state_of(board, "adit") == :clearing(at(since))
}

test "from a clock that's a little fast, bad news is still ended only by what's dated after it" {
  (bad, good) = each(("fan east stopped", "fan east running"), ("air east co 99", "air east co 1"))
  (sent, closed) = each((3s, "east"), (4s, "east"), (5s, ""))
  var board = ventilated_board(0)
  board.apply(Report.parse(dated(4s, bad)), at(0s))
  board.apply(Report.parse(dated(sent, good)), at(each(1s, 0s)))
  expect board.closed() == closed
}

test "after the clock is set back, bad news still isn't ended by a report from before it" {
  (bad, good) = each(("air east co 99", "air east co 1"), ("fan east stopped", "fan east running"))
  var board = ventilated_board(1)
  hear(edit board, 1m, [bad])
  if each(true, false) { board.tick(at(50s)) }
  board.apply(Report.parse(dated(45s, good)), at(50s))
  expect board.closed().ends_with("east")
}

test "bad news that's dated years ahead is ended by the next good report" {
  (bad, good) = each(("fan east stopped", "fan east running"), ("air east co 99", "air east co 1"))
  var board = ventilated_board(0)
  expect board.answer(dated(24h * 900, bad)) == "accepted"
  hear(edit board, 1s, [good])
  expect board.closed() == ""
}

test "a wrong date among the waiting reports doesn't move the board past the rest" {
  var board = ventilated_board(0)
  board.apply(Report.parse(dated(24h, "tag 1 at adit")), at(1h))
  expect board.now() == at(0s) and board.closed() == ""
}

test "a misdated sighting among the waiting reports counts from when it came, not from the restart" {
  var board = ventilated_board(0)
  for line in [
    dated(1m, "fan main running"),
    dated(24h, "tag 3 at portal"),
    dated(20m, "tag 3 at stope"),
  ] {
    board.apply(Report.parse(line), at(5h))
  }

  expect board.roll.below["3"] == Presence { entered: at(1m), place: "stope", seen: at(20m) }
}

test "a sighting that arrives late neither moves anyone back nor lets an old exit count" {
  var board = ventilated_board(0)
  hear(edit board, 0s, ["tag 1 at stope"])
  expect board.answer(dated(-10m, "tag 1 at adit")) == "accepted"
  expect board.answer(dated(-5m, "tag 1 out portal")) == "that tag was seen below after this exit"
  expect board.roll.below["1"].place == "stope"
}

test "from a clock that's a little fast, an exit still has to be no earlier than the sighting" {
  (sent, is_below) = each((1s, true), (3s, true), (4s, false), (5s, false))
  var board = ventilated_board(0)
  expect board.answer(dated(4s, "tag 1 at adit")) == "accepted"
  if each(false, true) { board.enter(:sighting("1", "north")) }
  _ = board.answer(dated(sent, "tag 1 out portal"))
  expect board.roll.below.has("1") == is_below
}

test "after the clock is set back, yesterday's reports take nobody off the list, but today's do" {
  var board = ventilated_board(0)
  board.tick(at(1m))
  board.enter(:sighting("1", "north"))
  for words in ["tag 1 at adit", "tag 1 out portal"] { _ = board.answer(dated(-24h, words)) }
  expect board.roll.below.has("1")

  hear(edit board, 1s, ["tag 1 at adit", "tag 1 out portal"])
  expect not board.roll.below.has("1")
}

test "no line can crash the board" (line: List<u8>, words: Text, when: Duration) {
  var board = ventilated_board(0)
  _ = board.answer(line)
  for start in ["", "tag 1 at ", "fan main ", "air adit co "] {
    _ = board.answer(dated(when, start + words))
  }
}

test "an exit can be entered by hand after the clock is set back, but only once" {
  var board = ventilated_board(0)
  hear(edit board, 0s, ["tag 1 at north"])
  board.tick(at(-1h))
  board.enter(:exit("1", "Luis"))
  expect board.enter(:exit("1", "Luis")) fails _
}

test "an inspection is refused for a tunnel that's unknown or already open" {
  var board = ventilated_board(2)
  board.enter(pass(board, "adit"))
  expect board.enter(pass(board, "adit", "Luis")) fails Refused { reason: "adit is already open" }
  expect board.enter(
    each(Entry.passed("west", "Eva", :closed), Entry.failed("west", "Eva"))
  ) fails Refused { reason: "the map has no tunnel west" }
}

test "an exit by a clock that was wrong doesn't hide a later shift's first sighting" {
  var board = ventilated_board(0)
  hear(edit board, 24h, ["tag 1 at portal", "tag 1 out portal", "tag 1 at portal"])
  board.tick(at(0s))
  board.enter(:exit("1", "Luis"))
  hear(edit board, 3h, ["tag 1 at north"])
  board.apply(Report.parse(dated(1h, "tag 1 at portal")), at(3h))
  expect board.roll.below["1"] == Presence { entered: at(1h), place: "north", seen: at(3h) }
}
