import ./board { Board }
import ./report { Report }
import ./samples { at, dated, hear, pass, sample_mine, ventilated_board }

// Five minutes into the shift, every tunnel is open, Rosa is in the north and Juan in the stope.
fn working_board() -> Board {
  var board = ventilated_board(5)
  for tunnel in ["adit", "north", "stope", "east"] { board.enter(pass(board, tunnel)) }
  hear(edit board, 5m, ["tag 1 at north", "tag 2 at stope"])
  board
}

test "a tunnel that closes catches whoever is in it or enters it, once" {
  var board = working_board()
  hear(edit board, 301s, ["fan booster stopped"])
  expect board.muster.missing.values()
    == [Caught { number: 0, tag: "2", tunnel: "stope", at: at(301s), cause: "fan booster stopped" }]

  hear(edit board, 302s, ["tag 2 at stope", "tag 3 at stope", "air stope co 99"])
  board.enter(:sighting("1", "stope"))
  expect board.muster.missing.keys() == ["2", "3", "1"] and board.muster.missing["2"].number == 0
  expect board.muster.missing["1"].cause == "co 99 at stope, fan booster stopped"
}

test "a silence among the waiting reports catches, even if the next line ends it or is an exit" {
  var board = working_board()
  words = each("fan main running", "tag 1 out portal", "tag 1 out window")
  board.apply(Report.parse(dated(6m, words)), at(1h)) catch _ {}
  expect board.muster.missing.has("2")
  expect board.muster.missing.has("1") == board.muster.accounted.is_empty()
}

test "a sighting accounts for someone only if it's later, and makes their last place a safe one" {
  (sent, place, is_accounted) = each(
    (311s, "portal", true),
    (311s, "north", true),
    (325s, "north", true),
    (310s, "north", false),
    (326s, "north", false),
    (311s, "east", false),
    (311s, "stope", false),
    (311s, "dump", false),
  )
  var board = working_board()
  hear(edit board, 310s, ["fan booster stopped"])
  board.enter(:failed("east", "Eva"))
  board.apply(Report.parse(dated(sent, "tag 2 at {place}")), at(320s))
  expect board.roll.below["2"].place == place and board.muster.missing.has("2") != is_accounted
  if is_accounted {
    expect board.muster.accounted[0].account == Account { at: at(sent), how: :seen_at(place) }
  }
}

test "a sighting that's older than the last one accounts for nobody, even at the same place" {
  var board = working_board()
  hear(edit board, 301s, ["fan booster stopped"])
  board.tick(at(320s))
  board.enter(:sighting("2", "adit"))
  board.apply(Report.parse(dated(310s, "tag 2 at {each("adit", "portal")}")), at(320s))
  expect board.muster.missing.has("2")
}

test "an exit accounts for someone only if it's accepted" {
  var board = working_board()
  hear(edit board, 310s, ["fan main stopped"])
  for line in [dated(299s, "tag 1 out portal"), dated(316s, "tag 1 out portal")] {
    expect board.apply(Report.parse(line), at(310s)) fails _
  }

  expect board.muster.accounted.is_empty()
  board.apply(Report.parse(dated(305s, "tag 1 out portal")), at(310s))
  board.enter(:exit("2", "Luis"))
  expect board.muster.missing.is_empty()
    and board.muster.accounted.map(row => row.account) == [
      Account { at: at(305s), how: :out_by("portal") },
      Account { at: at(310s), how: :seen_out("Luis") },
    ]
}

test "setting the clock back catches everyone in a tunnel" {
  var board = working_board()
  board.tick(at(-1h))
  expect board.muster.missing.keys() == ["1", "2"]
  hear(edit board, -59m, ["tag 1 at portal"])
  expect board.muster.missing.keys() == ["2"]
}

test "a map edit accounts for nobody, and catches those whose tunnel it closes" {
  var board = working_board(), mine = sample_mine()
  hear(edit board, 301s, ["fan booster stopped", "air north co 20"])
  _ = mine.tunnels.remove(2)
  mine.gases[0].max = 10.0
  resumed = Board.resume(mine, board.roll, board.air, board.muster)
  expect resumed.muster.missing.map((_, caught) => caught.cause)
    == ["fan booster stopped", "co 20 at north"]
}
