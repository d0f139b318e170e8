import ./report { Report }
import ./samples { at, dated, hear, ventilated_board }

fn hushed_at(board: Board) -> Bell {
  var bell = Bell.new()
  bell.watch(board)
  expect bell.is_ringing()
  bell.hush(bell.ringing_now())
  bell.watch(board)
  expect not bell.is_ringing()
  bell
}

test "a second catch rings again, even if it follows the first between two looks" {
  var board = ventilated_board(0)
  hear(edit board, 0s, ["tag 1 at east", "fan east stopped"])
  var bell = hushed_at(board)
  hear(edit board, 1s, ["tag 1 at portal"])
  if each(true, false) { board.enter(:close_muster("Eva")) }
  hear(edit board, 1s, ["tag 1 at east"])
  bell.watch(board)
  expect bell.is_ringing()
}

test "someone who is missing and hushed rings again when they're overdue too" {
  var board = ventilated_board(0)
  hear(edit board, 0s, ["tag 3 at east", "fan east stopped"])
  var bell = hushed_at(board)
  board.tick(at(5h))
  bell.watch(board)
  expect bell.is_ringing() and bell.ringing_now().names(board.mine) == "Inés (tag 3)"
}

test "a hushed overdue alarm stays so when its shift moves back, but not into another shift" {
  var board = ventilated_board(0)
  hear(edit board, 1h, ["tag 3 at portal"])
  board.tick(at(20h))
  var bell = hushed_at(board)
  board.apply(Report.parse(dated(0s, "tag 3 at portal")), at(20h))
  bell.watch(board)
  expect not bell.is_ringing()

  for line in [dated(2h, "tag 3 out portal"), dated(3h, "tag 3 at portal")] {
    board.apply(Report.parse(line), at(20h))
  }

  bell.watch(board)
  expect bell.is_ringing()
}

test "a hush doesn't cover an alarm that ended and came back while its box was open" {
  var board = ventilated_board(0), bell = Bell.new()
  hear(edit board, 1h, ["tag 3 at portal"])
  board.tick(at(0s))
  bell.watch(board)
  hush = bell.ringing_now()
  for (time, is_overdue) in [(2h, false), (6h, true)] {
    board.tick(at(time))
    bell.watch(board)
    expect bell.is_ringing() == is_overdue
  }

  bell.hush(hush)
  expect bell.is_ringing()
}
