import ./muster { Account }
import ./report { Refused }
import ./samples { at, hear, ventilated_board }

// The fan is stopped for a second.
fn blip(edit board: Board, fan: Str) {
  start = board.now() - at(0s)
  hear(edit board, start + 1s, ["fan {fan} stopped"])
  hear(edit board, start + 2s, ["fan {fan} running"])
}

// Everyone is missing, and the air is back. Juan is in the stope, and the rest are in the north.
fn after_a_blip() -> Board {
  var board = ventilated_board(0)
  hear(edit board, 0s, ["tag 2 at stope"])
  for tag in [1, 3, 98, 99] { hear(edit board, 0s, ["tag {tag} at north"]) }
  blip(edit board, "main")
  board
}

fn accounted(board: Board) -> Text { board.muster.accounted.map(row => row.caught.tag).join(" ") }

test "a call accounts for just one crew, and a tag that isn't on the map is a crew of one" {
  (selected, tags) = each(("1", "1 2"), ("2", "1 2"), ("3", "3"), ("98", "98"))
  var board = after_a_blip()
  board.enter(:crew_safe(Call.begin(board, selected), "Luis"))
  expect accounted(board) == tags and board.roll == after_a_blip().roll
  for row in board.muster.accounted {
    expect row.account == Account { at: at(2s), how: :word_of("Luis") }
  }
}

test "the selected person may have come out, and keeps that account" {
  var board = after_a_blip()
  call = Call.begin(board, "1")
  hear(edit board, 3s, ["tag 1 out portal"])
  board.enter(:crew_safe(call, "Luis"))
  expect board.muster.accounted.map(row => row.account.how) == [:out_by("portal"), :word_of("Luis")]
  expect board.enter(:crew_safe(call, "Luis")) fails Refused {
    reason: "nobody in the crew Condor has been missing since w was pressed",
  }
}

test "someone who is accounted for and caught again during a call stays missing" {
  var board = after_a_blip()
  call = Call.begin(board, "2")
  hear(edit board, 3s, ["tag 2 at portal", "tag 2 at stope"])
  blip(edit board, "booster")
  board.enter(:crew_safe(call, "Luis"))
  expect board.muster.missing.has("2") and not board.muster.missing.has("1")
}

test "a call says whom it leaves out, and why" {
  var board = after_a_blip()
  call = Call.begin(board, "2")
  blip(edit board, "booster")
  expect call.hint_for_crew(board) == "1 will stay MISSING, as they were caught again"
  blip(edit board, "main")
  expect call.hint_for_crew(board) == "the crew Condor has been caught again since w was pressed"
}

test "a member whose last place is closed stays missing, and the rest are accounted for" {
  var board = after_a_blip()
  hear(edit board, 3s, ["fan booster stopped"])
  call = Call.begin(board, "2")
  board.enter(:crew_safe(call, "Luis"))
  expect accounted(board) == "1"
  expect board.enter(:crew_safe(call, "Luis")) fails Refused {
    reason: "the missing of the crew Condor were last seen in a tunnel that's CLOSED",
  }

  hear(edit board, 4s, ["fan booster running"])
  board.enter(:crew_safe(call, "Luis"))
  expect accounted(board) == "1 2"
}
