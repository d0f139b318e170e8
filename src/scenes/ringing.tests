// The bell, and hushing it.
import server/scenarios { wait }
import ./helpers {
  logbook, press, rings, rings_during, run_demo_fans, run_with_booster_stopped, send, shows,
  start_board, with_crew_below,
}

with scenarios

test "the bell rings at once and every 5 seconds, even with a form or a box open" {
  keys = each("", "i", "q")
  with_crew_below(board => {
    press(board, keys)
    expect rings(board) == 0
    for second in 0..11 {
      expect rings_during(board, () => run_with_booster_stopped(1))
        == if second % 5 == 0 { 1 } else { 0 }
    }
  })
}

test "h hushes just the alarms that stood when it was pressed, until a restart" {
  with_crew_below(board => {
    run_with_booster_stopped(1)
    press(board, "Hugo\r\x1b")
    expect rings_during(board, () => run_with_booster_stopped(5)) == 1

    press(board, "h")
    send(["tag 101 at return-way"])
    expect rings_during(board, () => run_with_booster_stopped(1)) == 1
    press(board, "!")
    expect rings_during(board, () => run_with_booster_stopped(5)) == 1
    expect logbook().ends_with("hushed for Juan Quispe (tag 102), Pedro Choque (tag 103).\n")

    press(board, "h!")
    expect rings_during(board, () => run_with_booster_stopped(10)) == 0
    expect shows(board, "MISSING (3): Juan Quispe, Pedro Choque, Rosa Mamani")
    expect logbook().ends_with("The bell is hushed for Rosa Mamani (tag 101).\n")

    board.signal(:kill)
    restarted = start_board()
    wait(100ms)
    expect rings(restarted) == 1
  })
}

test "someone who is overdue rings the bell, and again when they're caught, until they come out" {
  with_crew_below(board => {
    send(["tag 201 at east-drive"])
    expect rings_during(board, () => run_demo_fans(91)) == 1
    press(board, "mh!")
    expect shows(board, "OVERDUE: Puma (1)") and shows(board, "Muster: empty")
    expect rings_during(board, () => run_demo_fans(6)) == 0

    for _ in 0..7 {
      send(["fan main running", "fan booster running"])
      wait(1s)
    }

    expect shows(board, "east-drive fan east silent MISSING") and rings(board) == 2
    send(["tag 201 out ladderway"])
    expect rings_during(board, () => run_demo_fans(10)) == 0
    expect shows(board, "Inés Condori 09:01 east-drive fan east silent 09:01 out by ladderway")
  })
}
