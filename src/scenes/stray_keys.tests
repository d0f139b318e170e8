// Keys that are pressed by mistake, and Ctrl-C and Ctrl-Z.
import server/scenarios
import ./helpers {
  at_the_demo, at_the_mine, ctrl_c, ctrl_z, has_left_screen, logbook, press, run_demo_fans, screen,
  send, shows, start_board, start_ready_board,
}

with scenarios

test "a name that's typed after a wrong key opens no tunnel" {
  at_the_demo(9h, () => {
    board = start_ready_board()
    press(board, "FLuis\r")
    expect shows(board, "main-adit CLEARING") and logbook().contains("failed inspection by Luis")

    run_demo_fans(11)
    press(board, "gLuis\rMayta\r")
    expect shows(board, `Open main-adit, as inspected by "s"?`)
    press(board, "\x1b")
    expect shows(board, "main-adit INSPECT") and not logbook().contains("passed")

    press(board, "iLuis\r!")
    expect shows(board, "main-adit open 0 inspected by Luis, 08 Jan 09:00")
  })
}

test "a name that's typed after a wrong key takes nobody off the list" {
  at_the_demo(9h, () => {
    send(["tag 101 at portal"])
    board = start_board()
    press(board, "Máximo\r")
    expect shows(board, "Nobody who is below is selected.")
    press(board, "\x1b")
    expect shows(board, "Muster: empty")
    press(board, "Máximo\r")
    expect shows(board, `Take Rosa Mamani (tag 101) off the list`) and shows(board, `"imo"?`)
    press(board, "\x1b")
    expect shows(board, "portal Rosa Mamani") and logbook() == ""

    press(board, "XLuis\r!")
    expect shows(board, "0 below")
    expect logbook().ends_with("Rosa Mamani (tag 101) is out, seen by Luis.\n")
  })
}

test "a name that's typed after a wrong key neither clears a warning nor ends the watch" {
  at_the_demo(9h, () => {
    send(["tag 101 at portal", "nonsense"])
    board = start_board()
    press(board, "Ana\r\x1b")
    expect shows(board, "Warning 1")
    press(board, "a!")
    expect not screen(board).contains("Warning")

    press(board, "Roque Mayta\r\x1b")
    expect board.exit_code() is none
    press(board, "q!")
    expect board.wait_for_exit(1s) == 0
  })
}

test "with someone below, Ctrl-Z does nothing, and Ctrl-C asks" {
  at_the_demo(9h, () => {
    send(["tag 101 at portal"])
    board = start_board()
    press(board, ctrl_z)
    expect not has_left_screen(board)
    press(board, "t{ctrl_c}")
    expect shows(board, "Quit with 1 still below?")
    press(board, "!")
    expect board.wait_for_exit(1s) == 0
  })
}

test "with nobody below, Ctrl-Z suspends the board" {
  at_the_mine(() => {
    board = start_board()
    press(board, ctrl_z)
    expect has_left_screen(board)
  })
}

test "no control key ends the watch, whatever is open, and even right after Esc" {
  set_time_limit(120s)
  opening = each("", "i", "f", "t", "x", "s", "w", "c", "iEva\r", "xEva\r", "cEva\r", "a", "q")
    + each("", "\x1b")
  at_the_mine(() => {
    send(["tag 3 at east", "nonsense"])
    board = start_board()
    for code in 0..32 {
      press(board, "{opening}{Char(u8(code))}")
      for _ in 0..2 { press(board, "\x1b") }
    }

    expect board.exit_code() is none and not has_left_screen(board)
  })
}
