// A disk that won't take what the board writes.
import server/scenarios { set_disk_fault, wait }
import ./helpers {
  at_the_mine, logbook, press, rings_during, run_demo_fans, run_with_booster_stopped, screen, send,
  shows, start_board, with_crew_below,
}

with scenarios

test "it carries on with a full disk, and saves later or prints the roll" {
  is_mended = each(true, false)
  at_the_mine(() => {
    send(["tag 3 at east"])
    set_disk_fault(:full)
    board = start_board()
    expect shows(board, "NOT SAVED") and shows(board, "east Inés")

    if is_mended { set_disk_fault(:ok) }
    wait(1s)
    expect screen(board).contains("NOT SAVED") == not is_mended
    board.type_text("q!")
    expect board.wait_for_exit(1s) == if is_mended { 0 } else { 1 }
    expect board.terminal_output().contains("Roll call for") == not is_mended
  })
}

test "what the disk had refused is saved on the way out, even at a signal" {
  is_signaled = each(true, false)
  at_the_mine(() => {
    board = start_board()
    set_disk_fault(:full)
    board.type_text("t3\r")
    expect shows(board, "NOT SAVED")

    set_disk_fault(:ok)
    if is_signaled { board.signal(:term) } else { board.type_text("q!") }
    expect board.wait_for_exit(1s) == if is_signaled { 143 } else { 0 }
    expect shows(start_board(), "adit Inés")
  })
}

test "r saves a roll call, or says that it couldn't" {
  at_the_mine(() => {
    board = start_board()
    board.type_text("r")
    expect shows(board, "Saved roll-call-20270301-")

    set_disk_fault(:full)
    board.type_text("r")
    expect shows(board, "Roll call not saved")
  })
}

test "with a full disk s is refused, but h works, and a catch is kept for when it's mended" {
  with_crew_below(board => {
    run_with_booster_stopped(1)
    run_demo_fans(1)
    set_disk_fault(:full)
    press(board, "msLuis\r!")
    expect shows(board, "Not recorded") and shows(board, "MISSING (2)")
    press(board, "h!")
    expect rings_during(board, () => run_demo_fans(6)) == 0

    send(["air north-drive co 99"])
    expect rings_during(board, () => run_demo_fans(1)) == 1
    set_disk_fault(:ok)
    run_demo_fans(1)
    expect logbook().contains("Rosa Mamani (tag 101) is missing, caught at north-drive by co 99")
    expect logbook().contains("hushed") and not logbook().contains("Luis")

    board.signal(:kill)
    expect shows(start_board(), "MISSING (3)")
  })
}
