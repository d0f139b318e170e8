// What a restarted board makes of the time that it was off.
import server/scenarios { move_clock, power_loss, wait, write_file }
import ./helpers {
  at_the_mine, demo_map, down, end, logbook, press, quit, roll_call, run_demo_fans,
  run_demo_fans_until, run_with_booster_stopped, screen, send, send_line, shows, start_board,
  ventilate_east, with_crew_below,
}

with scenarios

test "the first screen after a restart doesn't show a tunnel as it was before" {
  at_the_mine(() => {
    board = start_board()
    ventilate_east(3)
    board.type_text("{end}iEva\r!")
    expect shows(board, "east open")
    board.signal(:kill)

    send(["fan east stopped"])
    restarted = start_board()
    expect shows(restarted, "east CLOSED")
    expect not restarted.terminal_output().contains("Eva")
  })
}

test "after a restart, a timer goes on only if the fan kept reporting" {
  is_unbroken = each(true, false)
  at_the_mine(() => {
    board = start_board()
    send(["fan east running", "tag 3 at east"])
    expect shows(board, "east CLEARING")
    board.signal(:kill)

    ventilate_east(1)
    if not is_unbroken { wait(31s) }
    ventilate_east(1)
    wait(1s)
    expect shows(start_board(), if is_unbroken { "east INSPECT 1" } else { "east CLEARING 1" })
  })
}

test "a power cut that takes the reports with it loses nobody" {
  at_the_mine(() => {
    send(["tag 3 at east"])
    expect shows(start_board(), "1 below")
    power_loss()
    write_file("pit/reports.log", "")
    expect shows(start_board(), "east Inés")
  })
}

test "a second's stop among the waiting reports catches, and an inspection accounts for nobody" {
  with_crew_below(stopped => {
    stopped.signal(:kill)
    run_demo_fans(2)
    run_with_booster_stopped(1)
    run_demo_fans(4)
    board = start_board()
    expect shows(board, "MISSING (2): Juan Quispe, Pedro Choque")
    expect roll_call(board)
        .count(line => line.contains("deep-stope 08 Jan 09:00 fan booster stopped"))
      == 2

    run_demo_fans(25)
    press(board, "{down}{down}iEva\r!")
    expect shows(board, "deep-stope open") and shows(board, "MISSING (2)")
    send(["tag 102 at deep-stope"])
    expect shows(board, "MISSING (1): Pedro Choque") and not logbook().contains("Rosa")
  })
}

test "a clock that's set back while the board is off hides no silence" {
  with_crew_below(first => {
    run_demo_fans_until(24s)
    quit(first)
    move_clock(-2m)
    run_demo_fans_until(-91s)
    wait(1s)
    send(["tag 101 at deep-stope"])
    wait(89s)
    run_demo_fans_until(40s)

    board = start_board()
    expect shows(board, "0 of 5 open")
      and shows(board, "MISSING (3)")
      and shows(board, "Warning 3:")
    expect shows(board, "main-adit CLEARING 0 0:10 to go")
    expect shows(board, "deep-stope CLEARING 3 0:20 to go")
    expect roll_call(board).count(line => line.ends_with("silent MISSING, last place deep-stope"))
      == 3
  })
}

test "a fan's report that goes back by over 5 seconds shuts its tunnels, but only if it waited" {
  (second, has_waited) = (each(25, 24), each(true, false))
  with_crew_below(first => {
    run_demo_fans_until(24s)
    if has_waited { quit(first) }
    run_demo_fans_until(30s)
    send_line("2027-01-08T09:00:{second}Z fan booster running")
    run_demo_fans_until(40s)

    board = if has_waited { start_board() } else { first }
    if has_waited and second == 24 {
      expect shows(board, "deep-stope CLEARING") and shows(board, "return-way CLEARING")
      expect shows(board, "3 of 5 open") and shows(board, "MISSING (2): Juan Quispe, Pedro Choque")
      expect shows(board, "Warning 1:")
    } else {
      expect shows(board, "5 of 5 open") and not screen(board).contains("Warning")
    }
  })
}

test "a fast reader hides nobody without a warning while the board is off" {
  (second, is_warned) = each(("16", true), ("08", false))
  with_crew_below(first => {
    quit(first)
    write_file("pit/mine.json", demo_map.replace(`"6s"`, `"10m"`))
    send_line("2027-01-08T09:00:{second}Z tag 101 at portal")
    run_demo_fans_until(3s)
    send(["tag 101 at deep-stope", "air deep-stope co 400"])
    run_demo_fans_until(30s)

    board = start_board()
    expect shows(board, "MISSING (2): Juan Quispe, Pedro Choque") and shows(board, "portal Rosa")
    warning = screen(board).cut_text("Warning").1 else ""
    for words in [" 1:", "Rosa Mamani", "portal", "deep-stope"] {
      expect warning.contains(words) == is_warned
    }

    expect roll_call(board).any(line => line.starts_with("MAY BE INCOMPLETE")) == is_warned
  })
}

test "a waiting report that's refused for being in the future is still its fan's latest" {
  with_crew_below(first => {
    run_demo_fans_until(24s)
    quit(first)
    run_demo_fans_until(30s)
    wild = "2027-01-09T09:00:31Z fan booster running"
    send_line(wild)
    run_demo_fans_until(40s)

    board = start_board()
    expect shows(board, "Warning 2: Fan booster counts as silent")
    warnings = logbook().cut_text("Report refused, as it's dated in the future: {wild}\n").1 else ""
    expect warnings.contains(
      "Fan booster counts as silent up to the restart, as its reports went back by 86400s while the board was off."
    )

    expect shows(board, "deep-stope CLEARING") and shows(board, "return-way CLEARING")
    expect shows(board, "3 of 5 open") and shows(board, "MISSING (2): Juan Quispe, Pedro Choque")
    expect roll_call(board).count(line => line.contains("09:00 fan booster silent MISSING")) == 2
  })
}
