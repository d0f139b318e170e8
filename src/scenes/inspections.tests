// Reopening a tunnel.
import server/scenarios { checkpoint, move_clock, wait }
import ./helpers {
  at_the_demo, at_the_mine, end, logbook, press, run_demo_fans, screen, send, send_line, shows,
  start_board, start_ready_board, ventilate_east,
}
import ../wording { Stage }

with scenarios

test "a tunnel reopens after its period and an inspection" {
  at_the_mine(() => {
    board = start_board()
    ventilate_east(1)
    board.type_text("{end}iEva\r!")
    expect shows(board, "Not recorded: east needs another")

    ventilate_east(1)
    expect shows(board, "east INSPECT")
    board.type_text("iEva\r!")
    expect shows(board, "east open 0 inspected by Eva")

    send(["air east co 80"])
    expect shows(board, "east CLOSED 0 co 80 at east")
  })
}

test "a failed inspection counts with Caps Lock on" {
  at_the_demo(9h, () => {
    board = start_ready_board()
    press(board, "iEva\r!FLUIS\r")
    expect shows(board, "main-adit CLEARING") and logbook().contains("failed inspection by LUIS")
  })
}

test "a pass is refused if the air broke while its box was open" {
  at_the_demo(9h, () => {
    board = start_ready_board()
    press(board, "iLuis\r")
    send(["fan main stopped"])
    wait(1s)
    run_demo_fans(11)
    press(board, "!")
    expect shows(board, "main-adit INSPECT")
    expect logbook().lines().all(line => line.ends_with("is closed: fan main stopped."))
    expect shows(board, "Not recorded: main-adit has lost its air")

    press(board, "iLuis\r!")
    expect shows(board, "main-adit open")
  })
}

type Upset = nothing | other_fan | stop | unseen_stop | silence | bad_air | clock_set_back

test "a pass counts just if its tunnel has had air ever since i was pressed" {
  set_time_limit(120s)
  (upset, (typed, rest)) = (each(Upset.all), each(("i", "Luis\r!"), ("iLuis\r", "!")))
  stage = each(Stage.all)
  at_the_demo(9h, () => {
    board = start_board()
    if stage is not :closed {
      run_demo_fans(if stage is :clearing { 1 } else { 11 })
    }

    if stage is :open { press(board, "iEva\r!") }
    expect shows(board, "main-adit {stage.title}")

    press(board, typed)
    match upset {
      :nothing => {}
      :other_fan => send(["fan booster stopped"])
      :stop => send(["fan main stopped"])
      // It's over before the screen is drawn again.
      :unseen_stop => {
        now = Moment.from_ms(checkpoint().at)
        send_line("{now - 1ms} fan main stopped\n{now} fan main running")
      }
      :silence => wait(6s)
      :bad_air => send(["air main-adit co 99"])
      :clock_set_back => move_clock(-1h)
    }

    wait(1s)
    send(["air main-adit co 1"])
    run_demo_fans(11)
    press(board, rest)
    is_unbroken = stage is :clearing | :ready and upset is :nothing | :other_fan
    expect logbook().contains("passed inspection by Luis") == is_unbroken
    expect screen(board).contains("Not recorded") == not is_unbroken
  })
}
