// Who is caught, what a reader can do to account for them, and closing the muster.
import server/scenarios { HostProcess }
import ./helpers {
  blip, down, home, logbook, logged_during, press, rings, rings_during, roll_call, run_demo_fans,
  run_with_booster_stopped, screen, send, send_line, shows, start_board, with_crew_below,
}

with scenarios

// Bad air catches all three, and a minute later only Juan is missing.
fn lose_juan(board: HostProcess) {
  send(["air north-drive co 400"])
  expect shows(board, "MISSING (3): Juan Quispe, Pedro Choque, Rosa Mamani IN A SHUT TUNNEL")
  expect rings(board) == 1
  expect logbook().count("is closed: co 400 at north-drive.") == 3
  expect logbook().count("by co 400 at north-drive.") == 3

  run_demo_fans(60)
  send(["tag 101 at main-adit", "tag 102 at old-raise", "tag 103 out portal"])
  expect shows(board, "MISSING (1): Juan Quispe Fans:")
  expect rings_during(board, () => run_demo_fans(10)) == 2
}

test "bad air musters everyone downstream, and someone who's seen off the map stays missing" {
  with_crew_below(board => {
    lose_juan(board)
    expect roll_call(board)[4..12] == [
      "main-adit Rosa Mamani 101 Cóndor 08 Jan 09:01 08 Jan 16:00",
      "old-raise Juan Quispe 102 Cóndor 08 Jan 09:01 08 Jan 16:00 MISSING",
      "",
      "Muster: 1 missing",
      "Name Tag Caught at When Cause Status",
      "Juan Quispe 102 deep-stope 08 Jan 09:00 co 400 at north-drive MISSING, last place old-raise",
      "Pedro Choque 103 deep-stope 08 Jan 09:00 co 400 at north-drive out by portal, 08 Jan 09:01",
      "Rosa Mamani 101 north-drive 08 Jan 09:00 co 400 at north-drive seen at main-adit, 08 Jan 09:01",
    ]
  })
}

test "a sighting that's old, ahead, torn or by hand moves someone, and they stay missing" {
  with_crew_below(board => {
    run_with_booster_stopped(9)
    send_line("2027-01-08T08:59:50Z tag 102 at north-drive")
    send_line("2027-01-08T09:05:00Z tag 103 at north-drive")
    send_line("2027-01-08T09:00:09Z ta2027-01-08T09:00:10Z tag 102 at main-adit")
    expect shows(board, "main-adit Juan Quispe") and shows(board, "north-drive Pedro Choque")

    press(board, "{home}t103\r")
    expect shows(board, "main-adit Pedro Choque") and shows(board, "MISSING (2)")

    run_with_booster_stopped(9)
    send(["tag 102 at portal"])
    expect shows(board, "MISSING (1): Pedro Choque") and shows(board, "portal Juan Quispe")
  })
}

test "gas catches the missing again, and a changed reading or a move within it doesn't" {
  with_crew_below(board => {
    run_with_booster_stopped(1)
    press(board, "h!")
    expect rings_during(board, () => run_with_booster_stopped(18)) == 0

    send(["air deep-stope co 400"])
    expect rings_during(board, () => run_with_booster_stopped(1)) == 1
    for name in ["Juan Quispe", "Pedro Choque"] {
      expect logbook().lines().count(line => line.contains(name) and line.contains("co 400")) == 1
    }

    press(board, "h!")
    before = logbook()
    send(["air deep-stope co 450", "tag 102 at return-way"])
    expect rings_during(board, () => run_with_booster_stopped(6)) == 0 and logbook() == before

    caught = "deep-stope 08 Jan 09:00 fan booster stopped, co 400 at deep-stope"
    muster: List<Text> = [
      "Muster: 2 missing",
      "Name Tag Caught at When Cause Status",
      "Juan Quispe 102 {caught} MISSING, last place return-way",
      "Pedro Choque 103 {caught} MISSING, last place deep-stope",
      "",
    ]
    expect roll_call(board)[8..13] == muster
    board.signal(:kill)
    expect roll_call(start_board())[8..13] == muster and logbook() == before
  })
}

test "the muster outlasts a restart, and closes only by name and with nobody missing" {
  with_crew_below(first => {
    lose_juan(first)
    press(first, "cEva\r!")
    expect shows(first, "Not recorded: Juan Quispe is still missing.")
    press(first, "mxLuis\r!")
    expect logbook().contains("Juan Quispe (tag 102) is out, seen by Luis.")
    expect logbook().ends_with("Juan Quispe (tag 102) is accounted for: seen out by Luis.\n")
    expect rings_during(first, () => run_demo_fans(10)) == 0
    first.signal(:kill)

    board = start_board()
    press(board, "mCarlos\r\x1b")
    expect shows(board, "Muster: 0 missing") and screen(board).count("north-drive 09:01 ") == 3
    press(board, "cEva\r!")
    expect shows(board, "Muster: empty") and logbook().contains("The muster is closed by Eva")
    page = roll_call(board).join("\n")
    expect page.contains("1 below") and page.contains("Rosa") and not page.contains("Muster")
  })
}

test "a second stop of the same fan catches the missing again, and adds no cause to their rows" {
  with_crew_below(board => {
    blip("booster")
    press(board, "h!")
    expect rings_during(board, () => run_demo_fans(10)) == 0

    logged = logged_during(() => {
      expect rings_during(board, () => run_with_booster_stopped(1)) == 1
    })

    expect logged == [
      "deep-stope is closed: fan booster stopped.",
      "return-way is closed: fan booster stopped.",
      "Juan Quispe (tag 102) is missing, caught again at deep-stope by fan booster stopped.",
      "Pedro Choque (tag 103) is missing, caught again at deep-stope by fan booster stopped.",
    ]

    status = "deep-stope 08 Jan 09:00 fan booster stopped MISSING, last place deep-stope"
    expect roll_call(board)[10..13] == ["Juan Quispe 102 {status}", "Pedro Choque 103 {status}", ""]
  })
}

test "a move catches someone again only by a cause that the place they left doesn't have" {
  with_crew_below(board => {
    send(["air east-drive co 85"])
    run_with_booster_stopped(1)
    press(board, "h!")

    caught_again = "Juan Quispe (tag 102) is missing, caught again at"
    moves: List<(Text, List<Text>)> = [
      ("return-way", ["{caught_again} return-way by co 85 at east-drive."]),
      ("east-drive", []),
    ]
    for (place, lines) in moves {
      logged = logged_during(() => {
        send(["tag 102 at {place}"])
        expect rings_during(board, () => run_with_booster_stopped(1)) == lines.size
      })

      expect logged == lines
      if not lines.is_empty() { press(board, "h!") }
    }

    by_hand = logged_during(() => {
      expect rings_during(board, () => press(board, "{home}{down}{down}t102\r")) == 1
    })

    expect by_hand == [
      "Juan Quispe (tag 102) is below, at deep-stope.",
      "{caught_again} deep-stope by fan booster stopped.",
    ]

    expect roll_call(board)[10].contains("09:00 fan booster stopped, co 85 at east-drive MISSING")
  })
}

test "an empty muster can be closed" {
  with_crew_below(board => {
    press(board, "cEva\r")
    expect shows(board, `Empty the muster, as closed by "Eva"?`)

    closed = "The muster is closed by Eva, with nobody missing."
    expect logged_during(() => press(board, "!")) == [closed] and shows(board, closed)
  })
}
