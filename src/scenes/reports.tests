// Reports as they come: whole, refused, torn or late.
import server/scenarios { becomes_true, wait, write_file }
import ./helpers {
  at_the_demo, at_the_mine, logbook, logged_during, press, roll_call_page, run_demo_fans, screen,
  send, send_line, shows, start_board, start_open_board, with_crew_below,
}

with scenarios

test "it follows reports as they come, and closes a tunnel whose fan goes silent" {
  at_the_mine(() => {
    board = start_board()
    expect shows(board, "NO REPORTS: pit/reports.log: no such file")

    send(["fan east running", "tag 3 at east"])
    expect shows(board, "east CLEARING 1") and not screen(board).contains("NO REPORTS")
    wait(1m)
    expect shows(board, "east CLOSED 1 fan east silent")
  })
}

test "a refused report is shown until it's acknowledged" {
  at_the_mine(() => {
    board = start_board()
    send(["tag 3 at east", "nonsense", "tag 3 out window"])
    expect shows(board, "Warning 2: Report refused, as the map has no exit window")
    expect shows(board, "Tab list i inspected f failed t tag in x out r roll call a seen q quit")
    board.type_text("a!")
    expect becomes_true(1s, () => not screen(board).contains("Warning"))
  })
}

test "a new reports file takes nobody off the list" {
  at_the_mine(() => {
    send(["tag 3 at east"])
    board = start_board()
    write_file("pit/reports.log", "")
    send(["tag 1 at adit", "tag 2 at adit"])
    expect shows(board, "3 below") and shows(board, "reports.log was cut or replaced")
  })
}

test "bad air at the end of a torn line closes tunnels, and a safe reading there doesn't end it" {
  at_the_demo(9h - 20s, () => {
    board = start_open_board()
    for index, line in [
      "2027-01-08T09:00:00Z tag 102027-01-08T09:00:01Z air north-drive co 99",
      "2027-01-08T09:00:02Z ta2027-01-08T09:00:02Z air north-drive co 5",
    ] {
      send_line(line)
      expect shows(board, "Warning {index + 1}:") and shows(board, "0 below")
      expect ["north-drive", "deep-stope", "return-way"].all(name => shows(board, "{name} CLOSED"))
      expect shows(board, "main-adit open") and shows(board, "east-drive open")
    }
  })
}

test "a sighting at the end of a torn line counts, and an exit there doesn't" {
  at_the_demo(9h - 20s, () => {
    board = start_open_board()
    for index, line in [
      "2027-01-08T09:00:00Z fan east runn2027-01-08T09:00:01Z tag 103 at deep-stope",
      "2027-01-08T09:02027-01-08T09:00:02Z tag 103 out portal",
    ] {
      send_line(line)
      expect shows(board, "Warning {index + 1}:") and shows(board, "east stopped")
      expect shows(board, "east-drive CLOSED") and shows(board, "return-way CLOSED")
      expect shows(board, "3 of 5 open") and shows(board, "deep-stope Pedro Choque")
    }
  })
}

test "a portal's report that arrives late moves the start of a shift back" {
  at_the_demo(15h, () => {
    board = start_board()
    send_line("2027-01-08T08:00:00Z tag 101 at deep-stope")
    send_line("2027-01-08T06:00:00Z tag 101 at portal")
    expect shows(board, "deep-stope Rosa Mamani 101 Cóndor 08:00 14:00 OVERDUE")
    expect shows(board, "OVERDUE: Cóndor (1)")

    expect roll_call_page(board)
      .contains("deep-stope  Rosa Mamani  101  Cóndor  08 Jan 08:00  08 Jan 14:00  OVERDUE")
  })
}

test "a late report doesn't move a shift back past the last exit, even after a restart" {
  at_the_demo(15h, () => {
    send_line("2027-01-08T01:00:00Z tag 102 at portal")
    send_line("2027-01-08T05:00:00Z tag 102 out portal")
    send_line("2027-01-08T10:00:00Z tag 102 at north-drive")
    start_board().signal(:kill)

    board = start_board()
    send_line("2027-01-08T04:00:00Z tag 102 at main-adit")
    send_line("2027-01-08T05:00:00Z tag 102 at portal")
    run_demo_fans(1)
    expect shows(board, "north-drive Juan Quispe 102 Cóndor 10:00 18:00")

    send_line("2027-01-08T09:30:00Z tag 102 at portal")
    expect shows(board, "north-drive Juan Quispe 102 Cóndor 10:00 17:30")
    expect not screen(board).contains("OVERDUE")
  })
}

test "marking the warnings as seen clears one that came while the box was open" {
  with_crew_below(board => {
    send_line("nonsense")
    expect shows(board, "Warning 1")
    press(board, "a")
    send(["tag 999 out portal"])
    expect shows(board, "Warning 2")
    press(board, "!")
    expect not screen(board).contains("Warning")
    expect logbook().contains("nonsense") and logbook().contains("tag 999 out portal")
    expect not roll_call_page(board).contains("MAY BE INCOMPLETE")
  })
}

test "a safe reading of 500 characters is safe, and one of 501 is cut, and so is bad" {
  with_crew_below(board => {
    send(["air east-drive co {"0".repeat(499)}2"])
    run_demo_fans(1)
    expect shows(board, "5 of 5 open")

    logged = logged_during(() => {
      send(["air east-drive co {"0".repeat(500)}2"])
      run_demo_fans(1)
    })

    cause = "co {"0".repeat(200)}…{"0".repeat(199)}2 at east-drive"
    expect logged == ["east-drive is closed: {cause}.", "return-way is closed: {cause}."]
    expect shows(board, "east-drive CLOSED") and shows(board, "return-way CLOSED")
    expect not screen(board).contains("Warning")
  })
}
