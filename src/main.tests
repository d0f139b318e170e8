// These tests run the real main on a simulated machine, so waiting takes no time.
import extra/tui
import server/scenarios {
  HostProcess, becomes_true, checkpoint, move_clock, power_loss, read_file, run_command,
  set_disk_fault, start_command, wait, write_file,
}
import ./samples { at, sample_map }
import ./wording { Stage }

with scenarios

const ctrl_c = "\x03"
const ctrl_z = "\x1a"
const demo_map: [u8] = embed "../demo/mine.json"

fn at_the_mine(scene: fn()) {
  scenarios.run(main, autostart: false, files: [("pit/mine.json", sample_map)], scene)
}

// On the demo's map, from this time of day on 2027-01-08.
fn at_the_demo(time_of_day: Duration, scene: fn()) {
  scenarios.run(main, autostart: false, files: [("pit/mine.json", demo_map)], () => {
    move_clock(at(time_of_day - 6h) - Moment.from_ms(checkpoint().at))
    scene()
  })
}

// The words on the screen, with one space between them.
fn screen(board: HostProcess) -> Text {
  var pane = tui.Pane.new(80, 24, 0)
  _ = pane.push(board.terminal_output().bytes)
  pane.frame(0).text().words().list().join(" ")
}

fn shows(board: HostProcess, text: Str) -> Bool {
  becomes_true(2s, () => screen(board).contains(text))
}

fn start_board() -> HostProcess {
  board = start_command("pit", has_terminal: true)
  expect shows(board, "Fans:")
  board
}

// Types the keys, and lets the board finish with them.
fn press(board: HostProcess, keys: Str) {
  board.type_text(keys)
  wait(100ms)
}

// Whether it has given the terminal back to the shell, as it does to quit or to be suspended.
fn has_left_screen(board: HostProcess) -> Bool { board.terminal_output().contains("\x1b[?1049l") }

fn logbook() -> Text { read_file("pit/logbook.txt") else "" }

fn send_line(line: Str) {
  write_file("pit/reports.log", concat([read_file("pit/reports.log") else "", line, "\n"]))
}

// Adds reports to the file, dated now.
fn send(reports: [Str]) {
  now = Moment.from_ms(checkpoint().at)
  send_line(reports.map(words => "{now} {words}").join("\n"))
}

// The east fan reports every half minute.
fn ventilate_east(minutes: Int) {
  for _ in 0..minutes * 2 {
    send(["fan east running"])
    wait(30s)
  }
}

fn run_demo_fans(seconds: Int) {
  for _ in 0..seconds {
    send(["fan main running", "fan booster running", "fan east running"])
    wait(1s)
  }
}

// On the demo's map, main-adit is selected and ready for its inspection.
fn start_ready_board() -> HostProcess {
  board = start_board()
  run_demo_fans(11)
  expect shows(board, "main-adit INSPECT")
  board
}

// On the demo's map, every tunnel is open, after 22 seconds.
fn start_open_board() -> HostProcess {
  board = start_board()
  run_demo_fans(22)
  press(board, "iEva\r!\x1b[B".repeat(5))
  expect shows(board, "5 of 5 open")
  board
}

// Saves a roll call, and returns its lines with one space between their words.
fn roll_call(board: HostProcess) -> List<Text> {
  press(board, "r")
  name = screen(board).words().first_where(word => word.starts_with("roll-call-")) else ""
  page = read_file("pit/{name.trim_suffix(".")}") else panic("no roll call was saved")
  page.lines().map(line => line.words().list().join(" "))
}

test "it shows the map's tunnels until it's told to stop" {
  (key, exit_code) = each(("q", 0), (ctrl_c, 130))
  at_the_mine(() => {
    board = start_board()
    expect shows(board, "stope")
    board.type_text(key)
    expect board.wait_for_exit(1s) == exit_code
  })
}

test "it says why it can't start" {
  at_the_mine(() => {
    expect run_command("pit").stderr.contains("can't use the terminal")
    expect run_command("elsewhere").stderr.contains("no such file or folder")

    write_file("pit/mine.json", sample_map.replace("portal", "adit"))
    refused = run_command("pit")
    expect refused.exit_code == 1
    expect refused.stderr == "mineboard: mine.json: the place adit is listed twice\n"
  })
}

test "it follows reports as they come, and closes a tunnel whose fan goes silent" {
  at_the_mine(() => {
    board = start_board()
    expect shows(board, "NO REPORTS: pit/reports.log: no such file")

    send(["fan east running", "tag 3 at east"])
    expect shows(board, "east CLEARING 1") and not screen(board).contains("NO REPORTS")
    wait(1m)
    expect shows(board, "east CLOSED 1 fan east silent")
  })
}

test "a refused report is shown until it's acknowledged" {
  at_the_mine(() => {
    board = start_board()
    send(["tag 3 at east", "nonsense", "tag 3 out window"])
    expect shows(board, "Warning 2: Report refused, as the map has no exit window")
    expect shows(board, "Tab list i inspected f failed t tag in x out r roll call a seen q quit")
    board.type_text("a!")
    expect becomes_true(1s, () => not screen(board).contains("Warning"))
  })
}

test "a new reports file takes nobody off the list" {
  at_the_mine(() => {
    send(["tag 3 at east"])
    board = start_board()
    write_file("pit/reports.log", "")
    send(["tag 1 at adit", "tag 2 at adit"])
    expect shows(board, "3 below") and shows(board, "reports.log was cut or replaced")
  })
}

test "after a restart, a timer goes on only if the fan kept reporting" {
  is_unbroken = each(true, false)
  at_the_mine(() => {
    board = start_board()
    send(["fan east running", "tag 3 at east"])
    expect shows(board, "east CLEARING")
    board.signal(:kill)

    ventilate_east(1)
    if not is_unbroken { wait(31s) }
    ventilate_east(1)
    wait(1s)
    expect shows(start_board(), if is_unbroken { "east INSPECT 1" } else { "east CLEARING 1" })
  })
}

test "a power cut that takes the reports with it loses nobody" {
  at_the_mine(() => {
    send(["tag 3 at east"])
    expect shows(start_board(), "1 below")
    power_loss()
    write_file("pit/reports.log", "")
    expect shows(start_board(), "east Inés")
  })
}

test "a damaged board is refused and left alone" {
  at_the_mine(() => {
    write_file("pit/board.json", "[")
    expect run_command("pit", has_terminal: true).exit_code == 1
    expect run_command("pit").stderr.contains("board.json is damaged")
    expect read_file("pit/board.json") == "["
  })
}

test "two boards can't share a folder" {
  at_the_mine(() => {
    _ = start_board()
    expect run_command("pit").stderr == "mineboard: another board is using that folder\n"
  })
}

test "it carries on with a full disk, and saves later or prints the roll" {
  is_mended = each(true, false)
  at_the_mine(() => {
    send(["tag 3 at east"])
    set_disk_fault(:full)
    board = start_board()
    expect shows(board, "NOT SAVED") and shows(board, "east Inés")

    if is_mended { set_disk_fault(:ok) }
    wait(1s)
    expect screen(board).contains("NOT SAVED") == not is_mended
    board.type_text("q!")
    expect board.wait_for_exit(1s) == if is_mended { 0 } else { 1 }
    expect board.terminal_output().contains("Roll call for") == not is_mended
  })
}

test "the first screen after a restart doesn't show a tunnel as it was before" {
  at_the_mine(() => {
    board = start_board()
    ventilate_east(3)
    board.type_text("\x1b[FiEva\r!")
    expect shows(board, "east open")
    board.signal(:kill)

    send(["fan east stopped"])
    restarted = start_board()
    expect shows(restarted, "east CLOSED")
    expect not restarted.terminal_output().contains("Eva")
  })
}

test "what the disk had refused is saved on the way out, even at a signal" {
  is_signaled = each(true, false)
  at_the_mine(() => {
    board = start_board()
    set_disk_fault(:full)
    board.type_text("t3\r")
    expect shows(board, "NOT SAVED")

    set_disk_fault(:ok)
    if is_signaled { board.signal(:term) } else { board.type_text("q!") }
    expect board.wait_for_exit(1s) == if is_signaled { 143 } else { 0 }
    expect shows(start_board(), "adit Inés")
  })
}

test "a tunnel reopens after its period and an inspection" {
  at_the_mine(() => {
    board = start_board()
    ventilate_east(1)
    board.type_text("\x1b[FiEva\r!")  // End selects the last tunnel.
    expect shows(board, "Not recorded: east needs another")

    ventilate_east(1)
    expect shows(board, "east INSPECT")
    board.type_text("iEva\r!")
    expect shows(board, "east open 0 inspected by Eva")

    send(["air east co 80"])
    expect shows(board, "east CLOSED 0 co 80 at east")
  })
}

test "r saves a roll call, or says that it couldn't" {
  at_the_mine(() => {
    board = start_board()
    board.type_text("r")
    expect shows(board, "Saved roll-call-20270301-")

    set_disk_fault(:full)
    board.type_text("r")
    expect shows(board, "Roll call not saved")
  })
}

test "a name that's typed after a wrong key opens no tunnel" {
  at_the_demo(9h, () => {
    board = start_ready_board()
    press(board, "FLuis\r")
    expect shows(board, "main-adit CLEARING") and logbook().contains("failed inspection by Luis")

    run_demo_fans(11)
    press(board, "gLuis\rMayta\r")
    expect shows(board, `Open main-adit, as inspected by "s"?`)
    press(board, "\x1b")
    expect shows(board, "main-adit INSPECT") and not logbook().contains("passed")

    press(board, "iLuis\r!")
    expect shows(board, "main-adit open 0 inspected by Luis, 08 Jan 09:00")
  })
}

test "a name that's typed after a wrong key takes nobody off the list" {
  at_the_demo(9h, () => {
    send(["tag 101 at portal"])
    board = start_board()
    press(board, "Máximo\r")
    expect shows(board, "Nobody who is below is selected.")
    press(board, "\x1b")
    expect shows(board, "Muster: empty")
    press(board, "Máximo\r")
    expect shows(board, `Take Rosa Mamani (tag 101) off the list`) and shows(board, `"imo"?`)
    press(board, "\x1b")
    expect shows(board, "portal Rosa Mamani") and logbook() == ""

    press(board, "XLuis\r!")
    expect shows(board, "0 below")
    expect logbook().ends_with("Rosa Mamani (tag 101) is out, seen by Luis.\n")
  })
}

test "a name that's typed after a wrong key neither clears a warning nor ends the watch" {
  at_the_demo(9h, () => {
    send(["tag 101 at portal", "nonsense"])
    board = start_board()
    press(board, "Ana\r\x1b")
    expect shows(board, "Warning 1")
    press(board, "a!")
    expect not screen(board).contains("Warning")

    press(board, "Roque Mayta\r\x1b")
    expect board.exit_code() is none
    press(board, "q!")
    expect board.wait_for_exit(1s) == 0
  })
}

test "a failed inspection counts with Caps Lock on" {
  at_the_demo(9h, () => {
    board = start_ready_board()
    press(board, "iEva\r!FLUIS\r")
    expect shows(board, "main-adit CLEARING") and logbook().contains("failed inspection by LUIS")
  })
}

test "with someone below, Ctrl-Z does nothing, and Ctrl-C asks" {
  at_the_demo(9h, () => {
    send(["tag 101 at portal"])
    board = start_board()
    press(board, ctrl_z)
    expect not has_left_screen(board)
    press(board, "t{ctrl_c}")
    expect shows(board, "Quit with 1 still below?")
    press(board, "!")
    expect board.wait_for_exit(1s) == 0
  })
}

test "with nobody below, Ctrl-Z suspends the board" {
  at_the_mine(() => {
    board = start_board()
    press(board, ctrl_z)
    expect has_left_screen(board)
  })
}

test "no control key ends the watch, whatever is open, and even right after Esc" {
  set_time_limit(120s)
  opening = each("", "i", "f", "t", "x", "s", "w", "c", "iEva\r", "xEva\r", "cEva\r", "a", "q")
    + each("", "\x1b")
  at_the_mine(() => {
    send(["tag 3 at east", "nonsense"])
    board = start_board()
    for code in 0..32 {
      press(board, "{opening}{Char(u8(code))}")
      for _ in 0..2 { press(board, "\x1b") }
    }

    expect board.exit_code() is none and not has_left_screen(board)
  })
}

test "a pass is refused if the air broke while its box was open" {
  at_the_demo(9h, () => {
    board = start_ready_board()
    press(board, "iLuis\r")
    send(["fan main stopped"])
    wait(1s)
    run_demo_fans(11)
    press(board, "!")
    expect shows(board, "main-adit INSPECT")
    expect logbook().lines().all(line => line.ends_with("is closed: fan main stopped."))
    expect shows(board, "Not recorded: main-adit has lost its air")

    press(board, "iLuis\r!")
    expect shows(board, "main-adit open")
  })
}

type Upset = nothing | other_fan | stop | unseen_stop | silence | bad_air | clock_set_back

test "a pass counts just if its tunnel has had air ever since i was pressed" {
  set_time_limit(120s)
  (upset, (typed, rest)) = (each(Upset.all), each(("i", "Luis\r!"), ("iLuis\r", "!")))
  stage = each(Stage.all)
  at_the_demo(9h, () => {
    board = start_board()
    if stage is not :closed {
      run_demo_fans(if stage is :clearing { 1 } else { 11 })
    }

    if stage is :open { press(board, "iEva\r!") }
    expect shows(board, "main-adit {stage.title}")

    press(board, typed)
    match upset {
      :nothing => {}
      :other_fan => send(["fan booster stopped"])
      :stop => send(["fan main stopped"])
      // It's over before the screen is drawn again.
      :unseen_stop => {
        now = Moment.from_ms(checkpoint().at)
        send_line("{now - 1ms} fan main stopped\n{now} fan main running")
      }
      :silence => wait(6s)
      :bad_air => send(["air main-adit co 99"])
      :clock_set_back => move_clock(-1h)
    }

    wait(1s)
    send(["air main-adit co 1"])
    run_demo_fans(11)
    press(board, rest)
    is_unbroken = stage is :clearing | :ready and upset is :nothing | :other_fan
    expect logbook().contains("passed inspection by Luis") == is_unbroken
    expect screen(board).contains("Not recorded") == not is_unbroken
  })
}

test "bad air at the end of a torn line closes tunnels, and a safe reading there doesn't end it" {
  at_the_demo(9h - 20s, () => {
    board = start_open_board()
    for index, line in [
      "2027-01-08T09:00:00Z tag 102027-01-08T09:00:01Z air north-drive co 99",
      "2027-01-08T09:00:02Z ta2027-01-08T09:00:02Z air north-drive co 5",
    ] {
      send_line(line)
      expect shows(board, "Warning {index + 1}:") and shows(board, "0 below")
      expect ["north-drive", "deep-stope", "return-way"].all(name => shows(board, "{name} CLOSED"))
      expect shows(board, "main-adit open") and shows(board, "east-drive open")
    }
  })
}

test "a sighting at the end of a torn line counts, and an exit there doesn't" {
  at_the_demo(9h - 20s, () => {
    board = start_open_board()
    for index, line in [
      "2027-01-08T09:00:00Z fan east runn2027-01-08T09:00:01Z tag 103 at deep-stope",
      "2027-01-08T09:02027-01-08T09:00:02Z tag 103 out portal",
    ] {
      send_line(line)
      expect shows(board, "Warning {index + 1}:") and shows(board, "east stopped")
      expect shows(board, "east-drive CLOSED") and shows(board, "return-way CLOSED")
      expect shows(board, "3 of 5 open") and shows(board, "deep-stope Pedro Choque")
    }
  })
}

test "a portal's report that arrives late moves the start of a shift back" {
  at_the_demo(15h, () => {
    board = start_board()
    send_line("2027-01-08T08:00:00Z tag 101 at deep-stope")
    send_line("2027-01-08T06:00:00Z tag 101 at portal")
    expect shows(board, "deep-stope Rosa Mamani 101 Cóndor 08:00 14:00 OVERDUE")
    expect shows(board, "OVERDUE: Cóndor (1)")

    press(board, "r")
    name = screen(board).words().first_where(word => word.starts_with("roll-call-")) else ""
    page = read_file("pit/{name.trim_suffix(".")}") else ""
    expect page.contains(
      "deep-stope  Rosa Mamani  101  Cóndor  08 Jan 08:00  08 Jan 14:00  OVERDUE"
    )
  })
}

test "a late report doesn't move a shift back past the last exit, even after a restart" {
  at_the_demo(15h, () => {
    send_line("2027-01-08T01:00:00Z tag 102 at portal")
    send_line("2027-01-08T05:00:00Z tag 102 out portal")
    send_line("2027-01-08T10:00:00Z tag 102 at north-drive")
    start_board().signal(:kill)

    board = start_board()
    send_line("2027-01-08T04:00:00Z tag 102 at main-adit")
    send_line("2027-01-08T05:00:00Z tag 102 at portal")
    run_demo_fans(1)
    expect shows(board, "north-drive Juan Quispe 102 Cóndor 10:00 18:00")

    send_line("2027-01-08T09:30:00Z tag 102 at portal")
    expect shows(board, "north-drive Juan Quispe 102 Cóndor 10:00 17:30")
    expect not screen(board).contains("OVERDUE")
  })
}

// Every tunnel is open, and it's just after 09:00. Since 08:00, Rosa has been at north-drive, and
// Juan and Pedro at deep-stope.
fn with_crew_below(scene: fn(HostProcess)) {
  at_the_demo(9h - 22s, () => {
    board = start_open_board()
    for words in ["101 at north-drive", "102 at deep-stope", "103 at deep-stope"] {
      send_line("2027-01-08T08:00:00Z tag {words}")
    }

    run_demo_fans(1)
    scene(board)
  })
}

fn run_with_booster_stopped(seconds: Int) {
  for _ in 0..seconds {
    send(["fan main running", "fan booster stopped", "fan east running"])
    wait(1s)
  }
}

fn rings(board: HostProcess) -> Int { board.terminal_output().count("\x07") }

fn rings_during(board: HostProcess, action: fn()) -> Int {
  before = rings(board)
  action()
  rings(board) - before
}

// Bad air catches all three, and a minute later only Juan is missing.
fn lose_juan(board: HostProcess) {
  send(["air north-drive co 400"])
  expect shows(board, "MISSING (3): Juan Quispe, Pedro Choque, Rosa Mamani IN A SHUT TUNNEL")
  expect rings(board) == 1
  expect logbook().count("is closed: co 400 at north-drive.") == 3
  expect logbook().count("by co 400 at north-drive.") == 3

  run_demo_fans(60)
  send(["tag 101 at main-adit", "tag 102 at old-raise", "tag 103 out portal"])
  expect shows(board, "MISSING (1): Juan Quispe Fans:")
  expect rings_during(board, () => run_demo_fans(10)) == 2
}

test "bad air musters everyone downstream, and someone who's seen off the map stays missing" {
  with_crew_below(board => {
    lose_juan(board)
    expect roll_call(board)[4..12] == [
      "main-adit Rosa Mamani 101 Cóndor 08 Jan 09:01 08 Jan 16:00",
      "old-raise Juan Quispe 102 Cóndor 08 Jan 09:01 08 Jan 16:00 MISSING",
      "",
      "Muster: 1 missing",
      "Name Tag Caught at When Cause Status",
      "Juan Quispe 102 deep-stope 08 Jan 09:00 co 400 at north-drive MISSING, last place old-raise",
      "Pedro Choque 103 deep-stope 08 Jan 09:00 co 400 at north-drive out by portal, 08 Jan 09:01",
      "Rosa Mamani 101 north-drive 08 Jan 09:00 co 400 at north-drive seen at main-adit, 08 Jan 09:01",
    ]
  })
}

test "a second's stop among the waiting reports catches, and an inspection accounts for nobody" {
  with_crew_below(stopped => {
    stopped.signal(:kill)
    run_demo_fans(2)
    run_with_booster_stopped(1)
    run_demo_fans(4)
    board = start_board()
    expect shows(board, "MISSING (2): Juan Quispe, Pedro Choque")
    expect roll_call(board)
        .count(line => line.contains("deep-stope 08 Jan 09:00 fan booster stopped"))
      == 2

    run_demo_fans(25)
    press(board, "\x1b[B\x1b[BiEva\r!")
    expect shows(board, "deep-stope open") and shows(board, "MISSING (2)")
    send(["tag 102 at deep-stope"])
    expect shows(board, "MISSING (1): Pedro Choque") and not logbook().contains("Rosa")
  })
}

test "a sighting that's old, ahead, torn or by hand moves someone, and they stay missing" {
  with_crew_below(board => {
    run_with_booster_stopped(9)
    send_line("2027-01-08T08:59:50Z tag 102 at north-drive")
    send_line("2027-01-08T09:05:00Z tag 103 at north-drive")
    send_line("2027-01-08T09:00:09Z ta2027-01-08T09:00:10Z tag 102 at main-adit")
    expect shows(board, "main-adit Juan Quispe") and shows(board, "north-drive Pedro Choque")

    press(board, "\x1b[Ht103\r")
    expect shows(board, "main-adit Pedro Choque") and shows(board, "MISSING (2)")

    run_with_booster_stopped(9)
    send(["tag 102 at portal"])
    expect shows(board, "MISSING (1): Pedro Choque") and shows(board, "portal Juan Quispe")
  })
}

test "the muster outlasts a restart, and closes only by name and with nobody missing" {
  with_crew_below(first => {
    lose_juan(first)
    press(first, "cEva\r!")
    expect shows(first, "Not recorded: Juan Quispe is still missing.")
    press(first, "mxLuis\r!")
    expect logbook().contains("Juan Quispe (tag 102) is out, seen by Luis.")
    expect logbook().ends_with("Juan Quispe (tag 102) is accounted for: seen out by Luis.\n")
    expect rings_during(first, () => run_demo_fans(10)) == 0
    first.signal(:kill)

    board = start_board()
    press(board, "mCarlos\r\x1b")
    expect shows(board, "Muster: 0 missing") and screen(board).count("north-drive 09:01 ") == 3
    press(board, "cEva\r!")
    expect shows(board, "Muster: empty") and logbook().contains("The muster is closed by Eva")
    page = roll_call(board).join("\n")
    expect page.contains("1 below") and page.contains("Rosa") and not page.contains("Muster")
  })
}

test "a named person's word accounts for someone once the air is back, until they're caught again" {
  with_crew_below(board => {
    run_with_booster_stopped(1)
    press(board, "\t\x1b[BsLuis\r!")
    expect shows(board, "Not recorded: Juan Quispe (tag 102) was last seen at deep-stope")

    run_demo_fans(1)
    press(board, "Samuel\r\x1b")
    expect shows(board, "MISSING (2)")
    press(board, "SLuis\r!")
    expect shows(board, "MISSING (1): Pedro Choque") and shows(board, "deep-stope Juan Quispe")

    send(["tag 101 at deep-stope"])
    expect shows(board, "MISSING (1): Pedro Choque IN A SHUT TUNNEL: deep-stope (3)")

    run_with_booster_stopped(1)
    press(board, "m")
    caught = "09:00 deep-stope fan booster stopped"
    expect screen(board)
      .replace("│", "")
      .contains(
        [
          "Pedro Choque {caught} MISSING at deep-stope",
          "Juan Quispe {caught} MISSING at deep-stope",
          "Rosa Mamani {caught} MISSING at deep-stope",
          "Juan Quispe {caught} 09:00 safe, says Luis",
        ].join("  ")
      )
  })
}

test "the bell rings at once and every 5 seconds, even with a form or a box open" {
  keys = each("", "i", "q")
  with_crew_below(board => {
    press(board, keys)
    expect rings(board) == 0
    for second in 0..11 {
      expect rings_during(board, () => run_with_booster_stopped(1))
        == if second % 5 == 0 { 1 } else { 0 }
    }
  })
}

test "h hushes just the alarms that stood when it was pressed, until a restart" {
  with_crew_below(board => {
    run_with_booster_stopped(1)
    press(board, "Hugo\r\x1b")
    expect rings_during(board, () => run_with_booster_stopped(5)) == 1

    press(board, "h")
    send(["tag 101 at return-way"])
    expect rings_during(board, () => run_with_booster_stopped(1)) == 1
    press(board, "!")
    expect rings_during(board, () => run_with_booster_stopped(5)) == 1
    expect logbook().ends_with("hushed for Juan Quispe (tag 102), Pedro Choque (tag 103).\n")

    press(board, "h!")
    expect rings_during(board, () => run_with_booster_stopped(10)) == 0
    expect shows(board, "MISSING (3): Juan Quispe, Pedro Choque, Rosa Mamani")
    expect logbook().ends_with("The bell is hushed for Rosa Mamani (tag 101).\n")

    board.signal(:kill)
    restarted = start_board()
    wait(100ms)
    expect rings(restarted) == 1
  })
}

test "someone who is overdue rings the bell, and again when they're caught, until they come out" {
  with_crew_below(board => {
    send(["tag 201 at east-drive"])
    expect rings_during(board, () => run_demo_fans(91)) == 1
    press(board, "mh!")
    expect shows(board, "OVERDUE: Puma (1)") and shows(board, "Muster: empty")
    expect rings_during(board, () => run_demo_fans(6)) == 0

    for _ in 0..7 {
      send(["fan main running", "fan booster running"])
      wait(1s)
    }

    expect shows(board, "east-drive fan east silent MISSING") and rings(board) == 2
    send(["tag 201 out ladderway"])
    expect rings_during(board, () => run_demo_fans(10)) == 0
    expect shows(board, "Inés Condori 09:01 east-drive fan east silent 09:01 out by ladderway")
  })
}

test "with a full disk s is refused, but h works, and a catch is kept for when it's mended" {
  with_crew_below(board => {
    run_with_booster_stopped(1)
    run_demo_fans(1)
    set_disk_fault(:full)
    press(board, "msLuis\r!")
    expect shows(board, "Not recorded") and shows(board, "MISSING (2)")
    press(board, "h!")
    expect rings_during(board, () => run_demo_fans(6)) == 0

    send(["air north-drive co 99"])
    expect rings_during(board, () => run_demo_fans(1)) == 1
    set_disk_fault(:ok)
    run_demo_fans(1)
    expect logbook().contains("Rosa Mamani (tag 101) is missing, caught at north-drive by co 99")
    expect logbook().contains("hushed") and not logbook().contains("Luis")

    board.signal(:kill)
    expect shows(start_board(), "MISSING (3)")
  })
}

// The fan is stopped for a second.
fn blip(fan: Str) {
  send(["fan {fan} stopped"])
  wait(1s)
  run_demo_fans(1)
}

fn is_ringing(board: HostProcess) -> Bool { rings_during(board, () => run_demo_fans(6)) > 0 }

test "w accounts for a crew that a blip caught, who stay below and on the muster" {
  with_crew_below(board => {
    blip("main")
    before = logbook().lines().size
    press(board, "\t\x1b[FwLuis\r")
    expect shows(board, "MISSING (3)") and shows(board, "Account for 3 of the crew Cóndor")
    expect shows(board, `"Luis"?`) and shows(board, "│ Rosa Mamani, Juan Quispe, Pedro Choque │")

    press(board, "!")
    expect not is_ringing(board) and logbook().lines().size == before + 3
    expect logbook().contains("Juan Quispe (tag 102) is accounted for: safe, says Luis.\n")
    expect shows(board, "3 below") and shows(board, "SHUT TUNNEL: north-drive (1), deep-stope (2)")
    expect roll_call(board).count(line => line.ends_with("safe, says Luis, 08 Jan 09:00")) == 3
    board.signal(:kill)

    restarted = start_board()
    press(restarted, "m")
    expect shows(restarted, "Muster: 0 missing")
    expect screen(restarted).count("09:00 safe, says Luis") == 3
  })
}

test "w works from a member who isn't missing, even after a restart, until nobody is left" {
  is_restarted = each(false, true)
  with_crew_below(first => {
    blip("booster")
    if is_restarted { first.signal(:kill) }
    board = if is_restarted { start_board() } else { first }
    press(board, "WEva\r!m")
    expect screen(board).count("safe, says Eva") == 2 and not screen(board).contains("Rosa")

    before = logbook()
    press(board, "mWEva\r!")
    expect shows(board, "Not recorded: nobody in the crew Cóndor") and logbook() == before
  })
}

test "w leaves other crews and other unknown tags missing" {
  with_crew_below(board => {
    for tag in [201, 998, 999] { send_line("2027-01-08T08:59:50Z tag {tag} at deep-stope") }
    blip("booster")
    expect shows(board, "MISSING (5)")
    press(board, "\t\x1b[B\x1b[BwLuis\r!")
    expect shows(board, "MISSING (3): Inés Condori, Unknown tag 998, Unknown tag 999")
    press(board, "\x1b[B\x1b[BwLuis\r!")
    expect shows(board, "MISSING (2): Inés Condori, Unknown tag 999") and is_ringing(board)
  })
}

test "someone who comes out while w's box is open keeps that account" {
  with_crew_below(board => {
    blip("main")
    press(board, "mwLuis\r")
    send(["tag 103 out portal"])
    expect shows(board, "Account for 2 of the crew")
      and shows(board, "│ Rosa Mamani, Juan Quispe │")
    press(board, "!")
    expect shows(board, "Pedro Choque 09:00 deep-stope fan main stopped 09:00 out by portal")
    expect shows(board, "Muster: 0 missing") and screen(board).count("safe, says Luis") == 2
    expect logbook().count("Pedro Choque (tag 103) is accounted for") == 1
  })
}

test "someone who is caught while w's form is open stays missing until another w" {
  with_crew_below(board => {
    blip("booster")
    press(board, "\t\x1b[Bw")
    send(["tag 101 at east-drive"])
    blip("east")
    press(board, "Luis\r!")
    expect shows(board, "MISSING (1): Rosa Mamani") and is_ringing(board)
    press(board, "wLuis\r!")
    expect logbook().ends_with("Rosa Mamani (tag 101) is accounted for: safe, says Luis.\n")
    expect logbook().count("safe, says Luis") == 3 and not is_ringing(board)
  })
}

test "neither a stray name nor w with a full disk accounts for a crew, even once it's mended" {
  with_crew_below(board => {
    blip("booster")
    before = logbook()
    press(board, "\t\x1b[BWalter\r\x1b")
    expect shows(board, "MISSING (2)") and logbook() == before

    set_disk_fault(:full)
    press(board, "wLuis\r!")
    expect shows(board, "Not recorded: pit/logbook.txt") and shows(board, "MISSING (2)")
    set_disk_fault(:ok)
    expect is_ringing(board) and shows(board, "MISSING (2)") and logbook() == before
  })
}

test "gas catches the missing again, and a changed reading or a move within it doesn't" {
  with_crew_below(board => {
    run_with_booster_stopped(1)
    press(board, "h!")
    expect rings_during(board, () => run_with_booster_stopped(18)) == 0

    send(["air deep-stope co 400"])
    expect rings_during(board, () => run_with_booster_stopped(1)) == 1
    for name in ["Juan Quispe", "Pedro Choque"] {
      expect logbook().lines().count(line => line.contains(name) and line.contains("co 400")) == 1
    }

    press(board, "h!")
    before = logbook()
    send(["air deep-stope co 450", "tag 102 at return-way"])
    expect rings_during(board, () => run_with_booster_stopped(6)) == 0 and logbook() == before

    caught = "deep-stope 08 Jan 09:00 fan booster stopped, co 400 at deep-stope"
    muster: List<Text> = [
      "Muster: 2 missing",
      "Name Tag Caught at When Cause Status",
      "Juan Quispe 102 {caught} MISSING, last place return-way",
      "Pedro Choque 103 {caught} MISSING, last place deep-stope",
      "",
    ]
    expect roll_call(board)[8..13] == muster
    board.signal(:kill)
    expect roll_call(start_board())[8..13] == muster and logbook() == before
  })
}

test "a word that was begun before gas came and went is refused, and a fresh one counts" {
  (key, left) = each(("w", "Muster: 0 missing"), ("s", "MISSING (1): Pedro Choque"))
  with_crew_below(board => {
    blip("booster")
    run_demo_fans(3)
    press(board, "\t\x1b[B{key}")
    for reading in [400, 2] {
      send(["air deep-stope co {reading}"])
      run_demo_fans(1)
    }

    press(board, "Luis\r!")
    expect shows(board, "Not recorded") and shows(board, "MISSING (2)")
    expect not logbook().contains("Luis")
    press(board, "{key}Luis\r!m")
    expect shows(board, left)
  })
}

test "an s that's pressed before someone is caught doesn't account for them" {
  with_crew_below(board => {
    press(board, "\t\x1b[Bs")
    blip("booster")
    press(board, "Luis\r!")
    expect shows(board, "Not recorded") and shows(board, "MISSING (2)")
  })
}

test "neither w nor a sighting from between two blips accounts for someone whom both caught" {
  with_crew_below(board => {
    blip("main")
    run_demo_fans(2)
    press(board, "\t\x1b[Bw")
    run_demo_fans(5)
    blip("booster")
    run_demo_fans(1)
    press(board, "Luis\r!")
    expect shows(board, "MISSING (2): Juan Quispe, Pedro Choque")
    expect logbook().ends_with("Rosa Mamani (tag 101) is accounted for: safe, says Luis.\n")

    run_demo_fans(2)
    send_line("2027-01-08T09:00:08Z tag 103 at portal")
    expect shows(board, "portal Pedro Choque") and shows(board, "MISSING (2)")
    run_demo_fans(1)
    send(["tag 103 at portal"])
    expect shows(board, "MISSING (1): Juan Quispe")
  })
}

// Each fan reports on every second, up to this long after 09:00.
fn run_demo_fans_until(last: Duration) {
  while checkpoint().at < at(3h + last).ms() {
    wait(1ms * (1000 - checkpoint().at % 1000))
    send(["fan main running", "fan booster running", "fan east running"])
  }
}

fn quit(board: HostProcess) {
  wait(300ms)
  board.type_text("q!")
  expect board.wait_for_exit(1s) == 0
}

test "a clock that's set back while the board is off hides no silence" {
  with_crew_below(first => {
    run_demo_fans_until(24s)
    quit(first)
    move_clock(-2m)
    run_demo_fans_until(-91s)
    wait(1s)
    send(["tag 101 at deep-stope"])
    wait(89s)
    run_demo_fans_until(40s)

    board = start_board()
    expect shows(board, "0 of 5 open")
      and shows(board, "MISSING (3)")
      and shows(board, "Warning 3:")
    expect shows(board, "main-adit CLEARING 0 0:10 to go")
    expect shows(board, "deep-stope CLEARING 3 0:20 to go")
    expect roll_call(board).count(line => line.ends_with("silent MISSING, last place deep-stope"))
      == 3
  })
}

test "a fan's report that goes back by over 5 seconds shuts its tunnels, but only if it waited" {
  (second, has_waited) = (each(25, 24), each(true, false))
  with_crew_below(first => {
    run_demo_fans_until(24s)
    if has_waited { quit(first) }
    run_demo_fans_until(30s)
    send_line("2027-01-08T09:00:{second}Z fan booster running")
    run_demo_fans_until(40s)

    board = if has_waited { start_board() } else { first }
    if has_waited and second == 24 {
      expect shows(board, "deep-stope CLEARING") and shows(board, "return-way CLEARING")
      expect shows(board, "3 of 5 open") and shows(board, "MISSING (2): Juan Quispe, Pedro Choque")
      expect shows(board, "Warning 1:")
    } else {
      expect shows(board, "5 of 5 open") and not screen(board).contains("Warning")
    }
  })
}

test "a fast reader hides nobody without a warning while the board is off" {
  (second, is_warned) = each(("16", true), ("08", false))
  with_crew_below(first => {
    quit(first)
    write_file("pit/mine.json", demo_map.replace(`"6s"`, `"10m"`))
    send_line("2027-01-08T09:00:{second}Z tag 101 at portal")
    run_demo_fans_until(3s)
    send(["tag 101 at deep-stope", "air deep-stope co 400"])
    run_demo_fans_until(30s)

    board = start_board()
    expect shows(board, "MISSING (2): Juan Quispe, Pedro Choque") and shows(board, "portal Rosa")
    warning = screen(board).cut_text("Warning").1 else ""
    for words in [" 1:", "Rosa Mamani", "portal", "deep-stope"] {
      expect warning.contains(words) == is_warned
    }

    expect roll_call(board).any(line => line.starts_with("MAY BE INCOMPLETE")) == is_warned
  })
}

// Ten tunnels on one fan, and 150 people in 30 crews.
fn large_map() -> Text {
  tunnels = List.filled_by(10, index => {
    `{"name": "north-drive-N", "clearing": "10s", "fans": ["main"]}`.replace("N", "{index}")
  })

  miners =
    List.filled_by(150, index => `{"tag": "N", "name": "Miner N"}`.replace("N", index.zero_pad(3)))
  crews = List.filled_by(30, index => {
    `{"name": "Crew N", "members": [`.replace("N", "{index}")
      + miners[index * 5..][..5].join(",")
      + `]}`
  })

  map = `
    {
      "name": "Large", "fan_silence": "10m", "shift": "8h", "fans": ["main"], "exits": ["portal"],
      "gases": [], "tunnels": [TUNNELS], "crews": [CREWS]
    }
    `
  map.replace("TUNNELS", tunnels.join(",")).replace("CREWS", crews.join(","))
}

test "a large emergency leaves every message, the keys and two rows of each list in sight" {
  has_faults = each(false, true)
  at_the_demo(9h, () => {
    write_file("pit/mine.json", large_map())
    send(["fan main running"])
    for tag in 0..150 {
      send_line("2027-01-08T00:50:00Z tag {tag.zero_pad(3)} at north-drive-{tag % 10}")
    }

    board = start_board()
    for words in ["fan main stopped", "fan main running", "tag 999 out portal"] {
      send([words])
      wait(1s)
    }

    if has_faults {
      scenarios.main_host().edit_disk(disk => disk.denied = ["pit/reports.log"])
      set_disk_fault(:full)
      press(board, "h!")
    }

    press(board, "mcEva\r!")
    wait(1s)
    for words in [
      "MISSING (150)", "IN A SHUT TUNNEL", "OVERDUE", "Warning 1", "Not recorded", "q quit",
      "c close muster",
    ] {
      expect shows(board, words)
    }

    expect ["NO REPORTS", "NOT SAVED"].all(words => screen(board).contains(words) == has_faults)
    for prefix in ["│north-drive-", "│Miner 00"] {
      for row in 0..10 {
        expect screen(board).count(prefix[..prefix.size - 2]) >= 2 and shows(board, "{prefix}{row}")
        press(board, "\x1b[B")
      }

      press(board, "\t")
    }
  })
}
