// The board as it's drawn: the heading, the alarms, the fans, the lists, and then the other
// messages.
part of view

table fan_style(status: FanStatus) -> Style {
  :running            => Style { color: :green }
  :stopped or :silent => alarm
}

fn draw(edit desk: Desk, board: Board, people: [Person], problems: [Text], warnings: Warnings?) {
  heading(board, people.size, desk.local)
  above = alarms(board, people).map(text => Message { text, style: alarm, max_rows: 3 })
    + problems.map(text => Message { text, style: alarm, max_rows: 2 })
  ui.with_size((columns, rows) => {
    shown = above + footer(desk, warnings, rows)
    plan =
      Layout.new((columns, rows), shown, board.air.workings.size, desk.people_list(board, people))
    for index in 0..above.size { shown[index].show(plan.message_rows[index]) }
    fan_line(board)
    lists(edit desk, board, people, plan)
    for index in above.size..shown.size { shown[index].show(plan.message_rows[index]) }
  })
}

fn heading(board: Board, below: Size, local: Zone) {
  ui.row(gap: 3, () => {
    ui.label(board.mine.name, style: Style { bold: true }, width: :fill)
    ui.label("{below} below", style: Style { bold: true })
    ui.label(local.format("%a %d %b %H:%M:%S", board.now()))
  })
}

fn alarms(board: Board, people: [Person]) -> List<Text> {
  var overdue = Map<Text, Int>(), exposed = Map<Text, Int>()
  for person in people {
    if person.is_overdue {
      overdue.increment(person.holder.crew else person.holder.name)
    }

    if person.unsafe_working(board) is some(working) { exposed.increment(working.name) }
  }

  var lines = List<Text>()
  missing = roll_call.missing(board).map(row => row.name)
  if not missing.is_empty() { lines.push("MISSING ({missing.size}): {missing.join(", ")}") }
  if not exposed.is_empty() { lines.push("IN A SHUT TUNNEL: {tally(exposed)}") }
  if not overdue.is_empty() { lines.push("OVERDUE: {tally(overdue)}") }
  lines
}

fn tally(counts: Map<Text, Int>) -> Text {
  counts.map((name, count) => "{name} ({count})").join(", ")
}

// Fans in trouble come first, in case the line is too short for them all.
fn fan_line(board: Board) {
  fans = board.mine.fans.map(fan => ("{fan}", board.air.readings.fan_status(fan, board.now())))
  var runs: List<Run> = [Run { text: "Fans:" }]
  for (fan, status) in fans.sorted_by(pair => pair.1 is :running) {
    runs.push(Run { text: " " })
    runs.push(Run { text: " {fan} {status.name} ", style: fan_style(status) })
  }

  ui.styled_text(runs, wraps: false)
}

// The messages that go below the lists.
fn footer(desk: Desk, warnings: Warnings?, screen_rows: Size) -> List<Message> {
  var found = List<Message>()
  if warnings is some(pending) {
    text = "Warning {pending.count}: {pending.latest}"
    found.push(Message { text, style: Style { color: :yellow }, max_rows: 2 })
  }

  match desk.notice {
    some(:refused(text)) => found.push(Message { text, style: danger, max_rows: 3 })
    some(:done(text)) =>
      found.push(Message { text, style: Style { color: :green }, max_rows: screen_rows })
    none => {}
  }

  found
}
