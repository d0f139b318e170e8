// The screen and its keys: alarms at the top, and then the fans, the tunnels and the people below
// or the muster.
import zone { Zone }
import extra/term_ui as ui
import extra/tui { Run, Style }
import ./bell { Bell, Hush }
import ./board { Board }
import ./call { Call }
import ./cause
import ./confirm { Proposal }
import ./entry { Entry }
import ./form { Form, Question }
import ./logbook { Warnings }
import ./messages { Message }
import ./readings { FanStatus }
import ./roll_call { MusterRow, Person }
import ./wording { Stage }

// What came of the attendant's last request.
pub type Notice = done(Text) | refused(Text)

// The state of the interface.
pub data Desk {
  local: Zone,
  tunnel: Size = 0,
  // A person is selected by tag, since the rows change places as people move about the mine. Once
  // they've come out, nobody is selected until the attendant chooses again.
  tag: Text? = none,
  // The muster takes the underground list's place. Someone may have several rows there, so one is
  // selected by the number of its first catch.
  shows_muster: Bool = false,
  catch_number: Size? = none,
  form: Form? = none,
  proposal: Proposal? = none,
  notice: Notice? = none,
}

// What the attendant has asked for. The view changes nothing but its Desk, so the caller does it.
pub type Request = acknowledge | enter(Entry) | hush(Hush) | save_roll_call

const plain = Style {}
const danger = Style { color: :red, bold: true }
const alarm = Style { color: :red, bold: true, reverse: true }

const notice_time = 10s

// From this many columns, the two lists are side by side.
const wide_screen = 150

// A list's border and headings take this many rows.
const frame_rows = 3

// Each list has room for this many of its rows before any message gets a second.
const rows_in_sight = 2

const tunnel_columns = [
  ui.TableColumn { title: "Tunnel", width: :weighted(1) },
  ui.TableColumn { title: "State", width: :fixed(8) },
  ui.TableColumn { title: "In", width: :fixed(3) },
  ui.TableColumn { title: "Detail", width: :weighted(3) },
]

const person_columns = [
  ui.TableColumn { title: "Last place", width: :weighted(4) },
  ui.TableColumn { title: "Name", width: :weighted(5) },
  ui.TableColumn { title: "Tag", width: :weighted(2) },
  ui.TableColumn { title: "Crew", width: :weighted(3) },
  ui.TableColumn { title: "Seen", width: :fixed(5) },
  ui.TableColumn { title: "Due out", width: :fixed(13) },
]

const muster_columns = [
  ui.TableColumn { title: "Name", width: :at_most(20) },
  ui.TableColumn { title: "Caught", width: :at_most(20) },
  ui.TableColumn { title: "Cause", width: :weighted(7) },
  ui.TableColumn { title: "Status", width: :weighted(8) },
]

table stage_style(stage: Stage) -> Style {
  :closed   => danger
  :clearing => Style { color: :yellow }
  :ready    => Style { color: :cyan, bold: true }
  :open     => Style { color: :green }
}

table fan_style(status: FanStatus) -> Style {
  :running            => Style { color: :green }
  :stopped or :silent => alarm
}

spec fn needs_confirming(request: Request?) -> Bool {
  request is some(
    :acknowledge
      | :hush(_)
      | :enter(:passed(_, _, _) | :exit(_, _) | :close_muster(_))
      | :enter(:found_safe(_, _) | :crew_safe(_, _))
  )
}

spec fn is_confirmed() -> Bool {
  any ui.is_pressed(key, _, _) returned true { key == :char('!') }
}

// This runs several times for each key or timer, so it changes things only inside a handler.
pub fn show(
  edit desk: Desk,
  board: Board,
  bell: Bell,
  problems: [Text],
  warnings: Warnings?,
) -> Request? {
  // No key but ! opens a tunnel, takes anyone off the list, accounts for anyone, closes the muster,
  // hushes the bell, clears a warning, or quits with anyone below.
  claim if needs_confirming(result) { is_confirmed() }
  claim before ui.quit() { board.roll.below.is_empty() or is_confirmed() }

  var request: Request? = none
  people = roll_call.people(board)
  heading(board, people.size, desk.local)
  above = alarms(board, people).map(text => Message { text, style: alarm, max_rows: 3 })
    + problems.map(text => Message { text, style: alarm, max_rows: 2 })
  ui.with_size((columns, rows) => {
    // The fans take one row.
    room = rows - 1
    is_wide = columns >= wide_screen
    (tunnels, second) = least_heights(desk, board, people)
    for_lists = if is_wide { max(tunnels, second) } else { tunnels + second }
    fitted = messages.fit(above + footer(desk, warnings, rows), columns, room - for_lists)
    for message in fitted[..above.size] { message.show() }
    fan_line(board)
    lists(edit desk, board, people, is_wide, max(room - fitted.sum(message => message.max_rows), 0))
    for message in fitted[above.size..] { message.show() }
  })

  if not people.is_empty() { interrupt_keys(edit desk) }
  entry_keys(edit desk, board)
  if is_command('r', "roll call") { request = :save_roll_call }
  if warnings is not none and is_command('a', "seen") { desk.proposal = :acknowledge }
  if is_command('q', "quit") {
    if people.is_empty() { ui.quit() } else { desk.proposal = :quit }
  }

  muster_keys(edit desk, board)
  if bell.is_ringing() and is_command('h') { desk.proposal = :hush(bell.ringing_now()) }

  // A refusal stays until the next request, so that it can't be missed.
  if desk.notice is some(:done(text)) and ui.after(text, notice_time) { desk.notice = none }
  if desk.form is none and desk.proposal is none { help_lines(desk, bell) }

  // A form that Ctrl-C interrupted waits until the box is answered.
  if desk.proposal is none and form_dialog(edit desk, board) is some(entry) {
    request = :enter(entry)
  }

  confirm_dialog(edit desk, board) else request
}

// Tab and the arrows belong to the widgets, so `key_help` doesn't list them. The muster's keys are
// kept out of it too, since they need a second row at 80 columns.
fn help_lines(desk: Desk, bell: Bell) {
  ui.row(gap: 2, () => {
    key_label("Tab", "list")
    ui.key_help()
  })

  ui.row(gap: 2, () => {
    key_label("Arrows", "select")
    key_label("m", if desk.shows_muster { "underground" } else { "muster" })
    key_label("s", "found safe")
    key_label("w", "crew safe")
    key_label("c", "close muster")
    if bell.is_ringing() { key_label("h", "hush") }
  })
}

fn key_label(key: Str, help: Str) {
  ui.styled_text([
    Run { text: key, style: Style { bold: true } },
    Run { text: " {help}", style: Style { dim: true } },
  ])
}

// Returns the form's entry, unless that has to be confirmed first.
fn form_dialog(edit desk: Desk, board: Board) -> Entry? {
  edit form = desk.form else return none
  outcome = form.show(board)
  if outcome is not :pending { desk.form = none }
  :entered(entry) = outcome else return none
  if not entry.is_good_news() { return entry }

  desk.proposal = :enter(entry)
  none
}

fn confirm_dialog(edit desk: Desk, board: Board) -> Request? {
  proposal = try desk.proposal
  answer = proposal.show(board)
  if answer is not :pending { desk.proposal = none }
  if answer is not :confirmed { return none }
  match proposal {
    :enter(entry) => :enter(entry)
    :hush(hush) => :hush(hush)
    :acknowledge => :acknowledge
    :quit => {
      ui.quit()
      none
    }
  }
}

// Caps Lock may be on.
fn is_command(letter: Char, help: Str = "") -> Bool {
  ui.is_pressed(:char(letter), help: help) or ui.is_pressed(:char(letter.upper_ascii()))
}

// Unless they're taken here, Ctrl-C ends the program and Ctrl-Z suspends it.
fn interrupt_keys(edit desk: Desk) {
  ui.intercept_keys(event => {
    if event is :key(:char('c'), :ctrl) { desk.proposal = :quit }
    event is :key(:char('c' | 'z'), :ctrl)
  })
}

fn entry_keys(edit desk: Desk, board: Board) {
  if board.air.workings.get(desk.tunnel) is some(working) {
    tunnel = working.name
    if is_command('i', "inspected") { desk.ask(:passed_by(tunnel, working.state)) }
    if is_command('f', "failed") { desk.ask(:failed_by(tunnel)) }
    if is_command('t', "tag in") { desk.ask(:tag_seen_at(tunnel)) }
  }

  if is_command('x', "out") {
    desk.ask(match desk.selected_tag(board) {
      some(tag) if board.roll.below.has(tag) => :witness_for(tag)
      else => :witness_for_nobody
    })
  }
}

fn muster_keys(edit desk: Desk, board: Board) {
  if is_command('m') {
    (desk.shows_muster, desk.catch_number) = (not desk.shows_muster, none)
  }

  if is_command('s') {
    desk.ask(match desk.selected_tag(board) {
      some(tag) => :speaker_for(Call.begin(board, tag))
      none => :speaker_for_nobody
    })
  }

  if is_command('w') {
    desk.ask(match desk.selected_tag(board) {
      some(tag) => :speaker_for_crew(Call.begin(board, tag))
      none => :speaker_for_nobody
    })
  }

  if is_command('c') { desk.ask(:muster_closed_by) }
}

// Who is selected in the list that's on the screen.
fn Desk.selected_tag(self, board: Board) -> Text? {
  if not @shows_muster {
    return if board.roll.below.has(try @tag) { @tag } else { none }
  }

  rows = roll_call.muster_rows(board)
  rows.first_where(row => row.caught.number == @catch_number)?.caught.tag
}

fn Desk.ask(edit self, take question: Question) { (@form, @notice) = (Form { question }, none) }

// The messages that go below the lists.
fn footer(desk: Desk, warnings: Warnings?, screen_rows: Size) -> List<Message> {
  var found = List<Message>()
  if warnings is some(pending) {
    text = "Warning {pending.count}: {pending.latest}"
    found.push(Message { text, style: Style { color: :yellow }, max_rows: 2 })
  }

  match desk.notice {
    some(:refused(text)) => found.push(Message { text, style: danger, max_rows: 3 })
    some(:done(text)) =>
      found.push(Message { text, style: Style { color: :green }, max_rows: screen_rows })
    none => {}
  }

  found
}

fn heading(board: Board, below: Size, local: Zone) {
  ui.row(gap: 3, () => {
    ui.label(board.mine.name, style: Style { bold: true }, width: :fill)
    ui.label("{below} below", style: Style { bold: true })
    ui.label(local.format("%a %d %b %H:%M:%S", board.now()))
  })
}

fn alarms(board: Board, people: [Person]) -> List<Text> {
  var overdue = Map<Text, Int>(), exposed = Map<Text, Int>()
  for person in people {
    if person.is_overdue {
      overdue.increment(person.holder.crew else person.holder.name)
    }

    if person.unsafe_working(board) is some(working) { exposed.increment(working.name) }
  }

  var lines = List<Text>()
  missing = roll_call.missing(board).map(row => row.name)
  if not missing.is_empty() { lines.push("MISSING ({missing.size}): {missing.join(", ")}") }
  if not exposed.is_empty() { lines.push("IN A SHUT TUNNEL: {tally(exposed)}") }
  if not overdue.is_empty() { lines.push("OVERDUE: {tally(overdue)}") }
  lines
}

fn tally(counts: Map<Text, Int>) -> Text {
  counts.map((name, count) => "{name} ({count})").join(", ")
}

// Fans in trouble come first, in case the line is too short for them all.
fn fan_line(board: Board) {
  fans = board.mine.fans.map(fan => ("{fan}", board.air.readings.fan_status(fan, board.now())))
  var runs: List<Run> = [Run { text: "Fans:" }]
  for (fan, status) in fans.sorted_by(pair => pair.1 is :running) {
    runs.push(Run { text: " " })
    runs.push(Run { text: " {fan} {status.name} ", style: fan_style(status) })
  }

  ui.styled_text(runs, wraps: false)
}

// The heights that the tunnels and the list after them need, to keep enough of their rows in sight.
fn least_heights(desk: Desk, board: Board, people: [Person]) -> (Size, Size) {
  second = if desk.shows_muster {
    // At 80 columns, a row of the muster often takes two lines.
    2 * min(board.muster.missing.size + board.muster.accounted.size, rows_in_sight)
  } else {
    desk.spare_rows(people) + min(people.size, rows_in_sight)
  }

  (frame_rows + min(board.air.workings.size, rows_in_sight), frame_rows + second)
}

fn lists(edit desk: Desk, board: Board, people: [Person], is_wide: Bool, height: Size) {
  if is_wide {
    ui.row(height: :fill, () => {
      tunnel_panel(edit desk, board, people, :fill)
      second_panel(edit desk, board, people, height)
    })

    return
  }

  (least, second) = least_heights(desk, board, people)
  share = if least + second <= height {
    (height / 2).clamp(least, height - second)
  } else {
    height / 2
  }

  tunnels = min(frame_rows + board.air.workings.size, share)
  tunnel_panel(edit desk, board, people, :fixed(tunnels))
  second_panel(edit desk, board, people, height - tunnels)
}

fn tunnel_panel(edit desk: Desk, board: Board, people: [Person], height: ui.Length) {
  workings = board.air.workings
  open_count = workings.count(working => working.state is :open(_))
  ui.panel("Tunnels: {open_count} of {workings.size} open", width: :fill, height: height, () => {
    desk.tunnel = ui.table_list(
      "tunnels",
      tunnel_columns,
      workings.size,
      desk.tunnel,
      (row, column) => {
        working = workings[row]
        description = wording.describe(board.air, working, desk.local)
        match column {
          0 => ui.label(working.name)
          1 => ui.label(description.stage.title, style: stage_style(description.stage))
          2 => ui.label("{people.count(person => person.presence.place == working.name)}")
          else => ui.label(description.detail)
        }
      },
    )
  })
}

// Both lists have the same name, so that the focus stays when they're swapped.
fn second_panel(edit desk: Desk, board: Board, people: [Person], height: Size) {
  if desk.shows_muster {
    muster_panel(edit desk, board, height)
  } else {
    people_panel(edit desk, board, people)
  }
}

fn muster_panel(edit desk: Desk, board: Board, height: Size) {
  rows = roll_call.muster_rows(board)

  // A row with many causes mustn't take the whole list. The roll call has them all.
  max_lines = max((height - frame_rows) / rows.size.clamp(1, rows_in_sight), 1)
  title = if rows.is_empty() { "empty" } else { "{board.muster.missing.size} missing" }
  ui.panel("Muster: {title}", width: :fill, height: :fill, () => {
    previous = rows.find_where(row => row.caught.number == desk.catch_number) else 0
    selected = ui.table_list("people", muster_columns, rows.size, previous, (row, column) => {
      ui.column(
        height: :at_most(max_lines),
        () => muster_cell(rows[row], column, board, desk.local),
      )
    })

    desk.catch_number = rows.get(selected)?.caught.number
  })
}

fn muster_cell(row: MusterRow, column: Size, board: Board, local: Zone) {
  match column {
    0 => ui.text(row.name)
    1 => ui.text("{local.format("%H:%M", row.caught.at)} {row.caught.tunnel}")
    2 => ui.text(cause.listed(row.caught.causes))
    else => match row.account {
      some(account) => ui.text("{local.format("%H:%M", account.at)} {account.how.words()}")
      none => ui.text("MISSING at {row.last_place(board)}", style: danger)
    }
  }
}

// A list always has a selected row, so a spare one stands in for someone who has come out.
fn Desk.spare_rows(self, people: [Person]) -> Size {
  has_left = @tag is not none and people.all(person => person.tag != @tag)
  if has_left and not people.is_empty() { 1 } else { 0 }
}

fn people_panel(edit desk: Desk, board: Board, people: [Person]) {
  ui.panel("Underground: {people.size}", width: :fill, height: :fill, () => {
    previous = people.find_where(person => person.tag == desk.tag)
    spare = desk.spare_rows(people)
    rows = spare + people.size
    selected = ui.table_list("people", person_columns, rows, previous else 0, (row, column) => {
      match people.get(row - spare) {
        some(person) => person_cell(person, column, board, desk.local)
        none => ui.label(if column == 1 { "(none selected)" } else { "" })
      }
    })

    if people.get(selected - spare) is some(person) { desk.tag = person.tag }
  })
}

fn person_cell(person: Person, column: Size, board: Board, local: Zone) {
  match column {
    0 if person.unsafe_working(board) is none => ui.label(person.presence.place)
    0 => ui.label(person.presence.place, style: danger)
    1 => ui.label(person.holder.name, style: if person.is_overdue { danger } else { plain })
    2 => ui.label(person.tag)
    3 => ui.label(person.holder.crew else "-")
    4 => ui.label(local.format("%H:%M", person.presence.seen))
    _ if person.is_overdue => ui.label(local.format("%H:%M OVERDUE", person.due()), style: danger)
    else => ui.label(local.format("%H:%M", person.due()))
  }
}
