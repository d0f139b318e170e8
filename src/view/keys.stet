// The keys that work while no form or box is open, and the lines that list them.
part of view

// Most keys only open a form or a box. The help lists them in the order that they're tested.
fn handle_keys(edit desk: Desk, board: Board, bell: Bell, has_warnings: Bool) -> Request? {
  var request: Request? = none
  is_anyone_below = not board.roll.below.is_empty()
  if is_anyone_below { interrupt_keys(edit desk) }
  entry_keys(edit desk, board)
  if is_command('r', "roll call") { request = :save_roll_call }
  if has_warnings and is_command('a', "seen") { desk.proposal = :acknowledge }
  if is_command('q', "quit") {
    if is_anyone_below { desk.proposal = :quit } else { ui.quit() }
  }

  muster_keys(edit desk, board)
  if bell.is_ringing() and is_command('h') { desk.proposal = :hush(bell.ringing_now()) }
  request
}

// Caps Lock may be on.
fn is_command(letter: Char, help: Str = "") -> Bool {
  ui.is_pressed(:char(letter), help: help) or ui.is_pressed(:char(letter.upper_ascii()))
}

// Unless they're taken here, Ctrl-C ends the program and Ctrl-Z suspends it.
fn interrupt_keys(edit desk: Desk) {
  ui.intercept_keys(event => {
    if event is :key(:char('c'), :ctrl) { desk.proposal = :quit }
    event is :key(:char('c' | 'z'), :ctrl)
  })
}

fn entry_keys(edit desk: Desk, board: Board) {
  if board.air.workings.get(desk.tunnel) is some(working) {
    tunnel = working.name
    if is_command('i', "inspected") { desk.ask(:passed_by(tunnel, working.state)) }
    if is_command('f', "failed") { desk.ask(:failed_by(tunnel)) }
    if is_command('t', "tag in") { desk.ask(:tag_seen_at(tunnel)) }
  }

  if is_command('x', "out") {
    desk.ask(match desk.selected_tag(board) {
      some(tag) if board.roll.below.has(tag) => :witness_for(tag)
      else => :witness_for_nobody
    })
  }
}

fn muster_keys(edit desk: Desk, board: Board) {
  if is_command('m') {
    (desk.shows_muster, desk.catch_number) = (not desk.shows_muster, none)
  }

  if is_command('s') {
    desk.ask(match desk.selected_tag(board) {
      some(tag) => :speaker_for(Call.begin(board, tag))
      none => :speaker_for_nobody
    })
  }

  if is_command('w') {
    desk.ask(match desk.selected_tag(board) {
      some(tag) => :speaker_for_crew(Call.begin(board, tag))
      none => :speaker_for_nobody
    })
  }

  if is_command('c') { desk.ask(:muster_closed_by) }
}

fn Desk.ask(edit self, take question: Question) { (@form, @notice) = (Form { question }, none) }

// Tab and the arrows belong to the widgets, so `key_help` doesn't list them. The muster's keys are
// kept out of it too, since they need a second row at 80 columns.
fn help_lines(desk: Desk, bell: Bell) {
  ui.row(gap: 2, () => {
    key_label("Tab", "list")
    ui.key_help()
  })

  ui.row(gap: 2, () => {
    key_label("Arrows", "select")
    key_label("m", if desk.shows_muster { "underground" } else { "muster" })
    key_label("s", "found safe")
    key_label("w", "crew safe")
    key_label("c", "close muster")
    if bell.is_ringing() { key_label("h", "hush") }
  })
}

fn key_label(key: Str, help: Str) {
  ui.styled_text([
    Run { text: key, style: Style { bold: true } },
    Run { text: " {help}", style: Style { dim: true } },
  ])
}
