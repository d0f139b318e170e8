// The screen and its keys. The parts in view/ draw it, take the keys, and run the dialogs.
part view/screen, view/lists, view/keys, view/dialogs

import zone { Zone }
import extra/term_ui as ui
import extra/tui { Run, Style }
import ./bell { Bell, Hush }
import ./board { Board }
import ./call { Call }
import ./cause
import ./confirm { Proposal }
import ./entry { Entry }
import ./form { Form, Question }
import ./layout { Layout, PeopleList }
import ./logbook { Warnings }
import ./messages { Message }
import ./readings { FanStatus }
import ./roll_call { MusterRow, Person }
import ./wording { Stage }

// What came of the attendant's last request.
pub type Notice = done(Text) | refused(Text)

// The state of the interface.
pub data Desk {
  local: Zone,
  tunnel: Size = 0,
  // A person is selected by tag, since the rows change places as people move about the mine. Once
  // they've come out, nobody is selected until the attendant chooses again.
  tag: Text? = none,
  // The muster takes the underground list's place. Someone may have several rows there, so one is
  // selected by the number of its first catch.
  shows_muster: Bool = false,
  catch_number: Size? = none,
  form: Form? = none,
  proposal: Proposal? = none,
  notice: Notice? = none,
}

// What the attendant has asked for. The view changes nothing but its Desk, so the caller does it.
pub type Request = acknowledge | enter(Entry) | hush(Hush) | save_roll_call

const plain = Style {}
const danger = Style { color: :red, bold: true }
const alarm = Style { color: :red, bold: true, reverse: true }

const notice_time = 10s

spec fn needs_confirming(request: Request?) -> Bool {
  request is some(
    :acknowledge
      | :hush(_)
      | :enter(:passed(_, _, _) | :exit(_, _) | :close_muster(_))
      | :enter(:found_safe(_, _) | :crew_safe(_, _))
  )
}

spec fn is_confirmed() -> Bool {
  any ui.is_pressed(key, _, _) returned true { key == :char('!') }
}

// This runs several times for each key or timer, so it changes things only inside a handler.
pub fn show(
  edit desk: Desk,
  board: Board,
  bell: Bell,
  problems: [Text],
  warnings: Warnings?,
) -> Request? {
  // No key but ! opens a tunnel, takes anyone off the list, accounts for anyone, closes the muster,
  // hushes the bell, clears a warning, or quits with anyone below.
  claim if needs_confirming(result) { is_confirmed() }
  claim before ui.quit() { board.roll.below.is_empty() or is_confirmed() }

  draw(edit desk, board, roll_call.people(board), problems, warnings)
  pressed = handle_keys(edit desk, board, bell, warnings is not none)

  // A refusal stays until the next request, so that it can't be missed.
  if desk.notice is some(:done(text)) and ui.after(text, notice_time) { desk.notice = none }
  if desk.form is none and desk.proposal is none { help_lines(desk, bell) }
  handle_dialogs(edit desk, board) else pressed
}
