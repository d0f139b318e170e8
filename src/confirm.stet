// The box that asks before the board does anything that a stray key mustn't.
import extra/term_ui as ui
import extra/tui { Style }
import ./bell { Hush }
import ./board { Board }
import ./entry { Entry }
import ./refusal
import ./roll_call

pub type Proposal = enter(Entry) | hush(Hush) | acknowledge | quit

const max_rows = 10

pub type Answer = pending | canceled | confirmed

// A name that's typed after a wrong key ends up here, so no letter may answer, and nor may Enter.
pub fn Proposal.show(self, board: Board) -> Answer {
  var answer = Answer.pending
  (title, words) = @words(board)
  ui.dialog("confirm", title, width: :fixed(60), () => {
    // A hush or a crew may name a whole shift, which mustn't push the keys out of the box.
    ui.column(height: :at_most(max_rows), () => ui.text(words))
    if self is :enter(:passed(tunnel, _, began)) {
      ui.text(refusal.pass_hint(board.air, tunnel, began), style: Style { color: :yellow })
    }

    if self is :enter(:crew_safe(call, _)) {
      ui.text(call.hint_for_crew(board), style: Style { color: :yellow })
    }

    ui.label("! to confirm, Esc to cancel", style: Style { dim: true })
    if ui.is_pressed(:char('!')) { answer = :confirmed }
    if ui.is_pressed(:escape) { answer = :canceled }
  })

  answer
}

// The title and the question.
fn Proposal.words(self, board: Board) -> (Text, Text) {
  match self {
    :enter(entry) => question(entry, board)
    :hush(hush) => ("Hush the bell?", "The alarms stay on the screen for {hush.names(board.mine)}.")
    :acknowledge =>
      ("Mark the warnings as seen?", "They leave the screen, and stay in the logbook.")
    :quit => (
      "Quit with {board.roll.below.size} still below?",
      "The list is kept, but no alarm will show until the board is started again.",
    )
  }
}

fn question(entry: Entry, board: Board) -> (Text, Text) {
  match entry {
    :passed(tunnel, inspector, _) =>
      ("Passed inspection", "Open {tunnel}, as inspected by \"{inspector}\"?")
    :exit(tag, witness) => {
      person = roll_call.name_and_tag(board.mine, tag)
      ("Exit by hand", "Take {person} off the list, as seen coming out by \"{witness}\"?")
    }
    :found_safe(call, speaker) => {
      person = roll_call.name_and_tag(board.mine, call.tag)
      ("Found safe", "Account for {person}, as found safe by \"{speaker}\"?")
    }
    :crew_safe(call, speaker) => {
      names = call.covered(board).map(tag => roll_call.holder_of(board.mine, tag).name)
      who = "{names.size} of the crew {call.crew_name(board.mine)}"
      ("Crew found safe", "Account for {who}, as found safe by \"{speaker}\"?\n{names.join(", ")}")
    }
    :close_muster(closer) => ("Close the muster", "Empty the muster, as closed by \"{closer}\"?")
    :failed(_, _) | :sighting(_, _) => panic("only good news is proposed")
  }
}
