// The dialog that asks for the one name or tag that an entry needs.
import extra/term_ui as ui
import extra/tui { Style }
import ./air { State }
import ./board { Board }
import ./call { Call }
import ./entry { Entry }
import ./mine { Name, Word }
import ./refusal
import ./roll_call

// Each holds what was selected when the key was pressed, since the lists go on changing. It's asked
// even if no entry can come of it, or a name that was typed ahead would be taken for commands.
pub type Question =
  | passed_by(tunnel: Text, began: State)
  | failed_by(tunnel: Text)
  | tag_seen_at(place: Text)
  | witness_for(tag: Text)
  | witness_for_nobody
  | speaker_for(Call)
  | speaker_for_crew(Call)
  | speaker_for_nobody
  | muster_closed_by

pub data Form { question: Question, answer: Text = "" }

pub type Outcome = pending | canceled | entered(Entry)

pub fn Form.show(edit self, board: Board) -> Outcome {
  var outcome = Outcome.pending
  (title, prompt) = @question.words(board)
  ui.dialog("form", title, width: :fixed(60), () => {
    ui.text(prompt)
    if ui.text_input("answer", edit @answer) and @entry() is some(entry) {
      outcome = :entered(entry)
    }

    ui.text(@hint(board), style: Style { color: :yellow })
    ui.label("Enter when done, Esc to cancel", style: Style { dim: true })
    if ui.is_pressed(:escape) { outcome = :canceled }
  })

  outcome
}

fn Question.words(self, board: Board) -> (Text, Text) {
  match self {
    :passed_by(tunnel, _) => ("Passed inspection", "Who inspected {tunnel} and found it safe?")
    :failed_by(tunnel) => ("Failed inspection", "Who inspected {tunnel} and found it UNSAFE?")
    :tag_seen_at(place) => ("Tag in by hand", "Which tag was seen at {place}?")
    :witness_for(tag) =>
      ("Exit by hand", "Who saw {roll_call.name_and_tag(board.mine, tag)} come out?")
    :witness_for_nobody => ("Exit by hand", "Nobody who is below is selected.")
    :speaker_for(call) => {
      person = roll_call.name_and_tag(board.mine, call.tag)
      ("Found safe", "Who has spoken to {person} and found them safe?")
    }
    :speaker_for_crew(call) => {
      name = call.crew_name(board.mine)
      ("Crew found safe", "Who has spoken to the crew {name} and found them safe?")
    }
    :speaker_for_nobody => ("Found safe", "Nobody is selected.")
    :muster_closed_by => ("Close the muster", "Who is closing the muster?")
  }
}

// None until the answer is a name or a tag.
fn Form.entry(self) -> Entry? {
  answer: Text = @answer.trim()
  match @question {
    :passed_by(tunnel, began) => :passed(tunnel, try Name.of(answer), began)
    :failed_by(tunnel) => :failed(tunnel, try Name.of(answer))
    :tag_seen_at(place) => :sighting(try Word.of(answer), place)
    :witness_for(tag) => :exit(tag, try Name.of(answer))
    :speaker_for(call) => :found_safe(call, try Name.of(answer))
    :speaker_for_crew(call) => :crew_safe(call, try Name.of(answer))
    :muster_closed_by => :close_muster(try Name.of(answer))
    :witness_for_nobody | :speaker_for_nobody => none
  }
}

fn Form.hint(self, board: Board) -> Text {
  match @question {
    :passed_by(tunnel, began) => refusal.pass_hint(board.air, tunnel, began)
    :tag_seen_at(_) if @entry() is some(:sighting(tag, _)) =>
      roll_call.name_and_tag(board.mine, tag)
    :tag_seen_at(_) => "A tag is one word."
    :speaker_for(call) => call.refusal_for_one(board) else ""
    :speaker_for_crew(call) => call.hint_for_crew(board)
    :witness_for_nobody | :speaker_for_nobody => "Press Esc, and select the person first."
    :failed_by(_) | :witness_for(_) | :muster_closed_by => ""
  }
}
