// What the attendant can record by hand, and the words for it.
import ./air { State }
import ./board { Board }
import ./call { Call }
import ./logbook
import ./mine { Mine, Name, Word }
import ./news { Happening }
import ./roll_call { name_and_tag }

// `began` is the tunnel's state when they began the entry.
pub type Entry =
  | passed(tunnel: Text, inspector: Name, began: State)
  | failed(tunnel: Text, inspector: Name)
  | sighting(tag: Word, place: Text)
  | exit(tag: Text, witness: Name)
  | found_safe(Call, speaker: Name)
  | crew_safe(Call, speaker: Name)
  | close_muster(closer: Name)

// Good news makes the mine look safer. So a box asks first, and it has to reach the logbook before
// it counts. Nothing may hold up the rest, which put someone on the list or shut a tunnel.
pub fn Entry.is_good_news(self) -> Bool {
  match self {
    :passed(_, _, _) | :exit(_, _) | :found_safe(_, _) | :crew_safe(_, _) | :close_muster(_) => true
    :failed(_, _) | :sighting(_, _) => false
  }
}

// What the screen says once it's recorded. `board` is from before that.
pub fn Entry.words(self, board: Board) -> Text {
  mine = board.mine
  match self {
    :passed(tunnel, inspector, _) => "{tunnel} passed inspection by {inspector}, and is open."
    :failed(tunnel, inspector) => "{tunnel} failed inspection by {inspector}, and must clear again."
    :sighting(tag, place) => "{name_and_tag(mine, tag)} is below, at {place}."
    :exit(tag, witness) => "{name_and_tag(mine, tag)} is out, seen by {witness}."
    :found_safe(call, speaker) => found_safe_words(mine, call.tag, speaker)
    :crew_safe(call, speaker) => {
      count = call.covered(board).size
      "Accounted for {count} of the crew {call.crew_name(mine)}, on the word of {speaker}."
    }
    :close_muster(closer) => "The muster is closed by {closer}, with nobody missing."
  }
}

// The logbook says the same, except that each of a crew gets the line that they would have alone.
pub fn Entry.logbook_lines(self, board: Board) -> List<Text> {
  :crew_safe(call, speaker) = self else return [logbook.line(board.now(), @words(board))]
  call.covered(board).map(tag => found_safe_line(board, tag, speaker))
}

pub fn found_safe_line(board: Board, tag: Text, speaker: Name) -> Text {
  logbook.line(board.now(), found_safe_words(board.mine, tag, speaker))
}

fn found_safe_words(mine: Mine, tag: Text, speaker: Name) -> Text {
  Happening.accounted(tag, :word_of(speaker)).words(mine)
}
