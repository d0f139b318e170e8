// Alarms, warnings and notices, which may be of any length and share the rows that the lists leave.
import extra/term_ui as ui
import extra/tui { Run, Style }

pub data Message { text: Text, style: Style, max_rows: Size }

// Returns how many rows each message gets, out of `room` in all. Each keeps its first even if
// there's no room, and they get their further rows in turn, from the top.
pub fn grant_rows(messages: [Message], columns: Size, room: Int) -> List<Size> {
  wanted = messages.map(message => {
    min(tui.wrap([Run { text: message.text }], columns).size, message.max_rows)
  })

  var granted = List<Size>.filled(messages.size, 1), spare = room - messages.size
  for _ in 1..room {
    for index, edit rows in granted {
      if spare > 0 and rows < wanted[index] {
        rows += 1
        spare -= 1
      }
    }
  }

  granted
}

// It ends in an ellipsis if it's cut.
pub fn Message.show(self, rows: Size) {
  ui.column(height: :at_most(rows), () => ui.text(@text, style: @style))
}
