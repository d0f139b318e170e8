// Alarms, warnings and notices, which may be of any length and share the rows that the lists leave.
import extra/term_ui as ui
import extra/tui { Run, Style }

pub data Message { text: Text, style: Style, max_rows: Size }

// Cuts the messages down to `room` rows in all, though each keeps its first. They get their further
// rows in turn, from the top.
pub fn fit(messages: [Message], columns: Size, room: Int) -> List<Message> {
  needed = messages.map(message => {
    min(tui.wrap([Run { text: message.text }], columns).size, message.max_rows)
  })

  var fitted = messages.map(message => Message { ..message, max_rows: 1 })
  var spare = room - messages.size
  for _ in 1..room {
    for index, edit message in fitted {
      if spare > 0 and message.max_rows < needed[index] {
        message.max_rows += 1
        spare -= 1
      }
    }
  }

  fitted
}

// It ends in an ellipsis if it's cut.
pub fn Message.show(self) {
  ui.column(height: :at_most(@max_rows), () => ui.text(@text, style: @style))
}
