// Shares the screen's rows among the messages and the two lists: the tunnels, and the people, who
// are either those below or the muster.
import ./messages { Message }

// From this many columns, the two lists are side by side.
const wide_screen = 150

const fan_line_rows = 1

// A list's border and headings take this many rows.
const frame_rows = 3

// Each list has room for this many of its rows before any message gets a second.
const rows_in_sight = 2

// The two lists' heights, with their frames.
pub data Heights { tunnels: Size, people: Size }

// `spare_rows` are those of the underground list that have nobody on them.
pub type PeopleList = underground(rows: Size, spare_rows: Size) | muster(rows: Size)

pub data Layout { is_side_by_side: Bool, message_rows: List<Size>, lists: Heights }

pub fn Layout.new(
  screen: (Size, Size),
  all_messages: [Message],
  tunnel_count: Size,
  people: PeopleList,
) -> Layout {
  (columns, rows) = screen
  is_side_by_side = columns >= wide_screen
  least = least_heights(tunnel_count, people)
  reserved = if is_side_by_side {
    max(least.tunnels, least.people)
  } else {
    least.tunnels + least.people
  }

  room = rows - fan_line_rows
  message_rows = messages.grant_rows(all_messages, columns, room - reserved)

  height = max(room - message_rows.sum(), 0)
  lists = if is_side_by_side {
    Heights { tunnels: height, people: height }
  } else {
    stack(height, least, tunnel_count)
  }

  Layout { is_side_by_side, message_rows, lists }
}

// What the lists need to keep enough of their rows in sight.
fn least_heights(tunnel_count: Size, people: PeopleList) -> Heights {
  people_lines = match people {
    :underground(rows, spare_rows) => spare_rows + min(rows, rows_in_sight)
    // At 80 columns, a row of the muster often takes two lines.
    :muster(rows) => 2 * min(rows, rows_in_sight)
  }

  Heights {
    tunnels: frame_rows + min(tunnel_count, rows_in_sight),
    people: frame_rows + people_lines,
  }
}

// The tunnels get about half of the height if they can fill it, and the people get the rest.
fn stack(height: Size, least: Heights, tunnel_count: Size) -> Heights {
  share = if least.tunnels + least.people <= height {
    (height / 2).clamp(least.tunnels, height - least.people)
  } else {
    height / 2
  }

  tunnels = min(frame_rows + tunnel_count, share)
  Heights { tunnels, people: height - tunnels }
}

// A row with many causes mustn't take the whole muster. The roll call has them all.
pub fn max_lines_per_muster_row(height: Size, rows: Size) -> Size {
  max((height - frame_rows) / rows.clamp(1, rows_in_sight), 1)
}
