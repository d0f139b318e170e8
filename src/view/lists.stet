// The tunnels, and either the underground list or the muster.
part of view

const tunnel_columns = [
  ui.TableColumn { title: "Tunnel", width: :weighted(1) },
  ui.TableColumn { title: "State", width: :fixed(8) },
  ui.TableColumn { title: "In", width: :fixed(3) },
  ui.TableColumn { title: "Detail", width: :weighted(3) },
]

const person_columns = [
  ui.TableColumn { title: "Last place", width: :weighted(4) },
  ui.TableColumn { title: "Name", width: :weighted(5) },
  ui.TableColumn { title: "Tag", width: :weighted(2) },
  ui.TableColumn { title: "Crew", width: :weighted(3) },
  ui.TableColumn { title: "Seen", width: :fixed(5) },
  ui.TableColumn { title: "Due out", width: :fixed(13) },
]

const muster_columns = [
  ui.TableColumn { title: "Name", width: :at_most(20) },
  ui.TableColumn { title: "Caught", width: :at_most(20) },
  ui.TableColumn { title: "Cause", width: :weighted(7) },
  ui.TableColumn { title: "Status", width: :weighted(8) },
]

table stage_style(stage: Stage) -> Style {
  :closed   => danger
  :clearing => Style { color: :yellow }
  :ready    => Style { color: :cyan, bold: true }
  :open     => Style { color: :green }
}

fn lists(edit desk: Desk, board: Board, people: [Person], plan: Layout) {
  if plan.is_side_by_side {
    ui.row(height: :fill, () => {
      tunnel_panel(edit desk, board, people, :fill)
      people_panel(edit desk, board, people, plan.lists.people)
    })
  } else {
    tunnel_panel(edit desk, board, people, :fixed(plan.lists.tunnels))
    people_panel(edit desk, board, people, plan.lists.people)
  }
}

fn Desk.people_list(self, board: Board, people: [Person]) -> PeopleList {
  if @shows_muster {
    :muster(board.muster.missing.size + board.muster.accounted.size)
  } else {
    :underground(people.size, @spare_rows(people))
  }
}

// Who is selected in the list that's on the screen.
fn Desk.selected_tag(self, board: Board) -> Text? {
  if not @shows_muster {
    return if board.roll.below.has(try @tag) { @tag } else { none }
  }

  rows = roll_call.muster_rows(board)
  rows.first_where(row => row.caught.number == @catch_number)?.caught.tag
}

fn tunnel_panel(edit desk: Desk, board: Board, people: [Person], height: ui.Length) {
  workings = board.air.workings
  open_count = workings.count(working => working.state is :open(_))
  ui.panel("Tunnels: {open_count} of {workings.size} open", width: :fill, height: height, () => {
    desk.tunnel = ui.table_list(
      "tunnels",
      tunnel_columns,
      workings.size,
      desk.tunnel,
      (row, column) => {
        working = workings[row]
        description = wording.describe(board.air, working, desk.local)
        match column {
          0 => ui.label(working.name)
          1 => ui.label(description.stage.title, style: stage_style(description.stage))
          2 => ui.label("{people.count(person => person.presence.place == working.name)}")
          else => ui.label(description.detail)
        }
      },
    )
  })
}

// Both lists have the same name, so that the focus stays when they're swapped.
fn people_panel(edit desk: Desk, board: Board, people: [Person], height: Size) {
  if desk.shows_muster {
    muster_panel(edit desk, board, height)
  } else {
    underground_panel(edit desk, board, people)
  }
}

fn muster_panel(edit desk: Desk, board: Board, height: Size) {
  rows = roll_call.muster_rows(board)
  max_lines = layout.max_lines_per_muster_row(height, rows.size)
  title = if rows.is_empty() { "empty" } else { "{board.muster.missing.size} missing" }
  ui.panel("Muster: {title}", width: :fill, height: :fill, () => {
    previous = rows.find_where(row => row.caught.number == desk.catch_number) else 0
    selected = ui.table_list("people", muster_columns, rows.size, previous, (row, column) => {
      ui.column(
        height: :at_most(max_lines),
        () => muster_cell(rows[row], column, board, desk.local),
      )
    })

    desk.catch_number = rows.get(selected)?.caught.number
  })
}

fn muster_cell(row: MusterRow, column: Size, board: Board, local: Zone) {
  match column {
    0 => ui.text(row.name)
    1 => ui.text("{local.format("%H:%M", row.caught.at)} {row.caught.tunnel}")
    2 => ui.text(cause.listed(row.caught.causes))
    else => match row.account {
      some(account) => ui.text("{local.format("%H:%M", account.at)} {account.how.words()}")
      none => ui.text("MISSING at {row.last_place(board)}", style: danger)
    }
  }
}

// A list always has a selected row, so a spare one stands in for someone who has come out.
fn Desk.spare_rows(self, people: [Person]) -> Size {
  has_left = @tag is not none and people.all(person => person.tag != @tag)
  if has_left and not people.is_empty() { 1 } else { 0 }
}

fn underground_panel(edit desk: Desk, board: Board, people: [Person]) {
  ui.panel("Underground: {people.size}", width: :fill, height: :fill, () => {
    previous = people.find_where(person => person.tag == desk.tag)
    spare = desk.spare_rows(people)
    rows = spare + people.size
    selected = ui.table_list("people", person_columns, rows, previous else 0, (row, column) => {
      match people.get(row - spare) {
        some(person) => person_cell(person, column, board, desk.local)
        none => ui.label(if column == 1 { "(none selected)" } else { "" })
      }
    })

    if people.get(selected - spare) is some(person) { desk.tag = person.tag }
  })
}

fn person_cell(person: Person, column: Size, board: Board, local: Zone) {
  match column {
    0 if person.unsafe_working(board) is none => ui.label(person.presence.place)
    0 => ui.label(person.presence.place, style: danger)
    1 => ui.label(person.holder.name, style: if person.is_overdue { danger } else { plain })
    2 => ui.label(person.tag)
    3 => ui.label(person.holder.crew else "-")
    4 => ui.label(local.format("%H:%M", person.presence.seen))
    _ if person.is_overdue => ui.label(local.format("%H:%M OVERDUE", person.due()), style: danger)
    else => ui.label(local.format("%H:%M", person.due()))
  }
}
