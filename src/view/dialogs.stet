// The way from a form, through the box that confirms it, to a request.
part of view

fn handle_dialogs(edit desk: Desk, board: Board) -> Request? {
  // A form that Ctrl-C interrupted waits until the box is answered.
  entered = if desk.proposal is none { form_dialog(edit desk, board) } else { none }
  confirm_dialog(edit desk, board) else entered.map(entry => Request.enter(entry))
}

// Returns the form's entry, unless that has to be confirmed first.
fn form_dialog(edit desk: Desk, board: Board) -> Entry? {
  edit form = desk.form else return none
  outcome = form.show(board)
  if outcome is not :pending { desk.form = none }
  :entered(entry) = outcome else return none
  if not entry.is_good_news() { return entry }

  desk.proposal = :enter(entry)
  none
}

fn confirm_dialog(edit desk: Desk, board: Board) -> Request? {
  proposal = try desk.proposal
  answer = proposal.show(board)
  if answer is not :pending { desk.proposal = none }
  if answer is not :confirmed { return none }
  match proposal {
    :enter(entry) => :enter(entry)
    :hush(hush) => :hush(hush)
    :acknowledge => :acknowledge
    :quit => {
      ui.quit()
      none
    }
  }
}
