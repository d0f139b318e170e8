// The roll calls that are saved in the folder.
part of station

// Whoever is handed the page can't see the screen, so it says if reports may be missing.
pub fn Station.roll_call(self, local: Zone) -> Text {
  var page = roll_call.page(@board, local)
  if @read_problem is some(problem) { page += "\nMAY BE OUT OF DATE: {problem}\n" }
  if @logbook.warnings is some(pending) {
    page += "\nMAY BE INCOMPLETE: see {pending.count.with_noun("new warning", "new warnings")} in logbook.txt\n"
  }

  page
}

// Returns the new file's name. An earlier roll call is never replaced.
pub fn Station.save_roll_call(edit self, local: Zone) -> Text {
  @update()
  stem = local.format("roll-call-%Y%m%d-%H%M%S", @board.now())
  var name = "{stem}.txt", copies = 1
  while io.exists("{@folder}/{name}") {
    copies += 1
    name = "{stem}-{copies}.txt"
  }

  io.save_new("{@folder}/{name}", @roll_call(local))
  name
}
