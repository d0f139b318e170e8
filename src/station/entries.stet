// Records what the attendant enters.
part of station

// Records what the attendant has entered, and returns the words that confirm it.
pub fn Station.enter(edit self, entry: Entry) -> Text {
  // It's judged after an update, and saved before it's confirmed unless the disk fails.
  claim before Station.record(_, _) { Station.update returned _ }
  claim if succeeds { is_saved(@board) or @is_save_failing() }

  // Only a pass opens a tunnel, and only an exit shortens the list.
  claim entry is :passed(_, _, _) or opens_nothing(old @board.air, @board.air)
  claim every tag, _ in old @board.roll.below {
    @board.roll.below.has(tag)
      or has_read_exit(tag)
      or (entry is :exit(leaver, _) and leaver == tag)
  }

  claim entry is :close_muster(_) or keeps_rows(old @board.muster, @board.muster)
  claim overlooks_nobody(@board.muster, @board.roll, @board.air)

  // A fan may have stopped since the screen was drawn.
  @update()
  if entry is :passed(_, _, _) and @read_problem is not none {
    fail Refused { reason: "the latest reports can't be read" }
  }

  words = entry.words(@board)
  @record(entry)
  @save()
  words
}

// A failing disk mustn't keep anyone off the list or a tunnel open, so only good news has to
// reach the logbook before it counts.
fn Station.record(edit self, entry: Entry) {
  claim if fails { identical(@board, old @board) }
  claim if succeeds
      and entry is :exit(_, _)
        | :passed(_, _, _)
        | :found_safe(_, _)
        | :crew_safe(_, _)
        | :close_muster(_) {
    Logbook.write(_, _, entry.logbook_lines(old @board)) returned _
  }

  // Nobody is accounted for with their crew unless their own line was written.
  claim if entry is :crew_safe(_, speaker) {
    every tag, _ in old @board.muster.missing {
      @board.muster.missing.has(tag)
        or any Logbook.write(_, _, written) returned _ {
          written.has(found_safe_line(old @board, tag, speaker))
        }
    }
  }

  lines = entry.logbook_lines(@board)
  var changed = copy @board
  changed.enter(entry)
  if entry.is_good_news() {
    @logbook.write(@folder, lines) catch e { fail Refused { reason: e.unquoted() } }
  } else {
    @logbook.add_lines(lines)
  }

  (@board, @has_unsaved_changes) = (changed, true)
  @log_board_news()
}
